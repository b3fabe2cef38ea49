// What the command prints when a counter overflows outside a search.
import server/scenarios { CommandResult, run_command }
import ./main { with_tool }

test "a trace shows the steps before an overflow" with scenarios {
  input = """
    counter n = 9223372036854775807
    task t \{ enter \{ n += 1 } }
    """

  stdout = """
    STEP  handoff       continue      automatic
       1   2: t enters   2: t enters   2: t enters


    """

  stderr = "whoruns: line 2: `n` overflows 64 bits at step 2 under handoff\n"
  with_tool(() => {
    expect run_command("--trace", input: input) == CommandResult { exit_code: 1, stdout, stderr }
  })
}

test "the earliest overflow is reported, with or without a trace" with scenarios {
  input = `
    counter n = 0 counter big = 9223372036854775807 condition c: n > 0
    task ann { enter { wait unless c; big += 1 } }
    task cook { enter { n = 1 } enter { signal c } }
    `

  with_tool(() => {
    expect run_command(each("--trace", ""), input: input).stderr
      == "whoruns: line 2: `big` overflows 64 bits at step 7 under automatic\n"
  })
}
