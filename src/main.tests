// Tests of the command's input, options and exit codes. They run the real main on a simulated
// machine, and other subjects' tests import the helpers that do that.
import server/scenarios { CommandResult, run_command, start_command }

pub const stolen: [u8] = embed "../examples/stolen.mon"
pub const early: [u8] = embed "../examples/early.mon"
const forgotten: [u8] = embed "../examples/forgotten.mon"

pub fn with_tool(scene: fn()) {
  scenarios.run(
    main,
    autostart: false,
    files: [("stolen", stolen), ("early", early), ("forgotten", forgotten)],
    scene,
  )
}

// Returns the part of a command's output that begins with this heading.
pub fn section(arguments: Str, heading: Str) -> Text {
  output = run_command(arguments).stdout
  found = output.split_text("\n\n").first_where(part => part.starts_with(heading))
  (found else "there's no such section").trim_end()
}

// What `--trace` would print if the limit on steps were this one.
pub fn traced_as_far_as(source: Str, turns: [Size], max_steps: Size) -> CommandResult {
  program = compile(source)
  var stdout = ""
  {
    write_trace(program, turns, bytes => stdout.add(bytes.utf8_lossy()), max_steps)
    stdout.add(report(program, turns, max_steps))
  } catch Overflow(overflow) {
    stderr = "whoruns: {overflow_message(program, overflow)}\n"
    return CommandResult { exit_code: 1, stdout, stderr }
  }

  CommandResult { stdout }
}

test "standard input is read if there's no file, even with a byte-order mark and CR LF"
    with scenarios {
  with_tool(() => {
    input = "\u{feff}" + stolen.utf8_lossy().replace("\n", "\r\n")
    expect run_command(each("", "-"), input: input) == run_command("stolen")
  })
}

test "each failure has its message and exit code" with scenarios {
  with_tool(() => {
    expect run_command("", input: "\ntask 1") == CommandResult {
      exit_code: 1,
      stderr: "whoruns: line 2, column 6: expected the name of a task\n",
    }

    expect run_command("", input: `counter n = -2 task t { enter { n -= 9223372036854775807 } }`)
      == CommandResult {
        exit_code: 1,
        stderr: "whoruns: line 1: `n` overflows 64 bits at step 2 under handoff\n",
      }

    expect run_command(
      "",
      input: "counter items = -1\ninvariant stock: items >= 0\n"
        + `task cook { enter { items += 1 } }`,
    )
      == CommandResult {
        exit_code: 1,
        stderr: "whoruns: line 2, column 11: `stock` is false at the start\n",
      }

    expect run_command("x")
      == CommandResult { exit_code: 2, stderr: "whoruns: \"x\": no such file or folder\n" }
    expect run_command("--help").stdout.contains("usage")
  })
}

// Changes one byte of a valid program, or cuts it off there.
test "a damaged program is run or refused, and never panics" (position: u16, new_byte: u8?) {
  var input = copy stolen
  index = Int(position) % input.size
  if new_byte is some(byte) { input[index] = byte } else { input.truncate(index) }
  program = compile(input.utf8_lossy()) catch _ { return }
  expect report(program).contains("TOTALS")
}

test "a reader that goes away ends the tool with 141" with scenarios {
  with_tool(() => {
    process = start_command("stolen")
    process.close_output()
    expect process.wait_for_exit(1m) == 141
  })
}

test "a second --order doesn't replace the first" with scenarios {
  input = `
    counter items = 0
    condition filled: items > 0
    task ann { enter { wait unless filled; items -= 1 } }  # she waits
    task cook { enter { items += 1; signal filled } }
    task bob { enter { wait unless filled; items -= 1 } }
    `

  with_tool(() => {
    expect run_command("--order bob --order cook", input: input) == CommandResult {
      exit_code: 2,
      stderr: "whoruns: --order can only be given once (see --help)\n",
    }
  })
}

test "--order is refused twice, whatever its names or form, before the program is read"
    with scenarios {
  forms = ["--order ann", "--order=ann,cook", "--order=", "--order ann --order nobody"]
  between = each("", "stolen", "--trace stolen", "--search stolen", "no-such-file")
  arguments = "{each(forms)} {between} {each(forms)}"
  with_tool(() => {
    outcome = run_command(arguments, input: "not a program")
    expect outcome.exit_code == 2 and outcome.stdout == ""
    expect outcome.stderr.contains("--order can only be given once")
  })
}

test "a second file is refused too, but a flag loses nothing by being repeated" with scenarios {
  flag = each("--trace", "--search")
  with_tool(() => {
    expect run_command("stolen early").exit_code == 2
    expect run_command("{flag} {flag} stolen") == run_command("{flag} stolen")
  })
}

test "--search is refused with --order or --trace" with scenarios {
  with_tool(() => {
    outcome = run_command("--search {each("--trace", "--order ann", "--order=")} stolen")
    expect outcome.exit_code == 2 and outcome.stdout == ""
    expect outcome.stderr.contains("--search can't go with --order or --trace")
  })
}
