import server/scenarios { CommandResult, run_command }
import ./main { section, with_tool }
import ./sketch { Sketch }

test "a trace lists every step of each run, ahead of the report" with scenarios {
  with_tool(() => {
    expect section("--trace stolen", "STEP") == """
      STEP  handoff                     continue                     automatic
         1   6: ann enters               6: ann enters                6: ann enters
         2   7: ann sleeps on filled     7: ann sleeps on filled      7: ann sleeps on filled
         3  13: cook enters             13: cook enters              13: cook enters
         4  14: cook sets items to 1    14: cook sets items to 1     14: cook sets items to 1
         5  15: cook hands over to ann  15: cook readies ann         15: cook signals, ignored
         6   7: ann wakes, filled true  16: cook leaves              16: cook leaves
         7   8: ann sets items to 0     20: bob enters                7: ann wakes, filled true
         8   9: ann leaves              21: bob finds filled true     8: ann sets items to 0
         9  15: cook takes it back      22: bob sets items to 0       9: ann leaves
        10  16: cook leaves             23: bob leaves               20: bob enters
        11  20: bob enters               7: ann wakes, filled FALSE  21: bob sleeps on filled
        12  21: bob sleeps on filled     8: ann sets items to -1
        13                               9: ann leaves
      """

    expect run_command("--trace stolen").stdout.ends_with("\n\n" + run_command("stolen").stdout)
  })
}

// The fixed seeds include some on which the disciplines overflow at different steps.
test "leaving out --trace leaves out the steps, and changes nothing else" with scenarios {
  input = Sketch(u64(each(0..100))).source()
  with_tool(() => {
    traced = run_command("--trace", input: input)
    sections = traced.stdout.split_text("\n\n").filter(part => not part.starts_with("STEP"))
    expect run_command("", input: input)
      == CommandResult { ..traced, stdout: sections.join("\n\n") }
  })
}

test "a long trace loses no step between its pages" with scenarios {
  rounds = each(19, 20, 21, 40)
  with_tool(() => {
    output = run_command("--trace", input: "task t \{ repeat {rounds} \{ enter \{} } }").stdout
    steps = output.lines().filter_map(line => line.words().first()?.to_int())
    expect steps == List.filled_by(2 * rounds, at => at + 1)
    expect output.count("STEP") == (2 * rounds).ceil_div(40)
  })
}
