import server/scenarios { CommandResult, run_command, write_file }
import ./main { section, with_tool }
import ./sketch { Sketch }

test "a trace lists every step of each run, ahead of the report" with scenarios {
  with_tool(() => {
    expect section("--trace stolen", "STEP") == """
      STEP  handoff                     continue                     automatic
         1   6: ann enters               6: ann enters                6: ann enters
         2   7: ann sleeps on filled     7: ann sleeps on filled      7: ann sleeps on filled
         3  13: cook enters             13: cook enters              13: cook enters
         4  14: cook sets items to 1    14: cook sets items to 1     14: cook sets items to 1
         5  15: cook hands over to ann  15: cook readies ann         15: cook signals, ignored
         6   7: ann wakes, filled true  16: cook leaves              16: cook leaves
         7   8: ann sets items to 0     20: bob enters                7: ann wakes, filled true
         8   9: ann leaves              21: bob finds filled true     8: ann sets items to 0
         9  15: cook takes it back      22: bob sets items to 0       9: ann leaves
        10  16: cook leaves             23: bob leaves               20: bob enters
        11  20: bob enters               7: ann wakes, filled FALSE  21: bob sleeps on filled
        12  21: bob sleeps on filled     8: ann sets items to -1
        13                               9: ann leaves
      """

    expect run_command("--trace stolen").stdout.ends_with("\n\n" + run_command("stolen").stdout)
  })
}

// The fixed seeds include some on which the disciplines overflow at different steps.
test "leaving out --trace leaves out the steps, and changes nothing else" with scenarios {
  input = Sketch(u64(each(0..100))).source()
  with_tool(() => {
    traced = run_command("--trace", input: input)
    sections = traced.stdout.split_text("\n\n").filter(part => not part.starts_with("STEP"))
    expect run_command("", input: input)
      == CommandResult { ..traced, stdout: sections.join("\n\n") }
  })
}

test "a trace starts a new page after 40 steps" with scenarios {
  input = """
    counter n = 0
    condition full: n == 11
    task cook \{ repeat 11 \{ enter \{ n += 1; signal full } } }
    """

  stdout = """
    STEP  handoff                  continue                 automatic
       1   3: cook enters           3: cook enters           3: cook enters
       2   3: cook sets n to 1      3: cook sets n to 1      3: cook sets n to 1
       3   3: cook signals nobody   3: cook signals nobody   3: cook signals nobody
       4   3: cook leaves           3: cook leaves           3: cook leaves
       5   3: cook enters           3: cook enters           3: cook enters
       6   3: cook sets n to 2      3: cook sets n to 2      3: cook sets n to 2
       7   3: cook signals nobody   3: cook signals nobody   3: cook signals nobody
       8   3: cook leaves           3: cook leaves           3: cook leaves
       9   3: cook enters           3: cook enters           3: cook enters
      10   3: cook sets n to 3      3: cook sets n to 3      3: cook sets n to 3
      11   3: cook signals nobody   3: cook signals nobody   3: cook signals nobody
      12   3: cook leaves           3: cook leaves           3: cook leaves
      13   3: cook enters           3: cook enters           3: cook enters
      14   3: cook sets n to 4      3: cook sets n to 4      3: cook sets n to 4
      15   3: cook signals nobody   3: cook signals nobody   3: cook signals nobody
      16   3: cook leaves           3: cook leaves           3: cook leaves
      17   3: cook enters           3: cook enters           3: cook enters
      18   3: cook sets n to 5      3: cook sets n to 5      3: cook sets n to 5
      19   3: cook signals nobody   3: cook signals nobody   3: cook signals nobody
      20   3: cook leaves           3: cook leaves           3: cook leaves
      21   3: cook enters           3: cook enters           3: cook enters
      22   3: cook sets n to 6      3: cook sets n to 6      3: cook sets n to 6
      23   3: cook signals nobody   3: cook signals nobody   3: cook signals nobody
      24   3: cook leaves           3: cook leaves           3: cook leaves
      25   3: cook enters           3: cook enters           3: cook enters
      26   3: cook sets n to 7      3: cook sets n to 7      3: cook sets n to 7
      27   3: cook signals nobody   3: cook signals nobody   3: cook signals nobody
      28   3: cook leaves           3: cook leaves           3: cook leaves
      29   3: cook enters           3: cook enters           3: cook enters
      30   3: cook sets n to 8      3: cook sets n to 8      3: cook sets n to 8
      31   3: cook signals nobody   3: cook signals nobody   3: cook signals nobody
      32   3: cook leaves           3: cook leaves           3: cook leaves
      33   3: cook enters           3: cook enters           3: cook enters
      34   3: cook sets n to 9      3: cook sets n to 9      3: cook sets n to 9
      35   3: cook signals nobody   3: cook signals nobody   3: cook signals nobody
      36   3: cook leaves           3: cook leaves           3: cook leaves
      37   3: cook enters           3: cook enters           3: cook enters
      38   3: cook sets n to 10     3: cook sets n to 10     3: cook sets n to 10
      39   3: cook signals nobody   3: cook signals nobody   3: cook signals nobody
      40   3: cook leaves           3: cook leaves           3: cook leaves

    STEP  handoff                  continue                 automatic
      41   3: cook enters           3: cook enters           3: cook enters
      42   3: cook sets n to 11     3: cook sets n to 11     3: cook sets n to 11
      43   3: cook signals nobody   3: cook signals nobody   3: cook signals nobody
      44   3: cook leaves           3: cook leaves           3: cook leaves

    FIRST BROKEN ASSUMPTION
      handoff: none
      continue: none
      automatic: none

    FIRST DIFFERENCE
      None: all three disciplines take the same steps.

    TOTALS                     handoff  continue  automatic
      steps                         44        44         44
      switches                       0         0          0
      wakeups                        0         0          0
        false, slept again           0         0          0
        false, ran on                0         0          0
      rechecks made                  -         -          0
      rechecks saved by masks        -         -          0
      final n                       11        11         11

    """

  with_tool(() => {
    expect run_command("--trace -", input: input) == CommandResult { stdout }
  })
}

test "a long trace loses no step between its pages" with scenarios {
  rounds = each(19, 20, 21, 40)
  with_tool(() => {
    output = run_command("--trace", input: "task t \{ repeat {rounds} \{ enter \{} } }").stdout
    steps = output.lines().filter_map(line => line.words().first()?.to_int())
    expect steps == List.filled_by(2 * rounds, at => at + 1)
    expect output.count("STEP") == (2 * rounds).ceil_div(40)
  })
}

test "a trace shows signalers taking the monitor back in the order that they handed it over"
    with scenarios {
  text = """
    counter go = 0
    condition open: go > 0
    task ann \{ enter \{ wait until open; signal open } }
    task bob \{ enter \{ wait until open } }
    task porter \{ enter \{ go = 1; broadcast open } }
    """

  stdout = """
    STEP  handoff                       continue                  automatic
       1   3: ann enters                 3: ann enters             3: ann enters
       2   3: ann sleeps on open         3: ann sleeps on open     3: ann sleeps on open
       3   4: bob enters                 4: bob enters             4: bob enters
       4   4: bob sleeps on open         4: bob sleeps on open     4: bob sleeps on open
       5   5: porter enters              5: porter enters          5: porter enters
       6   5: porter sets go to 1        5: porter sets go to 1    5: porter sets go to 1
       7   5: porter hands over to ann   5: porter readies ann     5: porter signals, ignored
       8   3: ann wakes, open true       5: porter readies bob     5: porter leaves
       9   3: ann hands over to bob      5: porter leaves          3: ann wakes, open true
      10   4: bob wakes, open true       3: ann wakes, open true   3: ann signals, ignored
      11   4: bob leaves                 3: ann signals nobody     3: ann leaves
      12   5: porter takes it back       3: ann leaves             4: bob wakes, open true
      13   5: porter leaves              4: bob wakes, open true   4: bob leaves
      14   3: ann takes it back          4: bob leaves
      15   3: ann leaves

    FIRST BROKEN ASSUMPTION
      handoff: none
      continue: none
      automatic: none

    FIRST DIFFERENCE  handoff                   continue            automatic
      step 7          porter hands over to ann  porter readies ann  porter signals, ignored
      at line         5                         5                   5
      inside          ann (woken)               porter              porter
      urgent queue    porter                    -                   -
      entry queue     -                         ann (woken)         -
      asleep on open  bob                       bob                 ann
                                                                    bob
      value of go     1                         1                   1
      who runs next   ann, bob, porter          porter, ann, bob    porter, ann, bob

    TOTALS                     handoff  continue  automatic
      steps                         15        14         13
      switches                       6         4          4
      wakeups                        2         2          2
        false, slept again           0         0          0
        false, ran on                0         0          0
      rechecks made                  -         -          1
      rechecks saved by masks        -         -          3
      final go                       1         1          1

    """

  with_tool(() => {
    write_file("class/door.mon", each("", "\u{feff}") + text)
    expect run_command("--trace class/door.mon") == CommandResult { stdout }
  })
}
