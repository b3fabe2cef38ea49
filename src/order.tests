import server/scenarios { CommandResult, run_command }
import ./main { with_tool }

test "an order shows a lost wakeup that the usual one doesn't" with scenarios {
  input = """
    counter items = 0
    condition filled: items > 0
    task cook \{ repeat 2 \{ enter \{ items += 1; if items == 1 \{ signal filled } } } }
    task ann, bob \{ enter \{ wait until filled; items -= 1 } }
    """

  stdout = """
    STEP  handoff                     continue                     automatic
       1   4: ann enters               4: ann enters                4: ann enters
       2   4: ann sleeps on filled     4: ann sleeps on filled      4: ann sleeps on filled
       3   4: bob enters               4: bob enters                4: bob enters
       4   4: bob sleeps on filled     4: bob sleeps on filled      4: bob sleeps on filled
       5   3: cook enters              3: cook enters               3: cook enters
       6   3: cook sets items to 1     3: cook sets items to 1      3: cook sets items to 1
       7   3: cook finds its if true   3: cook finds its if true    3: cook finds its if true
       8   3: cook hands over to ann   3: cook readies ann          3: cook signals, ignored
       9   4: ann wakes, filled true   3: cook leaves               3: cook leaves
      10   4: ann sets items to 0      3: cook enters               4: ann wakes, filled true
      11   4: ann leaves               3: cook sets items to 2      4: ann sets items to 0
      12   3: cook takes it back       3: cook finds its if false   4: ann leaves
      13   3: cook leaves              3: cook leaves               3: cook enters
      14   3: cook enters              4: ann wakes, filled true    3: cook sets items to 1
      15   3: cook sets items to 1     4: ann sets items to 1       3: cook finds its if true
      16   3: cook finds its if true   4: ann leaves                3: cook signals, ignored
      17   3: cook hands over to bob                                3: cook leaves
      18   4: bob wakes, filled true                                4: bob wakes, filled true
      19   4: bob sets items to 0                                   4: bob sets items to 0
      20   4: bob leaves                                            4: bob leaves
      21   3: cook takes it back
      22   3: cook leaves

    FIRST BROKEN ASSUMPTION
      handoff: none
      continue: none
      automatic: none

    FIRST DIFFERENCE    handoff                 continue          automatic
      step 8            cook hands over to ann  cook readies ann  cook signals, ignored
      at line           3                       3                 3
      inside            ann (woken)             cook              cook
      urgent queue      cook                    -                 -
      entry queue       -                       ann (woken)       -
      asleep on filled  bob                     bob               ann
                                                                  bob
      value of items    1                       1                 1
      who runs next     ann, cook, bob          cook, ann         cook, ann, cook

    TOTALS                     handoff  continue  automatic
      steps                         22        16         20
      switches                       6         3          5
      wakeups                        2         1          2
        false, slept again           0         0          0
        false, ran on                0         0          0
      rechecks made                  -         -          3
      rechecks saved by masks        -         -          2
      final items                    0         1          0

    ASLEEP FOREVER
      continue: bob on filled, which is true: a wakeup was lost

    """

  with_tool(() => {
    expect run_command("--trace --order ann,bob,cook,cook,ann", input: input)
      == CommandResult { stdout }
  })
}

test "a name that can't have the turn is dropped, and then the list runs out" with scenarios {
  input = """
    counter items = 0
    condition filled: items > 0
    invariant stock: items >= 0
    task ann, bob, cy, di \{ enter \{ wait unless filled; items -= 1 } }
    task cook \{ enter \{ items += 2; broadcast filled } }
    """

  stdout = """
    STEP  handoff                     continue                     automatic
       1   4: bob enters               4: bob enters                4: bob enters
       2   4: bob sleeps on filled     4: bob sleeps on filled      4: bob sleeps on filled
       3   4: ann enters               4: ann enters                4: ann enters
       4   4: ann sleeps on filled     4: ann sleeps on filled      4: ann sleeps on filled
       5   5: cook enters              5: cook enters               5: cook enters
       6   5: cook sets items to 2     5: cook sets items to 2      5: cook sets items to 2
       7   5: cook hands over to bob   5: cook readies bob          5: cook signals, ignored
       8   4: bob wakes, filled true   5: cook readies ann          5: cook leaves
       9   4: bob sets items to 1      5: cook leaves               4: bob wakes, filled true
      10   4: bob leaves               4: di enters                 4: bob sets items to 1
      11   5: cook takes it back       4: di finds filled true      4: bob leaves
      12   5: cook hands over to ann   4: di sets items to 1        4: ann wakes, filled true
      13   4: ann wakes, filled true   4: di leaves                 4: ann sets items to 0
      14   4: ann sets items to 0      4: cy enters                 4: ann leaves
      15   4: ann leaves               4: cy finds filled true      4: di enters
      16   5: cook takes it back       4: cy sets items to 0        4: di sleeps on filled
      17   5: cook leaves              4: cy leaves                 4: cy enters
      18   4: di enters                4: bob wakes, filled FALSE   4: cy sleeps on filled
      19   4: di sleeps on filled      4: bob sets items to -1
      20   4: cy enters                4: bob leaves
      21   4: cy sleeps on filled      4: ann wakes, filled FALSE
      22                               4: ann sets items to -2
      23                               4: ann leaves

    FIRST BROKEN ASSUMPTION
      handoff: none
      continue: bob assumes filled, which stops being true at step 16
        step 7   line 5  cook readies bob         filled is true
        step 16  line 4  cy sets items to 0       <-- filled is false
        step 18  line 4  bob wakes, filled FALSE  and runs on as if it were true
      automatic: none

    FIRST BROKEN INVARIANT
      handoff: none
      continue: stock is false at step 20, line 4: bob leaves
      automatic: none

    FIRST DIFFERENCE    handoff                 continue          automatic
      step 7            cook hands over to bob  cook readies bob  cook signals, ignored
      at line           5                       5                 5
      inside            bob (woken)             cook              cook
      urgent queue      cook                    -                 -
      entry queue       cy                      cy                cy
                        di                      di                di
                                                bob (woken)
      asleep on filled  ann                     ann               bob
                                                                  ann
      value of items    2                       2                 2
      who runs next     bob, cook, ann          cook, di, cy      cook, bob, ann

    TOTALS                     handoff  continue  automatic
      steps                         21        23         18
      switches                       8         6          6
      wakeups                        2         2          2
        false, slept again           0         0          0
        false, ran on                0         2          0
      rechecks made                  -         -          2
      rechecks saved by masks        -         -          4
      final items                    0        -2          0

    ASLEEP FOREVER
      handoff: di, cy on filled, which is false
      automatic: di, cy on filled, which is false

    """

  with_tool(() => {
    expect run_command("--trace --order bob,bob,ann,cook,ann,cook,di", input: input)
      == CommandResult { stdout }
  })
}

test "an order with an empty name, or one that's no task's, is refused" with scenarios {
  with_tool(() => {
    for names in ["", ",ann", "ann,", "ann,,bob"] {
      expect run_command("--trace --order={names} stolen")
        == CommandResult { exit_code: 2, stderr: "whoruns: --order: a name is empty\n" }
    }

    expect run_command("--order ann,cook,bob,ann,items stolen")
      == CommandResult { exit_code: 2, stderr: "whoruns: --order: there's no task `items`\n" }
  })
}

test "a name with a space before it is no task's" with scenarios {
  with_tool(() => {
    expect run_command("--order 'ann, bob'", input: `task ann, bob { enter {} }`)
      == CommandResult { exit_code: 2, stderr: "whoruns: --order: there's no task ` bob`\n" }
  })
}

test "a mistake in the program is reported ahead of one in the order" with scenarios {
  stderr = "whoruns: line 1, column 6: this task never enters the monitor\n"
  with_tool(() => {
    expect run_command("--order nobody", input: `task ann { repeat 0 { enter {} } }`)
      == CommandResult { exit_code: 1, stderr }
  })
}
