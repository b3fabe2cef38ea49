// Whole programs that count sleepers with `waiting(c)`, run through the command.
import server/scenarios { CommandResult, run_command }
import ./main { with_tool }

test "a sum and an `if` count the sleepers as each discipline leaves them" with scenarios {
  input = """
    counter items = 0
    counter seen = 0
    condition filled: items > 0
    task ann, bob \{
      enter \{ wait until filled; items -= 1 }
    }
    task cook \{
      enter \{
        items = waiting(filled)
        signal filled
        seen = 10 - waiting(filled)
        if waiting(filled) > 0 \{ signal filled }
      }
    }
    """

  stdout = """
    STEP  handoff                     continue                    automatic
       1   5: ann enters               5: ann enters               5: ann enters
       2   5: ann sleeps on filled     5: ann sleeps on filled     5: ann sleeps on filled
       3   5: bob enters               5: bob enters               5: bob enters
       4   5: bob sleeps on filled     5: bob sleeps on filled     5: bob sleeps on filled
       5   8: cook enters              8: cook enters              8: cook enters
       6   9: cook sets items to 2     9: cook sets items to 2     9: cook sets items to 2
       7  10: cook hands over to ann  10: cook readies ann        10: cook signals, ignored
       8   5: ann wakes, filled true  11: cook sets seen to 9     11: cook sets seen to 8
       9   5: ann sets items to 1     12: cook finds its if true  12: cook finds its if true
      10   5: ann leaves              12: cook readies bob        12: cook signals, ignored
      11  10: cook takes it back      13: cook leaves             13: cook leaves
      12  11: cook sets seen to 9      5: ann wakes, filled true   5: ann wakes, filled true
      13  12: cook finds its if true   5: ann sets items to 1      5: ann sets items to 1
      14  12: cook hands over to bob   5: ann leaves               5: ann leaves
      15   5: bob wakes, filled true   5: bob wakes, filled true   5: bob wakes, filled true
      16   5: bob sets items to 0      5: bob sets items to 0      5: bob sets items to 0
      17   5: bob leaves               5: bob leaves               5: bob leaves
      18  12: cook takes it back
      19  13: cook leaves

    FIRST BROKEN ASSUMPTION
      handoff: none
      continue: none
      automatic: none

    FIRST DIFFERENCE    handoff                 continue          automatic
      step 7            cook hands over to ann  cook readies ann  cook signals, ignored
      at line           10                      10                10
      inside            ann (woken)             cook              cook
      urgent queue      cook                    -                 -
      entry queue       -                       ann (woken)       -
      asleep on filled  bob                     bob               ann
                                                                  bob
      value of items    2                       2                 2
      value of seen     0                       0                 0
      who runs next     ann, cook, bob          cook, ann, bob    cook, ann, bob

    TOTALS                     handoff  continue  automatic
      steps                         19        17         17
      switches                       6         4          4
      wakeups                        2         2          2
        false, slept again           0         0          0
        false, ran on                0         0          0
      rechecks made                  -         -          2
      rechecks saved by masks        -         -          2
      final items                    0         0          0
      final seen                     9         9          8

    """

  with_tool(() => {
    expect run_command("--trace", input: input) == CommandResult { stdout }
  })
}

test "readers that give way to a waiting writer have no trouble in any order" with scenarios {
  input = """
    counter readers = 0
    counter writers = 0
    condition can_write: writers == 0 and readers == 0
    condition can_read: writers == 0 and waiting(can_write) == 0
    invariant apart: writers == 0 or (writers == 1 and readers == 0)
    task r1, r2 \{
      enter \{ wait until can_read; readers += 1 }
      enter \{ readers -= 1; if readers == 0 \{ signal can_write } }
    }
    task w1, w2 \{
      enter \{ wait until can_write; writers += 1 }
      enter \{
        writers -= 1
        if waiting(can_write) > 0 \{ signal can_write } else \{ broadcast can_read }
      }
    }
    """

  stdout = """
    SEARCH OF EVERY ORDER
      handoff: none
      continue: none
      automatic: none

    """

  with_tool(() => {
    expect run_command("--search", input: input) == CommandResult { stdout }
  })
}

test "an invariant counts a task from the step in which it sleeps" with scenarios {
  input = """
    counter ready = 0
    condition called: ready > 0
    invariant chairs: waiting(called) <= 1
    task ann, bob \{
      enter \{ wait until called }
    }
    task barber \{
      enter \{ ready = 1; broadcast called }
    }
    """

  stdout = """
    FIRST BROKEN ASSUMPTION
      handoff: none
      continue: none
      automatic: none

    FIRST BROKEN INVARIANT
      handoff: chairs is false at step 4, line 5: bob sleeps on called
      continue: chairs is false at step 4, line 5: bob sleeps on called
      automatic: chairs is false at step 4, line 5: bob sleeps on called

    FIRST DIFFERENCE    handoff                   continue            automatic
      step 7            barber hands over to ann  barber readies ann  barber signals, ignored
      at line           8                         8                   8
      inside            ann (woken)               barber              barber
      urgent queue      barber                    -                   -
      entry queue       -                         ann (woken)         -
      asleep on called  bob                       bob                 ann
                                                                      bob
      value of ready    1                         1                   1
      who runs next     ann, barber, bob          barber, ann, bob    barber, ann, bob

    TOTALS                     handoff  continue  automatic
      steps                         15        13         12
      switches                       6         4          4
      wakeups                        2         2          2
        false, slept again           0         0          0
        false, ran on                0         0          0
      rechecks made                  -         -          1
      rechecks saved by masks        -         -          3
      final ready                    1         1          1

    """

  with_tool(() => {
    expect run_command("", input: input) == CommandResult { stdout }
  })
}

test "a readied task isn't counted until it sleeps again, which the search finds and --order replays"
    with scenarios {
  input = """
    counter ready = 0
    condition called: ready > 0
    invariant chairs: waiting(called) <= 1
    task ann, bob, cy \{
      enter \{
        if waiting(called) == 0 \{ wait until called; ready -= 1 }
      }
    }
    task barber \{
      repeat 3 \{ enter \{ ready += 1; signal called } }
    }
    """

  stdout = """
    SEARCH OF EVERY ORDER
      handoff: none
      continue: broken invariant, with --order ann,barber,bob,cy,ann
      automatic: none

    """

  replay = """
    FIRST BROKEN ASSUMPTION
      handoff: none
      continue: ann assumes called, which stops being true at step 11
        step 6   line 10  barber readies ann       called is true
        step 11  line 6   bob sets ready to 0      <-- called is false
        step 16  line 6   ann wakes, sleeps again  `wait until` tests again, but the signal is spent
      automatic: none

    FIRST BROKEN INVARIANT
      handoff: none
      continue: chairs is false at step 16, line 6: ann wakes, sleeps again
      automatic: none

    FIRST DIFFERENCE    handoff                   continue            automatic
      step 6            barber hands over to ann  barber readies ann  barber signals, ignored
      at line           10                        10                  10
      inside            ann (woken)               barber              barber
      urgent queue      barber                    -                   -
      entry queue       bob                       bob                 bob
                        cy                        cy                  cy
                                                  ann (woken)
      asleep on called  -                         -                   ann
      value of ready    1                         1                   1
      who runs next     ann, barber, bob          barber, bob, cy     barber, ann, bob

    TOTALS                     handoff  continue  automatic
      steps                         29        30         27
      switches                       8         8          7
      wakeups                        2         3          2
        false, slept again           0         1          0
        false, ran on                0         0          0
      rechecks made                  -         -          2
      rechecks saved by masks        -         -          3
      final ready                    1         0          1

    """

  with_tool(() => {
    expect run_command("--search", input: input) == CommandResult { stdout }
    expect run_command("--order ann,barber,bob,cy,ann", input: input)
      == CommandResult { stdout: replay }
  })
}

test "`waiting` is just a name unless a parenthesis follows it" with scenarios {
  input = """
    counter waiting = 5
    condition c: waiting > 0
    task t \{
      enter \{ waiting = -waiting ( c ) + waiting + 1 }
    }
    """

  stdout = """
    FIRST BROKEN ASSUMPTION
      handoff: none
      continue: none
      automatic: none

    FIRST DIFFERENCE
      None: all three disciplines take the same steps.

    TOTALS                     handoff  continue  automatic
      steps                          3         3          3
      switches                       0         0          0
      wakeups                        0         0          0
        false, slept again           0         0          0
        false, ran on                0         0          0
      rechecks made                  -         -          0
      rechecks saved by masks        -         -          0
      final waiting                  6         6          6

    """

  with_tool(() => {
    expect run_command("", input: input) == CommandResult { stdout }
  })
}

test "a count of the condition's own sleepers, or of a counter's, is refused" with scenarios {
  own = """
    counter n = 0
    condition full: waiting(full) >= 2
    task t \{ enter \{ wait until full } }
    """

  of_counter = """
    counter n = 0
    task t \{ enter \{ n = waiting(n) } }
    """

  with_tool(() => {
    expect run_command("", input: own) == CommandResult {
      exit_code: 1,
      stderr: "whoruns: line 2, column 25: `full` can't count its own sleepers\n",
    }

    expect run_command("", input: of_counter) == CommandResult {
      exit_code: 1,
      stderr: "whoruns: line 2, column 30: `n` is a counter, not a condition\n",
    }
  })
}
