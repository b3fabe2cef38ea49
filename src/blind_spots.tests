// Programs whose reports miss a mistake, or show one that isn't there. README.md warns of each.
import server/scenarios { CommandResult, run_command }
import ./main { with_tool }

test "a second wait ends an assumption even if the shared counter never changes" with scenarios {
  input = """
    counter items=1 counter open=1 counter go=0
    condition filled: items>0 and open==1  condition ready: go==1 and open==1
    task ann, bob \{enter \{wait until filled; wait until ready; items-=1}}
    task cook \{enter \{go=1; broadcast ready}}
    """

  stdout = """
    FIRST BROKEN ASSUMPTION
      handoff: none
      continue: none
      automatic: none

    FIRST DIFFERENCE    handoff                 continue          automatic
      step 9            cook hands over to ann  cook readies ann  cook signals, ignored
      at line           4                       4                 4
      inside            ann (woken)             cook              cook
      urgent queue      cook                    -                 -
      entry queue       -                       ann (woken)       -
      asleep on filled  -                       -                 -
      asleep on ready   bob                     bob               ann
                                                                  bob
      value of items    1                       1                 1
      value of open     1                       1                 1
      value of go       1                       1                 1
      who runs next     ann, cook, bob          cook, ann, bob    cook, ann, bob

    TOTALS                     handoff  continue  automatic
      steps                         19        17         16
      switches                       6         4          4
      wakeups                        2         2          2
        false, slept again           0         0          0
        false, ran on                0         0          0
      rechecks made                  -         -          1
      rechecks saved by masks        -         -          3
      final items                   -1        -1         -1
      final open                     1         1          1
      final go                       1         1          1

    """

  with_tool(() => {
    expect run_command("", input: input) == CommandResult { stdout }
  })
}

test "a condition that only counts sleepers is never lost after its wait" with scenarios {
  input = """
    counter n = 0
    counter o = 0
    condition shut: 0 > 1
    condition alone: waiting(shut) == 0
    condition open: o == 1
    task ann \{ enter \{ wait until alone; wait until open; n += 1 } }
    task bob \{ enter \{ wait until shut } }
    task cook \{ enter \{ o = 1; signal open } }
    """

  stdout = """
    FIRST BROKEN ASSUMPTION
      handoff: none
      continue: none
      automatic: none

    FIRST DIFFERENCE   handoff                 continue          automatic
      step 8           cook hands over to ann  cook readies ann  cook signals, ignored
      at line          8                       8                 8
      inside           ann (woken)             cook              cook
      urgent queue     cook                    -                 -
      entry queue      -                       ann (woken)       -
      asleep on shut   bob                     bob               bob
      asleep on alone  -                       -                 -
      asleep on open   -                       -                 ann
      value of n       0                       0                 0
      value of o       1                       1                 1
      who runs next    ann, cook               cook, ann         cook, ann

    TOTALS                     handoff  continue  automatic
      steps                         13        12         12
      switches                       4         3          3
      wakeups                        1         1          1
        false, slept again           0         0          0
        false, ran on                0         0          0
      rechecks made                  -         -          1
      rechecks saved by masks        -         -          5
      final n                        1         1          1
      final o                        1         1          1

    ASLEEP FOREVER
      handoff: bob on shut, which is false
      continue: bob on shut, which is false
      automatic: bob on shut, which is false

    """

  with_tool(() => {
    expect run_command("", input: input) == CommandResult { stdout }
  })
}

test "a task's own signal can get a right program reported" with scenarios {
  input = """
    counter served=0 counter seats=1
    condition called: served>0  condition work: waiting(called)>0 and seats>0
    task ann \{enter \{wait until called}}
    task barber \{enter \{wait until work; served=1; signal called; seats-=1}}
    """

  stdout = """
    FIRST BROKEN ASSUMPTION
      handoff: barber assumes work, which stops being true at step 6
        step 4   line 4  barber finds work true    work is true
        step 6   line 4  barber hands over to ann  <-- work is false
        step 10  line 4  barber sets seats to 0    as if work were still true
      continue: barber assumes work, which stops being true at step 6
        step 4  line 4  barber finds work true  work is true
        step 6  line 4  barber readies ann      <-- work is false
        step 7  line 4  barber sets seats to 0  as if work were still true
      automatic: none

    FIRST DIFFERENCE    handoff                   continue            automatic
      step 6            barber hands over to ann  barber readies ann  barber signals, ignored
      at line           4                         4                   4
      inside            ann (woken)               barber              barber
      urgent queue      barber                    -                   -
      entry queue       -                         ann (woken)         -
      asleep on called  -                         -                   ann
      asleep on work    -                         -                   -
      value of served   1                         1                   1
      value of seats    1                         1                   1
      who runs next     ann, barber               barber, ann         barber, ann

    TOTALS                     handoff  continue  automatic
      steps                         11        10         10
      switches                       3         2          2
      wakeups                        1         1          1
        false, slept again           0         0          0
        false, ran on                0         0          0
      rechecks made                  -         -          1
      rechecks saved by masks        -         -          1
      final served                   1         1          1
      final seats                    0         0          0

    """

  with_tool(() => {
    expect run_command("", input: input) == CommandResult { stdout }
  })
}
