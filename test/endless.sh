#!/bin/sh
# Runs programs that reach the limit of 10,000,000 steps through $PROGRAM.
set -eu

# Runs the program in the file in with these options. Standard input has the report to expect.
expect_report() {
  timeout 60 "$PROGRAM" "$@" in > out
  diff - out
}

# The order that --search gives for these endless tasks shows its false wakeup.
cat > in <<'END'
counter items = 0
condition filled: items > 0
condition roomy: items < 2
task ann, bob {
  repeat 9000000000000000000 {
    enter { wait unless filled; items -= 1; signal roomy }
  }
}
task cook {
  repeat 9000000000000000000 {
    enter { wait until roomy; items += 1; signal filled }
  }
}
END
expect_report --order ann,cook,bob,ann <<'END'
FIRST BROKEN ASSUMPTION
  handoff: none
  continue: ann assumes filled, which stops being true at step 10
    step 6   line 11  cook readies ann         filled is true
    step 10  line 6   bob sets items to 0      <-- filled is false
    step 13  line 6   ann wakes, filled FALSE  and runs on as if it were true
  automatic: none

FIRST DIFFERENCE    handoff                 continue          automatic
  step 6            cook hands over to ann  cook readies ann  cook signals, ignored
  at line           11                      11                11
  inside            ann (woken)             cook              cook
  urgent queue      cook                    -                 -
  entry queue       bob                     bob               bob
                                            ann (woken)
  asleep on filled  -                       -                 ann
  asleep on roomy   -                       -                 -
  value of items    1                       1                 1
  who runs next     ann, cook, bob          cook, bob, ann    cook, ann, bob

TOTALS                      handoff  continue  automatic
  steps                    10000000  10000000   10000000
  switches                  3333333   2500000    2727272
  wakeups                    833333    625000     909091
    false, slept again            0         0          0
    false, ran on                 0    312500          0
  rechecks made                   -         -     909092
  rechecks saved by masks         -         -     909091
  final items                     0         0          0

STOPPED EARLY
  handoff: still running after 10000000 steps
  continue: still running after 10000000 steps
  automatic: still running after 10000000 steps
END

# Only one discipline is stopped, and it doesn't call Bob asleep forever.
cat > in <<'END'
counter go = 0
counter n = 0
condition ready: go == 1
condition never: go == 2
invariant small: n < 3
task ann {
  enter { wait until ready }
  repeat 9000000000000000000 { enter { n += 1 } }
}
task bob { enter { wait until never } }
task cook { enter { go = 1 } }
END
expect_report <<'END'
FIRST BROKEN ASSUMPTION
  handoff: none
  continue: none
  automatic: none

FIRST BROKEN INVARIANT
  handoff: none
  continue: none
  automatic: small is false at step 18, line 8: ann leaves

FIRST DIFFERENCE   handoff         continue        automatic
  step 8           nobody can run  nobody can run  ann wakes, ready true
  at line          -               -               7
  inside           -               -               ann
  urgent queue     -               -               -
  entry queue      -               -               -
  asleep on ready  ann             ann             -
  asleep on never  bob             bob             bob
  value of go      1               1               1
  value of n       0               0               0
  who runs next    -               -               ann

TOTALS                     handoff  continue  automatic
  steps                          7         7   10000000
  switches                       2         2          3
  wakeups                        0         0          1
    false, slept again           0         0          0
    false, ran on                0         0          0
  rechecks made                  -         -          2
  rechecks saved by masks        -         -    3333334
  final go                       1         1          1
  final n                        0         0    3333330

ASLEEP FOREVER
  handoff: ann on ready, which is true: a wakeup was lost
  handoff: bob on never, which is false
  continue: ann on ready, which is true: a wakeup was lost
  continue: bob on never, which is false

STOPPED EARLY
  automatic: still running after 10000000 steps
END

# A run that ends at exactly the last step isn't stopped.
cat > in <<'END'
counter n = 0
condition never: n < 0
task ann { enter { repeat 9999998 { n += 1 } wait until never } }
END
expect_report <<'END'
FIRST BROKEN ASSUMPTION
  handoff: none
  continue: none
  automatic: none

FIRST DIFFERENCE
  None: all three disciplines take the same steps.

TOTALS                      handoff  continue  automatic
  steps                    10000000  10000000   10000000
  switches                        0         0          0
  wakeups                         0         0          0
    false, slept again            0         0          0
    false, ran on                 0         0          0
  rechecks made                   -         -          1
  rechecks saved by masks         -         -          0
  final n                   9999998   9999998    9999998

ASLEEP FOREVER
  handoff: ann on never, which is false
  continue: ann on never, which is false
  automatic: ann on never, which is false
END

# An overflow in the step after the last is never reached.
cat > in <<'END'
counter n = 0
task ann { enter { repeat 9999999 { n += 1 } n += 9223372036854775807 } }
END
expect_report <<'END'
FIRST BROKEN ASSUMPTION
  handoff: none
  continue: none
  automatic: none

FIRST DIFFERENCE
  None: all three disciplines take the same steps.

TOTALS                      handoff  continue  automatic
  steps                    10000000  10000000   10000000
  switches                        0         0          0
  wakeups                         0         0          0
    false, slept again            0         0          0
    false, ran on                 0         0          0
  rechecks made                   -         -          0
  rechecks saved by masks         -         -          0
  final n                   9999999   9999999    9999999

STOPPED EARLY
  handoff: still running after 10000000 steps
  continue: still running after 10000000 steps
  automatic: still running after 10000000 steps
END

# Two tasks would take ten million turns between them, and are stopped after a third of those.
echo 'counter n = 0  task a, b { repeat 5000000 { enter { n += 1 } } }' > in
expect_report <<'END'
FIRST BROKEN ASSUMPTION
  handoff: none
  continue: none
  automatic: none

FIRST DIFFERENCE
  None: all three disciplines take the same steps.

TOTALS                      handoff  continue  automatic
  steps                    10000000  10000000   10000000
  switches                  3333333   3333333    3333333
  wakeups                         0         0          0
    false, slept again            0         0          0
    false, ran on                 0         0          0
  rechecks made                   -         -          0
  rechecks saved by masks         -         -          0
  final n                   3333333   3333333    3333333

STOPPED EARLY
  handoff: still running after 10000000 steps
  continue: still running after 10000000 steps
  automatic: still running after 10000000 steps
END
