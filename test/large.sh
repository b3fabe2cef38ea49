#!/bin/sh
# Runs three crowded programs, a wide one, a deep one and a long order through $PROGRAM.
set -eu

# Checks a row of the report in the file out, whatever its spacing.
expect_row() {
  tr -s ' ' < out | grep -qxF -- " $1" || { echo "expected '$1', but got:"; tail -20 out; exit 1; }
}

# One broadcast wakes 100,000 tasks.
awk 'BEGIN {
  printf "counter n = 0  condition ready: n > 0  task t0"
  for (i = 1; i < 100000; i++) printf ", t%d", i
  print " { enter { wait until ready; n -= 1 } }"
  print "task cook { enter { n = 100000; broadcast ready } }"
}' | "$PROGRAM" > out
expect_row 'wakeups 100000 100000 100000'
expect_row 'final n 0 0 0'

# 100,000 tasks assume a condition in their sleep, while it turns false and true 500,000 times.
awk 'BEGIN {
  printf "counter n = 1  counter go = 0  condition filled: n > 0  condition open: go > 0  task t0"
  for (i = 1; i < 100000; i++) printf ", t%d", i
  print " { enter { wait until filled; wait until open; n -= 1 } }"
  print "task cook { enter { repeat 500000 { n = 0; n = 1 } go = 1; broadcast open } }"
}' | "$PROGRAM" > out
for discipline in handoff continue automatic; do
  expect_row "$discipline: t1 assumes filled, which stops being true at step 300002"
done

# 100,000 tasks are counted as they sleep, and each assumes a condition that reads the count.
awk 'BEGIN {
  printf "counter n = 0  condition ready: n > 0  condition room: waiting(ready) < 100000  task t0"
  for (i = 1; i < 100000; i++) printf ", t%d", i
  print " { enter { wait until room; wait until ready } }"
  print "task cook { enter { n = waiting(ready); broadcast ready; n += waiting(ready) } }"
}' | "$PROGRAM" > out
expect_row 'final n 100000 100000 200000'

# Each of 1,000 tasks has its own counter and wakes the next, so each wakeup needs just one recheck.
awk 'BEGIN {
  for (i = 0; i <= 1000; i++) printf "counter n%d = 0  condition c%d: n%d > 0\n", i, i, i
  for (i = 0; i < 1000; i++)
    printf "task t%d { enter { wait unless c%d; n%d = 1; signal c%d } }\n", i, i, i + 1, i + 1
  print "task starter { enter { n0 = 1; signal c0 } }"
}' | "$PROGRAM" > out
expect_row 'rechecks made - - 1000'
expect_row 'final n1000 1 1 1'

# The deepest parentheses, inside the deepest blocks.
awk 'function times(text, n) { while (n-- > 0) printf "%s", text }
BEGIN {
  printf "counter n = 0  task t { enter { "
  times("if n == 0 { ", 997); printf "if "; times("(", 1000); printf "n == 0"; times(")", 1000)
  printf " { n = 7 "; times("}", 1000)
}' | "$PROGRAM" > out
expect_row 'final n 7 7 7'

# An order of 60,000 names, which is about as long as one argument can be.
order=$(awk 'BEGIN { printf "b"; for (i = 1; i < 60000; i++) printf ",b" }')
echo 'counter n = 0  invariant near: n < 60000
  task a { repeat 60000 { enter { n -= 1 } } }  task b { repeat 60000 { enter { n += 1 } } }' \
  | "$PROGRAM" --order "$order" > out
expect_row 'automatic: near is false at step 180000, line 2: b leaves'
