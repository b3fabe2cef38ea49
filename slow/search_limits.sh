#!/bin/sh
# Gives --search programs of many shapes that are all too large. Each has to give up within a minute
# and 900 MB. This takes about five minutes.
#
#     stet build -o tmp/whoruns && PROGRAM=tmp/whoruns slow/search_limits.sh
set -eu
. "$(dirname "$0")/../test/giving_up.sh"

forever='repeat 9000000000000000000'

expect_to_give_up 'one long turn' '
  print "counter n = 0  task t { enter { '"$forever"' { n += 1 } } }"'

expect_to_give_up 'a long turn of waits' '
  print "counter n = 0  condition c: n >= 0"
  print "task t { enter { '"$forever"' { wait until c } } }"'

expect_to_give_up 'one long order' '
  print "counter n = 0  task t { '"$forever"' { enter { n += 1 } } }"'

expect_to_give_up 'orders that never meet' '
  print "counter n = 0"
  times(4, "task t@ { repeat 9 { enter { n = n + n + n + n + @ } } }")'

expect_to_give_up 'orders that often meet' '
  times(12, "task t@ { repeat 9 { enter {} } }")'

expect_to_give_up 'sleepers in every order' '
  print "counter n = 0  counter go = 0  condition c: n == 0  condition open: go > 0"
  times(14, "task t@ { enter { n = 1; n = 0; wait until c; wait until open } }")'

expect_to_give_up 'a crowd' '
  print "task t"; times(100000, ", t@"); print "{ repeat 9 { enter {} } }"'

expect_to_give_up 'many twins' '
  print "task t"; times(300, ", t@"); print "{ repeat 99 { enter {} } }"'

expect_to_give_up 'many counters' '
  times(20000, "counter m@ = 9000000000000000000"); print "counter n = 0"
  times(4, "task t@ { repeat 9 { enter { n = n + n + n + n + @ } } }")'

expect_to_give_up 'many broken assumptions' '
  times(300, "counter n@ = 0  condition c@: n@ == 0"); print "condition shut: 0 > 1"
  print "counter n = 0  task ann { enter {"; times(300, "wait until c@")
  print "wait until shut } }  task bob { repeat 9 { enter { n += n"; times(300, "n@ = 1; n@ = 0")
  times(300, "wait until c@"); print "} } }"
  times(2, "task t@ { repeat 9 { enter { n = n + n + n + n + @ } } }")'

expect_to_give_up 'many waits in every turn' '
  times(300, "counter n@ = 0  condition c@: n@ == 0"); print "counter n = 0"
  for (t = 0; t < 3; t++) {
    print "task t" t " { repeat 9 { enter { n = n + n + n + " t
    times(300, "wait until c@"); print "} } }"
  }'

expect_to_give_up 'a wide condition' '
  times(50000, "counter n@ = 0"); print "condition c: 0 == 0"; times(50000, "+ n@")
  print "task t { enter { '"$forever"' { wait until c } } }"'

expect_to_give_up 'a long condition that is tested at each assignment' '
  print "counter n = 0  condition shut: 0 > 1  condition c: n > -1"; times(30000, "and n > -@")
  print "task ann { enter { n = 1; wait until c; wait until shut } }"
  print "task t { enter { if n > 0 { '"$forever"' { n += 1 } } } }"'

expect_to_give_up 'two tasks that wake each other' '
  print "counter n = 0  condition even: n == 0  condition odd: n == 1"
  print "task a { enter { '"$forever"' { wait until even; n = 1; signal odd } } }"
  print "task b { enter { '"$forever"' { wait until odd; n = 0; signal even } } }"'

expect_to_give_up 'a long condition that is tested at each sleep and wakeup' '
  print "counter n = 0  condition even: n == 0  condition odd: n == 1"
  print "condition c: 0 < 1"; times(30000, "and waiting(even) + waiting(odd) > -@")
  print "task a { enter { wait until c; '"$forever"' { wait until even; n = 1; signal odd } } }"
  print "task b { enter { '"$forever"' { wait until odd; n = 0; signal even } } }"'

expect_to_give_up 'many counts of sleepers' '
  times(20000, "condition c@: 0 > 1"); print "invariant i: 0 == 0"; times(20000, "+ waiting(c@)")
  print "counter n = 0"; times(4, "task t@ { repeat 9 { enter { n = n + n + n + n + @ } } }")'

expect_to_give_up 'trouble at the end of a long order' '
  print "counter n = 0  invariant small: n < 3500000"
  printf "task t"; for (i = 0; i < 60; i++) printf "o"
  print " { '"$forever"' { enter { n += 1 } } }"'

expect_to_give_up 'many invariants' '
  print "counter n = 0"; times(50000, "invariant i@: n > -@")
  print "task t { '"$forever"' { enter {} } }"'

expect_to_give_up 'deep loops' '
  print "counter n = 0  task t { enter { '"$forever"' {"
  times(990, "repeat 1 {"); print "n += 1"; times(993, "}")'

expect_to_give_up 'the smallest runs that never meet' '
  print "counter n = 0"; times(2, "task t@ { repeat 30 { enter { n = n + n + @ } } }")'

expect_to_give_up 'long code beside many runs' '
  print "counter n = 0"; times(4, "task t@ { repeat 9 { enter { n = n + n + n + n + @ } } }")
  print "task u { enter { if n < 0 {"; times(2000000, "n = n - n"); print "} } }"'

expect_to_give_up 'masks that are too large to build' '
  times(200000, "counter n@ = 0  condition c@: n@ > 0")
  print "task t { '"$forever"' { enter {} } }"'

expect_to_give_up 'a first run that is too large to build' '
  print "task t"; times(200000, ", t@"); print "{"
  times(990, "repeat 2 {"); print "enter {}"; times(991, "}")'

expect_to_give_up 'masks that are slow to build' '
  times(900000, "counter n@ = 0"); print "task t { '"$forever"' { enter {"
  times(400000, "if n900000 == 0 and n900000 == 0 {}"); print "} } }"'

expect_to_give_up 'a long name in a long order' '
  print "counter n = 0  invariant small: n < 3000000"
  printf "task t"; for (i = 0; i < 100000; i++) printf "o"
  print " { '"$forever"' { enter { n += 1 } } }"'

# Tests of each form and size, in each place where one is worked out again and again. Each is true,
# and needs all of its parts. The larger ones don't fit in the processor's caches.
for parts in 900 18000 540000; do
  for form in nots ands terms; do
    start='print "counter n = 0"'
    case $form in
      nots) rest='times('$parts' / 900, "and " nots(900) "n >= 0")' ;;
      ands) rest='times('$parts' / 2, "and 0 < @")' ;;
      terms)
        start="$start; times($parts, \"counter m@ = 0\")"
        rest='for (i = 0; i < '$parts'; i++) print "- m" (1 + i * 7919 % '$parts')' ;;
    esac
    formula="print \"n >= 0\"; $rest"

    expect_to_give_up "$parts $form in an invariant" "$start"'
      print "invariant i:"; '"$formula"'; print "task t { '"$forever"' { enter {} } }"'

    expect_to_give_up "$parts $form in an if" "$start"'
      print "task t { enter { '"$forever"' { if"; '"$formula"'; print "{} } } }"'

    expect_to_give_up "$parts $form in a wait" "$start"'
      print "condition c:"; '"$formula"'
      print "task t { enter { '"$forever"' { wait until c } } }"'
  done
done

exit $status
