#!/bin/sh
# Checks that a few costly searches give up within their limits. slow/search_limits.sh has more.
set -eu
. "$(dirname "$0")/giving_up.sh"

# Takes how many tasks pass a condition and then sleep, and how many counters that condition reads.
expect_sleepers_to_give_up() {
  expect_to_give_up "$1 sleepers that assume $2 counters" '
    times('"$2"', "counter m@ = 0"); print "counter n = 0  condition shut: 0 > 1"
    print "condition c: 0 == 0"; times('"$2"', "+ m@")
    print "task s"; times('"$1"' - 1, ", s@"); print "{ enter { wait until c; wait until shut } }"
    times(2, "task t@ { repeat 60 { enter {" \
      " if waiting(shut) == '"$1"' { n = n + n + @ - 1 } else { wait until shut } } } }")'
}

expect_sleepers_to_give_up 10 65
expect_sleepers_to_give_up 20 33
expect_sleepers_to_give_up 20 1025

expect_to_give_up '2,000 invariants of 900 nots' '
  print "counter n = 0  task t { repeat 1000 { enter {} } }"
  times(2000, "invariant i@: " nots(900) "n == 0")'

exit $status
