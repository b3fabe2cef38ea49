#!/bin/sh
# Searches textbook programs with $PROGRAM, which has to get to the end of each.
set -eu
examples=$(dirname "$0")/../examples

expect_no_trouble() {
  "$PROGRAM" --search "$1" > out
  printf 'SEARCH OF EVERY ORDER\n  handoff: none\n  continue: none\n  automatic: none\n' | diff - out
}

expect_no_trouble "$examples/philosophers.mon"
expect_no_trouble "$examples/buffer.mon"

# README.md says that the philosophers can eat four times each.
sed 's/repeat 2/repeat 4/' "$examples/philosophers.mon" > hungry.mon
expect_no_trouble hungry.mon

for example in "$examples"/*.mon; do
  "$PROGRAM" --search "$example" > out
  if grep 'gave up' out; then exit 1; fi
done

# Twelve tasks can reach a barrier in 479 million orders.
cat > barrier.mon <<'END'
counter arrived = 0  condition all_here: arrived == 12
task a, b, c, d, e, f, g, h, i, j, k, l {
  enter { arrived += 1; wait until all_here; signal all_here }
}
END
expect_no_trouble barrier.mon

# The order that's printed for a lost wakeup replays it.
order=$("$PROGRAM" --search "$examples/lost.mon" | sed -n 's/.*lost wakeup, with --order //p')
"$PROGRAM" --order "$order" "$examples/lost.mon" > out
grep -qxF '  continue: bob on filled, which is true: a wakeup was lost' out
