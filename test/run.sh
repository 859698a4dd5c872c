#!/bin/sh
# Runs the built program, $PROGRAM, in an empty folder.
set -eu

# Separate processes repeat a run exactly.
"$PROGRAM" run --seed 7 --ticks 5000 > first
"$PROGRAM" run --seed 7 --ticks 5000 > second
"$PROGRAM" run --seed 8 --ticks 5000 > other
cmp first second
if cmp -s first other; then echo "two seeds gave the same run"; exit 1; fi

# The printed trace never shows both gates open.
awk '$3 == "gate" { is_open[$2] = ($5 != "shut"); moves++ }
     is_open["upper"] && is_open["lower"] { print "both open: " $0; both = 1 }
     END { exit both || moves < 1000 }' first

# A long run, with the seed at the end of its range.
"$PROGRAM" run --seed 9223372036854775807 --ticks 5000000 --quiet > long
grep -q 'never open together' long

for scenario in calm lossy slow echoes crashes jams blackout storm; do
  "$PROGRAM" sweep --scenario "$scenario" --seeds 2000 --ticks 200 > totals
  grep -qE '^recovery +within ([3-9]|1[0-3]) ticks' totals
done
