#!/bin/sh
# Records and plays long scripts with the built program, $PROGRAM, in an empty folder.
set -eu

# A million storm ticks take seconds, and play back byte for byte with no line unmet.
timeout 60 "$PROGRAM" record --seed 5 --ticks 1000000 > storm
timeout 60 "$PROGRAM" play storm > played
"$PROGRAM" run --seed 5 --ticks 1000000 | cmp - played

# A recording has single spaces, and no range, cut or comment.
if grep -E '  |^ | $|^[0-9]+-|cut|#' storm; then exit 1; fi

# A long range costs no more than a short one, however many overlap.
awk 'BEGIN { print "ticks 1000000"
             for (n = 100000; n >= 1; n--) print n "-1000000 lower cut\n" n "-999999 upper jam" }' > ranges
timeout 60 "$PROGRAM" play - --quiet < ranges > played
"$PROGRAM" run --scenario blackout --ticks 1000000 --quiet | cmp - played

# A million presses take seconds, whether they have a tick each or share one.
awk 'BEGIN { print "ticks 1000000"; for (n = 1000000; n >= 1; n--) print n " upper open" }' > held
timeout 60 "$PROGRAM" play held > played
test "$(grep 'to close' played)" = '1000004  upper  orders its gate to close'

awk 'BEGIN { print "ticks 9"; for (n = 0; n < 500000; n++) print "9 lower open\n9 upper open" }' > piled
code=0
timeout 60 "$PROGRAM" play piled > played || code=$?
test "$code" = 3
test "$(grep -c 'lower  the keeper presses open' played)" = 500000
test "$(grep -c 'is unmet' played)" = 500000
