#!/bin/sh
# Plays three long backlogs with the built program, $PROGRAM, in an empty folder. Each should take
# about a second, and the limit leaves room for a slow or busy machine.
set -eu

play() { timeout 15 "$PROGRAM" play "$@" > played || { echo "$1 exited with $?"; exit 1; }; }

# A blackout of $1 ticks, whose messages are delayed until tick $2.
outage() { "$PROGRAM" record --scenario blackout --ticks "$1" | sed "s/lose/delay $2/"; }

# The whole backlog arrives as the faults stop.
outage 1000000 1000001 > arrives
play arrives --quiet
cmp played - <<END
handovers   1
messages    500000 sent, 0 lost, 250000 delayed, 0 repeated
crashes     0
old grants  249999 refused
recovery    within 3 ticks of the faults stopping
The two gates were never open together.
END

# It comes due in the last tick, which has a line for each message.
{ outage 400001 400001; yes '400001 lower grant 1 lose' | head -n 100000; } > lost
play lost --quiet
grep -qx 'messages    100002 sent, 100000 lost, 100000 delayed, 0 repeated' played

# Copies of different grants are lost in the order they were made, though their lines are shuffled.
awk 'function grant(k) { return (k % 2 ? "lower" : "upper") " grant " k }
     BEGIN { print "ticks 500000"
             for (k = 1; k <= 50000; k++) print 10 * k - 7, grant(k), "copy 500000"
             for (k = 1; k <= 50000; k++) print 500000, grant(k * 30901 % 50000 + 1), "lose" }' > copies
play copies
awk '/is lost/ && $5 != ++lost { wrong = 1 } END { exit wrong || lost != 50000 }' played
