#!/bin/sh
# However a script piles messages up and lets them go, it plays in about the time that an ordinary
# script of its size does. This runs the built program, $PROGRAM, in an empty folder.
set -eu

size=150000

# Holds back $size messages, and then has a line for each as it comes due.
#   $1: they're repeats of one grant, which are delayed, or copies of different grants
#   $2: when they come due
#   $3: what meets them. A `stray` line names another message, and leaves its own to a cut.
pile() {
  awk -v n="$size" -v kind="$1" -v order="$2" -v fate="$3" '
    function shuffled(k) { return k * 92707 % n + 1 }
    function side(k) { return kind == "repeats" || k % 2 ? "lower" : "upper" }
    function grant(k) { return side(k) " grant " (kind == "repeats" ? 1 : k) }
    function due(k) {
      if (order == "together") return full + 1
      if (order == "rising") return full + k
      if (order == "falling") return full + n + 1 - k
      if (order == "shuffled") return full + shuffled(k)
      return "9223372036854775807"
    }
    BEGIN {
      full = (kind == "repeats" ? 4 : 10) * n
      last = full + n + 1
      print "ticks", last
      for (k = 1; k <= n; k++) {
        if (kind == "repeats") print 4 * k - 1, grant(k), "delay", due(k)
        else print 10 * k - 7, grant(k), "copy", due(k)
      }

      if (fate == "none") exit
      if (fate == "stray") print full + 1 "-" last " upper cut\n" full + 1 "-" last " lower cut"
      for (line = 1; line <= n; line++) {
        k = shuffled(line)
        if (fate == "stray") print due(k), side(k), "ack 0 lose"
        else if (fate == "lose") print due(k), grant(k), fate
        else print due(k), grant(k), fate, last
      }
    }'
}

# The limit goes by this machine's speed. A pile has about as many ticks and lines as this storm.
"$PROGRAM" record --ticks 1000000 > storm
began=$(date +%s)
"$PROGRAM" play storm --quiet > played
limit=$((5 * ($(date +%s) - began + 2)))

failed=0

# Takes a pile's three words, its exit code, and a part of what it should print.
check() {
  pile "$1" "$2" "$3" > script
  code=0
  timeout "$limit" "$PROGRAM" play script --quiet > played || code=$?
  if [ "$code" = 124 ]; then
    echo "$1 $2 $3: took over $limit seconds"
    failed=1
  elif [ "$code" != "$4" ] || ! grep -q "$5" played; then
    echo "$1 $2 $3: exited with $code, and printed $(head -n 7 played)"
    failed=1
  fi
}

check repeats never none 0 " 0 lost, $size delayed, 0 repeated"
check copies never none 0 " 0 lost, 0 delayed, $size repeated"
for order in together rising falling shuffled; do
  check repeats $order lose 0 " $size lost, $size delayed, 0 repeated"
  check repeats $order delay 0 " 0 lost, $((2 * size)) delayed, 0 repeated"
  check repeats $order copy 0 " 0 lost, $size delayed, $size repeated"
  check repeats $order stray 3 " $size delayed, 0 repeated"
  check copies $order lose 0 " $size lost, 0 delayed, $size repeated"
  check copies $order delay 0 " 0 lost, $size delayed, $size repeated"
  check copies $order copy 0 " 0 lost, 0 delayed, $((2 * size)) repeated"
  check copies $order stray 3 " 0 delayed, $size repeated"
done

exit "$failed"
