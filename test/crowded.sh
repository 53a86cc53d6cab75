#!/bin/sh
# Gives the built program, $PROGRAM, logs that have far more arrows than a picture has room for.
set -eu

# Checks that the file `log` is drawn in seconds, with $1 boxes and 10,000 arrows, and that the
# picture says how many of the report's arrows it left out.
check() {
  timeout 30 "$PROGRAM" log > picture.svg || { echo "exit code $? for $1 locks"; exit 1; }
  [ "$(wc -c < picture.svg)" -lt 15000000 ]
  [ "$(grep -c '^<g class="lock small' picture.svg)" = "$1" ]
  [ "$(grep -c '^<g><title>.* → ' picture.svg)" = 10000 ]

  listed=$("$PROGRAM" log --text | grep -c ', held since line ')
  tr -d , < picture.svg | grep -q "Not drawn: $((listed - 10000)) arrows\? since .* --class "
}

roll='function roll(n) { s = (s * 16807 + 1) % 2147483647; return s % n }'

# Each operation locks one of 1,000 inodes, and then one of 1,000 buffers.
awk "$roll"' BEGIN { for (n = 0; n < 1000000; n++) {
  i = " inode" roll(1000); b = " buf" roll(1000)
  print "t take" i "\nt take" b "\nt release" b "\nt release" i
} }' > log
check 2000

# Three ranks, where some arrows are implied by others.
awk "$roll"' BEGIN { for (n = 0; n < 100000; n++) {
  d = " dir" roll(700); i = " inode" roll(700); b = " buf" roll(600)
  print "t take" d "\nt take" i "\nt take" b "\nt release" b "\nt release" i "\nt release" d
} }' > log
check 2000

# One arrow too many.
awk 'BEGIN {
  print "t take big"
  for (n = 0; n < 10001; n++) print "t take " n "\nt release " n
}' > log
check 10002
