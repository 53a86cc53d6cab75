#!/bin/sh
# Runs long, wide, deep and tangled logs through the built program, $PROGRAM.
set -eu

# Makes a log by the awk statements in $2, where nest("a b") takes those locks and releases them,
# and checks that its picture has the headline $1. Any $3 has options for the program. Each should
# only take a few seconds.
check() {
  awk '
    function nest(path,  locks, count, i) {
      count = split(path, locks, " ")
      for (i = 1; i <= count; i++) print "[1.0] task take", locks[i]
      for (i = 1; i <= count; i++) print "[1.0] task release", locks[i]
    }
    function roll(sides) { seed = (seed * 16807 + 1) % 2147483647; return seed % sides }
    BEGIN { '"$2"' }' | timeout 30 "$PROGRAM" ${3-} > picture.svg ||
    { echo "exit code $? for $2"; exit 1; }
  grep -qF "<title>Lock order: $1</title>" picture.svg || { echo "expected $1"; exit 1; }
  [ "$(wc -c < picture.svg)" -lt 15000000 ] || { echo "the picture is too large for $2"; exit 1; }
}

# After three million protected lines, a single occurrence lacks the outer lock.
check '1 dangerous circle, 0 protected' \
  'for (n = 0; n < 250000; n++) { nest("g a b"); nest("g b a") }; nest("a b")'
grep -qF 'held exclusively at line 3000002' picture.svg

# Half a million lines are in color. Then come a million escape codes that each interrupt the one
# before, and a million digits that aren't in one.
check '1 dangerous circle, 0 protected' \
  'for (n = 0; n < 125000; n++) nest("\033[1;32ma\033[0m b\033[K")
   for (n = 0; n < 1000000; n++) printf "\033[1"
   for (n = 0; n < 1000000; n++) printf "m"
   for (n = 0; n < 1000000; n++) printf "1"
   for (n = 0; n < 1000000; n++) printf "m"
   print ""; nest("b a")'

# 40 locks in every order make C(40,2) + 2 C(40,3) + 6 C(40,4) short circles.
check '568,880 dangerous circles of up to 4 locks, 0 protected' \
  'for (a = 0; a < 40; a++) for (b = 0; b < 40; b++) if (a != b) nest(a " " b)'

# One rank of 5,000 locks, 5,000 ranks of one lock, and 300 locks that are all held at once.
check '0 dangerous circles, 0 protected' 'for (n = 0; n < 5000; n++) nest("dir " n " heap")'
check '0 dangerous circles, 0 protected' 'for (n = 0; n < 5000; n++) nest((n + 1) " " n)'
check '0 dangerous circles, 0 protected' 'for (n = 0; n < 300; n++) all = all " " n; nest(all)'

# A hash table locks all of its 1,024 buckets each time that it's resized.
buckets='for (n = 0; n < 1024; n++) all = all " " n'
check '0 dangerous circles, 0 protected' "$buckets"'; for (n = 0; n < 50; n++) nest(all)'

# A take costs about as much as its arrows, however the large held set came about: under changing
# outer locks, in tasks that take turns, a lock at a time, or as another task does the releases.
check '0 dangerous circles, 0 protected' \
  "$buckets"'; for (n = 0; n < 50; n++) nest("outer" n % 5 all)'
check '0 dangerous circles, 0 protected' \
  'for (n = 0; n < 1000; n++) print "t" n % 2, "take", n
   for (n = 0; n < 60000; n++) print "t" n % 2, "take heap\nt" n % 2, "release heap"'
check '0 dangerous circles, 0 protected' \
  'for (n = 0; n < 1000; n++) { print "task take", n; for (m = 0; m < 60; m++) nest("heap") }'
check '0 dangerous circles, 0 protected' \
  'for (n = 0; n < 1000; n++) { print "task take", n; nest("disk"); print "irq release", n }
   for (n = 0; n < 30000; n++) nest("disk")'

# Renames lock random pairs of 5,000 inodes, in either order, under one outer lock.
check '0 dangerous circles of up to 4 locks, 2,795 protected' \
  'for (n = 0; n < 50000; n++) {
     a = roll(5000); nest("rename " a " " (a + 1 + roll(4999)) % 5000)
   }'

# Other ways to get many arrows that each pass many ranks: pairs that are taken in order, a list
# whose nodes each have an owner, and a hundred enlarged circles that span a long list.
check '0 dangerous circles, 0 protected' \
  'for (n = 0; n < 100000; n++) { a = roll(5000); nest(a " " a + 1 + roll(5000 - a)) }'
check '0 dangerous circles, 0 protected' \
  'for (n = 0; n < 1000; n++) { nest(n " " n + 1); nest("owner" n " " n) }'
check '100 dangerous circles of up to 4 locks, 0 protected' \
  'for (n = 0; n < 3000; n++) nest(n " " n + 1)
   for (n = 0; n < 500; n += 5) { nest(n " " n + 2500); nest(n + 2500 " " n) }'

# Half a million boots each freeze with locks held, and the last one closes a circle. They cost no
# more for following a boot with many tasks.
check '1 dangerous circle, 0 protected' \
  'for (n = 0; n < 200000; n++) print "t" n, "take-shared g\nt" n, "take-shared a"
   for (n = 0; n < 500000; n++) print "booting\ntask take a\ntask take b"
   print "booting"; nest("b a")' \
  --boot=booting
grep -qF '500,002 boots' picture.svg

# In three million lines, 200,000 inodes come before 30 buffers, and one rare path goes the other
# way. Two inodes are always taken in order.
check '1 dangerous circle, 0 protected' \
  'for (n = 0; n < 500000; n++) { a = n % 199999; nest("inode" a " inode" a + 1 " buf" roll(30)) }
   nest("buf30 inode7")' \
  '--class inode --class buf'
grep -qF 'Classes: inode* (200,000 locks), buf* (31 locks)' picture.svg
grep -qF 'Not drawn: 199,999 arrows inside a class.' picture.svg

# A take still costs about as much as its arrows if every other lock that's held is in its class.
check '0 dangerous circles of up to 1 lock, 0 protected' \
  'for (n = 0; n < 512; n++) all = all " bucket" n " " n; for (n = 0; n < 100; n++) nest(all)' \
  '--class bucket --max-length 1'

# 50,000 locks lie between two that are hidden, and 20,000 of them are hidden too.
check '0 dangerous circles, 0 protected' 'for (n = 0; n < 50000; n++) nest("big " n " heap")' \
  "--hide big --hide heap $(seq 0 19999 | sed 's/^/--hide=/')"
grep -qF 'Hidden: big (50,001 arrows), heap (50,001 arrows), 0 (2 arrows),' picture.svg
[ "$(grep -c '^<g class="lock small' picture.svg)" = 30000 ]
