# Reviews

## 2027-01-09, at 0f14149
I found three more bugs. Two are minutes of work, and one cuts text off the picture. None gives a
wrong count or verdict. The code hasn't changed since the review below, so its bugs still stand.

I looked where that review didn't:
- I measured 150 random pictures in Chromium, with short, long, capital and CJK names and line
  numbers of up to seven digits. No boxes or tags overlapped, no name left its box, and no arrow ran
  behind a box. In one, crossing arrows touched each other's tags. Another led to bug 3.
- I checked 4,000 random logs against a model of my own, for the order of the circles, which are
  enlarged, the "covers some" and "without" lines, the warnings about longer circles, and whether
  drawn chains really imply the arrows that are said to be implied. All agreed.
- I tried mistyped options, closed and full streams, `-o` onto devices, descriptors and folders, and
  a log that's partly read or is in a here-string. No log was overwritten.
- I timed two million tasks, a million ordered pairs of 5,000 locks, a tree, a circle of 2,000 locks
  and a list that's walked both ways. The slowest took 20 s.

### Bug 1: a picture of 2,000 locks in two ranks takes nine minutes
Each operation locks one of 1,000 inodes and then one of 1,000 buffers. There's no circle, and no
more than two locks are ever held:

    awk 'function roll(n) { s = (s * 16807 + 1) % 2147483647; return s % n }
    BEGIN { for (n = 0; n < 1000000; n++) {
      i = " inode" roll(1000); b = " buf" roll(1000)
      print "t take" i "\nt take" b "\nt release" b "\nt release" i
    } }' > tmp/files.log
    tmp/main tmp/files.log > tmp/files.svg

- **Right:** a picture in seconds, which says what it left out if there's no room. These are 4
  million lines, and `--text` takes 2.5 s. README.md only warns of circles, of many held locks and
  of "tens of thousands" of locks, and this log has none of those.
- **Seen:** after 562 s, an SVG of 268 MB that's 43 million pixels wide. 300,000 operations take
  76 s, and 100,000 take 13 s. `--class inode --class buf` avoids it.

### Bug 2: quoting five circles takes minutes if many outer locks are released one by one
A hash table locks its 1,024 buckets, and grows five slabs. Then it empties and releases each bucket
in turn, taking the slabs and the heap the other way round. That's 22,568 lines:

    awk 'function nest(a, b) { print "t take " a "\nt take " b "\nt release " b "\nt release " a }
    BEGIN {
      for (n = 0; n < 1024; n++) print "t take b" n
      for (m = 0; m < 5; m++) nest("heap", "slab" m)
      for (n = 0; n < 1024; n++) {
        for (m = 0; m < 5; m++) nest("slab" m, "heap")
        print "t release b" n
      }
      for (m = 0; m < 5; m++) nest("slab" m, "heap")
    }' > tmp/drain.log
    tmp/main tmp/drain.log > tmp/drain.svg

- **Right:** five dangerous circles of two locks, in seconds, each beside lines that a person can
  read. One occurrence at the log's end, under no bucket, shows that none of them protects it.
- **Seen:** the right headline after 137 s. Each circle quotes 528,000 lines, so the SVG has 335 MB
  and is 56 million pixels tall. `--text` takes 140 s, or 107 s with `--class b`, but only 17 s with
  `--enlarge 0`. Unlike bug 1 of the review below, this has hardly any circles.

### Bug 3: with names in capitals, a caption runs off the picture
This one is small. Capitals are usual for a Rust kernel's static locks.

    g=MEMORY_MAPPER a=GLOBAL_FRAME_ALLOCATOR b=KERNEL_MEMORY_MANAGER
    printf '%s\n' "t take $g" "t take $b" "t take $a" "t release $b" "t take $b" \
      "t release $a" "t release $b" "worker12 take $a" "worker12 take $b" | tmp/main > tmp/caps.svg

- **Right:** the last caption stays in its card, and ends "in task worker12". NOTES.md's rule 7 says
  that nothing in the log can break the picture.
- **Seen:** in Chromium with Liberation Sans, it leaves the card and is cut at the picture's edge,
  so it reads "in task worker1". The quoted lines under it are whole.

### For the owner to decide
These follow the written rules, but each could hurt a user.
- **Circles inside a class can crowd out the one between classes.** Take 100 pairs of inodes in both
  orders, and then add examples/inodes.log. With `--class inode --class buf`, all 100 cards are
  about inodes, and `buf* → inode*` is neither enlarged nor drawn. It's only counted, though it's
  the bug that `--class` is there to find. Should circles between classes come first?
- **`--class` can turn the only dangerous circle green.** README.md names this gap. Under `g`, one
  task nests `x` in `i1`, and then `i2` in `x`. Without `g`, another nests `i1` in `i2`. That's "1
  dangerous circle, 0 protected", but with `--class i` it's "0 dangerous circles, 1 protected". Here
  `g` does prevent a freeze, though SPEC.md's rule calls the circle dangerous.
- **There's no limit on the warnings about doubted locks.** If 5,000 inodes are each taken twice by
  their holder, 5,000 warnings push the hierarchy 105,000 pixels down, even with `--class inode`.
- **`--class 'inode*'` groups nothing,** though that's how `--hide` and `--recursive` name a class.
  On examples/inodes.log, with `--class 'buf*'` too, it finds 0 circles. The only sign is
  "inode** (0 locks)" under the totals. Should an empty class get a warning?

## 2027-01-09, at 988fdf9
I found two bugs. Both are minutes of work where seconds would do, and both end in the right answer.

I ran 10,000 random logs against a model of my own, written from README.md and NOTES.md, mixing
`--boot`, `--class`, `--recursive`, `--hide`, `--max-length` and `--enlarge`. The counts of circles,
doubts, arrows, quoted lines, order of ranks, boxes and "Hidden:" and "Not drawn" counts all agreed.
I also tried `-o` through links and onto the log, a log that's doubled, cut short or replaced during
a run, the program's own output as input, odd bytes, lines of 5 MB, the largest option values and
large logs of many shapes, and looked at a picture with `--hide` in a browser.

### Bug 1: a few wrong orders among many held locks take minutes
A hash table locks its 1,024 buckets once, as in test/large.sh. Then five pairs of them are taken
the wrong way round. That's 2,068 lines:

    awk 'BEGIN {
      for (n = 0; n < 1024; n++) print "resize take b" n
      for (n = 0; n < 1024; n++) print "resize release b" n
      for (n = 0; n < 5; n++) {
        hi = " b" 1023 - n; lo = " b" n
        print "move take" hi "\nmove take" lo "\nmove release" lo "\nmove release" hi
      }
    }' > tmp/buckets.log
    tmp/main tmp/buckets.log --text > tmp/report.txt

- **Right:** "2,593,390 dangerous circles of up to 4 locks, 0 protected", in seconds. It's the kind
  of mistake that the program is there to find. README.md's tangle has nine times as many circles,
  and takes 25 s here. These same arrows and circles take 14 s if each pair of buckets is nested by
  itself, in a log of two million lines.
- **Seen:** that answer after 171 s. With no wrong pair it takes 0.6 s, and with one it takes 34 s,
  or 43 s with `--class b`. With 400 random pairs in either order, I stopped it after 300 s.

### Bug 2: a long list that grows at its head takes minutes
Each new buffer is locked, and then the one before it. No task holds more than two locks, and
there's no circle:

    awk 'BEGIN { for (n = 1; n <= 150000; n++)
      print "t take buf" n "\nt take buf" n - 1 "\nt release buf" n - 1 "\nt release buf" n
    }' > tmp/list.log
    tmp/main tmp/list.log --text > tmp/report.txt

- **Right:** 0 circles and 150,000 arrows, in about a second. The same list takes 0.5 s if the older
  buffer is locked first, and `--text` is what README.md advises for many locks.
- **Seen:** that answer after 178 s. 20,000 buffers take 3 s, and 60,000 take 25 s. `--class buf`
  avoids it.

### For the owner to decide
These follow the written rules, or could fairly be wanted, but each could hurt a user.
- **A second `--boot` silently replaces the first,** though `--class`, `--hide` and `--recursive`
  add up. Take the lines `warm`, `t take g`, `t take a`, `t take b`, `t release b`, `t release a`,
  `cold`, `t take b`, `t take a`. `--boot cold` finds the dangerous circle, but
  `--boot cold --boot warm` calls it protected. Should it use both, or refuse?
- **Stray bytes become part of a name, which can lose a circle with no warning.** After a log that
  nests `b` in `a`, add `u take b` and `u take a`. It reports 0 circles and no warning if the first
  of them starts with NULs, or with a byte-order mark as when two logs are joined. So it does if
  they end in a color code, or if another line is run onto the first, as in `u take b[1] v take c`.
- **So can tasks that are called `#3`,** since their lines are comments and aren't counted as
  skipped, unless they have a bracketed prefix.
- **Locks that another task releases pile up.** `t take bufN` and `irq release bufN`, for 4,000
  buffers, is 8,000 lines. It makes 8 million arrows, needs 3.5 GB and writes a report of 540 MB,
  even with `--class buf`. Twice the buffers make four times the arrows.
- **`--recursive` can excuse a real freeze.** For `t take-shared a`, `w take a`, `t take-shared a`,
  the report advises it, and then finds 0 circles. Yet NOTES.md says elsewhere that a waiting writer
  can hold readers up.
- **Long names can get the same label.** `mm_address_space_0001_page_table_lock` and its `0002` twin
  look alike in their boxes. The hints and quoted lines tell them apart.
