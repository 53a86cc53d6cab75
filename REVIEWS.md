# Reviews

## 2027-01-09, at 988fdf9
I found two bugs. Both are minutes of work where seconds would do, and both end in the right answer.

I ran 10,000 random logs against a model of my own, written from README.md and NOTES.md, mixing
`--boot`, `--class`, `--recursive`, `--hide`, `--max-length` and `--enlarge`. The counts of circles,
doubts, arrows, quoted lines, order of ranks, boxes and "Hidden:" and "Not drawn" counts all agreed.
I also tried `-o` through links and onto the log, a log that's doubled, cut short or replaced during
a run, the program's own output as input, odd bytes, lines of 5 MB, the largest option values and
large logs of many shapes, and looked at a picture with `--hide` in a browser.

### Bug 1: a few wrong orders among many held locks take minutes
A hash table locks its 1,024 buckets once, as in test/large.sh. Then five pairs of them are taken
the wrong way round. That's 2,068 lines:

    awk 'BEGIN {
      for (n = 0; n < 1024; n++) print "resize take b" n
      for (n = 0; n < 1024; n++) print "resize release b" n
      for (n = 0; n < 5; n++) {
        hi = " b" 1023 - n; lo = " b" n
        print "move take" hi "\nmove take" lo "\nmove release" lo "\nmove release" hi
      }
    }' > tmp/buckets.log
    tmp/main tmp/buckets.log --text > tmp/report.txt

- **Right:** "2,593,390 dangerous circles of up to 4 locks, 0 protected", in seconds. It's the kind
  of mistake that the program is there to find. README.md's tangle has nine times as many circles,
  and takes 25 s here. These same arrows and circles take 14 s if each pair of buckets is nested by
  itself, in a log of two million lines.
- **Seen:** that answer after 171 s. With no wrong pair it takes 0.6 s, and with one it takes 34 s,
  or 43 s with `--class b`. With 400 random pairs in either order, I stopped it after 300 s.

### Bug 2: a long list that grows at its head takes minutes
Each new buffer is locked, and then the one before it. No task holds more than two locks, and
there's no circle:

    awk 'BEGIN { for (n = 1; n <= 150000; n++)
      print "t take buf" n "\nt take buf" n - 1 "\nt release buf" n - 1 "\nt release buf" n
    }' > tmp/list.log
    tmp/main tmp/list.log --text > tmp/report.txt

- **Right:** 0 circles and 150,000 arrows, in about a second. The same list takes 0.5 s if the older
  buffer is locked first, and `--text` is what README.md advises for many locks.
- **Seen:** that answer after 178 s. 20,000 buffers take 3 s, and 60,000 take 25 s. `--class buf`
  avoids it.

### For the owner to decide
These follow the written rules, or could fairly be wanted, but each could hurt a user.
- **A second `--boot` silently replaces the first,** though `--class`, `--hide` and `--recursive`
  add up. Take the lines `warm`, `t take g`, `t take a`, `t take b`, `t release b`, `t release a`,
  `cold`, `t take b`, `t take a`. `--boot cold` finds the dangerous circle, but
  `--boot cold --boot warm` calls it protected. Should it use both, or refuse?
- **Stray bytes become part of a name, which can lose a circle with no warning.** After a log that
  nests `b` in `a`, add `u take b` and `u take a`. It reports 0 circles and no warning if the first
  of them starts with NULs, or with a byte-order mark as when two logs are joined. So it does if
  they end in a color code, or if another line is run onto the first, as in `u take b[1] v take c`.
- **So can tasks that are called `#3`,** since their lines are comments and aren't counted as
  skipped, unless they have a bracketed prefix.
- **Locks that another task releases pile up.** `t take bufN` and `irq release bufN`, for 4,000
  buffers, is 8,000 lines. It makes 8 million arrows, needs 3.5 GB and writes a report of 540 MB,
  even with `--class buf`. Twice the buffers make four times the arrows.
- **`--recursive` can excuse a real freeze.** For `t take-shared a`, `w take a`, `t take-shared a`,
  the report advises it, and then finds 0 circles. Yet NOTES.md says elsewhere that a waiting writer
  can hold readers up.
- **Long names can get the same label.** `mm_address_space_0001_page_table_lock` and its `0002` twin
  look alike in their boxes. The hints and quoted lines tell them apart.
