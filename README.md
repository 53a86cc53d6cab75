# lockpic

Turns a hobby kernel's lock trace into an SVG of the order in which its locks are taken. The locks
are ranked from outermost to innermost. A circle in that order could leave tasks waiting on each
other forever, so each one is enlarged beside the log lines that produced it. It's red if it's
dangerous, and green if one outer lock lets only one task into it at a time.

    stet build                                  # writes tmp/main
    tmp/main examples/kernel.log -o tmp/locks.svg
    tmp/main examples/kernel.log --text

Open the SVG in a browser. The example has two dangerous circles and a protected one. The number on
an arrow is a line of the log, and resting the pointer on an arrow in the hierarchy quotes it.

| Option | Meaning |
|-|-|
| `LOG` | The trace. Without it, or with `-`, standard input is read. |
| `-o FILE` | Save to a file, and not to standard output. |
| `--text` | Write a text report, which lists every arrow, in place of the picture. |
| `--max-length N` | Look for circles of up to N locks (4). |
| `--enlarge N` | Show the log lines of the worst N circles (100). The rest are counted. |
| `--recursive LOCK` | The lock's holder may take it again in the same mode. Repeat for each lock. |
| `--boot TEXT` | Each line that contains TEXT marks a new boot. Repeat for each text. |
| `--class PREFIX` | Group the locks that start with PREFIX as `PREFIX*`. Repeat for each class. |
| `--hide NAME` | Leave out a lock or class and its arrows, but not its circles. Repeat for each. |

It exits with 0 whatever it finds, with 2 for a bad option, a log that's unreadable or has no events
or an output that may be the log, and with 3 if the output can't be written.

## The log
An event is a line with a task, a verb and a lock. Bracketed prefixes and trailing words are only
quoted.

    [ 3.102885] shell take    inode fs/open.c:128
    [ 3.103245] shell release inode

| Verb | Meaning |
|-|-|
| `take` | Takes the lock exclusively, and may wait for it. |
| `take-shared` | Takes it as a reader, and may wait for it. |
| `try-take`, `try-take-shared` | A try-lock that succeeded. Don't log one that failed. |
| `release`, `release-shared` | Either one undoes one take, of any kind and in any order. |

Log a take just before or just after the lock is won, and a release just before it's given up. Give
each lock its own name, such as `run_queue0` and `run_queue1`. Blank lines and `#` comments are
ignored. Other lines are skipped, and the picture says how many. Lines end with LF or CR LF, so pass
a log that only has CRs through `tr '\r' '\n'`.

Each line is read as if it had no NULs, byte-order marks or escape codes, wherever they stand, but
it's quoted and searched for a `--boot` text with them. An escape code is ESC, `[`, any digits and
semicolons, and one ASCII letter, as in a color code. Other garbling isn't mended, and can lose a
circle with no warning: if two lines run together as `u take b[1] v take c`, that's one take of a
lock called `b[1]`.

A log is read as a stream: 19 million lines take about 2 seconds and 13 MB, or four times as long if
they're all in color. Circles cost more. A hundred locks that are taken in every order make 24
million of them, which take 15 seconds, and twice the locks make sixteen times as many. For such a
tangle, use `--max-length 3`.

It's also slow if tasks hold a hundred locks at once, and a different hundred each time: 200,000
such lines take 11 seconds. And every lock gets a box, so with tens of thousands, use `--text`.

The hierarchy draws at most 10,000 arrows: those of the enlarged circles, and then the shortest. It
says how many it left out, and `--text` lists them all. A picture of that many is very wide, so
group the locks with `--class`.

## Several boots
If the log goes on after a reset, give `--boot` some text that the kernel prints only as it starts.
Otherwise the locks that were held at the freeze stay held, which can invent a circle, or make a
real one look protected. In examples/two_boots.log, the kernel froze in the middle of line 4:

    [0.0] kernel is booting
    [4.1] shell take inode
    [4.2] shell take dir_cache
    [4.3] shell take hea[0.0] kernel is booting
    [2.5] shell take dir_cache
    [2.6] shell take inode

Each boot starts with nothing held, and a marking line is never an event. The arrows of all the
boots are judged together, so this finds a circle that neither boot has alone:

    $ tmp/main examples/two_boots.log --text --boot 'is booting'
    1 dangerous circle, 0 protected
    4 events, 1 task, 2 locks, 2 arrows, 2 boots
    Skipped 2 lines with no lock event, starting at line 1.
    …
    Circle 1, dangerous: inode → dir_cache → inode

Without `--boot`, it misses that circle, and says that `shell` took each lock twice.

If the kernel can start in several ways, give a text for each, as in `--boot cold --boot warm`. A
line that has any of them marks one new boot.

## Classes of locks
If each inode and each buffer has its own lock, a wrong order only makes a circle when the same
locks happen to meet both ways round. A short log misses the bug, and a long one shows it thousands
of times. In examples/inodes.log, `flush` takes a buffer before an inode:

    [1.0] shell take    inode12
    [1.1] shell take    buf3
    [1.2] shell release buf3
    [1.3] shell release inode12
    [7.0] flush take    buf8
    [7.1] flush take    inode40

Those four locks make no circle, so only `--class` finds the bug:

    $ tmp/main examples/inodes.log --text --class inode --class buf
    1 dangerous circle, 0 protected
    6 events, 2 tasks, 4 locks, 2 arrows
    Classes: inode* (2 locks), buf* (2 locks)
    …
    Circle 1, dangerous: inode* → buf* → inode*

A circle of classes may be one that no actual locks can close. If `flush` only ever takes inodes
that nobody holds around a buffer, the kernel is safe, but the circle is still shown.

- One final `*` is dropped from a PREFIX, so `--class 'inode*'` is the same as `--class inode`.
- The longest PREFIX wins, and a lock whose whole name is a PREFIX is in no class. So
  `--class proc --class proc_table` keeps `proc_table` apart.
- An arrow between two locks of one class keeps their names, so taking `inode2` under `inode1` is no
  circle unless they're also taken the other way round. Such arrows aren't drawn in the hierarchy,
  but their circles are enlarged, and color the class's box.
- A lock in a class can only protect a circle that's inside a class. Elsewhere, another lock of its
  class may be held next time.
- `--recursive 'inode*'` names every lock of the class.

A long log is read about as fast with classes. The exception is tasks that take turns while each
holds hundreds of locks from many classes: with 26 classes, that can take 20 times as long.

## Hiding clutter
Many paths end in the allocator. In examples/kernel.log, 11 of the 38 arrows lead to `heap` or
`page_alloc`, and crowd out the rest. This leaves them out of the hierarchy and the list of arrows:

    $ tmp/main examples/kernel.log --text --hide heap --hide page_alloc
    2 dangerous circles, 1 protected
    146 events, 4 tasks, 19 locks, 38 arrows
    Hidden: heap (6 arrows), page_alloc (6 arrows)

    Locks, outermost first
      1: mount_table net_big_lock tty proc_table
      2: dir_cache socket file_table address_space console run_queue
      3: route_table page_cache
      4: inode
    …

The totals still count everything, and `heap → page_alloc` counts for both names.

- NAME is the whole name of a box: a lock that's in no class, or a class, as in `--hide 'inode*'`.
  Any other name hides nothing, even that of a lock in a class.
- The rest are ranked without the hidden arrows. One that's left with none goes under "no arrows".
- A hidden lock is still held, so it can still protect a circle, or freeze the kernel. A circle
  through a hidden box or inside one is counted and enlarged as usual, and its other boxes and
  arrows keep their color. So `--hide inode` still shows both of the example's dangerous circles.

## What's proved, and what's tested
Here an *occurrence* of an arrow is a take that makes it, and a *short* circle has at most
`--max-length` locks. A lock is *doubted* if the log shows that it may not keep other tasks out, as
when two hold it at once.

Proved, for any log, going by what src/history.stet says its events mean:
- A line starts a new boot exactly when it contains a `--boot` text, and the boots that have an
  event are counted. Nothing that was held in one boot makes an arrow, raises a doubt or protects a
  circle in another.
- Every other line that's read as an event counts once, under its own line number. A task holds
  exactly what its own takes and releases in that boot have left it, whatever order it releases
  locks in, and whatever other tasks do.
- A lock is in the class of the longest PREFIX that it starts with, unless its whole name is one.
- An arrow only cites real lines, by number and text, where a task could have waited for its second
  lock while it held the first. For a class, that's one of its locks. No such take lacks its arrows.
  (A task that asks again for its own lock only makes an arrow from that lock to itself, or none if
  `--recursive` excuses it.)
- A lock is doubted exactly when some boot gives one of the reasons in NOTES.md.
- A circle is judged protected exactly when it has two or more locks, and one undoubted lock was
  held exclusively in every occurrence of all its arrows. That lock has to be in no class, unless
  the circle is inside a class. The protector that's named is such a lock.
- Every short circle is counted exactly once, under its true verdict, and nothing else is. So the
  count of dangerous circles is never 0 while there's a short one. All of a dangerous one's arrows
  are marked dangerous. Each circle that's chosen for enlarging is real, and has its true verdict.
- Classes never hide a circle (src/class_proofs.stet). One that lies inside a class is still counted, with
  the same verdict. Any other still shows as a circle, no longer than it was, among the classes and
  locks that it passes. A dangerous one stays dangerous if it has no two locks of one class.
  Otherwise it may show as a protected one.
- An outer lock or class is ranked above its inner ones, unless they're on a circle together, of any
  length. Only the arrows that aren't hidden, and aren't inside a class, are held to this.
- `--hide` picks exactly the boxes that it names, and the arrows that touch them. Leaving those out
  of the picture and the report is only tested. It changes nothing that an arrow cites or counts,
  and every short circle is still counted under its true verdict.
- The hierarchy is never given more than 10,000 arrows to draw. Which ones, and that it gets as many
  as fit, is only tested.
- No file is written but the output. If the log is named on the command line, the output isn't that
  same file when the run starts. A log that's moved there during the run would be replaced.

The proofs don't cover how the options are read, which of a line's bytes are ignored, how it's split
into a task, a verb and a lock, or anything that's drawn or printed. Nor do they show that a run
finishes, is quick or never panics.

Checked on every run: the search leaves out the arrows that a library says are on no circle. If that
could lose a circle, the program panics.

Only tested, on generated logs and against a slow model that shares no code with the program:
- The picture, which is read back from the SVG. Each arrow, in the hierarchy and in the rings, joins
  the right boxes the right way round, in the right color and with the right line number. The quoted
  lines and the headline are right, and it says what was doubted, left out or not searched.
- That `--recursive` is advised just if it would excuse the take that's quoted.
- That the dangerous circles are enlarged first and once each, that an arrow cites its first
  occurrence, how often it was seen, and the exact ranks.
- The sizes, boxes and colors of classes, that `--recursive` can name one, that an arrow from one
  quotes the lock that was held longest, and when a lock's class is said to keep it from protecting.
- That the hierarchy and the report leave out just what's hidden, how many arrows each name hid, and
  that the report's totals, warnings, circles and other arrows read the same as without `--hide`.

Only tested, on generated input, by comparing two runs: that NULs, byte-order marks and escape codes
change nothing in a report but its quotes, that every `--boot` text counts, in any order, and that
a class's name means that class to each option.

Only tested, by measuring pictures in Chromium where that's installed: that each sentence stays
inside its card, its box or the picture, whatever letters the names have. That's in Liberation Sans,
which has Arial's widths.

Only tested, on examples: reading and parsing the lines, the options, the text report, the warnings
about skipped and unfinished lines and a missing `--boot` text, the order among circles with the
same verdict, the time that large logs take, that any name gives well-formed XML, and that a log
that's piped in or redirected isn't overwritten. Nothing can stop the shell from overwriting it, as
with `> LOG`.

A trace only shows the orders that happened while it was recorded. NOTES.md has the finer rules.
