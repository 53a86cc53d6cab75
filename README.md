# lockpic

lockpic helps you find out why a kernel freezes. You give it a log of tasks taking and releasing
locks, and it draws the order in which those locks are taken, from outermost to innermost. If that
order has a circle in it, tasks could wait on each other forever. So lockpic shows each circle
beside the log lines that produced it, even if the kernel didn't freeze that time.

## A first run
In examples/crossed.log, two tasks take the same two locks in opposite orders:

    shell take inode
    shell take dir_cache
    shell release dir_cache
    shell release inode
    flush take dir_cache
    flush take inode
    flush release inode
    flush release dir_cache

Build the program, which writes tmp/main, and ask for a text report:

    stet build
    tmp/main examples/crossed.log --text

The second command prints this:

    1 dangerous circle, 0 protected
    8 events, 2 tasks, 2 locks, 2 arrows

    Locks, outermost first
      1: inode
      2: dir_cache

    Circle 1, dangerous: inode → dir_cache → inode
      No one exclusive lock is known to cover every occurrence of these arrows.
      inode → dir_cache, seen 1 time, first in task shell
        1: shell take inode
        2: shell take dir_cache
      dir_cache → inode, seen 1 time, first in task flush
        5: flush take dir_cache
        6: flush take inode

    Arrows
      inode → dir_cache: line 2, held since line 1, seen 1 time
      dir_cache → inode: line 6, held since line 5, seen 1 time

### How to read a circle
The *arrow* `inode → dir_cache` says that a task asked for `dir_cache` while it held `inode`. The
lines under it are the evidence, with their numbers in the log: `shell` did that on lines 1 and 2.
On lines 5 and 6, `flush` did the opposite, so the two arrows make a *circle*. If `shell` ever
reaches line 1 as `flush` reaches line 5, each will wait for the lock that the other holds. To mend
it, make both take the locks in one order.

That circle is *dangerous*. If one outer lock had been held exclusively every time that either arrow
occurred, only one task could be in the circle at a time, and it would be called *protected*.

### The picture
Without `--text`, you get an SVG. This draws a larger log, and prints its headline, "2 dangerous
circles, 1 protected":

    tmp/main examples/kernel.log -o tmp/locks.svg

Open tmp/locks.svg in a browser. At the top is the *hierarchy*, which has a box for each lock, with
the outermost first. Below it, each circle is enlarged beside its log lines, in red if it's
dangerous and in green if it's protected. The number on an arrow is a line of the log, and resting
the pointer on an arrow in the hierarchy quotes it.

## How far you can trust it
The reasoning is proved, for any log. Once the lines have been read as events, every arrow cites
real lines, and no order of releases confuses it about what's held. Every circle of up to four
locks, or of as many as you ask for, is counted exactly once. One is only judged protected if a
single exclusive lock was held in every occurrence of all its arrows.

Reading the options and the lines is only tested, and so are the picture, the report and the speed.
[What's proved, and what's tested](#whats-proved-and-whats-tested) has the full list. A log only
shows the orders that happened while it was recorded, so a clean result doesn't clear the kernel.

## Options
| Option | Meaning |
|-|-|
| `LOG` | Read this log. Without it, or with `-`, standard input is read. |
| `-o FILE` | Save to a file, and not to standard output. |
| `--text` | Write a text report, which lists every arrow, in place of the picture. |
| `--max-length N` | Look for circles of up to N locks (4). |
| `--enlarge N` | Show the log lines of the worst N circles (100). The rest are counted. |
| `--recursive LOCK` | The lock's holder may take it again in the same mode. Repeat for each lock. |
| `--boot TEXT` | Each line that contains TEXT marks a new boot. Repeat for each text. |
| `--class PREFIX` | Group the locks that start with PREFIX as `PREFIX*`. Repeat for each class. |
| `--hide NAME` | Leave out a lock or class and its arrows, but not its circles. Repeat for each. |

The program exits with 0 whatever it finds. It exits with 2 for a bad option, a log that's
unreadable or has no events, or an output that may be the log, and with 3 if the output can't be
written.

## The log
An event is a line with a task, a verb and a lock. Bracketed prefixes and trailing words are only
quoted.

    [ 3.102885] shell take    inode fs/open.c:128
    [ 3.103245] shell release inode

| Verb | Meaning |
|-|-|
| `take` | Takes the lock exclusively, and may wait for it. |
| `take-shared` | Takes it as a reader, and may wait for it. |
| `try-take`, `try-take-shared` | A try-lock that succeeded. Don't log one that failed. |
| `release`, `release-shared` | Either one undoes one take, of any kind and in any order. |

Log a take just before or just after the lock is won, and a release just before it's given up. Give
each lock its own name, such as `run_queue0` and `run_queue1`. Blank lines and `#` comments are
ignored. Other lines are skipped, and the picture says how many. Lines end with LF or CR LF, so pass
a log that only has CRs through `tr '\r' '\n'`.

Each line is read as if it had no NULs, byte-order marks or escape codes, wherever they stand, but
it's quoted and searched for a `--boot` text with them. An escape code is ESC, `[`, any digits and
semicolons, and one ASCII letter, as in a color code. Other garbling isn't mended, and can lose a
circle with no warning: if two lines run together as `u take b[1] v take c`, that's one take of a
lock called `b[1]`.

## Several boots
If the log goes on after a reset, give `--boot` some text that the kernel prints only as it starts.
Otherwise the locks that were held at the freeze stay held, which can invent a circle, or make a
real one look protected. In examples/two_boots.log, the kernel froze in the middle of line 4:

    [0.0] kernel is booting
    [4.1] shell take inode
    [4.2] shell take dir_cache
    [4.3] shell take hea[0.0] kernel is booting
    [2.5] shell take dir_cache
    [2.6] shell take inode

Each boot starts with nothing held, and a marking line is never an event. The arrows of all the
boots are judged together, so this finds a circle that neither boot has alone:

    $ tmp/main examples/two_boots.log --text --boot 'is booting'
    1 dangerous circle, 0 protected
    4 events, 1 task, 2 locks, 2 arrows, 2 boots
    Skipped 2 lines with no lock event, starting at line 1.
    …
    Circle 1, dangerous: inode → dir_cache → inode

Without `--boot`, it misses that circle, and says that `shell` took each lock twice.

If the kernel can start in several ways, give a text for each, as in `--boot cold --boot warm`. A
line that has any of them marks one new boot.

## Classes of locks
If each inode and each buffer has its own lock, a wrong order only makes a circle when the same
locks happen to meet both ways round. A short log misses the bug, and a long one shows it thousands
of times. In examples/inodes.log, `flush` takes a buffer before an inode:

    [1.0] shell take    inode12
    [1.1] shell take    buf3
    [1.2] shell release buf3
    [1.3] shell release inode12
    [7.0] flush take    buf8
    [7.1] flush take    inode40

Those four locks make no circle, so only `--class` finds the bug:

    $ tmp/main examples/inodes.log --text --class inode --class buf
    1 dangerous circle, 0 protected
    6 events, 2 tasks, 4 locks, 2 arrows
    Classes: inode* (2 locks), buf* (2 locks)
    …
    Circle 1, dangerous: inode* → buf* → inode*

A circle of classes may be one that no actual locks can close. If `flush` only ever takes inodes
that nobody holds around a buffer, the kernel is safe, but the circle is still shown.

- One final `*` is dropped from a PREFIX, so `--class 'inode*'` is the same as `--class inode`.
- The longest PREFIX wins, and a lock whose whole name is a PREFIX is in no class. So
  `--class proc --class proc_table` keeps `proc_table` apart.
- An arrow between two locks of one class keeps their names, so taking `inode2` under `inode1` is no
  circle unless they're also taken the other way round. Such arrows aren't drawn in the hierarchy,
  but their circles are enlarged, and color the class's box.
- A lock in a class can only protect a circle that's inside a class. Elsewhere, another lock of its
  class may be held next time.
- `--recursive 'inode*'` names every lock of the class.

## Hiding clutter
Many paths end in the allocator. In examples/kernel.log, 11 of the 38 arrows lead to `heap` or
`page_alloc`, and crowd out the rest. This leaves them out of the hierarchy and the list of arrows:

    $ tmp/main examples/kernel.log --text --hide heap --hide page_alloc
    2 dangerous circles, 1 protected
    146 events, 4 tasks, 19 locks, 38 arrows
    Hidden: heap (6 arrows), page_alloc (6 arrows)

    Locks, outermost first
      1: mount_table net_big_lock tty proc_table
      2: dir_cache socket file_table address_space console run_queue
      3: route_table page_cache
      4: inode
    …

The totals still count everything, and `heap → page_alloc` counts for both names.

- NAME is the whole name of a box: a lock that's in no class, or a class, as in `--hide 'inode*'`.
  Any other name hides nothing, even that of a lock in a class.
- The rest are ranked without the hidden arrows. One that's left with none goes under "no arrows".
- A hidden lock is still held, so it can still protect a circle, or freeze the kernel. A circle
  through a hidden box or inside one is counted and enlarged as usual, and its other boxes and
  arrows keep their color. So `--hide inode` still shows both of that log's dangerous circles.

## Limits
A log is read as a stream: 19 million lines take about 2 seconds and 13 MB, or four times as long if
they're all in color. But some kinds of log cost much more:
- A hundred locks that are taken in every order make 24 million circles, which take 15 seconds, and
  twice the locks make sixteen times as many. For such a tangle, use `--max-length 3`.
- If tasks hold a hundred locks at once, and a different hundred each time, 200,000 lines take 11
  seconds.
- Three kinds of log take minutes: one with a few wrong orders among a thousand held locks, one with
  circles under a thousand locks that are released one by one, and one with a long list that grows
  at its head, where each new lock is taken around the one before it.
- A lock that another task releases stays held by the task that took it. Such locks pile up, and so
  do their arrows: 4,000 of them make 8 million arrows, and need 3.5 GB.
- Classes cost little, unless tasks take turns while each holds hundreds of locks from many classes.
  With 26 classes, that can take 20 times as long.

A large picture can be hard to read:
- Every lock gets a box, so with tens of thousands, use `--text`.
- The hierarchy draws at most 10,000 arrows: those of the enlarged circles, and then the shortest.
  It says how many it left out, and `--text` lists them all. A picture of that many is very wide, so
  group the locks with `--class`.
- A long name loses its middle in a box, so two locks can share a label. The quoted lines tell them
  apart.
- Each lock that isn't trusted to protect a circle gets a warning, and there's no limit on those.

You can also miss a real circle:
- Circles inside a class can crowd one between classes out of those that are enlarged. It's still
  counted, and a larger `--enlarge` shows it.
- `--recursive` excuses a reader that takes its lock again even while a writer waits, though that
  can freeze a kernel.
- A line that starts with a task called `#3` is a comment, and is ignored without a warning.

## What's proved, and what's tested
Here an *occurrence* of an arrow is a take that makes it, and a *short* circle has at most
`--max-length` locks. A lock is *doubted* if the log shows that it may not keep other tasks out, as
when two hold it at once.

### Proved
These are proved for any log, going by what src/history.stet says its events mean:
- A line starts a new boot exactly when it contains a `--boot` text, and the boots that have an
  event are counted. Nothing that was held in one boot makes an arrow, raises a doubt or protects a
  circle in another.
- Every other line that's read as an event counts once, under its own line number. A task holds
  exactly what its own takes and releases in that boot have left it, whatever order it releases
  locks in, and whatever other tasks do.
- A lock is in the class of the longest PREFIX that it starts with, unless its whole name is one.
- An arrow only cites real lines, by number and text, where a task could have waited for its second
  lock while it held the first. For a class, that's one of its locks. No such take lacks its arrows.
  (A task that asks again for its own lock only makes an arrow from that lock to itself, or none if
  `--recursive` excuses it.)
- A lock is doubted exactly when some boot gives one of the reasons in NOTES.md.
- A circle is judged protected exactly when it has two or more locks, and one undoubted lock was
  held exclusively in every occurrence of all its arrows. That lock has to be in no class, unless
  the circle is inside a class. The protector that's named is such a lock.
- Every short circle is counted exactly once, under its true verdict, and nothing else is. So the
  count of dangerous circles is never 0 while there's a short one. All of a dangerous one's arrows
  are marked dangerous. Each circle that's chosen for enlarging is real, and has its true verdict.
- Classes never hide a circle (src/class_proofs.stet). One that lies inside a class is still
  counted, with the same verdict. Any other still shows as a circle, no longer than it was, among
  the classes and locks that it passes. A dangerous one stays dangerous if it has no two locks of
  one class. Otherwise it may show as a protected one.
- An outer lock or class is ranked above its inner ones, unless they're on a circle together, of any
  length. Only the arrows that aren't hidden, and aren't inside a class, are held to this.
- `--hide` picks exactly the boxes that it names, and the arrows that touch them. Leaving those out
  of the picture and the report is only tested. It changes nothing that an arrow cites or counts,
  and every short circle is still counted under its true verdict.
- The hierarchy is never given more than 10,000 arrows to draw. Which ones, and that it gets as many
  as fit, is only tested.
- No file is written but the output. If the log is named on the command line, the output isn't that
  same file when the run starts. A log that's moved there during the run would be replaced.

The proofs don't cover how the options are read, which of a line's bytes are ignored, how it's split
into a task, a verb and a lock, or anything that's drawn or printed. Nor do they show that a run
finishes, is quick or never panics.

One step is checked on every run. The search leaves out the arrows that a library says are on no
circle, and the program panics if that could lose a circle.

### Only tested
These are tested on generated logs, against a slow model that shares no code with the program:
- The picture is read back from the SVG. Each arrow, in the hierarchy and in the enlarged circles,
  joins the right boxes the right way round, in the right color and with the right line number. The
  quoted lines and the headline are right, and it says what was doubted, left out or not searched.
- `--recursive` is advised just if it would excuse the take that's quoted.
- The dangerous circles are enlarged first, and once each. An arrow cites its first occurrence and
  says how often it was seen, and each lock has exactly the right rank.
- Classes have the right sizes, boxes and colors, and `--recursive` can name one. An arrow from a
  class quotes the lock that was held longest, and a lock's class is only said to keep it from
  protecting when nothing else does.
- The hierarchy and the report leave out just what's hidden, and say how many arrows each name hid.
  The report's totals, warnings, circles and other arrows read the same as without `--hide`.

Other tests compare two runs on generated input. They check that NULs, byte-order marks and escape
codes change nothing in a report but its quotes, that every `--boot` text counts, in any order, and
that a class's name means that class to each option.

Where Chromium is installed, a script measures pictures in it. It checks that each sentence stays
inside its card, its box or the picture, whatever letters the names have. That's in Liberation Sans,
which has Arial's widths.

The rest is tested on examples. That covers reading and parsing the lines, the options, the text
report, the warnings about skipped and unfinished lines and a missing `--boot` text, the order among
circles with the same verdict, and the time that large logs take. Examples also check that any name
gives well-formed XML, and that a log that's piped in or redirected isn't overwritten. Nothing can
stop the shell from overwriting it, as with `> LOG`.

## Changing the program
NOTES.md has the rules that must always hold, and the finer ones that this page leaves out. The top
of src/locks.stet defines the words that the code uses. A log passes through src/ in this order:

| Step | Modules |
|-|-|
| Run the command | `main`, `options`, `overwrite` |
| Read a line | `capture`, `log` |
| Replay the events | `trace`, `locks`, `held`, `arrows`, `audit` |
| Find and judge the circles | `findings`, `cycles`, `walk`, `way_back`, `verdict` |
| Rank the locks, and gather the results | `study`, `hidden`, `ranking` |
| Choose what both outputs say | `wording`, `quoting` |
| Write the report | `report` |
| Draw the picture | `picture`, `selection`, `hierarchy`, `plan`, `layout`, `curve`, `cards`, `ring`, `svg` |

`history` and `class_proofs` are only for the proofs, and never run. A module's tests are beside it,
those of the whole command are in src/command/, and the scripts in test/ run the built program.
Check a change with `stet prove --thorough` and `stet test --thorough --scripts`.
