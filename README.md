# lockpic

Turns a hobby kernel's lock trace into an SVG of the order in which its locks are taken. The locks
are ranked from outermost to innermost. A circle in that order could leave tasks waiting on each
other forever, so each one is enlarged beside the log lines that produced it. It's red if it's
dangerous, and green if one outer lock lets only one task into it at a time.

    stet build                                  # writes tmp/main
    tmp/main examples/kernel.log -o tmp/locks.svg
    tmp/main examples/kernel.log --text

Open the SVG in a browser. The example has two dangerous circles and a protected one. The number on
an arrow is a line of the log, and resting the pointer on an arrow in the hierarchy quotes it.

| Option | Meaning |
|-|-|
| `LOG` | The trace. Without it, or with `-`, standard input is read. |
| `-o FILE` | Save to a file, and not to standard output. |
| `--text` | Write a text report, which lists every arrow, in place of the picture. |
| `--max-length N` | Look for circles of up to N locks (4). |
| `--enlarge N` | Show the log lines of the worst N circles (100). The rest are counted. |
| `--recursive LOCK` | The lock's holder may take it again. Repeat this for each such lock. |

It exits with 0 whatever it finds, with 2 for a bad option or a log that's unreadable or has no
events, and with 3 if the output can't be written.

## The log
An event is a line with a task, a verb and a lock. Bracketed prefixes and trailing words are only
quoted.

    [ 3.102885] shell take    inode fs/open.c:128
    [ 3.103245] shell release inode

| Verb | Meaning |
|-|-|
| `take` | Takes the lock exclusively, and may wait for it. |
| `take-shared` | Takes it as a reader, and may wait for it. |
| `try-take`, `try-take-shared` | A try-lock that succeeded. Don't log one that failed. |
| `release`, `release-shared` | Either one undoes one take, of any kind and in any order. |

Log a take just before or just after the lock is won, and a release just before it's given up. Give
each lock its own name, such as `run_queue0` and `run_queue1`. Blank lines and `#` comments are
ignored. Other lines are skipped, and the picture says how many.

A log is read as a stream: 19 million lines take about 2 seconds and 13 MB. Circles cost more. A
hundred locks that are taken in every order make 24 million of them, which take 15 seconds, and
twice the locks make sixteen times as many. For such a tangle, use `--max-length 3`.

## What's proved, and what's tested
Proved:
- A release undoes one take of that lock, and leaves every other held lock exactly as it was,
  whatever the order. A take changes only its own lock too.
- Each occurrence that an arrow keeps to cite is a take of its second lock while its first was
  held, and every recorded occurrence has its arrow.
- A lock is named as a circle's protector only if it was held exclusively in every recorded
  occurrence of all the circle's arrows. It's never a lock in the list of doubted ones, and a task
  that waits for itself is never protected.

Those proofs start from the takes and held sets that the replay records, and end at the verdict.
The rest is only tested:
- Turning the log's lines into those records, the line numbers and quotes, finding every short
  circle once, not calling a protected circle dangerous, and the ranking. These are compared with a
  slow model, on generated logs.
- Which locks are doubted, the warnings, the drawing, that any name gives well-formed XML, and that
  the log is never overwritten.

A trace only shows the orders that happened while it was recorded. NOTES.md has the finer rules.
