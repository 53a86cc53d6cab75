# Notes

## Open questions
- **What does the log look like?** SPEC.md gives no format, so README.md defines a plain one. A
  real log may need a `sed` line to match it.
- **How short is a short circle?** Four locks, unless `--max-length` says otherwise.
- **Is each circle enlarged, however many there are?** A hundred tangled locks make millions of
  circles. All are counted and judged, but only the worst 100 are enlarged, unless `--enlarge` says
  otherwise. The picture says how many it left out.
- **Is a try-lock always logged after it's won?** It's assumed so, since only those that succeed are
  logged. One that's logged while another task holds the lock makes that lock doubted.
- **Should any shorter circle among its locks push a circle down the list?** Only one that a single
  extra arrow cuts from it does. So a → b → c → d → a keeps its place beside b → d → b, as does a
  circle beside a → a, since mending the shorter one needn't mend it. No count or verdict depends on
  that, but it can decide which circles are enlarged.
- **Can one log span a reboot?** It's assumed not, since nothing in the format marks one. Locks that
  were held at the freeze would stay held. That mostly gives false alarms and warnings, but a lock
  that's never taken again could seem to protect a circle.
- **Can a task's name begin with `#`?** Not at the start of a line. `#3 take a` is a comment, and is
  ignored without a warning, since it may be an event that was commented out.
- **What should the hierarchy show of thousands of locks?** It has every lock, and drops long arrows
  when it runs out of room. It could instead show only the locks near a circle.

## Rules that must always hold
1. Every arrow cites a real log line, where a task took one of its locks while it held the other.
2. A circle is marked protected only when one exclusive lock was held in every occurrence of all
   its arrows.
3. Releasing locks out of order never corrupts the held set.
4. No short circle is missed, invented or counted twice.
5. An outer lock is ranked above its inner locks, unless they're on a circle together.
6. The picture never looks safer than the log is: it says what was skipped, doubted or not searched.
7. Nothing in the log can break the picture, and the picture never overwrites the log.
8. `--recursive` is never advised for a quoted take that it wouldn't excuse.

## Other rules
- A try-lock can't wait, so no arrow leads to it, and it isn't an occurrence of any arrow. Once it's
  held, arrows lead from it, and it can protect a circle.
- A shared lock never protects. A circle of shared takes is still dangerous, since a waiting writer
  can hold readers up. So is a circle that only one task was seen on, since two may run that code.
- A `take` or `take-shared` of a lock that the task already holds is a dangerous circle of one lock,
  and makes no other arrow. `--recursive` excuses it only if the mode is the same. The lock is held
  until every take is released, in the mode of the first.
- A circle of one lock quotes its first occurrence. If those two takes differ in mode, it says that
  `--recursive` doesn't excuse that, whether or not it was given. Otherwise it advises it, unless
  the lock's name has a NUL, which no argument can hold.
- A lock is doubted, and protects nothing anywhere in the log, if two tasks held it at once without
  both sharing it, if its holder took it again without that excuse, or if it was taken and a task
  that didn't hold it later released it. A task counts as waiting, and not as holding, until its
  next event. After a try-lock it counts as holding at once.
- A release by a task that doesn't hold the lock changes no task's held set, and is reported.
- Any line whose second word, after the prefixes, is a verb and that has a third is an event, even
  "please take care". Names are compared byte for byte.
- Only LF ends a line. A CR at either end of a line is ignored, and a line with one in its middle is
  skipped, so a log that only has CRs is refused.
- A last line that has no line end is read as it stands, with a warning that it may be cut short.
- The ranking honors the commonest arrows first, and the earliest among equals. An arrow that would
  then close a circle points upward. A lock with no arrows has no rank.
- The hierarchy leaves out an arrow that a chain of others implies, or that points upward on a
  short circle, unless it's on an enlarged circle. It says how many it left out.
- The hierarchy's arrows pass at most 20,000 ranks in all. Those of enlarged circles get that room
  first, and then the shortest. If any don't fit, it says so, and how many arrows aren't drawn.
- Circles are listed dangerous first. Within a verdict, a circle comes later if one extra arrow cuts
  a shorter one from it that's as bad and has two or more locks. Otherwise the shortest come first.
- An arrow has the color of the worst short circle that it's on, or amber if it's only on longer
  ones. If longer circles exist or might, the headline gives the length that was searched.
- A name that's wider than 24 columns loses its middle in a box, but not in the quoted lines.
- With `-o`, the headline is also printed on standard error.
- If the log comes through a pipe, named or not, `-o` only replaces an empty file, an SVG or an
  earlier report, since any other file may be where the log came from.
