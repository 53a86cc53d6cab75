# Notes

## Rules that must always hold
1. Every arrow cites a real log line, where a task took one of its locks while it held the other.
   Where an end is a class, that's one of the class's locks.
2. A circle is marked protected only when one exclusive lock was held in every occurrence of all
   its arrows.
3. Releasing locks out of order never corrupts the held set.
4. No short circle is missed, invented or counted twice.
5. An outer lock is ranked above its inner locks, unless they're on a circle together. A class is
   ranked as one lock. Hidden boxes and their arrows play no part in this.
6. The picture never looks safer than the log is: it says what was skipped, doubted or not searched.
7. Nothing in the log can break the picture, and the picture never overwrites the log.
8. `--recursive` is never advised for a quoted take that it wouldn't excuse.
9. With `--boot`, the arrows' occurrences and the doubted locks are exactly those that the boots
   give one by one. Nothing that was held in one boot makes an arrow or protects a circle in
   another.
10. Classes never hide a circle. Each one that's found without `--class` is still found: unchanged
    if it lies inside one class, and otherwise as a circle among the classes and locks that it
    passes through. If it was dangerous and has no two locks of one class, it's still dangerous.
11. An arrow between two boxes that aren't hidden is listed with the same lines and the same count
    as without `--hide`.
12. `--hide` never takes a circle out of view. One that's through or inside a hidden box is still
    counted and enlarged whole, with that box and its arrows.
13. NULs, byte-order marks and escape codes never change a log's arrows, circles or verdicts, unless
    they break up a `--boot` text, or the text matches some of their bytes.
14. The order of the `--boot` options never matters.

## Other rules
These are the ones that neither SPEC.md nor README.md gives.

### Reading the log
- Any line whose second word, after the prefixes, is a verb and that has a third is an event, even
  "please take care". Names, and what the options give, are compared byte for byte.
- A CR at either end of a line is ignored, and a line with one in its middle is skipped. A last line
  that has no line end is read as it stands, with a warning that it may be cut short, unless it has
  only spaces and stray bytes.
- A NUL, byte-order mark or escape code is ignored even if another one interrupts it, and the
  options name a lock without them. A byte-order mark is UTF-8's, or one of UTF-16's at the very
  start of the log. So a log of ASCII in UTF-16 is read, though its NULs are quoted, and break up a
  `--boot` text.

### Takes and doubts
- A try-lock can't wait, so no arrow leads to it, and it isn't an occurrence of any arrow. Once it's
  held, arrows lead from it, and it can protect a circle.
- A `take` or `take-shared` of a lock that the task already holds is a dangerous circle of one lock,
  and makes no other arrow. The lock is held until every take is released, in the mode of the first.
  The circle quotes its first occurrence. If those two takes differ in mode, it says that
  `--recursive` doesn't excuse that, whether or not it was given. Otherwise it advises it, even for
  a lock in a class.
- A release by a task that doesn't hold the lock changes no task's held set, and is reported.
- A lock is doubted, and protects nothing in any boot, if two tasks held it at once without both
  sharing it, if its holder took it again without `--recursive`'s excuse, or if it was taken and a
  task that didn't hold it later released it. A task counts as waiting, and not as holding, until
  its next event. After a try-lock it counts as holding at once.

### Circles
- A circle of shared takes is still dangerous, since a waiting writer can hold readers up. So is a
  circle that only one task was seen on, since two may run that code.
- If several locks protect a circle, one of them is named. Which one can depend on the arrows around
  the circle, so `--class` can change it, even for a circle inside a class.
- A lock that seems to protect a dangerous circle is given the first reason that applies: an
  occurrence lacks it, it's doubted, or it's in a class. No occurrence quotes a line twice.
- Circles inside a class and the others are counted, ordered and limited together, dangerous first.
  Within a verdict, a circle comes later if one extra arrow cuts a shorter one from it that's as bad
  and has two or more locks. Otherwise the shortest come first. So a → b → c → d → a keeps its place
  beside b → d → b, as does any circle beside a → a.
- If circles longer than `--max-length` exist or might, the headline gives the length that was
  searched.

### Options
- An empty value for `--boot`, `--class` or `--hide` is a bad option, and so is `--class '*'`. A
  `--boot` text may start with a dash. For the other options, such a name is written as in
  `--hide=-x`.
- A `--boot` text may match anywhere in a line, even in a comment, in a CR at its end, or inside an
  escape code, as `[0` does in `ESC[0m`. It can't match the LF or the log's opening byte-order mark.
  A marking line counts as skipped, unless it's a comment or blank.
- A boot starts as a log does: no task awaits anything, and no lock has been taken yet. Line numbers
  are those of the whole log, and a name that's in several boots is one task or one lock.
- With `--boot`, the totals end with the number of stretches that have an event, including the one
  before the first mark. If no line has any of the texts, the first warning says so.
- A class counts as one lock on a circle, and its locks' occurrences are pooled. A take is one
  occurrence, however many of them were held, and cites the one that has been held longest. Holding,
  releasing, doubts and the total of locks go lock by lock. The report lists the arrows inside a
  class with the others, and the totals count both.
- `--recursive 'PREFIX*'` names no lock that a longer PREFIX won. A lock that's really called
  `PREFIX*` is never confused with the class, but that `--recursive` names both, and so does
  `--hide` if the lock is in no class.
- Under the totals, each class is given with its number of locks, even if that's 0, and then each
  `--hide` name with the number of arrows that it hid. Each is given once, in the order of the
  options, and before any warning.
- A hidden box isn't under "no arrows" either, and its arrows, in, out or inside it, aren't counted
  as "Not drawn". The warnings are the same as without `--hide`, and a box that's left keeps its
  color even under "no arrows".
- With `-o`, the headline is also printed on standard error. If the log comes through a pipe, named
  or not, `-o` only replaces an empty file, an SVG or an earlier report, since any other file may be
  where the log came from.

### Ranks and the picture
- The ranking honors the commonest arrows first, and the earliest among equals. An arrow that would
  then close a circle points upward. A lock with no arrows has no rank. Arrows inside a class don't
  move it, and a class that has only those is ranked first.
- A class only has a box if it has a lock. Within a row, the report lists it where the log first
  names one of its locks.
- An arrow has the color of the worst short circle that it's on, or amber if it's only on longer
  ones. A box has the color of the worst circle that's through it or inside it.
- The hierarchy leaves out an arrow that a chain of others implies, or that points upward on a short
  circle, unless it's on an enlarged circle. It says how many it left out, and counts those inside a
  class apart.
- The hierarchy's arrows pass at most 20,000 ranks in all. Those of enlarged circles get that room
  first, and then the shortest. If any don't fit, it gives that as the reason for all that aren't
  drawn. If the limit of 10,000 leaves any out, it gives that instead, and suggests `--class`.
- A name only loses its middle in a box if it's wider than 24 columns.
- A sentence is wrapped to stay inside its card, its box of warnings or the picture, in Arial or a
  font of the same widths. A word is only cut if it needs a row to itself.
