# Notes

## Open questions
- Should a `--boot` text match part of an escape code? The ticket says that a line is searched as it
  always was, and also that escape codes change nothing unless they break up the text. But
  `--boot '[0'` is found in the color code `ESC[0m`, which then marks a boot. For now the search is
  as it was, which also lets the code that clears the screen be a `--boot` text.

## Rules that must always hold
1. Every arrow cites a real log line, where a task took one of its locks while it held the other.
   Where an end is a class, that's one of the class's locks.
2. A circle is marked protected only when one exclusive lock was held in every occurrence of all
   its arrows.
3. Releasing locks out of order never corrupts the held set.
4. No short circle is missed, invented or counted twice.
5. An outer lock is ranked above its inner locks, unless they're on a circle together. A class is
   ranked as one lock. Hidden boxes and their arrows play no part in this.
6. The picture never looks safer than the log is: it says what was skipped, doubted or not searched.
7. Nothing in the log can break the picture, and the picture never overwrites the log.
8. `--recursive` is never advised for a quoted take that it wouldn't excuse.
9. With `--boot`, the arrows' occurrences and the doubted locks are exactly those that the boots
   give one by one. Nothing that was held in one boot makes an arrow or protects a circle in
   another.
10. Classes never hide a circle. Each one that's found without `--class` is still found: unchanged
    if it lies inside one class, and otherwise as a circle among the classes and locks that it
    passes through. If it was dangerous and has no two locks of one class, it's still dangerous.
11. An arrow between two boxes that aren't hidden is listed with the same lines and the same count
    as without `--hide`.
12. `--hide` never takes a circle out of view. One that's through or inside a hidden box is still
    counted and enlarged whole, with that box and its arrows.
13. NULs, byte-order marks and escape codes never change a log's arrows, circles or verdicts, unless
    they break up a `--boot` text, or are part of one.
14. The order of the `--boot` options never matters.

## Other rules
- A try-lock can't wait, so no arrow leads to it, and it isn't an occurrence of any arrow. Once it's
  held, arrows lead from it, and it can protect a circle. It's logged after it's won, so one that's
  logged while another task holds the lock makes that lock doubted.
- A shared lock never protects. A circle of shared takes is still dangerous, since a waiting writer
  can hold readers up. So is a circle that only one task was seen on, since two may run that code.
- A `take` or `take-shared` of a lock that the task already holds is a dangerous circle of one lock,
  and makes no other arrow. `--recursive` excuses it only if the mode is the same. The lock is held
  until every take is released, in the mode of the first.
- A circle of one lock quotes its first occurrence. If those two takes differ in mode, it says that
  `--recursive` doesn't excuse that, whether or not it was given. Otherwise it advises it, even
  for a lock in a class.
- A lock is doubted, and protects nothing anywhere in the log, if two tasks held it at once without
  both sharing it, if its holder took it again without that excuse, or if it was taken and a task
  that didn't hold it later released it. A task counts as waiting, and not as holding, until its
  next event. After a try-lock it counts as holding at once.
- A release by a task that doesn't hold the lock changes no task's held set, and is reported.
- Any line whose second word, after the prefixes, is a verb and that has a third is an event, even
  "please take care". Names are compared byte for byte.
- A NUL, byte-order mark or escape code is ignored even if another one interrupts it. So a last line
  that has nothing else is blank, and isn't said to be cut short. The options name a lock without
  them.
- A byte-order mark is UTF-8's, or one of UTF-16's at the very start of the log. So a log of ASCII
  in UTF-16 is read, though its NULs are quoted, and break up a `--boot` text.
- A line that starts with `#` is a comment, even `#3 take a`, and is ignored without a warning.
- Only LF ends a line. A CR at either end of a line is ignored, and a line with one in its middle is
  skipped, so a log that only has CRs is refused.
- A last line that has no line end is read as it stands, with a warning that it may be cut short.
- Each line that contains any `--boot` text, byte for byte and anywhere, marks one new boot, even a
  comment. That includes a CR at its end, but not its LF or the log's byte-order mark. A text may
  start with a dash, and any empty one is a bad option.
- A marking line is never an event. It counts as skipped, unless it's a comment or blank.
- A boot starts as a log does: no task holds or awaits anything, and no lock has been taken yet.
  Without `--boot`, the whole log is one boot.
- Arrows from all boots are pooled, and judged together. A lock that's doubted in one boot protects
  nothing in any. Line numbers are those of the whole log, and a name that's in several boots is
  one task or one lock.
- With `--boot`, the totals end with the number of stretches that have an event, including the one
  before the first mark. If no line has any of the texts, the first warning says so.
- A lock whose name starts with a `--class` PREFIX, byte for byte, is in the class `PREFIX*`, and
  the longest PREFIX wins. A lock whose whole name is a PREFIX is in no class. An empty PREFIX is a
  bad option. All of that goes by what's left once a final `*` is dropped, so `*` is empty too. A
  PREFIX that starts with a dash is written `--class=-x`, as for `--recursive`.
- Under the totals, each class is given once, in the order of the options, with its number of locks,
  even if that's 0. Holding, releasing, doubts and the total of locks go lock by lock.
- `--recursive 'PREFIX*'` names each lock of that class, and so none that a longer PREFIX won. A
  lock that's really called `PREFIX*` is named by it too, but is never confused with the class.
- An arrow between two locks of one class is inside it, and keeps their names, as a lock's arrow to
  itself does. In any other arrow, a class stands in for its locks, and the occurrences are pooled.
  A take is one occurrence, however many of the class's locks were held, and cites the one that has
  been held longest. The report lists both kinds of arrow, and the totals count both.
- A circle inside one class is treated as it is without `--class`. In any other, a class counts as
  one lock, and only a lock in no class can protect it, even if no class is on it. Both kinds are
  counted, ordered and limited together.
- If several locks protect a circle, one of them is named. Which one can depend on the arrows around
  the circle, so `--class` can change it, even for a circle inside a class.
- A lock that seems to protect a dangerous circle is given the first reason that applies: an
  occurrence lacks it, it's doubted, or it's in a class. No occurrence quotes a line twice.
- `--hide NAME` hides the box with that whole name, byte for byte: a lock in no class, or a class.
  If a lock in no class has a class's name, it hides both. Any other name hides nothing. An empty
  NAME is a bad option, and one that starts with a dash is written `--hide=-x`.
- A hidden box isn't in the hierarchy, the ranks or "no arrows". Its arrows, in, out or inside it,
  aren't in the hierarchy, its "Not drawn" or the list of arrows. The rest are ranked without them,
  and a box that's left with none goes under "no arrows".
- After the totals and the classes, which count everything, each NAME is given once, in the order of
  the options, with the number of arrows that it hid. An arrow counts once for each NAME that hid
  it.
- Circles are found, judged, ordered and quoted as without `--hide`, and the warnings are the same.
  A box or an arrow that's left keeps its color, even under "no arrows".
- The ranking honors the commonest arrows first, and the earliest among equals. An arrow that would
  then close a circle points upward. A lock with no arrows has no rank.
- Unless it's hidden, every lock in no class gets a box, however many there are, and so does each
  class that has a lock. Within a row, the report lists a class where the log first names one of its
  locks.
- Arrows inside a class don't move it, and a class that has only those is ranked first. The
  hierarchy never draws them, and counts them apart from the others that it leaves out. A class's
  box has the color of the worst circle that's through it or inside it.
- The hierarchy leaves out an arrow that a chain of others implies, or that points upward on a
  short circle, unless it's on an enlarged circle. It says how many it left out.
- The hierarchy's arrows pass at most 20,000 ranks in all. Those of enlarged circles get that room
  first, and then the shortest. If any don't fit, it says so, and how many arrows aren't drawn.
- Of those that fit, the hierarchy draws the first 10,000, in that order. If that leaves any out, it
  gives that as the reason, with how many arrows aren't drawn in all, and suggests `--class`.
- Circles are listed dangerous first. Within a verdict, a circle comes later if one extra arrow cuts
  a shorter one from it that's as bad and has two or more locks. Otherwise the shortest come first.
  So a → b → c → d → a keeps its place beside b → d → b, as does any circle beside a → a.
- An arrow has the color of the worst short circle that it's on, or amber if it's only on longer
  ones. If longer circles exist or might, the headline gives the length that was searched.
- A name that's wider than 24 columns loses its middle in a box, but not in the quoted lines.
- A sentence is wrapped to stay inside its card, its box of warnings or the picture, in Arial or a
  font of the same widths. A word is only cut if it needs a row to itself.
- With `-o`, the headline is also printed on standard error.
- If the log comes through a pipe, named or not, `-o` only replaces an empty file, an SVG or an
  earlier report, since any other file may be where the log came from.
