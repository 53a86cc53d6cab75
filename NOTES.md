# Notes

## Open questions
- **What does the log look like?** SPEC.md gives no format, so README.md defines a plain one. A
  real log may need a `sed` line to match it.
- **How short is a short circle?** Four locks, unless `--max-length` says otherwise.
- **Is each circle enlarged, however many there are?** A hundred tangled locks make millions of
  circles. All are counted and judged, but only the worst 100 are enlarged, unless `--enlarge` says
  otherwise. The picture says how many it left out.

## Rules that must always hold
1. Every arrow cites a real log line, where a task took one of its locks while it held the other.
2. A circle is marked protected only when one exclusive lock was held in every occurrence of all
   its arrows.
3. Releasing locks out of order never corrupts the held set.
4. No short circle is missed, invented or counted twice.
5. An outer lock is ranked above its inner locks, unless they're on a circle together.
6. The picture never looks safer than the log is: it says what was skipped, doubted or not searched.
7. Nothing in the log can break the picture, and the picture never overwrites the log.
