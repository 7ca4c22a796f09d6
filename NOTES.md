# Notes

## Open questions about the spec
None.

## Rules that must always hold
1. Nothing is missed and nothing is made up. The pairs, meetings and stretches of segments and of paths are exactly those that testing every pair finds, vertical and zero-length ones included. A path's own bend is never by itself a meeting. The pairs without joints leave out just the joints, and list every other pair once, as the full list has it and in its order.
2. Coordinates are exact. Nothing is rounded and nothing overflows, however large the input's coordinates or however close two points are.
3. A point is reported once, in order, and its report names every segment or pass through it.
4. A crossing, a touch and a shared stretch are never taken for one another.
5. Where and how segments or paths meet depends only on their course. Shuffling or reversing them, starting a closed path elsewhere, or adding a point along a leg changes only indexes, positions and the order of names.
6. It's a sweep. The time grows with the points given and with what's reported, even when many segments or paths share one point or one stretch. It doesn't grow with the number of pairs that could be tested, or of joints that are left out.
7. Open paths of two points get the same meetings and stretches as those segments.
8. A package that's built on this one can be added to a program without an error, and that program can be released, whichever calls it uses and whatever its labels are.
9. A program that says `must not panic`, or has claims of its own, can use every call and be released. No failure is hidden behind a default or a skipped step to allow that.

## Other rules
- Equal labels and repeated segments or paths are allowed. They're told apart by their index, so two copies of one overlap.
- Two segments of no length at one point make a joint, so the pairs without joints don't show a point that's drawn twice.
- A closed path of two points goes there and straight back, so it makes a stretch that names it twice and isn't a ring.
- A closed path that goes round the same course twice makes a ring that names it twice.
- A stretch that stops at the point where it began isn't a ring, and lists that point at both ends.
