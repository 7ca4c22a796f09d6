# Notes

## Open questions about the spec
None. The owner has settled the earlier ones, and their answers are below or in README.md.

## Rules that must always hold
1. No meeting is missed and none is made up: the pairs are exactly those that testing every pair finds, vertical and zero-length segments included.
2. Coordinates are exact. Nothing is rounded and nothing overflows, however large the input's coordinates or however close two points are.
3. A point is reported once, in order, and its report names every segment or pass through it.
4. A crossing, a touch and a shared stretch are never taken for one another.
5. Shuffling the segments, or swapping a segment's ends, never changes where they meet or how.
6. It's a sweep: the time grows with the segments and with what's reported, and not with the number of pairs that could be tested, or of joints that are left out.
7. Where and how paths meet depends only on their course. Shuffling or reversing them, starting a closed one elsewhere, or adding a point along a leg changes only indexes, positions and the order of names.
8. No meeting or stretch of paths is missed or made up, and a path's own bend is never by itself a meeting.
9. The time for paths grows with the points given and what's reported, even when many paths share one point or one stretch.
10. Open paths of two points get the same meetings and stretches as those segments.
11. The pairs without joints have no joint: two segments that share exactly one point, which is an end of both. Every other pair that meets is listed once, just as the full list of pairs has it, and in its order.
12. A package that's built on this one can be added to a program without an error, and that program can be released, whichever calls it uses and whatever its labels are.
13. A program that says `must not panic` can use every call, and no failure is hidden behind a default or a skipped step to allow that.

## Other rules
- A coordinate is from -1,000,000,000 to 1,000,000,000, a round bound at which every product still fits in 128 bits.
- A stretch names everything that shares it, and not just what joins or leaves, though that can make about n² names.
- Equal labels and repeated segments or paths are allowed. They're told apart by their index, so two copies of one overlap.
- Two segments of no length at one point make a joint, so the pairs without joints don't show a point that's drawn twice.
- A `Point` that's built directly with a coordinate out of range panics. `Segment.new` and the calls that make a path fail instead.
- A closed path of two points goes there and straight back, so it makes a stretch that names it twice and isn't a ring.
- A closed path that goes round the same course twice makes a ring that names it twice.
- A stretch that stops at the point where it began isn't a ring, and lists that point at both ends.
