# Notes

## Open questions about the spec
- **How large may a coordinate be?** The spec only says "bounded". We take -1,000,000,000 to 1,000,000,000, a round bound at which every product still fits in 128 bits. That holds longitudes in millionths of a degree, but not in ten-millionths.
- **What is a point where two segments cross and a third one ends?** We call it a crossing, since the crossing is what a checker mustn't miss. The report says of each segment whether it ends there.
- **Are the ends of a shared stretch also meeting points?** We say no, unless some two segments share that point and nothing more. Otherwise each overlap would also show up as two touches.
- **How are three or more overlapping segments reported?** As with points, we name them together: a stretch lasts for as long as the same segments share it. So n segments that lie one inside another make about n² names. Saying only which segments join and leave would keep that small, but the user would have to work out who shares each stretch.

## Rules that must always hold
1. No meeting is missed and none is made up: the pairs are exactly those that testing every pair finds, vertical and zero-length segments included.
2. Coordinates are exact. Nothing is rounded and nothing overflows, however large the input's coordinates or however close two points are.
3. A point is reported once, in order, and its report names every segment through it.
4. A crossing, a touch and a shared stretch are never taken for one another.
5. Shuffling the segments, or swapping a segment's ends, never changes where they meet or how.
6. It's a sweep: the time grows with the segments and with what's reported, and not with the number of pairs that could be tested.

## Other rules
- Equal labels and repeated segments are allowed. Segments are told apart by their index, so two copies of one segment overlap.
- A `Point` that's built directly with a coordinate out of range panics. `Segment.new` fails instead.
