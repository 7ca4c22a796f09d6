// Lists the pairs of segments that meet.

import ./geometry { Span }
import ./points
import ./sweep { Stop, Sweep }

// Returns the indexes of each pair that meets, with the smaller one first, in order.
pub fn meeting_pairs(spans: [Span]) -> List<(Size, Size)> {
  var found = List<(Size, Size)>(), line = Sweep.new(spans)
  while line.next_stop() is some(stop) {
    invariant line.is_valid()
    decreases points.final_rank() - line.passed()

    each_new_pair(stop, (a, b) => found.push((min(a, b), max(a, b))))
  }

  found.sort()
  found
}

// Calls `visit` for each pair whose first shared point is this stop, so no pair comes up twice.
fn each_new_pair(stop: Stop, visit: fn(Size, Size)) {
  // Two strands that arrive in the same bundle overlap, and met where the later one started.
  sweep.each_bundle(stop.arriving, (first, last) => {
    for a in stop.arriving[first..last] {
      for b in stop.arriving[last..] { visit(a.index, b.index) }
    }
  })

  for at, a in stop.starting {
    for b in stop.arriving { visit(a.index, b.index) }
    for b in stop.starting[..at] { visit(a.index, b.index) }
  }
}
