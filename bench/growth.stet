// Checks that a segment costs about as much on a crowded sweep line as on a thinner one.
import crossings { Segment }

import /test/support/timing { check_time, timed }

const million = 1_000_000
const far = crossings.max_coordinate

// Times level wires that never meet. Each starts below the last, and all reach the right edge.
fn time_wires(count: Size) -> Duration {
  segments = List.filled_by(count, i => Segment.new(i, (i, -i), (far, -i)))
  timed("{count} wires", 0, () => crossings.find(segments).meetings.size)
}

fn main() {
  // Sixteen times the wires may take 40 times as long, which leaves room for slower memory.
  limit = time_wires(million) * 40
  check_time(time_wires(16 * million), limit)
}
