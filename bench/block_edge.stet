// Checks that crossings at the edge of one of the sweep line's blocks cost about what others do.
// They take four times as long if each one moves all the other blocks.
import crossings { Segment }

import /test/support/timing { check_time, timed }

const million = 1_000_000

// Times a million level wires, and a line that zigzags across one of them half a million times.
fn time_zigzag(wire: Int) -> Duration {
  var segments = List.filled_by(million, i => Segment.new(i, (0, 4 * i), (million, 4 * i)))
  for i in 1..=million / 2 {
    side = i % 2 * 2 - 1
    segments.push(Segment.new(i, (i, 4 * wire + side), (i + 1, 4 * wire - side)))
  }

  timed("a zigzag across wire {wire}", million - 1, () => crossings.find(segments).meetings.size)
}

fn main() {
  // Wire 511 is the last in its block, at any block size that's a power of two up to 1024.
  // It's timed before and after the other, since a busy moment could slow down one run.
  times = [511, 10, 511].map(wire => time_zigzag(wire))
  check_time(min(times[0], times[2]), limit: times[1] * 3)
}
