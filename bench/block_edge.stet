// Checks that crossings at the edge of one of the sweep line's blocks cost about what others do.
// They take four times as long if each one moves all the other blocks.
import crossings { Segment }

const million = 1_000_000

data WrongAnswer { wire: Int }
data TooSlow {}

// Times a million level wires, and a line that zigzags across one of them half a million times.
fn time_zigzag(wire: Int) -> Duration {
  var segments = List.filled_by(million, i => Segment.new(i, (0, 4 * i), (million, 4 * i)))
  for i in 1..=million / 2 {
    side = i % 2 * 2 - 1
    segments.push(Segment.new(i, (i, 4 * wire + side), (i + 1, 4 * wire - side)))
  }

  start = Clock.monotonic()
  if crossings.find(segments).meetings.size != million - 1 { fail WrongAnswer { wire } }
  elapsed = Clock.monotonic() - start
  Console.print("a zigzag across wire {wire}: {elapsed.ms()} ms")
  elapsed
}

fn main() {
  // Wire 511 is the last in its block, at any block size that's a power of two up to 1024.
  // It's timed before and after the other, since a busy moment could slow down one run.
  times = [511, 10, 511].map(wire => time_zigzag(wire))
  if min(times[0], times[2]) > times[1] * 3 { fail TooSlow {} }
}
