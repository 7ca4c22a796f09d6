// Checks that a segment costs about as much on a crowded sweep line as on a thinner one.
import crossings { Segment }

const million = 1_000_000
const far = crossings.max_coordinate

data WrongAnswer { count: Int }
data TooSlow {}

// Times level wires that never meet. Each starts below the last, and all reach the right edge.
fn time_wires(count: Size) -> Duration {
  segments = List.filled_by(count, i => Segment.new(i, (i, -i), (far, -i)))
  start = Clock.monotonic()
  if not crossings.find(segments).meetings.is_empty() { fail WrongAnswer { count } }
  elapsed = Clock.monotonic() - start
  Console.print("{count} wires: {elapsed.ms()} ms")
  elapsed
}

fn main() {
  // Sixteen times the wires may take 40 times as long, which leaves room for slower memory.
  if time_wires(million) * 40 < time_wires(16 * million) { fail TooSlow {} }
}
