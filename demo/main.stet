// Checks a small wiring plan, and says where its wires meet.
import crossings { Segment }

data Wire { name: Text, net: Text }

fn plan() -> List<Segment<Wire>> {
  [
    Segment.new(Wire { name: "rail", net: "power" }, (0, 4), (10, 4)),
    Segment.new(Wire { name: "feed", net: "power" }, (2, 4), (2, 9)),
    Segment.new(Wire { name: "patch", net: "power" }, (8, 4), (12, 4)),
    Segment.new(Wire { name: "clock", net: "clock" }, (3, 0), (7, 7)),
    Segment.new(Wire { name: "probe", net: "clock" }, (7, 7), (7, 7)),
    Segment.new(Wire { name: "return", net: "ground" }, (0, 6), (4, 10)),
  ]
}

fn main() {
  wires = plan()
  report = crossings.find(wires)

  for meeting in report.meetings {
    names = meeting.segments.map(wire => "{wire.label.name}").join(", ")
    Console.print("{meeting.kind} at {meeting.point}: {names}")
  }

  for stretch in report.stretches {
    names = stretch.segments.map(wire => "{wire.label.name}").join(", ")
    Console.print("shared from {stretch.start} to {stretch.end}: {names}")
  }

  // Wires may only meet if they're on the same net.
  for pair in crossings.find_pairs(wires) {
    (a, b) = (pair.first.label, pair.second.label)
    if a.net != b.net {
      Console.print("short between {a.net} and {b.net}: {pair.contact}")
    }
  }
}
