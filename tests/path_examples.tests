// Cases for paths that were worked out by hand, through the interface that a user sees.
import crossings { EmptyPath, OutOfRange, Path }

import ./drawing { far }

fn open(label: Str, pairs: [(Int, Int)]) -> Path<Text> { Path<Text>.open(label, pairs) }
fn closed(label: Str, pairs: [(Int, Int)]) -> Path<Text> { Path<Text>.closed(label, pairs) }

// Describes the meetings and then the stretches. A pass is written as its label and its position,
// in brackets if it ends at the meeting.
fn report_of(paths: [Path<Text>]) -> List<Text> {
  report = crossings.find_paths(paths)
  meetings = report.meetings.map(meeting => {
    names = meeting.passes.map(it => {
      if it.ends_here { "[{it.label}{it.position}]" } else { "{it.label}{it.position}" }
    })

    "{meeting.kind} {meeting.point} {names.join(" ")}"
  })

  meetings + report.stretches.map(stretch => {
    course = stretch.points.map(point => "{point}").join(" ")
    names = stretch.paths.map(it => "{it.label}").join(" ")
    "{if stretch.is_ring { "ring" } else { "stretch" }} {course} {names}"
  })
}

test "a path keeps its points as they were given" {
  path = Path.closed(7, [(-far, far), (1, 2), (1, 2)])
  expect path.label == 7 and path.is_closed and not Path.open(7, [(0, 0)]).is_closed
  expect "{path.points}" == "[(-1000000000, 1000000000), (1, 2), (1, 2)]"
}

test "a path of no points is refused" {
  expect Path.open(1, []) fails EmptyPath {}
  expect Path.closed(1, []) fails EmptyPath {}
  expect "{EmptyPath {}}" == "a path needs at least one point"
}

test "a path with a coordinate beyond the limit is refused" {
  expect Path.open(1, [(0, 0), (5, 5), (far + 1, 0)]) fails OutOfRange { coordinate: 1_000_000_001 }
  expect Path.closed(1, [(0, -far - 1)]) fails OutOfRange { coordinate: -1_000_000_001 }
}

test "a path with the most extreme coordinates is refused too, and the first is named" {
  (low, high) = (Int.min_value(), Int.max_value())
  expect Path.open(1, [(0, 0), (5, low), (high, 0)]) fails OutOfRange { coordinate: low }
}

test "paths beyond the limit are accepted once an origin is subtracted" {
  a = [(-1_224_194_000, 377_749_000), (-1_224_193_000, 377_749_000), (-1_224_193_000, 377_750_000)]
  b = [(-1_224_193_500, 377_748_000), (-1_224_193_499, 377_749_002)]
  expect open("A", a) fails OutOfRange { coordinate: -1_224_194_000 }
  expect report_of([open("A", from_origin(a)), open("B", from_origin(b))])
    == ["crossing (-2100943000/501, 7749000) A0 B0"]
}

fn from_origin(pairs: [(Int, Int)]) -> List<(Int, Int)> {
  pairs.map(((x, y)) => (x + 1_220_000_000, y - 370_000_000))
}

test "no paths make an empty report, and so does a dot alone" {
  expect report_of([]).is_empty()
  expect report_of([open("A", [(1, 1)]), closed("B", [(2, 2), (2, 2)])]).is_empty()
}

test "a path's bends aren't meetings, but an open path's ends can touch" {
  square = [(0, 0), (4, 0), (4, 0), (4, 4), (0, 4), (0, 0)]
  expect report_of([closed("A", square)]).is_empty()
  expect report_of([open("A", square)]) == ["touch (0, 0) [A0] [A5]"]
}

test "paths cross or touch at a bend by which sides they come from and go to" {
  a = open("A", [(0, 0), (5, 5), (10, 0)])
  expect report_of([a, open("B", [(5, 10), (5, 5), (5, 0)])]) == ["crossing (5, 5) A1 B1"]
  expect report_of([a, open("B", [(5, 10), (5, 0)])]) == ["crossing (5, 5) A1 B0"]
  expect report_of([a, open("B", [(0, 10), (5, 5), (10, 10)])]) == ["touch (5, 5) A1 B1"]
  expect report_of([a, open("B", [(0, 5), (10, 5)])]) == ["touch (5, 5) A1 B0"]
}

test "a path can cross itself" {
  bow = closed("A", [(0, 0), (0, 0), (3, 1), (3, 0), (0, 1)])
  expect report_of([bow]) == ["crossing (3/2, 1/2) A1 A3"]
}

test "a closed dot ends where it is" {
  dot = closed("B", [(2, 0), (2, 0)])
  expect report_of([open("A", [(0, 0), (4, 0)]), dot]) == ["touch (2, 0) A0 [B0]"]
}

test "a stretch follows bends, and stops where a run joins or parts" {
  a = open("A", [(0, 0), (10, 0), (10, 10)])
  b = open("B", [(2, -3), (2, 0), (6, 0), (10, 0), (10, 5), (7, 5)])
  expect report_of([a, b]) == ["stretch (2, 0) (10, 0) (10, 5) A B"]
  expect report_of([a, b, open("C", [(10, 2), (10, 8)])]) == [
    "stretch (2, 0) (10, 0) (10, 2) A B",
    "stretch (10, 2) (10, 5) A B C",
    "stretch (10, 5) (10, 8) A C",
  ]
}

test "a path that crosses a stretch doesn't split it" {
  a = open("A", [(0, 0), (6, 0), (6, 6)])
  b = open("B", [(6, 4), (6, 0), (1, 0)])
  expect report_of([a, b, open("C", [(2, -1), (3, 2)])])
    == ["crossing (7/3, 0) A0 B1 C0", "stretch (1, 0) (6, 0) (6, 4) A B"]
}

test "a stretch that never stops is a ring" {
  a = closed("A", [(0, 0), (4, 0), (4, 4), (0, 4)])
  b = closed("B", [(4, 2), (4, 0), (0, 0), (0, 4), (4, 4)])
  expect report_of([a, b]) == ["ring (0, 0) (0, 4) (4, 4) (4, 0) A B"]
}

test "a path that goes round twice makes a ring with itself" {
  twice = closed("A", [(4, 0), (0, 4), (0, 0), (4, 0), (0, 4), (0, 0)])
  expect report_of([twice]) == ["ring (0, 0) (0, 4) (4, 0) A A"]
}

test "a ring that comes to its first point twice starts toward the first neighbor" {
  loops = [(0, 0), (5, 4), (5, 2), (0, 0), (5, -1), (4, -3)]
  expect report_of([closed("A", loops), closed("B", loops)])
    == ["touch (0, 0) A0 A3 B0 B3", "ring (0, 0) (4, -3) (5, -1) (0, 0) (5, 2) (5, 4) A B"]
}

test "a stretch that stops where it began isn't a ring" {
  a = closed("A", [(0, 0), (4, 0), (0, 4)])
  b = open("B", [(2, 0), (4, 0), (0, 4), (0, 0), (2, 0)])
  expect report_of([a, b])
    == ["touch (2, 0) A0 [B0] [B4]", "stretch (2, 0) (0, 0) (0, 4) (4, 0) (2, 0) A B"]
}

test "a path that turns straight back shares a stretch with itself" {
  expect report_of([open("A", [(0, 0), (10, 0), (4, 0)])]) == ["stretch (4, 0) (10, 0) A A"]
  expect report_of([closed("A", [(0, 0), (10, 0)])]) == ["stretch (0, 0) (10, 0) A A"]
}

test "a path that turns straight back on another touches it" {
  expect report_of([open("A", [(0, 0), (10, 0)]), open("B", [(5, 5), (5, 0), (5, 3)])])
    == ["touch (5, 0) A0 B1", "stretch (5, 0) (5, 3) B B"]
}

test "paths that run together don't cross, whichever sides they part on" {
  a = open("A", [(0, 0), (9, 0)])
  expect report_of([a, open("B", [(2, -1), (2, 0), (5, 0), (5, 1)])])
    == ["stretch (2, 0) (5, 0) A B"]
}

test "three paths that fork don't meet, until a dot is there" {
  a = open("A", [(-5, 0), (0, 0), (5, 0)])
  b = open("B", [(-5, 0), (0, 0), (0, 5)])
  c = open("C", [(5, 0), (0, 0), (0, 5)])
  stretches: List<Text> = [
    "stretch (-5, 0) (0, 0) A B",
    "stretch (0, 0) (0, 5) B C",
    "stretch (0, 0) (5, 0) A C",
  ]
  touch: List<Text> = ["touch (0, 0) A1 B1 C1 [D0]"]
  expect report_of([a, b, c]) == stretches
  expect report_of([a, b, c, open("D", [(0, 0)])]) == touch + stretches
}

// This can't be copied, compared or printed.
unique type Cable { amps: F64 }

test "a path's label can be of any type" {
  paths = [
    Path.open(Cable { amps: 0.5 }, [(0, 0), (2, 2)]),
    Path.closed(Cable { amps: 2.0 }, [(1, 1)]),
  ]

  expect crossings.find_paths(paths).meetings[0].passes.map(it => it.label.amps) == [0.5, 2.0]
}
