// Cases for paths that were worked out by hand, through the interface that a user sees.
import crossings { EmptyPath, OutOfRange, Path }

const far = crossings.max_coordinate

fn open(label: Str, pairs: [(Int, Int)]) -> Path<Text> { Path<Text>.open(label, pairs) }
fn closed(label: Str, pairs: [(Int, Int)]) -> Path<Text> { Path<Text>.closed(label, pairs) }

// A pass is written as its label and its position, in brackets if it ends at the meeting.
fn report_of(paths: [Path<Text>]) -> List<Text> {
  report = crossings.find_paths(paths)
  report.meetings.map(meeting => {
    names = meeting.passes.map(it => {
      if it.ends_here { "[{it.label}{it.position}]" } else { "{it.label}{it.position}" }
    })

    "{meeting.kind} {meeting.point} {names.join(" ")}"
  })
}

test "a path keeps its points as they were given" {
  path = Path.closed(7, [(-far, far), (1, 2), (1, 2)])
  expect path.label == 7 and path.is_closed and not Path.open(7, [(0, 0)]).is_closed
  expect "{path.points}" == "[(-1000000000, 1000000000), (1, 2), (1, 2)]"
}

test "a path of no points is refused" {
  expect Path.open(1, []) fails EmptyPath {}
  expect Path.closed(1, []) fails EmptyPath {}
  expect "{EmptyPath {}}" == "a path needs at least one point"
}

test "a path with a coordinate beyond the limit is refused" {
  expect Path.open(1, [(0, 0), (5, 5), (far + 1, 0)]) fails OutOfRange { coordinate: 1_000_000_001 }
  expect Path.closed(1, [(0, -far - 1)]) fails OutOfRange { coordinate: -1_000_000_001 }
}

test "no paths make an empty report, and so does a dot alone" {
  expect report_of([]).is_empty()
  expect report_of([open("A", [(1, 1)]), closed("B", [(2, 2), (2, 2)])]).is_empty()
}

test "a path's bends aren't meetings, but an open path's ends can touch" {
  square = [(0, 0), (4, 0), (4, 0), (4, 4), (0, 4), (0, 0)]
  expect report_of([closed("A", square)]).is_empty()
  expect report_of([open("A", square)]) == ["touch (0, 0) [A0] [A5]"]
}

test "paths cross or touch at a bend by which sides they come from and go to" {
  a = open("A", [(0, 0), (5, 5), (10, 0)])
  expect report_of([a, open("B", [(5, 10), (5, 5), (5, 0)])]) == ["crossing (5, 5) A1 B1"]
  expect report_of([a, open("B", [(5, 10), (5, 0)])]) == ["crossing (5, 5) A1 B0"]
  expect report_of([a, open("B", [(0, 10), (5, 5), (10, 10)])]) == ["touch (5, 5) A1 B1"]
  expect report_of([a, open("B", [(0, 5), (10, 5)])]) == ["touch (5, 5) A1 B0"]
}

test "a path can cross itself" {
  bow = closed("A", [(0, 0), (0, 0), (3, 1), (3, 0), (0, 1)])
  expect report_of([bow]) == ["crossing (3/2, 1/2) A1 A3"]
}

test "a closed dot ends where it is" {
  dot = closed("B", [(2, 0), (2, 0)])
  expect report_of([open("A", [(0, 0), (4, 0)]), dot]) == ["touch (2, 0) A0 [B0]"]
}

// This can't be copied, compared or printed.
unique type Cable { amps: F64 }

test "a path's label can be of any type" {
  paths = [
    Path.open(Cable { amps: 0.5 }, [(0, 0), (2, 2)]),
    Path.closed(Cable { amps: 2.0 }, [(1, 1)]),
  ]

  expect crossings.find_paths(paths).meetings[0].passes.map(it => it.label.amps) == [0.5, 2.0]
}
