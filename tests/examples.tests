// Cases that were worked out by hand, through the interface that a user sees.
import crossings { OutOfRange, Segment }

import ./drawing { Ends, far, numbered }

type Row = (Str, (Int, Int), (Int, Int))

fn segments_of(rows: [Row]) -> List<Segment<Text>> {
  rows.map(((label, start, end)) => Segment<Text>.new(label, start, end))
}

// A label in brackets is of a segment that ends at the meeting.
fn meetings_of(rows: [Row]) -> List<Text> {
  segments = segments_of(rows)
  crossings.find(segments).meetings.map(meeting => {
    names = meeting.segments.map(it => if it.ends_here { "[{it.label}]" } else { "{it.label}" })
    "{meeting.kind} {meeting.point} {names.join(" ")}"
  })
}

fn stretches_of(rows: [Row]) -> List<Text> {
  segments = segments_of(rows)
  crossings.find(segments).stretches.map(stretch => {
    "{stretch.start} {stretch.end} {stretch.segments.map(it => "{it.label}").join(" ")}"
  })
}

test "nothing meets when there are fewer than two segments" {
  expect meetings_of([]).is_empty()
  expect meetings_of([("a", (0, 0), (1, 1))]).is_empty()
  expect meetings_of([("a", (0, 0), (0, 0))]).is_empty()
}

test "meetings are ordered by x, and then by y" {
  rows: List<Row> = [
    ("top", (0, 3), (9, 3)),
    ("post", (4, 3), (4, -9)),
    ("ramp", (0, 0), (7, 1)),
    ("brace", (1, 4), (2, 2)),
  ]

  expect meetings_of(rows)
    == ["crossing (3/2, 3) top brace", "crossing (4, 4/7) post ramp", "touch (4, 3) top [post]"]
}

test "many segments through one point make one meeting" {
  rows: List<Row> = [
    ("a", (0, 0), (1, 1)),
    ("b", (0, 1), (1, 0)),
    ("c", (-1, 0), (2, 1)),
    ("d", (0, -2), (1, 3)),
  ]

  expect meetings_of(rows) == ["crossing (1/2, 1/2) a b c d"]
}

test "a meeting's coordinates can be read as numbers" {
  segments = segments_of([("a", (0, 0), (-6, -2)), ("b", (-4, 5), (-4, -5))])
  point = crossings.find(segments).meetings[0].point
  expect point.x.to_int() == -4 and point.x.compare(point.y) == -1 and point.x != point.y
  expect point.y.numerator() == -4 and point.y.denominator == 3 and point.y.floor() == -2
  expect segments[0].contact(segments[1]) == :crossing(point)
}

test "a crossing stays one when other segments end on it" {
  rows: List<Row> = [
    ("stub", (2, 2), (2, 9)),
    ("a", (0, 0), (4, 4)),
    ("dot", (2, 2), (2, 2)),
    ("b", (0, 4), (4, 0)),
  ]

  expect meetings_of(rows) == ["crossing (2, 2) [stub] a [dot] b"]
}

test "segments that pass through a point on one line don't cross there" {
  rows: List<Row> = [("a", (0, 0), (4, 0)), ("b", (1, 0), (5, 0)), ("stub", (2, 0), (2, 1))]
  expect meetings_of(rows) == ["touch (2, 0) a b [stub]"]
}

test "segments that are end to end touch, and so do two of no length" {
  expect meetings_of([("a", (0, 0), (0, 2)), ("b", (0, 5), (0, 2))]) == ["touch (0, 2) [a] [b]"]
  expect meetings_of([("a", (1, 1), (1, 1)), ("b", (1, 1), (1, 1))]) == ["touch (1, 1) [a] [b]"]
}

test "an overlap is a stretch, and its ends aren't meetings" {
  rows: List<Row> = [("a", (0, 0), (0, 5)), ("b", (0, 9), (0, 3))]
  expect stretches_of(rows) == ["(0, 3) (0, 5) a b"] and meetings_of(rows).is_empty()
}

test "a stretch lasts for as long as the same segments share it" {
  rows: List<Row> = [("a", (0, 0), (9, 9)), ("b", (1, 1), (8, 8)), ("c", (3, 3), (5, 5))]
  expect stretches_of(rows) == ["(1, 1) (3, 3) a b", "(3, 3) (5, 5) a b c", "(5, 5) (8, 8) a b"]
}

test "a stretch ends where one segment takes over from another" {
  rows: List<Row> = [("a", (0, 0), (6, 0)), ("b", (0, 0), (3, 0)), ("c", (3, 0), (6, 0))]
  expect stretches_of(rows) == ["(0, 0) (3, 0) a b", "(3, 0) (6, 0) a c"]
  expect meetings_of(rows) == ["touch (3, 0) a [b] [c]"]
}

test "what crosses or touches a stretch doesn't split it" {
  rows: List<Row> = [
    ("a", (0, 0), (6, 0)),
    ("b", (6, 0), (0, 0)),
    ("post", (2, -1), (2, 1)),
    ("dot", (4, 0), (4, 0)),
  ]

  expect stretches_of(rows) == ["(0, 0) (6, 0) a b"]
  expect meetings_of(rows) == ["crossing (2, 0) a b post", "touch (4, 0) a b [dot]"]
}

test "each pair is listed once, with how those two meet" {
  segments = segments_of([
    ("a", (0, 0), (6, 0)),
    ("post", (2, -1), (2, 1)),
    ("far off", (7, 7), (8, 8)),
    ("b", (1, 0), (9, 0)),
    ("dot", (2, 0), (2, 0)),
  ])

  lines = crossings.find_pairs(segments)
    .map(pair => { "{pair.first.label}, {pair.second.label}: {pair.contact}" })

  expect lines == [
    "a, post: crossing at (2, 0)",
    "a, b: overlap from (1, 0) to (6, 0)",
    "a, dot: touch at (2, 0)",
    "post, b: crossing at (2, 0)",
    "post, dot: touch at (2, 0)",
    "b, dot: touch at (2, 0)",
  ]
}

fn ends_of(rows: [Row]) -> List<Ends> { rows.map(((_, start, end)) => (start, end)) }

fn pair_count(rows: [Row]) -> Int {
  segments = segments_of(rows)
  crossings.find_pairs(segments).size
}

fn without_joints(ends: [Ends]) -> List<Text> {
  segments = numbered(ends)
  crossings.find_pairs_without_joints(segments)
    .map(pair => "{pair.first.index}, {pair.second.index}: {pair.contact}")
}

test "a square's corners are joints, and its diagonals cross" {
  square: List<Ends> = [((0, 0), (4, 0)), ((4, 0), (4, 4)), ((0, 4), (4, 4)), ((0, 0), (0, 4))]
  expect without_joints(square).is_empty()
  expect without_joints(square + [((0, 0), (4, 4)), ((4, 0), (0, 4))])
    == ["4, 5: crossing at (2, 2)"]

  sides = numbered(square)
  expect crossings.find_pairs(sides).map(pair => "{pair.contact}")
    == ["touch at (4, 0)", "touch at (0, 0)", "touch at (4, 4)", "touch at (0, 4)"]
}

test "segments that join in a straight line make a joint" {
  ends: List<Ends> = [
    ((0, 0), (10, 0)),
    ((1, -1), (4, 1)),
    ((6, 0), (6, 5)),
    ((8, 0), (15, 0)),
    ((15, 0), (20, 0)),
  ]
  expect without_joints(ends) == [
    "0, 1: crossing at (5/2, 0)",
    "0, 2: touch at (6, 0)",
    "0, 3: overlap from (8, 0) to (10, 0)",
  ]
}

test "a joint partway along a third segment leaves its two touches" {
  expect without_joints([((0, 0), (10, 0)), ((5, 0), (5, 5)), ((5, -5), (5, 0))])
    == ["0, 1: touch at (5, 0)", "0, 2: touch at (5, 0)"]
}

test "an overlap is no joint, even with one or both ends in common" {
  ends: List<Ends> = [((0, 0), (10, 0)), ((0, 0), (4, 0)), ((10, 0), (0, 0)), ((4, 0), (10, 0))]
  expect without_joints(ends) == [
    "0, 1: overlap from (0, 0) to (4, 0)",
    "0, 2: overlap from (0, 0) to (10, 0)",
    "0, 3: overlap from (4, 0) to (10, 0)",
    "1, 2: overlap from (0, 0) to (4, 0)",
    "2, 3: overlap from (4, 0) to (10, 0)",
  ]
}

test "a segment of no length makes a joint with any end at its point" {
  expect without_joints([((0, 0), (10, 0)), ((0, 0), (0, 0)), ((5, 0), (5, 0)), ((5, 0), (5, 0))])
    == ["0, 2: touch at (5, 0)", "0, 3: touch at (5, 0)"]
}

test "a touch one step from an end is no joint, even at the limit" {
  near = far - 1
  ends: List<Ends> = [
    ((-far, -far), (far, far)),
    ((far, far), (far, -far)),
    ((near, near), (near, -far)),
  ]
  expect without_joints(ends) == ["0, 2: touch at (999999999, 999999999)"]
}

test "six segments from one point overlap in twos, and otherwise make joints" {
  rows: List<Row> = [
    ("0", (0, 0), (4, 4)),
    ("1", (4, 4), (0, 0)),
    ("2", (0, 0), (4, 0)),
    ("3", (0, 0), (6, 0)),
    ("4", (0, 4), (0, 0)),
    ("5", (0, 0), (0, 4)),
  ]

  expect meetings_of(rows) == ["touch (0, 0) [0] [1] [2] [3] [4] [5]"]
  expect stretches_of(rows) == ["(0, 0) (0, 4) 4 5", "(0, 0) (4, 0) 2 3", "(0, 0) (4, 4) 0 1"]
  expect pair_count(rows) == 15
  expect without_joints(ends_of(rows)) == [
    "0, 1: overlap from (0, 0) to (4, 4)",
    "2, 3: overlap from (0, 0) to (4, 0)",
    "4, 5: overlap from (0, 0) to (0, 4)",
  ]
}

test "at a crossing, only the segments that end there make joints" {
  rows: List<Row> = [
    ("0", (-4, 0), (4, 0)),
    ("1", (-2, 0), (0, 0)),
    ("2", (0, 0), (3, 0)),
    ("3", (0, -3), (0, 3)),
    ("4", (-2, -2), (0, 0)),
    ("5", (0, 0), (0, 0)),
  ]

  expect meetings_of(rows) == ["crossing (0, 0) 0 [1] [2] 3 [4] [5]"]
  expect pair_count(rows) == 15
  expect without_joints(ends_of(rows)) == [
    "0, 1: overlap from (-2, 0) to (0, 0)",
    "0, 2: overlap from (0, 0) to (3, 0)",
    "0, 3: crossing at (0, 0)",
    "0, 4: touch at (0, 0)",
    "0, 5: touch at (0, 0)",
    "1, 3: touch at (0, 0)",
    "2, 3: touch at (0, 0)",
    "3, 4: touch at (0, 0)",
    "3, 5: touch at (0, 0)",
  ]
}

test "no segments make no pairs" { expect without_joints([]).is_empty() }

test "a coordinate beyond the limit is refused" {
  expect Segment.new(1, (-far, far), (far, -far)) succeeds
  expect Segment.new(1, (far + 1, 0), (0, 0)) fails OutOfRange { coordinate: 1_000_000_001 }
  expect Segment.new(1, (0, 0), (0, -far - 1)) fails OutOfRange { coordinate: -1_000_000_001 }
  expect "{OutOfRange { coordinate: 1 << 31 }}"
    == "the coordinate 2147483648 isn't between -1000000000 and 1000000000"
}

test "the most extreme coordinates are refused too, and the first is named" {
  (low, high) = (Int.min_value(), Int.max_value())
  expect Segment.new(1, (0, high), (low, 0)) fails OutOfRange { coordinate: high }
}

test "a street map beyond the limit is accepted once an origin is subtracted" {
  ends = [
    (-1_224_194_000, 377_749_000),
    (-1_224_193_000, 377_750_000),
    (-1_224_194_000, 377_750_000),
    (-1_224_193_000, 377_749_001),
  ]

  expect Segment.new(1, ends[0], ends[1]) fails OutOfRange { coordinate: -1_224_194_000 }

  moved = ends.map(((x, y)) => (x + 1_220_000_000, y - 370_000_000))
  expect meetings_of([("a", moved[0], moved[1]), ("b", moved[2], moved[3])])
    == ["crossing (-8382806000/1999, 15491251000/1999) a b"]
}

test "a map that's up to 2,000,000,000 wide and high fits around its middle" {
  low = each(-1_800_000_000, -3, 1 << 40)
  high = low + each(1_999_999_999, 2_000_000_000)
  origin = low + (high - low) / 2
  expect Segment.new(1, (low - origin, low - origin), (high - origin, high - origin)) succeeds
}

// This can't be copied, compared or printed.
unique type Cable { amps: F64 }

test "a label can be of any type" {
  segments = [
    Segment.new(Cable { amps: 0.5 }, (0, 0), (2, 2)),
    Segment.new(Cable { amps: 2.0 }, (0, 2), (2, 0)),
  ]

  expect crossings.find(segments).meetings[0].segments.map(it => it.label.amps) == [0.5, 2.0]
  expect crossings.find_pairs_without_joints(segments).map(it => it.second.label.amps) == [2.0]
}
