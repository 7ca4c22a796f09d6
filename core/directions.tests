const far = points.max_coordinate

fn kind_between(pairs: [(Int, Int)]) -> Kind? { kind_of(pairs.map(((a, b)) => some(toward(a, b)))) }

test "bearings go once round, and tell the closest directions apart" {
  corner = Point { x: -far, y: -far }
  opposite = Point { x: far, y: far }
  bearings = [
    bearing(Point { x: 0, y: far }, Point { x: 1, y: -far }),
    bearing(corner, Point { x: far, y: -far }),
    bearing(corner, Point { x: far - 1, y: far - 2 }),
    bearing(corner, Point { x: far, y: far - 1 }),
    bearing(corner, opposite),
    bearing(corner, Point { x: -far + 1, y: far }),
    bearing(corner, Point { x: -far, y: far }),
    bearing(opposite, Point { x: -far, y: far }),
    bearing(opposite, corner),
    bearing(opposite, Point { x: far, y: -far }),
  ]

  for i in 1..bearings.size { expect bearings[i - 1] < bearings[i] }
  expect bearing(corner, opposite) == bearing(Point { x: 1, y: 2 }, Point { x: 4, y: 5 })
}

test "passes cross only if their directions alternate" {
  expect kind_between([(0, 2), (3, 1)]) == :crossing
  expect kind_between([(0, 3), (1, 2)]) == :touch and kind_between([(0, 1), (2, 3)]) == :touch
  expect kind_between([(0, 2), (1, 1)]) == :touch
  expect kind_between([(0, 5), (1, 2), (2, 3), (4, 6)]) == :crossing
}

test "passes that all run together don't meet, even with no direction common to all" {
  expect kind_between([(0, 1), (1, 2), (1, 3), (1, 1)]) is none
  expect kind_between([(0, 1), (1, 2), (0, 2), (0, 1)]) is none
  expect kind_between([(0, 1), (1, 2), (0, 2), (1, 1)]) == :touch
}

test "a dot touches any other pass, and a pass alone is no meeting" {
  expect kind_of([none, none]) == :touch and kind_of([some(toward(0, 1)), none]) == :touch
  expect kind_of([none]) is none and kind_between([(0, 1)]) is none
}
