// Cases for paths that were worked out by hand, through the interface that a user sees.
import crossings { EmptyPath, OutOfRange, Path }

const far = crossings.max_coordinate

test "a path keeps its points as they were given" {
  path = Path.closed(7, [(-far, far), (1, 2), (1, 2)])
  expect path.label == 7 and path.is_closed and not Path.open(7, [(0, 0)]).is_closed
  expect "{path.points}" == "[(-1000000000, 1000000000), (1, 2), (1, 2)]"
}

test "a path of no points is refused" {
  expect Path.open(1, []) fails EmptyPath {}
  expect Path.closed(1, []) fails EmptyPath {}
  expect "{EmptyPath {}}" == "a path needs at least one point"
}

test "a path with a coordinate beyond the limit is refused" {
  expect Path.open(1, [(0, 0), (5, 5), (far + 1, 0)]) fails OutOfRange { coordinate: 1_000_000_001 }
  expect Path.closed(1, [(0, -far - 1)]) fails OutOfRange { coordinate: -1_000_000_001 }
}
