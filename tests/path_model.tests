// The slow and obvious answer for paths. It looks at every point where anything could happen, and
// tries every two passes there. It uses nothing of the package's but the records that hold the
// input.
import crossings { Path, Point, Segment }

import ./model { Spot, holds, spot_of }

// A step across the grid, in lowest terms.
type Direction = (Int, Int)

// `ways` has a direction for each leg that the pass is on, so it has the same one twice where the
// path turns straight back.
data Pass { index: Int, position: Int, ways: List<Direction> }

// The segment from each listed point to the next, labeled by its position.
fn steps_of(path: Path<Int>) -> List<Segment<Int>> {
  count = path.points.size
  List.filled_by(if path.is_closed { count } else { count - 1 }, label => Segment {
    label,
    start: path.points[label],
    end: path.points[(label + 1) % count],
  })
}

fn direction(from: Point, to: Point) -> Direction {
  (dx, dy) = (to.x - from.x, to.y - from.y)
  divisor = dx.abs().gcd(dy.abs())
  (dx / divisor, dy / divisor)
}

// Follows the list from a position, one way or the other, for as long as it repeats that point.
// Returns the lowest position of the repeats, and the direction of the point after them.
fn leave(path: Path<Int>, position: Int, step: Int) -> (Int, Direction?) {
  (here, count) = (path.points[position], path.points.size)
  var lowest = position
  for distance in 1..count {
    ahead = position + step * distance
    if not path.is_closed and not 0 <= ahead < count { break }
    at = ahead.floor_mod(count)
    if path.points[at] != here { return (lowest, direction(here, path.points[at])) }
    lowest = min(lowest, at)
  }

  (lowest, none)
}

fn passes_through(spot: Spot, paths: [Path<Int>]) -> List<Pass> {
  var passes = List<Pass>()
  for index, path in paths {
    steps = steps_of(path)
    for position, point in path.points {
      if spot_of(point) == spot {
        ((lowest_behind, back), (lowest_ahead, on)) =
          (leave(path, position, -1), leave(path, position, 1))
        if position == min(lowest_behind, lowest_ahead) {
          passes.push(Pass { index, position, ways: [back, on].filter_map(it => it) })
        }
      } else if steps.get(position) is some(it) and holds(it, spot) and spot_of(it.end) != spot {
        ways: List<Direction> = [direction(it.end, it.start), direction(it.start, it.end)]
        passes.push(Pass { index, position, ways })
      }
    }
  }

  passes
}

fn is_left_of(a: Direction, b: Direction) -> Bool { i128(b.0) * a.1 > i128(b.1) * a.0 }

// Takes three different directions. Whether turning left from the first meets the second before
// the third.
fn go_round(a: Direction, b: Direction, c: Direction) -> Bool {
  [is_left_of(b, a), is_left_of(c, b), is_left_of(a, c)].count(it => it) >= 2
}

type Relation = together | crossing | touch

fn relation(a: Pass, b: Pass) -> Relation {
  if a.ways.any(way => b.ways.has(way)) { return :together }
  [p, q] = a.ways else return :touch
  [r, s] = b.ways else return :touch
  if p != q and r != s and go_round(p, r, q) != go_round(p, s, q) { :crossing } else { :touch }
}

// Describes each meeting by its kind, its point and each pass's index and position, with brackets
// on those that end.
pub fn meetings(paths: [Path<Int>]) -> List<Text> {
  steps = paths.flat_map(path => steps_of(path))
  var spots = Set.of(paths.flat_map(path => path.points.map(point => spot_of(point))))
  for i, a in steps {
    for b in steps[i + 1..] {
      if model.shared_by(a, b) is :spot(spot) { spots.add(spot) }
    }
  }

  var in_order = spots.keys(), lines = List<Text>()
  in_order.sort_with(model.is_before)
  for spot in in_order {
    passes = passes_through(spot, paths)
    var seen = Set<Relation>()
    for i, a in passes {
      for b in passes[i + 1..] { seen.add(relation(a, b)) }
    }

    kind = [Relation.crossing, :touch].first_where(it => seen.has(it)) else continue
    names = passes.map(it => {
      if it.ways.size < 2 { "[{it.index}:{it.position}]" } else { "{it.index}:{it.position}" }
    })

    lines.push("{kind} {model.spot_text(spot)} {names.join(" ")}")
  }

  lines
}

// Cuts every step at every listed point that's on it. Returns each way along each of the pieces,
// with the index of the path for each run along it.
fn runs_by_piece(paths: [Path<Int>]) -> Map<(Point, Point), List<Int>> {
  listed = Set.of(paths.flat_map(path => path.points)).keys().sorted()
  var runs = Map<(Point, Point), List<Int>>()
  for index, path in paths {
    for step in steps_of(path) {
      cuts = listed.filter(point => holds(step, spot_of(point)))
      for i in 1..cuts.size {
        runs.get_or_insert((cuts[i - 1], cuts[i]), []).push(index)
        runs.get_or_insert((cuts[i], cuts[i - 1]), []).push(index)
      }
    }
  }

  runs
}

// A stretch comes to `here` from a neighboring cut. Returns where it goes, unless it stops.
fn way_on(from: Point, here: Point, paths: [Path<Int>]) -> Direction? {
  back = direction(here, from)
  passes = passes_through(spot_of(here), paths)
  runs = passes.filter(it => it.ways.has(back))

  // No run may end, turn back or part from the others, and no other may join them.
  on = try runs[0].ways.first_where(way => way != back)
  if runs.any(it => not it.ways.has(on)) { return none }
  if passes.any(it => it.ways.has(on) and not it.ways.has(back)) { return none }
  on
}

// Leaves out the points where the direction doesn't change.
fn corners(course: [Point], is_ring: Bool) -> List<Point> {
  var kept = List<Point>()
  for i, point in course {
    (before, after) = (course[(i - 1).floor_mod(course.size)], course[(i + 1) % course.size])
    is_end = not is_ring and (i == 0 or i == course.size - 1)
    if is_end or direction(before, point) != direction(point, after) { kept.push(point) }
  }

  kept
}

// Describes each stretch by its points and its paths' indexes. It follows each from every piece
// that it could be listed from, both ways, and keeps the list that comes first.
pub fn stretches(paths: [Path<Int>]) -> List<Text> {
  runs = runs_by_piece(paths)
  shared = runs.keys().filter(piece => (runs.get(piece) else []).size > 1)
  var lists = Map<List<(Point, Point)>, (List<Point>, Bool, List<Int>)>()
  for first in shared {
    var pieces: List<(Point, Point)> = [first], is_ring = false
    while not is_ring {
      (from, here) = pieces[pieces.size - 1]
      way = way_on(from, here, paths) else break
      next = shared.first_where(((a, b)) => a == here and direction(a, b) == way) else panic("lost")
      if next == first { is_ring = true } else { pieces.push(next) }
    }

    // This began partway along a stretch that has ends.
    if not is_ring and way_on(first.1, first.0, paths) is not none { continue }

    var course = pieces.map(piece => piece.0)
    if not is_ring { course.push(pieces[pieces.size - 1].1) }
    found = (corners(course, is_ring), is_ring, runs.get(first) else [])
    edit best = lists.get_or_insert(pieces.map(((a, b)) => (min(a, b), max(a, b))).sorted(), found)
    if found < best { best = found }
  }

  lists.values().sorted().map(((course, is_ring, indexes)) => "{course} {is_ring} {indexes}")
}
