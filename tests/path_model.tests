// The slow and obvious answer for paths. It looks at every point where anything could happen, and
// tries every two passes there. It uses nothing of the package's but the records that hold the
// input.
import crossings { Path, Point, Segment }

import ./model { Spot, holds, spot_of }

// A step across the grid, in lowest terms.
type Direction = (Int, Int)

// `ways` has a direction for each leg that the pass is on, so it has the same one twice where the
// path turns straight back.
data Pass { index: Int, position: Int, ways: List<Direction> }

// The segment from each listed point to the next, labeled by its position.
fn steps_of(path: Path<Int>) -> List<Segment<Int>> {
  count = path.points.size
  List.filled_by(if path.is_closed { count } else { count - 1 }, label => Segment {
    label,
    start: path.points[label],
    end: path.points[(label + 1) % count],
  })
}

fn direction(from: Point, to: Point) -> Direction {
  (dx, dy) = (to.x - from.x, to.y - from.y)
  divisor = dx.abs().gcd(dy.abs())
  (dx / divisor, dy / divisor)
}

// Follows the list from a position, one way or the other, for as long as it repeats that point.
// Returns the lowest position of the repeats, and the direction of the point after them.
fn leave(path: Path<Int>, position: Int, step: Int) -> (Int, Direction?) {
  (here, count) = (path.points[position], path.points.size)
  var lowest = position
  for distance in 1..count {
    ahead = position + step * distance
    if not path.is_closed and not 0 <= ahead < count { break }
    at = ahead.floor_mod(count)
    if path.points[at] != here { return (lowest, direction(here, path.points[at])) }
    lowest = min(lowest, at)
  }

  (lowest, none)
}

fn passes_through(spot: Spot, paths: [Path<Int>]) -> List<Pass> {
  var passes = List<Pass>()
  for index, path in paths {
    steps = steps_of(path)
    for position, point in path.points {
      if spot_of(point) == spot {
        ((lowest_behind, back), (lowest_ahead, on)) =
          (leave(path, position, -1), leave(path, position, 1))
        if position == min(lowest_behind, lowest_ahead) {
          passes.push(Pass { index, position, ways: [back, on].filter_map(it => it) })
        }
      } else if steps.get(position) is some(it) and holds(it, spot) and spot_of(it.end) != spot {
        ways: List<Direction> = [direction(it.end, it.start), direction(it.start, it.end)]
        passes.push(Pass { index, position, ways })
      }
    }
  }

  passes
}

fn is_left_of(a: Direction, b: Direction) -> Bool { i128(b.0) * a.1 > i128(b.1) * a.0 }

// Takes three different directions. Whether turning left from the first meets the second before
// the third.
fn go_round(a: Direction, b: Direction, c: Direction) -> Bool {
  [is_left_of(b, a), is_left_of(c, b), is_left_of(a, c)].count(it => it) >= 2
}

type Relation = together | crossing | touch

fn relation(a: Pass, b: Pass) -> Relation {
  if a.ways.any(way => b.ways.has(way)) { return :together }
  [p, q] = a.ways else return :touch
  [r, s] = b.ways else return :touch
  if p != q and r != s and go_round(p, r, q) != go_round(p, s, q) { :crossing } else { :touch }
}

// Describes each meeting by its kind, its point and each pass's index and position, with brackets
// on those that end.
pub fn meetings(paths: [Path<Int>]) -> List<Text> {
  steps = paths.flat_map(path => steps_of(path))
  var spots = Set.of(paths.flat_map(path => path.points.map(point => spot_of(point))))
  for i, a in steps {
    for b in steps[i + 1..] {
      if model.shared_by(a, b) is :spot(spot) { spots.add(spot) }
    }
  }

  var in_order = spots.keys(), lines = List<Text>()
  in_order.sort_with(model.is_before)
  for spot in in_order {
    passes = passes_through(spot, paths)
    var seen = Set<Relation>()
    for i, a in passes {
      for b in passes[i + 1..] { seen.add(relation(a, b)) }
    }

    kind = [Relation.crossing, :touch].first_where(it => seen.has(it)) else continue
    names = passes.map(it => {
      if it.ways.size < 2 { "[{it.index}:{it.position}]" } else { "{it.index}:{it.position}" }
    })

    lines.push("{kind} {model.spot_text(spot)} {names.join(" ")}")
  }

  lines
}
