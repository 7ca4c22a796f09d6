// Whether the passes through a point cross, touch or all run together.

must not panic

import ./fraction { sign_of }
import ./geometry { span_between }
import ./meetings { Kind }
import ./points { Point }

// What a bearing gains when its direction is reversed. It's more than any steepness, so the two
// halves of the circle don't overlap.
pub const half_turn: i128 = 1 << 101

// Returns a number for the direction from one point to another. It grows counterclockwise, and ends
// at straight down. Two slopes differ by more than 2^-62, so rounding never makes them equal.
pub fn bearing(from: Point, to: Point) -> i128 {
  claim result == span_between(from, to).steepness() + if from < to { 0 } else { half_turn }

  // This works out `Span.steepness`, which explains the numbers.
  span = span_between(from, to)
  (dx, dy) = (i128(span.dx()), i128(span.dy()))
  steepness = if dx == 0 { i128(1) << 100 } else { (dy + dx * (1 << 31)) * (1 << 62) / dx }
  if from < to { steepness } else { steepness + half_turn }
}

// Those of the directions that the sweep moves in come first, and in each half a left turn makes
// the bearing larger. So bearings are equal just when their directions are.
pub proof fn bearings_go_round(a: Point, b: Point, c: Point, d: Point) {
  require a != b, c != d

  spec turn = (b.x - a.x) * (d.y - c.y) - (b.y - a.y) * (d.x - c.x)

  claim if a < b and c > d { bearing(a, b) < bearing(c, d) }
  claim if (a < b) == (c < d) { sign_of(bearing(c, d) - bearing(a, b)) == sign_of(turn) }

  geometry.steeper_is_a_left_turn(span_between(a, b), span_between(c, d))
}

// The bearings of a pass's two directions. They're equal if it has only one.
pub data Directions { low: i128, high: i128 } where low <= high

pub fn toward(a: i128, b: i128) -> Directions { Directions { low: min(a, b), high: max(a, b) } }

fn Directions.has(self, bearing: i128) -> Bool { @low == bearing or @high == bearing }

fn Directions.shares_one_with(self, other: Directions) -> Bool {
  @has(other.low) or @has(other.high)
}

spec fn alternate(a: Directions, b: Directions) -> Bool { a.low < b.low < a.high < b.high }

pub spec fn cross(a: Directions?, b: Directions?) -> Bool {
  a is some(first) and b is some(second) and (alternate(first, second) or alternate(second, first))
}

pub spec fn run_together(a: Directions?, b: Directions?) -> Bool {
  a is some(p)
    and b is some(q)
    and (p.low == q.low or p.low == q.high or p.high == q.low or p.high == q.high)
}

// Takes the directions of each pass through a point, where a dot has none. Returns none if no two
// passes cross or touch. It doesn't try each pair, since there may be very many passes.
pub fn kind_of(passes: [Directions?]) -> Kind? {
  claim (result == some(Kind.crossing)) == any a in passes {
    any b in passes { cross(a, b) }
  }

  claim (result is none) == every j, b in passes {
    every i in 0..j { run_together(passes[i], b) }
  }

  if passes.size < 2 { return none }

  moving = passes.filter_map(it => it)
  if any_two_alternate(moving) { return :crossing }
  if moving.size == passes.size and all_run_together(moving) { none } else { :touch }
}

// Each pass is a range of bearings. If none alternate, the ranges nest as brackets do.
fn any_two_alternate(passes: [Directions]) -> Bool {
  claim result == any a in passes {
    any b in passes { alternate(a, b) }
  }

  var in_order = copy passes
  in_order.sort_with((a, b) => a.low < b.low or (a.low == b.low and a.high > b.high))

  var open = List<Directions>()  // Each is inside the one before.
  for at, pass in in_order {
    invariant every it in open { in_order[..at].has(it) }
    invariant every j, it in open {
      every i in 0..j { open[i].high >= it.high }
    }

    invariant every it in in_order[..at] { open.has(it) or it.high <= in_order[at - 1].low }
    invariant every a in in_order[..at] {
      every b in in_order[..at] { not alternate(a, b) }
    }

    spec before = open
    while open.last() is some(inner) and inner.high <= pass.low {
      invariant open.size <= before.size and open == before[..open.size]
      invariant every i in open.size..before.size { before[i].high <= pass.low }

      open.pop()
    }

    if open.last() is some(inner) and inner.high < pass.high { return true }
    open.push(pass)
  }

  false
}

// Whether every two passes share a direction. Either one direction is common to them all, or there
// are just three directions and each pass has two of those, as at a fork.
fn all_run_together(passes: [Directions]) -> Bool {
  claim result == every a in passes {
    every b in passes { run_together(a, b) }
  }

  first = passes.first() else return true
  second = passes.first_where(it => not it.has(first.low)) else return true
  third = passes.first_where(it => not it.has(first.high)) else return true
  passes.all(
    it => it.shares_one_with(first) and it.shares_one_with(second) and it.shares_one_with(third)
  )
}
