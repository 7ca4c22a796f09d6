// Whether the passes through a point cross, touch or all run together.

import ./geometry { span_between }
import ./meetings { Kind }
import ./points { Point }

// Returns a number for the direction from one point to another. It grows counterclockwise, and ends
// at straight down. Two slopes differ by more than 2^-62, so rounding never makes them equal.
pub fn bearing(from: Point, to: Point) -> i128 {
  span = span_between(from, to)
  (dx, dy) = (i128(span.dx()), i128(span.dy()))
  steepness = if dx == 0 { i128(1) << 100 } else { (dy + dx * (1 << 31)) * (1 << 62) / dx }
  if from < to { steepness } else { steepness + (1 << 101) }
}

// The bearings of a pass's two directions. They're equal if it has only one.
pub data Directions { low: i128, high: i128 } where low <= high

pub fn toward(a: i128, b: i128) -> Directions { Directions { low: min(a, b), high: max(a, b) } }

fn Directions.has(self, bearing: i128) -> Bool { @low == bearing or @high == bearing }

fn Directions.shares_one_with(self, other: Directions) -> Bool {
  @has(other.low) or @has(other.high)
}

// Takes the directions of each pass through a point, where a dot has none. Returns none if no two
// passes cross or touch. It doesn't try each pair, since there may be very many passes.
pub fn kind_of(passes: [Directions?]) -> Kind? {
  if passes.size < 2 { return none }

  moving = passes.filter_map(it => it)
  if any_two_alternate(moving) { return :crossing }
  if moving.size == passes.size and all_run_together(moving) { none } else { :touch }
}

// Each pass is a range of bearings. If none alternate, the ranges nest as brackets do.
fn any_two_alternate(passes: [Directions]) -> Bool {
  var in_order = copy passes
  in_order.sort_with((a, b) => a.low < b.low or (a.low == b.low and a.high > b.high))

  var open = List<Directions>()  // Each is inside the one before.
  for pass in in_order {
    while open.last() is some(inner) and inner.high <= pass.low { open.pop() }
    if open.last() is some(inner) and inner.high < pass.high { return true }
    open.push(pass)
  }

  false
}

// Whether every two passes share a direction. Either one direction is common to them all, or there
// are just three directions and each pass has two of those, as at a fork.
fn all_run_together(passes: [Directions]) -> Bool {
  first = passes.first() else return true
  second = passes.first_where(it => not it.has(first.low)) else return true
  third = passes.first_where(it => not it.has(first.high)) else return true
  passes.all(
    it => it.shares_one_with(first) and it.shares_one_with(second) and it.shares_one_with(third)
  )
}
