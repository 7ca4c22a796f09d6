// Cuts paths into legs, which are what the sweep is given.
//
// A leg runs from one bend to the next, however many points are listed along it. If the sweep
// stopped at those, n paths that share a stretch and each list a different point of it would take
// n² steps.

must not panic

import ./geometry { Span, span_between }
import ./points { Point, Position, position_of }
import ./restated

// A listed point, which is repeated from `position` to `last_position` in its path's list.
pub data Waypoint { point: Point, position: Size, last_position: Size }

// A straight part of the path at index `path`. A dot is one leg of no length.
pub data Leg {
  path: Size,
  start: Waypoint,
  end: Waypoint,
  along: List<Waypoint>,  // Those between the two, from the start on.
  starts_path: Bool,      // Whether no leg leads to this one.
  next: Size?,            // Where the leg that carries on from this one is, among all the legs.
}

pub fn Leg.span(self) -> Span { span_between(@start.point, @end.point) }

// Whether the path runs along this leg in the direction that the sweep does.
pub fn Leg.is_forward(self) -> Bool { @start.point < @end.point }

// Takes a point of the leg. Returns its position in the path's list if it's listed, and otherwise
// the position just before it.
pub fn Leg.list_position_at(self, here: Position) -> Size {
  if here.is_at(@start.point) { return @start.position }

  before = if @is_forward() { -1 } else { 1 }
  passed = @along.partition_point(it => position_of(it.point).compare(here) == before)
  ahead = if passed < @along.size { @along[passed] } else { @end }
  behind = if passed > 0 { @along[passed - 1] } else { @start }
  if here.is_at(ahead.point) { ahead.position } else { behind.last_position }
}

// The legs of all the paths.
pub type Legs { pub readonly all: List<Leg> = [] }
  claim are_linked(@all)

pub spec fn are_linked(legs: [Leg]) -> Bool {
  every leg in legs {
    if leg.next is some(next) { next < legs.size }
  }
}

pub spec fn spans_of(legs: [Leg]) -> [Span] {
  legs.map(leg => restated.span_between(leg.start.point, leg.end.point))
}

pub fn Legs.new() -> Legs { Legs {} }

// Adds a path's legs, in the order that it runs along them.
pub fn Legs.add_path(edit self, path: Size, listed: [Point], is_closed: Bool) {
  spec before = old @all

  require listed.size > 0

  claim @all.size > before.size and @all[..before.size] == before
  claim every i in before.size..@all.size { @all[i].path == path }

  var route = waypoints_of(listed)
  is_loop = is_closed and route.size > 1
  if is_loop { route = closed_route(route) }

  first_leg = @all.size
  last = route.size - 1
  var from: Size = 0
  for to in min(1, last)..route.size {
    invariant from <= to and from <= last
    invariant @all.size >= first_leg and @all[..first_leg] == before
    invariant every i in first_leg..@all.size { @all[i].path == path }
    invariant to <= last or (@all.size > first_leg and are_linked(@all))
    invariant every leg in @all {
      if leg.next is some(next) { next <= @all.size }
    }

    if to < last and goes_straight(route[from].point, route[to].point, route[to + 1].point) {
      continue
    }

    @all.push(Leg {
      path,
      start: route[from],
      end: route[to],
      along: copy route[min(from + 1, to)..to],
      starts_path: from == 0 and not is_loop,
      next: if to < last { @all.size + 1 } else if is_loop { first_leg } else { none },
    })

    from = to
  }
}

fn waypoints_of(listed: [Point]) -> List<Waypoint> {
  claim (result.size > 0) == (listed.size > 0)

  var route = List<Waypoint>()
  for position, point in listed {
    if edit route.last() is some(last) and last.point == point {
      last.last_position = position
    } else {
      route.push(Waypoint { point, position, last_position: position })
    }
  }

  route
}

// Returns one lap of a closed path, from a bend and back to it. The first point in the sweep's
// order is always a bend, where the first in the list may be partway along a leg.
fn closed_route(route: [Waypoint]) -> List<Waypoint> {
  require route.size > 1

  lap = if route[route.size - 1].point == route[0].point { route[..route.size - 1] } else { route }
  bend = lap.find_min_by(it => it.point) else never
  lap[bend..] + lap[..=bend]
}

// Whether a path from a through b to c neither bends nor turns back at b.
fn goes_straight(a: Point, b: Point, c: Point) -> Bool {
  (a < b) == (b < c) and span_between(a, b).turn_to(span_between(b, c)) == 0
}
