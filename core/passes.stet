// Whether the paths that go through one of the sweep's stops meet there.

must not panic

import ./directions { Directions, bearing, toward }
import ./legs { Leg }
import ./meetings { Kind }
import ./points { Position }
import ./sweep { Stop }

// A pass without its label. `position` is in the path's list.
pub data Visit { path: Size, position: Size, ends_here: Bool }

// A meeting without its labels. `visits` is ordered by path and then by position.
pub data Junction { place: Position, kind: Kind, visits: List<Visit> }

pub spec fn Junction.is_of(self, all_legs: [Leg]) -> Bool {
  @visits.size >= 2
    and @visits.sorted((a, b) => (a.path, a.position) < (b.path, b.position))
    and every visit in @visits {
      any leg in all_legs { leg.path == visit.path }
    }
}

// Takes a stop of a sweep over the legs. Returns none if no two passes cross or touch there.
internal fn junction_at(stop: Stop, all_legs: [Leg]) -> Junction? {
  proved require legs.are_linked(all_legs)
  proved require every it in stop.arriving + stop.starting { it.index < all_legs.size }
  claim if result is some(junction) { junction.place == stop.position and junction.is_of(all_legs) }

  here = stop.position
  strands = stop.arriving + stop.starting
  passing = strands.filter(it => makes_pass(all_legs[it.index], here))
  kind =
    try directions.kind_of(passing.map(it => directions_at(all_legs[it.index], here, all_legs)))

  var visits = passing.map(it => visit_at(all_legs[it.index], here))
  visits.sort_with((a, b) => (a.path, a.position) < (b.path, b.position))
  Junction { place: here, kind, visits }
}

// Two legs share the point at a bend, but that's one pass. It belongs to the leg that ends there.
fn makes_pass(leg: Leg, here: Position) -> Bool {
  leg.starts_path or not here.is_at(leg.start.point)
}

// Returns none for a dot.
fn directions_at(leg: Leg, here: Position, all_legs: [Leg]) -> Directions? {
  proved require if leg.next is some(next) { next < all_legs.size }

  (start, end) = (leg.start.point, leg.end.point)
  if start == end { return none }

  (back, on) = (bearing(end, start), bearing(start, end))
  if here.is_at(start) { return toward(on, on) }
  if not here.is_at(end) { return toward(back, on) }
  next = leg.next else return toward(back, back)
  toward(back, bearing(end, all_legs[next].end.point))
}

fn visit_at(leg: Leg, here: Position) -> Visit {
  ends_here = here.is_at(leg.start.point) or (here.is_at(leg.end.point) and leg.next is none)
  Visit { path: leg.path, position: leg.position_of(here), ends_here }
}
