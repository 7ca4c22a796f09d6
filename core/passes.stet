// Whether the paths that go through one of the sweep's stops meet there.

must not panic

part passes_proofs

import ./directions { Directions, bearing, toward }
import ./geometry { Strand }
import ./legs { Leg }
import ./meetings { Kind }
import ./points { Position }
import ./sweep { Stop }

// A pass without its label. `position` is in the path's list.
pub data Visit { path: Size, position: Size, ends_here: Bool }

// A meeting without its labels. `visits` is ordered by path and then by position.
pub data Junction { place: Position, kind: Kind, visits: List<Visit> }

pub spec fn Junction.is_of(self, all_legs: [Leg]) -> Bool {
  @visits.size >= 2
    and @visits.sorted((a, b) => (a.path, a.position) < (b.path, b.position))
    and every visit in @visits {
      any leg in all_legs { leg.path == visit.path }
    }
}

// It's a meeting, of the right kind, and has a visit for each pass through its point and no other.
pub spec fn Junction.is_right(self, all_legs: [Leg]) -> Bool {
  opaque
  has_meeting(all_legs, @place)
    and (@kind == :crossing) == has_crossing(all_legs, @place)
    and are_visits_at(@visits, @place, all_legs)
}

spec fn are_visits_at(visits: [Visit], at: Position, all_legs: [Leg]) -> Bool {
  opaque
  (every leg in all_legs {
    if passes_through(leg, at) { visits.has(visit_at(leg, at)) }
  })
    and every visit in visits {
      any leg in all_legs { passes_through(leg, at) and visit == visit_at(leg, at) }
    }
}

// Whether there's a junction at every meeting that's before this rank.
pub spec fn are_found(junctions: [Junction], all_legs: [Leg], rank: Int) -> Bool {
  every at: Position {
    if at.rank() < rank and has_meeting(all_legs, at) {
      any it in junctions { it.place.rank() == at.rank() }
    }
  }
}

// Whether some two passes through the point don't run together.
pub spec fn has_meeting(all_legs: [Leg], at: Position) -> Bool {
  opaque
  any i in 0..all_legs.size {
    any j in 0..all_legs.size { meet_at(all_legs, i, j, at) }
  }
}

spec fn meet_at(all_legs: [Leg], i: Int, j: Int, at: Position) -> Bool {
  require 0 <= i < all_legs.size, 0 <= j < all_legs.size

  (a, b) = (all_legs[i], all_legs[j])
  i != j
    and passes_through(a, at)
    and passes_through(b, at)
    and not directions.run_together(ways_of(a, at, all_legs), ways_of(b, at, all_legs))
}

spec fn has_crossing(all_legs: [Leg], at: Position) -> Bool {
  any a in all_legs {
    any b in all_legs {
      passes_through(a, at)
        and passes_through(b, at)
        and directions.cross(ways_of(a, at, all_legs), ways_of(b, at, all_legs))
    }
  }
}

// Whether the leg makes a pass through the point, which may be at one of its ends.
spec fn passes_through(leg: Leg, at: Position) -> Bool {
  leg.span().reaches(at) and (leg.starts_path or not at.is_at(leg.start.point))
}

// The directions to where a pass came from and to where it goes.
spec fn ways_of(leg: Leg, at: Position, all_legs: [Leg]) -> Directions? {
  opaque
  (start, end) = (leg.start.point, leg.end.point)
  came: i128? = if at.is_at(start) { none } else { bearing(end, start) }
  goes: i128? = if not at.is_at(end) {
    bearing(start, end)
  } else if leg.next is some(next) and next < all_legs.size {
    bearing(end, all_legs[next].end.point)
  } else {
    none
  }

  if start == end { return none }
  toward(try (came else goes), try (goes else came))
}

// Takes a stop of a sweep over the legs. Returns none if no two passes cross or touch there.
internal fn junction_at(stop: Stop, all_legs: [Leg]) -> Junction? {
  proved require legs.are_linked(all_legs)
  proved require stop.is_right(legs.spans_of(all_legs))
  claim (result is not none) == has_meeting(all_legs, stop.position)
  claim if result is some(junction) {
    junction.place == stop.position and junction.is_of(all_legs) and junction.is_right(all_legs)
  }

  here = stop.position
  strands = stop.arriving + stop.starting
  passing = strands.filter(it => makes_pass(all_legs[it.index], here))
  proof passing_are_found(stop, all_legs, passing)
  ways = passing.map(it => directions_at(all_legs[it.index], here, all_legs))
  proof ways_tell_the_kind(passing, ways, here, all_legs)
  kind = try directions.kind_of(ways)

  var visits = passing.map(it => visit_at(all_legs[it.index], here))
  spec unsorted = visits
  visits.sort_with((a, b) => (a.path, a.position) < (b.path, b.position))
  proof visits_are_right(passing, unsorted, visits, here, all_legs)
  Junction { place: here, kind, visits }
}

// Two legs share the point at a bend, but that's one pass. It belongs to the leg that ends there.
fn makes_pass(leg: Leg, here: Position) -> Bool {
  leg.starts_path or not here.is_at(leg.start.point)
}

// Returns none for a dot.
fn directions_at(leg: Leg, here: Position, all_legs: [Leg]) -> Directions? {
  // For a user's build: this is a plain `require`, so the index below needs no claim.
  require if leg.next is some(next) { next < all_legs.size }

  claim result == ways_of(leg, here, all_legs)

  (start, end) = (leg.start.point, leg.end.point)
  if start == end { return none }

  (back, on) = (bearing(end, start), bearing(start, end))
  if here.is_at(start) { return toward(on, on) }
  if not here.is_at(end) { return toward(back, on) }
  next = leg.next else return toward(back, back)
  toward(back, bearing(end, all_legs[next].end.point))
}

fn visit_at(leg: Leg, here: Position) -> Visit {
  ends_here = here.is_at(leg.start.point) or (here.is_at(leg.end.point) and leg.next is none)
  Visit { path: leg.path, position: leg.list_position_at(here), ends_here }
}
