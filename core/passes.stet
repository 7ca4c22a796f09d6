// The times that paths go through one of the sweep's stops.

import ./directions { Directions, bearing, toward }
import ./legs { Leg }
import ./points { Position }
import ./sweep { Stop }

// `position` is in the path's list. A dot has no directions.
pub data Visit { path: Size, position: Size, ends_here: Bool, directions: Directions? }

// Takes a stop of a sweep over the legs. Returns its passes, by path and then by position.
pub fn visits_at(stop: Stop, all_legs: [Leg]) -> List<Visit> {
  strands = stop.arriving + stop.starting
  var visits = strands.filter_map(it => visit_along(all_legs[it.index], stop.position, all_legs))
  visits.sort_by(it => (it.path, it.position))
  visits
}

// Two legs share the point at a bend, and make one pass. It's returned for the leg that ends there,
// and the other gets none.
fn visit_along(leg: Leg, here: Position, all_legs: [Leg]) -> Visit? {
  (start, end) = (leg.start.point, leg.end.point)
  if here.is_at(start) and not leg.starts_path { return none }

  directions: Directions? = if start == end {
    none
  } else if here.is_at(start) {
    toward(bearing(start, end), bearing(start, end))
  } else if not here.is_at(end) {
    toward(bearing(end, start), bearing(start, end))
  } else if leg.next is some(next) {
    toward(bearing(end, start), bearing(end, all_legs[next].end.point))
  } else {
    toward(bearing(end, start), bearing(end, start))
  }

  ends_here = here.is_at(start) or (here.is_at(end) and leg.next is none)
  Visit { path: leg.path, position: leg.position_of(here), ends_here, directions }
}
