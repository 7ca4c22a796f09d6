// For a user's build: second definitions of some terms, which a `proved require` may use since they
// call no code (see AGENTS.md). Each one's claim gives the term that it restates.

must not panic

import ./event_queue { is_queued }
import ./geometry { Span, contact, contact_start, meet, swap_rank }
import ./points { Point, Position, as_rational, final_rank, position_of }

pub spec fn span_between(a: Point, b: Point) -> Span {
  claim result == geometry.span_between(a, b)

  if a.x < b.x or (a.x == b.x and a.y <= b.y) {
    Span { start: a, end: b }
  } else {
    Span { start: b, end: a }
  }
}

pub spec fn clearance(span: Span, point: Point) -> Int {
  opaque

  claim result == span.clearance(position_of(point))

  span.offset(as_rational(point))
}

// Whether the first point that two spans share is between two ranks.
pub spec fn contact_starts_between(a: Span, b: Span, from: Int, to: Int) -> Bool {
  opaque

  claim result == (meet(a, b) and from < contact_start(a, b).rank() < to)

  prove every at: Position {
    contact_starts_at(a, b, at) == (meet(a, b) and contact_start(a, b).rank() == at.rank())
  } by {
    geometry.contact_starts_here(a, b, at)
  }

  proof geometry.contact_starts_here(a, b, contact_start(a, b))

  any at: Position { from < at.rank() < to and contact_starts_at(a, b, at) }
}

spec fn contact_starts_at(a: Span, b: Span, at: Position) -> Bool {
  a.reaches(at) and b.reaches(at) and geometry.look_newly_met(a, b, at)
}

// Whether the queue has the point where two neighbors swap, if they ever do.
pub spec fn swap_is_queued(queued: [Int], lower: Span, upper: Span) -> Bool {
  opaque

  claim result == is_queued(queued, swap_rank(lower, upper))

  proof unfold swap_rank(lower, upper)
  proof if swap_rank(lower, upper) != final_rank() {
    prove swap_is_at(lower, upper, geometry.crossing_of(lower, upper))
  }

  every at: Position {
    if swap_is_at(lower, upper, at) { queued.has(at.rank()) }
  }
}

// Whether a lower span rises through an upper one at this position.
spec fn swap_is_at(lower: Span, upper: Span, at: Position) -> Bool {
  opaque

  claim result == (swap_rank(lower, upper) == at.rank())

  proof if swap_rank(lower, upper) == at.rank() { geometry.swap_is_on_both(lower, upper, at) }
  proof if lower.reaches(at) and upper.reaches(at) {
    geometry.reaches_is_holds(lower, at)
    geometry.reaches_is_holds(upper, at)
    geometry.reaches_its_ends(lower, at)
    geometry.reaches_its_ends(upper, at)
    geometry.contact_seen_at(lower, upper, at)
    geometry.contact_start_seen_at(lower, upper, at)
    prove geometry.crosses(lower, upper) == (contact(lower, upper) is some(:crossing(_)))
    if lower.has_length() and upper.has_length() { geometry.steeper_is_a_left_turn(upper, lower) }
  }

  lower.reaches(at)
    and upper.reaches(at)
    and lower.steepness() > upper.steepness()
    and lower.start_rank() < at.rank() < lower.end_rank()
    and upper.start_rank() < at.rank() < upper.end_rank()
}
