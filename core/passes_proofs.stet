// The lemmas that show that paths only meet at the sweep's stops, and that each stop is read right.

part of passes

// Whether there's one strand for each leg that makes a pass through the point, and no other.
spec fn are_passing(strands: [Strand], at: Position, all_legs: [Leg]) -> Bool {
  strands.all_distinct(it => it.index)
    and (every it in strands {
      it.index < all_legs.size and passes_through(all_legs[it.index], at)
    })
    and every index, leg in all_legs {
      if passes_through(leg, at) {
        any it in strands { it.index == index }
      }
    }
}

proof fn passing_are_found(stop: Stop, all_legs: [Leg], passing: [Strand]) {
  require stop.is_right(legs.spans_of(all_legs)), all_legs.size <= sweep.max_spans
  require passing == (stop.arriving + stop.starting).filter(
    it => it.index < all_legs.size and makes_pass(all_legs[it.index], stop.position)
  )

  claim are_passing(passing, stop.position, all_legs)

  spec spans = legs.spans_of(all_legs)
  spec strands = stop.arriving + stop.starting
  sweep.all_are_at_stop(stop, spans)
  sweep.listed_strands(strands, spans, span => span.reaches(stop.position))
  prove every index, leg in all_legs {
    if passes_through(leg, stop.position) { passing.has(sweep.strand_at(spans, index)) }
  }
}

proof fn ways_tell_the_kind(passing: [Strand], ways: [Directions?], at: Position, all_legs: [Leg]) {
  require are_passing(passing, at, all_legs), ways.size == passing.size
  require every k, it in passing { ways[k] == ways_of(all_legs[it.index], at, all_legs) }

  claim has_crossing(all_legs, at) == any a in ways {
    any b in ways { directions.cross(a, b) }
  }

  claim has_meeting(all_legs, at) != every j, b in ways {
    every i in 0..j { directions.run_together(ways[i], b) }
  }
}

proof fn visits_are_right(
  passing: [Strand],
  unsorted: [Visit],
  visits: [Visit],
  at: Position,
  all_legs: [Leg],
) {
  require are_passing(passing, at, all_legs), unsorted.size == passing.size
  require every k, it in passing { unsorted[k] == visit_at(all_legs[it.index], at) }
  require is_permutation(visits, unsorted)

  claim are_visits_at(visits, at, all_legs)
}

// Passes that were already together on their way to a point share that direction.
proof fn meeting_is_new(all_legs: [Leg], i: Int, j: Int, at: Position) {
  require 0 <= i < all_legs.size, 0 <= j < all_legs.size, meet_at(all_legs, i, j, at)

  spec (a, b) = (all_legs[i].span(), all_legs[j].span())

  claim geometry.meet(a, b) and geometry.contact_start(a, b).rank() == at.rank()

  geometry.contact_starts_here(all_legs[i].span(), all_legs[j].span(), at)
  has_way_back(all_legs[i], at, all_legs)
  has_way_back(all_legs[j], at, all_legs)
}

proof fn has_way_back(leg: Leg, at: Position, all_legs: [Leg]) {
  require leg.span().reaches(at)

  claim if leg.span().start_rank() != at.rank() {
    ways_of(leg, at, all_legs) is some(ways)
      and (ways.low == leg.span().steepness() + directions.half_turn
        or ways.high == leg.span().steepness() + directions.half_turn)
  }
}

pub proof fn skip_quiet(junctions: [Junction], all_legs: [Leg], from: Int, to: Int) {
  require are_found(junctions, all_legs, from + 1),
    sweep.is_quiet(legs.spans_of(all_legs), from, to)

  claim are_found(junctions, all_legs, to)

  prove every at: Position {
    if from < at.rank() < to { not has_meeting(all_legs, at) }
  } by {
    prove every i in 0..all_legs.size {
      every j in 0..all_legs.size {
        if from < at.rank() < to { not meet_at(all_legs, i, j, at) }
      }
    } by {
      if meet_at(all_legs, i, j, at) { meeting_is_new(all_legs, i, j, at) }
    }
  }
}

pub proof fn pass_stop(before: [Junction], after: [Junction], all_legs: [Leg], here: Position) {
  require are_found(before, all_legs, here.rank()), every it in before { after.has(it) }
  require if has_meeting(all_legs, here) {
    any it in after { it.place == here }
  }

  claim are_found(after, all_legs, here.rank() + 1)

  prove every at: Position {
    if at.rank() == here.rank() and has_meeting(all_legs, at) { has_meeting(all_legs, here) }
  } by {
    if at.rank() == here.rank() and has_meeting(all_legs, at) {
      same_point_meets(all_legs, at, here)
    }
  }
}

// It doesn't matter how a point's fractions are written.
proof fn same_point_meets(all_legs: [Leg], p: Position, q: Position) {
  require p.rank() == q.rank(), has_meeting(all_legs, p)

  claim has_meeting(all_legs, q)

  prove every leg in all_legs {
    if passes_through(leg, p) {
      passes_through(leg, q) and ways_of(leg, p, all_legs) == ways_of(leg, q, all_legs)
    }
  } by {
    geometry.reaches_its_ends(leg.span(), p)
    geometry.reaches_its_ends(leg.span(), q)
    if leg.span().reaches(p) { geometry.same_rank_is_reached(leg.span(), q, p) }
  }
}
