// What kind of meeting, if any, happens at a stop.

must not panic

import ./geometry { Span, Strand, contact, look_crossed, look_overlapped }
import ./points { Position }

pub type Kind =
  | crossing  // Some two of the segments or passes cross here.
  | touch     // Some two touch here, and no two cross.

pub spec fn all_hold(position: Position, strands: [Strand]) -> Bool {
  every strand in strands { strand.span.holds(position.value()) }
}

// Takes strands that all hold the position. Returns none if no two of them share just that point,
// which is when there's only one, or when every two overlap.
pub fn kind_at(position: Position, strands: [Strand]) -> Kind? {
  claim if all_hold(position, strands) {
    (result == some(Kind.crossing)) == any a in strands {
      any b in strands { contact(a.span, b.span) is some(:crossing(_)) }
    }
  }

  claim if strands.size < 2 { result is none }
  claim if all_hold(position, strands) and strands.size >= 2 {
    (result is none) == every a in strands {
      every b in strands { contact(a.span, b.span) is some(:overlap(_, _)) }
    }
  }

  proof if all_hold(position, strands) { pairs_are_as_they_look(position, strands) }

  if is_crossing(position, strands) { return :crossing }
  if strands.size < 2 or is_one_bundle(position, strands) { none } else { :touch }
}

// Whether two of the strands pass through the position in different directions.
fn is_crossing(position: Position, strands: [Strand]) -> Bool {
  claim if all_hold(position, strands) {
    result == any a in strands {
      any b in strands { look_crossed(a.span, b.span, position) }
    }
  }

  first = strands.first_where(strand => not strand.span.has_end_at(position)) else return false

  proof all_parallel(first.span, strands)
  strands.any(
    strand => not strand.span.has_end_at(position) and first.span.turn_to(strand.span) != 0
  )
}

// Whether the strands all run along one line, and all continue on the same side of the position.
fn is_one_bundle(position: Position, strands: [Strand]) -> Bool {
  require strands.size > 0

  claim if all_hold(position, strands) {
    result == every a in strands {
      every b in strands { look_overlapped(a.span, b.span, position) }
    }
  }

  proof all_parallel(strands[0].span, strands)

  starts_and_ends = strands.any(strand => position.is_at(strand.span.start))
    and strands.any(strand => position.is_at(strand.span.end))
  not starts_and_ends and strands.all(strand => strands[0].span.turn_to(strand.span) == 0)
}

// There's a meeting exactly when two different strands cross or touch.
pub proof fn takes_two_strands(position: Position, strands: [Strand]) {
  require all_hold(position, strands), strands.all_distinct(strand => strand.index)
  require strands.size <= Size.max_items()  // `kind_at` is code, which takes no longer list.

  claim (kind_at(position, strands) is not none) == any a in strands {
    any b in strands {
      a.index != b.index and contact(a.span, b.span) is some(:crossing(_) | :touch(_))
    }
  }

  prove every a in strands {
    every b in strands { contact(a.span, b.span) is not none }
  } by {
    geometry.contact_seen_at(a.span, b.span, position)
  }

  // A strand that doesn't overlap itself has no length, so it touches all the others.
  pairs_are_as_they_look(position, strands)
  if strands.size >= 2 {
    prove every a in strands {
      look_overlapped(a.span, a.span, position)
        or not (look_overlapped(a.span, strands[0].span, position)
          or look_overlapped(a.span, strands[1].span, position))
    }
  }
}

proof fn pairs_are_as_they_look(position: Position, strands: [Strand]) {
  require all_hold(position, strands)

  claim every a in strands {
    every b in strands {
      (contact(a.span, b.span) is some(:crossing(_))) == look_crossed(a.span, b.span, position)
        and (contact(a.span, b.span) is some(:overlap(_, _)))
          == look_overlapped(a.span, b.span, position)
    }
  } by {
    geometry.contact_seen_at(a.span, b.span, position)
  }
}

// Strands that are parallel to a span of some length are parallel to each other.
proof fn all_parallel(base: Span, strands: [Strand]) {
  claim every a in strands {
    every b in strands {
      if base.start != base.end and base.turn_to(a.span) == 0 and base.turn_to(b.span) == 0 {
        a.span.turn_to(b.span) == 0
      }
    }
  }
}
