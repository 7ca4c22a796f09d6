// What kind of meeting, if any, happens at a stop.

import ./points { Position }
import ./sweep { Strand }

pub type Kind =
  | crossing  // Some two of the segments cross here.
  | touch     // Some two touch here, and no two cross.

// Takes strands that all hold the position. Returns none if no two of them share just that point,
// which is when there's only one, or when every two overlap.
pub fn kind_at(position: Position, strands: [Strand]) -> Kind? {
  if strands.size < 2 { return none }

  if strands.first_where(strand => not strand.span.has_end_at(position)) is some(first) {
    is_crossed = strands.any(strand => {
      not strand.span.has_end_at(position) and first.span.turn_to(strand.span) != 0
    })

    if is_crossed { return :crossing }
  }

  is_joint = strands.any(strand => position.is_at(strand.span.start))
    and strands.any(strand => position.is_at(strand.span.end))
  is_angle = strands.any(strand => strands[0].span.turn_to(strand.span) != 0)
  if is_joint or is_angle { :touch } else { none }
}
