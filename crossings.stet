// Finds every place where labeled line segments or paths meet, with exact coordinates.
//
// This file has what the calls share. Each call is with its claims and its types, in one of these:
// - crossings_segments.stet: `Segment.new` and `Segment.contact`
// - crossings_report.stet: `find`
// - crossings_pairs.stet: `find_pairs` and `find_pairs_without_joints`
// - crossings_paths.stet: `Path.open`, `Path.closed` and `find_paths`

// For a user's build: this module doesn't say `must not panic` (see AGENTS.md).

pub module

part crossings_segments, crossings_report, crossings_pairs, crossings_paths, crossings_proofs

import ./core/chains { Chain }
import ./core/fraction
import ./core/geometry { Span, Strand }
import ./core/legs { Legs }
import ./core/meetings
import ./core/pairs
import ./core/passes { Junction }
import ./core/path_survey
import ./core/points { Position, Rational, as_rational }
import ./core/restated
import ./core/stretches
import ./core/survey { Survey }
import ./core/sweep { Stop }

// No coordinate may be above this, or below its negative.
pub const max_coordinate = points.max_coordinate

pub type Coordinate = points.Coordinate
pub type Point = points.Point
pub type Fraction = fraction.Fraction
pub type ExactPoint = points.ExactPoint
pub type Contact = geometry.Contact
pub type Kind = meetings.Kind

// A coordinate is beyond `max_coordinate`.
pub data OutOfRange { coordinate: Int }

pub OutOfRange is Shown {
  fn text(self) -> LogLine {
    "the coordinate {@coordinate} isn't between -{max_coordinate} and {max_coordinate}"
  }
}

fn checked_point(pair: (Int, Int)) -> Point {
  x = Coordinate.of(pair.0) else fail OutOfRange { coordinate: pair.0 }
  y = Coordinate.of(pair.1) else fail OutOfRange { coordinate: pair.1 }
  Point { x, y }
}

// A segment or a path in a stretch, or a segment in a pair. `index` is its position in the input,
// which its label is borrowed from.
pub data Member<Label> { index: Size, label: read Label }

spec fn Member.is_of(self, segments: [Segment<Label>]) -> Bool {
  @index < segments.size and identical(@label, segments[@index].label)
}

// For a user's build: this does an index's bounds check, so the generic code that then uses the
// index needs no guard (see AGENTS.md).
fn guarded_index(index: Size, count: Size) -> Size {
  proved require index < count

  if index < count { index } else { never }
}
