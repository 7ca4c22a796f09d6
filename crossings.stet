// Finds every place where labeled line segments meet, with exact coordinates.

pub module

import ./core/fraction
import ./core/geometry { Span }
import ./core/meetings
import ./core/pairs
import ./core/points
import ./core/stretches
import ./core/sweep { Stop, Sweep }

// No coordinate may be above this, or below its negative.
pub const max_coordinate = points.max_coordinate

pub type Coordinate = points.Coordinate
pub type Point = points.Point
pub type Fraction = fraction.Fraction
pub type ExactPoint = points.ExactPoint
pub type Contact = geometry.Contact
pub type Kind = meetings.Kind

// A segment includes both of its ends. They may be in either order, or be the same point.
pub data Segment<Label> { label: Label, start: Point, end: Point }

// A coordinate is beyond `max_coordinate`.
pub data OutOfRange { coordinate: Int }

pub OutOfRange is Shown {
  fn text(self) -> LogLine {
    "the coordinate {@coordinate} isn't between -{max_coordinate} and {max_coordinate}"
  }
}

// Makes a segment from two `(x, y)` pairs, which may come from outside the program.
pub fn Segment.new(take label: Label, start: (Int, Int), end: (Int, Int)) -> Segment<Label>
    fails OutOfRange {
  claim succeeds == [start.0, start.1, end.0, end.1].all(n => -1_000_000_000 <= n <= 1_000_000_000)
  claim if succeeds { (result.start.x, result.start.y) == start }
  claim if succeeds { (result.end.x, result.end.y) == end }

  Segment { label, start: checked_point(start), end: checked_point(end) }
}

fn checked_point(pair: (Int, Int)) -> Point {
  x = Coordinate.of(pair.0) else fail OutOfRange { coordinate: pair.0 }
  y = Coordinate.of(pair.1) else fail OutOfRange { coordinate: pair.1 }
  Point { x, y }
}

// Returns what two segments share, or none if they're apart.
pub fn Segment.contact(self, other: Segment<Label>) -> Contact? {
  geometry.contact(@span(), other.span())
}

fn Segment.span(self) -> Span { geometry.span_between(@start, @end) }

// A segment at a meeting. `index` is its position in the input, which its label is borrowed from.
pub data Participant<Label> { index: Size, label: read Label, ends_here: Bool }

// A point that some two segments share, and that's all they share. `segments` has every segment
// that holds the point, in the order of the input.
pub data Meeting<Label> { point: ExactPoint, kind: Kind, segments: List<Participant<Label>> }

// A segment in a stretch or a pair. `index` is its position in the input, which its label is
// borrowed from.
pub data Member<Label> { index: Size, label: read Label }

// A part of a line that two or more segments share, for as long as it's the same ones. `start` is
// before `end`, and `segments` is in the order of the input.
pub data Stretch<Label> { start: Point, end: Point, segments: List<Member<Label>> }

pub data Report<Label> {
  meetings: List<Meeting<Label>>,   // Ordered by x, and then by y.
  stretches: List<Stretch<Label>>,  // Ordered by their starts, and then by their ends.
}

// Finds every point where the segments meet, and every stretch that they share.
pub fn find<Label>(segments: [Segment<Label>]) -> Report<Label> {
  var found = List<Meeting<Label>>(), collector = stretches.Collector.new(segments.size)
  var line = Sweep.new(segments.map(segment => segment.span()))
  while line.next_stop() is some(stop) {
    invariant line.is_valid()
    decreases points.final_rank() - line.passed()

    if meeting_at(stop, segments) is some(meeting) { found.push(meeting) }
    collector.visit(stop)
  }

  shared = collector.finish().map(stretch => Stretch {
    start: stretch.start,
    end: stretch.end,
    segments: stretch.indexes.map(index => member_at(index, segments)),
  })

  Report { meetings: found, stretches: shared }
}

// Two segments that meet. `first` is the one that's earlier in the input.
pub data Pair<Label> { first: Member<Label>, second: Member<Label>, contact: Contact }

// Finds each pair of segments that meet, ordered by their first index and then by their second.
// A thousand segments through one point make half a million pairs, where `find` has one meeting.
pub fn find_pairs<Label>(segments: [Segment<Label>]) -> List<Pair<Label>> {
  pairs.meeting_pairs(segments.map(segment => segment.span())).map(((a, b)) => Pair {
    first: member_at(a, segments),
    second: member_at(b, segments),
    contact: segments[a].contact(segments[b])
      else panic("segments at the same stop share its point"),
  })
}

fn member_at<Label>(index: Size, segments: [Segment<Label>]) -> Member<Label> {
  Member { index, label: segments[index].label }
}

fn meeting_at<Label>(stop: Stop, segments: [Segment<Label>]) -> Meeting<Label>? {
  from segments

  var strands = stop.arriving + stop.starting
  kind = try meetings.kind_at(stop.position, strands)
  strands.sort_by_int(strand => strand.index)
  participants = strands.map(strand => Participant {
    index: strand.index,
    label: segments[strand.index].label,
    ends_here: strand.span.has_end_at(stop.position),
  })

  Meeting { point: stop.position.exact(), kind, segments: participants }
}
