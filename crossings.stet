// Finds every place where labeled line segments or paths meet, with exact coordinates.

// For a user's build: this module doesn't say `must not panic` (see AGENTS.md).

pub module

part crossings_paths, crossings_proofs

import ./core/chains { Chain }
import ./core/fraction
import ./core/geometry { Span, Strand }
import ./core/legs { Legs }
import ./core/meetings
import ./core/pairs
import ./core/passes { Junction }
import ./core/path_survey
import ./core/points { Position, Rational }
import ./core/restated
import ./core/stretches
import ./core/survey { Survey }
import ./core/sweep { Stop }

// No coordinate may be above this, or below its negative.
pub const max_coordinate = points.max_coordinate

pub type Coordinate = points.Coordinate
pub type Point = points.Point
pub type Fraction = fraction.Fraction
pub type ExactPoint = points.ExactPoint
pub type Contact = geometry.Contact
pub type Kind = meetings.Kind

// A segment includes both of its ends. They may be in either order, or be the same point.
pub data Segment<Label> { label: Label, start: Point, end: Point }

// A coordinate is beyond `max_coordinate`.
pub data OutOfRange { coordinate: Int }

pub OutOfRange is Shown {
  fn text(self) -> LogLine {
    "the coordinate {@coordinate} isn't between -{max_coordinate} and {max_coordinate}"
  }
}

// Makes a segment from two `(x, y)` pairs, which may come from outside the program.
pub fn Segment.new(take label: Label, start: (Int, Int), end: (Int, Int)) -> Segment<Label>
    fails OutOfRange {
  claim succeeds == [start.0, start.1, end.0, end.1].all(n => -1_000_000_000 <= n <= 1_000_000_000)
  claim if succeeds { (result.start.x, result.start.y) == start }
  claim if succeeds { (result.end.x, result.end.y) == end }
  claim if succeeds { identical(result.label, old label) }

  Segment { label, start: checked_point(start), end: checked_point(end) }
}

fn checked_point(pair: (Int, Int)) -> Point {
  x = Coordinate.of(pair.0) else fail OutOfRange { coordinate: pair.0 }
  y = Coordinate.of(pair.1) else fail OutOfRange { coordinate: pair.1 }
  Point { x, y }
}

// What it means for a point to be on a segment: it's on the segment's line, and inside its box.
spec fn Segment.holds(self, p: Rational) -> Bool {
  opaque
  (a, b) = (@start, @end)
  p.scale > 0
    and (b.x - a.x) * (p.y - a.y * p.scale) == (b.y - a.y) * (p.x - a.x * p.scale)
    and min(a.x, b.x) * p.scale <= p.x <= max(a.x, b.x) * p.scale
    and min(a.y, b.y) * p.scale <= p.y <= max(a.y, b.y) * p.scale
}

spec fn Segment.holds_point(self, point: Point) -> Bool {
  @holds(Rational { x: point.x, y: point.y, scale: 1 })
}

spec fn Segment.ends_at(self, p: Rational) -> Bool { p.is_point(@start) or p.is_point(@end) }

// Returns what two segments share, or none if they're apart.
pub fn Segment.contact(self, other: Segment<Label>) -> Contact? {
  // It has every point that's on both segments, and no other.
  claim every p: Rational {
    (@holds(p) and other.holds(p)) == geometry.includes(result, p)
  } by {
    span_holds_the_same(self, p)
    span_holds_the_same(other, p)  // Which end comes first doesn't matter to either.
    geometry.contact_is_what_is_shared(@span(), other.span(), p)
  }

  // A crossing is at no end, a touch is at one, and an overlap has some length.
  claim every p: Rational {
    if result is some(:crossing(_)) and @holds(p) and other.holds(p) {
      not @ends_at(p) and not other.ends_at(p)
    }
  } by {
    geometry.crossing_is_at_no_end(@span(), other.span(), p)
  }

  claim if result is some(:touch(point)) { [@start, @end, other.start, other.end].has(point) }
  claim if result is some(:overlap(first, last)) { first < last }

  geometry.contact(@span(), other.span())
}

fn Segment.span(self) -> Span { geometry.span_between(@start, @end) }

// A segment at a meeting. `index` is its position in the input, which its label is borrowed from.
pub data Participant<Label> { index: Size, label: read Label, ends_here: Bool }

// A point that some two segments share, and that's all they share. `segments` has every segment
// that holds the point, in the order of the input.
pub data Meeting<Label> { point: ExactPoint, kind: Kind, segments: List<Participant<Label>> }

spec fn Meeting.names(self, index: Int) -> Bool {
  any it in @segments { it.index == index }
}

spec fn Meeting.is_right(self, segments: [Segment<Label>]) -> Bool {
  opaque
  p = points.value_of(@point)
  has_meeting(segments, p)
    and (@kind == :crossing) == has_crossing(segments, p)
    and (every index, segment in segments { @names(index) == segment.holds(p) })
    and @segments.strictly_sorted((a, b) => a.index < b.index)
    and every it in @segments {
      it.index < segments.size
        and identical(it.label, segments[it.index].label)
        and it.ends_here == segments[it.index].ends_at(p)
    }
}

// Whether some two of the segments share this point and no other.
spec fn has_meeting<Label>(segments: [Segment<Label>], p: Rational) -> Bool {
  any i, a in segments {
    any j, b in segments {
      i != j and a.holds(p) and b.holds(p) and cross_or_touch(a, b)
    }
  }
}

spec fn has_crossing<Label>(segments: [Segment<Label>], p: Rational) -> Bool {
  any a in segments {
    any b in segments {
      a.holds(p) and b.holds(p) and a.contact(b) is some(:crossing(_))
    }
  }
}

spec fn cross_or_touch<Label>(a: Segment<Label>, b: Segment<Label>) -> Bool {
  a.contact(b) is some(:crossing(_) | :touch(_))
}

// A segment or a path in a stretch, or a segment in a pair. `index` is its position in the input,
// which its label is borrowed from.
pub data Member<Label> { index: Size, label: read Label }

// A part of a line that two or more segments share, for as long as it's the same ones. `start` is
// before `end`, and `segments` is in the order of the input.
pub data Stretch<Label> { start: Point, end: Point, segments: List<Member<Label>> }

spec fn Stretch.names(self, index: Int) -> Bool {
  any it in @segments { it.index == index }
}

// It names the segments that hold both of its ends, and no other overlaps any part of it.
spec fn Stretch.is_right(self, segments: [Segment<Label>]) -> Bool {
  opaque
  @start < @end
    and @segments.size >= 2
    and @segments.strictly_sorted((a, b) => a.index < b.index)
    and (every it in @segments { it.is_of(segments) })
    and every index, segment in segments {
      @names(index) == (segment.holds_point(@start) and segment.holds_point(@end))
        and @names(index) == geometry.overlap(segment.span(), Span { start: @start, end: @end })
    }
}

// Stretches are in order. Two that name the same segment share at most an end, and then something
// joins or leaves there.
spec fn Stretch.leads(self, later: Stretch<Label>) -> Bool {
  opaque
  (@start, @end) < (later.start, later.end)
    and if any it in @segments { later.names(it.index) } {
      @end < later.start
        or (@end == later.start
          and any it in @segments + later.segments { @names(it.index) != later.names(it.index) })
    }
}

// Whether stretches that name two segments leave no gap from one point to another.
spec fn run_between<Label>(
  all: [Stretch<Label>],
  i: Int,
  j: Int,
  first: Point,
  last: Point,
) -> Bool {
  opaque
  every point: Point {
    if first <= point < last {
      any it in all { it.names(i) and it.names(j) and it.start <= point < it.end }
    }
  }
}

pub data Report<Label> {
  meetings: List<Meeting<Label>>,   // Ordered by x, and then by y.
  stretches: List<Stretch<Label>>,  // Ordered by their starts, and then by their ends.
}

// Finds every point where the segments meet, and every stretch that they share.
pub fn find<Label>(segments: [Segment<Label>]) -> Report<Label> {
  claim never panics
  claim terminates

  // No meeting is made up, and each is of the right kind and names just the segments through it.
  claim every meeting in result.meetings { meeting.is_right(segments) }

  // Any two segments that cross or touch are named together at a meeting.
  claim every i, a in segments {
    every j, b in segments {
      if i != j and cross_or_touch(a, b) {
        any meeting in result.meetings { meeting.names(i) and meeting.names(j) }
      }
    }
  }

  // The meetings are in order, so no point comes twice.
  claim every j, later in result.meetings {
    every i in 0..j { points.is_before(result.meetings[i].point, later.point) }
  }

  // No stretch is made up, repeated or split for no reason.
  claim every stretch in result.stretches { stretch.is_right(segments) }
  claim every j, later in result.stretches {
    every i in 0..j { result.stretches[i].leads(later) }
  }

  // Where two segments overlap, stretches that name both run all the way from one end to the other.
  claim every i, a in segments {
    every j, b in segments {
      if i != j and a.contact(b) is some(:overlap(first, last)) {
        run_between(result.stretches, i, j, first, last)
      }
    }
  }

  spans = segments.map(segment => segment.span())
  var found = List<Meeting<Label>>(), walk = Survey.new(spans)
  spec var positions: List<Position> = []
  loop {
    invariant walk.spans() == spans
    invariant are_meetings_up_to(found, positions, segments, walk.passed())
    decreases points.final_rank() - walk.passed()

    spec passed = walk.passed()
    stop = walk.next_stop() else break
    if meeting_at(stop, segments, proof_only(spans)) is some(meeting) {
      proof add_meeting(found, positions, segments, spans, passed, stop.position, meeting)
      spec positions = positions + [stop.position]
      found.push(meeting)
    } else {
      proof pass_without_meeting(found, positions, segments, spans, passed, stop.position)
    }
  }

  proof meetings_are_complete(found, positions, segments, spans, walk.passed())

  // The sweep is over, which is when `finish` claims that the stretches are right.
  prove walk.passed() < points.final_rank()
  prove sweep.is_quiet(walk.spans(), walk.passed(), points.final_rank())
  shared = walk.finish()
  proof indexes_are_in_range(shared, spans)
  labeled = shared.map(stretch => stretch_of(stretch, segments))
  proof labels_change_nothing(labeled, shared, segments, spans)
  Report { meetings: found, stretches: labeled }
}

// However the segments are ordered or labeled, and whichever way round their ends are, a meeting at
// one point is of one kind.
pub proof fn shuffling_keeps_kinds<Label>(
  segments: [Segment<Label>],
  shuffled: [Segment<Label>],
  a: Meeting<Label>,
  b: Meeting<Label>,
) {
  require every it in segments {
    any other in shuffled { it.has_ends_of(other) }
  }

  require every it in shuffled {
    any other in segments { it.has_ends_of(other) }
  }

  require a.is_right(segments), b.is_right(shuffled), a.point == b.point

  claim a.kind == b.kind

  crossing_is_kept(segments, shuffled, points.value_of(a.point))
  crossing_is_kept(shuffled, segments, points.value_of(a.point))
}

spec fn Segment.has_ends_of(self, other: Segment<Label>) -> Bool {
  (@start, @end) == (other.start, other.end) or (@start, @end) == (other.end, other.start)
}

// Two segments that meet. `first` is the one that's earlier in the input.
pub data Pair<Label> { first: Member<Label>, second: Member<Label>, contact: Contact }

// Finds each pair of segments that meet, ordered by their first index and then by their second.
// A thousand segments through one point make half a million pairs, where `find` has one meeting.
pub fn find_pairs<Label>(segments: [Segment<Label>]) -> List<Pair<Label>> {
  claim never panics
  claim terminates

  // No pair is made up, and each has its own segments' labels and contact.
  claim every pair in result {
    pair.first.is_of(segments)
      and pair.second.is_of(segments)
      and pair.first.index < pair.second.index
      and segments[pair.first.index].contact(segments[pair.second.index]) == pair.contact
  }

  // No pair is missed.
  claim every j in 0..segments.size {
    every i in 0..j {
      if segments[i].contact(segments[j]) is not none {
        any pair in result { pair.indexes() == (i, j) }
      }
    }
  }

  // They're in order, so none comes twice.
  claim result.sorted((a, b) => a.indexes() < b.indexes())
    and result.all_distinct(pair => pair.indexes())

  list_pairs(segments, with_joints: true)
}

// Like `find_pairs`, but leaves out the joints. Two segments make a joint if they share exactly one
// point, and it's an end of both. The joints that are left out cost neither time nor memory.
pub fn find_pairs_without_joints<Label>(segments: [Segment<Label>]) -> List<Pair<Label>> {
  claim never panics
  claim terminates

  // No pair is made up, and each has its own segments' labels and contact.
  claim every pair in result { pair.is_of(segments) }

  // No joint is listed.
  claim every pair in result {
    not make_joint(segments[pair.first.index], segments[pair.second.index])
  }

  // No other pair is missed.
  claim every j in 0..segments.size {
    every i in 0..j {
      if segments[i].contact(segments[j]) is not none and not make_joint(segments[i], segments[j]) {
        any pair in result { pair.indexes() == (i, j) }
      }
    }
  }

  // They're in order, so none comes twice.
  claim result.sorted((a, b) => a.indexes() < b.indexes())
    and result.all_distinct(pair => pair.indexes())

  list_pairs(segments, with_joints: false)
}

spec fn make_joint<Label>(a: Segment<Label>, b: Segment<Label>) -> Bool {
  a.contact(b) is some(:touch(point))
    and (point == a.start or point == a.end)
    and (point == b.start or point == b.end)
}

// A joint hides nothing: its two segments share one end and no other point, and any two that do so
// make a joint.
pub proof fn joint_is_one_shared_end<Label>(a: Segment<Label>, b: Segment<Label>) {
  claim make_joint(a, b) == (share_only(a, b, a.start) or share_only(a, b, a.end))

  spec (start, end) = (as_rational(a.start), as_rational(a.end))
  prove a.holds(start) and a.holds(end)

  if a.contact(b) is some(:overlap(first, last)) {
    prove geometry.includes(a.contact(b), as_rational(first))
      and geometry.includes(a.contact(b), as_rational(last))
  }
}

spec fn as_rational(point: Point) -> Rational { Rational { x: point.x, y: point.y, scale: 1 } }

// Whether an end of `a` is also an end of `b`, and is all that they share.
spec fn share_only<Label>(a: Segment<Label>, b: Segment<Label>, end: Point) -> Bool {
  (end == b.start or end == b.end) and every p: Rational {
    if a.holds(p) and b.holds(p) { p.is_point(end) }
  }
}

spec fn Pair.is_of(self, segments: [Segment<Label>]) -> Bool {
  @first.is_of(segments)
    and @second.is_of(segments)
    and @first.index < @second.index
    and segments[@first.index].contact(segments[@second.index]) == @contact
}

fn list_pairs<Label>(segments: [Segment<Label>], with_joints: Bool) -> List<Pair<Label>> {
  claim every pair in result {
    pair.is_of(segments)
      and (with_joints or not make_joint(segments[pair.first.index], segments[pair.second.index]))
  }

  claim every j in 0..segments.size {
    every i in 0..j {
      if segments[i].contact(segments[j]) is not none
          and (with_joints or not make_joint(segments[i], segments[j])) {
        any pair in result { pair.indexes() == (i, j) }
      }
    }
  }

  claim every j in 0..result.size {
    every i in 0..j { result[i].indexes() < result[j].indexes() }
  }

  prove every a in segments {
    every b in segments {
      pairs.is_wanted(a.span(), b.span(), with_joints)
        == (a.contact(b) is not none and (with_joints or not make_joint(a, b)))
    }
  }

  spans = segments.map(segment => segment.span())
  found = pairs.meeting_pairs(spans, with_joints)
  found.map(((a, b)) => Pair {
    first: member_at(a, segments),
    second: member_at(b, segments),
    contact: guarded_contact(segments[a].span(), segments[b].span()),
  })
}

spec fn Pair.indexes(self) -> (Int, Int) { (@first.index, @second.index) }

spec fn Member.is_of(self, segments: [Segment<Label>]) -> Bool {
  @index < segments.size and identical(@label, segments[@index].label)
}

// For a user's build: this holds a guard that the generic code mustn't (see AGENTS.md).
fn guarded_contact(a: Span, b: Span) -> Contact {
  proved require restated.contact_starts_between(a, b, -1, points.final_rank())

  geometry.contact(a, b) else never
}

// For a user's build: this does an index's bounds check, so the generic code that then uses the
// index needs no guard (see AGENTS.md).
fn guarded_index(index: Size, count: Size) -> Size {
  proved require index < count

  if index < count { index } else { never }
}

fn segment_label<Label>(index: Size, segments: [Segment<Label>]) -> read Label {
  proved require index < segments.size

  segments[guarded_index(index, segments.size)].label
}

fn member_at<Label>(index: Size, segments: [Segment<Label>]) -> Member<Label> {
  proved require index < segments.size

  Member { index, label: segment_label(index, segments) }
}

fn meeting_at<Label>(
  stop: Stop,
  segments: [Segment<Label>],
  spans: ProofOnly<List<Span>>,
) -> Meeting<Label>? {
  from segments

  proved require are_spans_of(spans, segments), stop.is_right(spans)
  claim (result is not none) == has_meeting(segments, points.value_of(stop.position.exact()))
  claim if result is some(meeting) {
    meeting.point == stop.position.exact() and meeting.is_right(segments)
  }

  var strands = stop.arriving + stop.starting
  proof all_are_at_stop(stop, spans)
  proof kind_is_right(strands, stop.position, segments, spans)
  kind = try meetings.kind_at(stop.position, strands)

  spec unsorted = strands
  strands.sort_by_int(strand => strand.index)
  proof names_are_right(strands, unsorted, stop.position, segments, spans)
  participants = strands.map(strand => Participant {
    index: strand.index,
    label: segment_label(strand.index, segments),
    ends_here: strand.span.has_end_at(stop.position),
  })

  Meeting { point: stop.position.exact(), kind, segments: participants }
}

fn stretch_of<Label>(shared: stretches.Shared, segments: [Segment<Label>]) -> Stretch<Label> {
  from segments

  proved require every index in shared.indexes { index < segments.size }
  claim is_labeled(result, shared, segments)

  members = shared.indexes.map(index => member_at(index, segments))
  Stretch { start: shared.start, end: shared.end, segments: members }
}
