// How two segments meet.

must not panic

part geometry_proofs, geometry_order

import ./fraction { sign_of }
import ./points { ExactPoint, Point, Position, Rational }

// A segment without its label. It starts at the end that the sweep reaches first.
// For a user's build: the `where` spells out `start <= end`, since a point's `<=` is code.
pub data Span { start: Point, end: Point }
  where start.x < end.x or (start.x == end.x and start.y <= end.y)

// A span, and where its segment is in the caller's list.
pub data Strand { span: Span, index: Size }

pub type Contact =
  | crossing(ExactPoint)   // They share one point, which is an end of neither.
  | touch(Point)           // They share one point, which is an end of one or both.
  | overlap(Point, Point)  // They share everything from the first point to the second.

pub Contact is Shown {
  fn text(self) -> Text {
    match self {
      :crossing(point) => "crossing at {point}"
      :touch(point) => "touch at {point}"
      :overlap(first, last) => "overlap from {first} to {last}"
    }
  }
}

internal spec fn Contact.holds(self, p: Rational) -> Bool {
  match self {
    :crossing(point) => p.scale > 0 and p.is_exact(point)
    :touch(point) => p.scale > 0 and p.is_point(point)
    :overlap(first, last) => first < last and Span { start: first, end: last }.holds(p)
  }
}

pub spec fn includes(found: Contact?, p: Rational) -> Bool {
  found is some(shared) and shared.holds(p)
}

pub fn span_between(a: Point, b: Point) -> Span {
  claim (result.start == a and result.end == b) or (result.start == b and result.end == a)

  Span { start: min(a, b), end: max(a, b) }
}

pub fn Span.dx(self) -> Int { @end.x - @start.x }
pub fn Span.dy(self) -> Int { @end.y - @start.y }

// How far p is above the span's line, times a number that's positive unless the span has no length.
pub spec fn Span.offset(self, p: Rational) -> Int {
  (@end.x - @start.x) * (p.y - @start.y * p.scale)
    - (@end.y - @start.y) * (p.x - @start.x * p.scale)
}

// What it means for a point to be on a segment: it's on the segment's line, and inside its box.
pub spec fn Span.holds(self, p: Rational) -> Bool {
  p.scale > 0
    and @offset(p) == 0
    and @start.x * p.scale <= p.x <= @end.x * p.scale
    and (@start.y * p.scale <= p.y <= @end.y * p.scale
      or @end.y * p.scale <= p.y <= @start.y * p.scale)
}

pub fn Span.has_end_at(self, position: Position) -> Bool {
  position.is_at(@start) or position.is_at(@end)
}

// Returns a positive number if `point` is above the span's line, a negative one if it's below, and
// 0 if it's on the line or the span has no length. The left of a vertical line counts as above it.
fn Span.side(self, point: Point) -> Int {
  @dx() * (point.y - @start.y) - @dy() * (point.x - @start.x)
}

// Like `side`, for a position that may be between the grid's points.
pub fn Span.side_of(self, position: Position) -> i128 {
  claim result == @offset(position.value()) and result == @clearance(position)

  i128(@side(position.floor)) * position.scale
    + (i128(@dx()) * position.y_rest - i128(@dy()) * position.x_rest)
}

// Returns a positive number if `other` is steeper, a negative one if it's less steep, and 0 if the
// two are parallel or one has no length. A vertical span is the steepest of all.
pub fn Span.turn_to(self, other: Span) -> Int { @dx() * other.dy() - @dy() * other.dx() }

// Whether the other's ends are strictly on opposite sides of this span's line.
fn Span.separates(self, other: Span) -> Bool {
  @side(other.start).sign() * @side(other.end).sign() < 0
}

pub fn crosses(a: Span, b: Span) -> Bool { a.separates(b) and b.separates(a) }

pub fn crossing_of(a: Span, b: Span) -> Position {
  require crosses(a, b)

  claim a.holds(result.value()) and b.holds(result.value())

  // The crossing is `part / scale` of the way along a.
  part = b.side(a.start).abs()
  scale = a.turn_to(b).abs()
  (x, x_rest) = interpolate(a.start.x, a.end.x, part, scale)
  (y, y_rest) = interpolate(a.start.y, a.end.y, part, scale)
  position = Position { floor: Point { x, y }, x_rest, y_rest, scale }

  proof lines_meet_on_both(a, b)
  prove position.value() == where_lines_meet(a, b)
  position
}

// Returns the number that's `part / scale` of the way from `first` to `last`, as its floor and the
// rest in units of `1 / scale`.
fn interpolate(
  first: points.Coordinate,
  last: points.Coordinate,
  part: Int,
  scale: Int,
) -> (points.Coordinate, Int) {
  require 0 < part < scale

  claim result.0 * scale + result.1 == first * scale + (last - first) * part
  claim 0 <= result.1 < scale

  offset = i128(last - first) * part
  whole = offset.floor_div(scale)
  (first + Int(whole), Int(offset - whole * scale))
}

// Returns what two spans share, or none if they're apart.
pub fn contact(a: Span, b: Span) -> Contact? {
  claim if result is some(:touch(point)) { [a.start, a.end, b.start, b.end].has(point) }
  claim if result is some(:overlap(first, last)) { first < last }

  (a_start, a_end) = (b.side(a.start).sign(), b.side(a.end).sign())
  (b_start, b_end) = (a.side(b.start).sign(), a.side(b.end).sign())

  if a_start == 0 and a_end == 0 and b_start == 0 and b_end == 0 { return collinear_contact(a, b) }
  if a_start * a_end > 0 or b_start * b_end > 0 { return none }
  if a_start == 0 { return :touch(a.start) }
  if a_end == 0 { return :touch(a.end) }
  if b_start == 0 { return :touch(b.start) }
  if b_end == 0 { return :touch(b.end) }
  :crossing(crossing_of(a, b).exact())
}

fn collinear_contact(a: Span, b: Span) -> Contact? {
  (first, last) = (max(a.start, b.start), min(a.end, b.end))
  if first < last { :overlap(first, last) } else if first == last { :touch(first) } else { none }
}

// A contact has every point that's on both spans, and no other.
pub proof fn contact_is_what_is_shared(a: Span, b: Span, p: Rational) {
  claim (a.holds(p) and b.holds(p)) == (contact(a, b) is some(shared) and shared.holds(p))

  if are_collinear(a, b) {
    collinear_spans_share(a, b, p)
  } else if straddle(a, b) {
    straddling_spans_share(a, b, p)
    straddling_contact(a, b, p)
  } else if a.holds(p) and b.holds(p) {
    // This can't happen, since each span would reach the other's line.
    reaches_line(a, b, p)
    reaches_line(b, a, p)
  }
}

// Spans that cross share no end of either.
pub proof fn crossing_is_at_no_end(a: Span, b: Span, p: Rational) {
  require a.holds(p), b.holds(p), contact(a, b) is some(:crossing(_))

  claim not (p.is_point(a.start) or p.is_point(a.end) or p.is_point(b.start) or p.is_point(b.end))

  offset_of_ends(a, b, p)
  offset_of_ends(b, a, p)
}

pub spec fn look_crossed(a: Span, b: Span, position: Position) -> Bool {
  a.turn_to(b) != 0 and not a.has_end_at(position) and not b.has_end_at(position)
}

pub spec fn look_overlapped(a: Span, b: Span, position: Position) -> Bool {
  starts = position.is_at(a.start) or position.is_at(b.start)
  ends = position.is_at(a.end) or position.is_at(b.end)
  a.turn_to(b) == 0 and not (starts and ends)
}

// How two spans meet can be told at any one position that's on both.
pub proof fn contact_seen_at(a: Span, b: Span, position: Position) {
  require a.holds(position.value()), b.holds(position.value())

  claim (contact(a, b) is some(:crossing(_))) == look_crossed(a, b, position)
  claim (contact(a, b) is some(:overlap(_, _))) == look_overlapped(a, b, position)
  claim contact(a, b) is not none

  spec p = position.value()
  contact_is_what_is_shared(a, b, p)
  if contact(a, b) is some(:crossing(_)) { crossing_is_at_no_end(a, b, p) }
}
