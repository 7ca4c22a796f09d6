// Segments, and what two of them share.

part of crossings

// A segment includes both of its ends. They may be in either order, or be the same point.
pub data Segment<Label> { label: Label, start: Point, end: Point }

// Makes a segment from two `(x, y)` pairs, which may come from outside the program.
pub fn Segment.new(take label: Label, start: (Int, Int), end: (Int, Int)) -> Segment<Label>
    fails OutOfRange {
  claim succeeds == [start.0, start.1, end.0, end.1].all(n => -1_000_000_000 <= n <= 1_000_000_000)
  claim if succeeds { (result.start.x, result.start.y) == start }
  claim if succeeds { (result.end.x, result.end.y) == end }
  claim if succeeds { identical(result.label, old label) }

  Segment { label, start: checked_point(start), end: checked_point(end) }
}

// Returns what two segments share, or none if they're apart.
pub fn Segment.contact(self, other: Segment<Label>) -> Contact? {
  // It has every point that's on both segments, and no other.
  claim every p: Rational {
    (@holds(p) and other.holds(p)) == geometry.includes(result, p)
  } by {
    span_holds_the_same(self, p)
    span_holds_the_same(other, p)  // Which end comes first doesn't matter to either.
    geometry.contact_is_what_is_shared(@span(), other.span(), p)
  }

  // A crossing is at no end, a touch is at one, and an overlap has some length.
  claim every p: Rational {
    if result is some(:crossing(_)) and @holds(p) and other.holds(p) {
      not @ends_at(p) and not other.ends_at(p)
    }
  } by {
    geometry.crossing_is_at_no_end(@span(), other.span(), p)
  }

  claim if result is some(:touch(point)) { [@start, @end, other.start, other.end].has(point) }
  claim if result is some(:overlap(first, last)) { first < last }

  geometry.contact(@span(), other.span())
}

// What it means for a point to be on a segment: it's on the segment's line, and inside its box.
spec fn Segment.holds(self, p: Rational) -> Bool {
  opaque
  (a, b) = (@start, @end)
  p.scale > 0
    and (b.x - a.x) * (p.y - a.y * p.scale) == (b.y - a.y) * (p.x - a.x * p.scale)
    and min(a.x, b.x) * p.scale <= p.x <= max(a.x, b.x) * p.scale
    and min(a.y, b.y) * p.scale <= p.y <= max(a.y, b.y) * p.scale
}

spec fn Segment.holds_point(self, point: Point) -> Bool { @holds(as_rational(point)) }

spec fn Segment.ends_at(self, p: Rational) -> Bool { p.is_point(@start) or p.is_point(@end) }

fn Segment.span(self) -> Span { geometry.span_between(@start, @end) }

fn segment_label<Label>(index: Size, segments: [Segment<Label>]) -> read Label {
  proved require index < segments.size

  segments[guarded_index(index, segments.size)].label
}

fn member_at<Label>(index: Size, segments: [Segment<Label>]) -> Member<Label> {
  proved require index < segments.size

  Member { index, label: segment_label(index, segments) }
}
