// The lemmas behind geometry.stet's claims.

part of geometry

// The weighted mean of a span's ends.
spec fn Span.mix(self, start_weight: Int, end_weight: Int) -> Rational {
  Rational {
    x: start_weight * @start.x + end_weight * @end.x,
    y: start_weight * @start.y + end_weight * @end.y,
    scale: start_weight + end_weight,
  }
}

proof fn mix_is_held(span: Span, start_weight: Int, end_weight: Int) {
  require start_weight >= 0, end_weight >= 0, start_weight + end_weight > 0

  claim span.holds(span.mix(start_weight, end_weight))
}

// Whether the spans aren't parallel, and each has an end on or beyond each side of the other's
// line.
spec fn straddle(a: Span, b: Span) -> Bool {
  (b.side(a.start) >= 0 >= b.side(a.end)
      and a.side(b.start) <= 0 <= a.side(b.end)
      and a.turn_to(b) > 0)
    or (b.side(a.start) <= 0 <= b.side(a.end)
      and a.side(b.start) >= 0 >= a.side(b.end)
      and a.turn_to(b) < 0)
}

spec fn where_lines_meet(a: Span, b: Span) -> Rational {
  a.mix(b.side(a.end).abs(), b.side(a.start).abs())
}

proof fn mixes_agree(a: Span, b: Span) {
  claim a.mix(-b.side(a.end), b.side(a.start)) == b.mix(a.side(b.end), -a.side(b.start))
  claim a.mix(b.side(a.end), -b.side(a.start)) == b.mix(-a.side(b.end), a.side(b.start))
}

proof fn lines_meet_on_both(a: Span, b: Span) {
  require straddle(a, b)

  claim where_lines_meet(a, b) == where_lines_meet(b, a)
  claim a.holds(where_lines_meet(a, b)) and b.holds(where_lines_meet(a, b))

  mixes_agree(a, b)

  // The point is a weighted mean of each span's ends, so it's on each.
  mix_is_held(a, b.side(a.end).abs(), b.side(a.start).abs())
  mix_is_held(b, a.side(b.end).abs(), a.side(b.start).abs())
}

spec fn is_same(p: Rational, q: Rational) -> Bool {
  p.scale > 0 and q.scale > 0 and p.x * q.scale == q.x * p.scale and p.y * q.scale == q.y * p.scale
}

proof fn same_is_held(span: Span, p: Rational, q: Rational) {
  require is_same(p, q), span.holds(q)

  claim span.holds(p)

  same_order(p.x, p.scale, q.x, q.scale, span.start.x)
  same_order(p.y, p.scale, q.y, q.scale, span.start.y)
}

// Equal fractions compare alike with a whole number.
proof fn same_order(m: Int, m_scale: Int, n: Int, n_scale: Int, whole: Int) {
  require m_scale > 0, n_scale > 0, m * n_scale == n * m_scale

  claim (m <= whole * m_scale) == (n <= whole * n_scale)
  claim (m >= whole * m_scale) == (n >= whole * n_scale)
}

// A span that has a point on another's line doesn't have both ends on one side of it.
proof fn reaches_line(span: Span, other: Span, p: Rational) {
  require span.holds(p), other.offset(p) == 0

  claim not (other.side(span.start) > 0 and other.side(span.end) > 0)
  claim not (other.side(span.start) < 0 and other.side(span.end) < 0)

  offset_is_mixed(span, other, p)
  spec done = span.progress(p)
  mean_keeps_sign(
    span.extent() * p.scale - done,
    other.side(span.start),
    done,
    other.side(span.end),
  )
}

proof fn mean_keeps_sign(m_weight: Int, m: Int, n_weight: Int, n: Int) {
  require m_weight >= 0, n_weight >= 0, m_weight + n_weight > 0

  claim if m > 0 and n > 0 { m_weight * m + n_weight * n > 0 }
  claim if m < 0 and n < 0 { m_weight * m + n_weight * n < 0 }
}

// A span's extent in x, or in y if it's vertical, and how much of that is before p.
spec fn Span.extent(self) -> Int {
  if @dx() > 0 { @dx() } else if @dy() > 0 { @dy() } else { 1 }
}

spec fn Span.progress(self, p: Rational) -> Int {
  if @dx() > 0 { p.x - @start.x * p.scale } else { p.y - @start.y * p.scale }
}

proof fn held_is_mix(span: Span, p: Rational) {
  require span.holds(p)

  spec done = span.progress(p)
  spec left = span.extent() * p.scale - done

  claim done >= 0 and left >= 0 and span.extent() > 0
  claim span.extent() * p.x == left * span.start.x + done * span.end.x
  claim span.extent() * p.y == left * span.start.y + done * span.end.y
}

proof fn offset_is_mixed(span: Span, other: Span, p: Rational) {
  require span.holds(p)

  spec done = span.progress(p)
  spec left = span.extent() * p.scale - done

  claim done >= 0 and left >= 0 and done + left > 0 and span.extent() > 0
  claim span.extent() * other.offset(p)
    == left * other.side(span.start) + done * other.side(span.end)

  held_is_mix(span, p)
}

// Lines that aren't parallel have only one point in common.
proof fn lines_meet_once(a: Span, b: Span, p: Rational, q: Rational) {
  require a.turn_to(b) != 0, p.scale > 0, q.scale > 0
  require a.offset(p) == 0, b.offset(p) == 0, a.offset(q) == 0, b.offset(q) == 0

  claim is_same(p, q)

  spec x_gap = p.x * q.scale - q.x * p.scale
  spec y_gap = p.y * q.scale - q.y * p.scale
  only_zero_solves(a.dx(), a.dy(), b.dx(), b.dy(), x_gap, y_gap)
}

proof fn only_zero_solves(ax: Int, ay: Int, bx: Int, by: Int, x: Int, y: Int) {
  require ax * by - ay * bx != 0, ax * y - ay * x == 0, bx * y - by * x == 0

  claim x == 0 and y == 0
}

proof fn straddling_spans_share(a: Span, b: Span, p: Rational) {
  require straddle(a, b)

  claim (a.holds(p) and b.holds(p)) == is_same(p, where_lines_meet(a, b))

  lines_meet_on_both(a, b)
  if a.holds(p) and b.holds(p) { lines_meet_once(a, b, p, where_lines_meet(a, b)) }
  if is_same(p, where_lines_meet(a, b)) {
    same_is_held(a, p, where_lines_meet(a, b))
    same_is_held(b, p, where_lines_meet(a, b))  // Each span holds it, however it's written.
  }
}

proof fn same_as_point(p: Rational, q: Rational, point: Point) {
  require q.scale > 0, q.is_point(point)

  claim is_same(p, q) == (p.scale > 0 and p.is_point(point))
}

proof fn same_as_exact(p: Rational, q: Rational, point: ExactPoint) {
  require q.scale > 0, q.is_exact(point)

  claim is_same(p, q) == (p.scale > 0 and p.is_exact(point))
}

proof fn straddling_contact(a: Span, b: Span, p: Rational) {
  require straddle(a, b)

  claim contact(a, b) is some(shared) and shared.holds(p) == is_same(p, where_lines_meet(a, b))

  spec q = where_lines_meet(a, b)
  lines_meet_on_both(a, b)
  if b.side(a.start) == 0 {
    same_as_point(p, q, a.start)
  } else if b.side(a.end) == 0 {
    same_as_point(p, q, a.end)
  } else if a.side(b.start) == 0 {
    same_as_point(p, q, b.start)
  } else if a.side(b.end) == 0 {
    same_as_point(p, q, b.end)
  } else {
    prove crossing_of(a, b).value() == q
    same_as_exact(p, q, crossing_of(a, b).exact())
  }
}

spec fn are_collinear(a: Span, b: Span) -> Bool {
  b.side(a.start) == 0 and b.side(a.end) == 0 and a.side(b.start) == 0 and a.side(b.end) == 0
}

// Whether p is neither before `first` nor after `last`, by x and then by y.
spec fn is_between(first: Point, p: Rational, last: Point) -> Bool {
  p.scale > 0
    and (first.x * p.scale < p.x or (first.x * p.scale == p.x and first.y * p.scale <= p.y))
    and (p.x < last.x * p.scale or (p.x == last.x * p.scale and p.y <= last.y * p.scale))
}

proof fn held_is_between(span: Span, p: Rational) {
  claim span.holds(p) == (span.offset(p) == 0 and is_between(span.start, p, span.end))
}

proof fn between_both(a: Span, b: Span, p: Rational) {
  spec first = max(a.start, b.start)
  spec last = min(a.end, b.end)

  claim (is_between(a.start, p, a.end) and is_between(b.start, p, b.end))
    == is_between(first, p, last)
  claim if is_between(first, p, last) { first <= last }
}

// If a part's ends are on a span's line, then so is every point of the part's line, and the
// reverse.
proof fn same_line(span: Span, part: Span, p: Rational) {
  require span.start < span.end, part.start < part.end
  require span.side(part.start) == 0, span.side(part.end) == 0

  claim (span.offset(p) == 0) == (part.offset(p) == 0)

  prove span.turn_to(part) == 0
  prove span.offset(p) * part.dx() - part.offset(p) * span.dx()
    == span.side(part.start) * p.scale * part.dx()
      + span.turn_to(part) * (p.x - part.start.x * p.scale)
  prove span.offset(p) * part.dy() - part.offset(p) * span.dy()
    == span.side(part.start) * p.scale * part.dy()
      + span.turn_to(part) * (p.y - part.start.y * p.scale)
}

proof fn collinear_spans_share(a: Span, b: Span, p: Rational) {
  require are_collinear(a, b)

  claim (a.holds(p) and b.holds(p)) == (collinear_contact(a, b) is some(shared) and shared.holds(p))

  spec first = max(a.start, b.start)
  spec last = min(a.end, b.end)
  held_is_between(a, p)
  held_is_between(b, p)  // On their line, being on a span is being between its ends.
  between_both(a, b, p)
  if first < last {
    spec part = Span { start: first, end: last }
    same_line(a, part, p)
    same_line(b, part, p)
  }
}

proof fn offset_of_ends(span: Span, other: Span, p: Rational) {
  require p.scale > 0, other.offset(p) == 0

  claim if p.is_point(span.start) { other.side(span.start) == 0 }
  claim if p.is_point(span.end) { other.side(span.end) == 0 }
}
