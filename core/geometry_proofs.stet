// The lemmas behind geometry.stet's claims.

part of geometry

// The weighted mean of a span's ends.
spec fn Span.mix(self, start_weight: Int, end_weight: Int) -> Rational {
  Rational {
    x: start_weight * @start.x + end_weight * @end.x,
    y: start_weight * @start.y + end_weight * @end.y,
    scale: start_weight + end_weight,
  }
}

proof fn mix_is_held(span: Span, start_weight: Int, end_weight: Int) {
  require start_weight >= 0, end_weight >= 0, start_weight + end_weight > 0

  claim span.holds(span.mix(start_weight, end_weight))
}

// Whether the spans aren't parallel, and each has an end on or beyond each side of the other's
// line.
spec fn straddle(a: Span, b: Span) -> Bool {
  (b.side(a.start) >= 0 >= b.side(a.end)
      and a.side(b.start) <= 0 <= a.side(b.end)
      and a.turn_to(b) > 0)
    or (b.side(a.start) <= 0 <= b.side(a.end)
      and a.side(b.start) >= 0 >= a.side(b.end)
      and a.turn_to(b) < 0)
}

spec fn where_lines_meet(a: Span, b: Span) -> Rational {
  a.mix(b.side(a.end).abs(), b.side(a.start).abs())
}

proof fn sides_differ_by_turn(a: Span, b: Span) {
  claim b.side(a.start) - b.side(a.end) == a.turn_to(b)
  claim a.side(b.end) - a.side(b.start) == a.turn_to(b)
  claim b.turn_to(a) == -a.turn_to(b)
}

proof fn mixes_agree(a: Span, b: Span) {
  claim a.mix(-b.side(a.end), b.side(a.start)) == b.mix(a.side(b.end), -a.side(b.start))
  claim a.mix(b.side(a.end), -b.side(a.start)) == b.mix(-a.side(b.end), a.side(b.start))
}

proof fn lines_meet_on_both(a: Span, b: Span) {
  require straddle(a, b)

  claim where_lines_meet(a, b) == where_lines_meet(b, a)
  claim a.holds(where_lines_meet(a, b)) and b.holds(where_lines_meet(a, b))

  sides_differ_by_turn(a, b)
  mixes_agree(a, b)
  prove where_lines_meet(a, b) == where_lines_meet(b, a) by { cases a.turn_to(b) > 0 }
  mix_is_held(a, b.side(a.end).abs(), b.side(a.start).abs())
  mix_is_held(b, a.side(b.end).abs(), a.side(b.start).abs())
}
