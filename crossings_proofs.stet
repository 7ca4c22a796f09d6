// The lemmas that turn what's proved of the sweep into crossings.stet's claims.

part of crossings

proof fn span_holds_the_same<Label>(segment: Segment<Label>, p: Rational) {
  claim segment.span().holds(p) == segment.holds(p)

  unfold segment.holds(p)
}
