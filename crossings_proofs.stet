// The lemmas that turn what's proved of the sweep into the claims about segments.

part of crossings

proof fn span_holds_the_same<Label>(segment: Segment<Label>, p: Rational) {
  claim segment.span().holds(p) == segment.holds(p)
}

spec fn are_spans_of<Label>(spans: [Span], segments: [Segment<Label>]) -> Bool {
  spans.size == segments.size and spans.size <= sweep.max_spans and every i in 0..spans.size {
    spans[i] == restated.span_between(segments[i].start, segments[i].end)
  }
}

// What's true of a segment at an exact point is true of its span at the sweep's position.
proof fn seen_from_position<Label>(segments: [Segment<Label>], spans: [Span], at: Position) {
  require are_spans_of(spans, segments)

  spec p = points.value_of(at.exact())

  claim every i, segment in segments {
    segment.holds(p) == spans[i].reaches(at) and segment.ends_at(p) == spans[i].has_end_at(at)
  } by {
    span_holds_the_same(segment, p)
    geometry.exact_is_the_same_point(spans[i], at)
  }
}

proof fn kind_is_right<Label>(
  strands: [Strand],
  at: Position,
  segments: [Segment<Label>],
  spans: [Span],
) {
  require are_spans_of(spans, segments), sweep.lists(strands, spans, span => span.reaches(at))
  require strands.size <= Size.max_items()

  spec p = points.value_of(at.exact())

  claim (meetings.kind_at(at, strands) is not none) == has_meeting(segments, p)
  claim (meetings.kind_at(at, strands) == some(Kind.crossing)) == has_crossing(segments, p)

  seen_from_position(segments, spans, at)
  sweep.listed_strands(strands, spans, span => span.reaches(at))
  prove every it in strands { it.span.holds(at.value()) } by {
    geometry.reaches_is_holds(it.span, at)
  }

  meetings.takes_two_strands(at, strands)

  // Each pair of strands is a pair of segments through the point.
  spec point = points.value_of(at.exact())
  prove every a in strands {
    every b in strands {
      (if a.index != b.index
          and geometry.contact(a.span, b.span) is some(:crossing(_) | :touch(_)) {
        has_meeting(segments, point)
      })
        and (if geometry.contact(a.span, b.span) is some(:crossing(_)) {
          has_crossing(segments, point)
        })
    }
  } by {
    prove segments[a.index].holds(point) and segments[b.index].holds(point)
    prove segments[a.index].contact(segments[b.index]) == geometry.contact(a.span, b.span)
  }

  // And the reverse.
  prove every i, a in segments {
    every j, b in segments {
      if a.holds(point) and b.holds(point) {
        (if i != j and cross_or_touch(a, b) { meetings.kind_at(at, strands) is not none })
          and (if a.contact(b) is some(:crossing(_)) {
            meetings.kind_at(at, strands) == some(Kind.crossing)
          })
      }
    }
  } by {
    prove strands.has(sweep.strand_at(spans, i)) and strands.has(sweep.strand_at(spans, j))
  }
}

proof fn names_are_right<Label>(
  strands: [Strand],
  unsorted: [Strand],
  at: Position,
  segments: [Segment<Label>],
  spans: [Span],
) {
  require are_spans_of(spans, segments), sweep.lists(unsorted, spans, span => span.reaches(at))
  require is_permutation(strands, unsorted), strands.sorted((a, b) => a.index < b.index)

  spec p = points.value_of(at.exact())

  claim every index, segment in segments {
    segment.holds(p) == any it in strands { it.index == index }
  }

  claim strands.strictly_sorted((a, b) => a.index < b.index)
  claim every it in strands {
    it.index < segments.size and it.span.has_end_at(at) == segments[it.index].ends_at(p)
  }

  seen_from_position(segments, spans, at)

  sweep.listed_strands(strands, spans, span => span.reaches(at))
}

proof fn names_follow_strands<Label>(
  meeting: Meeting<Label>,
  strands: [Strand],
  segments: [Segment<Label>],
) {
  spec p = points.value_of(meeting.point)

  require meeting.segments.size == strands.size
  require every k, it in strands { meeting.segments[k].index == it.index }
  require every index, segment in segments {
    segment.holds(p) == any it in strands { it.index == index }
  }

  claim every index, segment in segments { meeting.names(index) == segment.holds(p) }
}

// Whether `found` is right for the part of the plane that the sweep has passed.
spec fn are_meetings_up_to<Label>(
  found: [Meeting<Label>],
  positions: [Position],
  segments: [Segment<Label>],
  passed: Int,
) -> Bool {
  opaque
  positions.size == found.size
    and (every k, at in positions { at.rank() <= passed and found[k].point == at.exact() })
    and positions.strictly_sorted((a, b) => a.rank() < b.rank())
    and (every meeting in found { meeting.is_right(segments) })
    and every i in 0..segments.size {
      every j in 0..segments.size {
        if is_due(segments, i, j, passed) { are_named(found, i, j) }
      }
    }
}

// Whether two segments cross or touch at a point that the sweep has passed.
spec fn is_due<Label>(segments: [Segment<Label>], i: Int, j: Int, passed: Int) -> Bool {
  opaque

  require 0 <= i < segments.size, 0 <= j < segments.size

  claim if result { passed >= 0 }

  i != j
    and cross_or_touch(segments[i], segments[j])
    and geometry.contact_start(segments[i].span(), segments[j].span()).rank() <= passed
}

spec fn are_named<Label>(found: [Meeting<Label>], i: Int, j: Int) -> Bool {
  any meeting in found { meeting.names(i) and meeting.names(j) }
}

// Two segments that have come due since the last stop meet at this one.
proof fn due_here<Label>(segments: [Segment<Label>], spans: [Span], passed: Int, at: Position) {
  require are_spans_of(spans, segments), sweep.is_quiet(spans, passed, at.rank())

  spec p = points.value_of(at.exact())

  claim every i in 0..segments.size {
    every j in 0..segments.size {
      if is_due(segments, i, j, at.rank()) and not is_due(segments, i, j, passed) {
        segments[i].holds(p) and segments[j].holds(p) and has_meeting(segments, p)
      }
    }
  } by {
    prove geometry.meet(spans[i], spans[j])
    geometry.contact_starts_here(spans[i], spans[j], at)
    seen_from_position(segments, spans, at)
  }
}

proof fn add_meeting<Label>(
  found: [Meeting<Label>],
  positions: [Position],
  segments: [Segment<Label>],
  spans: [Span],
  passed: Int,
  at: Position,
  meeting: Meeting<Label>,
) {
  require are_spans_of(spans, segments), are_meetings_up_to(found, positions, segments, passed)
  require passed < at.rank(), sweep.is_quiet(spans, passed, at.rank())
  require meeting.point == at.exact(), meeting.is_right(segments)

  claim are_meetings_up_to(found + [meeting], positions + [at], segments, at.rank())

  due_here(segments, spans, passed, at)
  prove every i, segment in segments {
    meeting.names(i) == segment.holds(points.value_of(at.exact()))
  }
}

proof fn pass_without_meeting<Label>(
  found: [Meeting<Label>],
  positions: [Position],
  segments: [Segment<Label>],
  spans: [Span],
  passed: Int,
  at: Position,
) {
  require are_spans_of(spans, segments), are_meetings_up_to(found, positions, segments, passed)
  require passed < at.rank(), sweep.is_quiet(spans, passed, at.rank())
  require not has_meeting(segments, points.value_of(at.exact()))

  claim are_meetings_up_to(found, positions, segments, at.rank())

  due_here(segments, spans, passed, at)
}

proof fn meetings_are_complete<Label>(
  found: [Meeting<Label>],
  positions: [Position],
  segments: [Segment<Label>],
  spans: [Span],
  passed: Int,
) {
  require are_spans_of(spans, segments), are_meetings_up_to(found, positions, segments, passed)
  require sweep.is_quiet(spans, passed, points.final_rank())

  claim every meeting in found { meeting.is_right(segments) }
  claim every i, a in segments {
    every j, b in segments {
      if i != j and cross_or_touch(a, b) { are_named(found, i, j) }
    }
  }

  claim every j, later in found {
    every i in 0..j { points.is_before(found[i].point, later.point) }
  }

  unfold are_meetings_up_to(found, positions, segments, passed)

  prove every j, later in found {
    every i in 0..j { points.is_before(found[i].point, later.point) }
  } by {
    points.exact_keeps_order(positions[i], positions[j])
  }
}

spec fn is_labeled<Label>(
  stretch: Stretch<Label>,
  shared: stretches.Shared,
  segments: [Segment<Label>],
) -> Bool {
  stretch.start == shared.start
    and stretch.end == shared.end
    and stretch.segments.size == shared.indexes.size
    and every k, it in stretch.segments { it.index == shared.indexes[k] and it.is_of(segments) }
}

proof fn labeled_is_right<Label>(
  stretch: Stretch<Label>,
  shared: stretches.Shared,
  segments: [Segment<Label>],
  spans: [Span],
) {
  require are_spans_of(spans, segments),
    is_labeled(stretch, shared, segments),
    shared.is_right(spans)

  claim stretch.is_right(segments)

  unfold shared.is_right(spans)      // The two say the same,
  unfold stretch.is_right(segments)  // one of spans and the other of segments.
  prove every index in 0..segments.size { stretch.names(index) == shared.indexes.has(index) }
  prove every index, segment in segments {
    every point in [shared.start, shared.end] {
      segment.holds_point(point) == spans[index].reaches(points.position_of(point))
    }
  } by {
    span_holds_the_same(segment, points.position_of(point).value())
    geometry.reaches_is_holds(spans[index], points.position_of(point))
  }
}

proof fn labeled_leads<Label>(
  a: Stretch<Label>,
  b: Stretch<Label>,
  first: stretches.Shared,
  second: stretches.Shared,
  segments: [Segment<Label>],
  spans: [Span],
) {
  require spans.size <= sweep.max_spans
  require is_labeled(a, first, segments),
    is_labeled(b, second, segments),
    first.leads(second),
    second.is_right(spans)

  claim a.leads(b)
}

proof fn indexes_are_in_range(shared: [stretches.Shared], spans: [Span]) {
  require spans.size <= sweep.max_spans, stretches.are_right(shared, spans)

  claim every it in shared {
    every index in it.indexes { index < spans.size }
  }
}

proof fn labels_change_nothing<Label>(
  labeled: [Stretch<Label>],
  shared: [stretches.Shared],
  segments: [Segment<Label>],
  spans: [Span],
) {
  require are_spans_of(spans, segments),
    stretches.are_right(shared, spans),
    labeled.size == shared.size
  require every k, it in shared { is_labeled(labeled[k], it, segments) }

  claim every k, it in labeled { it.is_right(segments) } by {
    labeled_is_right(it, shared[k], segments, spans)
  }

  claim every j, later in labeled {
    every i in 0..j { labeled[i].leads(later) }
  } by {
    labeled_leads(labeled[i], later, shared[i], shared[j], segments, spans)
  }

  claim every i, a in segments {
    every j, b in segments {
      if i != j and a.contact(b) is some(:overlap(first, last)) {
        run_between(labeled, i, j, first, last)
      }
    }
  } by {
    if a.contact(b) is some(:overlap(first, last)) {
      prove geometry.contact(spans[i], spans[j]) == a.contact(b)

      prove every k, it in shared {
        every index in it.indexes { labeled[k].names(index) }
      }
    }
  }
}

proof fn crossing_is_kept<Label>(
  segments: [Segment<Label>],
  shuffled: [Segment<Label>],
  p: Rational,
) {
  require every it in segments {
    any other in shuffled { it.has_ends_of(other) }
  }

  claim if has_crossing(segments, p) { has_crossing(shuffled, p) }

  prove every it in segments {
    any other in shuffled { it.span() == other.span() and it.holds(p) == other.holds(p) }
  }
}
