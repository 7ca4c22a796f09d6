// The report of where segments meet, and the stretches that they share.

part of crossings

// Finds every point where the segments meet, and every stretch that they share.
pub fn find<Label>(segments: [Segment<Label>]) -> Report<Label> {
  claim never panics
  claim terminates

  // No meeting is made up, and each is of the right kind and names just the segments through it.
  claim every meeting in result.meetings { meeting.is_right(segments) }

  // Any two segments that cross or touch are named together at a meeting.
  claim every i, a in segments {
    every j, b in segments {
      if i != j and cross_or_touch(a, b) {
        any meeting in result.meetings { meeting.names(i) and meeting.names(j) }
      }
    }
  }

  // The meetings are in order, so no point comes twice.
  claim every j, later in result.meetings {
    every i in 0..j { points.is_before(result.meetings[i].point, later.point) }
  }

  // No stretch is made up, repeated or split for no reason.
  claim every stretch in result.stretches { stretch.is_right(segments) }
  claim every j, later in result.stretches {
    every i in 0..j { result.stretches[i].leads(later) }
  }

  // Where two segments overlap, stretches that name both run all the way from one end to the other.
  claim every i, a in segments {
    every j, b in segments {
      if i != j and a.contact(b) is some(:overlap(first, last)) {
        run_between(result.stretches, i, j, first, last)
      }
    }
  }

  spans = segments.map(segment => segment.span())
  var found = List<Meeting<Label>>(), walk = Survey.new(spans)
  spec var positions: List<Position> = []
  loop {
    invariant walk.spans() == spans
    invariant are_meetings_up_to(found, positions, segments, walk.passed())
    decreases points.final_rank() - walk.passed()

    spec passed = walk.passed()
    stop = walk.next_stop() else break
    if meeting_at(stop, segments, proof_only(spans)) is some(meeting) {
      proof add_meeting(found, positions, segments, spans, passed, stop.position, meeting)
      spec positions = positions + [stop.position]
      found.push(meeting)
    } else {
      proof pass_without_meeting(found, positions, segments, spans, passed, stop.position)
    }
  }

  proof meetings_are_complete(found, positions, segments, spans, walk.passed())

  // The sweep is over, which is when `finish` claims that the stretches are right.
  prove walk.passed() < points.final_rank()
  prove sweep.is_quiet(walk.spans(), walk.passed(), points.final_rank())
  shared = walk.finish()
  proof indexes_are_in_range(shared, spans)
  labeled = shared.map(stretch => stretch_of(stretch, segments))
  proof labels_change_nothing(labeled, shared, segments, spans)
  Report { meetings: found, stretches: labeled }
}

pub data Report<Label> {
  meetings: List<Meeting<Label>>,   // Ordered by x, and then by y.
  stretches: List<Stretch<Label>>,  // Ordered by their starts, and then by their ends.
}

// A segment at a meeting. `index` is its position in the input, which its label is borrowed from.
pub data Participant<Label> { index: Size, label: read Label, ends_here: Bool }

// A point that some two segments share, and that's all they share. `segments` has every segment
// that holds the point, in the order of the input.
pub data Meeting<Label> { point: ExactPoint, kind: Kind, segments: List<Participant<Label>> }

spec fn Meeting.names(self, index: Int) -> Bool {
  any it in @segments { it.index == index }
}

spec fn Meeting.is_right(self, segments: [Segment<Label>]) -> Bool {
  opaque
  p = points.value_of(@point)
  has_meeting(segments, p)
    and (@kind == :crossing) == has_crossing(segments, p)
    and (every index, segment in segments { @names(index) == segment.holds(p) })
    and @segments.strictly_sorted((a, b) => a.index < b.index)
    and every it in @segments {
      it.index < segments.size
        and identical(it.label, segments[it.index].label)
        and it.ends_here == segments[it.index].ends_at(p)
    }
}

// Whether some two of the segments share this point and no other.
spec fn has_meeting<Label>(segments: [Segment<Label>], p: Rational) -> Bool {
  any i, a in segments {
    any j, b in segments {
      i != j and a.holds(p) and b.holds(p) and cross_or_touch(a, b)
    }
  }
}

spec fn has_crossing<Label>(segments: [Segment<Label>], p: Rational) -> Bool {
  any a in segments {
    any b in segments {
      a.holds(p) and b.holds(p) and a.contact(b) is some(:crossing(_))
    }
  }
}

spec fn cross_or_touch<Label>(a: Segment<Label>, b: Segment<Label>) -> Bool {
  a.contact(b) is some(:crossing(_) | :touch(_))
}

// A part of a line that two or more segments share, for as long as it's the same ones. `start` is
// before `end`, and `segments` is in the order of the input.
pub data Stretch<Label> { start: Point, end: Point, segments: List<Member<Label>> }

spec fn Stretch.names(self, index: Int) -> Bool {
  any it in @segments { it.index == index }
}

// It names the segments that hold both of its ends, and no other overlaps any part of it.
spec fn Stretch.is_right(self, segments: [Segment<Label>]) -> Bool {
  opaque
  @start < @end
    and @segments.size >= 2
    and @segments.strictly_sorted((a, b) => a.index < b.index)
    and (every it in @segments { it.is_of(segments) })
    and every index, segment in segments {
      @names(index) == (segment.holds_point(@start) and segment.holds_point(@end))
        and @names(index) == geometry.overlap(segment.span(), Span { start: @start, end: @end })
    }
}

// Stretches are in order. Two that name the same segment share at most an end, and then something
// joins or leaves there.
spec fn Stretch.leads(self, later: Stretch<Label>) -> Bool {
  opaque
  (@start, @end) < (later.start, later.end)
    and if any it in @segments { later.names(it.index) } {
      @end < later.start
        or (@end == later.start
          and any it in @segments + later.segments { @names(it.index) != later.names(it.index) })
    }
}

// Whether stretches that name two segments leave no gap from one point to another.
spec fn run_between<Label>(
  all: [Stretch<Label>],
  i: Int,
  j: Int,
  first: Point,
  last: Point,
) -> Bool {
  opaque
  every point: Point {
    if first <= point < last {
      any it in all { it.names(i) and it.names(j) and it.start <= point < it.end }
    }
  }
}

// However the segments are ordered or labeled, and whichever way round their ends are, a meeting at
// one point is of one kind.
pub proof fn shuffling_keeps_kinds<Label>(
  segments: [Segment<Label>],
  shuffled: [Segment<Label>],
  a: Meeting<Label>,
  b: Meeting<Label>,
) {
  require every it in segments {
    any other in shuffled { it.has_ends_of(other) }
  }

  require every it in shuffled {
    any other in segments { it.has_ends_of(other) }
  }

  require a.is_right(segments), b.is_right(shuffled), a.point == b.point

  claim a.kind == b.kind

  crossing_is_kept(segments, shuffled, points.value_of(a.point))
  crossing_is_kept(shuffled, segments, points.value_of(a.point))
}

spec fn Segment.has_ends_of(self, other: Segment<Label>) -> Bool {
  (@start, @end) == (other.start, other.end) or (@start, @end) == (other.end, other.start)
}

fn meeting_at<Label>(
  stop: Stop,
  segments: [Segment<Label>],
  spans: ProofOnly<List<Span>>,
) -> Meeting<Label>? {
  from segments

  proved require are_spans_of(spans, segments), stop.is_right(spans)
  claim (result is not none) == has_meeting(segments, points.value_of(stop.position.exact()))
  claim if result is some(meeting) {
    meeting.point == stop.position.exact() and meeting.is_right(segments)
  }

  var strands = stop.arriving + stop.starting
  proof sweep.all_are_at_stop(stop, spans)
  proof kind_is_right(strands, stop.position, segments, spans)
  kind = try meetings.kind_at(stop.position, strands)

  spec unsorted = strands
  strands.sort_by_int(strand => strand.index)
  proof names_are_right(strands, unsorted, stop.position, segments, spans)
  participants = strands.map(strand => Participant {
    index: strand.index,
    label: segment_label(strand.index, segments),
    ends_here: strand.span.has_end_at(stop.position),
  })

  meeting = Meeting { point: stop.position.exact(), kind, segments: participants }

  // For a user's build: without this step, the proof takes a search that fails for some labels.
  proof names_follow_strands(meeting, strands, segments)
  meeting
}

fn stretch_of<Label>(shared: stretches.Shared, segments: [Segment<Label>]) -> Stretch<Label> {
  from segments

  proved require every index in shared.indexes { index < segments.size }
  claim is_labeled(result, shared, segments)

  members = shared.indexes.map(index => member_at(index, segments))
  Stretch { start: shared.start, end: shared.end, segments: members }
}
