// The collector's invariant, and the lemmas behind its claims.
//
// Each line is cut wherever one of its spans starts or ends. The collector starts a stretch at each
// cut that two spans go on from, and no two stretches on a line overlap, so each ends at the next
// cut.

part of stretches

// The collector goes through the stops by rank, and through each stop's lines by steepness.
spec data Progress { rank: Int, steepness: Int }

spec fn Progress.has_passed(self, rank: Int, line: Line) -> Bool {
  rank < @rank or (rank == @rank and line.steepness < @steepness)
}

spec fn covers(span: Span, line: Line, rank: Int) -> Bool {
  span.line() == line and span.start_rank() <= rank < span.end_rank()
}

spec fn is_shared(spans: [Span], line: Line, rank: Int) -> Bool {
  opaque
  any i, a in spans {
    any j, b in spans { i != j and covers(a, line, rank) and covers(b, line, rank) }
  }
}

spec fn cuts(span: Span, line: Line, rank: Int) -> Bool {
  span.has_length()
    and span.line() == line
    and (span.start_rank() == rank or span.end_rank() == rank)
}

spec fn is_cut(spans: [Span], line: Line, rank: Int) -> Bool {
  any span in spans { cuts(span, line, rank) }
}

spec fn has_start(found: [Shared], line: Line, rank: Int) -> Bool {
  any it in found { it.line == line and it.start.rank() == rank }
}

spec fn is_started(
  found: [Shared],
  spans: [Span],
  progress: Progress,
  line: Line,
  rank: Int,
) -> Bool {
  if progress.has_passed(rank, line) and is_shared(spans, line, rank) {
    has_start(found, line, rank)
  } else {
    true
  }
}

spec fn Shared.runs_past(self, here: Point, line: Line) -> Bool {
  @line == line and @end.rank() > here.rank()
}

// Whether it names the spans that go on from its start, and ends at a cut that they all reach.
spec fn Shared.is_sound(self, spans: [Span]) -> Bool {
  opaque
  @start.rank() < @end.rank()
    and is_cut(spans, @line, @end.rank())
    and @indexes.size >= 2
    and @indexes.strictly_sorted((a, b) => a < b)
    and (every index in @indexes {
      index < spans.size
        and covers(spans[index], @line, @start.rank())
        and restated.clearance(spans[index], @start) == 0
        and @end.rank() <= spans[index].end_rank()
    })
    and every index, span in spans {
      if covers(span, @line, @start.rank()) { @indexes.has(index) }
    }
}

spec fn Collector.is_up_to(self, progress: Progress) -> Bool {
  opaque
  @has_sound_stretches(progress) and @knows_latest() and @has_started_all(progress)
}

spec fn Collector.has_sound_stretches(self, progress: Progress) -> Bool {
  (every it in @found {
    it.is_sound(@spans)
      and it.start.rank() < it.end.rank()
      and progress.has_passed(it.start.rank(), it.line)
  })
    and every j, later in @found {
      every i in 0..j {
        if @found[i].line == later.line { @found[i].end.rank() <= later.start.rank() }
      }
    }
}

spec fn Collector.knows_latest(self) -> Bool {
  opaque
  (every index, latest in @latest {
    if latest is some(at) { at < @found.size and @found[at].indexes.has(index) }
  })
    and every k, it in @found {
      every index in it.indexes { @latest.get(index) is some(some(at)) and at >= k }
    }
}

spec fn Collector.has_started_all(self, progress: Progress) -> Bool {
  every span in @spans {
    if span.has_length() {
      is_started(@found, @spans, progress, span.line(), span.start_rank())
        and is_started(@found, @spans, progress, span.line(), span.end_rank())
    }
  }
}

spec fn is_bundle(bundle: [Strand], spans: [Span], here: Point) -> Bool {
  if bundle.size < 2 { return false }
  line = bundle[0].span.line()
  sweep.lists(bundle, spans, span => covers(span, line, here.rank()))
    and every it in bundle { restated.clearance(it.span, here) == 0 }
}

spec fn Collector.is_at_bundle(self, here: Point, bundle: [Strand]) -> Bool {
  is_bundle(bundle, @spans, here)
    and @is_up_to(Progress { rank: here.rank(), steepness: bundle[0].span.steepness() })
}

spec fn past(here: Point, bundle: [Strand]) -> Progress {
  require bundle.size > 0

  Progress { rank: here.rank(), steepness: bundle[0].span.steepness() + 1 }
}

spec fn steeper_than_any() -> Int { geometry.vertical_steepness() + 1 }

spec fn next_steepness(stop: Stop, at: Int) -> Int {
  if stop.leaving.get(at) is some(strand) { strand.span.steepness() } else { steeper_than_any() }
}

// Nothing has to be done where there's no cut that two spans go on from.
proof fn advance(collector: Collector, from: Progress, to: Progress) {
  require collector.is_up_to(from)
  require from.rank < to.rank or (from.rank == to.rank and from.steepness <= to.steepness)
  require every span in collector.spans {
    is_idle(collector.spans, span, span.start_rank(), from, to)
      and is_idle(collector.spans, span, span.end_rank(), from, to)
  }

  claim collector.is_up_to(to)
}

spec fn is_idle(spans: [Span], span: Span, rank: Int, from: Progress, to: Progress) -> Bool {
  from.has_passed(rank, span.line())
    or not (span.has_length()
      and to.has_passed(rank, span.line())
      and is_shared(spans, span.line(), rank))
}

pub proof fn skip_quiet(collector: Collector, passed: Int, next: Int) {
  require collector.has_reached(passed + 1),
    passed < next,
    sweep.is_quiet(collector.spans, passed, next)

  claim collector.has_reached(next)
}

proof fn skip_between_points(collector: Collector, at: points.Position) {
  require collector.has_reached(at.rank()), not at.is_at(at.floor)

  claim collector.has_reached(at.rank() + 1)

  prove every span in collector.spans {
    span.start_rank() != at.rank() and span.end_rank() != at.rank()
  } by {
    geometry.reaches_its_ends(span, at)
  }
}

proof fn skip_lone_strands(collector: Collector, stop: Stop, from: Int, to: Int) {
  require collector.is_up_to(Progress { rank: stop.rank(), steepness: from }), from <= to
  require stop.has_leaving(collector.spans)
  require every j, later in stop.leaving {
    every i in 0..j {
      stop.leaving[i].span.steepness() != later.span.steepness()
        or not from <= later.span.steepness() < to
    }
  }

  claim collector.is_up_to(Progress { rank: stop.rank(), steepness: to })

  spec spans = collector.spans
  prove every span in spans {
    if cuts(span, span.line(), stop.rank()) and from <= span.steepness() < to {
      not is_shared(spans, span.line(), stop.rank())
    }
  } by {
    geometry.reaches_its_ends(span, stop.position)
    prove every i, other in spans {
      if covers(other, span.line(), stop.rank()) { stop.leaving.has(sweep.strand_at(spans, i)) }
    } by {
      geometry.one_line_through(span, other, stop.position)
    }
  }
}

proof fn bundle_is_one_line(stop: Stop, spans: [Span], here: Point, first: Int, last: Int) {
  require stop.has_leaving(spans),
    stop.rank() == here.rank(),
    0 <= first,
    first + 2 <= last <= stop.leaving.size
  require every i, it in stop.leaving {
    (it.span.steepness() == stop.leaving[first].span.steepness()) == (first <= i < last)
  }

  claim is_bundle(stop.leaving[first..last], spans, here)

  spec (fan, base) = (stop.leaving, stop.leaving[first].span)
  prove every it in fan {
    it.span.reaches(position_of(here)) and it.span.reaches(stop.position) and it.span.has_length()
  } by {
    prove fan.count_of(it) > 0
    geometry.same_rank_is_reached(it.span, position_of(here), stop.position)
  }

  prove every it: Strand {
    fan[first..last].count_of(it)
      == if sweep.is_strand(spans, it) and covers(it.span, base.line(), here.rank()) {
        1
      } else {
        0
      }
  } by {
    if it.span.has_length() { geometry.one_line_through(base, it.span, stop.position) }
  }
}

// What `is_bundle` says about the strands themselves. No parallel line has a cut at this point.
proof fn bundle_strands(collector: Collector, here: Point, bundle: [Strand]) {
  require is_bundle(bundle, collector.spans, here)

  spec line = bundle[0].span.line()

  claim every it in bundle {
    sweep.is_strand(collector.spans, it) and covers(it.span, line, here.rank())
  }

  claim every i, span in collector.spans {
    if covers(span, line, here.rank()) {
      any it in bundle { it.index == i }
    }
  }

  claim bundle.all_distinct(it => it.index)
  claim every span in collector.spans {
    if cuts(span, span.line(), here.rank()) and span.steepness() == line.steepness {
      span.line() == line
    }
  } by {
    geometry.reaches_its_ends(span, position_of(here))
    geometry.one_line_through(bundle[0].span, span, position_of(here))
  }

  spec common = bundle[0].span.line()
  sweep.listed_strands(bundle, collector.spans, span => covers(span, common, here.rank()))
}

// Otherwise a second stretch would start inside this one.
proof fn no_cut_inside(collector: Collector, progress: Progress, at: Int, span: Span, rank: Int) {
  require collector.is_up_to(progress), 0 <= at < collector.found.size, collector.spans.has(span)

  spec it = collector.found[at]

  claim if cuts(span, it.line, rank) and progress.has_passed(rank, it.line) {
    not it.start.rank() < rank < it.end.rank()
  }

  spec shared = collector.found[at]
  if shared.start.rank() < rank < shared.end.rank() {
    prove is_shared(collector.spans, shared.line, rank) by {
      unfold shared.is_sound(collector.spans)
      prove shared.indexes[0] < shared.indexes[1]
    }

    prove not has_start(collector.found, shared.line, rank)
  }
}

// A stretch that runs past a point has just the strands there that started earlier.
proof fn unfinished_has_earlier(collector: Collector, here: Point, bundle: [Strand], at: Int) {
  require collector.is_at_bundle(here, bundle), 0 <= at < collector.found.size
  require collector.found[at].runs_past(here, bundle[0].span.line())

  spec shared = collector.found[at]

  claim shared.start.rank() < here.rank() and shared.is_sound(collector.spans)
  claim every it in bundle {
    shared.indexes.has(it.index) == (it.span.start_rank() != here.rank())
  }

  claim every index in shared.indexes {
    any it in bundle { it.index == index }
  }

  claim shared.indexes.size >= 2
    and every k, it in collector.found { it.runs_past(here, shared.line) == (k == at) }

  spec progress = Progress { rank: here.rank(), steepness: bundle[0].span.steepness() }
  spec stretch = collector.found[at]
  bundle_strands(collector, here, bundle)
  unfold collector.is_up_to(progress)
  unfold stretch.is_sound(collector.spans)
  prove every it in bundle {
    stretch.indexes.has(it.index) == (it.span.start_rank() != here.rank())
  } by {
    no_cut_inside(collector, progress, at, it.span, it.span.start_rank())
  }
}

proof fn latest_is_unfinished(collector: Collector, here: Point, bundle: [Strand]) {
  require collector.is_at_bundle(here, bundle)

  spec line = bundle[0].span.line()
  spec found = collector.found

  claim every it in bundle {
    it.index < collector.latest.size
      and (it.span.start == here) == (it.span.start_rank() == here.rank())
      and if collector.latest[it.index] is some(at) {
        at < found.size and (found[at].end > here) == found[at].runs_past(here, line)
      }
  } by {
    if collector.latest[it.index] is some(at) { latest_is_on_line(collector, here, bundle, it, at) }
  }

  claim every k, shared in found {
    if shared.runs_past(here, line) {
      (any it in bundle { it.span.start_rank() != here.rank() }) and every it in bundle {
        it.span.start_rank() == here.rank()
          or collector.latest.get(it.index) is some(some(at)) and at == k
      }
    }
  } by {
    unfinished_has_earlier(collector, here, bundle, k)
    prove shared.indexes.has(shared.indexes[0])
    unfold collector.is_up_to(Progress { rank: here.rank(), steepness: line.steepness })
    prove every it in bundle {
      it.span.start_rank() == here.rank()
        or collector.latest.get(it.index) is some(some(at)) and at == k
    } by {
      if collector.latest[it.index] is some(at) {
        latest_is_on_line(collector, here, bundle, it, at)
      }
    }
  }
}

proof fn latest_is_on_line(
  collector: Collector,
  here: Point,
  bundle: [Strand],
  strand: Strand,
  at: Int,
) {
  require collector.is_at_bundle(here, bundle), bundle.has(strand)
  require collector.latest.get(strand.index) is some(some(latest)) and latest == at

  claim at < collector.found.size and collector.found[at].line == bundle[0].span.line()

  bundle_strands(collector, here, bundle)
  unfold collector.is_up_to(Progress { rank: here.rank(), steepness: bundle[0].span.steepness() })
  unfold collector.found[at].is_sound(collector.spans)
}

// The bundle is larger than the unfinished stretch exactly when a strand joins it here.
proof fn joining_adds_strands(collector: Collector, here: Point, bundle: [Strand], at: Int) {
  require collector.is_at_bundle(here, bundle), 0 <= at < collector.found.size
  require collector.found[at].runs_past(here, bundle[0].span.line())

  claim if bundle.size == collector.found[at].indexes.size {
    collector.is_up_to(past(here, bundle))
  } else {
    is_cut(collector.spans, bundle[0].span.line(), here.rank())
  }

  spec progress = Progress { rank: here.rank(), steepness: bundle[0].span.steepness() }
  spec shared = collector.found[at]
  bundle_strands(collector, here, bundle)
  unfinished_has_earlier(collector, here, bundle, at)
  pigeonhole(shared.indexes, index => index, bundle.map(it => it.index))
  if bundle.size == shared.indexes.size {
    prove every i, span in collector.spans { not cuts(span, shared.line, here.rank()) } by {
      no_cut_inside(collector, progress, at, span, span.start_rank())
    }

    advance(collector, progress, past(here, bundle))
  } else if every it in bundle { shared.indexes.has(it.index) } {
    pigeonhole(bundle, it => it.index, shared.indexes)
  }
}

proof fn cut_short(before: Collector, after: Collector, here: Point, bundle: [Strand], at: Int) {
  require before.is_at_bundle(here, bundle), 0 <= at < before.found.size
  require before.found[at].runs_past(here, bundle[0].span.line())
  require is_cut(before.spans, bundle[0].span.line(), here.rank())
  require after.spans == before.spans, after.latest == before.latest
  require after.found == before.found.with_item_at(at, Shared { ..before.found[at], end: here })

  claim after.is_at_bundle(here, bundle)
  claim every it in after.found { not it.runs_past(here, bundle[0].span.line()) }

  spec progress = Progress { rank: here.rank(), steepness: bundle[0].span.steepness() }
  unfinished_has_earlier(before, here, bundle, at)
  prove after.found[at].is_sound(after.spans)

  prove after.has_sound_stretches(progress)

  prove after.has_started_all(progress)
}

proof fn new_stretch_is_sound(collector: Collector, bundle: [Strand], shared: Shared) {
  require is_bundle(bundle, collector.spans, shared.start), shared.line == bundle[0].span.line()
  require any it in bundle { it.span.end == shared.end }
  require every it in bundle { shared.end <= it.span.end }
  require is_permutation(shared.indexes, bundle.map(it => it.index)),
    shared.indexes.sorted((a, b) => a < b)

  claim shared.is_sound(collector.spans) and shared.start.rank() < shared.end.rank()
  claim every it in bundle { shared.indexes.has(it.index) }
  claim every index in shared.indexes {
    any it in bundle { it.index == index }
  }

  bundle_strands(collector, shared.start, bundle)
  permutation_distinct(shared.indexes, bundle.map(it => it.index), index => index)

  prove is_cut(collector.spans, shared.line, shared.end.rank())
}

proof fn add_stretch(before: Collector, after: Collector, bundle: [Strand], shared: Shared) {
  require before.is_at_bundle(shared.start, bundle), shared.line == bundle[0].span.line()
  require every it in before.found { not it.runs_past(shared.start, shared.line) }
  require shared.is_sound(before.spans), shared.start.rank() < shared.end.rank()
  require after.spans == before.spans, after.found == before.found + [shared]
  require every index in shared.indexes { index < before.spans.size }
  require every index, latest in after.latest {
    if shared.indexes.has(index) {
      latest is some(at) and at == before.found.size
    } else {
      latest == before.latest[index]
    }
  }

  claim after.is_up_to(past(shared.start, bundle))

  spec now = past(shared.start, bundle)
  unfold before.is_up_to(Progress { rank: shared.start.rank(), steepness: shared.line.steepness })
  bundle_strands(before, shared.start, bundle)
  prove after.has_sound_stretches(now)
  prove after.knows_latest()
}

spec fn the_end() -> Progress { Progress { rank: points.final_rank(), steepness: 0 } }

proof fn stretch_is_right(collector: Collector, at: Int) {
  require collector.is_up_to(the_end()), 0 <= at < collector.found.size

  claim collector.found[at].is_right(collector.spans)

  spec (shared, spans) = (collector.found[at], collector.spans)
  prove shared.is_sound(spans)
  points.point_ranks_are_in_order(shared.start, shared.end)
  spec part = Span { start: shared.start, end: shared.end }
  spec member = spans[shared.indexes[0]]
  prove every span in spans {
    if cuts(span, shared.line, shared.end.rank()) { member.clearance(position_of(shared.end)) == 0 }
  } by {
    geometry.reaches_its_ends(span, position_of(shared.end))
    geometry.one_line_through(span, member, position_of(shared.end))
  }

  geometry.one_line_through_ends(part, member)
  prove part.line() == shared.line
  prove every index, span in spans {
    shared.indexes.has(index)
        == (span.reaches(position_of(shared.start)) and span.reaches(position_of(shared.end)))
      and shared.indexes.has(index) == geometry.overlap(span, part)
  } by {
    if span.has_length() { geometry.one_line_through_ends(part, span) }
    geometry.overlap_is_on_one_line(span, part)
    no_cut_inside(collector, the_end(), at, span, span.start_rank())
  }
}

// Stretches that share a span are on one line, and where one ends a span leaves or joins.
proof fn stretches_are_apart(collector: Collector, i: Int, j: Int) {
  require collector.is_up_to(the_end()), 0 <= i < j < collector.found.size

  claim are_apart(collector.found[i], collector.found[j])

  spec (a, b, spans) = (collector.found[i], collector.found[j], collector.spans)
  prove a.is_sound(spans)
    and b.is_sound(spans)
    and (a.line != b.line or a.end.rank() <= b.start.rank())

  if a.line == b.line and a.end == b.start {
    prove every index, span in spans {
      if cuts(span, a.line, a.end.rank()) { a.indexes.has(index) != b.indexes.has(index) }
    } by {
      no_cut_inside(collector, the_end(), i, span, span.start_rank())
    }
  }
}

proof fn sorted_stretches_are_right(collector: Collector, sorted: [Shared]) {
  require collector.is_up_to(the_end()), is_permutation(sorted, collector.found)
  require sorted.sorted((a, b) => (a.start, a.end) < (b.start, b.end))

  claim every it in sorted { it.is_right(collector.spans) }
  claim every j, later in sorted {
    every i in 0..j { sorted[i].leads(later) }
  }

  spec found = collector.found
  prove every at, it in found { it.is_right(collector.spans) } by {
    stretch_is_right(collector, at)
  }

  prove every j in 0..found.size {
    every i in 0..j {
      are_distinct(found[i], found[j]) and are_distinct(found[j], found[i])
    }
  } by {
    stretches_are_apart(collector, i, j)
    apart_are_distinct(found[i], found[j], collector.spans)
  }
}

spec fn are_distinct(a: Shared, b: Shared) -> Bool {
  opaque
  are_apart(a, b) and (a.start != b.start or a.end != b.end)
}

proof fn apart_are_distinct(a: Shared, b: Shared, spans: [Span]) {
  require spans.size <= sweep.max_spans, a.is_right(spans), b.is_right(spans), are_apart(a, b)

  claim are_distinct(a, b) and are_distinct(b, a)

  unfold are_distinct(a, b)
}

// Follows the stretches of two spans from one cut to the next, until it gets to the point.
proof fn covered_from(collector: Collector, i: Int, j: Int, rank: Int, point: Point) {
  spec spans = collector.spans

  require collector.is_up_to(the_end()), 0 <= i < spans.size, 0 <= j < spans.size, i != j
  require spans[i].line() == spans[j].line(), is_cut(spans, spans[i].line(), rank)
  require max(spans[i].start_rank(), spans[j].start_rank()) <= rank <= point.rank()
  require point.rank() < min(spans[i].end_rank(), spans[j].end_rank())
  decreases point.rank() - rank

  claim is_covered(collector.found, i, j, point)

  spec line = collector.spans[i].line()
  unfold collector.is_up_to(the_end())
  prove is_shared(collector.spans, line, rank)
  if collector.found.find_where(it => it.line == line and it.start.rank() == rank) is some(at) {
    spec shared = collector.found[at]
    unfold shared.is_sound(collector.spans)
    if shared.end.rank() <= point.rank() { covered_from(collector, i, j, shared.end.rank(), point) }
  }
}

proof fn overlaps_are_covered(collector: Collector, sorted: [Shared]) {
  require collector.is_up_to(the_end()), is_permutation(sorted, collector.found)

  claim every i, a in collector.spans {
    every j, b in collector.spans {
      every point: Point {
        if i != j
            and geometry.contact(a, b) is some(:overlap(first, last))
            and first <= point < last {
          is_covered(sorted, i, j, point)
        }
      }
    }
  } by {
    geometry.overlap_is_on_one_line(a, b)
    if geometry.contact(a, b) is some(:overlap(first, last)) {
      covered_from(collector, i, j, first.rank(), point)
    }
  }
}
