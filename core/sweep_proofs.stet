// The sweep's invariant, and the lemmas that carry it from one stop to the next.

part of sweep

spec fn are_waiting(waiting: [Strand], spans: [Span], passed: Int) -> Bool {
  lists(waiting, spans, span => span.start_rank() > passed)
    and waiting.sorted((a, b) => a.span.start_rank() > b.span.start_rank())
}

spec fn are_cut(line: [Strand], spans: [Span], passed: Int) -> Bool {
  lists(line, spans, span => span.start_rank() <= passed < span.end_rank())
}

spec fn ends_are_queued(spans: [Span], queued: [Int], passed: Int) -> Bool {
  every span in spans {
    if span.start_rank() <= passed < span.end_rank() { queued.has(span.end_rank()) }
  }
}

// Whether each two neighbors were in order at some stop, and any swap since then is in the queue.
spec fn are_watched(line: [Strand], queued: [Int], passed: Int) -> Bool {
  opaque
  every i in 1..line.size { is_watched(line[i - 1].span, line[i].span, queued, passed) }
}

spec fn is_watched(lower: Span, upper: Span, queued: [Int], passed: Int) -> Bool {
  were_in_order(lower, upper, passed) and restated.swap_is_queued(queued, lower, upper)
}

spec fn were_in_order(lower: Span, upper: Span, passed: Int) -> Bool {
  opaque
  any at: Position {
    at.rank() <= passed and geometry.leave_in_order(lower, upper, at)
  }
}

spec fn swap_of(below: Strand?, above: Strand?) -> Int {
  if below is some(lower) and above is some(upper) {
    swap_rank(lower.span, upper.span)
  } else {
    final_rank()
  }
}

spec fn rank_of(next: Position?) -> Int {
  if next is some(position) { position.rank() } else { final_rank() }
}

spec fn Sweep.has_nothing_before(self, limit: Int) -> Bool {
  limit <= final_rank()
    and (every rank in @events.ranks() { rank >= limit })
    and every strand in @waiting { strand.span.start_rank() >= limit }
}

// Whether the line has the strands under a position first, then those through it from the steepest
// to the least steep, and then those over it.
spec fn is_in_order_at(line: [Strand], at: Position) -> Bool {
  every j in 0..line.size {
    every i in 0..j {
      if line[i].span.clearance(at) <= 0 <= line[j].span.clearance(at) {
        line[i].span.clearance(at) == line[j].span.clearance(at)
          and line[i].span.steepness() >= line[j].span.steepness()
      }
    }
  }
}

// What's true of the line when it has reached a stop, whose events are off the queue.
spec fn is_at_stop(line: [Strand], spans: [Span], queued: [Int], at: Position) -> Bool {
  opaque
  lists(line, spans, span => span.start_rank() < at.rank() <= span.end_rank())
    and is_in_order_at(line, at)
    and are_watched(line, queued + [at.rank()], at.rank())
}

// Whether `line[low..high]` is the strands through the position.
spec fn is_split(line: [Strand], at: Position, low: Int, high: Int) -> Bool {
  0 <= low <= high <= line.size and every i, strand in line {
    (strand.span.clearance(at) > 0) == (i < low) and (strand.span.clearance(at) < 0) == (i >= high)
  }
}

proof fn all_are_waiting(spans: [Span], strands: [Strand], waiting: [Strand]) {
  require strands.size == spans.size, is_permutation(waiting, strands)
  require every i, strand in strands { strand.index == i and strand.span == spans[i] }

  claim lists(waiting, spans, span => span.start_rank() > -1)
}

// Returns the strand of one of the spans.
pub spec fn strand_at(spans: [Span], index: Size) -> Strand {
  require index < spans.size

  Strand { span: spans[index], index }
}

proof fn no_end_is_skipped(sweep: Sweep, limit: Int) {
  require sweep.is_valid(), sweep.has_nothing_before(limit)

  claim every i, span in sweep.spans {
    not (sweep.passed() < span.start_rank() < limit or sweep.passed() < span.end_rank() < limit)
  } by {
    prove sweep.waiting.count_of(strand_at(sweep.spans, i)) > 0
      or span.start_rank() <= sweep.passed()
  }
}

// Up to the next event, the line is in order. Short of it, strands only meet if they overlap.
proof fn line_stays_in_order(sweep: Sweep, at: Position, i: Int, j: Int) {
  spec line = sweep.active.items()

  require sweep.is_valid(), sweep.passed() < at.rank(), sweep.has_nothing_before(at.rank())
  require 0 <= i <= j < line.size, line[i].span.clearance(at) <= 0 <= line[j].span.clearance(at)
  decreases j

  claim line[i].span.clearance(at) == line[j].span.clearance(at)
  claim line[i].span.steepness() >= line[j].span.steepness()
  claim line[i].span.steepness() == line[j].span.steepness() or sweep.events.ranks().has(at.rank())

  if i < j {
    neighbors_stay_in_order(sweep, at, j)
    line_stays_in_order(sweep, at, i, j - 1)
  }
}

proof fn neighbors_stay_in_order(sweep: Sweep, at: Position, j: Int) {
  spec line = sweep.active.items()

  require sweep.is_valid(), sweep.passed() < at.rank(), sweep.has_nothing_before(at.rank())
  require 0 < j < line.size

  claim geometry.arrive_in_order(line[j - 1].span, line[j].span, at)
  claim is_queued(sweep.events.ranks(), geometry.due_rank(line[j - 1].span, line[j].span))

  unfold sweep.is_valid()
  spec items = sweep.active.items()
  spec (lower, upper) = (items[j - 1].span, items[j].span)
  prove is_watched(lower, upper, sweep.events.ranks(), sweep.passed())
  prove sweep.events.ranks().has(lower.end_rank()) and sweep.events.ranks().has(upper.end_rank())
  order_has_lasted(lower, upper, sweep.passed(), at)
}

proof fn order_has_lasted(lower: Span, upper: Span, passed: Int, at: Position) {
  require were_in_order(lower, upper, passed), passed < at.rank() <= geometry.due_rank(lower, upper)

  claim geometry.arrive_in_order(lower, upper, at)

  prove every from: Position {
    if from.rank() <= passed and geometry.leave_in_order(lower, upper, from) {
      geometry.arrive_in_order(lower, upper, at)
    }
  } by {
    geometry.order_lasts(lower, upper, from, at)
  }
}

proof fn nothing_is_skipped(sweep: Sweep, limit: Int) {
  require sweep.is_valid(), sweep.has_nothing_before(limit)

  claim is_quiet(sweep.spans, sweep.passed(), limit)

  prove every i, a in sweep.spans {
    every j, b in sweep.spans {
      if geometry.meet(a, b) {
        not sweep.passed() < geometry.contact_start(a, b).rank() < limit
      }
    }
  } by {
    no_contact_is_skipped(sweep, limit, strand_at(sweep.spans, i), strand_at(sweep.spans, j))
  }
}

// If two spans first met short of the next event, both would be on the line, and be parallel.
proof fn no_contact_is_skipped(sweep: Sweep, limit: Int, a: Strand, b: Strand) {
  require sweep.is_valid(), sweep.has_nothing_before(limit)
  require is_strand(sweep.spans, a), is_strand(sweep.spans, b)

  claim if geometry.meet(a.span, b.span) {
    not sweep.passed() < geometry.contact_start(a.span, b.span).rank() < limit
  }

  spec at = geometry.contact_start(a.span, b.span)
  spec line = sweep.active.items()
  if geometry.meet(a.span, b.span) and sweep.passed() < at.rank() < limit {
    no_end_is_skipped(sweep, limit)
    geometry.both_reach_contact_start(a.span, b.span)
    geometry.contact_start_seen_at(a.span, b.span, at)
    prove line.count_of(a) == 1 and line.count_of(b) == 1
    if line.find(a) is some(i) and line.find(b) is some(j) {
      line_stays_in_order(sweep, at, min(i, j), max(i, j))
    }
  }
}

proof fn line_reaches_stop(sweep: Sweep, at: Position, queued: [Int]) {
  require sweep.is_valid(), sweep.passed() < at.rank(), sweep.has_nothing_before(at.rank())
  require every rank in sweep.events.ranks() { rank == at.rank() or queued.has(rank) }

  claim is_at_stop(sweep.active.items(), sweep.spans, queued, at)

  spec line = sweep.active.items()
  no_end_is_skipped(sweep, at.rank())  // So the line still has the same strands.
  prove is_in_order_at(line, at) by {
    prove every j in 0..line.size {
      every i in 0..j {
        if line[i].span.clearance(at) <= 0 <= line[j].span.clearance(at) {
          line[i].span.clearance(at) == line[j].span.clearance(at)
            and line[i].span.steepness() >= line[j].span.steepness()
        }
      }
    } by {
      line_stays_in_order(sweep, at, i, j)
    }
  }

  still_watched(line, sweep.events.ranks(), sweep.passed(), queued + [at.rank()], at.rank())
}

proof fn still_watched(line: [Strand], queued: [Int], passed: Int, now_queued: [Int], now: Int) {
  require are_watched(line, queued, passed), passed <= now
  require every rank in queued { now_queued.has(rank) }

  claim are_watched(line, now_queued, now)
}

proof fn starters_are_taken(
  sweep: Sweep,
  here: Int,
  waiting: [Strand],
  starting: [Strand],
  queued: [Int],
) {
  require sweep.is_valid(), sweep.passed() < here, sweep.has_nothing_before(here)
  require waiting.size <= sweep.waiting.size, waiting == sweep.waiting[..waiting.size]
  require is_permutation(waiting + starting, sweep.waiting)
  require waiting.size == 0 or waiting[waiting.size - 1].span.start_rank() != here
  require every it in starting {
    it.span.start_rank() == here and (not it.span.has_length() or queued.has(it.span.end_rank()))
  }

  require every rank in sweep.events.ranks() { rank == here or queued.has(rank) }

  claim lists(starting, sweep.spans, span => span.start_rank() == here)
  claim are_waiting(waiting, sweep.spans, here) and ends_are_queued(sweep.spans, queued, here)

  unfold sweep.is_valid()
  no_end_is_skipped(sweep, here)

  prove lists(starting, sweep.spans, span => span.start_rank() == here)
  prove every i, span in sweep.spans {
    if span.start_rank() == here { starting.has(strand_at(sweep.spans, i)) }
  }
}

proof fn arriving_are_found(
  line: [Strand],
  spans: [Span],
  queued: [Int],
  stop: Stop,
  low: Int,
  high: Int,
) {
  spec at = stop.position

  require is_at_stop(line, spans, queued, at), 0 <= low <= high <= line.size
  require low == 0 or line[low - 1].span.clearance(at) > 0
  require low == line.size or line[low].span.clearance(at) <= 0
  require every i in low..high { line[i].span.clearance(at) == 0 }
  require high == line.size or line[high].span.clearance(at) != 0
  require stop.arriving == line[low..high]

  claim is_split(line, at, low, high) and stop.has_arriving(spans)

  prove is_split(line, stop.position, low, high)
}

proof fn leaving_are_found(stop: Stop, spans: [Span]) {
  require stop.has_arriving(spans), stop.has_starting(spans)
  require every it: Strand {
    stop.leaving.count_of(it)
      == if stop.position.is_at(it.span.end) {
        0
      } else {
        stop.arriving.count_of(it) + stop.starting.count_of(it)
      }
  }

  claim lists(
    stop.leaving,
    spans,
    span => span.reaches(stop.position) and stop.rank() < span.end_rank(),
  )
  claim every it in stop.leaving { it.span.has_length() }

  prove every it: Strand {
    stop.leaving.count_of(it)
      == if is_strand(spans, it)
          and it.span.reaches(stop.position)
          and stop.rank() < it.span.end_rank() {
            1
          } else {
            0
          }
  } by {
    geometry.reaches_its_ends(it.span, stop.position)
  }
}

proof fn turns_follow_steepness(strands: [Strand]) {
  require every it in strands { it.span.has_length() }

  claim every a in strands {
    every b in strands {
      (a.span.turn_to(b.span) > 0) == (a.span.steepness() < b.span.steepness())
    }
  } by {
    geometry.steeper_is_a_left_turn(a.span, b.span)
  }
}

// Whether the line has reached a stop whose lists are filled in, and `line[low..high]` arrives.
spec fn is_passing(
  line: [Strand],
  spans: [Span],
  queued: [Int],
  stop: Stop,
  low: Int,
  high: Int,
) -> Bool {
  is_at_stop(line, spans, queued, stop.position)
    and is_split(line, stop.position, low, high)
    and stop.has_leaving(spans)
}

spec fn leave_in_order(below: Strand?, above: Strand?, at: Position) -> Bool {
  if below is some(lower) and above is some(upper) {
    were_in_order(lower.span, upper.span, at.rank())
      and swap_rank(lower.span, upper.span) > at.rank()
  } else {
    true
  }
}

proof fn start_watching(lower: Strand, upper: Strand, at: Position) {
  require geometry.leave_in_order(lower.span, upper.span, at)

  claim leave_in_order(lower, upper, at)

  geometry.swap_is_ahead(lower.span, upper.span, at)
}

// A strand that's off the stop goes on past it.
proof fn others_go_on(line: [Strand], spans: [Span], queued: [Int], at: Position) {
  require is_at_stop(line, spans, queued, at)

  claim every it in line {
    if it.span.clearance(at) != 0 { it.span.start_rank() < at.rank() < it.span.end_rank() }
  } by {
    prove line.count_of(it) > 0
    geometry.reaches_its_ends(it.span, at)
  }
}

proof fn new_neighbors_are_in_order(
  line: [Strand],
  spans: [Span],
  queued: [Int],
  stop: Stop,
  low: Int,
  high: Int,
) {
  require is_passing(line, spans, queued, stop, low, high)

  claim leave_in_order(line.get(low - 1), line.get(high), stop.position)
  claim leave_in_order(line.get(low - 1), stop.leaving.first(), stop.position)
  claim leave_in_order(stop.leaving.last(), line.get(high), stop.position)

  others_go_on(line, spans, queued, stop.position)
  if low > 0 and high < line.size { start_watching(line[low - 1], line[high], stop.position) }
  if stop.leaving.first() is some(first) and stop.leaving.last() is some(last) {
    prove stop.leaving.count_of(first) > 0 and stop.leaving.count_of(last) > 0
    if low > 0 { start_watching(line[low - 1], first, stop.position) }
    if high < line.size { start_watching(last, line[high], stop.position) }
  }
}

proof fn new_line_is_cut(
  line: [Strand],
  spans: [Span],
  queued: [Int],
  stop: Stop,
  low: Int,
  high: Int,
) {
  require is_passing(line, spans, queued, stop, low, high)

  claim are_cut(line[..low] + stop.leaving + line[high..], spans, stop.rank())

  prove every it: Strand {
    (line[..low] + stop.leaving + line[high..]).count_of(it)
      == if is_strand(spans, it) and it.span.start_rank() <= stop.rank() < it.span.end_rank() {
        1
      } else {
        0
      }
  } by {
    geometry.reaches_its_ends(it.span, stop.position)
  }
}

proof fn new_line_is_watched(
  line: [Strand],
  spans: [Span],
  queued: [Int],
  stop: Stop,
  low: Int,
  high: Int,
  now_queued: [Int],
) {
  spec (below, above) = (line.get(low - 1), line.get(high))

  require is_passing(line, spans, queued, stop, low, high)
  require every rank in queued { now_queued.has(rank) }
  require if stop.leaving.is_empty() {
    is_queued(now_queued, swap_of(below, above))
  } else {
    is_queued(now_queued, swap_of(below, stop.leaving.first()))
      and is_queued(now_queued, swap_of(stop.leaving.last(), above))
  }

  claim are_watched(line[..low] + stop.leaving + line[high..], now_queued, stop.rank())

  new_neighbors_are_in_order(line, spans, queued, stop, low, high)
  others_are_watched(line, spans, queued, stop.position, now_queued, 0, low)
  others_are_watched(line, spans, queued, stop.position, now_queued, high, line.size)
  leaving_are_watched(stop, spans, now_queued)
}

// Neighbors that are off the stop don't swap there.
proof fn others_are_watched(
  line: [Strand],
  spans: [Span],
  queued: [Int],
  at: Position,
  now_queued: [Int],
  from: Int,
  to: Int,
) {
  require is_at_stop(line, spans, queued, at), 0 <= from <= to <= line.size
  require every i in from..to { line[i].span.clearance(at) != 0 }
  require every rank in queued { now_queued.has(rank) }

  claim are_watched(line[from..to], now_queued, at.rank())

  prove every i in from + 1..to {
    is_watched(line[i - 1].span, line[i].span, now_queued, at.rank())
  } by {
    if swap_rank(line[i - 1].span, line[i].span) == at.rank() {
      geometry.swap_is_on_both(line[i - 1].span, line[i].span, at)
    }
  }
}

// Strands that leave a stop fan out from it, and never swap.
proof fn leaving_are_watched(stop: Stop, spans: [Span], queued: [Int]) {
  require stop.has_leaving(spans)

  claim are_watched(stop.leaving, queued, stop.rank())
}

pub proof fn once_each_is_distinct<T: Exact>(items: [T]) {
  require every item in items { items.count_of(item) == 1 }

  claim every j in 0..items.size {
    every i in 0..j { not identical(items[i], items[j]) }
  }
}

// What `lists` says about the items themselves.
pub proof fn listed_strands(strands: [Strand], spans: [Span], is_listed: fn(Span) -> Bool) {
  require lists(strands, spans, is_listed), spans.size <= max_spans

  claim every it in strands { is_strand(spans, it) and is_listed(it.span) }

  claim every i, span in spans {
    if is_listed(span) { strands.has(strand_at(spans, i)) }
  }

  claim strands.all_distinct(it => it.index) by { once_each_is_distinct(strands) }
}

// Between them, the arriving and the starting strands are all of those that reach the stop.
pub proof fn all_are_at_stop(stop: Stop, spans: [Span]) {
  require stop.is_right(spans)

  claim lists(stop.arriving + stop.starting, spans, span => span.reaches(stop.position))

  prove every it: Strand {
    (stop.arriving + stop.starting).count_of(it)
      == if is_strand(spans, it) and it.span.reaches(stop.position) { 1 } else { 0 }
  } by {
    geometry.reaches_its_ends(it.span, stop.position)
  }
}
