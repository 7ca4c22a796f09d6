// Lists the pairs of segments that meet.

must not panic

import ./geometry { Span, Strand }
import ./points
import ./sweep { Stop, Sweep, is_strand, strand_at }

type IndexPair = (Size, Size)

// Returns the indexes of each pair that meets, with the smaller one first, in order.
pub fn meeting_pairs(spans: [Span], with_joints: Bool) -> List<IndexPair> {
  claim every (a, b) in result { a < b < spans.size and geometry.meet(spans[a], spans[b]) }
  claim every b in 0..spans.size {
    every a in 0..b {
      if geometry.meet(spans[a], spans[b]) { result.has((a, b)) }
    }
  }

  claim every j in 0..result.size {
    every i in 0..j { result[i] < result[j] }
  }

  var found = List<IndexPair>(), line = Sweep.new(spans)
  loop {
    // Each pair that has met so far is listed once.
    invariant lists_pairs(found, spans, (a, b) => have_met(a, b, line.passed()))
    decreases points.final_rank() - line.passed()

    spec passed = line.passed()
    stop = line.next_stop() else break
    if with_joints {
      add_new_pairs(edit found, stop, proof_only(spans), proof_only(sweep.Rank { value: passed }))
    } else {
      add_new_pairs_without_joints(edit found, stop, proof_only(spans))
    }
  }

  spec unsorted = found
  found.sort()
  proof sorted_pairs_are_right(found, unsorted, spans)
  found
}

// Adds each pair whose first shared point is this stop, so no pair comes up twice.
fn add_new_pairs(
  edit found: List<IndexPair>,
  stop: Stop,
  spans: ProofOnly<List<Span>>,
  passed: ProofOnly<sweep.Rank>,
) {
  proved require stop.is_right(spans),
    passed.value < stop.rank(),
    sweep.is_quiet(spans, passed.value, stop.rank())
  proved require lists_pairs(found, spans, (a, b) => have_met(a, b, passed.value))
  claim lists_pairs(found, spans, (a, b) => have_met(a, b, stop.rank()))

  spec arriving = stop.arriving
  spec starting = stop.starting
  prove every it in arriving { is_strand(spans, it) and it.span.has_length() }

  proof meets_once(stop, spans, passed.value)

  // Two strands that arrive in the same bundle overlap, and met where the later one started.
  var last: Size = 0
  for at, a in stop.arriving {
    // The strands from `at` to `last` are what's left of a bundle.
    invariant at <= last <= arriving.size
    invariant last == at
      or last == arriving.size
      or arriving[last].span.steepness() != arriving[last - 1].span.steepness()
    invariant lists_pairs(
      found,
      spans,
      (x, y) => have_met(x, y, passed.value)
        or are_paired(x, y, arriving, at)
        or are_paired(y, x, arriving, at),
    )

    if at == last { last = sweep.bundle_end(stop.arriving, at) }
    proof less_steep_come_after(arriving, at, last)
    add_pairs(edit found, a, stop.arriving[last..], spans)
  }

  for at, a in stop.starting {
    invariant lists_pairs(
      found,
      spans,
      (x, y) => have_met(x, y, passed.value) or are_new(x, y, stop, at),
    )

    prove starting.count_of(a) > 0
    prove every it: Strand {
      starting[..at + 1].count_of(it) == starting[..at].count_of(it) + Int(it == a)
        and starting[..at + 1].count_of(it) <= starting.count_of(it)
    }

    add_pairs(edit found, a, stop.arriving, spans)
    add_pairs(edit found, a, stop.starting[..at], spans)
  }
}

// Like `add_new_pairs`, but leaves out the joints. It never visits them, since n strands that end
// at one point can make about n² joints and nothing to list.
fn add_new_pairs_without_joints(
  edit found: List<IndexPair>,
  stop: Stop,
  spans: ProofOnly<List<Span>>,
) {
  // A strand that passes through the stop has no end there, so it makes no joint there.
  passing = stop.arriving.filter(it => not stop.position.is_at(it.span.end))
  for a in stop.arriving {
    others = if stop.position.is_at(a.span.end) { passing[..] } else { stop.arriving[..] }
    add_pairs(edit found, a, less_steep_than(a, others), spans)
  }

  for a in stop.starting { add_pairs(edit found, a, passing, spans) }

  // Two strands with an end here make a joint, unless they set out together and so overlap.
  setting_out = stop.leaving.filter(it => stop.position.is_at(it.span.start))
  for at, a in setting_out {
    add_pairs(edit found, a, setting_out[at + 1..sweep.bundle_end(setting_out, at)], spans)
  }
}

// Takes strands in order from the steepest to the least steep.
fn less_steep_than(a: Strand, strands: [Strand]) -> [Strand] {
  strands[strands.partition_point(b => a.span.turn_to(b.span) >= 0)..]
}

fn add_pairs(
  edit found: List<IndexPair>,
  a: Strand,
  others: [Strand],
  spans: ProofOnly<List<Span>>,
) {
  proved require is_strand(spans, a), every b in others { is_strand(spans, b) and b != a }
  claim every pair: IndexPair {
    found.count_of(pair) == (old found).count_of(pair) + times_paired(pair, spans, a, others)
  }

  for b in others { found.push((min(a.index, b.index), max(a.index, b.index))) }
}

// Whether the list has each pair that passes the test once, and no other.
spec fn lists_pairs(found: [IndexPair], spans: [Span], passes: fn(Strand, Strand) -> Bool) -> Bool {
  every pair: IndexPair {
    found.count_of(pair)
      == if pair.0 < pair.1 < spans.size
          and passes(strand_at(spans, pair.0), strand_at(spans, pair.1)) {
            1
          } else {
            0
          }
  }
}

spec fn times_paired(pair: IndexPair, spans: [Span], a: Strand, others: [Strand]) -> Int {
  if not pair.0 < pair.1 < spans.size { return 0 }
  (x, y) = (strand_at(spans, pair.0), strand_at(spans, pair.1))
  if x == a { others.count_of(y) } else if y == a { others.count_of(x) } else { 0 }
}

spec fn have_met(a: Strand, b: Strand, passed: Int) -> Bool {
  geometry.meet(a.span, b.span) and geometry.contact_start(a.span, b.span).rank() <= passed
}

// Whether both arrive, and the first is steeper and is among those that are done.
spec fn are_paired(a: Strand, b: Strand, arriving: [Strand], done: Int) -> Bool {
  require 0 <= done <= arriving.size

  arriving[..done].count_of(a) > 0
    and arriving.count_of(b) > 0
    and a.span.steepness() > b.span.steepness()
}

// Whether the two first meet at the stop, counting only the starting strands that are done.
spec fn are_new(a: Strand, b: Strand, stop: Stop, done: Int) -> Bool {
  require 0 <= done <= stop.starting.size

  stop.arriving.count_of(a) + stop.starting[..done].count_of(a) > 0
    and stop.arriving.count_of(b) + stop.starting[..done].count_of(b) > 0
    and geometry.look_newly_met(a.span, b.span, stop.position)
}

proof fn less_steep_come_after(arriving: [Strand], at: Int, last: Int) {
  require 0 <= at < last <= arriving.size,
    arriving.sorted((a, b) => a.span.steepness() > b.span.steepness())
  require arriving[last - 1].span.steepness() == arriving[at].span.steepness()
  require last == arriving.size or arriving[last].span.steepness() != arriving[at].span.steepness()

  claim every it: Strand {
    arriving[last..].count_of(it)
      == if it.span.steepness() < arriving[at].span.steepness() { arriving.count_of(it) } else { 0 }
  }

  claim every it: Strand {
    arriving[..at + 1].count_of(it) == arriving[..at].count_of(it) + Int(it == arriving[at])
      and arriving[..at + 1].count_of(it) <= arriving.count_of(it)
  }
}

// Two strands that meet for the first time since the last stop do so at this one.
proof fn meets_once(stop: Stop, spans: [Span], passed: Int) {
  require stop.is_right(spans), passed < stop.rank(), sweep.is_quiet(spans, passed, stop.rank())

  claim every a: Strand {
    every b: Strand {
      if is_strand(spans, a) and is_strand(spans, b) {
        are_new(a, b, stop, stop.starting.size)
          == (have_met(a, b, stop.rank()) and not have_met(a, b, passed))
      }
    }
  } by {
    geometry.reaches_its_ends(a.span, stop.position)
    geometry.reaches_its_ends(b.span, stop.position)
    geometry.contact_starts_here(a.span, b.span, stop.position)
  }
}

proof fn sorted_pairs_are_right(found: [IndexPair], unsorted: [IndexPair], spans: [Span]) {
  require lists_pairs(unsorted, spans, (a, b) => geometry.meet(a.span, b.span))
  require is_permutation(found, unsorted), found.sorted((a, b) => a < b), spans.size <= 1 << 56

  claim every (a, b) in found { a < b < spans.size and geometry.meet(spans[a], spans[b]) }
  claim every b in 0..spans.size {
    every a in 0..b {
      if geometry.meet(spans[a], spans[b]) { found.has((a, b)) }
    }
  }

  claim every j in 0..found.size {
    every i in 0..j { found[i] < found[j] }
  }

  prove every pair in found { found.count_of(pair) == 1 }
}
