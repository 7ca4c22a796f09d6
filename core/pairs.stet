// Lists the pairs of segments that meet.

must not panic

import ./geometry { Span, Strand }
import ./points
import ./sweep { Stop, Sweep, is_strand, strand_at }

type IndexPair = (Size, Size)

// Returns the indexes of each pair that meets, with the smaller one first, in order.
pub fn meeting_pairs(spans: [Span], with_joints: Bool) -> List<IndexPair> {
  claim every (a, b) in result {
    a < b < spans.size and is_wanted(spans[a], spans[b], with_joints)
  }

  claim every b in 0..spans.size {
    every a in 0..b {
      if is_wanted(spans[a], spans[b], with_joints) { result.has((a, b)) }
    }
  }

  claim every j in 0..result.size {
    every i in 0..j { result[i] < result[j] }
  }

  var found = List<IndexPair>(), line = Sweep.new(spans)
  loop {
    // Each wanted pair that has met so far is listed once.
    invariant lists_pairs(
      found,
      spans,
      (a, b) => have_met(a, b, line.passed()) and is_wanted(a.span, b.span, with_joints),
    )
    decreases points.final_rank() - line.passed()

    spec passed = sweep.Rank { value: line.passed() }
    stop = line.next_stop() else break
    if with_joints {
      add_new_pairs(edit found, stop, proof_only(spans), proof_only(passed))
    } else {
      add_new_pairs_without_joints(edit found, stop, proof_only(spans), proof_only(passed))
    }
  }

  spec unsorted = found
  found.sort()
  proof sorted_pairs_are_right(found, unsorted, spans, with_joints)
  found
}

pub spec fn is_wanted(a: Span, b: Span, with_joints: Bool) -> Bool {
  geometry.meet(a, b) and (with_joints or not geometry.make_joint(a, b))
}

// Adds each pair whose first shared point is this stop, so no pair comes up twice.
fn add_new_pairs(
  edit found: List<IndexPair>,
  stop: Stop,
  spans: ProofOnly<List<Span>>,
  passed: ProofOnly<sweep.Rank>,
) {
  proved require stop.is_right(spans),
    passed.value < stop.rank(),
    sweep.is_quiet(spans, passed.value, stop.rank())
  proved require lists_pairs(found, spans, (a, b) => have_met(a, b, passed.value))
  claim lists_pairs(found, spans, (a, b) => have_met(a, b, stop.rank()))

  spec arriving = stop.arriving
  spec starting = stop.starting
  prove every it in arriving { is_strand(spans, it) and it.span.has_length() }

  proof meets_once(stop, spans, passed.value)

  // Two strands that arrive in the same bundle overlap, and met where the later one started.
  var last: Size = 0
  for at, a in stop.arriving {
    // The strands from `at` to `last` are what's left of a bundle.
    invariant at <= last <= arriving.size
    invariant last == at
      or last == arriving.size
      or arriving[last].span.steepness() != arriving[last - 1].span.steepness()
    invariant lists_pairs(
      found,
      spans,
      (x, y) => have_met(x, y, passed.value)
        or are_paired(x, y, arriving, at)
        or are_paired(y, x, arriving, at),
    )

    if at == last { last = sweep.bundle_end(stop.arriving, at) }
    proof less_steep_come_after(arriving, at, last)
    add_pairs(edit found, a, stop.arriving[last..], spans)
  }

  for at, a in stop.starting {
    invariant lists_pairs(
      found,
      spans,
      (x, y) => have_met(x, y, passed.value) or are_new(x, y, stop, at),
    )

    prove starting.count_of(a) > 0

    add_pairs(edit found, a, stop.arriving, spans)
    add_pairs(edit found, a, stop.starting[..at], spans)
  }
}

// Like `add_new_pairs`, but leaves out the joints. It never visits them, since n strands that end
// at one point can make about n² joints and nothing to list.
fn add_new_pairs_without_joints(
  edit found: List<IndexPair>,
  stop: Stop,
  spans: ProofOnly<List<Span>>,
  passed: ProofOnly<sweep.Rank>,
) {
  proved require stop.is_right(spans),
    passed.value < stop.rank(),
    sweep.is_quiet(spans, passed.value, stop.rank())
  proved require lists_pairs(found, spans, (a, b) => have_met_unjoined(a, b, passed.value))
  claim lists_pairs(found, spans, (a, b) => have_met_unjoined(a, b, stop.rank()))

  // A strand that passes through the stop has no end there, so it makes no joint there.
  passing = stop.arriving.filter(it => not stop.position.is_at(it.span.end))
  add_arriving_pairs(edit found, stop, passing, spans)
  add_starting_pairs(edit found, stop, passing, spans)

  // Two strands with an end here make a joint, unless they set out together and so overlap.
  setting_out = stop.leaving.filter(it => stop.position.is_at(it.span.start))
  prove every it: Strand { setting_out.count_of(it) == Int(sets_out(it, stop)) }
  add_bundled_pairs(edit found, setting_out, spans)
  proof only_joints_are_skipped(stop, spans, passed.value)
}

// Pairs the strands that arrive from different directions, unless both end at the stop.
fn add_arriving_pairs(
  edit found: List<IndexPair>,
  stop: Stop,
  passing: [Strand],
  spans: ProofOnly<List<Span>>,
) {
  proved require stop.has_arriving(spans), are_passing(passing, stop)
  claim adds_pairs(
    found,
    old found,
    spans,
    (x, y) => arrive_unjoined(x, y, stop, stop.arriving.size),
  )

  prove every it in stop.arriving { is_strand(spans, it) and it.span.has_length() }
  prove every it in passing { is_strand(spans, it) and it.span.has_length() }
  for at, a in stop.arriving {
    invariant adds_pairs(found, old found, spans, (x, y) => arrive_unjoined(x, y, stop, at))

    proof counts_one_more(stop.arriving, at)
    others = if stop.position.is_at(a.span.end) { passing } else { stop.arriving[..] }
    add_pairs(edit found, a, less_steep_than(a, others), spans)
  }
}

// Pairs each strand that starts at the stop with each that passes through it.
fn add_starting_pairs(
  edit found: List<IndexPair>,
  stop: Stop,
  passing: [Strand],
  spans: ProofOnly<List<Span>>,
) {
  proved require stop.is_right(spans), are_passing(passing, stop)
  claim adds_pairs(found, old found, spans, (x, y) => starts_on(x, y, stop, stop.starting.size))

  for at, a in stop.starting {
    invariant adds_pairs(found, old found, spans, (x, y) => starts_on(x, y, stop, at))

    add_pairs(edit found, a, passing, spans)
  }
}

// Takes strands in order from the least steep to the steepest, and pairs those of one direction.
fn add_bundled_pairs(edit found: List<IndexPair>, strands: [Strand], spans: ProofOnly<List<Span>>) {
  proved require strands.sorted((a, b) => a.span.steepness() < b.span.steepness())
  proved require every it in strands {
    is_strand(spans, it) and it.span.has_length() and strands.count_of(it) == 1
  }

  claim every pair: IndexPair {
    found.count_of(pair)
      == (old found).count_of(pair) + Int(
        pair.0 < pair.1 < spans.size
          and are_bundled(strand_at(spans, pair.0), strand_at(spans, pair.1), strands, strands.size)
      )
  }

  for at, a in strands {
    invariant every pair: IndexPair {
      found.count_of(pair)
        == (old found).count_of(pair) + Int(
          pair.0 < pair.1 < spans.size
            and are_bundled(strand_at(spans, pair.0), strand_at(spans, pair.1), strands, at)
        )
    }

    last = sweep.bundle_end(strands, at)
    proof rest_of_bundle(strands, at, last)
    add_pairs(edit found, a, strands[at + 1..last], spans)
  }
}

// Takes strands in order from the steepest to the least steep.
fn less_steep_than(a: Strand, strands: [Strand]) -> [Strand] {
  proved require a.span.has_length(), every it in strands { it.span.has_length() }
  proved require strands.sorted((x, y) => x.span.steepness() > y.span.steepness())
  claim every it: Strand {
    result.count_of(it)
      == if it.span.steepness() < a.span.steepness() { strands.count_of(it) } else { 0 }
  }

  prove every b in strands {
    (a.span.turn_to(b.span) >= 0) == (b.span.steepness() >= a.span.steepness())
  } by {
    geometry.steeper_is_a_left_turn(a.span, b.span)
  }

  strands[strands.partition_point(b => a.span.turn_to(b.span) >= 0)..]
}

fn add_pairs(
  edit found: List<IndexPair>,
  a: Strand,
  others: [Strand],
  spans: ProofOnly<List<Span>>,
) {
  proved require is_strand(spans, a), every b in others { is_strand(spans, b) and b != a }
  claim every pair: IndexPair {
    found.count_of(pair) == (old found).count_of(pair) + times_paired(pair, spans, a, others)
  }

  for b in others { found.push((min(a.index, b.index), max(a.index, b.index))) }
}

// Whether the list has each pair that passes the test once, and no other.
spec fn lists_pairs(found: [IndexPair], spans: [Span], passes: fn(Strand, Strand) -> Bool) -> Bool {
  every pair: IndexPair {
    found.count_of(pair)
      == if pair.0 < pair.1 < spans.size
          and passes(strand_at(spans, pair.0), strand_at(spans, pair.1)) {
            1
          } else {
            0
          }
  }
}

spec fn times_paired(pair: IndexPair, spans: [Span], a: Strand, others: [Strand]) -> Int {
  if not pair.0 < pair.1 < spans.size { return 0 }
  (x, y) = (strand_at(spans, pair.0), strand_at(spans, pair.1))
  if x == a { others.count_of(y) } else if y == a { others.count_of(x) } else { 0 }
}

spec fn have_met(a: Strand, b: Strand, passed: Int) -> Bool {
  geometry.first_meet_between(a.span, b.span, -1, passed + 1)
}

// Whether both arrive, and the first is steeper and is among those that are done.
spec fn are_paired(a: Strand, b: Strand, arriving: [Strand], done: Int) -> Bool {
  require 0 <= done <= arriving.size

  arriving[..done].count_of(a) > 0
    and arriving.count_of(b) > 0
    and a.span.steepness() > b.span.steepness()
}

// Whether the two first meet at the stop, counting only the starting strands that are done.
spec fn are_new(a: Strand, b: Strand, stop: Stop, done: Int) -> Bool {
  require 0 <= done <= stop.starting.size

  stop.arriving.count_of(a) + stop.starting[..done].count_of(a) > 0
    and stop.arriving.count_of(b) + stop.starting[..done].count_of(b) > 0
    and geometry.look_newly_met(a.span, b.span, stop.position)
}

// Whether the list has gained each pair once for each way round that it passes the test.
spec fn adds_pairs(
  found: [IndexPair],
  before: [IndexPair],
  spans: [Span],
  passes: fn(Strand, Strand) -> Bool,
) -> Bool {
  every pair: IndexPair {
    found.count_of(pair)
      == before.count_of(pair)
        + if pair.0 < pair.1 < spans.size {
          Int(passes(strand_at(spans, pair.0), strand_at(spans, pair.1)))
            + Int(passes(strand_at(spans, pair.1), strand_at(spans, pair.0)))
        } else {
          0
        }
  }
}

spec fn have_met_unjoined(a: Strand, b: Strand, passed: Int) -> Bool {
  have_met(a, b, passed) and not geometry.meet_as_joint(a.span, b.span)
}

spec fn passes_through(a: Strand, stop: Stop) -> Bool {
  stop.arriving.count_of(a) > 0 and not stop.position.value().is_point(a.span.end)
}

spec fn are_passing(strands: [Strand], stop: Stop) -> Bool {
  (every it: Strand { strands.count_of(it) == Int(passes_through(it, stop)) })
    and strands.sorted((a, b) => a.span.steepness() > b.span.steepness())
}

spec fn sets_out(a: Strand, stop: Stop) -> Bool {
  stop.leaving.count_of(a) > 0 and stop.position.is_at(a.span.start)
}

spec fn arrive_unjoined(a: Strand, b: Strand, stop: Stop, done: Int) -> Bool {
  require 0 <= done <= stop.arriving.size

  are_paired(a, b, stop.arriving, done) and (passes_through(a, stop) or passes_through(b, stop))
}

spec fn starts_on(a: Strand, b: Strand, stop: Stop, done: Int) -> Bool {
  require 0 <= done <= stop.starting.size

  stop.starting[..done].count_of(a) > 0 and passes_through(b, stop)
}

// Whether both are in the list and have one direction, and either is among those that are done.
spec fn are_bundled(a: Strand, b: Strand, strands: [Strand], done: Int) -> Bool {
  require 0 <= done <= strands.size

  strands.count_of(a) > 0
    and strands.count_of(b) > 0
    and strands[..done].count_of(a) + strands[..done].count_of(b) > 0
    and a.span.steepness() == b.span.steepness()
}

proof fn counts_one_more(strands: [Strand], at: Int) {
  require 0 <= at < strands.size

  claim every it: Strand {
    strands[..at + 1].count_of(it) == strands[..at].count_of(it) + Int(it == strands[at])
      and strands[..at + 1].count_of(it) <= strands.count_of(it)
  }
}

proof fn rest_of_bundle(strands: [Strand], at: Int, last: Int) {
  require 0 <= at < last <= strands.size,
    strands.sorted((a, b) => a.span.steepness() < b.span.steepness())
  require strands[last - 1].span.steepness() == strands[at].span.steepness()
  require last == strands.size or strands[last].span.steepness() != strands[at].span.steepness()

  claim every it: Strand {
    strands[at + 1..last].count_of(it)
      == if it.span.steepness() == strands[at].span.steepness() {
        strands.count_of(it) - strands[..at + 1].count_of(it)
      } else {
        0
      }
  }
}

proof fn less_steep_come_after(arriving: [Strand], at: Int, last: Int) {
  require 0 <= at < last <= arriving.size,
    arriving.sorted((a, b) => a.span.steepness() > b.span.steepness())
  require arriving[last - 1].span.steepness() == arriving[at].span.steepness()
  require last == arriving.size or arriving[last].span.steepness() != arriving[at].span.steepness()

  claim every it: Strand {
    arriving[last..].count_of(it)
      == if it.span.steepness() < arriving[at].span.steepness() { arriving.count_of(it) } else { 0 }
  }

  claim every it: Strand {
    arriving[..at + 1].count_of(it) == arriving[..at].count_of(it) + Int(it == arriving[at])
      and arriving[..at + 1].count_of(it) <= arriving.count_of(it)
  }
}

// Two strands that meet for the first time since the last stop do so at this one.
proof fn meets_once(stop: Stop, spans: [Span], passed: Int) {
  require stop.is_right(spans), passed < stop.rank(), sweep.is_quiet(spans, passed, stop.rank())

  claim every a: Strand {
    every b: Strand {
      if is_strand(spans, a) and is_strand(spans, b) {
        are_new(a, b, stop, stop.starting.size)
          == (have_met(a, b, stop.rank()) and not have_met(a, b, passed))
      }
    }
  } by {
    geometry.reaches_its_ends(a.span, stop.position)
    geometry.reaches_its_ends(b.span, stop.position)
    geometry.contact_starts_here(a.span, b.span, stop.position)
  }
}

// What the three rules for a stop find is just what first meets there and isn't a joint.
proof fn only_joints_are_skipped(stop: Stop, spans: [Span], passed: Int) {
  require stop.is_right(spans), passed < stop.rank(), sweep.is_quiet(spans, passed, stop.rank())

  claim every a: Strand {
    every b: Strand {
      if is_strand(spans, a) and is_strand(spans, b) {
        Int(have_met_unjoined(a, b, stop.rank()))
          == Int(have_met_unjoined(a, b, passed))
            + Int(arrive_unjoined(a, b, stop, stop.arriving.size))
            + Int(arrive_unjoined(b, a, stop, stop.arriving.size))
            + Int(starts_on(a, b, stop, stop.starting.size))
            + Int(starts_on(b, a, stop, stop.starting.size))
            + Int(
              sets_out(a, stop) and sets_out(b, stop) and a.span.steepness() == b.span.steepness()
            )
      }
    }
  } by {
    geometry.reaches_its_ends(a.span, stop.position)
    geometry.reaches_its_ends(b.span, stop.position)
    geometry.contact_starts_here(a.span, b.span, stop.position)
    if are_new(a, b, stop, stop.starting.size) {
      geometry.joint_seen_at(a.span, b.span, stop.position)
    }
  }
}

proof fn sorted_pairs_are_right(
  found: [IndexPair],
  unsorted: [IndexPair],
  spans: [Span],
  with_joints: Bool,
) {
  require lists_pairs(unsorted, spans, (a, b) => is_wanted(a.span, b.span, with_joints))
  require is_permutation(found, unsorted), found.sorted((a, b) => a < b), spans.size <= 1 << 56

  claim every (a, b) in found {
    a < b < spans.size and is_wanted(spans[a], spans[b], with_joints)
  }

  claim every b in 0..spans.size {
    every a in 0..b {
      if is_wanted(spans[a], spans[b], with_joints) { found.has((a, b)) }
    }
  }

  claim every j in 0..found.size {
    every i in 0..j { found[i] < found[j] }
  }

  prove every pair in found { found.count_of(pair) == 1 }
}
