// The Bentley-Ottmann sweep.
//
// The sweep visits points by x and then by y, as if its line leaned a little. So it reaches a
// vertical segment's lower end first and then climbs it, and such segments need no special case.

must not panic

part sweep_proofs

import ./block_list { BlockList }
import ./event_queue { EventQueue, is_queued }
import ./geometry { Span, Strand, swap_rank }
import ./points { Position, final_rank }
import ./restated

// The largest `Size`, so every span's index fits in a `Strand`. No real list is this long, but a
// proof's lists have no limit, so a lemma that needs one requires this.
pub const max_spans = 1 << 56

// A point where some strand starts or ends, or where two cross.
pub type Stop {
  pub readonly position: Position,

  // The strands that started earlier and reach this point, from the steepest to the least steep.
  pub readonly arriving: List<Strand> = [],

  // The strands that start here, including any of no length.
  pub readonly starting: List<Strand> = [],

  // The strands of both kinds that go on past this point, from the least steep to the steepest.
  pub readonly leaving: List<Strand> = [],
}

pub spec fn Stop.rank(self) -> Int { @position.rank() }

// Whether each of the stop's lists has just the strands that it should, once each and in order.
pub spec fn Stop.is_right(self, spans: [Span]) -> Bool {
  @has_arriving(spans) and @has_starting(spans) and @has_leaving(spans)
}

pub spec fn Stop.has_arriving(self, spans: [Span]) -> Bool {
  lists(@arriving, spans, span => span.reaches(@position) and span.start_rank() < @rank())
    and @arriving.sorted((a, b) => a.span.steepness() > b.span.steepness())
}

pub spec fn Stop.has_starting(self, spans: [Span]) -> Bool {
  lists(@starting, spans, span => span.start_rank() == @rank())
}

pub spec fn Stop.has_leaving(self, spans: [Span]) -> Bool {
  lists(@leaving, spans, span => span.reaches(@position) and @rank() < span.end_rank())
    and @leaving.sorted((a, b) => a.span.steepness() < b.span.steepness())
}

// Whether there's one strand for each span that `is_listed`, and no other.
pub spec fn lists(strands: [Strand], spans: [Span], is_listed: fn(Span) -> Bool) -> Bool {
  every strand: Strand {
    strands.count_of(strand)
      == if is_strand(spans, strand) and is_listed(strand.span) { 1 } else { 0 }
  }
}

pub spec fn is_strand(spans: [Span], strand: Strand) -> Bool {
  strand.index < spans.size and spans[strand.index] == strand.span
}

// Whether no span starts or ends between two ranks, and no two spans first meet there.
pub spec fn is_quiet(spans: [Span], from: Int, to: Int) -> Bool {
  (every span in spans {
    not (from < span.start_rank() < to or from < span.end_rank() < to)
  })
    and every a in spans {
      every b in spans { not restated.contact_starts_between(a, b, from, to) }
    }
}

pub spec data Rank { value: Int }

pub type Sweep {
  // The strands that haven't been reached. The next one to start is last.
  waiting: List<Strand>,

  // The strands that the sweep line cuts, from bottom to top.
  active: BlockList<Strand>,

  // Where the active strands end, and the crossings found so far.
  events: EventQueue = EventQueue.new(),

  pub readonly spans: ProofOnly<List<Span>>,
  last_stop: ProofOnly<Rank> = proof_only(Rank { value: -1 }),
}
  claim @spans.size <= max_spans

// The rank of the last stop, or -1 before the first.
pub spec fn Sweep.passed(self) -> Int { @last_stop.value }

// What's true between one stop and the next.
pub spec fn Sweep.is_valid(self) -> Bool {
  opaque
  are_waiting(@waiting, @spans, @passed())
    and are_cut(@active.items(), @spans, @passed())
    and are_watched(@active.items(), @events.ranks(), @passed())
    and ends_are_queued(@spans, @events.ranks(), @passed())
    and every rank in @events.ranks() { rank > @passed() }
}

pub fn Sweep.new(spans: [Span]) -> Sweep {
  claim result.is_valid() and result.spans == spans and result.passed() == -1

  var waiting = List.filled_by(spans.size, index => Strand { span: spans[index], index })
  spec in_input_order = waiting
  waiting.sort_with((a, b) => starts_later(a, b))
  proof all_are_waiting(spans, in_input_order, waiting)
  active = BlockList<Strand>.new(block_list.block_size_for(spans.size))
  Sweep { waiting, active, spans: proof_only(spans) }
}

fn starts_later(a: Strand, b: Strand) -> Bool {
  claim result == (a.span.start_rank() > b.span.start_rank())

  a.span.start > b.span.start
}

// Moves on to the next stop, and returns it. Returns none once there are no more.
internal fn Sweep.next_stop(edit self) -> Stop? {
  spec from = (old self).passed()

  proved require @is_valid()
  claim @is_valid() and @spans == old @spans
  claim match result {
    some(stop) => stop.is_right(@spans) and from < stop.rank() and stop.rank() == @passed()
    none => @passed() == from
  }

  // Nothing is skipped.
  claim is_quiet(@spans, from, if result is some(stop) { stop.rank() } else { final_rank() })

  next = @next_position()
  proof nothing_is_skipped(self, rank_of(next))

  var stop = Stop { position: try next }
  spec before = self
  @take_events(edit stop)
  proof line_reaches_stop(before, stop.position, @events.ranks())
  @pass(edit stop)
  @last_stop = proof_only(Rank { value: stop.rank() })
  stop
}

fn Sweep.next_position(self) -> Position? {
  proved require @is_valid()
  claim @has_nothing_before(rank_of(result))
  claim if result is some(next) { next.rank() > @passed() }

  proof unfold @is_valid()
  next_strand = @waiting.last() else return @events.earliest()
  start = points.position_of(next_strand.span.start)
  event = @events.earliest() else return start
  proof points.ranks_are_in_order(event, start)
  if event.compare(start) < 0 { event } else { start }
}

// Takes everything that's due at the stop off the two queues.
fn Sweep.take_events(edit self, edit stop: Stop) {
  spec here = (old stop).rank()

  proved require @is_valid(), @passed() < here, @has_nothing_before(here), stop.starting.is_empty()
  claim stop == Stop { ..old stop, starting: stop.starting }
  claim identical(@active, old @active) and @spans == old @spans
  claim stop.has_starting(@spans) and are_waiting(@waiting, @spans, here)
  claim every rank in @events.ranks() { rank > here }
  claim every rank in (old @events).ranks() { rank == here or @events.ranks().has(rank) }
  claim ends_are_queued(@spans, @events.ranks(), here)

  spec start = self
  spec position = stop.position
  @events.remove_at(stop.position)
  while @waiting.last() is some(strand) and stop.position.is_at(strand.span.start) {
    invariant is_permutation(@waiting + stop.starting, start.waiting)

    proof geometry.reaches_its_ends(strand.span, position)
    stop.starting.push(strand)
    @waiting.pop()

    // The end of a strand of no length is this stop, which mustn't be visited again.
    if strand.span.end != strand.span.start { @events.add(points.position_of(strand.span.end)) }
  }

  proof starters_are_taken(start, position.rank(), @waiting, stop.starting, @events.ranks())
}

// Moves the sweep line past the stop. The strands that arrive there are next to each other on the
// line, and those that leave take their place.
fn Sweep.pass(edit self, edit stop: Stop) {
  spec here = (old stop).rank()

  proved require stop.arriving.is_empty(), stop.leaving.is_empty(), stop.has_starting(@spans)
  proved require is_at_stop(@active.items(), @spans, @events.ranks(), stop.position)
  claim stop.position == old stop.position and stop.is_right(@spans)
  claim @waiting == old @waiting and @spans == old @spans
  claim are_cut(@active.items(), @spans, here)
    and are_watched(@active.items(), @events.ranks(), here)
  claim every rank in (old @events).ranks() { @events.ranks().has(rank) }
  claim every rank in @events.ranks() { rank > here or (old @events).ranks().has(rank) }

  spec line = @active.items()
  spec queued = @events.ranks()
  position = stop.position
  place = @active.search(strand => strand.span.side_of(position) > 0)
  spec low = @active.index_of(place)

  var beyond = place
  while @active.item_at(beyond) is some(strand) and strand.span.side_of(position) == 0 {
    // The strands through the stop are a slice of the line.
    invariant low <= @active.index_of(beyond) <= line.size
      and stop.arriving == line[low..@active.index_of(beyond)]
    decreases line.size - @active.index_of(beyond)

    stop.arriving.push(strand)
    beyond = @active.after(beyond)
  }

  spec high = @active.index_of(beyond)
  proof arriving_are_found(line, @spans, queued, stop, low, high)
  stop.find_leaving(@spans)

  // Only strands that have just become neighbors are compared.
  proof new_neighbors_are_in_order(line, @spans, queued, stop, low, high)
  (below, above) = (@active.item_before(place), @active.item_at(beyond))
  if stop.leaving.is_empty() {
    @watch_neighbors(below, above)
  } else {
    @watch_neighbors(below, stop.leaving.first())
    @watch_neighbors(stop.leaving.last(), above)
  }

  @active.replace(place, stop.arriving.size, stop.leaving)
  proof new_line_is_cut(line, @spans, queued, stop, low, high)
  proof new_line_is_watched(line, @spans, queued, stop, low, high, @events.ranks())
}

fn Stop.find_leaving(edit self, spans: ProofOnly<List<Span>>) {
  proved require @has_arriving(spans), @has_starting(spans), @leaving.is_empty()
  claim self == Stop { ..old self, leaving: @leaving } and @has_leaving(spans)

  for at, strand in reverse @arriving {
    invariant every it: Strand {
      @leaving.count_of(it)
        == if @position.is_at(it.span.end) { 0 } else { @arriving[at..].count_of(it) }
    }

    invariant every it in @leaving {
      every i in 0..at { it.span.steepness() <= @arriving[i].span.steepness() }
    }

    if not @position.is_at(strand.span.end) { @leaving.push(strand) }
  }

  // Strands that pass through a point come out in the opposite order, so only new ones need a sort.
  proof if @starting.is_empty() { leaving_are_found(self, spans) }
  if @starting.is_empty() { return }
  for strand in @starting {
    if not @position.is_at(strand.span.end) { @leaving.push(strand) }
  }

  proof leaving_are_found(self, spans)
  spec unsorted = @leaving
  proof turns_follow_steepness(@leaving)
  @leaving.sort_with((a, b) => a.span.turn_to(b.span) > 0)
  prove every it: Strand { @leaving.count_of(it) == unsorted.count_of(it) }

  proof turns_follow_steepness(@leaving)
}

// Queues the point where two neighbors cross, if that's still ahead, which it is when the lower one
// is the steeper. A touch needs no event, since the sweep stops at every end anyway.
fn Sweep.watch_neighbors(edit self, below: Strand?, above: Strand?) {
  spec swap = swap_of(below, above)

  claim identical(self, Sweep { ..old self, events: @events })
  claim is_queued(@events.ranks(), swap)
  claim every rank in (old @events).ranks() { @events.ranks().has(rank) }
  claim every rank in @events.ranks() { rank == swap or (old @events).ranks().has(rank) }

  lower = below?.span else return
  upper = above?.span else return
  proof unfold swap_rank(lower, upper)
  if upper.turn_to(lower) > 0 and geometry.crosses(lower, upper) {
    @events.add(geometry.crossing_of(lower, upper))
  }
}

// Takes strands that leave or reach one point, in order of steepness. Returns the end of the bundle
// that begins at `first`, where a bundle is a run of strands that have the same direction.
internal fn bundle_end(strands: [Strand], first: Size) -> Size {
  require first < strands.size

  proved require every strand in strands { strand.span.has_length() }
  claim first < result <= strands.size
  claim every i in first..result {
    strands[i].span.steepness() == strands[first].span.steepness()
  }

  claim result == strands.size
    or strands[result].span.steepness() != strands[first].span.steepness()

  for next in first + 1..strands.size {
    proof geometry.steeper_is_a_left_turn(strands[first].span, strands[next].span)
    if strands[first].span.turn_to(strands[next].span) != 0 { return next }
  }

  strands.size
}
