// The Bentley-Ottmann sweep.
//
// The sweep visits points by x and then by y, as if its line leaned a little. So it reaches a
// vertical segment's lower end first and then climbs it, and such segments need no special case.

import ./block_list { BlockList }
import ./event_queue { EventQueue }
import ./geometry { Span, Strand }
import ./points { Position }

// A point where some strand starts or ends, or where two cross.
pub type Stop {
  pub readonly position: Position,

  // The strands that started earlier and reach this point, from the steepest to the least steep.
  pub readonly arriving: List<Strand> = [],

  // The strands that start here, including any of no length.
  pub readonly starting: List<Strand> = [],

  // The strands of both kinds that go on past this point, from the least steep to the steepest.
  pub readonly leaving: List<Strand> = [],
}

pub type Sweep {
  // The strands that haven't been reached. The next one to start is last.
  waiting: List<Strand>,

  // The strands that the sweep line cuts, from bottom to top.
  active: BlockList<Strand> = BlockList.new(),

  // Where the active strands end, and the crossings found so far.
  events: EventQueue = EventQueue.new(),
}

pub fn Sweep.new(spans: [Span]) -> Sweep {
  var waiting = List.filled_by(spans.size, index => Strand { span: spans[index], index })
  waiting.sort_with((a, b) => a.span.start > b.span.start)
  Sweep { waiting }
}

// Moves on to the next stop, and returns it. Returns none once there are no more.
pub fn Sweep.next_stop(edit self) -> Stop? {
  var stop = Stop { position: try @next_position() }
  @take_events(edit stop)
  @pass(edit stop)
  stop
}

fn Sweep.next_position(self) -> Position? {
  claim if result is some(next) {
    every rank in @events.ranks() { next.rank() <= rank }
  }

  next_strand = @waiting.last() else return @events.earliest()
  start = points.position_of(next_strand.span.start)
  event = @events.earliest() else return start
  proof points.ranks_are_in_order(event, start)
  if event.compare(start) < 0 { event } else { start }
}

// Takes everything that's due at the stop off the two queues.
fn Sweep.take_events(edit self, edit stop: Stop) {
  proved require every rank in @events.ranks() { stop.position.rank() <= rank }

  @events.remove_at(stop.position)
  while @waiting.last() is some(strand) and stop.position.is_at(strand.span.start) {
    stop.starting.push(strand)
    @waiting.pop()

    // The end of a strand of no length is this stop, which mustn't be visited again.
    if strand.span.end != strand.span.start { @events.add(points.position_of(strand.span.end)) }
  }
}

// Moves the sweep line past the stop. The strands that arrive there are next to each other on the
// line, and those that leave take their place.
fn Sweep.pass(edit self, edit stop: Stop) {
  proved require stop.arriving.is_empty()

  position = stop.position
  place = @active.search(strand => strand.span.side_of(position) > 0)

  var beyond = place
  while @active.item_at(beyond) is some(strand) and strand.span.side_of(position) == 0 {
    invariant @active.has_place(beyond)
    invariant @active.index_of(beyond) == @active.index_of(place) + stop.arriving.size
    invariant @active.index_of(beyond) <= @active.items().size
    decreases @active.items().size - @active.index_of(beyond)

    stop.arriving.push(strand)
    beyond = @active.after(beyond)
  }

  stop.find_leaving()

  // Only strands that have just become neighbors are compared.
  (below, above) = (@active.item_before(place), @active.item_at(beyond))
  if stop.leaving.is_empty() {
    @watch_neighbors(below, above)
  } else {
    @watch_neighbors(below, stop.leaving.first())
    @watch_neighbors(stop.leaving.last(), above)
  }

  @active.replace(place, stop.arriving.size, stop.leaving)
}

fn Stop.find_leaving(edit self) {
  for strand in reverse @arriving {
    if not @position.is_at(strand.span.end) { @leaving.push(strand) }
  }

  // Strands that pass through a point come out in the opposite order, so only new ones need a sort.
  if @starting.is_empty() { return }
  for strand in @starting {
    if not @position.is_at(strand.span.end) { @leaving.push(strand) }
  }

  @leaving.sort_with((a, b) => a.span.turn_to(b.span) > 0)
}

// Queues the point where two neighbors cross, if that's still ahead, which it is when the lower one
// is the steeper. A touch needs no event, since the sweep stops at every end anyway.
fn Sweep.watch_neighbors(edit self, below: Strand?, above: Strand?) {
  lower = below?.span else return
  upper = above?.span else return
  if upper.turn_to(lower) > 0 and geometry.crosses(lower, upper) {
    @events.add(geometry.crossing_of(lower, upper))
  }
}

// Takes strands that leave or reach one point, in order of steepness, and calls `visit` with the
// range of each bundle, which is a run of strands that have the same direction.
pub fn each_bundle(strands: [Strand], visit: fn(Size, Size)) {
  var first = 0
  for next in 1..=strands.size {
    if next == strands.size or strands[first].span.turn_to(strands[next].span) != 0 {
      visit(first, next)
      first = next
    }
  }
}
