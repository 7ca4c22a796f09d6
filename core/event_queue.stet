// The points ahead of the sweep line at which it has to stop. A point may be here many times.

must not panic

import ./points { Position }

pub type EventQueue { heap: Heap<Position> }
  claim is_heap(@heap.items(), is_earlier)

pub spec fn EventQueue.ranks(self) -> [Int] {
  opaque
  @heap.items().map(event => event.rank())
}

// Whether a queue has an event at this rank. The final rank stands for one that never happens.
pub spec fn is_queued(queued: [Int], rank: Int) -> Bool {
  rank == points.final_rank() or queued.has(rank)
}

pub fn EventQueue.new() -> EventQueue {
  claim result.ranks().size == 0

  EventQueue { heap: Heap() }
}

pub fn EventQueue.earliest(self) -> Position? {
  claim (result is none) == (@ranks().size == 0)
  claim if result is some(first) {
    @ranks().has(first.rank()) and every rank in @ranks() { first.rank() <= rank }
  }

  proof heap_root_is_minimum(@heap.items(), is_earlier)  // This is why it's the earliest.
  @heap.peek()
}

pub fn EventQueue.add(edit self, event: Position) {
  claim @ranks().has(event.rank()) and every rank in (old self).ranks() { @ranks().has(rank) }
  claim every rank in @ranks() { rank == event.rank() or (old self).ranks().has(rank) }

  spec all = @heap.items() + [event]
  proof goes_by_rank(all)
  @heap.push(event, is_earlier)
}

// Removes the events at a position, given that there are none before it.
internal fn EventQueue.remove_at(edit self, position: Position) {
  proved require every rank in @ranks() { rank >= position.rank() }
  claim every rank in @ranks() { rank > position.rank() and (old self).ranks().has(rank) }
  claim every rank in (old self).ranks() { rank == position.rank() or @ranks().has(rank) }

  spec before = @heap.items()
  prove every event in before { event.rank() >= position.rank() }
  while @heap.peek() is some(first) and first.compare(position) == 0 {
    invariant is_heap(@heap.items(), is_earlier)
    invariant every event in @heap.items() { before.has(event) }
    invariant every event in before { event.rank() == position.rank() or @heap.items().has(event) }
    decreases @heap.size

    proof points.ranks_are_in_order(first, position)
    proof goes_by_rank(@heap.items())
    @heap.pop(is_earlier)
  }

  proof goes_by_rank(@heap.items())
  proof heap_root_is_minimum(@heap.items(), is_earlier)
  proof if @heap.size > 0 { points.ranks_are_in_order(@heap.items()[0], position) }
}

fn is_earlier(a: Position, b: Position) -> Bool {
  claim result == (a.rank() < b.rank())

  proof points.ranks_are_in_order(a, b)
  a.compare(b) < 0
}

proof fn goes_by_rank(events: [Position]) { claim is_strict_weak_order(events, is_earlier) }
