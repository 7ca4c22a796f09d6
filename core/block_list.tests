import random

test "a BlockList agrees with a plain list" (seed: u32) {
  block_size = each(2, 3, 8)
  var rng = random.new(seed)
  var list = BlockList<Int>.new(block_size)
  var model = List<Int>()
  var last_id = 0
  for _ in 0..60 {
    at = rng.below(model.size + 1)
    count = rng.below(min(model.size - at, 20) + 1)
    items = List.filled_by(rng.below(12), i => last_id + i)
    last_id += items.size

    place = list.search(item => model[..at].has(item))
    expect list.item_before(place) == model.get(at - 1)

    var walker = place
    for i in at..model.size {
      expect list.item_at(walker) == model[i]
      walker = list.after(walker)
    }

    expect list.item_at(walker) is none

    list.replace(place, count, items)
    model.replace_range(at, at + count, items)
    expect list.blocks.flatten() == model
    expect list.blocks.all(block => 1 <= block.size <= block_size)
  }
}

test "a change across the edge of a block keeps both blocks" {
  var list = BlockList<Int>.new(4)
  list.replace(list.search(_ => true), 0, [1, 2, 3, 4, 5, 6])
  expect list.blocks == [[1, 2, 3], [4, 5, 6]]

  // These would fit in one block, but the next item would then split it again.
  list.replace(list.search(item => item < 3), 2, [])
  expect list.blocks == [[1, 2], [5, 6]]
}
