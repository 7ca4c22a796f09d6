import random

test "a BlockList agrees with a plain list" (seed: u32) {
  block_size = each(2, 3, 8)
  var rng = random.new(seed)
  var list = BlockList<Int>.new(block_size)
  var model = List<Int>()
  var last_id = 0
  for _ in 0..60 {
    at = rng.below(model.size + 1)
    count = rng.below(min(model.size - at, 20) + 1)
    items = List.filled_by(rng.below(12), i => last_id + i)
    last_id += items.size

    place = list.search(item => model[..at].has(item))
    expect list.item_before(place) == model.get(at - 1)

    var walker = place
    for i in at..model.size {
      expect list.item_at(walker) == model[i]
      walker = list.after(walker)
    }

    expect list.item_at(walker) is none

    list.replace(place, count, items)
    model.replace_range(at, at + count, items)
    expect list.blocks.flatten() == model
    expect list.blocks.all(block => 1 <= block.size <= block_size)
  }
}
