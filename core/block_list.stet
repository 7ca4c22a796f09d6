// A list that can be searched and changed in the middle without moving all of its items.
//
// The sweep's order changes as it moves, so it has no keys that a sorted map could use. Here the
// items are kept in short blocks: a search is two binary searches, and a change rewrites one block.

pub type BlockList<T: Plain> { blocks: List<List<T>>, block_size: Int } where block_size >= 2

// Where an item is, or the end of the list. It's only good until the list is next changed.
pub type Place { block: Size, offset: Size }

// No block is ever empty, or larger than `block_size`.
pub fn BlockList.new(block_size: Int = 128) -> BlockList<T> {
  require block_size >= 2

  BlockList { blocks: [], block_size }
}

// Returns the place of the first item that fails `is_before`. Those that pass must all come first.
pub fn BlockList.search(self, is_before: fn(T) -> Bool) -> Place {
  block = @blocks.partition_point(items => is_before(items[items.size - 1]))
  offset = if block < @blocks.size { @blocks[block].partition_point(is_before) } else { 0 }
  Place { block, offset }
}

// Returns none at the end of the list.
pub fn BlockList.item_at(self, place: Place) -> T? { (try @blocks.get(place.block))[place.offset] }

// Returns none at the start of the list.
pub fn BlockList.item_before(self, place: Place) -> T? {
  if place.offset > 0 { return @blocks[place.block][place.offset - 1] }
  (try @blocks.get(place.block - 1)).last()
}

// Returns the place that follows an item's.
pub fn BlockList.after(self, place: Place) -> Place {
  if place.offset + 1 < @blocks[place.block].size {
    Place { ..place, offset: place.offset + 1 }
  } else {
    Place { block: place.block + 1, offset: 0 }
  }
}

// Replaces the `count` items that begin at `place`.
pub fn BlockList.replace(edit self, place: Place, count: Size, items: [T]) {
  Place { block, offset } = @place_to_write(place)
  @join_blocks(block, offset + count)
  @blocks[block].replace_range(offset, offset + count, copy items)

  if @blocks[block].is_empty() {
    @blocks.remove(block)
  } else if @blocks[block].size > @block_size {
    @split_block(block)
  }
}

// The end of the list is in no block, so this moves it into the last one.
fn BlockList.place_to_write(edit self, place: Place) -> Place {
  if place.block < @blocks.size { return place }
  if @blocks.is_empty() { @blocks.push([]) }
  block = @blocks.size - 1
  Place { block, offset: @blocks[block].size }
}

// Moves the following blocks into this one, until it has at least `size` items.
fn BlockList.join_blocks(edit self, block: Size, size: Size) {
  var next = block + 1
  while @blocks[block].size < size {
    following = replace(edit @blocks[next], [])
    @blocks[block].append(following)
    next += 1
  }

  if next > block + 1 { @blocks.remove_range(block + 1, next) }
}

// Splits a block into even pieces, so that none starts out nearly empty.
fn BlockList.split_block(edit self, block: Size) {
  items = replace(edit @blocks[block], [])
  count = items.size.ceil_div(@block_size)
  pieces =
    List.filled_by(count, i => copy items[i * items.size / count..(i + 1) * items.size / count])
  @blocks.replace_range(block, block + 1, pieces)
}
