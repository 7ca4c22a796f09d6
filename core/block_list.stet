// A list that can be searched and changed in the middle without moving all of its items.
//
// The sweep's order changes as it moves, so it has no keys that a sorted map could use. Here the
// items are kept in short blocks: a search is two binary searches, and a change rewrites one block.

must not panic

pub type BlockList<T: Plain> { pub readonly blocks: List<List<T>>, block_size: Int }
  where block_size >= 2
  claim every block in @blocks { 1 <= block.size <= @block_size }

// Where an item is, or the end of the list. It's only good until the list is next changed.
pub type Place { block: Size, offset: Size }

// The plain list that this one stands for.
pub spec fn BlockList.items(self) -> [T] {
  opaque
  joined(@blocks)
}

pub spec fn BlockList.has_place(self, place: Place) -> Bool {
  opaque
  if place.block < @blocks.size {
    place.offset < @blocks[place.block].size
  } else {
    place.block == @blocks.size and place.offset == 0
  }
}

// How many items come before the place.
pub spec fn BlockList.index_of(self, place: Place) -> Int {
  opaque
  joined(@blocks[..min(place.block, @blocks.size)]).size + place.offset
}

// Returns a block size for a list that will be given `count` items in all: a power of two that's
// about twice the cube root.
//
// A change moves the items of one block, and now and then adds or drops a block, which moves all
// the later ones. This size keeps the two costs level. With any fixed size, the second would grow
// with the square of the count.
pub fn block_size_for(count: Size) -> Int { 2 << count.bit_width().ceil_div(3) }

pub fn BlockList.new(block_size: Int) -> BlockList<T> {
  require block_size >= 2

  claim result.items().size == 0

  BlockList { blocks: [], block_size }
}

// Returns the place of the first item that fails `is_before`. Those that pass must all come first.
pub fn BlockList.search(self, is_before: fn(T) -> Bool) -> Place {
  spec index = @index_of(result)

  claim @has_place(result) and 0 <= index <= @items().size
  claim index == 0 or is_before(@items()[index - 1])
  claim index == @items().size or not is_before(@items()[index])

  block = @blocks.partition_point(items => is_before(items[items.size - 1]))
  offset = if block < @blocks.size { @blocks[block].partition_point(is_before) } else { 0 }

  proof if block > 0 { find_block(@blocks, block - 1) }
  proof if block < @blocks.size { find_block(@blocks, block) }
  Place { block, offset }
}

// Returns none at the end of the list.
internal fn BlockList.item_at(self, place: Place) -> T? {
  proved require @has_place(place)
  claim identical(result, @items().get(@index_of(place)))

  proof if place.block < @blocks.size { find_block(@blocks, place.block) }
  (try @blocks.get(place.block))[place.offset]
}

// Returns none at the start of the list.
internal fn BlockList.item_before(self, place: Place) -> T? {
  proved require @has_place(place)
  claim identical(result, @items().get(@index_of(place) - 1))

  proof if place.block > 0 { find_block(@blocks, place.block - 1) }
  if place.offset > 0 { return @blocks[place.block][place.offset - 1] }
  (try @blocks.get(place.block - 1)).last()
}

// Returns the place that follows an item's.
internal fn BlockList.after(self, place: Place) -> Place {
  proved require @has_place(place), @index_of(place) < @items().size
  claim @has_place(result) and @index_of(result) == @index_of(place) + 1

  if place.offset + 1 < @blocks[place.block].size {
    Place { ..place, offset: place.offset + 1 }
  } else {
    Place { block: place.block + 1, offset: 0 }
  }
}

// Replaces the `count` items that begin at `place`.
internal fn BlockList.replace(edit self, place: Place, count: Size, items: [T]) {
  spec before = (old self).items()
  spec index = (old self).index_of(place)

  proved require @has_place(place), 0 <= index, index + count <= before.size
  claim identical(@items(), before[..index] + items + before[index + count..])

  Place { block, offset } = place_to_write(edit @blocks, place)
  spec blocks = @blocks
  end = join_blocks(edit @blocks, block, offset + count)
  proof find_blocks(blocks, block, end)
  @blocks[block].replace_range(offset, offset + count, copy items)
  prove identical(
    joined(blocks[..block]) + @blocks[block] + joined(blocks[end..]),
    before[..index] + items + before[index + count..],
  )

  // Adding or dropping a block moves all the later ones, so keep as many as there were if we can.
  if end > block + 1 or not 1 <= @blocks[block].size <= @block_size {
    pieces = even_pieces(@blocks[block], @block_size, end - block)
    @blocks.replace_range(block, end, pieces)
  } else {
    proof find_block(@blocks, block)
  }
}

// The end of the list is in no block, so this moves it into the last one.
fn place_to_write<T: Plain>(edit blocks: List<List<T>>, place: Place) -> Place {
  if place.block < blocks.size { return place }
  if blocks.is_empty() { blocks.push([]) }
  block = blocks.size - 1
  Place { block, offset: blocks[block].size }
}

// Moves the following blocks' items into this one, until it has at least `size`. That leaves them
// empty, and it returns the end of that run of blocks.
fn join_blocks<T: Plain>(edit blocks: List<List<T>>, block: Size, size: Int) -> Size {
  spec before = old blocks

  proved require block < blocks.size, size <= joined(blocks[block..]).size
  claim block < result <= blocks.size and blocks.size == before.size and blocks[block].size >= size
  claim identical(blocks[block], joined(before[block..result]))
  claim identical(blocks[..block], before[..block])
    and identical(blocks[result..], before[result..])

  var next = block + 1
  while blocks[block].size < size {
    invariant identical(blocks[block], joined(before[block..next]))
    invariant identical(blocks[..block], before[..block]), identical(blocks[next..], before[next..])
    decreases blocks.size - next

    following = replace(edit blocks[next], [])
    blocks[block].append(following)
    next += 1
  }

  next
}

// Splits items evenly into the wanted number of pieces. It makes more if those would be too large,
// and fewer if some would be empty.
fn even_pieces<T: Plain>(items: [T], max_size: Int, wanted: Size) -> List<List<T>> {
  require max_size > 0

  claim identical(joined(result), items)
  claim every piece in result { 1 <= piece.size <= max_size }

  var pieces = List<List<T>>(), done: Size = 0
  while done < items.size {
    // The pieces so far make up the items that are done.
    invariant done <= items.size and identical(joined(pieces), items[..done])
    decreases items.size - done

    left = items.size - done
    size = left / max(left.ceil_div(max_size), min(wanted - pieces.size, left))
    pieces.push(copy items[done..done + size])
    done += size
  }

  pieces
}

spec fn joined<T: Exact>(blocks: [List<T>]) -> [T] { blocks.flat_map(block => block) }

// A block's items come between those of the blocks on either side.
proof fn find_block<T: Exact>(blocks: [List<T>], at: Int) {
  require 0 <= at < blocks.size

  claim identical(joined(blocks[..at + 1]), joined(blocks[..at]) + blocks[at])
  claim identical(joined(blocks), joined(blocks[..at]) + blocks[at] + joined(blocks[at + 1..]))
}

proof fn find_blocks<T: Exact>(blocks: [List<T>], from: Int, to: Int) {
  require 0 <= from <= to <= blocks.size

  claim identical(
    joined(blocks),
    joined(blocks[..from]) + joined(blocks[from..to]) + joined(blocks[to..]),
  )
}
