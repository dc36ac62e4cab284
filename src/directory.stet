// Narrows a search by position in a sorted list to the items in one block, so that it takes a step
// or two however long the list is.

pub const block_bits = 16

// For each block before the last item's, `ends` has how many items are in it or an earlier one. So
// it's empty for a sequence that fits in one block.
pub type Directory { pub readonly ends: List<Size> = [] }

pub fn Directory.new() -> Directory { Directory {} }

pub inline fn block_of(at: Size) -> Size { at >> block_bits }

// Returns the range of the items, of which there are `count`, that are in a block.
pub inline fn Directory.items_in(self, block: Size, count: Size) -> (Size, Size) {
  (if block == 0 { 0 } else { @ends.get(block - 1) else count }, @ends.get(block) else count)
}

// Records that the last item, which has this index, is now at this position.
pub inline fn Directory.reach(edit self, at: Size, index: Size) {
  claim @ends.size == max(old @ends.size, block_of(at))
  claim every block, count in @ends {
    count == if block < old @ends.size { (old @ends)[block] } else { index }
  }

  while @ends.size < block_of(at) { @ends.push(index) }
}

// Records that the items from `start` to `end` inclusive were replaced by ones that are at just
// those two positions. `before_end` of all the items now come before `end`.
pub fn Directory.replace(
  edit self,
  start: Size,
  end: Size,
  before_end: Size,
  old_count: Size,
  count: Size,
) {
  @ends.grow_to(block_of(end), old_count)
  @ends[block_of(start)..block_of(end)].fill(before_end)
  for edit entry in @ends[block_of(end)..] { entry += count - old_count }
  while @ends.last() == count { @ends.pop() }
}

pub fn Directory.memory_size(self) -> Size { @ends.size * 8 }
