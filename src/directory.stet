// Narrows a search by position in a sorted list to the items in one block, so that it takes a step
// or two however long the list is.

pub const block_bits = 16

// For each block before the last item's, `ends` has how many items are in it or an earlier one. So
// it's empty for a sequence that fits in one block.
pub type Directory { pub readonly ends: List<Size> = [] }

// Is this the directory of items at these positions? A list of positions has only one.
pub spec fn Directory.fits(self, positions: [Int]) -> Bool {
  (every block, count in @ends {
    count < positions.size and count == count_through(positions, last_in(block))
  }) and every at in positions { at <= last_in(@ends.size) }
}

pub spec fn last_in(block: Int) -> Int { (block + 1) * 65_536 - 1 }

pub spec fn is_rising(positions: [Int]) -> Bool {
  every j in 0..positions.size {
    every i in 0..j { positions[i] < positions[j] }
  }
}

// How many of the positions are at or before `at`.
pub spec fn count_through(positions: [Int], at: Int) -> Int {
  opaque

  claim 0 <= result <= positions.size
  claim if is_rising(positions) {
    every i, position in positions { (i < result) == (position <= at) }
  }

  if positions.size == 0 { return 0 }
  count_through(positions[..positions.size - 1], at) + Int(positions[positions.size - 1] <= at)
}

pub proof fn Directory.block_is_found(self, positions: [Int], index: Int) {
  spec block = positions[index] / 65_536

  require is_rising(positions), @fits(positions), 0 <= index < positions.size, positions[index] >= 0

  claim block <= @ends.size
  claim every b, count in @ends { (count <= index) == (b < block) }
}

pub fn Directory.new() -> Directory { Directory {} }

pub inline fn block_of(at: Size) -> Size { at >> block_bits }

// Returns the range of the items, of which there are `count`, that are in a block.
pub inline fn Directory.items_in(self, block: Size, count: Size) -> (Size, Size) {
  (if block == 0 { 0 } else { @ends.get(block - 1) else count }, @ends.get(block) else count)
}

// Records that the last item, which has this index, is now at this position.
pub inline fn Directory.reach(edit self, at: Size, index: Size) {
  claim @ends.size == max(old @ends.size, block_of(at))
  claim every block, count in @ends {
    count == if block < old @ends.size { (old @ends)[block] } else { index }
  }

  while @ends.size < block_of(at) { @ends.push(index) }
}

// Records that the items from `start` to `end` inclusive were replaced by ones that are at just
// those two positions. `before_end` of all the items now come before `end`. This goes over each
// block of the range, and each between it and the last item, however few items there are.
pub fn Directory.replace(
  edit self,
  start: Size,
  end: Size,
  before_end: Size,
  old_count: Size,
  count: Size,
) {
  spec before = old @ends
  spec new_size = max(before.size, block_of(end))

  proved require start <= end
  claim @ends.size <= new_size and (@ends.size == 0 or @ends[@ends.size - 1] != count)
  claim every block in 0..new_size {
    earlier = before.get(block) else old_count
    (@ends.get(block) else count)
      == if block < block_of(start) {
        earlier
      } else if block < block_of(end) {
        before_end
      } else {
        earlier + count - old_count
      }
  }

  @ends.grow_to(block_of(end), old_count)
  @ends[block_of(start)..block_of(end)].fill(before_end)
  for edit entry in @ends[block_of(end)..] { entry += count - old_count }
  while @ends.last() == count { @ends.pop() }
}

pub fn Directory.memory_size(self) -> Size { @ends.size * 8 }
