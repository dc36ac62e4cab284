// Narrows a search by position in a sorted list to the items in one zone, so that it takes a step
// or two however long the list is. A zone is 65,536 positions.
part proofs/directory

pub const zone_bits = 16

// For each zone before the last item's, `ends` has how many items are in it or an earlier one. So
// it's empty for a sequence that fits in one zone.
pub type Directory { pub readonly ends: List<Size> = [] }

// Is this the directory of items at these positions? A list of positions has only one.
pub spec fn Directory.fits(self, positions: [Int]) -> Bool {
  (every zone, count in @ends {
    count < positions.size and count == count_through(positions, last_in(zone))
  }) and every at in positions { at <= last_in(@ends.size) }
}

pub spec fn last_in(zone: Int) -> Int { (zone + 1) * 65_536 - 1 }

pub spec fn is_rising(positions: [Int]) -> Bool {
  every j in 0..positions.size {
    every i in 0..j { positions[i] < positions[j] }
  }
}

// How many of the positions are at or before `at`.
pub spec fn count_through(positions: [Int], at: Int) -> Int {
  opaque

  claim 0 <= result <= positions.size
  claim if is_rising(positions) {
    every i, position in positions { (i < result) == (position <= at) }
  }

  if positions.size == 0 { return 0 }
  count_through(positions[..positions.size - 1], at) + Int(positions[positions.size - 1] <= at)
}

pub fn Directory.new() -> Directory { Directory {} }

pub inline fn zone_of(at: Size) -> Size { at >> zone_bits }

// Returns the range of the items, of which there are `count`, that are in a zone.
pub inline fn Directory.items_in(self, zone: Size, count: Size) -> (Size, Size) {
  (if zone == 0 { 0 } else { @ends.get(zone - 1) else count }, @ends.get(zone) else count)
}

// Records that the last item, which has this index, is now at this position.
pub inline fn Directory.reach(edit self, at: Size, index: Size) {
  claim @ends.size == max(old @ends.size, zone_of(at))
  claim every zone, count in @ends {
    count == if zone < old @ends.size { (old @ends)[zone] } else { index }
  }

  while @ends.size < zone_of(at) { @ends.push(index) }
}

// Records that the items from `start` to `end` inclusive were replaced by ones that are at just
// those two positions. `before_end` of all the items now come before `end`. This goes over each
// zone of the range, and each between it and the last item, however few items there are.
pub fn Directory.replace(
  edit self,
  start: Size,
  end: Size,
  before_end: Size,
  old_count: Size,
  count: Size,
) {
  spec before = old @ends
  spec new_size = max(before.size, zone_of(end))

  proved require start <= end
  claim @ends.size <= new_size and (@ends.size == 0 or @ends[@ends.size - 1] != count)
  claim every zone in 0..new_size {
    earlier = before.get(zone) else old_count
    (@ends.get(zone) else count)
      == if zone < zone_of(start) {
        earlier
      } else if zone < zone_of(end) {
        before_end
      } else {
        earlier + count - old_count
      }
  }

  @ends.grow_to(zone_of(end), old_count)
  @ends[zone_of(start)..zone_of(end)].fill(before_end)
  for edit entry in @ends[zone_of(end)..] { entry += count - old_count }
  while @ends.last() == count { @ends.pop() }
}

pub fn Directory.memory_size(self) -> Size { @ends.size * 8 }
