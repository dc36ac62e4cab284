// Which positions of a sequence are marked, kept as the edges where that changes.
import ./directory { Directory, block_bits, block_of }

// A position is marked if an odd number of edges are at or before it. The edges are in order, and
// each is at a position that's in the sequence, so a mark that reaches the end has no closing edge.
// There's therefore only one way to store a set of marks.
//
// An edge is kept as its offset in its block, so a marked stretch takes four bytes.
pub type Edges { offsets: List<u16> = [], directory: Directory = Directory.new() }

pub inline fn Edges.new() -> Edges { Edges {} }

pub inline fn Edges.is_empty(self) -> Bool { @offsets.is_empty() }

pub fn Edges.is_marked(self, at: Size) -> Bool { is_odd(@count_through(at)) }

pub inline fn Edges.ends_marked(self) -> Bool { is_odd(@offsets.size) }

pub fn Edges.memory_size(self) -> Size { @offsets.size * 2 + @directory.memory_size() }

// Adds an edge that comes after all the others.
pub inline fn Edges.push(edit self, at: Size) {
  @directory.reach(at, @offsets.size)
  @offsets.push(u16.wrap(at))
}

// Says whether the positions from `at` on are marked. It has to come after all the edges.
pub inline fn Edges.continue_as(edit self, at: Size, is_marked: Bool) {
  if is_marked != @ends_marked() { @push(at) }
}

// Adds a range of other marks, moved so that it starts at `to`.
pub inline fn Edges.append(edit self, source: Edges, start: Size, end: Size, to: Size) {
  if start == end { return }
  first = source.count_through(start)
  @continue_as(to, is_odd(first))
  source.each_edge(first, start, end, at => @push(at - start + to))
}

// Calls `visit` with the start and end of each marked stretch, as far as it's within a range.
pub inline fn Edges.each_stretch(self, start: Size, end: Size, visit: fn(Size, Size)) {
  first = @count_through(start)
  var is_marked = is_odd(first), last = start
  @each_edge(first, start, end, at => {
    if is_marked { visit(last, at) }
    (is_marked, last) = (not is_marked, at)
  })

  if is_marked and last < end { visit(last, end) }
}

// Returns the marks as they would be if a sequence of this size were reversed.
pub fn Edges.reversed(self, size: Size) -> Edges {
  var reversed = Edges.new()
  if @is_empty() { return reversed }
  reversed.offsets.reserve_exact(@offsets.size + 1)
  reversed.continue_as(0, @ends_marked())
  for block in reverse 0..=@directory.ends.size {
    (low, high) = @directory.items_in(block, @offsets.size)
    for offset in reverse @offsets[low..high] {
      at = (block << block_bits) + offset
      if at > 0 { reversed.push(size - at) }
    }
  }

  reversed
}

// Marks or unmarks a range of a sequence of this size.
pub fn Edges.overwrite(edit self, start: Size, end: Size, size: Size, is_marked: Bool) {
  if start >= end { return }
  low = if start == 0 { 0 } else { @count_through(start - 1) }
  high = @count_through(end)
  var patch = List<u16>()
  if is_odd(low) != is_marked { patch.push(u16.wrap(start)) }
  before_end = low + patch.size
  if is_odd(high) != is_marked and end < size { patch.push(u16.wrap(end)) }

  old_count = @offsets.size
  @offsets.replace_range(low, high, patch)
  @directory.replace(start, end, before_end, old_count, @offsets.size)
}

inline fn is_odd(count: Size) -> Bool { count & 1 == 1 }

// Returns how many edges are at or before a position.
inline fn Edges.count_through(self, at: Size) -> Size {
  (low, high) = @directory.items_in(block_of(at), @offsets.size)
  offset = u16.wrap(at)
  if high - low >= guess_size {
    // A binary search would wait for memory at each of its first steps.
    first = guess(low, high, offset)
    near = @offsets[first..first + guess_size]
    var count = u16(0)
    for k in 0..guess_size { count += u16(near[k] <= offset) }
    if (count > 0 or first == low) and (count < guess_size or first + guess_size == high) {
      return first + count
    }
  }

  low + @offsets[low..high].partition_point(edge => edge <= offset)
}

const guess_size = 32

// Returns the first of the edges that would surround an offset, if its block's were evenly spread.
inline fn guess(low: Size, high: Size, offset: u16) -> Size {
  middle = low + (((high - low) * offset) >> block_bits)
  max(min(middle - guess_size / 2, high - guess_size), low)
}

// Starts to load the edges near a position.
pub inline fn Edges.prefetch(self, at: Size) {
  (low, high) = @directory.items_in(block_of(at), @offsets.size)
  first = guess(low, high, u16.wrap(at))
  @offsets.prefetch(first)
  @offsets.prefetch(first + guess_size - 1)
}

// Calls `visit` with each edge that's after `start` and before `end`. `first` is the first one's
// index.
inline fn Edges.each_edge(self, first: Size, start: Size, end: Size, visit: fn(Size)) {
  var index = first, block = block_of(start)
  while index < @offsets.size and block <= block_of(end) {
    block_end = @directory.items_in(block, @offsets.size).1
    for offset in @offsets[index..block_end] {
      at = (block << block_bits) + offset
      if at >= end { return }
      visit(at)
    }

    (index, block) = (block_end, block + 1)
  }
}
