// Which positions of a sequence are marked, kept as the edges where that changes.
part proofs/edges

import ./directory { Directory, zone_bits, zone_of, count_through, is_rising, last_in }

// A position is marked if an odd number of edges are at or before it. The edges are in order, and
// each is at a position that's in the sequence, so a mark that reaches the end has no closing edge.
// There's therefore only one way to store a set of marks.
//
// An edge is kept as its offset in its zone, so a marked stretch takes four bytes. Its whole
// position is only there for the proofs.
pub type Edges {
  offsets: List<u16> = [],
  directory: Directory = Directory.new(),
  positions: ProofOnly<List<Int>> = proof_only([]),
}
  claim @positions.size == @offsets.size and is_rising(@positions)
  claim every i, at in @positions { 0 <= at <= 1 << 56 and @offsets[i] == at % 65_536 }
  claim @directory.fits(@positions)

// Is this position marked?
pub spec fn Edges.has(self, at: Int) -> Bool { count_through(@positions, at) % 2 == 1 }

// Are all the edges inside a sequence of this size?
pub spec fn Edges.is_within(self, size: Int) -> Bool {
  every at in @positions { at < size }
}

pub Edges is Equal {
  fn equals(self, other: Edges) -> Bool {
    claim result == every at: Size { @has(at) == other.has(at) }

    proof if @offsets == other.offsets and @directory == other.directory {
      stored_alike(self, other)
    }

    proof if every at: Size { @has(at) == other.has(at) } { one_way_to_store(self, other) }
    @offsets == other.offsets and @directory == other.directory
  }
}

pub inline fn Edges.new() -> Edges {
  claim result.is_within(0)
  claim every at: Int { not result.has(at) }

  Edges {}
}

pub inline fn Edges.is_empty(self) -> Bool { @offsets.is_empty() }

pub fn Edges.is_marked(self, at: Size) -> Bool {
  claim result == @has(at)

  is_odd(@count_through(at))
}

pub inline fn Edges.ends_marked(self) -> Bool {
  claim every at: Int {
    if @is_within(at + 1) { result == @has(at) }
  }

  is_odd(@offsets.size)
}

pub fn Edges.memory_size(self) -> Size { @offsets.size * 2 + @directory.memory_size() }

pub inline fn Edges.reserve(edit self, count: Size) {
  claim identical(self, old self)

  @offsets.reserve_exact(count)
}

// Adds an edge that comes after all the others.
pub inline fn Edges.push(edit self, at: Size) {
  proved require @is_within(at)
  claim @is_within(at + 1)
  claim every i: Int {
    @has(i) == if i < at { (old self).has(i) } else { not (old self).has(at - 1) }
  }

  @directory.reach(at, @offsets.size)
  @offsets.push(u16.wrap(at))
  @positions = proof_only(@positions + [at])
}

// Says whether the positions from `at` on are marked. It has to come after all the edges.
pub inline fn Edges.continue_as(edit self, at: Size, is_marked: Bool) {
  proved require @is_within(at)
  claim @is_within(at + 1)
  claim every i: Int {
    @has(i) == if i < at { (old self).has(i) } else { is_marked }
  }

  if is_marked != @ends_marked() { @push(at) }
}

// Adds a range of other marks, moved so that it starts at `to`.
pub inline fn Edges.append(edit self, source: Edges, start: Size, end: Size, to: Size) {
  proved require start <= end and @is_within(to)
  claim @is_within(to + end - start)
  claim every i in 0..to { @has(i) == (old self).has(i) }
  claim every i in to..to + end - start { @has(i) == source.has(i - to + start) }

  if start == end { return }
  var walk = source.walk(start, end)
  @continue_as(to, walk.is_marked())
  while walk.step() {
    invariant identical(walk.edges, source) and walk.end == end and start <= walk.at < end
    invariant @is_within(walk.at - start + to + 1)
    invariant every i: Int {
      @has(i) == if i < to { (old self).has(i) } else { source.has(min(i - to + start, walk.at)) }
    }

    @push(walk.at - start + to)
  }
}

// Returns the marks as they would be if a sequence of this size were reversed.
pub fn Edges.reversed(self, size: Size) -> Edges {
  proved require @is_within(size)
  claim result.is_within(size)
  claim every at in 0..size { result.has(at) == @has(size - 1 - at) }

  var reversed = Edges.new()
  if @is_empty() { return reversed }
  reversed.offsets.reserve_exact(@offsets.size + 1)
  reversed.continue_as(0, @ends_marked())
  for zone in reverse 0..@directory.ends.size + 1 {
    invariant @is_reversed_from(count_through(@positions, last_in(zone - 1)), reversed, size)

    (low, high) = @directory.items_in(zone, @offsets.size)
    for i, offset in reverse @offsets[low..high] {
      invariant @is_reversed_from(low + i, reversed, size)

      at = (zone << zone_bits) + offset
      if at > 0 { reversed.push(size - at) }
    }
  }

  reversed
}

// Has `reversed` been given the edges from this index on?
spec fn Edges.is_reversed_from(self, index: Int, reversed: Edges, size: Int) -> Bool {
  done = if 0 <= index < @positions.size { min(size - @positions[index] + 1, size) } else { 1 }
  reversed.is_within(done) and every at in 0..size {
    reversed.has(at) == (max(count_through(@positions, size - 1 - at), index) % 2 == 1)
  }
}

// Marks or unmarks a range of a sequence of this size.
pub fn Edges.overwrite(edit self, start: Size, end: Size, size: Size, is_marked: Bool) {
  proved require end <= size and @is_within(size)
  claim @is_within(size)
  claim every at in 0..size {
    @has(at) == if start <= at < end { is_marked } else { (old self).has(at) }
  }

  if start >= end { return }
  low = if start == 0 { 0 } else { @count_through(start - 1) }
  high = @count_through(end)

  // If nothing changes, the directory isn't stretched to reach the range and then cut back.
  if low == high and is_odd(low) == is_marked { return }
  var patch = List<u16>()
  if is_odd(low) != is_marked { patch.push(u16.wrap(start)) }
  before_end = low + patch.size
  if is_odd(high) != is_marked and end < size { patch.push(u16.wrap(end)) }

  spec before = @positions
  spec opening: [Int] = if is_odd(low) != is_marked { [start] } else { [] }
  spec closing: [Int] = if is_odd(high) != is_marked and end < size { [end] } else { [] }
  @positions = proof_only(before[..low] + opening + closing + before[high..])
  prove is_rising(@positions)
  prove every at: Int {
    count_through(@positions, at)
      == if at < start {
        count_through(before, at)
      } else if at < end {
        before_end
      } else {
        count_through(before, at) + @positions.size - before.size
      }
  }

  old_count = @offsets.size
  @offsets.replace_range(low, high, patch)
  @directory.replace(start, end, before_end, old_count, @offsets.size)
}

inline fn is_odd(count: Size) -> Bool { count & 1 == 1 }

// Returns how many edges are at or before a position.
inline fn Edges.count_through(self, at: Size) -> Size {
  claim result == count_through(@positions, at)

  (low, high) = @directory.items_in(zone_of(at), @offsets.size)
  offset = u16.wrap(at)
  spec answer = count_through(@positions, at)

  // Within one zone, offsets are in the order of their positions.
  prove every i in low..high { (@offsets[i] <= offset) == (i < answer) }

  if high - low >= guess_size {
    // A binary search would wait for memory at each of its first steps.
    first = guess(low, high, offset)
    near = @offsets[first..first + guess_size]
    var count = u16(0)
    for k in 0..guess_size {
      invariant count == max(min(answer - first, k), 0)

      count += u16(near[k] <= offset)
    }

    if (count > 0 or first == low) and (count < guess_size or first + guess_size == high) {
      return first + count
    }
  }

  low + @offsets[low..high].partition_point(edge => edge <= offset)
}

const guess_size = 32

// Returns the first of the edges that would surround an offset, if its zone's were evenly spread.
inline fn guess(low: Size, high: Size, offset: u16) -> Size {
  middle = low + (((high - low) * offset) >> zone_bits)
  max(min(middle - guess_size / 2, high - guess_size), low)
}

// Starts to load the edges near a position.
pub inline fn Edges.prefetch(self, at: Size) {
  (low, high) = @directory.items_in(zone_of(at), @offsets.size)
  first = guess(low, high, u16.wrap(at))
  @offsets.prefetch(first)
  @offsets.prefetch(first + guess_size - 1)
}

// Goes forward through a range of the marks, from one edge to the next.
pub type Walk {
  pub readonly edges: read Edges,
  pub readonly at: Size,
  pub readonly end: Size,
  index: Size,  // The next edge.
  zone: Size,   // That edge is in this zone or a later one.
}
  claim @at >= @end or @index == count_through(@edges.positions, @at)
  claim count_through(@edges.positions, last_in(@zone - 1)) <= @index

pub inline fn Edges.walk(self, start: Size, end: Size) -> Walk {
  claim identical(result.edges, self) and result.at == start and result.end == end

  Walk { edges: self, at: start, end, index: @count_through(start), zone: zone_of(start) }
}

pub inline fn Walk.is_marked(self) -> Bool {
  proved require @at < @end
  claim result == @edges.has(@at)

  is_odd(@index)
}

// This falls with each stretch that's returned. A loop that says `decreases` of it is seen to end
// from the code alone, which is what an importer with `must terminate` needs.
pub inline fn Walk.steps_left(self) -> Int {
  if @at >= @end { 0 } else { max(@edges.offsets.size - @index, 0) + 1 }
}

// Moves to the next edge, or returns false if the range has no more.
pub inline fn Walk.step(edit self) -> Bool {
  proved require @at < @end
  claim identical(@edges, old @edges) and @end == old @end
  claim if result {
    old @at < @at < @end and @edges.has(@at) != @edges.has(old @at)
  } else {
    @at == old @at
  }

  claim every i in old @at..if result { @at } else { @end } { @edges.has(i) == @edges.has(old @at) }

  offset = @edges.offsets.get(@index) else return false
  while @edges.directory.ends.get(@zone) is some(count) and count <= @index {
    invariant count_through(@edges.positions, last_in(@zone - 1)) <= @index

    if @zone >= zone_of(@end) { return false }
    @zone += 1
  }

  at = (@zone << zone_bits) + offset
  prove at == @edges.positions[@index]
  if at >= @end { return false }
  (@at, @index) = (at, @index + 1)
  true
}

// Moves past the next marked stretch, and returns as much of it as is in the range.
pub inline fn Walk.next_stretch(edit self) -> (Size, Size)? {
  claim identical(@edges, old @edges) and @end == old @end
  claim if result is some((first, last)) {
    old @at <= first < last <= @end
      and @at == last
      and (last == @end or not @edges.has(last))
      and every i in old @at..last { @edges.has(i) == (i >= first) }
  } else {
    every i in old @at..@end { not @edges.has(i) }
  }

  if @at >= @end or not (@is_marked() or @step()) { return none }
  first = @at
  if not @step() { @at = @end }
  (first, @at)
}
