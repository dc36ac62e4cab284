// A sparse layer over a sequence: some positions have a symbol, and most have none.
part proofs/runs

import ./directory { Directory, zone_of }
import ./opposites { Opposites }

// The positions from `start` up to but not including `end`, which all hold one symbol.
pub data Run { start: Size, end: Size, symbol: u8 }

// The runs are in order, none is empty, and two that touch have different symbols. So there's only
// one way to store a layer. The directory goes by the last position of each.
pub type Runs { pub readonly list: List<Run> = [], directory: Directory = Directory.new() }
  claim every run in @list { run.start < run.end }
  claim every j in 0..@list.size {
    every i in 0..j { @list[i].end <= @list[j].start }
  }
  claim every i in 1..@list.size {
    @list[i - 1].end < @list[i].start or @list[i - 1].symbol != @list[i].symbol
  }
  claim every zone, count in @directory.ends {
    count < @list.size
      and zone_of(@list[count].end - 1) > zone
      and (count == 0 or zone_of(@list[count - 1].end - 1) <= zone)
  }
  claim every run in @list { zone_of(run.end - 1) <= @directory.ends.size }

// The symbol that a position has, if it has one.
pub spec fn Runs.at(self, at: Int) -> u8? {
  opaque

  claim every run in @list {
    if run.start <= at < run.end { result == run.symbol }
  }

  claim if result is not none {
    any run in @list { run.start <= at < run.end }
  }

  @list.first_where(run => run.start <= at < run.end)?.symbol
}

// What `memory_size` and the choice of alphabet count for a run. One may really take fewer.
pub const bytes_per_run = 24

pub inline fn Runs.new() -> Runs {
  claim every at: Int { result.at(at) is none }

  Runs {}
}

pub fn Runs.get(self, at: Size) -> u8? {
  claim result == @at(at)

  run = try @list.get(@first_ending_after(at))
  if run.start <= at { run.symbol } else { none }
}

// Returns the runs that have a position in the range. The first and last may reach outside it.
pub fn Runs.overlapping(self, start: Size, end: Size) -> [Run] {
  claim @are_overlapping(result, start, end)

  if start >= end { return @list[..0] }
  var last = @first_ending_after(end)
  if last < @list.size and @list[last].start < end { last += 1 }
  @list[@first_ending_after(start)..last]
}

// Are these just the runs that have a position in a range, and in order?
pub spec fn Runs.are_overlapping(self, runs: [Run], start: Int, end: Int) -> Bool {
  (every run in runs { max(run.start, start) < min(run.end, end) and @list.has(run) })
    and (every run in @list {
      if max(run.start, start) < min(run.end, end) { runs.has(run) }
    })
    and every j in 0..runs.size {
      every i in 0..j { runs[i].end <= runs[j].start }
    }
}

// Returns true if no run is in a range, or reaches across an empty one.
pub inline fn Runs.is_clear(self, start: Size, end: Size) -> Bool {
  claim result == every run in @list { run.end <= start or run.start >= end }
  claim if result {
    every at in start..end { @at(at) is none }
  }

  if @list.is_empty() { return true }

  // Most ranges end before the first run that reaches their zone, so there's nothing to search.
  run = @list.get(@directory.items_in(zone_of(start), @list.size).0) else return true
  run.start >= end or @is_clear_within_zone(start, end)
}

fn Runs.is_clear_within_zone(self, start: Size, end: Size) -> Bool {
  run = @list.get(@first_ending_after(start)) else return true
  run.start >= end
}

pub fn Run.size(self) -> Size { @end - @start }

// Returns the part of a run that's in a range that it overlaps. It isn't a method, since importers
// can call those of Run.
pub fn clip(run: Run, start: Size, end: Size) -> Run {
  require max(run.start, start) < min(run.end, end)

  Run { start: max(run.start, start), end: min(run.end, end), symbol: run.symbol }
}

pub fn Runs.memory_size(self) -> Size { @list.size * bytes_per_run + @directory.memory_size() }

pub inline fn Runs.reserve(edit self, count: Size) {
  claim identical(self, old self)

  @list.reserve_exact(count)
}

// Adds a run that comes after all the others.
pub fn Runs.push(edit self, run: Run) {
  require run.start < run.end
  require @list.is_empty() or @list[@list.size - 1].end <= run.start

  claim every at: Int {
    @at(at) == if run.start <= at < run.end { run.symbol } else { (old self).at(at) }
  }

  if edit @list.last() is some(last) and last.end == run.start and last.symbol == run.symbol {
    last.end = run.end
  } else {
    @list.push(run)
  }

  @directory.reach(run.end - 1, @list.size - 1)
}

// Adds a range of another layer, moved so that it starts at `to`.
pub fn Runs.append(edit self, source: Runs, start: Size, end: Size, to: Size) {
  require @list.is_empty() or @list[@list.size - 1].end <= to

  claim every at: Int {
    @at(at)
      == if to <= at < to + end - start { source.at(at - to + start) } else { (old self).at(at) }
  }

  runs = source.overlapping(start, end)
  for done, whole in runs {
    invariant every at: Int {
      if at < to or at >= to + end - start { @at(at) == (old self).at(at) }
    }

    invariant every at: Int {
      if to <= at < to + end - start and @at(at) is not none {
        @at(at) == source.at(at - to + start)
      }
    }

    invariant every added in runs[..done] {
      every at: Int {
        if to <= at < to + end - start and added.start <= at - to + start < added.end {
          @at(at) == added.symbol
        }
      }
    }

    run = clip(whole, start, end)
    @push(Run { start: run.start - start + to, end: run.end - start + to, symbol: run.symbol })
  }
}

// Returns the layer as it would be if a sequence of this size were reversed.
pub fn Runs.reversed(self, size: Size) -> Runs {
  claim every at: Int { result.at(at) == @at(size - 1 - at) }

  var reversed = Runs.new()
  if @list.is_empty() { return reversed }
  reversed.list.reserve(@list.size)
  for left, run in reverse @list {
    invariant reversed.list.size == @list.size - left
    invariant every i, added in reversed.list {
      added == Run {
        start: size - @list[@list.size - 1 - i].end,
        end: size - @list[@list.size - 1 - i].start,
        symbol: @list[@list.size - 1 - i].symbol,
      }
    }

    reversed.push(Run { start: size - run.end, end: size - run.start, symbol: run.symbol })
  }

  reversed
}

pub fn Runs.mapped(self, opposites: Opposites) -> Runs {
  claim every at: Int {
    result.at(at) == if @at(at) is some(symbol) { opposites.get(symbol) } else { none }
  }

  var mapped = Runs.new()
  mapped.list.reserve(@list.size)
  for done, run in @list {
    invariant every at: Int {
      mapped.at(at)
        == if done > 0 and at < @list[done - 1].end and @at(at) is some(symbol) {
          opposites.get(symbol)
        } else {
          none
        }
    }

    mapped.push(Run { ..run, symbol: opposites.get(run.symbol) })
  }

  mapped
}

// Goes forward through a range of a layer.
pub type Cursor { pub readonly runs: read Runs, pub readonly end: Size, next: Size }
  claim @next <= @runs.list.size

// Has the cursor passed only runs that end by this position?
pub spec fn Cursor.is_behind(self, at: Int) -> Bool {
  @next == 0 or @runs.list[@next - 1].end <= at
}

pub fn Runs.cursor(self, start: Size, end: Size) -> Cursor {
  claim identical(result.runs, self) and result.is_behind(start)

  // This stands alone so that it's short enough for an importer's proof that a loop ends.
  claim result.end == end

  Cursor { runs: self, end, next: @first_ending_after(start) }
}

// Returns what a position has, and for how many positions in the range that goes on. Each call's
// position has to be in the range, and no earlier than the last one's.
pub inline fn Cursor.ahead(edit self, at: Size) -> (u8?, Size) {
  proved require at < @end and @is_behind(at)
  claim identical(@runs, old @runs) and @end == old @end and @is_behind(at)
  claim 1 <= result.1 <= @end - at
  claim every i in at..at + result.1 { @runs.at(i) == result.0 }

  while @next < @runs.list.size and @runs.list[@next].end <= at { @next += 1 }
  run = @runs.list.get(@next) else return (none, @end - at)
  if at < run.start {
    (none, min(run.start, @end) - at)
  } else {
    (run.symbol, min(run.end, @end) - at)
  }
}

inline fn Runs.first_ending_after(self, at: Size) -> Size {
  claim never panics
  claim result <= @list.size
  claim every i, run in @list { (i < result) == (run.end <= at) }

  (low, high) = @directory.items_in(zone_of(at), @list.size)
  low + @list[low..high].partition_point(run => run.end <= at)
}
