// Counts symbols, a word at a time.
part of smallseq

pub fn Sequence.count(self, symbol: u8) -> Size {
  claim result == @symbols.count(other => other == symbol)

  @count_between(symbol, 0, @size())
}

pub fn Sequence.count_in(self, symbol: u8, start: Int, end: Int) -> Size fails OutOfRange {
  claim succeeds == (0 <= start <= end <= @size())
  claim if succeeds {
    result == @symbols[start..end].count(other => other == symbol)
  }

  @check_range(start, end)
  @count_between(symbol, start, end)
}

// Returns how often each symbol occurs in a range, with the symbols in order. Those that don't
// occur are left out.
pub fn Sequence.counts_in(self, start: Int, end: Int) -> Map<u8, Int> fails OutOfRange {
  claim succeeds == (0 <= start <= end <= @size())
  claim if succeeds { are_counts_of(result, @symbols[start..end]) }
  claim if succeeds { plain.is_ascending(result.keys()) }

  @check_range(start, end)
  if @alphabet.width > max_narrow_width
      or end - start > job_size
      or not @exceptions.is_clear(start, end) {
    return @any_counts(start, end)
  }

  spec symbols = @symbols[start..end]
  by_code = @codes.narrow_tally(start, end)
  proof @codes_count_symbols(start, end)
  proof @has_no_outsiders(start, end)
  var counts = Map<u8, Int>()
  counts.reserve(@alphabet.symbols.size)
  for code, symbol in @alphabet.symbols {
    invariant every other: u8 {
      count = occurrences(symbols, other)
      counts.get(other)
        == if @alphabet.symbols[..code].has(other) and count > 0 { count } else { none }
    }

    if by_code[code] > 0 { counts[symbol] = by_code[code] }
  }

  counts
}

// Does a map have how often each symbol occurs, and no symbol that doesn't?
pub spec fn are_counts_of(counts: Map<u8, Int>, symbols: [u8]) -> Bool {
  every symbol: u8 {
    count = occurrences(symbols, symbol)
    counts.get(symbol) == if count > 0 { count } else { none }
  }
}

fn Sequence.any_counts(self, start: Size, end: Size) -> Map<u8, Int> {
  proved require start <= end <= @size()
  claim are_counts_of(result, @symbols[start..end])
  claim plain.is_ascending(result.keys())

  spec symbols = @symbols[start..end]
  var by_code = @codes.tally(start, end), by_symbol = [0; 256], fillers = 0
  runs = @exceptions.overlapping(start, end)
  for done, run in runs {
    spec passed = @symbols[start..reach(runs, done, start, end)]

    invariant fillers == outsiders(@alphabet.symbols, passed)
    invariant every symbol in 0..256 {
      @alphabet.symbols.has(u8(symbol)) or by_symbol[symbol] == occurrences(passed, symbol)
    }

    proof @passing_a_run(runs, done, start, end)
    size = clip(run, start, end).size()
    by_symbol[run.symbol] += size
    fillers += size
  }

  proof @passing_the_rest(runs, start, end)
  proof @codes_count_symbols(start, end)
  by_code[filler] -= fillers
  for code, symbol in @alphabet.symbols {
    invariant every other in 0..256 {
      @alphabet.symbols[code..].has(u8(other)) or by_symbol[other] == occurrences(symbols, other)
    }

    by_symbol[symbol] = by_code[code]
  }

  var counts = Map<u8, Int>()
  for symbol, count in by_symbol {
    invariant every other: u8 {
      counts.get(other)
        == if other < symbol and by_symbol[other] > 0 { by_symbol[other] } else { none }
    }

    if count > 0 { counts[u8(symbol)] = count }
  }

  counts
}

fn Sequence.count_between(self, symbol: u8, start: Size, end: Size) -> Size {
  proved require start <= end <= @size()
  claim result == occurrences(@symbols[start..end], symbol)

  code = @alphabet.code(symbol) else return @count_exceptions(symbol, start, end)
  packed = @codes.count(code, start, end)
  if code == filler { packed - @count_exceptions(none, start, end) } else { packed }
}

// Counts the exceptions in a range that are some symbol, or all of them if that's none.
fn Sequence.count_exceptions(self, only: u8?, start: Size, end: Size) -> Size {
  proved require start <= end <= @size()
    and if only is some(symbol) { not @alphabet.symbols.has(symbol) }
  claim result == @exceptions_among(@symbols[start..end], only)

  runs = @exceptions.overlapping(start, end)
  var count = 0
  for done, run in runs {
    invariant count == @exceptions_among(@symbols[start..reach(runs, done, start, end)], only)

    proof @passing_a_run(runs, done, start, end)
    if only is none or only == run.symbol { count += clip(run, start, end).size() }
  }

  proof @passing_the_rest(runs, start, end)
  count
}

spec fn Sequence.exceptions_among(self, symbols: [u8], only: u8?) -> Int {
  if only is some(symbol) {
    occurrences(symbols, symbol)
  } else {
    outsiders(@alphabet.symbols, symbols)
  }
}

// How far into a range its first `count` runs reach.
spec fn reach(runs: [Run], count: Int, start: Int, end: Int) -> Int {
  if 0 < count <= runs.size { max(start, min(runs[count - 1].end, end)) } else { start }
}
