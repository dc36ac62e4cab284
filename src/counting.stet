// Counts symbols, a word at a time.
part of smallseq

pub fn Sequence.count(self, symbol: u8) -> Size { @count_between(symbol, 0, @size()) }

pub fn Sequence.count_in(self, symbol: u8, start: Int, end: Int) -> Size fails OutOfRange {
  claim succeeds == (0 <= start <= end <= @size())

  @check_range(start, end)
  @count_between(symbol, start, end)
}

// Returns how often each symbol occurs in a range, with the symbols in order. Those that don't
// occur are left out.
pub fn Sequence.counts_in(self, start: Int, end: Int) -> Map<u8, Int> fails OutOfRange {
  claim succeeds == (0 <= start <= end <= @size())

  @check_range(start, end)
  if @alphabet.width > max_narrow_width
      or end - start > job_size
      or not @exceptions.is_clear(start, end) {
    return @any_counts(start, end)
  }

  by_code = @codes.narrow_tally(start, end)
  var counts = Map<u8, Int>()
  counts.reserve(@alphabet.symbols.size)
  for code, symbol in @alphabet.symbols {
    if by_code[code] > 0 { counts[symbol] = by_code[code] }
  }

  counts
}

fn Sequence.any_counts(self, start: Size, end: Size) -> Map<u8, Int> {
  var by_code = @codes.tally(start, end), by_symbol = [0; 256]
  for run in @exceptions.overlapping(start, end) {
    size = run.within(start, end).size()
    by_symbol[run.symbol] += size
    by_code[filler] -= size
  }

  for code, symbol in @alphabet.symbols { by_symbol[symbol] = by_code[code] }
  var counts = Map<u8, Int>()
  for symbol, count in by_symbol {
    if count > 0 { counts[u8(symbol)] = count }
  }

  counts
}

fn Sequence.count_between(self, symbol: u8, start: Size, end: Size) -> Size {
  code = @alphabet.code(symbol)
    else return @exceptions.overlapping(start, end)
      .sum(run => if run.symbol == symbol { run.within(start, end).size() } else { 0 })

  packed = @codes.count(code, start, end)
  if code != filler { return packed }
  packed - @exceptions.overlapping(start, end).sum(run => run.within(start, end).size())
}
