// Counts symbols, a word at a time.
part of smallseq

// Up to this width, a pass over the words for each symbol is quicker than one pass over the lanes.
const max_width_for_passes = 4

pub fn Sequence.count(self, symbol: u8) -> Size { @count_between(symbol, 0, @size()) }

pub fn Sequence.count_in(self, symbol: u8, start: Int, end: Int) -> Size fails OutOfRange {
  claim succeeds == (0 <= start <= end <= @size())

  @check_range(start, end)
  @count_between(symbol, start, end)
}

// Returns how often each symbol occurs in a range, with the symbols in order. Those that don't
// occur are left out.
pub fn Sequence.counts_in(self, start: Int, end: Int) -> Map<u8, Int> fails OutOfRange {
  claim succeeds == (0 <= start <= end <= @size())

  @check_range(start, end)
  var by_code = [0; 256], by_symbol = [0; 256]
  if @alphabet.width <= max_width_for_passes {
    for code in 0..@alphabet.symbols.size { by_code[code] = @codes.count(u8(code), start, end) }
  } else {
    @codes.tally(start, end, edit by_code)
  }

  for run in @exceptions.overlapping(start, end) {
    size = run.within(start, end).size()
    by_symbol[run.symbol] += size
    by_code[filler] -= size
  }

  for code, symbol in @alphabet.symbols { by_symbol[symbol] = by_code[code] }
  var counts = Map<u8, Int>()
  for symbol, count in by_symbol {
    if count > 0 { counts[u8(symbol)] = count }
  }

  counts
}

fn Sequence.count_between(self, symbol: u8, start: Size, end: Size) -> Size {
  code = @alphabet.code(symbol)
    else return @exceptions.overlapping(start, end)
      .sum(run => if run.symbol == symbol { run.within(start, end).size() } else { 0 })

  packed = @codes.count(code, start, end)
  if code != filler { return packed }
  packed - @exceptions.overlapping(start, end).sum(run => run.within(start, end).size())
}
