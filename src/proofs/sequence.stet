// Lemmas about counting, comparing and windows, where codes and exceptions meet.
part of smallseq

proof fn Sequence.codes_count_symbols(self, start: Int, end: Int) {
  spec symbols = @symbols[start..end]

  require 0 <= start <= end <= @symbols.size

  claim every code, symbol in @alphabet.symbols {
    occurrences(@codes.list()[start..end], code)
      == occurrences(symbols, symbol)
        + if code == 0 { outsiders(@alphabet.symbols, symbols) } else { 0 }
  }

  prove @codes.list()[start..end] == codes_for(@alphabet.symbols, symbols)
  plain.codes_count_symbols(@alphabet.symbols, symbols)
}

proof fn Sequence.has_no_outsiders(self, start: Int, end: Int) {
  require 0 <= start <= end <= @symbols.size, every at in start..end { @exceptions.at(at) is none }
  claim outsiders(@alphabet.symbols, @symbols[start..end]) == 0
  claim every symbol: u8 {
    @alphabet.symbols.has(symbol) or occurrences(@symbols[start..end], symbol) == 0
  }
}

// Going on to the end of the next run adds only that run's exceptions.
proof fn Sequence.passing_a_run(self, runs: [Run], done: Int, start: Int, end: Int) {
  spec run = runs[done]
  spec (from, first, to) =
    (reach(runs, done, start, end), max(run.start, start), reach(runs, done + 1, start, end))

  require 0 <= start <= end <= @symbols.size, 0 <= done < runs.size
  require @exceptions.are_overlapping(runs, start, end)

  claim to == min(run.end, end)
  claim outsiders(@alphabet.symbols, @symbols[start..to])
    == outsiders(@alphabet.symbols, @symbols[start..from]) + to - first
  claim every symbol: u8 {
    @alphabet.symbols.has(symbol)
      or occurrences(@symbols[start..to], symbol)
        == occurrences(@symbols[start..from], symbol)
          + if symbol == run.symbol { to - first } else { 0 }
  }

  prove from <= first < to
  @has_no_outsiders(from, first)
  prove exception_at(@alphabet.symbols, @symbols, first) == run.symbol

  prove every i, symbol in @symbols[first..to] { symbol == run.symbol } by {
    prove @exceptions.at(first + i) == run.symbol
  }

  prove @symbols[start..to] == @symbols[start..from] + @symbols[from..first] + @symbols[first..to]
}

proof fn Sequence.passing_the_rest(self, runs: [Run], start: Int, end: Int) {
  spec from = reach(runs, runs.size, start, end)

  require 0 <= start <= end <= @symbols.size, @exceptions.are_overlapping(runs, start, end)

  claim outsiders(@alphabet.symbols, @symbols[start..end])
    == outsiders(@alphabet.symbols, @symbols[start..from])
  claim every symbol: u8 {
    @alphabet.symbols.has(symbol)
      or occurrences(@symbols[start..end], symbol) == occurrences(@symbols[start..from], symbol)
  }

  @has_no_outsiders(from, end)
}

proof fn Sequence.same_flags_are_same_marks(self, other: Sequence) {
  require @flags() == other.flags()
  claim every at: Size { @marks.has(at) == other.marks.has(at) }

  prove every at in 0..@size() { @marks.has(at) == other.marks.has(at) }
}

proof fn Sequence.one_way_to_store(self, other: Sequence) {
  require @alphabet.symbols == other.alphabet.symbols, @alphabet.width == other.alphabet.width
  claim (@exceptions == other.exceptions and @codes == other.codes) == (@symbols == other.symbols)

  codes.one_way_to_store(@codes, other.codes)
  if @symbols == other.symbols { runs.one_way_to_store(@exceptions, other.exceptions) }
}

// With one alphabet and no exceptions, codes can be compared in place of symbols.
proof fn Sequence.codes_differ_as_symbols_do(
  self,
  start: Size,
  other: Sequence,
  other_start: Size,
  size: Size,
) {
  spec (a, b) = (@symbols[start..start + size], other.symbols[other_start..other_start + size])
  spec ours = @codes.list()[start..start + size]
  spec theirs = other.codes.list()[other_start..other_start + size]

  require start + size <= @size(), other_start + size <= other.size()
  require @alphabet.symbols == other.alphabet.symbols
  require every at in start..start + size { @exceptions.at(at) is none }
  require every at in other_start..other_start + size { other.exceptions.at(at) is none }

  claim differences(ours, theirs) == differences(a, b)

  prove every i in 0..size { (ours[i] == theirs[i]) == (a[i] == b[i]) }
}

// The differences between two ranges that each have one run's symbol throughout, or no exception.
proof fn Sequence.comparing_stretches(
  self,
  start: Size,
  other: Sequence,
  other_start: Size,
  size: Size,
  ours: u8?,
  theirs: u8?,
) {
  spec (a, b) = (@symbols[start..start + size], other.symbols[other_start..other_start + size])

  require start + size <= @size(), other_start + size <= other.size()
  require @alphabet.symbols == other.alphabet.symbols
  require every at in start..start + size { @exceptions.at(at) == ours }
  require every at in other_start..other_start + size { other.exceptions.at(at) == theirs }

  claim differences(a, b)
    == if ours != theirs {
      size
    } else if ours is none {
      differences(
        @codes.list()[start..start + size],
        other.codes.list()[other_start..other_start + size],
      )
    } else {
      0
    }

  if ours is not none or theirs is not none { plain.none_or_all_differ(a, b) }
}
