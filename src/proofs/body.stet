// What loading reads from some blocks and checks, and why that's just what the layout asks.
part of form_spec

// The word that loading puts at an index.
pub spec fn Body.word_at(self, index: Int) -> u64 {
  opaque

  if 0 <= index < word_count(@size, @width) {
    @words(index / 512).get(index % 512) else 0
  } else {
    0
  }
}

pub spec fn symbol_in(runs: [Run], at: Int) -> u8? {
  opaque

  claim if result is some(symbol) {
    any run in runs { run.start <= at < run.end and run.symbol == symbol }
  } else {
    every run in runs { not (run.start <= at < run.end) }
  }

  runs.first_where(run => run.start <= at < run.end)?.symbol
}

pub spec fn Body.exception_at(self, at: Int) -> u8? {
  opaque

  index = block_at(at, @size, @width)
  if 0 <= at < @size { symbol_in(@runs(index), at - @start(index)) } else { none }
}

pub spec fn Body.has_mark(self, at: Int) -> Bool {
  opaque

  index = block_at(at, @size, @width)
  0 <= at < @size and covers(@stretches(index), at - @start(index))
}

pub spec fn Body.symbols(self, alphabet: [u8], codes: [u8]) -> [u8] {
  opaque

  claim result.size == codes.size
  claim every at, symbol in result {
    symbol == (@exception_at(at) else alphabet.get(codes[at]) else 0)
  }

  range_list(0, codes.size).map(at => @exception_at(at) else alphabet.get(codes[at]) else 0)
}

// Could these runs lie over these codes?
pub spec fn runs_fit(runs: [Run], alphabet: [u8], codes: [u8]) -> Bool {
  opaque

  claim if result { are_runs_in_order(runs, codes.size) }

  are_runs_in_order(runs, codes.size)
    and (every run in runs {
      not alphabet.has(run.symbol) and every at in run.start..run.end { codes[at] == 0 }
    })
    and (alphabet.size > 0 or every at in 0..codes.size { symbol_in(runs, at) is not none })
}

pub spec fn Body.is_sound(self, index: Int, alphabet: [u8], codes: [u8]) -> Bool {
  is_sealed(@block(index), @first + index)
    and runs_fit(@runs(index), alphabet, share(codes, index, @width))
    and are_stretches_in_order(@stretches(index), @size_of(index))
}

pub spec fn Body.all_words(self) -> [u64] {
  opaque

  claim result.size == max(@size, 0) / lanes_in(@width) + 1
  claim every i, word in result { word == @word_at(i) }

  range_list(0, max(@size, 0) / lanes_in(@width) + 1).map(i => @word_at(i))
}

// Do the words hold these codes, and do the blocks pass all the other checks?
pub spec fn Body.passes_with(self, alphabet: [u8], codes: [u8]) -> Bool {
  codes.size == @size
    and is_packing(@all_words(), codes, @width)
    and (every code in codes { code < max(alphabet.size, 1) })
    and every index in 0..@blocks.size { @is_sound(index, alphabet, codes) }
}

pub spec fn Body.codes(self) -> [u8] {
  if 0 <= @size <= 1 << 56 { codes_in(@all_words(), @size, @width) } else { [] }
}

pub spec fn Body.flags(self) -> [Bool] { range_list(0, @size).map(at => @has_mark(at)) }

// Does loading accept these blocks?
pub spec fn Body.passes(self, alphabet: [u8]) -> Bool {
  @is_framed() and @passes_with(alphabet, @codes())
}

// Are these the symbols and marks that loading reads?
pub spec fn Body.reads_as(self, alphabet: [u8], symbols: [u8], flags: [Bool]) -> Bool {
  symbols == @symbols(alphabet, @codes()) and flags == @flags()
}

// A position is in just one block.
pub proof fn Body.looking_in(self, index: Int) {
  require @size >= 0, 0 <= index < block_count(@size, @width)

  claim every at in @start(index)..@start(index + 1) {
    @exception_at(at) == symbol_in(@runs(index), at - @start(index))
      and @has_mark(at) == covers(@stretches(index), at - @start(index))
  }
}

// A block's words are those of the whole, so they hold its share of the codes just if those do.
proof fn Body.sharing_words(self, index: Int, codes: [u8]) {
  spec lanes = lanes_in(@width)

  require @is_framed(), codes.size == @size, 0 <= index < @blocks.size

  claim @words(index).size == @word_count(index)
  claim every i in 0..@word_count(index) {
    @words(index)[i] == @word_at(512 * index + i)
      and word_from(share(codes, index, @width), i * lanes, @width)
        == word_from(codes, (512 * index + i) * lanes, @width)
  }

  word_spec.job_has_its_words(codes, @start(index), @start(index + 1), @word_count(index), @width)
}

proof fn fitting_runs_are_right(runs: [Run], alphabet: Alphabet, codes: [u8], symbols: [u8]) {
  require runs_fit(runs, alphabet.symbols, codes), symbols.size == codes.size
  require every code in codes { code < max(alphabet.symbols.size, 1) }
  require every at, symbol in symbols {
    symbol == (symbol_in(runs, at) else alphabet.symbols.get(codes[at]) else 0)
  }

  claim codes == codes_for(alphabet.symbols, symbols)
    and are_runs_of(runs, alphabet.symbols, symbols)
}

proof fn right_runs_fit(runs: [Run], alphabet: [u8], symbols: [u8]) {
  require are_runs_of(runs, alphabet, symbols)

  claim runs_fit(runs, alphabet, codes_for(alphabet, symbols))
  claim every at in 0..symbols.size { symbol_in(runs, at) == exception_at(alphabet, symbols, at) }
}

// Blocks that pass the checks hold what's read from them.
pub proof fn Body.passing_is_holding(self, alphabet: Alphabet) {
  spec (codes, flags) = (@codes(), @flags())
  spec symbols = @symbols(alphabet.symbols, codes)

  require alphabet.width == @width, @passes(alphabet.symbols), @size <= 1 << 56

  claim @holds(alphabet, symbols, flags)
  claim codes == codes_for(alphabet.symbols, symbols)
  claim every at: Int {
    @exception_at(at) == exception_at(alphabet.symbols, symbols, at)
  }

  prove every index, block in @blocks {
    is_block(
      block,
      @first + index,
      alphabet,
      share(symbols, index, @width),
      share(flags, index, @width),
    )
  } by {
    @passing_one(index, alphabet, codes, flags)
  }

  @holding_is_passing(alphabet, symbols, flags)
}

proof fn Body.passing_one(self, index: Int, alphabet: Alphabet, codes: [u8], flags: [Bool]) {
  spec symbols = share(@symbols(alphabet.symbols, codes), index, @width)

  require @is_framed(), alphabet.width == @width, @passes_with(alphabet.symbols, codes)
  require flags.size == @size, every at, flag in flags { flag == @has_mark(at) }
  require 0 <= index < @blocks.size

  claim is_block(@blocks[index], @first + index, alphabet, symbols, share(flags, index, @width))
  claim share(codes, index, @width) == codes_for(alphabet.symbols, symbols)

  cutting(index, @size, @width)
  counting_words(@size, @width)
  @looking_in(index)
  @sharing_words(index, codes)
  fitting_runs_are_right(@runs(index), alphabet, share(codes, index, @width), symbols)
  prove are_stretches_of(@stretches(index), share(flags, index, @width))
  prove are_words_from(@words(index), share(codes, index, @width), 0, @width) by {
    prove every i in 0..@word_count(index) {
      @all_words()[512 * index + i] == @word_at(512 * index + i)
    }
  }
}

// Blocks that hold a sequence pass the checks, and it's what is read from them.
pub proof fn Body.holding_is_passing(self, alphabet: Alphabet, symbols: [u8], flags: [Bool]) {
  spec codes = codes_for(alphabet.symbols, symbols)
  spec lanes = lanes_in(@width)

  require @holds(alphabet, symbols, flags), @size <= 1 << 56

  claim @codes() == codes and @passes(alphabet.symbols)
  claim every at: Int {
    @exception_at(at) == exception_at(alphabet.symbols, symbols, at)
  }

  claim @reads_as(alphabet.symbols, symbols, flags)

  prove every index in 0..@blocks.size {
    is_framed(@blocks[index], @word_count(index)) and @is_sound(index, alphabet.symbols, codes)
  } by {
    @holding_one(index, alphabet, symbols, flags)
  }

  prove every at in 0..@size {
    @exception_at(at) == exception_at(alphabet.symbols, symbols, at) and @has_mark(at) == flags[at]
  } by {
    @holding_one(block_at(at, @size, @width), alphabet, symbols, flags)
  }

  prove every index in 0..@blocks.size {
    are_words_from(@words(index), share(codes, index, @width), 0, @width)
  } by {
    @holding_one(index, alphabet, symbols, flags)
  }

  prove every i, word in @all_words() { word == word_from(codes, i * lanes, @width) } by {
    @finding_a_word(i, codes)
  }

  word_spec.reads_back(@all_words(), codes, @width)
}

proof fn Body.finding_a_word(self, i: Int, codes: [u8]) {
  spec index = i / 512

  require @is_framed(), codes.size == @size, i >= 0
  require every k in 0..@blocks.size {
    are_words_from(@words(k), share(codes, k, @width), 0, @width)
  }

  claim @word_at(i) == word_from(codes, i * lanes_in(@width), @width)

  if i >= word_count(@size, @width) {
    word_spec.is_word_from(0, codes, i * lanes_in(@width), @width)
    return
  }

  cutting(index, @size, @width)
  @sharing_words(index, codes)
}

proof fn Body.holding_one(self, index: Int, alphabet: Alphabet, symbols: [u8], flags: [Bool]) {
  spec codes = codes_for(alphabet.symbols, symbols)
  spec ours = share(symbols, index, @width)

  require @holds(alphabet, symbols, flags), 0 <= index < @blocks.size

  claim is_framed(@blocks[index], @word_count(index)) and @is_sound(index, alphabet.symbols, codes)
  claim are_words_from(@words(index), share(codes, index, @width), 0, @width)
  claim every at in @start(index)..@start(index + 1) {
    @exception_at(at) == exception_at(alphabet.symbols, symbols, at) and @has_mark(at) == flags[at]
  }

  @looking_in(index)
  prove ours.size == @size_of(index)
    and share(codes, index, @width) == codes_for(alphabet.symbols, ours)
  right_runs_fit(@runs(index), alphabet.symbols, ours)
  prove are_stretches_of(@stretches(index), share(flags, index, @width))
}

// Where the first `count` runs end.
pub spec fn reach(runs: [Run], count: Int) -> Int {
  if 0 < count <= runs.size { runs[count - 1].end } else { 0 }
}

// Could a run follow the one before it, and lie over these codes?
pub spec fn run_fits(runs: [Run], index: Int, alphabet: [u8], codes: [u8]) -> Bool {
  run = runs.get(index) else return false
  reach(runs, index) <= run.start < run.end <= codes.size
    and (if run.start == reach(runs, index) {
      index == 0 or runs[index - 1].symbol != run.symbol
    } else {
      alphabet.size > 0
    })
    and not alphabet.has(run.symbol)
    and every at in run.start..run.end { codes[at] == 0 }
}

pub proof fn fitting_one_by_one(runs: [Run], alphabet: [u8], codes: [u8]) {
  spec each_fits = every index in 0..runs.size { run_fits(runs, index, alphabet, codes) }
  spec is_covered = alphabet.size > 0 or reach(runs, runs.size) == codes.size

  claim runs_fit(runs, alphabet, codes) == (each_fits and is_covered)

  if runs_fit(runs, alphabet, codes) {
    prove every index in 0..runs.size { run_fits(runs, index, alphabet, codes) } by {
      if alphabet.size == 0 { prove symbol_in(runs, reach(runs, index)) is not none }
    }
  }
}
