// Reads the words, runs and marks of some neighboring blocks.
part of form

// The blocks from number `first` on. Their shape is that of a sequence with only these.
pub type Blocks { pub readonly shape: Shape, first: Size, bounds: [Size], bytes: [u8] }

// `bounds` is from read_bounds, and the bytes are those between its ends.
pub fn Header.blocks(self, first: Size, bounds: [Size], bytes: [u8]) -> Blocks {
  size = @shape.position(first + bounds.size - 1) - @shape.position(first)
  Blocks { shape: Shape { ..@shape, size }, first, bounds, bytes }
}

// A block of `size` symbols, which is at least long enough for its words.
type Block { bytes: [u8], size: Size, word_count: Size }

inline fn Blocks.get(self, index: Size) -> Block {
  size = @shape.position(index + 1) - @shape.position(index)
  Block {
    bytes: @bytes[@bounds[index] - @bounds[0]..@bounds[index + 1] - @bounds[0]],
    size,
    word_count: @shape.words_for(size),
  }
}

inline fn Block.run_count(self) -> Size { @bytes.load_le16(0) }

inline fn Block.run(self, index: Size) -> Run {
  at = 2 + @word_count * 8 + index * run_length
  Run { start: @bytes.load_le16(at), end: @bytes.load_le16(at + 2), symbol: @bytes[at + 4] }
}

// This is negative if the runs don't fit.
inline fn Block.stretch_count(self) -> Int {
  (@bytes.size - block_length(@word_count, @run_count(), 0)).floor_div(stretch_length)
}

inline fn Block.stretch(self, index: Size) -> Stretch {
  at = 2 + @word_count * 8 + @run_count() * run_length + index * stretch_length
  Stretch { start: @bytes.load_le16(at), end: @bytes.load_le16(at + 2) }
}

// Returns the codes, if every block is one that saving could have written.
pub fn Blocks.codes(self, alphabet: Alphabet) -> Codes fails BadForm {
  var words = zero_words(@shape.size, @shape.width)
  edit_words(edit words, @shape.size, (first, edit part) => @load_words(first, edit part))
  codes = Codes.checked(@shape.width, @shape.size, words, max(alphabet.symbols.size, 1))
    else fail :damaged
  if not all_pass(@shape.block_count(), @shape.size, index => @is_sound(index, alphabet, codes)) {
    fail :damaged
  }

  codes
}

// Fills `words` with those from `first` on, which is the first of a block.
fn Blocks.load_words(self, first: Size, edit words: [u64]) {
  for index in first / block_words
      ..min((first + words.size).ceil_div(block_words), @bounds.size - 1) {
    block = @get(index)
    at = index * block_words - first
    load_words(block.bytes[2..2 + block.word_count * 8], edit words[at..at + block.word_count])
  }
}

fn load_words(bytes: [u8], edit words: [u64]) {
  require bytes.size == words.size * 8

  for i, edit word in words { word = bytes.load_le64(8 * i) }
}

fn Blocks.is_sound(self, index: Size, alphabet: Alphabet, codes: Codes) -> Bool {
  block = @get(index)
  is_sealed(block.bytes, @first + index)
    and block.stretch_count() >= 0
    and block.bytes.size == block_length(block.word_count, block.run_count(), block.stretch_count())
    and block.has_sound_runs(alphabet, codes, @shape.position(index))
    and block.has_sound_stretches()
}

// The block's codes are those from `at` on.
fn Block.has_sound_runs(self, alphabet: Alphabet, codes: Codes, at: Size) -> Bool {
  if @run_count() == 0 { return not alphabet.symbols.is_empty() }
  is_packed = alphabets.member_table(alphabet)
  var reach: Size = 0, last: u8? = none
  for index in 0..@run_count() {
    run = @run(index)
    if not (reach <= run.start < run.end <= @size) { return false }

    // With no alphabet, a gap between runs would have no symbol.
    if run.start == reach {
      if run.symbol == last { return false }
    } else if alphabet.symbols.is_empty() {
      return false
    }

    if is_packed[run.symbol] or not codes.are_zeros(at + run.start, at + run.end) { return false }

    (reach, last) = (run.end, run.symbol)
  }

  reach == @size or not alphabet.symbols.is_empty()
}

fn Block.has_sound_stretches(self) -> Bool {
  var reach = -1
  for index in 0..@stretch_count() {
    stretch = @stretch(index)
    if not (reach < stretch.start < stretch.end <= @size) { return false }
    reach = stretch.end
  }

  true
}

// The blocks have to be sound. Runs that meet at the start of one are joined as they're pushed.
pub fn Blocks.exceptions(self) -> Runs {
  var exceptions = Runs.new(), count: Size = 0
  for index in 0..@shape.block_count() { count += @get(index).run_count() }
  if count == 0 { return exceptions }
  exceptions.reserve(count)
  for index in 0..@shape.block_count() {
    (block, at) = (@get(index), @shape.position(index))
    for i in 0..block.run_count() {
      run = block.run(i)
      exceptions.push(Run { start: at + run.start, end: at + run.end, symbol: run.symbol })
    }
  }

  exceptions
}

// The blocks have to be sound.
pub fn Blocks.marks(self) -> Edges {
  var marks = Edges.new(), count: Size = 0
  for index in 0..@shape.block_count() { count += @get(index).stretch_count() }
  if count == 0 { return marks }
  marks.reserve(2 * count)
  for index in 0..@shape.block_count() {
    (block, at) = (@get(index), @shape.position(index))
    marks.continue_as(at, block.stretch_count() > 0 and block.stretch(0).start == 0)
    for i in 0..block.stretch_count() {
      stretch = block.stretch(i)
      if stretch.start > 0 { marks.push(at + stretch.start) }
      if stretch.end < block.size { marks.push(at + stretch.end) }
    }
  }

  marks
}
