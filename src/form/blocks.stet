// Reads the words, runs and marks of some neighboring blocks.
part of form

// The blocks from number `first` on. Their shape is that of a sequence with only these.
pub type Blocks {
  shape: Shape,
  first: Size,
  bounds: [Size],
  bytes: [u8],
  run_count: Size,
  stretch_count: Size,
  pub readonly body: ProofOnly<Body>,
}
  claim @body.first == @first and @body.size == @shape.size and @body.width == @shape.width
  claim @first <= 1 << 45 and @run_count <= @bytes.size and 2 * @stretch_count <= @bytes.size
  claim @body.is_framed() and is_cut(@bytes, @bounds, @body.blocks)

// Are these the blocks between each two bounds? The bytes start at the first bound.
pub spec fn is_cut(bytes: [u8], bounds: [Int], blocks: [List<u8>]) -> Bool {
  bounds.size == blocks.size + 1 and every index, block in blocks {
    bounds[0] <= bounds[index] <= bounds[index + 1] <= bounds[0] + bytes.size
      and block == bytes[bounds[index] - bounds[0]..bounds[index + 1] - bounds[0]]
  }
}

// Returns the blocks between some bounds, if each has just the room for its parts.
pub fn Blocks.of(
  shape: Shape,
  first: Size,
  bounds: [Size],
  bytes: [u8],
  body: ProofOnly<Body>,
) -> Blocks fails BadForm {
  proved require body.first == first and body.size == shape.size and body.width == shape.width
  proved require body.blocks.size == form_spec.block_count(shape.size, shape.width)
  proved require is_cut(bytes, bounds, body.blocks)
  proved require first <= 1 << 45
  claim never panics
  claim succeeds == body.is_framed()
  claim if succeeds { result.body == body }

  var run_count: Size = 0, stretch_count: Size = 0
  for index in 0..bounds.size - 1 {
    invariant every done in 0..index {
      form_spec.is_framed(body.blocks[done], body.word_count(done))
    }

    invariant run_count + 2 * stretch_count <= bounds[index] - bounds[0] <= bytes.size

    block =
      Block.of(cut(bytes, bounds, index), shape.words_for(shape.size_of(index))) else fail :damaged
    run_count += block.run_count()
    stretch_count += block.stretch_count()
  }

  Blocks { shape, first, bounds, bytes, run_count, stretch_count, body }
}

inline fn cut(bytes: [u8], bounds: [Size], index: Size) -> [u8] {
  bytes[bounds[index] - bounds[0]..bounds[index + 1] - bounds[0]]
}

// A block's bytes, and the three tables in them.
type Block { bytes: [u8], words: [u8], runs: [u8], stretches: [u8] }

inline fn Block.of(bytes: [u8], word_count: Size) -> Block? {
  claim (result is not none) == form_spec.is_framed(bytes, word_count)
  claim if result is some(block) {
    block.bytes == bytes
      and block.words.size == 8 * word_count
      and words_in(block.words) == form_spec.words_of(bytes, word_count)
      and runs_in(block.runs) == form_spec.runs_of(bytes, word_count)
      and stretches_in(block.stretches) == form_spec.stretches_of(bytes, word_count)
  }

  words_end = 2 + word_count * 8
  runs_end = words_end + Int(try bytes.le16(0)) * run_length
  end = bytes.size - checksum_length
  if end < runs_end or (end - runs_end) % stretch_length != 0 { return none }
  Block {
    bytes,
    words: bytes[2..words_end],
    runs: bytes[words_end..runs_end],
    stretches: bytes[runs_end..end],
  }
}

inline fn Blocks.get(self, index: Size) -> Block {
  proved require index < @body.blocks.size
  claim result.bytes == @body.block(index) and result.words.size == 8 * @body.word_count(index)
  claim words_in(result.words) == @body.words(index)
  claim runs_in(result.runs) == @body.runs(index)
  claim stretches_in(result.stretches) == @body.stretches(index)

  Block.of(cut(@bytes, @bounds, index), @shape.words_for(@shape.size_of(index))) else never
}

inline fn Block.run_count(self) -> Size { @runs.size / run_length }
inline fn Block.stretch_count(self) -> Size { @stretches.size / stretch_length }

inline fn Block.run(self, index: Size) -> Run {
  proved require index < @run_count()
  claim result == runs_in(@runs)[index]

  at = index * run_length
  Run { start: @runs.load_le16(at), end: @runs.load_le16(at + 2), symbol: @runs[at + 4] }
}

inline fn Block.stretch(self, index: Size) -> Stretch {
  proved require index < @stretch_count()
  claim result == stretches_in(@stretches)[index]

  at = index * stretch_length
  Stretch { start: @stretches.load_le16(at), end: @stretches.load_le16(at + 2) }
}

// Returns the codes, if every block is one that saving could have written.
pub fn Blocks.codes(self, alphabet: Alphabet) -> Codes fails BadForm {
  proved require alphabet.width == @body.width
  claim succeeds == @body.passes(alphabet.symbols)
  claim if succeeds {
    result.width == alphabet.width and result.list() == @body.codes()
  }

  limit = max(alphabet.symbols.size, 1)
  codes = Codes.checked(@shape.width, @shape.size, @words(), limit) else fail :damaged
  if not @are_sound(alphabet, codes) { fail :damaged }
  codes
}

fn Blocks.words(self) -> List<u64> {
  claim result == @body.all_words()

  var words = zero_words(@shape.size, @shape.width)
  @fill(edit words)
  words
}

inline fn Blocks.fill(self, edit words: [u64]) {
  proved require words.size == @shape.size / lanes_in(@shape.width) + 1
    and word_spec.are_zeros(words)
  claim every i, word in words { word == @body.word_at(i) }

  edit_words(edit words, @shape.size, (first, edit part) => @load_words(first, edit part))
}

// Fills words that are zeros with those from `first` on. They start a block, and end one too unless
// they're the last.
fn Blocks.load_words(self, first: Size, edit words: [u64]) {
  spec total = form_spec.word_count(@shape.size, @shape.width)

  proved require first % 512 == 0 and (words.size % 512 == 0 or first + words.size >= total)
  claim if word_spec.are_zeros(old words) {
    every i, word in words { word == @body.word_at(first + i) }
  }

  proof form_spec.counting_words(@shape.size, @shape.width)
  end = min(words.size, @shape.words_for(@shape.size) - first)
  for index in 0..end.ceil_div(block_words) {
    invariant every i, word in words {
      word == if i < min(index * 512, end) { @body.word_at(first + i) } else { (old words)[i] }
    }

    proof form_spec.cutting(first / 512 + index, @shape.size, @shape.width)
    (table, at) = (@get(first / block_words + index).words, index * block_words)
    load_words(table, edit words[at..at + table.size / 8])
  }
}

fn load_words(table: [u8], edit words: [u64]) {
  require words.size == table.size / 8

  claim words == words_in(table)

  for i, edit word in words { word = table.load_le64(8 * i) }
}

inline fn Blocks.are_sound(self, alphabet: Alphabet, codes: Codes) -> Bool {
  proved require codes.size == @shape.size
  claim result
    == every index in 0..@body.blocks.size { @body.is_sound(index, alphabet.symbols, codes.list()) }

  count = @bounds.size - 1
  if not is_one_job(@shape.size) {
    passed = parallel.filled_by(count, index => @is_sound(index, alphabet, codes))
    prove every index in 0..count {
      passed[index] == @body.is_sound(index, alphabet.symbols, codes.list())
    }

    return passed.all(is_passed => is_passed)
  }

  for index in 0..count {
    invariant every done in 0..index { @body.is_sound(done, alphabet.symbols, codes.list()) }

    if not @is_sound(index, alphabet, codes) { return false }
  }

  true
}

fn Blocks.is_sound(self, index: Size, alphabet: Alphabet, codes: Codes) -> Bool {
  proved require codes.size == @shape.size and index < @body.blocks.size
  claim never panics
  claim result == @body.is_sound(index, alphabet.symbols, codes.list())

  (block, size) = (@get(index), @shape.size_of(index))
  is_sealed(block.bytes, @first + index)
    and block.has_sound_runs(alphabet, codes, @shape.position(index), size)
    and block.has_sound_stretches(size)
}

// The block has `size` codes, from `at` on.
fn Block.has_sound_runs(self, alphabet: Alphabet, codes: Codes, at: Size, size: Size) -> Bool {
  spec runs = runs_in(@runs)
  spec list = codes.list()[at..at + size]

  proved require size > 0 and at + size <= codes.size
  claim result == form_spec.runs_fit(runs, alphabet.symbols, list)

  proof form_spec.fitting_one_by_one(runs, alphabet.symbols, list)
  if @run_count() == 0 { return not alphabet.symbols.is_empty() }
  is_packed = alphabets.member_table(alphabet)
  var reach: Size = 0, last: u8? = none
  for index in 0..@run_count() {
    invariant reach == form_spec.reach(runs, index)
    invariant last == if index == 0 { none } else { runs[index - 1].symbol }
    invariant every done in 0..index { form_spec.run_fits(runs, done, alphabet.symbols, list) }

    run = @run(index)

    // With no alphabet, a gap between runs would have no symbol.
    fits = reach <= run.start < run.end <= size
      and (if run.start == reach { run.symbol != last } else { not alphabet.symbols.is_empty() })
      and not is_packed[run.symbol]
      and codes.are_zeros(at + run.start, at + run.end)

    if not fits { return false }
    (reach, last) = (run.end, run.symbol)
  }

  reach == size or not alphabet.symbols.is_empty()
}

fn Block.has_sound_stretches(self, size: Size) -> Bool {
  spec stretches = stretches_in(@stretches)

  claim result == form_spec.are_stretches_in_order(stretches, size)

  var reach = -1
  for index in 0..@stretch_count() {
    invariant reach == if index == 0 { -1 } else { stretches[index - 1].end }

    stretch = @stretch(index)
    if not (reach < stretch.start < stretch.end <= size) { return false }
    reach = stretch.end
  }

  true
}

// Runs that meet at the start of a block are joined as they're pushed.
pub fn Blocks.exceptions(self) -> Runs {
  proved require every index in 0..@body.blocks.size {
    form_spec.are_runs_in_order(@body.runs(index), @body.size_of(index))
  }

  claim never panics
  claim every at: Int { result.at(at) == @body.exception_at(at) }

  var exceptions = Runs.new()
  exceptions.reserve(@run_count)
  for index in 0..@bounds.size - 1 {
    invariant every at: Int {
      exceptions.at(at) == if at < @body.start(index) { @body.exception_at(at) } else { none }
    }

    proof form_spec.cutting(index, @shape.size, @shape.width)
    proof @body.looking_in(index)
    @get(index).add_runs(edit exceptions, @shape.position(index), proof_only(@body.size_of(index)))
  }

  exceptions
}

inline fn Block.add_runs(self, edit exceptions: Runs, to: Size, size: ProofOnly<Int>) {
  spec runs = runs_in(@runs)

  proved require size >= 0 and form_spec.are_runs_in_order(runs, size)
  proved require to + size <= 1 << 56
  proved require every at: Int { at < to or exceptions.at(at) is none }
  claim never panics
  claim every at: Int {
    exceptions.at(at)
      == if at < to {
        (old exceptions).at(at)
      } else if at < to + size {
        symbol_in(runs, at - to)
      } else {
        none
      }
  }

  for index in 0..@run_count() {
    invariant every at: Int {
      exceptions.at(at)
        == if at < to {
          (old exceptions).at(at)
        } else if at < to + form_spec.reach(runs, index) {
          symbol_in(runs, at - to)
        } else {
          none
        }
    }

    run = @run(index)
    proof exceptions.ends_by(to + run.start)
    exceptions.push(Run { start: to + run.start, end: to + run.end, symbol: run.symbol })
  }
}

pub fn Blocks.marks(self) -> Edges {
  proved require every index in 0..@body.blocks.size {
    form_spec.are_stretches_in_order(@body.stretches(index), @body.size_of(index))
  }

  claim never panics
  claim result.is_within(@body.size)
  claim every at in 0..@body.size { result.has(at) == @body.has_mark(at) }

  var marks = Edges.new()
  marks.reserve(2 * @stretch_count)
  for index in 0..@bounds.size - 1 {
    invariant marks.is_within(@body.start(index))
    invariant every at in 0..@body.start(index) { marks.has(at) == @body.has_mark(at) }

    proof form_spec.cutting(index, @shape.size, @shape.width)
    proof @body.looking_in(index)
    @get(index).add_marks(edit marks, @shape.position(index), @shape.size_of(index))
  }

  marks
}

// A stretch that reaches the block's end is left open, since it may go on in the next.
inline fn Block.add_marks(self, edit marks: Edges, to: Size, size: Size) {
  spec stretches = stretches_in(@stretches)

  proved require size > 0
    and form_spec.are_stretches_in_order(stretches, size)
    and marks.is_within(to)
  proved require to + size <= 1 << 56
  claim never panics
  claim marks.is_within(to + size)
  claim every at in 0..to + size {
    marks.has(at) == if at < to { (old marks).has(at) } else { covers(stretches, at - to) }
  }

  marks.continue_as(to, @stretch_count() > 0 and @stretch(0).start == 0)
  for index in 0..@stretch_count() {
    spec done = if index == 0 { 0 } else { min(stretches[index - 1].end, size - 1) }

    invariant every at in 0..to + size {
      marks.has(at)
        == if at < to { (old marks).has(at) } else { covers(stretches, min(at - to, done)) }
    }

    stretch = @stretch(index)
    if stretch.start > 0 { marks.push(to + stretch.start) }
    if stretch.end < size { marks.push(to + stretch.end) }
  }
}
