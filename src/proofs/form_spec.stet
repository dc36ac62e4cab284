// Lemmas about saved forms.
part of form_spec

// A block starts a word, and all but the last are full.
pub proof fn cutting(number: Int, size: Int, width: Width) {
  spec count = block_size(number, size, width)

  require 0 <= number < block_count(size, width), size >= 0

  claim block_start(number, size, width) == number * 512 * lanes_in(width)
  claim 0 < count <= 32_768
  claim word_count(count, width) == min(512, word_count(size, width) - number * 512)

  claim number * 512 < word_count(size, width)
  claim if number + 1 < block_count(size, width) {
    count == 512 * lanes_in(width) and word_count(count, width) == 512
  }
}

pub proof fn counting_words(size: Int, width: Width) {
  spec words = word_count(size, width)

  require size >= 0

  claim words == size / lanes_in(width) + Int(size % lanes_in(width) > 0)
  claim block_count(size, width) == (words + 511) / 512
  claim words * lanes_in(width) >= size
}

pub proof fn blocks_are_in_order(size: Int, width: Width) {
  claim every a: Int {
    every b: Int {
      if a <= b { block_start(a, size, width) <= block_start(b, size, width) }
    }
  }
}

// The block that has a position.
pub spec fn block_at(at: Int, size: Int, width: Width) -> Int {
  opaque

  claim if 0 <= at < size {
    0 <= result < block_count(size, width)
      and block_start(result, size, width) <= at < block_start(result + 1, size, width)
  } by {
    cases width
  }

  at / (512 * lanes_in(width))
}

pub proof fn width_is_known(alphabet: Alphabet) {
  claim alphabet.width == width_of(alphabet.symbols.size)
}

// Blocks that start at a block's start are cut just as they are in the whole.
pub proof fn cutting_a_range(first: Int, last: Int, size: Int, width: Width) {
  spec skipped = block_start(first, size, width)
  spec kept = block_start(last, size, width) - skipped

  require size >= 0, 0 <= first <= last <= block_count(size, width)

  claim kept >= 0
  claim block_count(kept, width) == last - first
  claim every index in 0..=last - first {
    block_start(index, kept, width) == block_start(first + index, size, width) - skipped
  }
}

// Is this within the least and the most bytes that these many blocks and symbols could take?
pub spec fn could_take(blocks: Int, size: Int, width: Width, length: Int) -> Bool {
  least = 6 * blocks + 8 * word_count(size, width)
  least <= length <= least + 5 * size + 4 * ((size + 1) / 2)
}

// Do the bounds of the blocks from `first` up to `last` pass loading's checks?
pub spec fn Outline.has_index(self, form: [u8], first: Int, last: Int) -> Bool {
  (every number in first..=last { @has_bound(form, number) })
    and every number in first..last { @has_room(form, number) }
}

pub spec fn Outline.has_room(self, form: [u8], number: Int) -> Bool {
  could_take(
    1,
    block_size(number, @size, @width()),
    @width(),
    @bound(form, number + 1) - @bound(form, number),
  )
}

pub spec fn Outline.is_possible(self) -> Bool {
  0 <= @alphabet_size <= 256
    and 0 <= @size <= 1 << 56
    and @length <= 1 << 56
    and could_take(@count(), @size, @width(), @length - @blocks_offset())
}

proof fn runs_are_few(runs: [Run], size: Int, count: Int) {
  require are_runs_in_order(runs, size), 0 < count <= runs.size
  decreases count
  claim runs[count - 1].end >= count

  if count > 1 { runs_are_few(runs, size, count - 1) }
}

proof fn stretches_are_few(stretches: [Stretch], size: Int, count: Int) {
  require are_stretches_in_order(stretches, size), 0 < count <= stretches.size
  decreases count
  claim stretches[count - 1].end >= 2 * count - 1

  if count > 1 { stretches_are_few(stretches, size, count - 1) }
}

proof fn block_has_room(
  block: [u8],
  number: Int,
  alphabet: Alphabet,
  symbols: [u8],
  flags: [Bool],
) {
  spec words = word_count(symbols.size, alphabet.width)
  spec (runs, stretches) = (runs_of(block, words), stretches_of(block, words))

  require is_block(block, number, alphabet, symbols, flags), flags.size == symbols.size

  claim could_take(1, symbols.size, alphabet.width, block.size)

  if runs.size > 0 { runs_are_few(runs, symbols.size, runs.size) }
  if stretches.size > 0 { stretches_are_few(stretches, symbols.size, stretches.size) }
}

proof fn room_adds_up(outline: Outline, form: [u8], count: Int) {
  require outline.size >= 0,
    0 <= count <= outline.count(),
    outline.has_index(form, 0, outline.count())
  decreases count
  claim could_take(
    count,
    outline.start(count),
    outline.width(),
    outline.bound(form, count) - outline.blocks_offset(),
  )

  if count == 0 { return }
  room_adds_up(outline, form, count - 1)
  cutting(count - 1, outline.size, outline.width())
  adding_words(count - 1, block_size(count - 1, outline.size, outline.width()), outline.width())
}

proof fn adding_words(blocks: Int, size: Int, width: Width) {
  spec full = blocks * 512 * lanes_in(width)

  require blocks >= 0, size >= 0

  claim full % 2 == 0
  claim word_count(full + size, width) == word_count(full, width) + word_count(size, width)
}

// A saved form passes the checks on its header and its index.
pub proof fn form_passes(form: [u8], alphabet: Alphabet, symbols: [u8], flags: [Bool]) {
  spec outline = outline_of(form, alphabet, symbols)
  spec width = alphabet.width

  require is_form(form, alphabet, symbols, flags), form.size <= 1 << 56, symbols.size <= 1 << 56

  claim outline.is_possible() and outline.has_index(form, 0, outline.count())

  prove every number in 0..outline.count() { outline.has_room(form, number) } by {
    block_has_room(
      outline.block(form, number),
      number,
      alphabet,
      share(symbols, number, width),
      share(flags, number, width),
    )
  }

  room_adds_up(outline, form, outline.count())
}

// The blocks of a form, from `first` up to `last`.
pub spec fn Outline.body(self, form: [u8], first: Int, last: Int) -> Body {
  opaque

  claim result.first == first
    and result.width == @width()
    and result.size == @start(last) - @start(first)
  claim result.blocks.size == max(last - first, 0)
  claim every index, block in result.blocks { block == @block(form, first + index) }

  blocks = range_list(first, last).map(number => @block(form, number))
  Body { blocks, first, size: @start(last) - @start(first), width: @width() }
}

// Some of a form's blocks hold their part of the sequence.
pub proof fn form_has_body(
  form: [u8],
  alphabet: Alphabet,
  symbols: [u8],
  flags: [Bool],
  first: Int,
  last: Int,
) {
  spec outline = outline_of(form, alphabet, symbols)
  spec width = alphabet.width
  spec (start, end) = (outline.start(first), outline.start(last))

  require is_form(form, alphabet, symbols, flags), 0 <= first <= last <= outline.count()

  claim outline.body(form, first, last)
    .holds(alphabet, part(symbols, start, end), part(flags, start, end))

  width_is_known(alphabet)
  cutting_a_range(first, last, symbols.size, width)
  prove every index, block in outline.body(form, first, last).blocks {
    is_block(
      block,
      first + index,
      alphabet,
      share(part(symbols, start, end), index, width),
      share(part(flags, start, end), index, width),
    )
  } by {
    cutting(first + index, symbols.size, width)
    prove share(part(symbols, start, end), index, width) == share(symbols, first + index, width)
    prove share(part(flags, start, end), index, width) == share(flags, first + index, width)
  }
}

// If each part passes, and the blocks hold a sequence, then it's that sequence's form.
pub proof fn body_makes_form(
  form: [u8],
  outline: Outline,
  alphabet: Alphabet,
  symbols: [u8],
  flags: [Bool],
) {
  spec count = outline.count()

  require outline.is_possible(),
    outline.length == form.size,
    outline.alphabet_size == alphabet.symbols.size
  require outline.is_header(part(form, 0, 32)), outline.has_index(form, 0, count)
  require is_alphabet(part(form, 32, outline.entry_offset(0)), alphabet.symbols)
  require outline.body(form, 0, count).holds(alphabet, symbols, flags)

  claim is_form(form, alphabet, symbols, flags)
}

pub spec fn is_entry(entry: [u8], number: Int, offset: Int) -> Bool {
  opaque

  entry.size == 12 and is_sealed(entry, number) and entry.load_le64(0) == offset
}

// Is this all that comes before the blocks, if those have these bounds?
pub spec fn Outline.is_head(self, head: [u8], alphabet: [u8], bounds: [Int]) -> Bool {
  bounds.size == @count() + 1
    and head.size == @blocks_offset()
    and @is_header(part(head, 0, 32))
    and is_alphabet(part(head, 32, @entry_offset(0)), alphabet)
    and every number in 1..@count() { is_entry(@entry(head, number), number, bounds[number]) }
}

pub proof fn parts_make_form(
  form: [u8],
  bounds: [Int],
  alphabet: Alphabet,
  symbols: [u8],
  flags: [Bool],
) {
  spec outline = outline_of(form, alphabet, symbols)
  spec width = alphabet.width

  require bounds.size > 0,
    is_rising(bounds),
    bounds[0] == outline.blocks_offset(),
    bounds[bounds.size - 1] == form.size
  require flags.size == symbols.size, outline.is_head(form[..bounds[0]], alphabet.symbols, bounds)
  require every number in 0..bounds.size - 1 {
    is_block(
      form[bounds[number]..bounds[number + 1]],
      number,
      alphabet,
      share(symbols, number, width),
      share(flags, number, width),
    )
  }

  claim is_form(form, alphabet, symbols, flags)

  prove every number, bound in bounds {
    outline.bound(form, number) == bound and outline.has_bound(form, number)
  } by {
    if 0 < number < outline.count() {
      prove outline.entry(form, number) == outline.entry(form[..bounds[0]], number)
    }
  }
}
