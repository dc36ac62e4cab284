// What a saved form means, for the proofs. This is LAYOUT.md in the terms of a claim, with its own
// copy of each number. Nothing here is compiled.
part proofs/body, proofs/form_spec, proofs/one_form

import crc
import ../smallseq { Stretch, covers }
import ./alphabet { Alphabet }
import ./directory { is_rising }
import ./plain { code_for, codes_for, exception_at }
import ./runs { Run }
import ./word { Width, lanes_in }
import ./word_spec { all_fit, are_words_from, codes_in, is_packing, word_from }

// Some of a list, or nothing if the range isn't within it.
pub spec fn part<T: Exact>(items: [T], start: Int, end: Int) -> [T] {
  if 0 <= start <= end <= items.size { items[start..end] } else { [] }
}

// Do these bytes end with the checksum of the others?
pub spec fn is_sealed(bytes: [u8], seed: Int) -> Bool {
  opaque

  claim if result { bytes.size >= 4 }

  end = bytes.size - 4
  end >= 0
    and seed >= 0
    and bytes.load_le32(end) == crc.crc32_of(u32(seed % (1 << 32)), bytes[..end])
}

// ## The cut into blocks

pub spec fn word_count(size: Int, width: Width) -> Int {
  opaque

  claim if size >= 0 { 0 <= result <= size }

  (size + lanes_in(width) - 1) / lanes_in(width)
}

pub spec fn block_count(size: Int, width: Width) -> Int {
  opaque

  claim if size >= 0 {
    0 <= result <= (size + 4095) / 4096 and (result == 0) == (size == 0)
  } by {
    cases width
  }

  (size + 512 * lanes_in(width) - 1) / (512 * lanes_in(width))
}

// The position of a block's first symbol, or the size if there's no such block.
pub spec fn block_start(number: Int, size: Int, width: Width) -> Int {
  opaque

  claim if size >= 0 and number >= 0 { 0 <= result <= size }
  claim if size >= 0 and number == 0 { result == 0 }
  claim if size >= 0 { (result == size) == (number >= block_count(size, width)) } by { cases width }

  min(number * 512 * lanes_in(width), size)
}

pub spec fn block_size(number: Int, size: Int, width: Width) -> Int {
  block_start(number + 1, size, width) - block_start(number, size, width)
}

// ## A block's bytes

pub spec fn words_in(table: [u8]) -> [u64] {
  opaque

  claim result.size == table.size / 8
  claim every i, word in result { word == table.load_le64(8 * i) }

  range_list(0, table.size / 8).map(i => table.load_le64(8 * i))
}

pub spec fn runs_in(table: [u8]) -> [Run] {
  opaque

  claim result.size == table.size / 5
  claim every i, run in result {
    run.start == table.load_le16(5 * i)
      and run.end == table.load_le16(5 * i + 2)
      and run.symbol == table[5 * i + 4]
  }

  range_list(0, table.size / 5).map(i => Run {
    start: table.load_le16(5 * i),
    end: table.load_le16(5 * i + 2),
    symbol: table[5 * i + 4],
  })
}

pub spec fn stretches_in(table: [u8]) -> [Stretch] {
  opaque

  claim result.size == table.size / 4
  claim every i, stretch in result {
    stretch.start == table.load_le16(4 * i) and stretch.end == table.load_le16(4 * i + 2)
  }

  range_list(0, table.size / 4)
    .map(i => Stretch { start: table.load_le16(4 * i), end: table.load_le16(4 * i + 2) })
}

// Where the runs end, in a block that has this many words.
pub spec fn runs_end(block: [u8], words: Int) -> Int {
  2 + 8 * words + 5 * if block.size < 2 { 0 } else { Int(block.load_le16(0)) }
}

// Is there room for the words and the runs, and then for a whole number of stretches?
pub spec fn is_framed(block: [u8], words: Int) -> Bool {
  rest = block.size - 4 - runs_end(block, words)
  words >= 0 and rest >= 0 and rest % 4 == 0
}

pub spec fn words_of(block: [u8], words: Int) -> [u64] { words_in(part(block, 2, 2 + 8 * words)) }

pub spec fn runs_of(block: [u8], words: Int) -> [Run] {
  runs_in(part(block, 2 + 8 * words, runs_end(block, words)))
}

pub spec fn stretches_of(block: [u8], words: Int) -> [Stretch] {
  stretches_in(part(block, runs_end(block, words), block.size - 4))
}

// ## What a block holds

pub spec fn are_runs_in_order(runs: [Run], size: Int) -> Bool {
  (every run in runs { run.start < run.end <= size })
    and (every j in 0..runs.size {
      every i in 0..j { runs[i].end <= runs[j].start }
    })
    and every i in 1..runs.size {
      runs[i - 1].end < runs[i].start or runs[i - 1].symbol != runs[i].symbol
    }
}

// Do the runs have just the symbols that are outside the alphabet, and is each as long as can be?
pub spec fn are_runs_of(runs: [Run], alphabet: [u8], symbols: [u8]) -> Bool {
  opaque

  are_runs_in_order(runs, symbols.size)
    and (every run in runs {
      not alphabet.has(run.symbol) and every at in run.start..run.end { symbols[at] == run.symbol }
    })
    and every at, symbol in symbols {
      alphabet.has(symbol) or any run in runs { run.start <= at < run.end }
    }
}

pub spec fn are_stretches_in_order(stretches: [Stretch], size: Int) -> Bool {
  (every stretch in stretches { 0 <= stretch.start < stretch.end <= size })
    and every j in 0..stretches.size {
      every i in 0..j { stretches[i].end < stretches[j].start }
    }
}

pub spec fn are_stretches_of(stretches: [Stretch], flags: [Bool]) -> Bool {
  opaque

  are_stretches_in_order(stretches, flags.size)
    and every at, flag in flags { covers(stretches, at) == flag }
}

// Is this the block with these symbols, and these flags for their marks?
pub spec fn is_block(
  block: [u8],
  number: Int,
  alphabet: Alphabet,
  symbols: [u8],
  flags: [Bool],
) -> Bool {
  opaque

  words = word_count(symbols.size, alphabet.width)
  is_framed(block, words)
    and is_sealed(block, number)
    and are_words_from(
      words_of(block, words),
      codes_for(alphabet.symbols, symbols),
      0,
      alphabet.width,
    )
    and are_runs_of(runs_of(block, words), alphabet.symbols, symbols)
    and are_stretches_of(stretches_of(block, words), flags)
}

// The items that belong to a block.
pub spec fn share<T: Exact>(items: [T], number: Int, width: Width) -> [T] {
  part(items, block_start(number, items.size, width), block_start(number + 1, items.size, width))
}

// ## Neighboring blocks

// The blocks from number `first` on, which should hold `size` symbols.
pub spec data Body { blocks: List<List<u8>>, first: Int, size: Int, width: Width }

pub spec fn Body.start(self, index: Int) -> Int { block_start(index, @size, @width) }
pub spec fn Body.size_of(self, index: Int) -> Int { block_size(index, @size, @width) }
pub spec fn Body.word_count(self, index: Int) -> Int { word_count(@size_of(index), @width) }
pub spec fn Body.block(self, index: Int) -> [u8] { @blocks.get(index) else [] }

pub spec fn Body.words(self, index: Int) -> [u64] {
  opaque

  words_of(@block(index), @word_count(index))
}

pub spec fn Body.runs(self, index: Int) -> [Run] {
  opaque

  runs_of(@block(index), @word_count(index))
}

pub spec fn Body.stretches(self, index: Int) -> [Stretch] {
  opaque

  stretches_of(@block(index), @word_count(index))
}

pub spec fn Body.is_framed(self) -> Bool {
  @size >= 0
    and @first >= 0
    and @blocks.size == block_count(@size, @width)
    and every index, block in @blocks { is_framed(block, @word_count(index)) }
}

// Are these the blocks with these symbols and marks?
pub spec fn Body.holds(self, alphabet: Alphabet, symbols: [u8], flags: [Bool]) -> Bool {
  opaque

  alphabet.width == @width
    and symbols.size == @size
    and flags.size == @size
    and @first >= 0
    and @blocks.size == block_count(@size, @width)
    and every index, block in @blocks {
      is_block(
        block,
        @first + index,
        alphabet,
        share(symbols, index, @width),
        share(flags, index, @width),
      )
    }
}

// ## The whole form

// What a header says.
pub spec data Outline { alphabet_size: Int, size: Int, length: Int }

// The fewest bits that hold every code.
pub spec fn width_of(alphabet_size: Int) -> Width {
  opaque

  claim if alphabet_size <= 256 {
    alphabet_size <= 1 << result and (result == 1 or alphabet_size > 1 << (result - 1))
  }

  match alphabet_size {
    129.. => 8
    65..=128 => 7
    33..=64 => 6
    17..=32 => 5
    9..=16 => 4
    5..=8 => 3
    3..=4 => 2
    else => 1
  }
}

pub spec fn Outline.width(self) -> Width { width_of(@alphabet_size) }
pub spec fn Outline.count(self) -> Int { block_count(@size, @width()) }
pub spec fn Outline.start(self, number: Int) -> Int { block_start(number, @size, @width()) }

// Where the index has a block's entry.
pub spec fn Outline.entry_offset(self, number: Int) -> Int {
  36 + @alphabet_size + 12 * max(number - 1, 0)
}

pub spec fn Outline.blocks_offset(self) -> Int { @entry_offset(@count()) }

pub spec fn Outline.is_header(self, header: [u8]) -> Bool {
  header.size == 32
    and header[..8] == [0x89, 's', 'm', 'a', 'l', 's', 'e', 'q']
    and header.load_le16(8) == 1
    and header.load_le16(10) == @alphabet_size
    and header.load_le64(12) == @size
    and header.load_le64(20) == @length
    and is_sealed(header, 0)
}

// Are these the bytes for an alphabet with these symbols?
pub spec fn is_alphabet(bytes: [u8], symbols: [u8]) -> Bool {
  is_sealed(bytes, 0) and bytes[..bytes.size - 4] == symbols
}

pub spec fn Outline.entry(self, form: [u8], number: Int) -> [u8] {
  part(form, @entry_offset(number), @entry_offset(number) + 12)
}

// Where a block starts, or where the last one ends.
pub spec fn Outline.bound(self, form: [u8], number: Int) -> Int {
  opaque

  entry = @entry(form, number)
  if number == 0 {
    @blocks_offset()
  } else if number == @count() or entry.size < 8 {
    @length
  } else {
    Int(entry.load_le64(0))
  }
}

// Is a block's bound among the blocks, with a right checksum if it's from the index?
pub spec fn Outline.has_bound(self, form: [u8], number: Int) -> Bool {
  (number == 0 or number == @count() or is_sealed(@entry(form, number), number))
    and @blocks_offset() <= @bound(form, number) <= @length
}

pub spec fn Outline.block(self, form: [u8], number: Int) -> [u8] {
  opaque

  part(form, @bound(form, number), @bound(form, number + 1))
}

pub spec fn outline_of(form: [u8], alphabet: Alphabet, symbols: [u8]) -> Outline {
  Outline { alphabet_size: alphabet.symbols.size, size: symbols.size, length: form.size }
}

// Is this the saved form of these symbols, with these flags for their marks?
pub spec fn is_form(form: [u8], alphabet: Alphabet, symbols: [u8], flags: [Bool]) -> Bool {
  opaque

  outline = outline_of(form, alphabet, symbols)
  width = alphabet.width
  flags.size == symbols.size
    and outline.is_header(part(form, 0, 32))
    and is_alphabet(part(form, 32, outline.entry_offset(0)), alphabet.symbols)
    and (every number in 0..=outline.count() { outline.has_bound(form, number) })
    and outline.bound(form, outline.count()) == form.size
    and every number in 0..outline.count() {
      is_block(
        outline.block(form, number),
        number,
        alphabet,
        share(symbols, number, width),
        share(flags, number, width),
      )
    }
}
