// The bytes of a saved sequence, as LAYOUT.md describes them. What's saved has to load in every
// later release, so a change to any of this needs a new version.
part form/blocks, form/reading, form/writing
part proofs/form

import crc
import parallel
import ../smallseq { Stretch, covers }
import ./alphabet as alphabets { Alphabet }
import ./codes { Codes, edit_words, is_one_job, zero_words }
import ./edges { Edges }
import ./form_spec { Body, Outline, runs_in, stretches_in, symbol_in, words_in }
import ./runs { Run, Runs }
import ./word { Width, lanes_in, locate }
import ./word_spec

const signature: [u8; 8] = [0x89, 's', 'm', 'a', 'l', 's', 'e', 'q']
const version = 1

pub const header_length = 32
const checksum_length = 4
const entry_length = 12
const run_length = 5
const stretch_length = 4

// With this many words in a block, its positions fit in 16 bits, and what it adds to the sequence's
// memory size is under 1%.
const block_words = 512

// How a sequence is cut into blocks, and where the parts of its form are.
pub data Shape { size: Size, width: Width, alphabet_size: Int where 0 <= it <= 256 }

pub fn Shape.of(alphabet: Alphabet, size: Size) -> Shape {
  Shape { size, width: alphabet.width, alphabet_size: alphabet.symbols.size }
}

// The words that this many symbols take.
inline fn Shape.words_for(self, size: Size) -> Size {
  claim result == form_spec.word_count(size, @width)

  (full, extra) = locate(size, @width)
  full + Int(extra > 0)
}

pub inline fn Shape.block_count(self) -> Size {
  claim result == form_spec.block_count(@size, @width)

  @words_for(@size).ceil_div(block_words)
}

pub fn Shape.block_at(self, position: Size) -> Size {
  claim result == form_spec.block_at(position, @size, @width)

  position / (block_words * lanes_in(@width))
}

// The position of a block's first symbol, or the sequence's size if it has no such block.
pub fn Shape.position(self, block: Size) -> Size {
  proved require block <= form_spec.block_count(@size, @width)
  claim never panics
  claim result == form_spec.block_start(block, @size, @width)

  min(block * block_words * lanes_in(@width), @size)
}

fn Shape.size_of(self, block: Size) -> Size {
  proved require block < form_spec.block_count(@size, @width)
  claim never panics
  claim result == form_spec.block_size(block, @size, @width)

  @position(block + 1) - @position(block)
}

// The shape of a sequence with only the blocks from `first` up to `last`.
pub fn Shape.only(self, first: Size, last: Size) -> Shape {
  proved require first <= last <= form_spec.block_count(@size, @width)

  Shape { ..self, size: @position(last) - @position(first) }
}

fn Shape.index_offset(self) -> Size { header_length + @alphabet_size + checksum_length }

pub fn Shape.blocks_offset(self) -> Size {
  @index_offset() + max(@block_count() - 1, 0) * entry_length
}

pub fn block_length(word_count: Size, run_count: Size, stretch_count: Size) -> Size {
  2 + word_count * 8 + run_count * run_length + stretch_count * stretch_length + checksum_length
}
