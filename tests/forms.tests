// A plain writer of saved forms, made from LAYOUT.md. It checks nothing, so it can also write forms
// that saving never would.
import crc
import random
import smallseq { Alphabet, Run, Sequence, Stretch, load_range, pack_with }
import ./model { Pair, plain_exceptions, plain_stretches, sample }

pub data Block { words: List<u64>, runs: List<Run> = [], stretches: List<Stretch> = [] }
pub data Form { version: u16 = 1, alphabet: List<u8>, size: u64, blocks: List<Block> }

pub fn sealed(bytes: [u8], seed: Int) -> List<u8> {
  concat([bytes, crc.crc32(u32(seed), bytes).le_bytes()])
}

fn block_bytes(block: Block, number: Int) -> List<u8> {
  var out = List<u8>()
  out.put_le16(u16(block.runs.size))
  for word in block.words { out.put_le64(word) }
  for run in block.runs {
    out.extend(concat([u16(run.start).le_bytes(), u16(run.end).le_bytes(), [run.symbol]]))
  }

  for stretch in block.stretches {
    out.extend(concat([u16(stretch.start).le_bytes(), u16(stretch.end).le_bytes()]))
  }

  sealed(out, number)
}

pub fn written(form: Form) -> List<u8> {
  blocks_offset = 36 + form.alphabet.size + 12 * max(form.blocks.size - 1, 0)
  var index = List<u8>(), blocks = List<u8>()
  for number, block in form.blocks {
    if number > 0 {
      index.extend(sealed(u64(blocks_offset + blocks.size).le_bytes(), number))
    }

    blocks.extend(block_bytes(block, number))
  }

  var header = concat([[0x89], "smalseq"])
  header.put_le16(form.version)
  header.put_le16(u16(form.alphabet.size))
  header.put_le64(form.size)
  header.put_le64(u64(blocks_offset + blocks.size))
  concat([sealed(header, 0), sealed(form.alphabet, 0), index, blocks])
}

// The alphabet has to be in order.
pub fn plain_form(data: [u8], flags: [Bool], alphabet: [u8]) -> Form {
  var width = 1, blocks = List<Block>()
  while 1 << width < alphabet.size { width += 1 }
  lanes = 64 / width
  for start in 0..data.size by 512 * lanes {
    end = min(start + 512 * lanes, data.size)
    var words = List.filled((end - start).ceil_div(lanes), u64(0))
    for at, symbol in data[start..end] {
      words[at / lanes] |= u64(alphabet.find(symbol) else 0) << ((lanes - 1 - at % lanes) * width)
    }

    runs = plain_exceptions(data[start..end], alphabet)
    blocks.push(Block { words, runs, stretches: plain_stretches(flags[start..end]) })
  }

  Form { alphabet, size: u64(data.size), blocks }
}

pub fn block_size(width: Int) -> Size { 512 * (64 / width) }

// Most of these are at or beside the start of a block.
pub fn range_near_blocks(edit rng: random.Rng, size: Size, width: Int) -> (Size, Size) {
  var ends = [0, 0]
  for edit at in ends {
    near = rng.below(size / block_size(width) + 2) * block_size(width) + rng.below(3) - 1
    at = if rng.chance(0.3) { rng.below(size + 1) } else { near.clamp(0, size) }
  }

  (min(ends[0], ends[1]), max(ends[0], ends[1]))
}

// A sequence of up to four blocks, with runs and marks that cross them or just touch them.
pub fn long_pair(edit rng: random.Rng, width: Int) -> Pair {
  (piece, alphabet) = sample(edit rng, width)
  size = (1 + rng.below(3)) * block_size(width) + [-1, 0, 1, 1000][rng.below(4)]
  var data = List.filled_by(size, at => piece.get(at % (piece.size + 1)) else 0)
  var flags = List.filled(size, false)
  for _ in 0..rng.below(3) {
    (start, end) = range_near_blocks(edit rng, size, width)
    data[start..end].fill([u8(0), 254, 255][rng.below(3)])
  }

  var sequence = pack_with(data, alphabet)
  for _ in 0..rng.below(5) {
    (start, end) = range_near_blocks(edit rng, size, width)
    is_marked = rng.chance(0.7)
    if is_marked { sequence.mark(start, end) } else { sequence.unmark(start, end) }
    flags[start..end].fill(is_marked)
  }

  Pair { sequence, data, flags }
}

// A fetch that stops at the end of the bytes, as a file's would.
pub fn part_of(bytes: [u8], offset: Size, count: Size) -> List<u8> {
  bytes[min(offset, bytes.size)..].first_items(count)
}

// Loads a range through that fetch, which gives too few bytes where strict_range would fail.
pub fn lenient_range(bytes: [u8], start: Int, end: Int) -> Sequence {
  load_range(start, end, (offset, count) => part_of(bytes, offset, count))
}

// `acgNNnnTTaRC`, as the first release saved it. Never change these bytes.
pub const first_release: [u8] = embed "golden/version1.seq"
