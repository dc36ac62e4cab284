// Writes the parts of a saved form, each into just as many bytes as it takes.
part of form

// Writes all that comes before the blocks. `bounds` has each block's offset, and then the length.
pub fn write_head(alphabet: Alphabet, size: Size, bounds: [Size], edit out: [u8]) {
  spec outline = Outline {
    alphabet_size: alphabet.symbols.size,
    size,
    length: bounds.last() else 0,
  }

  proved require bounds.size == outline.count() + 1 and out.size == outline.blocks_offset()
  claim outline.is_head(out, alphabet.symbols, bounds)

  index_offset = Shape.of(alphabet, size).index_offset()
  write_header(alphabet.symbols.size, size, bounds[bounds.size - 1], edit out[..header_length])
  write_alphabet(alphabet.symbols, edit out[header_length..index_offset])
  write_index(bounds, edit out[index_offset..])
}

fn write_header(alphabet_size: Size, size: Size, length: Size, edit out: [u8]) {
  proved require out.size == 32
  claim Outline { alphabet_size, size, length }.is_header(out)

  out[..8].copy_from(signature)
  out.store_le16(8, version)
  out.store_le16(10, u16(alphabet_size))
  out.store_le64(12, u64(size))
  out.store_le64(20, u64(length))
  seal(edit out, 0)
}

fn write_alphabet(symbols: [u8], edit out: [u8]) {
  proved require out.size == symbols.size + 4
  claim form_spec.is_alphabet(out, symbols)

  out[..symbols.size].copy_from(symbols)
  seal(edit out, 0)
}

fn write_index(bounds: [Size], edit out: [u8]) {
  proved require out.size == 12 * max(bounds.size - 2, 0)
  claim every number in 1..bounds.size - 1 {
    form_spec.is_entry(out[12 * (number - 1)..12 * number], number, bounds[number])
  }

  for number in 1..bounds.size - 1 {
    write_entry(
      number,
      bounds[number],
      edit out[(number - 1) * entry_length..number * entry_length],
    )
  }
}

fn write_entry(number: Size, offset: Size, edit out: [u8]) {
  proved require out.size == 12
  claim form_spec.is_entry(out, number, offset)

  out.store_le64(0, u64(offset))
  seal(edit out, number)
}

pub fn write_block(number: Size, words: [u64], runs: [Run], stretches: [Stretch], edit out: [u8]) {
  require out.size == block_length(words.size, runs.size, stretches.size)

  claim form_spec.is_framed(out, words.size) and form_spec.is_sealed(out, number)
  claim form_spec.words_of(out, words.size) == words
  claim form_spec.runs_of(out, words.size) == runs
  claim form_spec.stretches_of(out, words.size) == stretches

  words_end = 2 + words.size * 8
  runs_end = words_end + runs.size * run_length
  end = out.size - checksum_length
  out.store_le16(0, u16(runs.size))
  write_words(words, edit out[2..words_end])
  write_runs(runs, edit out[words_end..runs_end])
  write_stretches(stretches, edit out[runs_end..end])
  seal(edit out, number)
}

fn write_words(words: [u64], edit table: [u8]) {
  require table.size == words.size * 8

  claim words_in(table) == words

  for i, word in words {
    invariant every done in 0..i { table.load_le64(8 * done) == words[done] }

    table.store_le64(8 * i, word)
  }
}

fn write_runs(runs: [Run], edit table: [u8]) {
  require table.size == runs.size * run_length

  claim runs_in(table) == runs

  for i, run in runs {
    invariant every done in 0..i {
      table.load_le16(5 * done) == runs[done].start
        and table.load_le16(5 * done + 2) == runs[done].end
        and table[5 * done + 4] == runs[done].symbol
    }

    table.store_le16(i * run_length, u16(run.start))
    table.store_le16(i * run_length + 2, u16(run.end))
    table[i * run_length + 4] = run.symbol
  }
}

fn write_stretches(stretches: [Stretch], edit table: [u8]) {
  require table.size == stretches.size * stretch_length

  claim stretches_in(table) == stretches

  for i, stretch in stretches {
    invariant every done in 0..i {
      table.load_le16(4 * done) == stretches[done].start
        and table.load_le16(4 * done + 2) == stretches[done].end
    }

    table.store_le16(i * stretch_length, u16(stretch.start))
    table.store_le16(i * stretch_length + 2, u16(stretch.end))
  }
}

// Ends some bytes with the checksum of the others.
fn seal(edit bytes: [u8], seed: Size) {
  claim form_spec.is_sealed(bytes, seed)
  claim every at in 0..bytes.size - 4 { bytes[at] == (old bytes)[at] }

  end = bytes.size - checksum_length
  checksum = crc.crc32(u32.wrap(seed), bytes[..end])
  bytes.store_le32(end, checksum)
}
