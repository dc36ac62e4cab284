// Vector steps on a row of 32 bytes. Each is inlined into a `simd fn`, with a constant width.
part proofs/rows

import masks
import ./plain { code_for, codes_for, is_ascending }
import ./word { Lanes, Width, all_lanes, lane_of, lanes_in, last_lanes, locate }
import ./word_spec { all_fit, are_words_from, word_from }

pub const row_size = 32

pub type Row = [u8; row_size]

// Up to this width, a row holds the whole alphabet.
pub const max_row_width = 5

pub inline fn row_at(data: [u8], at: Size) -> Row {
  claim result == data[at..at + row_size]

  bytes = data[at..at + row_size]
  var row = [u8(0); row_size]
  for k in 0..row_size { row[k] = bytes[k] }
  row
}

// Turns the first `count` lowercase letters into capitals, and returns a bit for each that it did.
pub inline fn capitalize(edit row: Row, count: u8) -> u32 {
  claim every k in 0..32 {
    is_lowercase = (old row)[k] -% 'a' < count
    has_bit32(result, k) == is_lowercase
      and row[k] == if is_lowercase { (old row)[k] ^ 32 } else { (old row)[k] }
  }

  changed = masks.bitmask_x32(k => row[k] -% 'a' < count)
  for k in 0..row_size {
    row[k] ^= if row[k] -% 'a' < count { 32 } else { 0 }
  }

  changed
}

// Finds the codes of bytes. For a narrow alphabet, `sorted` has the symbols in order, and then
// copies of the last. For a wide one, `code_of` has each byte's code, or no_code.
pub type Lookup {
  sorted: Row,
  code_of: List<u16>,
  is_empty: Bool,
  pub readonly symbols: ProofOnly<List<u8>>,
  pub readonly width: ProofOnly<Width>,
}
  claim is_ascending(@symbols) and @symbols.size <= 1 << @width
  claim @is_empty == (@symbols.size == 0) and (@width == 1 or @symbols.size > 0)
  claim if @width > max_row_width {
    @code_of.size == 256 and every byte, entry in @code_of {
      entry == if @symbols.has(u8(byte)) { u16(code_for(@symbols, u8(byte))) } else { no_code }
    }
  } else {
    every k in 0..1 << @width {
      @sorted[k] == (@symbols.get(min(k, @symbols.size - 1)) else 0)
    }
  }

// Does a row's answer have the code of each byte, and a bit for each that has none?
pub spec fn is_looked_up(row: Row, codes: Row, missing: u32, symbols: [u8]) -> Bool {
  every k in 0..32 {
    codes[k] == code_for(symbols, row[k]) and has_bit32(missing, k) == not symbols.has(row[k])
  }
}

// Its low byte is the filler, 0.
const no_code: u16 = 0x100

// The symbols have to be in order.
pub inline fn Lookup.of(symbols: [u8], width: Width) -> Lookup {
  proved require is_ascending(symbols) and symbols.size <= 1 << width
  proved require width == 1 or symbols.size > 0
  claim result.symbols == symbols and result.width == width

  var sorted = [u8(0); row_size], code_of = List<u16>()
  if width > max_row_width {
    code_of.grow_to(256, no_code)
    for code, symbol in symbols { code_of[symbol] = u16(code) }
  } else if not symbols.is_empty() {
    sorted = padded(symbols, width)
  }

  Lookup {
    sorted,
    code_of,
    is_empty: width == 1 and symbols.is_empty(),
    symbols: proof_only(symbols),
    width: proof_only(width),
  }
}

// A row's codes are packed in parts, each of as many eights as fit in a word.
inline fn part_size(width: Width) -> Lanes {
  if width <= 2 { 32 } else if width <= 4 { 16 } else { 8 }
}

// Returns the codes of a row in parts, and a bit for each byte that has none. Those are packed
// as 0.
pub inline fn Lookup.pack(self, row: Row, width: Width) -> ([u64; 4], u32) {
  proved require width == @width
  claim are_parts_of(result.0, codes_for(@symbols, row), width)
  claim every k in 0..32 { has_bit32(result.1, k) == not @symbols.has(row[k]) }

  (codes, missing) = if width <= max_row_width { @search(row, width) } else { @look_up(row) }
  (packed_parts(codes, width), missing)
}

// Does each part end with its share of a row's codes?
pub spec fn are_parts_of(parts: [u64; 4], codes: [u8], width: Width) -> Bool {
  size = part_size(width)
  codes.size == row_size and all_fit(codes, width) and every k in 0..32 {
    lane_of(parts[k / size], lanes_in(width) - size + k % size, width) == codes[k]
  }
}

inline fn packed_parts(codes: Row, width: Width) -> [u64; 4] {
  proved require every k in 0..32 { codes[k] < 1 << width }
  claim every k in 0..32 {
    lane_of(
      result[k / part_size(width)],
      lanes_in(width) - part_size(width) + k % part_size(width),
      width,
    ) == codes[k]
  }

  var parts = [u64(0); 4]
  if width == 2 {
    parts[0] = packed_word(codes)
  } else if part_size(width) == 8 {
    parts = packed_eights(codes, width)
  } else {
    for k, eight in packed_eights(codes, width) {
      part = 8 * k / part_size(width)
      parts[part] = (parts[part] <<% (8 * width)) | eight
    }
  }

  parts
}

// The same as search, for a wide alphabet.
inline fn Lookup.look_up(self, row: Row) -> (Row, u32) {
  proved require @width > max_row_width
  claim is_looked_up(row, result.0, result.1, @symbols)

  code_of = @code_of[..256]
  var entries = [u16(0); row_size], codes = [u8(0); row_size]
  for k in 0..row_size { entries[k] = code_of[row[k]] }
  for k in 0..row_size { codes[k] = u8.wrap(entries[k]) }
  (codes, masks.bitmask_x32(k => entries[k] == no_code))
}

// Returns a row that has a symbol for every code, by repeating the last.
inline fn padded(symbols: [u8], width: Width) -> Row {
  proved require symbols.size > 0 and width <= max_row_width
  claim every k in 0..1 << width { result[k] == symbols[min(k, symbols.size - 1)] } by {
    cases width
  }

  var row = [u8(0); row_size]
  if width > 3 {
    for k in 0..1 << width { row[k] = symbols[min(k, symbols.size - 1)] }
    return row
  }

  // This stays in registers. A vector that's loaded from single bytes has to wait for their stores.
  var eight = u64(0)
  for k in 0..1 << width { eight |= u64(symbols[min(k, symbols.size - 1)]) << (8 * k) }
  for k in 0..4 { row.store_le64(8 * k, eight) }
  row
}

// Returns the code of each byte, or 0 if it has none, and a bit for each that has none. The
// alphabet has to be narrow.
pub inline fn Lookup.search(self, row: Row, width: Width) -> (Row, u32) {
  proved require width == @width and width <= max_row_width
  claim is_looked_up(row, result.0, result.1, @symbols)

  // This is a binary search in each lane. A shuffle reads only 16 bytes, so it first finds a pair
  // of symbols, and then tries both.
  var firsts = [u8(0); 16], seconds = [u8(0); 16], pairs = [u8(0); row_size]
  for k in 0..16 { firsts[k] = @sorted[2 * k] }
  for k in 0..16 { seconds[k] = @sorted[2 * k + 1] }
  for bit in reverse 0..width - 1 {
    invariant every k in 0..32 { is_narrowed(@sorted, row[k], pairs[k], bit, width) }

    step = u8(1) << bit
    for k in 0..row_size {
      invariant every j in 0..k { is_narrowed(@sorted, row[j], pairs[j], bit, width) }

      proof narrowing(@sorted, row[k], pairs[k], bit, width)
      pairs[k] |= if seconds[(pairs[k] | (step - 1)) & 15] < row[k] { step } else { 0 }
    }
  }

  var first = [u8(0); row_size], second = [u8(0); row_size], codes = [u8(0); row_size]
  for k in 0..row_size { first[k] = firsts[pairs[k] & 15] }
  for k in 0..row_size { second[k] = seconds[pairs[k] & 15] }
  for k in 0..row_size {
    code = pairs[k] +% pairs[k]
    codes[k] = if first[k] == row[k] { code } else if second[k] == row[k] { code | 1 } else { 0 }
  }

  prove every k in 0..32 {
    codes[k] == code_for(@symbols, row[k])
      and (not @is_empty and (first[k] == row[k] or second[k] == row[k])) == @symbols.has(row[k])
  } by {
    is_found(self, row[k], pairs[k])
  }

  found = masks.bitmask_x32(k => (first[k] == row[k]) | (second[k] == row[k]))
  (codes, if @is_empty { u32.max_value() } else { ~found })
}

// Is the first pair that isn't below a byte, or else the last pair, among the 2^bits from `pair`
// on?
spec fn is_narrowed(sorted: Row, byte: u8, pair: u8, bits: Int, width: Width) -> Bool {
  opaque

  if not (0 <= bits < width <= max_row_width) { return false }
  (end, count) = (pair + (1 << bits), 1 << (width - 1))
  pair % (1 << bits) == 0
    and end <= count
    and (pair == 0 or sorted[2 * pair - 1] < byte)
    and (end == count or sorted[2 * end - 1] >= byte)
}

// Looks up each code. A table of 16 takes one shuffle, and a whole row takes three steps.
pub inline fn symbols_of(codes: Row, table: Row, width: Width) -> Row {
  proved require width <= max_row_width
  claim every k, code in codes {
    if code < 1 << width { result[k] == table[code] }
  }

  var symbols = [u8(0); row_size], half = [u8(0); 16]
  if width <= 4 {
    for k in 0..16 { half[k] = table[k] }
    for k in 0..row_size { symbols[k] = half[codes[k] & 15] }
  } else {
    for k in 0..row_size { symbols[k] = table[codes[k] & 31] }
  }

  symbols
}

// Adds codes to a list of words that has only zeros from their place on.
pub type Writer { index: Size, word: u64, free_bits: Int }

// Has the writer been given just these codes? Its last word isn't stored until it's finished.
pub spec fn Writer.has_written(self, words: [u64], codes: [u8], width: Width) -> Bool {
  opaque

  lanes = lanes_in(width)
  used = codes.size - @index * lanes
  0 <= used < lanes
    and @free_bits == (lanes - used) * width
    and @word == word_from(codes, @index * lanes, width)
    and @index <= words.size
    and every i, word in words {
      word == word_from(codes, i * lanes, width) or (i == @index and used > 0)
    }
}

pub inline fn Writer.new(
  words: [u64],
  start: Size,
  width: Width,
  codes: ProofOnly<List<u8>>,
) -> Writer {
  proved require codes.size == start
  claim if are_words_from(words, codes, 0, width) { result.has_written(words, codes, width) }

  (index, lane) = locate(start, width)
  Writer { index, word: words[index], free_bits: (lanes_in(width) - lane) * width }
}

// Adds the codes of a row, apart from its first few.
pub inline fn Writer.put_row(
  edit self,
  edit words: [u64],
  parts: [u64; 4],
  skipped: Size,
  width: Width,
  codes: ProofOnly<List<u8>>,
  row: ProofOnly<List<u8>>,
) {
  spec is_ready = (old self).has_written(old words, codes, width)

  proved require are_parts_of(parts, row, width) and skipped < row_size
  claim if is_ready { @has_written(words, codes + row[skipped..], width) }

  size = part_size(width)
  for part in 0..row_size / size {
    invariant if is_ready {
      @has_written(words, codes + row[skipped..max(size * part, skipped)], width)
    }

    count = min(size * (part + 1) - skipped, size)
    if count > 0 {
      spec end = size * (part + 1)

      @put(
        edit words,
        parts[part],
        count,
        width,
        proof_only(codes + row[skipped..end - count]),
        proof_only(row[end - count..end]),
      )
    }
  }
}

// Adds the last `count` lanes of a word.
inline fn Writer.put(
  edit self,
  edit words: [u64],
  lanes: u64,
  count: Lanes,
  width: Width,
  earlier: ProofOnly<List<u8>>,
  added: ProofOnly<List<u8>>,
) {
  spec is_ready = (old self).has_written(old words, earlier, width)

  proved require 1 <= count <= lanes_in(width) and added.size == count
  proved require every k, code in added {
    lane_of(lanes, lanes_in(width) - count + k, width) == code
  }

  claim if is_ready { @has_written(words, earlier + added, width) }

  codes = lanes & last_lanes(count, width)
  proof if is_ready {
    unfold @has_written(words, earlier, width)
    word_spec.is_number_of(lanes, added, width)
    word_spec.writing(earlier, added, @index, width)
  }

  @free_bits -= count * width
  if @free_bits > 0 {
    @word |= codes <<% @free_bits
  } else {
    words[@index] = @word | (codes >> -@free_bits)
    @index += 1
    @free_bits += lanes_in(width) * width
    @word = ((codes <<% 1) <<% (@free_bits - 1)) & all_lanes(width)
  }

  proof unfold @has_written(words, earlier + added, width)
}

// Stores the word that isn't full, if it has any codes.
pub inline fn Writer.finish(self, edit words: [u64], width: Width, codes: ProofOnly<List<u8>>) {
  claim if @has_written(old words, codes, width) { are_words_from(words, codes, 0, width) }

  if @free_bits < lanes_in(width) * width { words[@index] = @word }
}

// Packs a row of two-bit codes into a word.
inline fn packed_word(codes: Row) -> u64 {
  proved require every k in 0..32 { codes[k] < 4 }
  claim every k in 0..32 { lane_of(result, k, 2) == codes[k] }

  // The product has four codes side by side in its top byte.
  var bytes = [u8(0); 8]
  for k in 0..8 { bytes[k] = u8((codes.load_le32(4 * k) *% 0x4010_0401) >> 24) }
  bytes.load_be64(0)
}

// Returns the codes of a word, one in each byte. At one bit they take two rows, and `half` says
// which.
pub inline fn unpacked_word(whole: u64, half: Size, width: Width) -> Row {
  proved require width <= max_row_width and half * row_size < lanes_in(width)
  claim every k in 0..32 {
    if half * row_size + k < lanes_in(width) {
      result[k] == lane_of(whole, half * row_size + k, width)
    }
  }

  word = whole <<% (64 - lanes_in(width) * width + half * row_size)
  var groups = [u64(0); 4], codes = [u8(0); row_size]
  for k in 0..4 {
    groups[k] = (word <<% min(8 * k * width, 63)) >> (64 - 8 * width)
  }

  for k in 0..4 {
    groups[k] = split(groups[k], 4, 0x0000_0000_0000_0001, width)
  }

  for k in 0..4 {
    groups[k] = split(groups[k], 2, 0x0000_0001_0000_0001, width)
  }

  for k in 0..4 {
    groups[k] = split(groups[k], 1, 0x0001_0001_0001_0001, width)
  }

  for k in 0..4 { codes.store_le64(8 * k, groups[k]) }
  codes
}

// Splits each group of codes into halves of `count`, and moves the second half up by that many
// bytes. `starts` has each group's lowest bit.
inline fn split(groups: u64, count: Lanes, starts: u64, width: Width) -> u64 {
  mask = starts * last_lanes(count, width)
  ((groups >> (count * width)) & mask) | ((groups & mask) <<% (8 * count))
}

// Packs each eight codes into the low bits of a number, with the first highest.
inline fn packed_eights(codes: Row, width: Width) -> [u64; 4] {
  proved require every k in 0..32 { codes[k] < 1 << width }
  claim every k in 0..4 { result[k] <= last_lanes(8, width) }
  claim every k in 0..32 {
    lane_of(result[k / 8], lanes_in(width) - 8 + k % 8, width) == codes[k]
  }

  var twos = [u16(0); 16], fours = [u32(0); 8], eights = [u64(0); 4]
  for k in 0..16 {
    twos[k] = (u16(codes[2 * k]) <<% width) | u16(codes[2 * k + 1])
  }

  for k in 0..8 {
    fours[k] = (u32(twos[2 * k]) <<% (2 * width)) | u32(twos[2 * k + 1])
  }

  for k in 0..4 {
    eights[k] = (u64(fours[2 * k]) <<% (4 * width)) | u64(fours[2 * k + 1])
  }

  eights
}
