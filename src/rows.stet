// Vector steps on a row of 32 bytes. Each is inlined into a `simd fn`, with a constant width.
import masks
import ./word { Lanes, Width, all_lanes, lane_of, lanes_in, last_lanes, locate }

pub const row_size = 32

pub type Row = [u8; row_size]

// Up to this width, a row holds the whole alphabet.
pub const max_row_width = 5

pub inline fn row_at(data: [u8], at: Size) -> Row {
  claim result == data[at..at + row_size]

  bytes = data[at..at + row_size]
  var row = [u8(0); row_size]
  for k in 0..row_size { row[k] = bytes[k] }
  row
}

// Calls `visit` with each row of the data from `start` on, its place, and how many of its first
// bytes to skip. Only the last row has any, since it's moved back to end with the data.
pub inline fn each_row(data: [u8], start: Size, visit: fn(Row, Size, Size)) {
  require data.size >= row_size

  var at = start
  while at <= data.size - row_size {
    visit(row_at(data, at), at, 0)
    at += row_size
  }

  last = data.size - row_size
  if at < data.size { visit(row_at(data, last), last, at - last) }
}

// Turns the first `count` lowercase letters into capitals, and returns a bit for each that it did.
pub inline fn capitalize(edit row: Row, count: u8) -> u32 {
  changed = masks.bitmask_x32(k => row[k] -% 'a' < count)
  for k in 0..row_size {
    row[k] ^= if row[k] -% 'a' < count { 32 } else { 0 }
  }

  changed
}

// Finds the codes of bytes. For a narrow alphabet, `sorted` has the symbols in order, and then
// copies of the last. For a wide one, `code_of` has each byte's code, or no_code.
pub type Lookup { sorted: Row, code_of: List<u16>, is_empty: Bool }

// Its low byte is the filler, 0.
const no_code: u16 = 0x100

// The symbols have to be in order.
pub inline fn Lookup.of(symbols: [u8], width: Width) -> Lookup {
  var sorted = [u8(0); row_size], code_of = List<u16>()
  if width > max_row_width {
    code_of.grow_to(256, no_code)
    for code, symbol in symbols { code_of[symbol] = u16(code) }
  } else if not symbols.is_empty() {
    sorted = padded(symbols, width)
  }

  Lookup { sorted, code_of, is_empty: width == 1 and symbols.is_empty() }
}

// A row's codes are packed in parts, each of as many eights as fit in a word.
inline fn part_size(width: Width) -> Lanes {
  if width <= 2 { 32 } else if width <= 4 { 16 } else { 8 }
}

// Returns the codes of a row in parts, and a bit for each byte that has none. Those are packed
// as 0.
pub inline fn Lookup.pack(self, row: Row, width: Width) -> ([u64; 4], u32) {
  var parts = [u64(0); 4]
  (codes, missing) = if width <= max_row_width { @search(row, width) } else { @look_up(row) }
  if width == 2 {
    parts[0] = packed_word(codes)
  } else if part_size(width) == 8 {
    parts = packed_eights(codes, width)
  } else {
    for k, eight in packed_eights(codes, width) {
      part = 8 * k / part_size(width)
      parts[part] = (parts[part] <<% (8 * width)) | eight
    }
  }

  (parts, missing)
}

// The same as search, for a wide alphabet.
inline fn Lookup.look_up(self, row: Row) -> (Row, u32) {
  code_of = @code_of[..256]
  var entries = [u16(0); row_size], codes = [u8(0); row_size]
  for k in 0..row_size { entries[k] = code_of[row[k]] }
  for k in 0..row_size { codes[k] = u8.wrap(entries[k]) }
  (codes, masks.bitmask_x32(k => entries[k] == no_code))
}

// Returns a row that has a symbol for every code, by repeating the last.
inline fn padded(symbols: [u8], width: Width) -> Row {
  var row = [u8(0); row_size]
  if width > 3 {
    for k in 0..1 << width { row[k] = symbols[min(k, symbols.size - 1)] }
    return row
  }

  // This stays in registers. A vector that's loaded from single bytes has to wait for their stores.
  var eight = u64(0)
  for k in 0..1 << width { eight |= u64(symbols[min(k, symbols.size - 1)]) << (8 * k) }
  for k in 0..4 { row.store_le64(8 * k, eight) }
  row
}

// Returns the code of each byte, or 0 if it has none, and a bit for each that has none. The
// alphabet has to be narrow.
pub inline fn Lookup.search(self, row: Row, width: Width) -> (Row, u32) {
  // This is a binary search in each lane. A shuffle reads only 16 bytes, so it first finds a pair
  // of symbols, and then tries both.
  var firsts = [u8(0); 16], seconds = [u8(0); 16], pairs = [u8(0); row_size]
  for k in 0..16 { firsts[k] = @sorted[2 * k] }
  for k in 0..16 { seconds[k] = @sorted[2 * k + 1] }
  for bit in reverse 0..width - 1 {
    step = u8(1) << bit
    for k in 0..row_size {
      pairs[k] |= if seconds[(pairs[k] | (step - 1)) & 15] < row[k] { step } else { 0 }
    }
  }

  var first = [u8(0); row_size], second = [u8(0); row_size], codes = [u8(0); row_size]
  for k in 0..row_size { first[k] = firsts[pairs[k] & 15] }
  for k in 0..row_size { second[k] = seconds[pairs[k] & 15] }
  for k in 0..row_size {
    code = pairs[k] +% pairs[k]
    codes[k] = if first[k] == row[k] { code } else if second[k] == row[k] { code | 1 } else { 0 }
  }

  found = masks.bitmask_x32(k => (first[k] == row[k]) | (second[k] == row[k]))
  (codes, if @is_empty { u32.max_value() } else { ~found })
}

// Looks up each code. A table of 16 takes one shuffle, and a whole row takes three steps.
pub inline fn symbols_of(codes: Row, table: Row, width: Width) -> Row {
  proved require width <= max_row_width
  claim every k, code in codes {
    if code < 1 << width { result[k] == table[code] }
  }

  var symbols = [u8(0); row_size], half = [u8(0); 16]
  if width <= 4 {
    for k in 0..16 { half[k] = table[k] }
    for k in 0..row_size { symbols[k] = half[codes[k] & 15] }
  } else {
    for k in 0..row_size { symbols[k] = table[codes[k] & 31] }
  }

  symbols
}

// Adds codes to a list of words that has only zeros from their place on.
pub type Writer { index: Size, word: u64, free_bits: Int }

pub inline fn Writer.new(words: [u64], start: Size, width: Width) -> Writer {
  (index, lane) = locate(start, width)
  Writer { index, word: words[index], free_bits: (lanes_in(width) - lane) * width }
}

// Adds the codes of a row, apart from its first few.
pub inline fn Writer.put_row(
  edit self,
  edit words: [u64],
  parts: [u64; 4],
  skipped: Size,
  width: Width,
) {
  size = part_size(width)
  for part in 0..row_size / size {
    count = min(size * (part + 1) - skipped, size)
    if count > 0 { @put(edit words, parts[part], count, width) }
  }
}

// Adds the last `count` lanes of a word.
inline fn Writer.put(edit self, edit words: [u64], lanes: u64, count: Lanes, width: Width) {
  codes = lanes & last_lanes(count, width)
  @free_bits -= count * width
  if @free_bits > 0 {
    @word |= codes <<% @free_bits
  } else {
    words[@index] = @word | (codes >> -@free_bits)
    @index += 1
    @free_bits += lanes_in(width) * width
    @word = ((codes <<% 1) <<% (@free_bits - 1)) & all_lanes(width)
  }
}

// Stores the word that isn't full, if it has any codes.
pub inline fn Writer.finish(self, edit words: [u64], width: Width) {
  if @free_bits < lanes_in(width) * width { words[@index] = @word }
}

// Packs a row of two-bit codes into a word.
inline fn packed_word(codes: Row) -> u64 {
  // The product has four codes side by side in its top byte.
  var bytes = [u8(0); 8]
  for k in 0..8 { bytes[k] = u8((codes.load_le32(4 * k) *% 0x4010_0401) >> 24) }
  bytes.load_be64(0)
}

// Returns the codes of a word, one in each byte. At one bit they take two rows, and `half` says
// which.
pub inline fn unpacked_word(whole: u64, half: Size, width: Width) -> Row {
  proved require width <= max_row_width and half * row_size < lanes_in(width)
  claim every k in 0..32 {
    if half * row_size + k < lanes_in(width) {
      result[k] == lane_of(whole, half * row_size + k, width)
    }
  } by {
    cases width, half
  }

  word = whole <<% (64 - lanes_in(width) * width + half * row_size)
  var groups = [u64(0); 4], codes = [u8(0); row_size]
  for k in 0..4 {
    groups[k] = (word <<% min(8 * k * width, 63)) >> (64 - 8 * width)
  }

  for k in 0..4 {
    groups[k] = split(groups[k], 4, 0x0000_0000_0000_0001, width)
  }

  for k in 0..4 {
    groups[k] = split(groups[k], 2, 0x0000_0001_0000_0001, width)
  }

  for k in 0..4 {
    groups[k] = split(groups[k], 1, 0x0001_0001_0001_0001, width)
  }

  for k in 0..4 { codes.store_le64(8 * k, groups[k]) }
  codes
}

// Splits each group of codes into halves of `count`, and moves the second half up by that many
// bytes. `starts` has each group's lowest bit.
inline fn split(groups: u64, count: Lanes, starts: u64, width: Width) -> u64 {
  mask = starts * last_lanes(count, width)
  ((groups >> (count * width)) & mask) | ((groups & mask) <<% (8 * count))
}

// Packs each eight codes into the low bits of a number, with the first highest.
inline fn packed_eights(codes: Row, width: Width) -> [u64; 4] {
  var twos = [u16(0); 16], fours = [u32(0); 8], eights = [u64(0); 4]
  for k in 0..16 {
    twos[k] = (u16(codes[2 * k]) <<% width) | u16(codes[2 * k + 1])
  }

  for k in 0..8 {
    fours[k] = (u32(twos[2 * k]) <<% (2 * width)) | u32(twos[2 * k + 1])
  }

  for k in 0..4 {
    eights[k] = (u64(fours[2 * k]) <<% (4 * width)) | u64(fours[2 * k + 1])
  }

  eights
}
