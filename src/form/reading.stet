// Takes a saved form apart, and refuses whatever saving could never have written.
part of form

// Why some bytes couldn't be loaded.
pub type BadForm = not_a_sequence | unknown_version(u16) | damaged

BadForm is Shown {
  fn text(self) -> Text {
    match self {
      :not_a_sequence => "these bytes aren't a saved sequence"
      :unknown_version(number) => "the saved sequence has version {number}, which is unknown"
      :damaged => "the saved sequence is damaged"
    }
  }
}

// The length is one that a form of this shape could have, so it's in proportion to the size.
pub type Header { pub readonly shape: Shape, pub readonly length: Size }

// Reads the header that some bytes start with.
pub fn Header.of(bytes: [u8]) -> Header fails BadForm {
  if not signature.starts_with(bytes.first_items(signature.size)) { fail :not_a_sequence }
  found = bytes.le16(8) else fail :damaged
  if found != version { fail :unknown_version(found) }
  if bytes.size < header_length or not is_sealed(bytes[..header_length], 0) { fail :damaged }

  alphabet_size = bytes.load_le16(10)
  size = Size.of(bytes.load_le64(12)) else fail :damaged
  length = Size.of(bytes.load_le64(20)) else fail :damaged
  if alphabet_size > 256 { fail :damaged }
  shape = Shape { size, width: alphabets.width_for(alphabet_size), alphabet_size }
  if not shape.could_take(0, shape.block_count(), length - shape.blocks_offset()) { fail :damaged }
  Header { shape, length }
}

// Could a range of blocks take this many bytes? At most, each symbol is a run, and every other one
// is marked.
fn Shape.could_take(self, first: Size, last: Size, length: Int) -> Bool {
  size = @position(last) - @position(first)
  least = (last - first) * block_length(0, 0, 0) + @words_for(size) * 8
  least <= length <= least + size * run_length + size.ceil_div(2) * stretch_length
}

// Returns the range of the form that has the alphabet.
pub fn Header.alphabet_range(self) -> (Size, Size) { (header_length, @shape.index_offset()) }

// Reads the bytes in that range.
pub fn read_alphabet(bytes: [u8]) -> Alphabet fails BadForm {
  if not is_sealed(bytes, 0) { fail :damaged }
  alphabets.of_ascending(bytes[..bytes.size - checksum_length]) else fail :damaged
}

// Returns the range of the form that says where the blocks from `first` up to `last` are.
pub fn Header.index_range(self, first: Size, last: Size) -> (Size, Size) {
  entry_count = max(@shape.block_count() - 1, 0)
  (
    @shape.index_offset() + max(first - 1, 0) * entry_length,
    @shape.index_offset() + min(last, entry_count) * entry_length,
  )
}

// Reads the bytes in that range, and returns the offset of each block and then the end of the last.
pub fn Header.read_bounds(self, first: Size, last: Size, entries: [u8]) -> List<Size>
    fails BadForm {
  var bounds = List<Size>()
  bounds.reserve_exact(last - first + 1)
  for number in first..last + 1 {
    bound = @read_bound(number, entries[max(number - max(first, 1), 0) * entry_length..])
    if bounds.last() is some(start) and not @shape.could_take(number - 1, number, bound - start) {
      fail :damaged
    }

    bounds.push(bound)
  }

  bounds
}

// Returns where a block starts. If it has an entry, that's the first of those given.
fn Header.read_bound(self, number: Size, entries: [u8]) -> Size fails BadForm {
  if number == 0 { return @shape.blocks_offset() }
  if number == @shape.block_count() { return @length }
  if not is_sealed(entries[..entry_length], number) { fail :damaged }
  offset = entries.load_le64(0)
  if offset < u64(@shape.blocks_offset()) or offset > u64(@length) { fail :damaged }
  Int(offset)
}

// Do these bytes end with the checksum of the others?
fn is_sealed(bytes: [u8], seed: Size) -> Bool {
  end = bytes.size - checksum_length
  bytes.load_le32(end) == crc.crc32(u32.wrap(seed), bytes[..end])
}
