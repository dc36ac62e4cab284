// Takes a saved form apart, and refuses whatever saving could never have written.
part of form

// Why some bytes couldn't be loaded.
pub type BadForm = not_a_sequence | unknown_version(u16) | damaged

BadForm is Shown {
  fn text(self) -> Text {
    match self {
      :not_a_sequence => "these bytes aren't a saved sequence"
      :unknown_version(number) => "the saved sequence has version {number}, which is unknown"
      :damaged => "the saved sequence is damaged"
    }
  }
}

// The length is one that a form of this shape could have, so it's in proportion to the size.
pub type Header { pub readonly shape: Shape, pub readonly length: Size }
  claim @shape.width == form_spec.width_of(@shape.alphabet_size)
  claim Outline {
    alphabet_size: @shape.alphabet_size,
    size: @shape.size,
    length: @length,
  }.is_possible()

pub spec fn Header.outline(self) -> Outline {
  Outline { alphabet_size: @shape.alphabet_size, size: @shape.size, length: @length }
}

// Reads the header that some bytes start with.
pub fn Header.of(bytes: [u8]) -> Header fails BadForm {
  spec header = form_spec.part(bytes, 0, 32)

  claim never panics
  claim if succeeds { result.outline().is_header(header) }
  claim every outline: Outline {
    if outline.is_possible() and outline.is_header(header) {
      succeeds and result.outline() == outline
    }
  }

  if not signature.starts_with(bytes.first_items(signature.size)) { fail :not_a_sequence }
  found = bytes.le16(8) else fail :damaged
  if found != version { fail :unknown_version(found) }
  if bytes.size < header_length or not is_sealed(bytes[..header_length], 0) { fail :damaged }

  alphabet_size = bytes.load_le16(10)
  size = Size.of(bytes.load_le64(12)) else fail :damaged
  length = Size.of(bytes.load_le64(20)) else fail :damaged
  if alphabet_size > 256 { fail :damaged }
  shape = Shape { size, width: alphabets.width_for(alphabet_size), alphabet_size }
  if not shape.could_take(0, shape.block_count(), length - shape.blocks_offset()) { fail :damaged }
  Header { shape, length }
}

// Could a range of blocks take this many bytes? At most, each symbol is a run, and every other one
// is marked.
fn Shape.could_take(self, first: Size, last: Size, length: Int) -> Bool {
  spec start = form_spec.block_start(first, @size, @width)
  spec end = form_spec.block_start(last, @size, @width)

  proved require first <= last <= form_spec.block_count(@size, @width)
  claim result == form_spec.could_take(last - first, end - start, @width, length)

  size = @position(last) - @position(first)
  least = (last - first) * block_length(0, 0, 0) + @words_for(size) * 8
  least <= length <= least + size * run_length + size.ceil_div(2) * stretch_length
}

// The bytes of a form from the offset `start` up to but not including `end`.
pub data ByteRange { start: Size, end: Size }

// Returns the range of the form that has the alphabet.
pub fn Header.alphabet_range(self) -> ByteRange {
  ByteRange { start: header_length, end: @shape.index_offset() }
}

// Reads the bytes in that range.
pub fn read_alphabet(bytes: [u8]) -> Alphabet fails BadForm {
  proved require 4 <= bytes.size <= 260
  claim never panics
  claim if succeeds { form_spec.is_alphabet(bytes, result.symbols) }
  claim every alphabet: Alphabet {
    if form_spec.is_alphabet(bytes, alphabet.symbols) { succeeds }
  }

  if not is_sealed(bytes, 0) { fail :damaged }
  alphabets.of_ascending(bytes[..bytes.size - checksum_length]) else fail :damaged
}

// Returns the range of the form that says where the blocks from `first` up to `last` are.
pub fn Header.index_range(self, first: Size, last: Size) -> ByteRange {
  proved require first <= last <= @outline().count()
  claim never panics
  claim result.start == @outline().entry_offset(first)
  claim result.end == @outline().entry_offset(min(last + 1, @outline().count()))

  entry_count = max(@shape.block_count() - 1, 0)
  ByteRange {
    start: @shape.index_offset() + max(first - 1, 0) * entry_length,
    end: @shape.index_offset() + min(last, entry_count) * entry_length,
  }
}

// Are these the bytes in that range of a form?
pub spec fn Header.are_entries(self, entries: [u8], form: [u8], first: Int, last: Int) -> Bool {
  outline = @outline()
  end = outline.entry_offset(min(last + 1, outline.count()))
  end <= form.size and entries == form_spec.part(form, outline.entry_offset(first), end)
}

// Could these be the offsets of the blocks from `first` on, and then the end of the last?
pub spec fn Header.could_be_bounds(self, bounds: [Int], first: Int) -> Bool {
  (every bound in bounds { @outline().blocks_offset() <= bound <= @length })
    and (every j in 0..bounds.size {
      every i in 0..j { bounds[i] < bounds[j] }
    })
    and every i in 1..bounds.size {
      size = form_spec.block_size(first + i - 1, @shape.size, @shape.width)
      form_spec.could_take(1, size, @shape.width, bounds[i] - bounds[i - 1])
    }
}

// Reads the bytes in that range, and returns the offset of each block and then the end of the last.
pub fn Header.read_bounds(self, first: Size, last: Size, entries: [u8]) -> List<Size>
    fails BadForm {
  spec outline = @outline()

  proved require first <= last <= outline.count() and (first == 0 or first < last)
  proved require entries.size
    == outline.entry_offset(min(last + 1, outline.count())) - outline.entry_offset(first)
  claim never panics
  claim if succeeds {
    result.size == last - first + 1 and @could_be_bounds(result, first)
  }

  claim every form: List<u8> {
    if @are_entries(entries, form, first, last) {
      succeeds == outline.has_index(form, first, last)
        and if succeeds {
          every i, bound in result { bound == outline.bound(form, first + i) }
        }
    }
  }

  var bounds = List<Size>()
  bounds.reserve_exact(last - first + 1)
  for number in first..last + 1 {
    invariant bounds.size == number - first and @could_be_bounds(bounds, first)
    invariant every form: List<u8> {
      if @are_entries(entries, form, first, last) {
        outline.has_index(form, first, number - 1)
          and every i, bound in bounds { bound == outline.bound(form, first + i) }
      }
    }

    bound = @read_bound(number, entries, first, proof_only(last))
    if bounds.last() is some(start) and not @shape.could_take(number - 1, number, bound - start) {
      fail :damaged
    }

    bounds.push(bound)
  }

  bounds
}

// Returns where a block starts, given the entries for those from `first` on.
fn Header.read_bound(self, number: Size, entries: [u8], first: Size, last: ProofOnly<Size>) -> Size
    fails BadForm {
  spec outline = @outline()

  proved require first <= number <= last <= outline.count()
  proved require entries.size
    == outline.entry_offset(min(last + 1, outline.count())) - outline.entry_offset(first)
  claim if succeeds { outline.blocks_offset() <= result <= @length }
  claim every form: List<u8> {
    if @are_entries(entries, form, first, last) {
      succeeds == outline.has_bound(form, number)
        and if succeeds { result == outline.bound(form, number) }
    }
  }

  if number == 0 { return @shape.blocks_offset() }
  if number == @shape.block_count() { return @length }
  at = (number - max(first, 1)) * entry_length
  entry = entries[at..at + entry_length]
  if not is_sealed(entry, number) { fail :damaged }
  offset = entry.load_le64(0)
  if offset < u64(@shape.blocks_offset()) or offset > u64(@length) { fail :damaged }
  Int(offset)
}

// Do these bytes end with the checksum of the others?
fn is_sealed(bytes: [u8], seed: Size) -> Bool {
  proved require bytes.size >= 4
  claim never panics
  claim result == form_spec.is_sealed(bytes, seed)

  end = bytes.size - checksum_length
  bytes.load_le32(end) == crc.crc32(u32.wrap(seed), bytes[..end])
}

// The blocks that some bytes are cut into by their bounds.
pub spec fn Header.body(self, first: Int, bounds: [Int], bytes: [u8]) -> Body {
  blocks = range_list(0, bounds.size - 1)
    .map(index => form_spec.part(bytes, bounds[index] - bounds[0], bounds[index + 1] - bounds[0]))
  size = @outline().start(first + bounds.size - 1) - @outline().start(first)
  Body { blocks, first, size, width: @shape.width }
}
