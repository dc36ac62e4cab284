// Reads a saved form, which may come from anywhere.
part of smallseq

// Returns the sequence that was saved as just these bytes.
pub fn load(bytes: [u8]) -> Sequence fails BadForm {
  claim never panics
  claim if succeeds { result.is_saved_as(bytes) }
  claim every original: Sequence {
    if original.is_saved_as(bytes) { succeeds and result.is_copy_of(original, 0, original.size()) }
  }

  prove every original: Sequence {
    if original.is_saved_as(bytes) { original.passes_whole(bytes) }
  } by {
    if original.is_saved_as(bytes) { original.saved_form_passes(bytes) }
  }

  header = Header.of(bytes)
  if header.length != bytes.size { fail :damaged }
  alphabet = form.read_alphabet(within(bytes, header.alphabet_range()))
  count = header.shape.block_count()
  bounds = header.read_bounds(0, count, within(bytes, header.index_range(0, count)))
  proof header.same_body(bytes, 0, bounds)
  loaded = of_blocks(header, alphabet, 0, bounds, bytes[bounds[0]..bounds[count]])
  proof form_spec.body_makes_form(
    bytes,
    header.outline(),
    loaded.alphabet,
    loaded.symbols,
    loaded.flags(),
  )
  loaded
}

// Does this have the alphabet of another sequence, and the symbols and marks of a range of it?
pub spec fn Sequence.is_copy_of(self, other: Sequence, start: Int, end: Int) -> Bool {
  @alphabet == other.alphabet
    and 0 <= start <= end <= other.size()
    and @symbols == other.symbols[start..end]
    and @flags() == other.flags()[start..end]
}

inline fn within(bytes: [u8], range: ByteRange) -> [u8] { bytes[range.start..range.end] }

// Returns the symbols and marks of the blocks from `first` on. `bounds` is from read_bounds, and
// the bytes are those between its ends.
fn of_blocks(
  header: Header,
  take alphabet: Alphabet,
  first: Size,
  bounds: [Size],
  bytes: [u8],
) -> Sequence fails BadForm {
  spec body = header.body(first, bounds, bytes)

  proved require alphabet.symbols.size == header.shape.alphabet_size
  proved require 0 < bounds.size <= header.outline().count() - first + 1
  proved require header.could_be_bounds(bounds, first)
    and bytes.size == bounds[bounds.size - 1] - bounds[0]
  claim never panics
  claim succeeds == body.passes(alphabet.symbols)
  claim if succeeds {
    result.alphabet == alphabet and body.reads_as(alphabet.symbols, result.symbols, result.flags())
  }

  claim if succeeds { body.holds(alphabet, result.symbols, result.flags()) }

  last = first + bounds.size - 1
  proof form_spec.width_is_known(alphabet)
  proof form_spec.cutting_a_range(first, last, header.shape.size, alphabet.width)
  blocks = Blocks.of(header.shape.only(first, last), first, bounds, bytes, proof_only(body))
  codes = blocks.codes(alphabet)
  proof body.passing_is_holding(alphabet)
  loaded = Sequence {
    symbols: proof_only(body.symbols(alphabet.symbols, body.codes())),
    alphabet,
    codes,
    exceptions: blocks.exceptions(),
    marks: blocks.marks(),
  }

  prove loaded.flags() == body.flags()
  loaded
}
