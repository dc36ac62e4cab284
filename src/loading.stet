// Reads a saved form, which may come from anywhere.
part of smallseq

// Returns the sequence that was saved as just these bytes.
pub fn load(bytes: [u8]) -> Sequence fails BadForm {
  claim if succeeds { result.is_saved_as(bytes) }
  claim every original: Sequence {
    if original.is_saved_as(bytes) { succeeds and result.is_copy_of(original, 0, original.size()) }
  }

  prove every original: Sequence {
    if original.is_saved_as(bytes) { original.passes_whole(bytes) }
  } by {
    if original.is_saved_as(bytes) { original.saved_form_passes(bytes) }
  }

  header = Header.of(bytes)
  if header.length != bytes.size { fail :damaged }
  alphabet = form.read_alphabet(within(bytes, header.alphabet_range()))
  count = header.shape.block_count()
  bounds = header.read_bounds(0, count, within(bytes, header.index_range(0, count)))
  proof header.same_body(bytes, 0, bounds)
  loaded = of_blocks(header, alphabet, 0, bounds, bytes[bounds[0]..bounds[count]])
  proof saved.body_makes_form(
    bytes,
    header.outline(),
    loaded.alphabet,
    loaded.symbols,
    loaded.flags(),
  )
  loaded
}

// Does this have the alphabet of another sequence, and the symbols and marks of a range of it?
pub spec fn Sequence.is_copy_of(self, other: Sequence, start: Int, end: Int) -> Bool {
  @alphabet == other.alphabet
    and 0 <= start <= end <= other.size()
    and @symbols == other.symbols[start..end]
    and @flags() == other.flags()[start..end]
}

// What a saved form says of itself. `length` is its number of bytes.
pub data Summary { size: Size, alphabet: Alphabet, length: Size }

// Reads the start of a saved form. `fetch(offset, count)` has to return that many of its bytes from
// that offset, or as many as there are. It's asked for under 300 in all.
pub fn load_summary<E>(fetch: fn(Size, Size) -> List<u8> fails E) -> Summary fails BadForm | E {
  (header, alphabet) = fetch_header(fetch)
  Summary { size: header.shape.size, alphabet, length: header.length }
}

// Returns what slicing the saved sequence would, by fetching only the blocks that the range
// touches. `fetch` is as for load_summary, and is asked for at most a mebibyte at a time.
pub fn load_range<E>(start: Int, end: Int, fetch: fn(Size, Size) -> List<u8> fails E) -> Sequence
    fails BadForm | OutOfRange | E {
  (header, alphabet) = fetch_header(fetch)
  shape = header.shape
  if not (0 <= start <= end <= shape.size) { fail OutOfRange { start, end, size: shape.size } }

  // No room is reserved, since the header may promise far more than there is.
  var loaded = Sequence.new(alphabet), first = shape.block_at(start)
  if start == end { return loaded }
  last = shape.block_at(end - 1) + 1
  while first < last {
    bounds = fetch_bounds(header, first, min(last, first + batch_blocks), fetch)
    bytes = fetch_exactly((bounds[0], bounds[bounds.size - 1]), fetch)
    batch = of_blocks(header, copy alphabet, first, bounds, bytes)
    skipped = shape.position(first)
    loaded.append(batch.slice(max(start - skipped, 0), min(end - skipped, batch.size())))
    first += bounds.size - 1
  }

  loaded
}

fn fetch_header<E>(fetch: fn(Size, Size) -> List<u8> fails E) -> (Header, Alphabet)
    fails BadForm | E {
  claim if succeeds { result.1.symbols.size == result.0.shape.alphabet_size }

  // Too few bytes aren't refused yet, since they may show that this isn't a saved sequence.
  header = Header.of(fetch(0, form.header_length))
  (header, form.read_alphabet(fetch_exactly(header.alphabet_range(), fetch)))
}

// About as many blocks as fit in a piece, if they have few runs and marks.
const batch_blocks = 256

// Returns the bounds of the blocks from `first` up to `last`, or of as many as fit in a piece.
fn fetch_bounds<E>(
  header: Header,
  first: Size,
  last: Size,
  fetch: fn(Size, Size) -> List<u8> fails E,
) -> List<Size> fails BadForm | E {
  require first < last

  proved require last <= header.outline().count()
  claim if succeeds { result.size >= 2 }
  claim if succeeds {
    result.size <= last - first + 1 and header.could_be_bounds(result, first)
  }

  var bounds =
    header.read_bounds(first, last, fetch_exactly(header.index_range(first, last), fetch))
  while bounds.size > 2 and bounds[bounds.size - 1] - bounds[0] > piece_length {
    invariant 2 <= bounds.size <= last - first + 1 and header.could_be_bounds(bounds, first)

    bounds.pop()
  }

  bounds
}

fn fetch_exactly<E>(range: (Size, Size), fetch: fn(Size, Size) -> List<u8> fails E) -> List<u8>
    fails BadForm | E {
  claim if succeeds { result.size == range.1 - range.0 }

  (offset, count) = (range.0, range.1 - range.0)
  if count == 0 { return [] }
  var bytes = fetch(offset, count)
  if bytes.size < count { fail BadForm.damaged }
  bytes.truncate(count)
  bytes
}

inline fn within(bytes: [u8], range: (Size, Size)) -> [u8] { bytes[range.0..range.1] }

// Returns the symbols and marks of the blocks from `first` on. `bounds` is from read_bounds, and
// the bytes are those between its ends.
fn of_blocks(
  header: Header,
  take alphabet: Alphabet,
  first: Size,
  bounds: [Size],
  bytes: [u8],
) -> Sequence fails BadForm {
  spec body = header.body(first, bounds, bytes)

  proved require alphabet.symbols.size == header.shape.alphabet_size
  proved require 0 < bounds.size <= header.outline().count() - first + 1
  proved require header.could_be_bounds(bounds, first)
    and bytes.size == bounds[bounds.size - 1] - bounds[0]
  claim succeeds == body.passes(alphabet.symbols)
  claim if succeeds {
    result.alphabet == alphabet and body.reads_as(alphabet.symbols, result.symbols, result.flags())
  }

  claim if succeeds { body.holds(alphabet, result.symbols, result.flags()) }

  last = first + bounds.size - 1
  proof saved.width_is_known(alphabet)
  proof saved.cutting_a_range(first, last, header.shape.size, alphabet.width)
  blocks = Blocks.of(header.shape.only(first, last), first, bounds, bytes, proof_only(body))
  codes = blocks.codes(alphabet)
  proof body.passing_is_holding(alphabet)
  loaded = Sequence {
    symbols: proof_only(body.symbols(alphabet.symbols, body.codes())),
    alphabet,
    codes,
    exceptions: blocks.exceptions(),
    marks: blocks.marks(),
  }

  prove loaded.flags() == body.flags()
  loaded
}
