// Reads a saved form, which may come from anywhere.
part of smallseq

// Returns the sequence that was saved as just these bytes.
pub fn load(bytes: [u8]) -> Sequence fails BadForm {
  header = Header.of(bytes)
  if header.length != bytes.size { fail :damaged }
  alphabet = form.read_alphabet(within(bytes, header.alphabet_range()))
  count = header.shape.block_count()
  bounds = header.read_bounds(0, count, within(bytes, header.index_range(0, count)))
  of_blocks(header.blocks(0, bounds, bytes[bounds[0]..]), alphabet)
}

// What a saved form says of itself. `length` is its number of bytes.
pub data Summary { size: Size, alphabet: Alphabet, length: Size }

// Reads the start of a saved form. `fetch(offset, count)` has to return that many of its bytes from
// that offset, or as many as there are. It's asked for under 300 in all.
pub fn load_summary<E>(fetch: fn(Size, Size) -> List<u8> fails E) -> Summary fails BadForm | E {
  (header, alphabet) = fetch_header(fetch)
  Summary { size: header.shape.size, alphabet, length: header.length }
}

// Returns what slicing the saved sequence would, by fetching only the blocks that the range
// touches. `fetch` is as for load_summary, and is asked for at most a mebibyte at a time.
pub fn load_range<E>(start: Int, end: Int, fetch: fn(Size, Size) -> List<u8> fails E) -> Sequence
    fails BadForm | OutOfRange | E {
  (header, alphabet) = fetch_header(fetch)
  shape = header.shape
  if not (0 <= start <= end <= shape.size) { fail OutOfRange { start, end, size: shape.size } }

  // No room is reserved, since the header may promise far more than there is.
  var loaded = Sequence.new(alphabet)
  while loaded.size() < end - start {
    at = start + loaded.size()
    first = shape.block_at(at)
    batch = fetch_blocks(header, alphabet, first, shape.block_at(end - 1) + 1, fetch)
    skipped = shape.position(first)
    loaded.append(batch.slice(at - skipped, min(end - skipped, batch.size())))
  }

  loaded
}

fn fetch_header<E>(fetch: fn(Size, Size) -> List<u8> fails E) -> (Header, Alphabet)
    fails BadForm | E {
  // Too few bytes aren't refused yet, since they may show that this isn't a saved sequence.
  header = Header.of(fetch(0, form.header_length))
  (header, form.read_alphabet(fetch_exactly(header.alphabet_range(), fetch)))
}

// About as many blocks as fit in a piece, if they have few runs and marks.
const batch_blocks = 256

// Returns the blocks from `first` up to `last`, or as many of them as fit in a piece.
fn fetch_blocks<E>(
  header: Header,
  alphabet: Alphabet,
  first: Size,
  last: Size,
  fetch: fn(Size, Size) -> List<u8> fails E,
) -> Sequence fails BadForm | E {
  until = min(last, first + batch_blocks)
  var bounds =
    header.read_bounds(first, until, fetch_exactly(header.index_range(first, until), fetch))
  while bounds[bounds.size - 1] - bounds[0] > piece_length { bounds.pop() }
  bytes = fetch_exactly((bounds[0], bounds[bounds.size - 1]), fetch)
  of_blocks(header.blocks(first, bounds, bytes), alphabet)
}

fn fetch_exactly<E>(range: (Size, Size), fetch: fn(Size, Size) -> List<u8> fails E) -> List<u8>
    fails BadForm | E {
  (offset, count) = (range.0, range.1 - range.0)
  if count == 0 { return [] }
  var bytes = fetch(offset, count)
  if bytes.size < count { fail BadForm.damaged }
  bytes.truncate(count)
  bytes
}

inline fn within(bytes: [u8], range: (Size, Size)) -> [u8] { bytes[range.0..range.1] }

fn of_blocks(blocks: Blocks, take alphabet: Alphabet) -> Sequence fails BadForm {
  codes = blocks.codes(alphabet)
  exceptions = blocks.exceptions()
  spec symbols = range_list(0, codes.size)
    .map(at => exceptions.at(at) else alphabet.symbols.get(codes.list()[at]) else 0)
  Sequence { symbols: proof_only(symbols), alphabet, codes, exceptions, marks: blocks.marks() }
}
