// Reads part of a saved form through the caller's fetch.
part of smallseq

// What a saved form says of itself. `length` is its number of bytes.
pub data Summary { size: Size, alphabet: Alphabet, length: Size }

// Reads the start of a saved form. `fetch(offset, count)` has to return that many of its bytes from
// that offset, or as many as there are. It's asked for under 300 in all.
pub fn load_summary<E>(fetch: fn(Size, Size) -> List<u8> fails E) -> Summary fails BadForm | E {
  claim every source: Source {
    if source.is_fetched() {
      succeeds
        and result.size == source.original.size()
        and result.alphabet == source.original.alphabet
        and result.length == source.stored.size
    }
  }

  (header, alphabet) = fetch_header(fetch)
  Summary { size: header.shape.size, alphabet, length: header.length }
}

// Returns what slicing the saved sequence would, by fetching only the blocks that the range
// touches. `fetch` is as for load_summary, and is asked for at most a mebibyte at a time.
pub fn load_range<E>(start: Int, end: Int, fetch: fn(Size, Size) -> List<u8> fails E) -> Sequence
    fails BadForm | OutOfRange | E {
  claim every source: Source {
    if source.is_fetched() {
      succeeds == (0 <= start <= end <= source.original.size())
        and if succeeds { result.is_copy_of(source.original, start, end) }
    }
  }

  (header, alphabet) = fetch_header(fetch)
  shape = header.shape
  if not (0 <= start <= end <= shape.size) { fail OutOfRange { start, end, size: shape.size } }

  // No room is reserved, since the header may promise far more than there is.
  var loaded = Sequence.new(alphabet)
  if start == end { return loaded }
  var first = shape.block_at(start)
  last = shape.block_at(end - 1) + 1
  proof form_spec.blocks_are_in_order(shape.size, shape.width)
  while first < last {
    spec reached = min(max(header.outline().start(first), start), end)

    invariant start < header.outline().start(first + 1)
    invariant every source: Source {
      if source.is_fetched() {
        source.has_header(header) and loaded.is_copy_of(source.original, start, reached)
      }
    }

    bounds = fetch_bounds(header, first, min(last, first + batch_blocks), fetch)
    bytes = fetch_exactly(ByteRange { start: bounds[0], end: bounds[bounds.size - 1] }, fetch)
    loaded.add_blocks(start, end, header, first, bounds, bytes)
    first += bounds.size - 1
  }

  loaded
}

// A sequence and some stored bytes. It's only for the claims, which say what a call returns if it
// fetches from a source that's undamaged.
data Source { original: Sequence, stored: List<u8> }

spec fn Source.is_undamaged(self) -> Bool { @original.is_saved_as(@stored) }

// Is this source undamaged, and has every fetch so far read from it?
spec fn Source.is_fetched(self) -> Bool { @is_undamaged() and is_fetched_from(@stored) }

// Has every fetch so far given the bytes that were asked for, if a form has them?
pub spec fn is_fetched_from(stored: [u8]) -> Bool {
  call_fetch never failed and every call_fetch(offset, count, _) returned bytes {
    if offset + count <= stored.size {
      bytes.size >= count and bytes[..count] == stored[offset..offset + count]
    }
  }
}

// Each fetch goes through here, so that a claim can name it.
fn call_fetch<E>(offset: Size, count: Size, fetch: fn(Size, Size) -> List<u8> fails E) -> List<u8>
    fails E {
  fetch(offset, count)
}

fn fetch_exactly<E>(range: ByteRange, fetch: fn(Size, Size) -> List<u8> fails E) -> List<u8>
    fails BadForm | E {
  proved require range.start <= range.end
  claim if succeeds { result.size == range.end - range.start }
  claim every stored: List<u8> {
    if is_fetched_from(stored) and range.end <= stored.size {
      succeeds and result == stored[range.start..range.end]
    }
  }

  count = range.end - range.start
  if count == 0 { return [] }
  var bytes = call_fetch(range.start, count, fetch)
  if bytes.size < count { fail BadForm.damaged }
  bytes.truncate(count)
  bytes
}

fn fetch_header<E>(fetch: fn(Size, Size) -> List<u8> fails E) -> (Header, Alphabet)
    fails BadForm | E {
  claim if succeeds { result.1.symbols.size == result.0.shape.alphabet_size }
  claim every source: Source {
    if source.is_fetched() {
      succeeds and source.has_header(result.0) and result.1 == source.original.alphabet
    }
  }

  proof every_source_has_a_head()

  // Too few bytes aren't refused yet, since they may show that this isn't a saved sequence.
  start = call_fetch(0, form.header_length, fetch)
  header = Header.of(start)
  (header, form.read_alphabet(fetch_exactly(header.alphabet_range(), fetch)))
}

// About as many blocks as fit in a piece, if they have few runs and marks.
const batch_blocks = 256

// The bounds of at least one block. The type says so, since an importer with `must terminate` has
// to see load_range's loop end from the code alone.
type Bounds = List<Size> where it.size >= 2

// Returns the bounds of the blocks from `first` up to `last`, or of as many as fit in a piece.
fn fetch_bounds<E>(
  header: Header,
  first: Size,
  last: Size,
  fetch: fn(Size, Size) -> List<u8> fails E,
) -> Bounds fails BadForm | E {
  spec outline = header.outline()

  proved require first < last <= outline.count()
  claim if succeeds {
    result.size <= last - first + 1 and header.could_be_bounds(result, first)
  }

  claim every stored: List<u8> {
    if is_fetched_from(stored)
        and stored.size == header.length
        and outline.has_index(stored, 0, outline.count()) {
      succeeds and every i, bound in result { bound == outline.bound(stored, first + i) }
    }
  }

  entries = fetch_exactly(header.index_range(first, last), fetch)
  var bounds = header.read_bounds(first, last, entries)
  while bounds.size > 2 and bounds[bounds.size - 1] - bounds[0] > piece_length { bounds.pop() }
  bounds
}

// Appends what some blocks have of the range from `start` to `end`.
fn Sequence.add_blocks(
  edit self,
  start: Size,
  end: Size,
  header: Header,
  first: Size,
  bounds: [Size],
  bytes: [u8],
) fails BadForm {
  spec outline = header.outline()
  spec last = first + bounds.size - 1

  proved require @alphabet.symbols.size == header.shape.alphabet_size
  proved require first < last <= outline.count() and header.could_be_bounds(bounds, first)
  proved require bytes.size == bounds[bounds.size - 1] - bounds[0]
  proved require start < end and start < outline.start(last) and outline.start(first) < end
  claim @alphabet == old @alphabet
  claim every source: Source {
    if source.has_bounds(header, first, bounds)
        and bytes == form_spec.part(source.stored, bounds[0], bounds[bounds.size - 1])
        and (old self).is_copy_of(source.original, start, max(outline.start(first), start)) {
      succeeds and @is_copy_of(source.original, start, min(outline.start(last), end))
    }
  } by {
    source.blocks_pass(header, first, bounds)
  }

  batch = of_blocks(header, @alphabet, first, bounds, bytes)
  skipped = header.shape.position(first)
  @append(batch.slice(max(start - skipped, 0), min(end - skipped, batch.size())) catch _ { never })
}
