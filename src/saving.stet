// Writes a sequence's saved form, in which each block is a slice.
part of smallseq

// The most saved bytes that are given or fetched at once. The longest block is under a quarter of
// this.
const piece_length = 1 << 20

// Are these the bytes that LAYOUT.md gives for this alphabet, and these symbols and marks?
pub spec fn Sequence.is_saved_as(self, bytes: [u8]) -> Bool {
  saved.is_form(bytes, @alphabet, @symbols, @flags())
}

// Returns bytes that hold the alphabet, the symbols and the marks, and depend on nothing else.
// LAYOUT.md describes them.
pub fn Sequence.save(self) -> List<u8> {
  bounds = @block_bounds()
  var out = form.head(@alphabet, @size(), bounds)
  out.reserve_exact(bounds[bounds.size - 1] - out.size)
  for number in 0..bounds.size - 1 { @put_block(number, edit out) }
  out
}

// Gives `put` the same bytes as save returns, in order, in pieces of at most a mebibyte. If `put`
// fails, that's the last piece.
pub fn Sequence.save_in_pieces<E>(self, put: fn([u8]) fails E) fails E {
  bounds = @block_bounds()
  head = form.head(@alphabet, @size(), bounds)
  for part in head.chunks(piece_length) { put(part) }

  var piece = List<u8>()
  for number in 0..bounds.size - 1 {
    if piece.size + bounds[number + 1] - bounds[number] > piece_length {
      put(piece)
      piece.clear()
    }

    @put_block(number, edit piece)
  }

  if not piece.is_empty() { put(piece) }
}

// Returns the offset of each block, and then the form's length.
fn Sequence.block_bounds(self) -> List<Size> {
  shape = Shape.of(@alphabet, @size())
  var bounds: List<Size> = [shape.blocks_offset()]
  for number in 0..shape.block_count() {
    block = @block(number)
    length = form.block_length(
      block.codes.used_words().size,
      block.exception_runs().size,
      block.marked_stretches().size,
    )

    bounds.push(bounds[number] + length)
  }

  bounds
}

fn Sequence.put_block(self, number: Size, edit out: List<u8>) {
  block = @block(number)
  form.put_block(
    edit out,
    number,
    block.codes.used_words(),
    block.exception_runs(),
    block.marked_stretches(),
  )
}

fn Sequence.block(self, number: Size) -> Sequence {
  shape = Shape.of(@alphabet, @size())
  @slice(shape.position(number), shape.position(number + 1)) catch _ { never }
}
