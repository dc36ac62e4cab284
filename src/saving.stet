// Writes a sequence's saved form, in which each block is a slice.
part of smallseq

// The most saved bytes that are given or fetched at once. The longest block is under a quarter of
// this.
const piece_length = 1 << 20

// Are these the bytes that LAYOUT.md gives for this alphabet, and these symbols and marks?
pub spec fn Sequence.is_saved_as(self, bytes: [u8]) -> Bool {
  form_spec.is_form(bytes, @alphabet, @symbols, @flags())
}

// Returns bytes that hold the alphabet, the symbols and the marks, and depend on nothing else.
// LAYOUT.md describes them.
pub fn Sequence.save(self) -> List<u8> {
  claim @is_saved_as(result)

  bounds = @block_bounds()
  var out = List.filled(bounds[bounds.size - 1], u8(0))
  form.write_head(@alphabet, @size(), bounds, edit out[..bounds[0]])
  for number in 0..bounds.size - 1 {
    // Each block has its own bytes, so writing one leaves the earlier ones right.
    invariant every done in 0..number { @has_block(done, out[bounds[done]..bounds[done + 1]]) }

    @write_block(number, edit out[bounds[number]..bounds[number + 1]])
  }

  proof form_spec.parts_make_form(out, bounds, @alphabet, @symbols, @flags())
  out
}

// Gives `put` the same bytes as save returns, in order, in pieces of at most a mebibyte. If `put`
// fails, that's the last piece.
pub fn Sequence.save_in_pieces<E>(self, put: fn([u8]) fails E) fails E {
  bounds = @block_bounds()
  var head = List.filled(bounds[0], u8(0))
  form.write_head(@alphabet, @size(), bounds, edit head)
  for part in head.chunks(piece_length) { put(part) }

  var piece = List<u8>()
  for number in 0..bounds.size - 1 {
    length = bounds[number + 1] - bounds[number]
    if piece.size + length > piece_length {
      put(piece)
      piece.clear()
    }

    at = piece.size
    piece.grow_by(length, 0)
    @write_block(number, edit piece[at..])
  }

  if not piece.is_empty() { put(piece) }
}

// Returns the offset of each block, and then the form's length.
fn Sequence.block_bounds(self) -> List<Size> {
  spec count = form_spec.block_count(@size(), @alphabet.width)

  claim result.size == count + 1
    and result[0] == 36 + @alphabet.symbols.size + 12 * max(count - 1, 0)
  claim is_rising(result)

  shape = Shape.of(@alphabet, @size())
  var bounds: List<Size> = [shape.blocks_offset()]
  for number in 0..shape.block_count() {
    block = @block(number)
    length = form.block_length(
      block.codes.used_words().size,
      block.exception_runs().size,
      block.marked_stretches().size,
    )

    bounds.push(bounds[number] + length)
  }

  bounds
}

spec fn Sequence.has_block(self, number: Int, bytes: [u8]) -> Bool {
  width = @alphabet.width
  form_spec.is_block(
    bytes,
    number,
    @alphabet,
    form_spec.share(@symbols, number, width),
    form_spec.share(@flags(), number, width),
  )
}

fn Sequence.write_block(self, number: Size, edit out: [u8]) {
  proved require number < form_spec.block_count(@size(), @alphabet.width)
  claim @has_block(number, out)

  block = @block(number)
  (words, runs, stretches) =
    (block.codes.used_words(), block.exception_runs(), block.marked_stretches())
  form.write_block(number, words, runs, stretches, edit out)
  proof form_spec.counting_words(block.size(), @alphabet.width)
  prove form_spec.are_runs_of(runs, @alphabet.symbols, block.symbols)
}

fn Sequence.block(self, number: Size) -> Sequence {
  proved require number < form_spec.block_count(@size(), @alphabet.width)
  claim result.alphabet == @alphabet
    and result.symbols == form_spec.share(@symbols, number, @alphabet.width)
  claim result.flags() == form_spec.share(@flags(), number, @alphabet.width)

  shape = Shape.of(@alphabet, @size())
  @slice(shape.position(number), shape.position(number + 1)) catch _ { never }
}
