// Reads a saved form, which may come from anywhere.
part of smallseq

// Returns the sequence that was saved as just these bytes.
pub fn load(bytes: [u8]) -> Sequence fails BadForm {
  header = Header.of(bytes)
  if header.length != bytes.size { fail :damaged }
  alphabet = form.read_alphabet(within(bytes, header.alphabet_range()))
  count = header.shape.block_count()
  bounds = header.read_bounds(0, count, within(bytes, header.index_range(0, count)))
  of_blocks(header.blocks(0, bounds, bytes[bounds[0]..]), alphabet)
}

inline fn within(bytes: [u8], range: (Size, Size)) -> [u8] { bytes[range.0..range.1] }

fn of_blocks(blocks: Blocks, take alphabet: Alphabet) -> Sequence fails BadForm {
  codes = blocks.codes(alphabet)
  exceptions = blocks.exceptions()
  spec symbols = range_list(0, codes.size)
    .map(at => exceptions.at(at) else alphabet.symbols.get(codes.list()[at]) else 0)
  Sequence { symbols: proof_only(symbols), alphabet, codes, exceptions, marks: blocks.marks() }
}
