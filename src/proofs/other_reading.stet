// Lemmas about reading a window backward, through a table of opposite codes.
part of other_reading

proof fn digits_have_opposites(strands: BothStrands, opposite_of: [u8; 256], at: Int, own: u64) {
  spec (symbols, alphabet, size) = (strands.own.symbols, strands.own.alphabet, strands.own.size)
  spec width = alphabet.width

  require is_table(opposite_of, strands), strands.own.number(at) == own

  claim 0 <= at and at + size <= symbols.size
  claim every position in at..at + size {
    alphabet.symbols.has(strands.opposites.get(symbols[position]))
      and opposite_of[Int(lane_of(own, lanes_in(width) - (at + size - position), width))]
        == opposite_codes(strands)[position]
  }

  word_spec.lanes_of_number(codes_for(alphabet.symbols, strands.own.window(at)), 0, size, width)
}

proof fn is_other_number(strands: BothStrands, number: u64, at: Int) {
  spec (symbols, alphabet, size) = (strands.own.symbols, strands.own.alphabet, strands.own.size)
  spec codes = opposite_codes(strands)

  require 1 <= size <= lanes_in(alphabet.width), 0 <= at, at + size <= symbols.size
  require every position in at..at + size {
    alphabet.symbols.has(strands.opposites.get(symbols[position]))
  }

  require reads_backward(number, codes, at, at + size, size, alphabet.width)

  claim strands.other_number(at) == number

  spec other_codes = codes_for(alphabet.symbols, strands.other_window(at))
  word_spec.finishing_backward(number, codes, at, at + size, other_codes, alphabet.width)
}
