// A lemma about reading a window's symbols back from its number.
part of alphabet

proof fn Alphabet.lanes_are_codes(self, symbols: [u8], number: u64) {
  require @number_for(symbols) == number

  claim number <= last_lanes(symbols.size, @width) and @has_codes(number, symbols.size, symbols)

  word_spec.lanes_of_number(codes_for(@symbols, symbols), 0, symbols.size, @width)
  word_spec.is_number_of(number, codes_for(@symbols, symbols), @width)
}
