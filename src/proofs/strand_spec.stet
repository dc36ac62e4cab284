// Lemmas about the numbers of windows.
part of strand_spec

// A window's number can be read from the whole sequence's codes, and only an exception spoils it.
pub proof fn Strand.numbers_go_by_codes(self) {
  spec codes = codes_for(@alphabet.symbols, @symbols)

  require 1 <= @size <= 64 / @alphabet.width

  claim every at in 0..=@symbols.size - @size {
    @number(at)
      == if @has_exception(at) { none } else { number_of(codes, at, @size, @alphabet.width) }
  } by {
    spec own_codes = codes_for(@alphabet.symbols, @window(at))
    word_spec.same_number(own_codes, 0, codes, at, @size, @alphabet.width)
  }
}

pub proof fn BothStrands.readings_swap(self, at: Int, theirs: BothStrands) {
  claim every there: Int {
    if @is_other_reading(at, theirs, there) {
      theirs.own.number(there) == @other_number(at)
        and theirs.other_number(there) == @own.number(at)
    }
  }
}
