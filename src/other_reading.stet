// Keeps the number of a window's other reading, as the window slides along a sequence.
part proofs/other_reading

import ./alphabet { Alphabet }
import ./opposites { Opposites }
import ./plain { code_for, codes_for }
import ./strand_spec { BothStrands, Strand }
import ./word { Lanes, Width, code_in, lane_of, lanes_in, last_lanes }
import ./word_spec { reads_backward }

// This symbol is in the alphabet and its opposite isn't, so other readings can't all be numbered.
// It's the lowest such symbol.
pub data MissingOpposite { symbol: u8, opposite: u8 }

MissingOpposite is Shown {
  fn text(self) -> Text {
    "the alphabet has the symbol {@symbol}, but not its opposite {@opposite}"
  }
}

pub type OtherReading {
  opposite_of: [u8; 256],  // The code of each code's opposite.
  width: Width,
  size: Lanes,
  end: Size,    // Where the last window ended.
  number: u64,  // Its opposites' codes, with the last as the highest of `size` digits.
  pub readonly strands: ProofOnly<BothStrands>,
} where 1 <= size and size * width <= 64
  claim @width == @strands.own.alphabet.width and @size == @strands.own.size
  claim is_table(@opposite_of, @strands)
  claim reads_backward(@number, opposite_codes(@strands), max(@end - @size, 0), @end, @size, @width)

// The code of each symbol's opposite.
spec fn opposite_codes(strands: BothStrands) -> [u8] {
  codes_for(strands.own.alphabet.symbols, strands.opposites.of_each(strands.own.symbols))
}

spec fn is_table(opposite_of: [u8; 256], strands: BothStrands) -> Bool {
  strands.opposites.stay_within(strands.own.alphabet.symbols)
    and every code, symbol in strands.own.alphabet.symbols {
      opposite_of[code] == code_for(strands.own.alphabet.symbols, strands.opposites.get(symbol))
    }
}

// Was the last window this one?
pub spec fn OtherReading.is_at(self, at: Int) -> Bool { 0 <= at and @end == at + @size }

pub fn OtherReading.new(
  alphabet: Alphabet,
  opposites: Opposites,
  size: Lanes,
  own: ProofOnly<Strand>,
) -> OtherReading fails MissingOpposite {
  proved require own.alphabet == alphabet and own.size == size
  claim succeeds == opposites.stay_within(alphabet.symbols)
  claim if succeeds { identical(result.strands, BothStrands { own, opposites }) }

  var opposite_of = [u8(0); 256]
  for code, symbol in alphabet.symbols {
    opposite = opposites.get(symbol)
    opposite_of[code] = alphabet.code(opposite) else fail MissingOpposite { symbol, opposite }
  }

  OtherReading {
    opposite_of,
    width: alphabet.width,
    size,
    end: 0,
    number: 0,
    strands: proof_only(BothStrands { own, opposites }),
  }
}

// Moves to a window, given its own number, and returns the number of its other reading. Of the very
// next window, only the last symbol is read.
pub inline fn OtherReading.move_to(edit self, at: Size, own: u64) -> u64 {
  proved require @strands.own.number(at) == own
  claim identical(@strands, old @strands) and @strands.other_number(at) == result
  claim @is_at(at)

  spec codes = opposite_codes(@strands)
  proof digits_have_opposites(@strands, @opposite_of, at, own)
  end = at + @size
  from = if @end == end - 1 { @end } else { at }
  for position in from..end {
    invariant reads_backward(@number, codes, at, position, @size, @width)

    opposite = @opposite_of[code_in(own, lanes_in(@width) - (end - position), @width)]
    proof word_spec.adding_backward(@number, opposite, codes, at, position, @size, @width)
    @number = with_highest(@number, opposite, @size, @width)
  }

  @end = end
  proof is_other_number(@strands, @number, at)
  @number
}

// Goes on through the windows that follow, given their own numbers, and writes the numbers of their
// other readings.
pub simd fn OtherReading.slide(edit self, numbers: [u64], edit others: [u64]) {
  spec start = old @end - old @size + 1

  require numbers.size <= others.size

  proved require @is_at(start - 1)
  proved require every i, own in numbers { @strands.own.number(start + i) == own }
  claim identical(@strands, old @strands)
  claim every i in 0..numbers.size { @strands.other_number(start + i) == others[i] }

  spec codes = opposite_codes(@strands)
  mask = last_lanes(1, @width)
  var number = @number
  for done, own in numbers {
    // `number` is the last window's other reading, and each one that's been written is right.
    invariant reads_backward(number, codes, start + done - 1, @end + done, @size, @width)
      and every i in 0..done { @strands.other_number(start + i) == others[i] }

    proof digits_have_opposites(@strands, @opposite_of, start + done, own)
    opposite = @opposite_of[u8(own & mask)]
    proof word_spec.adding_backward(
      number,
      opposite,
      codes,
      start + done,
      @end + done,
      @size,
      @width,
    )
    number = with_highest(number, opposite, @size, @width)
    proof is_other_number(@strands, number, start + done)
    others[done] = number
  }

  (@number, @end) = (number, @end + numbers.size)
}

// Drops a number's lowest digit, and gives it a new highest one.
inline fn with_highest(number: u64, code: u8, size: Lanes, width: Width) -> u64 {
  (number >> width) | (u64(code) <<% ((size - 1) * width))
}
