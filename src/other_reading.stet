// Keeps the number of a window's other reading, as the window slides along a sequence.
import ./alphabet { Alphabet }
import ./opposites { Opposites }
import ./plain { code_for, codes_for }
import ./word { Lanes, Width, code_in, lane_of, lanes_in, last_lanes }
import ./word_spec { number_of, reads_backward }

// The windows of one size in some symbols, and what their readings plainly are.
pub spec data Strands { symbols: List<u8>, alphabet: Alphabet, opposites: Opposites, size: Int }

pub spec fn Strands.own(self, at: Int) -> [u8] { @symbols.slice(at, at + @size) else [] }
pub spec fn Strands.other(self, at: Int) -> [u8] { @opposites.of_each(@own(at).reversed()) }

// The number that `window_number` gives each reading, if it gives one.
pub spec fn Strands.own_number(self, at: Int) -> u64? {
  opaque

  @alphabet.number_for(@own(at))
}

pub spec fn Strands.other_number(self, at: Int) -> u64? {
  opaque

  @alphabet.number_for(@other(at))
}

// The code of each symbol's opposite.
spec fn Strands.opposite_codes(self) -> [u8] {
  codes_for(@alphabet.symbols, @opposites.of_each(@symbols))
}

// This symbol is in the alphabet and its opposite isn't, so other readings can't all be numbered.
// It's the lowest such symbol.
pub data MissingOpposite { symbol: u8, opposite: u8 }

MissingOpposite is Shown {
  fn text(self) -> Text {
    "the alphabet has the symbol {@symbol}, but not its opposite {@opposite}"
  }
}

pub type OtherReading {
  opposite_of: [u8; 256],  // The code of each code's opposite.
  width: Width,
  size: Lanes,
  end: Size,    // Where the last window ended.
  number: u64,  // Its opposites' codes, with the last as the highest of `size` digits.
  pub readonly strands: ProofOnly<Strands>,
} where 1 <= size and size * width <= 64
  claim @width == @strands.alphabet.width and @size == @strands.size
  claim is_table(@opposite_of, @strands)
  claim reads_backward(
    @number,
    @strands.opposite_codes(),
    max(@end - @size, 0),
    @end,
    @size,
    @width,
  )

spec fn is_table(opposite_of: [u8; 256], strands: Strands) -> Bool {
  strands.opposites.stay_within(strands.alphabet.symbols)
    and every code, symbol in strands.alphabet.symbols {
      opposite_of[code] == code_for(strands.alphabet.symbols, strands.opposites.get(symbol))
    }
}

// Was the last window this one?
pub spec fn OtherReading.is_at(self, at: Int) -> Bool { 0 <= at and @end == at + @size }

pub fn OtherReading.new(
  alphabet: Alphabet,
  opposites: Opposites,
  size: Lanes,
  symbols: ProofOnly<List<u8>>,
) -> OtherReading fails MissingOpposite {
  claim succeeds == opposites.stay_within(alphabet.symbols)
  claim if succeeds {
    identical(result.strands, Strands { symbols, alphabet, opposites, size })
  }

  var opposite_of = [u8(0); 256]
  for code, symbol in alphabet.symbols {
    opposite = opposites.get(symbol)
    opposite_of[code] = alphabet.code(opposite) else fail MissingOpposite { symbol, opposite }
  }

  OtherReading {
    opposite_of,
    width: alphabet.width,
    size,
    end: 0,
    number: 0,
    strands: proof_only(Strands { symbols, alphabet, opposites, size }),
  }
}

// Moves to a window, given its own number, and returns the number of its other reading. Of the very
// next window, only the last symbol is read.
pub inline fn OtherReading.move_to(edit self, at: Size, own: u64) -> u64 {
  proved require @strands.own_number(at) == own
  claim identical(@strands, old @strands) and @strands.other_number(at) == result
  claim @is_at(at)

  spec codes = @strands.opposite_codes()
  proof @strands.digits_have_opposites(@opposite_of, at, own)
  end = at + @size
  from = if @end == end - 1 { @end } else { at }
  for position in from..end {
    invariant reads_backward(@number, codes, at, position, @size, @width)

    opposite = @opposite_of[code_in(own, lanes_in(@width) - (end - position), @width)]
    proof word_spec.adding_backward(@number, opposite, codes, at, position, @size, @width)
    @number = with_highest(@number, opposite, @size, @width)
  }

  @end = end
  proof @strands.is_other_number(@number, at)
  @number
}

// Goes on through the windows that follow, given their own numbers, and writes the numbers of their
// other readings.
pub simd fn OtherReading.slide(edit self, numbers: [u64], edit others: [u64]) {
  spec start = old @end - old @size + 1

  require numbers.size <= others.size

  proved require @is_at(start - 1)
  proved require every i, own in numbers { @strands.own_number(start + i) == own }
  claim identical(@strands, old @strands)
  claim every i in 0..numbers.size { @strands.other_number(start + i) == others[i] }

  spec codes = @strands.opposite_codes()
  mask = last_lanes(1, @width)
  var number = @number
  for done, own in numbers {
    // `number` is the last window's other reading, and each one that's been written is right.
    invariant reads_backward(number, codes, start + done - 1, @end + done, @size, @width)
      and every i in 0..done { @strands.other_number(start + i) == others[i] }

    proof @strands.digits_have_opposites(@opposite_of, start + done, own)
    opposite = @opposite_of[u8(own & mask)]
    proof word_spec.adding_backward(
      number,
      opposite,
      codes,
      start + done,
      @end + done,
      @size,
      @width,
    )
    number = with_highest(number, opposite, @size, @width)
    proof @strands.is_other_number(number, start + done)
    others[done] = number
  }

  (@number, @end) = (number, @end + numbers.size)
}

// Drops a number's lowest digit, and gives it a new highest one.
inline fn with_highest(number: u64, code: u8, size: Lanes, width: Width) -> u64 {
  (number >> width) | (u64(code) <<% ((size - 1) * width))
}

proof fn Strands.digits_have_opposites(self, opposite_of: [u8; 256], at: Int, own: u64) {
  spec width = @alphabet.width

  require is_table(opposite_of, self), @own_number(at) == own

  claim 0 <= at and at + @size <= @symbols.size
  claim every position in at..at + @size {
    @alphabet.symbols.has(@opposites.get(@symbols[position]))
      and opposite_of[Int(lane_of(own, lanes_in(width) - (at + @size - position), width))]
        == @opposite_codes()[position]
  }

  word_spec.lanes_of_number(codes_for(@alphabet.symbols, @own(at)), 0, @size, width)
}

proof fn Strands.is_other_number(self, number: u64, at: Int) {
  require 1 <= @size <= lanes_in(@alphabet.width), 0 <= at, at + @size <= @symbols.size
  require every position in at..at + @size {
    @alphabet.symbols.has(@opposites.get(@symbols[position]))
  }

  require reads_backward(number, @opposite_codes(), at, at + @size, @size, @alphabet.width)

  claim @other_number(at) == number

  word_spec.finishing_backward(
    number,
    @opposite_codes(),
    at,
    at + @size,
    codes_for(@alphabet.symbols, @other(at)),
    @alphabet.width,
  )
}
