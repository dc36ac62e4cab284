// Keeps the number of a window's other reading, as the window slides along a sequence.
import ./alphabet { Alphabet }
import ./layout { number_of, reads_backward }
import ./opposites { Opposites }
import ./plain { code_for, codes_for }
import ./word { Lanes, Width, code_in, lane_of, lanes_in, last_lanes }

// The windows of one size in some symbols, and what their readings plainly are.
pub spec data Strands { symbols: List<u8>, alphabet: Alphabet, opposites: Opposites, size: Int }

pub spec fn Strands.own(self, at: Int) -> [u8] { @symbols.slice(at, at + @size) else [] }
pub spec fn Strands.other(self, at: Int) -> [u8] { @opposites.of_each(@own(at).reversed()) }

// The number that `window_number` gives each reading, if it gives one.
pub spec fn Strands.own_number(self, at: Int) -> u64? {
  opaque

  @alphabet.number_for(@own(at))
}

pub spec fn Strands.other_number(self, at: Int) -> u64? {
  opaque

  @alphabet.number_for(@other(at))
}

pub spec fn Strands.is_numbered(self, at: Int) -> Bool {
  @own_number(at) is not none and @other_number(at) is not none
}

// The code of each symbol's opposite.
spec fn Strands.opposite_codes(self) -> [u8] {
  codes_for(@alphabet.symbols, @opposites.of_each(@symbols))
}

// Is there a symbol here, with its opposite in the alphabet?
spec fn Strands.is_paired(self, at: Int) -> Bool {
  0 <= at < @symbols.size and @alphabet.symbols.has(@opposites.get(@symbols[at]))
}

pub type OtherReading {
  opposite_of: [u8?; 256],  // The code of each code's opposite, if that's in the alphabet.
  width: Width,
  size: Lanes,
  end: Size,          // Where the last window ended.
  paired_from: Size,  // Its symbols from here on have their opposites in the alphabet.
  number: u64,        // Those opposites' codes, with the last as the highest of `size` digits.
  pub readonly strands: ProofOnly<Strands>,
} where 1 <= size and size * width <= 64
  claim @width == @strands.alphabet.width and @size == @strands.size
  claim is_table(@opposite_of, @strands)
  claim @paired_from <= @end and every at in @paired_from..@end { @strands.is_paired(at) }
  claim @paired_from <= max(@end - @size, 0) or not @strands.is_paired(@paired_from - 1)
  claim reads_backward(@number, @strands.opposite_codes(), @paired_from, @end, @size, @width)

spec fn is_table(opposite_of: [u8?; 256], strands: Strands) -> Bool {
  every code, symbol in strands.alphabet.symbols {
    opposite = strands.opposites.get(symbol)
    opposite_of[code]
      == if strands.alphabet.symbols.has(opposite) {
        code_for(strands.alphabet.symbols, opposite)
      } else {
        none
      }
  }
}

// Was the last window this one, and did its other reading have a number?
pub spec fn OtherReading.is_at(self, at: Int) -> Bool { @end == at + @size and @paired_from <= at }

pub fn OtherReading.new(
  alphabet: Alphabet,
  opposites: Opposites,
  size: Lanes,
  symbols: ProofOnly<List<u8>>,
) -> OtherReading {
  claim identical(result.strands, Strands { symbols, alphabet, opposites, size })

  var opposite_of: [u8?; 256] = [none; 256]
  for code, symbol in alphabet.symbols { opposite_of[code] = alphabet.code(opposites.get(symbol)) }
  OtherReading {
    opposite_of,
    width: alphabet.width,
    size,
    end: 0,
    paired_from: 0,
    number: 0,
    strands: proof_only(Strands { symbols, alphabet, opposites, size }),
  }
}

// Moves to a window, given its own number. Returns the number of its other reading, or none if that
// has a symbol that's outside the alphabet. Of the very next window, only the last symbol is read.
pub inline fn OtherReading.move_to(edit self, at: Size, own: u64) -> u64? {
  proved require @strands.own_number(at) == own
  claim identical(@strands, old @strands) and result == @strands.other_number(at)
  claim result is none or @is_at(at)

  spec codes = @strands.opposite_codes()
  proof @strands.digits_have_opposites(@opposite_of, at, own)
  proof layout.starting_backward(@number, codes, @paired_from, @end, @size, @width)
  end = at + @size
  (from, paired_from) = if @end == end - 1 { (@end, @paired_from) } else { (at, at) }
  @paired_from = paired_from
  for position in from..end {
    invariant @paired_from <= position
      and every done in @paired_from..position { @strands.is_paired(done) }
    invariant @paired_from <= at or not @strands.is_paired(@paired_from - 1)
    invariant reads_backward(@number, codes, @paired_from, position, @size, @width)

    if @opposite_of[code_in(own, lanes_in(@width) - (end - position), @width)] is some(opposite) {
      proof layout.adding_backward(@number, opposite, codes, @paired_from, position, @size, @width)
      @number = with_highest(@number, opposite, @size, @width)
    } else {
      proof layout.starting_backward(@number, codes, @paired_from, position, @size, @width)
      @paired_from = position + 1
    }
  }

  @end = end
  proof @strands.is_other_number(@number, @paired_from, at)
  if @paired_from <= at { @number } else { none }
}

// Goes on through the windows that follow, given their own numbers, for as long as their other
// readings have numbers too. Writes those, and returns how many.
pub simd fn OtherReading.slide(edit self, numbers: [u64], edit others: [u64]) -> Size {
  spec start = old @end - old @size + 1

  require numbers.size <= others.size

  proved require @is_at(start - 1)
  proved require every i, own in numbers { @strands.own_number(start + i) == own }
  claim identical(@strands, old @strands) and result <= numbers.size
  claim every i in 0..result { @strands.other_number(start + i) == others[i] }

  spec codes = @strands.opposite_codes()
  mask = last_lanes(1, @width)
  var number = @number, count: Size = 0
  while count < numbers.size and @opposite_of[u8(numbers[count] & mask)] is some(opposite) {
    invariant count <= numbers.size
      and every at in @paired_from..@end + count { @strands.is_paired(at) }

    // `number` is the last window's other reading, and each one that's been written is right.
    invariant reads_backward(number, codes, @paired_from, @end + count, @size, @width)
      and every i in 0..count { @strands.other_number(start + i) == others[i] }

    proof @strands.digits_have_opposites(@opposite_of, start + count, numbers[count])
    prove numbers[count] & mask == lane_of(numbers[count], lanes_in(@width) - 1, @width)
    proof layout.adding_backward(number, opposite, codes, @paired_from, @end + count, @size, @width)
    number = with_highest(number, opposite, @size, @width)
    proof @strands.is_other_number(number, @paired_from, start + count)
    others[count] = number
    count += 1
  }

  (@number, @end) = (number, @end + count)
  count
}

// Drops a number's lowest digit, and gives it a new highest one.
inline fn with_highest(number: u64, code: u8, size: Lanes, width: Width) -> u64 {
  (number >> width) | (u64(code) <<% ((size - 1) * width))
}

proof fn Strands.digits_have_opposites(self, opposite_of: [u8?; 256], at: Int, own: u64) {
  spec width = @alphabet.width

  require is_table(opposite_of, self), @own_number(at) == own

  claim 0 <= at and at + @size <= @symbols.size
  claim every position in at..at + @size {
    opposite_of[Int(lane_of(own, lanes_in(width) - (at + @size - position), width))]
      == if @is_paired(position) { @opposite_codes()[position] } else { none }
  }

  layout.lanes_of_number(codes_for(@alphabet.symbols, @own(at)), 0, @size, width)
}

proof fn Strands.is_other_number(self, number: u64, paired_from: Int, at: Int) {
  require 1 <= @size <= lanes_in(@alphabet.width), 0 <= at, at + @size <= @symbols.size
  require paired_from <= at + @size,
    every position in paired_from..at + @size { @is_paired(position) }
  require paired_from <= at or not @is_paired(paired_from - 1)
  require reads_backward(number, @opposite_codes(), paired_from, at + @size, @size, @alphabet.width)

  claim @other_number(at) == if paired_from <= at { number } else { none }

  if paired_from <= at {
    layout.finishing_backward(
      number,
      @opposite_codes(),
      paired_from,
      at + @size,
      codes_for(@alphabet.symbols, @other(at)),
      @alphabet.width,
    )
  } else {
    prove not @alphabet.symbols.has(@other(at)[at + @size - paired_from])
  }
}
