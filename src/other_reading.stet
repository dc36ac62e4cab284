// Keeps the number of a window's other reading, as the window slides along a sequence.
import ./alphabet { Alphabet }
import ./opposites { Opposites }
import ./word { Lanes, Width, code_in, lanes_in, last_lanes }

pub type OtherReading {
  opposite_of: [u8?; 256],  // The code of each code's opposite, if that's in the alphabet.
  width: Width,
  size: Lanes,
  end: Size,          // Where the last window ended.
  paired_from: Size,  // Its symbols from here on have their opposites in the alphabet.
  number: u64,        // Those opposites' codes, with the last as the highest of `size` digits.
} where 1 <= size and size * width <= 64

pub fn OtherReading.new(alphabet: Alphabet, opposites: Opposites, size: Lanes) -> OtherReading {
  var opposite_of: [u8?; 256] = [none; 256]
  for code, symbol in alphabet.symbols { opposite_of[code] = alphabet.code(opposites.get(symbol)) }
  OtherReading { opposite_of, width: alphabet.width, size, end: 0, paired_from: 0, number: 0 }
}

// Moves to a window, given its own number. Returns the number of its other reading, or none if that
// has a symbol that's outside the alphabet. Of the very next window, only the last symbol is read.
pub inline fn OtherReading.move_to(edit self, at: Size, own: u64) -> u64? {
  end = at + @size
  (from, paired_from) = if @end == end - 1 { (@end, @paired_from) } else { (at, at) }
  @paired_from = paired_from
  for position in from..end {
    if @opposite_of[code_in(own, lanes_in(@width) - (end - position), @width)] is some(opposite) {
      @number = with_highest(@number, opposite, @size, @width)
    } else {
      @paired_from = position + 1
    }
  }

  @end = end
  if @paired_from <= at { @number } else { none }
}

// Goes on through the windows that follow, given their own numbers, for as long as their other
// readings have numbers too. Writes those, and returns how many.
pub simd fn OtherReading.slide(edit self, numbers: [u64], edit others: [u64]) -> Size {
  require numbers.size <= others.size

  mask = last_lanes(1, @width)
  var number = @number, count: Size = 0
  while count < numbers.size and @opposite_of[u8(numbers[count] & mask)] is some(opposite) {
    number = with_highest(number, opposite, @size, @width)
    others[count] = number
    count += 1
  }

  (@number, @end) = (number, @end + count)
  count
}

// Drops a number's lowest digit, and gives it a new highest one.
inline fn with_highest(number: u64, code: u8, size: Lanes, width: Width) -> u64 {
  (number >> width) | (u64(code) <<% ((size - 1) * width))
}
