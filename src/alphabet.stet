// The symbols that a sequence packs, and the code of each.
part proofs/alphabet

import ./opposites { Opposites }
import ./plain { code_for, codes_for, is_ascending }
import ./word { Width, code_in, lane_of, lanes_in, last_lanes }
import ./word_spec { number_of }

// A symbol's code is its rank in the alphabet. So two alphabets with the same symbols are equal,
// and the numbers of windows sort as their text does.
pub type Alphabet { pub readonly symbols: List<u8>, pub readonly width: Width }
  claim is_ascending(@symbols)
  claim @symbols.size <= 1 << @width and (@width == 1 or @symbols.size > 1 << (@width - 1))

pub Alphabet is Equal

// The same as `==`, but with no call for an alphabet of up to eight symbols.
pub inline fn is_same(ours: Alphabet, theirs: Alphabet) -> Bool {
  claim result == (ours.symbols == theirs.symbols)
  claim if result { ours.width == theirs.width }

  (a, b) = (ours.symbols[..], theirs.symbols[..])
  if a.size != b.size { return false }
  if 4 <= a.size <= 8 {
    return a.load_le32(0) == b.load_le32(0) and a.load_le32(a.size - 4) == b.load_le32(a.size - 4)
  }

  a == b
}

// Returns the alphabet of these symbols. Their order doesn't matter, and nor do repeats.
pub fn Alphabet.of(symbols: [u8]) -> Alphabet {
  claim every symbol: u8 { result.symbols.has(symbol) == symbols.has(symbol) }

  var distinct = symbols.sorted()
  distinct.dedup()
  Alphabet { width: width_for(distinct.size), symbols: distinct }
}

// The same, or none unless the symbols are in order and have no repeats.
pub fn of_ascending(symbols: [u8]) -> Alphabet? {
  proved require symbols.size <= 256
  claim (result is not none) == is_ascending(symbols)
  claim if result is some(alphabet) { alphabet.symbols == symbols }

  for i in 1..symbols.size {
    if symbols[i - 1] >= symbols[i] { return none }
  }

  Alphabet { width: width_for(symbols.size), symbols }
}

// The width of an alphabet with this many symbols.
pub inline fn width_for(size: Size) -> Width {
  claim size <= 1 << result and (result == 1 or size > 1 << (result - 1))

  u64(max(size - 1, 1)).bit_width()
}

// A, C, G and T, with the codes 0 to 3.
pub fn Alphabet.dna() -> Alphabet { Alphabet.of("ACGT") }

// Returns a symbol's code, or none if it would be an exception.
pub fn Alphabet.code(self, symbol: u8) -> u8? {
  claim result == if @symbols.has(symbol) { code_for(@symbols, symbol) } else { none }

  u8(try @symbols.find(symbol))
}

// The most symbols that a window can have and still fit in a u64.
pub fn Alphabet.max_window_size(self) -> Size {
  claim result == 64 / @width

  lanes_in(@width)
}

// A window's number has its codes as its digits. Symbols have none if they're too few or too many
// for a window, or if one is outside the alphabet. Every claim about a window's number goes by
// this.
pub spec fn Alphabet.number_for(self, symbols: [u8]) -> u64? {
  if 1 <= symbols.size <= 64 / @width and every symbol in symbols { @symbols.has(symbol) } {
    number_of(codes_for(@symbols, symbols), 0, symbols.size, @width)
  } else {
    none
  }
}

// Returns the number of the window with these symbols, or none if no window has them.
pub fn Alphabet.window_number(self, symbols: [u8]) -> u64? {
  claim result == @number_for(symbols)

  if not (1 <= symbols.size <= @max_window_size()) { return none }
  var number = u64(0)
  for done, symbol in symbols {
    invariant number == number_of(codes_for(@symbols, symbols), 0, done, @width)

    number = (number << @width) | u64(try @code(symbol))
  }

  number
}

// Returns the symbols of a window, or none if no window of that size has that number.
pub fn Alphabet.window_symbols(self, number: u64, size: Int) -> List<u8>? {
  claim if result is some(found) { found.size == size and @number_for(found) == number }
  claim if result is none {
    every other: List<u8> { other.size != size or @number_for(other) != number }
  } by {
    if other.size == size and @number_for(other) == number { @lanes_are_codes(other, number) }
  }

  if not (1 <= size <= @max_window_size()) or number > last_lanes(size, @width) { return none }
  var symbols = List<u8>()
  for lane in @max_window_size() - size..@max_window_size() {
    invariant symbols.size == lane - (lanes_in(@width) - size) and @has_codes(number, size, symbols)

    symbols.push(try @symbols.get(code_in(number, lane, @width)))
  }

  proof word_spec.is_number_of(number, codes_for(@symbols, symbols), @width)
  prove number & last_lanes(size, @width) == number
  symbols
}

// Do the digits of a window of this size start with the codes of these symbols?
spec fn Alphabet.has_codes(self, number: u64, size: Int, symbols: [u8]) -> Bool {
  every k, symbol in symbols {
    @symbols.has(symbol)
      and lane_of(number, lanes_in(@width) - size + k, @width) == code_for(@symbols, symbol)
  }
}

// Returns the alphabet of the symbols' opposites.
pub fn of_opposites(alphabet: Alphabet, opposites: Opposites) -> Alphabet {
  claim result.width == alphabet.width and result.symbols.size == alphabet.symbols.size
  claim every symbol: u8 {
    result.symbols.has(opposites.get(symbol)) == alphabet.symbols.has(symbol)
  }

  symbols = alphabet.symbols.map(symbol => opposites.get(symbol))

  Alphabet { symbols: symbols.sorted(), width: alphabet.width }
}

// Returns the symbols, padded so that any byte is an index.
pub fn symbol_table(alphabet: Alphabet) -> [u8; 256] {
  claim every code, symbol in alphabet.symbols { result[code] == symbol }

  var symbol_of = [u8(0); 256]
  symbol_of[..alphabet.symbols.size].copy_from(alphabet.symbols)
  symbol_of
}

// Returns whether each byte is in the alphabet.
pub inline fn member_table(alphabet: Alphabet) -> [Bool; 256] {
  claim every byte: u8 { result[byte] == alphabet.symbols.has(byte) }

  var is_member = [false; 256]
  for symbol in alphabet.symbols { is_member[symbol] = true }
  is_member
}
