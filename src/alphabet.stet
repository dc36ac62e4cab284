// The symbols that a sequence packs, and the code of each.
import ./codes { no_code }
import ./word { Width, lanes_in }

// A symbol's code is its rank in the alphabet. So two alphabets with the same symbols are equal,
// and the numbers of windows sort as their text does.
pub type Alphabet { pub readonly symbols: List<u8>, pub readonly width: Width }

pub Alphabet is Equal

// Returns the alphabet of these symbols. Their order doesn't matter, and nor do repeats.
pub fn Alphabet.of(symbols: [u8]) -> Alphabet {
  var distinct = symbols.sorted()
  distinct.dedup()
  Alphabet { width: u64(max(distinct.size - 1, 1)).bit_width(), symbols: distinct }
}

// A, C, G and T, with the codes 0 to 3.
pub fn Alphabet.dna() -> Alphabet { Alphabet.of("ACGT") }

// Returns a symbol's code, or none if it would be an exception.
pub fn Alphabet.code(self, symbol: u8) -> u8? { u8(try @symbols.find(symbol)) }

// The most symbols that a window can have and still fit in a u64.
pub fn Alphabet.max_window_size(self) -> Size { lanes_in(@width) }

// Returns the code of every byte, which is no_code for those outside the alphabet.
pub fn code_table(alphabet: Alphabet) -> [u16; 256] {
  var code_of = [no_code; 256]
  for code, symbol in alphabet.symbols { code_of[symbol] = u16(code) }
  code_of
}

// Returns the symbols, padded so that any byte is an index.
pub fn symbol_table(alphabet: Alphabet) -> [u8; 256] {
  var symbol_of = [u8(0); 256]
  symbol_of[..alphabet.symbols.size].copy_from(alphabet.symbols)
  symbol_of
}
