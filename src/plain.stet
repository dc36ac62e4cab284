// Packing, counting and comparing, symbol by symbol. These are what the proofs hold the fast code
// to, and nothing here is compiled.
part proofs/plain

// Is each symbol greater than all those before it?
pub spec fn is_ascending(symbols: [u8]) -> Bool {
  every j in 0..symbols.size {
    every i in 0..j { symbols[i] < symbols[j] }
  }
}

// A symbol's place in an alphabet, or the filler, 0, if it has none.
pub spec fn code_for(alphabet: [u8], symbol: u8) -> u8 {
  opaque

  claim if not alphabet.has(symbol) { result == 0 }
  claim if alphabet.size <= 256 and alphabet.has(symbol) {
    result < alphabet.size and alphabet[result] == symbol
  }

  claim if alphabet.size <= 256 and is_ascending(alphabet) {
    every code, other in alphabet {
      if other == symbol { result == code }
    }
  }

  u8(min(alphabet.find(symbol) else 0, 255))
}

pub spec fn codes_for(alphabet: [u8], symbols: [u8]) -> [u8] {
  symbols.map(symbol => code_for(alphabet, symbol))
}

// The symbol at a position, if there's one and it's outside the alphabet.
pub spec fn exception_at(alphabet: [u8], symbols: [u8], at: Int) -> u8? {
  if 0 <= at < symbols.size and not alphabet.has(symbols[at]) { symbols[at] } else { none }
}

// How often a value occurs in a list.
pub spec fn occurrences(items: [u8], value: Int) -> Int { items.count(item => item == value) }

// How many symbols are outside an alphabet.
pub spec fn outsiders(alphabet: [u8], symbols: [u8]) -> Int {
  symbols.count(symbol => not alphabet.has(symbol))
}

// In how many places two lists of one size differ.
pub spec fn differences(a: [u8], b: [u8]) -> Int {
  opaque

  claim 0 <= result <= a.size

  if a.size == 0 or b.size == 0 { return 0 }
  differences(a[..a.size - 1], b[..b.size - 1]) + Int(a[a.size - 1] != b[b.size - 1])
}
