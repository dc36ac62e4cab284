// Packing, counting and comparing, symbol by symbol. These are what the proofs hold the fast code
// to, and nothing here is compiled.

// Is each symbol greater than all those before it?
pub spec fn is_ascending(symbols: [u8]) -> Bool {
  every j in 0..symbols.size {
    every i in 0..j { symbols[i] < symbols[j] }
  }
}

// A symbol's place in an alphabet, or the filler, 0, if it has none.
pub spec fn code_for(alphabet: [u8], symbol: u8) -> u8 {
  opaque

  claim if not alphabet.has(symbol) { result == 0 }
  claim if alphabet.size <= 256 and alphabet.has(symbol) {
    result < alphabet.size and alphabet[result] == symbol
  }

  claim if alphabet.size <= 256 and is_ascending(alphabet) {
    every code, other in alphabet {
      if other == symbol { result == code }
    }
  }

  u8(min(alphabet.find(symbol) else 0, 255))
}

pub spec fn codes_for(alphabet: [u8], symbols: [u8]) -> [u8] {
  symbols.map(symbol => code_for(alphabet, symbol))
}

// The symbol at a position, if there's one and it's outside the alphabet.
pub spec fn exception_at(alphabet: [u8], symbols: [u8], at: Int) -> u8? {
  if 0 <= at < symbols.size and not alphabet.has(symbols[at]) { symbols[at] } else { none }
}

// How often a value occurs in a list.
pub spec fn occurrences(items: [u8], value: Int) -> Int { items.count(item => item == value) }

// How many symbols are outside an alphabet.
pub spec fn outsiders(alphabet: [u8], symbols: [u8]) -> Int {
  symbols.count(symbol => not alphabet.has(symbol))
}

// In how many places two lists of one size differ.
pub spec fn differences(a: [u8], b: [u8]) -> Int {
  opaque

  claim 0 <= result <= a.size

  if a.size == 0 or b.size == 0 { return 0 }
  differences(a[..a.size - 1], b[..b.size - 1]) + Int(a[a.size - 1] != b[b.size - 1])
}

pub proof fn occurrences_add_up(items: [u8], start: Int, middle: Int, end: Int) {
  require 0 <= start <= middle <= end <= items.size
  claim every value: Int {
    occurrences(items[start..end], value)
      == occurrences(items[start..middle], value) + occurrences(items[middle..end], value)
  }
}

pub proof fn one_more_place(a: [u8], b: [u8], start: Int, end: Int) {
  require 0 <= start <= end < a.size, a.size == b.size
  claim differences(a[start..end + 1], b[start..end + 1])
    == differences(a[start..end], b[start..end]) + Int(a[end] != b[end])

  unfold differences(a[start..end + 1], b[start..end + 1])
}

pub proof fn differences_add_up(a: [u8], b: [u8], middle: Int, end: Int) {
  require 0 <= middle <= end <= a.size, a.size == b.size
  decreases end
  claim differences(a[..end], b[..end])
    == differences(a[..middle], b[..middle]) + differences(a[middle..end], b[middle..end])

  if end == middle { return }
  differences_add_up(a, b, middle, end - 1)
  one_more_place(a, b, 0, end - 1)
  one_more_place(a, b, middle, end - 1)
}

// Lists that differ in the same places have as many differences.
pub proof fn differing_alike(a: [u8], b: [u8], c: [u8], d: [u8]) {
  require a.size == b.size, a.size == c.size, a.size == d.size
  require every i in 0..a.size { (a[i] == b[i]) == (c[i] == d[i]) }
  decreases a.size
  claim differences(a, b) == differences(c, d)

  unfold differences(a, b)
  unfold differences(c, d)
  if a.size > 0 {
    differing_alike(a[..a.size - 1], b[..a.size - 1], c[..a.size - 1], d[..a.size - 1])
  }
}

pub proof fn none_or_all_differ(a: [u8], b: [u8]) {
  require a.size == b.size
  decreases a.size
  claim (differences(a, b) == 0) == (a == b)
  claim if every i in 0..a.size { a[i] != b[i] } { differences(a, b) == a.size }

  unfold differences(a, b)
  if a.size > 0 { none_or_all_differ(a[..a.size - 1], b[..a.size - 1]) }
}

// A code occurs as often as its symbol, but the filler is also beneath each outsider.
pub proof fn codes_count_symbols(alphabet: [u8], symbols: [u8]) {
  require is_ascending(alphabet), alphabet.size <= 256
  decreases symbols.size
  claim every code, symbol in alphabet {
    occurrences(codes_for(alphabet, symbols), code)
      == occurrences(symbols, symbol) + if code == 0 { outsiders(alphabet, symbols) } else { 0 }
  }

  if symbols.last() is some(last) {
    rest = symbols[..symbols.size - 1]
    codes_count_symbols(alphabet, rest)
    prove symbols == rest + [last]
    prove codes_for(alphabet, symbols) == codes_for(alphabet, rest) + [code_for(alphabet, last)]
  }
}
