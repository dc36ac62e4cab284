// Lemmas about counting and comparing.
part of plain

pub proof fn occurrences_add_up(items: [u8], start: Int, middle: Int, end: Int) {
  require 0 <= start <= middle <= end <= items.size
  claim every value: Int {
    occurrences(items[start..end], value)
      == occurrences(items[start..middle], value) + occurrences(items[middle..end], value)
  }
}

pub proof fn differences_add_up(a: [u8], b: [u8], middle: Int, end: Int) {
  require 0 <= middle <= end <= a.size, a.size == b.size
  decreases end
  claim differences(a[..end], b[..end])
    == differences(a[..middle], b[..middle]) + differences(a[middle..end], b[middle..end])

  if end == middle { return }
  differences_add_up(a, b, middle, end - 1)
}

// Lists that differ in the same places have as many differences.
pub proof fn differing_alike(a: [u8], b: [u8], c: [u8], d: [u8]) {
  require a.size == b.size, a.size == c.size, a.size == d.size
  require every i in 0..a.size { (a[i] == b[i]) == (c[i] == d[i]) }
  decreases a.size
  claim differences(a, b) == differences(c, d)

  if a.size > 0 {
    differing_alike(a[..a.size - 1], b[..a.size - 1], c[..a.size - 1], d[..a.size - 1])
  }
}

pub proof fn none_or_all_differ(a: [u8], b: [u8]) {
  require a.size == b.size
  decreases a.size
  claim (differences(a, b) == 0) == (a == b)
  claim if every i in 0..a.size { a[i] != b[i] } { differences(a, b) == a.size }

  if a.size > 0 { none_or_all_differ(a[..a.size - 1], b[..a.size - 1]) }
}

// A code occurs as often as its symbol, but the filler is also beneath each outsider.
pub proof fn codes_count_symbols(alphabet: [u8], symbols: [u8]) {
  require is_ascending(alphabet), alphabet.size <= 256
  decreases symbols.size
  claim every code, symbol in alphabet {
    occurrences(codes_for(alphabet, symbols), code)
      == occurrences(symbols, symbol) + if code == 0 { outsiders(alphabet, symbols) } else { 0 }
  }

  if symbols.last() is some(last) {
    rest = symbols[..symbols.size - 1]
    codes_count_symbols(alphabet, rest)
    prove symbols == rest + [last]
    prove codes_for(alphabet, symbols) == codes_for(alphabet, rest) + [code_for(alphabet, last)]
  }
}
