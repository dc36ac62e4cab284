// A table that gives each symbol's opposite, such as a base's complement or a move's undoing.

// A symbol is the opposite of its opposite, so no two symbols have the same one.
pub type Opposites { opposite_of: [u8; 256] }
  claim every symbol in 0..256 { @opposite_of[@opposite_of[symbol]] == symbol }

// The pairs gave this symbol two different opposites.
pub data ConflictingPairs { symbol: u8 }

ConflictingPairs is Shown {
  fn text(self) -> Text { "the symbol {@symbol} has two different opposites" }
}

// Each pair works both ways. A symbol that's in no pair is its own opposite.
pub fn Opposites.of(pairs: [(u8, u8)]) -> Opposites fails ConflictingPairs {
  claim succeeds == every (a, b) in pairs {
    every (x, y) in pairs { (a == x) == (b == y) and (a == y) == (b == x) }
  }

  claim if succeeds {
    every (a, b) in pairs { result.get(a) == b and result.get(b) == a }
  }

  claim if succeeds {
    every symbol: u8 {
      result.get(symbol) == symbol or any (a, b) in pairs { symbol == a or symbol == b }
    }
  }

  var opposite_of = [u8(0); 256], is_paired = [false; 256]
  for symbol in 0..256 { opposite_of[symbol] = u8(symbol) }

  for at, (a, b) in pairs {
    invariant every (x, y) in pairs[..at] { is_paired[x] and is_paired[y] and opposite_of[x] == y }

    if is_paired[a] and opposite_of[a] != b { fail ConflictingPairs { symbol: a } }
    if is_paired[b] and opposite_of[b] != a { fail ConflictingPairs { symbol: b } }
    (opposite_of[a], is_paired[a]) = (b, true)
    (opposite_of[b], is_paired[b]) = (a, true)
  }

  Opposites { opposite_of }
}

// The complements of the bases and of IUPAC's codes for uncertain ones, in both cases.
pub fn Opposites.dna() -> Opposites {
  var pairs = List<(u8, u8)>()
  for pair in "AT CG RY KM BV DH at cg ry km bv dh".words() { pairs.push((pair[0], pair[1])) }
  Opposites.of(pairs) catch _ { panic("no symbol is listed twice") }
}

pub fn Opposites.get(self, symbol: u8) -> u8 { @opposite_of[symbol] }

// Does each of these symbols have its opposite among them?
pub spec fn Opposites.stay_within(self, symbols: [u8]) -> Bool {
  every symbol in symbols { symbols.has(@opposite_of[symbol]) }
}

// The opposite of each symbol in a list.
pub spec fn Opposites.of_each(self, symbols: [u8]) -> [u8] {
  symbols.map(symbol => @opposite_of[symbol])
}
