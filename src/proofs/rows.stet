// Lemmas about the search for a code.
part of rows

proof fn narrowing(sorted: Row, byte: u8, pair: u8, bit: Int, width: Width) {
  spec step = u8(1) << bit
  spec middle = (pair | (step - 1)) & 15

  require 0 <= bit < 4, is_narrowed(sorted, byte, pair, bit + 1, width)

  claim is_narrowed(
    sorted,
    byte,
    pair | if sorted[2 * middle + 1] < byte { step } else { 0 },
    bit,
    width,
  )
}

proof fn is_found(lookup: Lookup, byte: u8, pair: u8) {
  spec symbols = lookup.symbols
  spec width = lookup.width
  spec first = lookup.sorted[2 * pair]
  spec second = lookup.sorted[2 * pair + 1]

  require is_narrowed(lookup.sorted, byte, pair, 0, width)

  claim pair < 16
    and pair & 15 == pair
    and pair +% pair == 2 * pair
    and (pair +% pair) | 1 == 2 * pair + 1
  claim code_for(symbols, byte)
    == if first == byte { 2 * pair } else if second == byte { 2 * pair + 1 } else { 0 }
  claim symbols.has(byte) == (symbols.size > 0 and (first == byte or second == byte))
}
