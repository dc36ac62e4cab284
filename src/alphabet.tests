test "codes follow the order of the symbols, however they were given" {
  alphabet = Alphabet.of("GATTACA")
  expect alphabet == Alphabet.dna()
  expect "ACGTN".bytes.map(symbol => alphabet.code(symbol)) == [0, 1, 2, 3, none]
}

test "the width is the least that tells the symbols apart" {
  for (count, width) in [(0, 1), (1, 1), (2, 1), (3, 2), (4, 2), (5, 3), (128, 7), (256, 8)] {
    expect Alphabet.of(List.filled_by(count, i => u8(i))).width == width
  }
}

test "symbols and numbers that belong to no window are refused" {
  alphabet = Alphabet.of("ABC")
  expect alphabet.window_number(each("", "AD", "A".repeat(33))) is none
  expect alphabet.window_symbols(0b10_01, 2) == "CB".bytes
  (number, size) = each((u64(0b11), 1), (u64(0b1_00), 1), (u64(0), 0), (u64(0), 33))
  expect alphabet.window_symbols(number, size) is none
}
