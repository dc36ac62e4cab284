test "codes follow the order of the symbols, however they were given" {
  alphabet = Alphabet.of("GATTACA")
  expect alphabet == Alphabet.dna()
  expect "ACGTN".bytes.map(symbol => alphabet.code(symbol)) == [0, 1, 2, 3, none]
}

test "the width is the least that tells the symbols apart" {
  for (count, width) in [(0, 1), (1, 1), (2, 1), (3, 2), (4, 2), (5, 3), (128, 7), (256, 8)] {
    expect Alphabet.of(List.filled_by(count, i => u8(i))).width == width
  }
}
