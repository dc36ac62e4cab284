import random
import smallseq { Alphabet, BadWindowSize, OutOfRange, pack_with }
import ./model { plain_windows, sample, sample_range }

test "windows, worked by hand" {
  expect pack_with("ACGTNARCATN", Alphabet.dna()).windows(3).list() == [
    :number(0, 0b00_01_10),
    :number(1, 0b01_10_11),
    :skipped(2, 7),
    :number(7, 0b01_00_11),
    :skipped(8, 9),
  ]
}

test "a window can fill all 64 bits, and a short sequence has none" {
  sequence = pack_with("T".repeat(32) + "A", Alphabet.dna())
  expect sequence.windows(32).list()
    == [:number(0, u64.max_value()), :number(1, u64.max_value() - 3)]
  expect pack_with(each("", "AC", "NN"), Alphabet.dna()).windows(3).list() == []
}

test "every placing of exceptions in a short sequence is reported exactly" {
  size = each(1..=4)
  for placing in 0..256 {
    data =
      List.filled_by(8, i => if (placing >> i) & 1 == 1 { "NR"[i / 3 % 2] } else { "ACGT"[i % 4] })
    sequence = pack_with(data, Alphabet.dna())
    expect sequence.windows(size).list() == plain_windows(data, "ACGT", size, 0, 8)
    expect sequence.windows_in(size, 1, 7).list() == plain_windows(data, "ACGT", size, 1, 7)
  }
}

test "windows agree with going symbol by symbol" (seed: u32) {
  var rng = random.new(seed)
  (data, alphabet) = sample(edit rng, 1 + rng.below(8))
  (start, end) = sample_range(edit rng, data.size)
  max_size = alphabet.max_window_size()
  size = if rng.chance(0.3) { max_size } else { 1 + rng.below(max_size) }
  windows = pack_with(data, alphabet).windows_in(size, start, end).list()
  expect windows == plain_windows(data, alphabet.symbols, size, start, end)
  for window in windows {
    :number(at, number) = window else continue
    expect alphabet.window_number(data[at..at + size]) == number
    expect alphabet.window_symbols(number, size) == data[at..at + size]
  }
}

test "windows carry on from one batch of numbers to the next" {
  (width, start) = (each(1..=8), each(0, 1, 13))
  var rng = random.new(width)
  symbols = List.filled_by(min(1 << width, 255), i => u8(i))
  var data = List.filled_by(1300, _ => u8(rng.below(symbols.size)))
  data[900] = 255
  sequence = pack_with(data, Alphabet.of(symbols))
  for size in [1, sequence.alphabet.max_window_size()] {
    expect sequence.windows_in(size, start, 1300).list()
      == plain_windows(data, symbols, size, start, 1300)
  }
}

test "one iterator can be gone through twice" {
  sequence = pack_with("ACGTNACG", Alphabet.dna())
  windows = sequence.windows(3)
  expect windows.count() == 4 and windows.list() == plain_windows("ACGTNACG", "ACGT", 3, 0, 8)
}

test "a bad size or range is refused" {
  sequence = pack_with("ACGT", Alphabet.dna())
  size = each(-1, 0, 33, Int.max_value())
  expect sequence.windows(size) fails BadWindowSize { size, max_size: 32 }
  expect sequence.windows_in(2, 1, 5) fails OutOfRange { start: 1, end: 5, size: 4 }
}

test "a refusal says what was wrong" {
  expect "{BadWindowSize { size: 33, max_size: 32 }}"
    == "a window needs 1 to 32 symbols of this alphabet, not 33"
  expect "{OutOfRange { start: 1, end: 5, size: 4 }}" == "1..5 isn't a range within 4 symbols"
}
