import random
import smallseq { Alphabet, OutOfRange, pack, pack_with }
import ./model { sample, sample_range }

test "the filler beneath an exception isn't counted" {
  sequence = pack_with("ANNNACGTRN", Alphabet.dna())
  expect "ACNRX".bytes.map(symbol => sequence.count(symbol)) == [2, 1, 4, 1, 0]
  expect sequence.counts_in(2, 6) == Map.of_pairs([(u8('A'), 1), (u8('C'), 1), (u8('N'), 2)])
}

test "counts agree with going symbol by symbol" (seed: u32) {
  var rng = random.new(seed)
  for width in 1..=8 {
    (data, alphabet) = sample(edit rng, width)
    (start, end) = sample_range(edit rng, data.size)
    sequence = pack_with(data, alphabet)
    var expected = Map<u8, Int>()
    for symbol in data[start..end] { expected.increment(symbol) }
    counts = sequence.counts_in(start, end)
    expect counts == expected and counts.keys().is_sorted()

    for symbol in [u8(0), 1, 2, 3, 255, u8(rng.below(1 << width))] {
      expect sequence.count_in(symbol, start, end) == (expected.get(symbol) else 0)
      expect sequence.count(symbol) == data.count(other => other == symbol)
    }
  }
}

test "a count outside the sequence is refused" {
  expect pack("ACGT").count_in('A', 0, 5) fails OutOfRange { start: 0, end: 5, size: 4 }
  expect pack("ACGT").counts_in(-1, 2) fails OutOfRange { start: -1, end: 2, size: 4 }
}
