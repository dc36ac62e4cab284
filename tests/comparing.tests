import random
import smallseq { Alphabet, OutOfRange, pack, pack_with }
import ./model { partner, plain_mismatches, sample_pair, sample_range }

test "an exception never passes for the filler, or for another exception" {
  (a, b) = (each("A", "C", "N", "R"), each("A", "C", "N", "R"))
  ours = pack_with(a.repeat(70), Alphabet.dna())
  theirs = pack_with(b.repeat(70), Alphabet.of(each("ACGT", "ACGNT", "CN", "")))
  expect ours.mismatches(3, 70, theirs, 1) == if a == b { 0 } else { 67 }
  expect (ours == theirs) == (a == b)
}

test "mismatches agree with comparing symbol by symbol" (seed: u32) {
  var rng = random.new(seed)
  for width in 1..=8 {
    a = sample_pair(edit rng, width)
    b = partner(edit rng, a.sequence.alphabet)
    size = rng.below(min(a.data.size, b.data.size) + 1)
    (i, j) = (rng.below(a.data.size - size + 1), rng.below(b.data.size - size + 1))
    expected = plain_mismatches(a.data[i..i + size], b.data[j..j + size])
    expect a.sequence.mismatches(i, i + size, b.sequence, j) == expected
  }
}

test "a range can be compared with one that overlaps it" (seed: u32) {
  var rng = random.new(seed)
  pair = sample_pair(edit rng, 1 + rng.below(8))
  (start, end) = sample_range(edit rng, pair.data.size)
  other_start = max(start - rng.below(4), 0)
  expected = plain_mismatches(pair.data[start..end], pair.data[other_start..][..end - start])
  expect pair.sequence.mismatches(start, end, pair.sequence, other_start) == expected
}

test "alphabets that differ in any one symbol aren't taken for the same" {
  count = each(1..=10)
  symbols = List.filled_by(count, i => u8(2 * i))
  ours = pack_with(symbols, Alphabet.of(symbols))
  for changed in 0..count {
    others = symbols.map(symbol => symbol + u8(Int(symbol) == 2 * changed))
    expect ours.mismatches(0, count, pack_with(others, Alphabet.of(others)), 0) == 1
  }
}

test "different alphabets are compared across buffers" {
  data = List.filled_by(40_000, i => "ACGTN"[(i * i / 7) % 5])
  (ours, theirs) = (pack_with(data, Alphabet.dna()), pack(data))
  expect ours.alphabet != theirs.alphabet and ours == theirs
  expect ours.mismatches(9, 40_000, theirs, 2) == plain_mismatches(data[9..], data[2..39_993])
}

test "equality goes by symbols and marks, however a sequence was made" (seed: u32) {
  var rng = random.new(seed)
  a = sample_pair(edit rng, 1 + rng.below(8))
  b = partner(edit rng, a.sequence.alphabet)
  expect (a.sequence == b.sequence) == (a.data == b.data and a.flags == b.flags)
  expect a.sequence == a.sequence.repacked(b.sequence.alphabet)
  expect a.sequence == a.sequence.reversed().reversed()
  expect (a.sequence == pack_with(a.data, a.sequence.alphabet)) == not a.flags.has(true)
}

test "a range outside either sequence is refused" {
  (long, short) = (pack("ACGTACGT"), pack("ACG"))
  expect short.mismatches(0, 4, long, 0) fails OutOfRange { start: 0, end: 4, size: 3 }
  expect long.mismatches(0, 2, short, 2) fails OutOfRange { start: 2, end: 4, size: 3 }
  expect long.mismatches(0, 2, short, each(-1, Int.max_value())) fails OutOfRange { size: 3, .. }
}
