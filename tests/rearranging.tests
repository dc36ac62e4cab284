import random
import smallseq { Alphabet, OutOfRange, choose_alphabet, join, pack, pack_with }
import ./model { expect_holds, partner, sample_pair, sample_range }

test "a slice holds that range's symbols and marks, and the slices join up again" (seed: u32) {
  var rng = random.new(seed)
  pair = sample_pair(edit rng, 1 + rng.below(8))
  (whole, size) = (pair.sequence, pair.data.size)
  (start, end) = sample_range(edit rng, size)
  middle = whole.slice(start, end)
  expect_holds(middle, pair.data[start..end], pair.flags[start..end])

  joined = join([whole.slice(0, start), middle, whole.slice(end, size)])
  expect_holds(joined, pair.data, pair.flags)
  expect joined.alphabet == whole.alphabet
}

test "sequences can be joined, appended and repacked, whatever their alphabets" (seed: u32) {
  var rng = random.new(seed)
  left = sample_pair(edit rng, 1 + rng.below(8))
  right = partner(edit rng, left.sequence.alphabet)
  (data, flags) = (left.data + right.data, left.flags + right.flags)
  expect_holds(join([left.sequence, right.sequence]), data, flags)

  var appended = copy left.sequence
  appended.append(right.sequence)
  expect_holds(appended, data, flags)

  repacked = left.sequence.repacked(right.sequence.alphabet)
  expect_holds(repacked, left.data, left.flags)
  expect appended.alphabet == left.sequence.alphabet
    and repacked.alphabet == right.sequence.alphabet
}

test "a sequence can be appended to itself, with a mark that reaches its end" {
  var sequence = pack_with("NACGTN", Alphabet.dna())
  sequence.mark(4, 6)
  sequence.append(copy sequence)
  sequence.extend("NA")
  expect sequence.unpack_lowercasing_marks() == "NACGtnNACGtnNA".bytes
  expect sequence.exception_runs().size == 3
}

test "a short first part doesn't make exceptions of the rest" {
  text = "GATTACA".repeat(6000)
  joined = join([pack("AA"), pack(text), pack("NNN")])
  expect joined.unpack() == ("AA" + text + "NNN").bytes
  expect joined.alphabet == Alphabet.dna() and joined.exception_runs().size == 1
}

test "empty parts don't change the alphabet" {
  expect choose_alphabet("AAN") != Alphabet.dna()
  expect join([pack(""), pack_with("AAN", Alphabet.dna())]).alphabet == Alphabet.dna()
  expect join([pack_with("", Alphabet.dna())]).alphabet == Alphabet.dna()
  expect join([]).size() == 0
}

test "if all the parts are empty, the first has its way" {
  (bases, moves) = (pack_with("", Alphabet.dna()), pack_with("", Alphabet.of("DLRU")))
  expect join([bases, moves]).alphabet == Alphabet.dna()
  expect join([moves, bases]).alphabet == Alphabet.of("DLRU")
}

test "a sequence that starts as a join of nothing packs none of what's added" {
  var sequence = join([])
  sequence.append(pack("GATTACA"))
  expect sequence.alphabet == Alphabet.of("")
  expect sequence.exception_runs().size == 6 and sequence.memory_size() == 152
}

test "nor does one that starts as a gap, until it's repacked" {
  var sequence = pack("N".repeat(10_000))
  sequence.extend("GATTACA")
  expect sequence.alphabet == Alphabet.of("N")
  expect sequence.exception_runs().size == 6 and sequence.memory_size() == 1400

  repacked = sequence.repacked(Alphabet.dna())
  expect repacked.exception_runs().size == 1 and repacked.memory_size() == 2528
}

test "a slice outside the sequence is refused" {
  expect pack("ACGT").slice(2, 5) fails OutOfRange { start: 2, end: 5, size: 4 }
}

test "reversing takes exceptions and marks along" (seed: u32) {
  var rng = random.new(seed)
  pair = sample_pair(edit rng, 1 + rng.below(8))
  expect_holds(pair.sequence.reversed(), pair.data.reversed(), pair.flags.reversed())
}
