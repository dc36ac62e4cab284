import random
import smallseq { Alphabet, ConflictingPairs, Opposites, pack_with }
import ./model { expect_holds, sample_opposites, sample_pair }

test "a reverse complement keeps its alphabet, and maps its exceptions" {
  complement = pack_with("AACGNNRTkX", Alphabet.dna()).reversed().mapped(Opposites.dna())
  expect complement.unpack() == "XmAYNNCGTT".bytes
  expect complement.alphabet == Alphabet.dna()
}

test "an alphabet with half of a pair becomes one with the other half" {
  complement = pack_with("AACTG", Alphabet.of("AC")).mapped(Opposites.dna())
  expect complement.unpack() == "TTGAC".bytes
  expect complement.alphabet == Alphabet.of("GT")
}

test "DNA's opposites leave RNA's U alone" {
  complement = pack_with("GAUUACA", Alphabet.of("ACGU")).reversed().mapped(Opposites.dna())
  expect complement.unpack() == "TGTUUTC".bytes
  expect complement.alphabet == Alphabet.of("CGTU") and complement.exception_runs() == []
}

test "mapping agrees with looking up each symbol" (seed: u32) {
  var rng = random.new(seed)
  width = 1 + rng.below(8)
  pair = sample_pair(edit rng, width)
  (opposites, plain) = sample_opposites(edit rng, width)
  expect_holds(pair.sequence.mapped(opposites), pair.data.map(symbol => plain[symbol]), pair.flags)
}

test "a symbol can't have two opposites, but a pair can be repeated" {
  expect Opposites.of([('A', 'T'), ('A', 'U')]) fails ConflictingPairs { symbol: 'A' }
  expect Opposites.of([('N', 'N'), ('X', 'N')]) fails ConflictingPairs { symbol: 'N' }
  expect Opposites.of([('A', 'T'), ('T', 'A')]).get('T') == 'A'
}

test "a refusal of pairs names the symbol" {
  _ = Opposites.of([('A', 'T'), ('A', 'U')]) catch refusal {
    expect "{refusal}" == "the symbol 65 has two different opposites"
    return
  }

  expect false
}

test "DNA's opposites are IUPAC's complements in both cases, and nothing else has one" {
  (bases, complements) = ("ACGTRYKMBVDHacgtrykmbvdh", "TGCAYRMKVBHDtgcayrmkvbhd")
  opposites = Opposites.dna()
  for symbol in List.filled_by(256, i => u8(i)) {
    expect opposites.get(symbol)
      == if bases.bytes.find(symbol) is some(at) { complements[at] } else { symbol }
  }
}
