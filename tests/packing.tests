import random
import smallseq { Alphabet, OutOfRange, Run, Sequence, pack_with }
import ./model { expect_symbols, sample, sample_range }

test "rare symbols are kept as runs" {
  sequence = pack_with("ACNNNRGTN", Alphabet.dna())
  expect sequence.unpack() == "ACNNNRGTN".bytes
  expect sequence.exception_runs() == [
    Run { start: 2, end: 5, symbol: 'N' },
    Run { start: 5, end: 6, symbol: 'R' },
    Run { start: 8, end: 9, symbol: 'N' },
  ]
}

test "a run has its start, end, symbol and size" {
  sequence = pack_with("ACNNGTNNNA", Alphabet.dna())
  expect sequence.exception_runs().map(run => (run.start, run.end, run.symbol, run.size()))
    == [(2, 4, 'N', 2), (6, 9, 'N', 3)]
}

test "any bytes read back, with any alphabet" (data: List<u8>, symbols: List<u8>) {
  expect_symbols(pack_with(data, Alphabet.of(symbols)), data)
}

test "data that's packed in pieces reads back, whole or by ranges" (seed: u32) {
  var rng = random.new(seed)
  for width in 1..=8 {
    (data, alphabet) = sample(edit rng, width)
    (start, end) = sample_range(edit rng, data.size)
    var sequence = Sequence.new(alphabet)
    for piece in [data[..start], data[start..end], data[end..]] { sequence.extend(piece) }
    expect sequence.alphabet.width == width
    expect_symbols(sequence, data)
    expect sequence.unpack_range(start, end) == data[start..end]
  }
}

test "data packs the same at every width, wherever it's split" {
  width = each(1..=8)
  symbols = List.filled_by(min(1 << width, 255), i => u8(i))
  var data = List.filled_by(150, i => u8((i * i + i / 3) % symbols.size))
  for at in [0, 70, 149] { data[at] = 255 }
  whole = pack_with(data, Alphabet.of(symbols))
  expect_symbols(whole, data)
  for split in 0..=data.size {
    var sequence = pack_with(data[..split], whole.alphabet)
    sequence.extend(data[split..])
    expect sequence == whole
  }
}

test "a range outside the sequence is refused" {
  (start, end) = each((-1, 2), (3, 2), (0, 5), (5, 5), (Int.min_value(), Int.max_value()))
  sequence = pack_with("ACGT", Alphabet.dna())
  expect sequence.unpack_range(start, end) fails OutOfRange { start, end, size: 4 }
}
