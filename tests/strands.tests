import random
import smallseq {
  Alphabet, BadWindowSize, CanonicalWindow, MissingOpposite, Opposites, OutOfRange, Sequence, pack,
  pack_with,
}
import ./model {
  marked_pair, plain_canonical_windows, plain_missing_opposite, sample, sample_opposites,
  sample_range, with_case,
}

fn dna_windows(data: [u8], size: Int, symbols: [u8] = "ACGT") -> List<CanonicalWindow> {
  pack_with(data, Alphabet.of(symbols)).canonical_windows(size, Opposites.dna()).list()
}

fn each_opposite(opposites: Opposites) -> List<u8> {
  List.filled_by(256, i => opposites.get(u8(i)))
}

// Pairs up some of an alphabet's symbols, so that no opposite is outside it.
fn opposites_within(edit rng: random.Rng, symbols: [u8]) -> Opposites {
  pool = rng.sample(symbols, symbols.size)
  count = if rng.chance(0.5) { pool.size / 2 } else { rng.below(pool.size / 2 + 1) }
  Opposites.of(List.filled_by(count, i => (pool[2 * i], pool[2 * i + 1])))
}

// Repacks a sequence so that no opposite is missing, as README.md says to.
fn with_opposites(sequence: Sequence, opposites: Opposites) -> Sequence {
  symbols = sequence.alphabet.symbols
  sequence.repacked(Alphabet.of(symbols + symbols.map(symbol => opposites.get(symbol))))
}

fn sample_size(edit rng: random.Rng, alphabet: Alphabet) -> Int {
  max_size = alphabet.max_window_size()
  [max_size, 1 + rng.below(max_size), 1 + rng.below(3)][rng.below(3)]
}

test "each window has the smaller of its readings' numbers" {
  expect dna_windows("GATTACA", 3) == [
    :number(0, 13, :other),
    :number(1, 3, :other),
    :number(2, 48, :other),
    :number(3, 44, :other),
    :number(4, 4, :own),
  ]

  expect pack_with("GATTACA", Alphabet.dna()).windows(3).list()
    == [:number(0, 35), :number(1, 15), :number(2, 60), :number(3, 49), :number(4, 4)]
}

test "the other strand has the same numbers, backward" {
  expect dna_windows("TGTAATC", 3) == [
    :number(0, 4, :other),
    :number(1, 44, :own),
    :number(2, 48, :own),
    :number(3, 3, :own),
    :number(4, 13, :own),
  ]
}

test "exceptions are skipped, marks are ignored, and a tie is a window's own reading" {
  sequence = with_case("acgNNnnTTaRC")
  expect sequence.canonical_windows(2, Opposites.dna()).list() == [
    :number(0, 1, :own),
    :number(1, 6, :own),
    :skipped(2, 7),
    :number(7, 0, :other),
    :number(8, 12, :own),
    :skipped(9, 11),
  ]

  expect sequence.canonical_windows_in(2, Opposites.dna(), 5, 10).list()
    == [:skipped(5, 7), :number(7, 0, :other), :number(8, 12, :own)]
}

test "both readings can fill all 64 bits" {
  expect dna_windows("T".repeat(32) + "G", 32)
    == [:number(0, 0, :other), :number(1, 4611686018427387904, :other)]
}

test "both readings are numbered in the sequence's own alphabet" {
  expect dna_windows("TTNGA", 3, "ACGNT")
    == [:number(0, 192, :other), :number(1, 88, :other), :number(2, 208, :own)]
}

test "so one window can get two numbers, if pack picks the alphabets" {
  dna = Opposites.dna()
  expect pack("ATTA").canonical_windows(3, dna).list()
    == [:number(0, 1, :other), :number(1, 4, :other)]
  expect pack("GATTAC").canonical_windows(3, dna).list()[1] == :number(1, 3, :other)
}

test "moves and signals have other readings too" {
  moves = pack_with("UURDL", Alphabet.of("DLRU"))
  expect moves.canonical_windows(2, Opposites.of([('U', 'D'), ('L', 'R')])).list()
    == [:number(0, 0, :other), :number(1, 4, :other), :number(2, 8, :own), :number(3, 1, :own)]

  signal = pack_with("31020", Alphabet.of("0123"))
  expect signal.canonical_windows(3, Opposites.of([])).list()
    == [:number(0, 7, :other), :number(1, 18, :own), :number(2, 8, :own)]
}

test "a bad size or range is refused on both strands, and a short range has no windows" {
  (sequence, dna) = (pack_with("GATTACA", Alphabet.dna()), Opposites.dna())
  size = each(-1, 0, 33, Int.max_value())
  expect sequence.canonical_windows(size, dna) fails BadWindowSize { size, max_size: 32 }
  expect sequence.canonical_windows_in(size, dna, 0, 7) fails BadWindowSize { size, max_size: 32 }

  // As with ordinary windows, the range is judged first.
  (start, end) = each((3, 8), (5, 4), (-1, 2))
  expect sequence.canonical_windows_in(3, dna, start, end) fails OutOfRange { start, end, size: 7 }
  expect sequence.canonical_windows_in(size, dna, start, end) fails OutOfRange {
    start,
    end,
    size: 7,
  }

  expect sequence.canonical_windows_in(3, dna, 2, 4).list() == []
  expect dna_windows(each("", "AC", "NN"), 3) == []
}

test "a read whose alphabet lacks an opposite is refused, and doesn't lose its windows" {
  (text, size, symbols, symbol, opposite) = each(
    ("TTAGGG".repeat(25), 21, "AGT", u8('G'), u8('C')),
    ("GATTRCAGGATN", 3, "ACGNRT", 'R', 'Y'),
    ("GAUUACA", 3, "ACGU", 'A', 'T'),
  )
  sequence = pack(text)
  expect sequence.alphabet == Alphabet.of(symbols) and sequence.exception_runs() == []
  expect sequence.canonical_windows(size, Opposites.dna()) fails MissingOpposite {
    symbol,
    opposite,
  }
}

test "a read that's repacked has all its windows" {
  read = pack("TTAGGG".repeat(25)).repacked(Alphabet.dna())
  windows = read.canonical_windows(21, Opposites.dna()).list()
  expect windows.size == 130 and windows.all(window => window is :number(_, _, _))
  expect windows[0] == :number(0, 3321894471024, :other)
}

test "RNA has its windows with a table of its own" {
  rna = Opposites.of([('A', 'U'), ('C', 'G')])
  expect pack_with("GAUUACA", Alphabet.of("ACGU")).canonical_windows(3, rna).list() == [
    :number(0, 13, :other),
    :number(1, 3, :other),
    :number(2, 48, :other),
    :number(3, 44, :other),
    :number(4, 4, :own),
  ]
}

test "an uncertain base is either packed with its opposite or an exception" {
  windows = dna_windows("GATTRCAGGATN", 3, "ACGNRTY")
  expect windows.size == 10 and windows.all(window => window is :number(_, _, _))
  expect windows[2..5] == [:number(2, 364, :own), :number(3, 176, :other), :number(4, 264, :own)]

  expect dna_windows("GATTRCAGGATN", 3) == [
    :number(0, 13, :other),
    :number(1, 3, :other),
    :skipped(2, 5),
    :number(5, 18, :own),
    :number(6, 10, :own),
    :number(7, 40, :own),
    :number(8, 13, :other),
    :skipped(9, 10),
  ]
}

test "the lowest symbol with a missing opposite is refused, whether or not it occurs" {
  (text, dna) = (each("CGTCG", "CGACC", "ACCA", "CANAGGTA", ""), Opposites.dna())
  sequence = pack_with(text, Alphabet.of(each("ACG", "AC")))
  expect sequence.canonical_windows(2, dna) fails MissingOpposite { symbol: 'A', opposite: 'T' }

  at = min(text.size, 2)
  expect sequence.canonical_windows_in(2, dna, at, at) fails MissingOpposite {
    symbol: 'A',
    opposite: 'T',
  }
}

test "an exception needs no opposite in the alphabet" {
  expect dna_windows("CGTCG", 2, "CG") == [:number(0, 1, :own), :skipped(1, 3), :number(3, 1, :own)]
  expect dna_windows("GATT", 2, "") == [:skipped(0, 3)]
}

test "a bad range is refused before a bad size, and that before a missing opposite" {
  (sequence, dna) = (pack_with("CGTCG", Alphabet.of("ACG")), Opposites.dna())
  expect sequence.canonical_windows_in(0, dna, 3, 8) fails OutOfRange { start: 3, end: 8, size: 5 }

  size = each(0, 33)
  expect sequence.canonical_windows_in(size, dna, 0, 5) fails BadWindowSize { size, max_size: 32 }
  expect sequence.canonical_windows(size, dna) fails BadWindowSize { size, max_size: 32 }
  expect sequence.windows(2).list() == [:number(0, 6), :skipped(1, 3), :number(3, 6)]
}

expect "{MissingOpposite { symbol: 'G', opposite: 'C' }}"
  == "the alphabet has the symbol 71, but not its opposite 67"

test "every placing of exceptions is reported exactly on both strands" {
  (size, symbols, dna) = (each(1..=4), each("CG", "ACGT"), Opposites.dna())
  opposite_of = each_opposite(dna)
  for placing in 0..3.pow(7) {
    data = List.filled_by(7, i => ["CG"[i / 2 % 2], 'A', 'N'][placing / 3.pow(i) % 3])
    sequence = pack_with(data, Alphabet.of(symbols))
    for start, end in [7, 6] {
      expect sequence.canonical_windows_in(size, dna, start, end).list()
        == plain_canonical_windows(data, symbols, opposite_of, size, start, end)
    }
  }
}

test "windows on both strands agree with going symbol by symbol" (seed: u32) {
  var rng = random.new(seed)
  width = 1 + rng.below(8)
  (data, alphabet) = sample(edit rng, width)
  (start, end) = sample_range(edit rng, data.size)
  for opposites in [
    sample_opposites(edit rng, width).0,
    opposites_within(edit rng, alphabet.symbols),
  ] {
    var sequence = marked_pair(edit rng, data, alphabet).sequence
    opposite_of = each_opposite(opposites)
    if plain_missing_opposite(alphabet.symbols, opposite_of) is some((symbol, opposite)) {
      size = sample_size(edit rng, alphabet)
      expect sequence.canonical_windows_in(size, opposites, start, end) fails MissingOpposite {
        symbol,
        opposite,
      }

      sequence = with_opposites(sequence, opposites)
    }

    size = sample_size(edit rng, sequence.alphabet)
    expect sequence.canonical_windows_in(size, opposites, start, end).list()
      == plain_canonical_windows(data, sequence.alphabet.symbols, opposite_of, size, start, end)
  }
}

test "a window and its other reading get the same number, or are both skipped" (seed: u32) {
  var rng = random.new(seed)
  width = 1 + rng.below(8)
  (data, alphabet) = sample(edit rng, width)
  for opposites in [
    sample_opposites(edit rng, width).0,
    opposites_within(edit rng, alphabet.symbols),
  ] {
    sequence = with_opposites(pack_with(data, alphabet), opposites)
    size = sample_size(edit rng, sequence.alphabet)
    last = data.size - size
    ours = sequence.canonical_windows(size, opposites).list()
    theirs =
      sequence.reversed().mapped(opposites).canonical_windows(size, opposites).list().reversed()
    expect ours.size == theirs.size
    for i, window in ours {
      match window {
        :number(at, number, _) => expect theirs[i] is :number(their_at, their_number, _)
          and (their_at, their_number) == (last - at, number)
        :skipped(start, end) => expect theirs[i] == :skipped(last + 1 - end, last + 1 - start)
      }
    }
  }
}

test "other readings carry on from one batch of numbers to the next" {
  (width, start) = (each(1..=8), each(0, 13))
  var rng = random.new(width)
  symbols = List.filled_by(min(1 << width, 255), i => u8(i))
  var data = List.filled_by(900, _ => u8(rng.below(symbols.size)))
  data[600] = 255
  sequence = pack_with(data, Alphabet.of(symbols))
  opposites = opposites_within(edit rng, symbols)
  for size in [1, sequence.alphabet.max_window_size()] {
    expect sequence.canonical_windows_in(size, opposites, start, 900).list()
      == plain_canonical_windows(data, symbols, each_opposite(opposites), size, start, 900)
  }
}

test "one iterator over both strands can be gone through twice" {
  sequence = pack_with("ACGTNACG", Alphabet.dna())
  windows = sequence.canonical_windows(3, Opposites.dna())
  expect windows.count() == 4 and windows.list() == dna_windows("ACGTNACG", 3)
}
