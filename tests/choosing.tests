import random
import smallseq {
  Alphabet, Run, Sequence, choose_alphabet, choose_alphabet_marking_lowercase, join, pack,
  pack_with,
}
import ./model { expect_symbols, plain_exceptions, sample_data }

test "any bytes read back" (data: List<u8>) { expect_symbols(pack(data), data) }

test "every byte reads back, however rare" {
  data = concat(["ACGT".repeat(20_000), List.filled_by(256, i => u8(i))])
  sequence = pack(data)
  expect sequence.alphabet == Alphabet.dna()
  expect sequence.unpack() == data
}

test "a long gap is one run, even if it outnumbers each base" {
  sequence = pack("ACGT".repeat(1000) + "N".repeat(2000) + "R")
  expect sequence.alphabet == Alphabet.dna()
  expect sequence.exception_runs().size == 2
  expect sequence.memory_size() == (6001 / 32 + 1) * 8 + 2 * 24
}

test "the levels of a slow signal are all packed" {
  levels = each(3, 4, 5, 8, 16, 256)
  signal = List.filled_by(levels * 1000, i => u8(i / 1000))
  expect choose_alphabet(signal).symbols == List.filled_by(levels, i => u8(i))
}

// Stretches that differ in their levels, and in how long each level is held.
fn sample_signal(edit rng: random.Rng) -> List<u8> {
  var signal = List<u8>()
  for _ in 0..1 + rng.below(3) {
    (lowest, levels) = (rng.below(8), 1 + rng.below([6, 40][rng.below(2)]))
    longest = [1, 30, 1000][rng.below(3)]
    for _ in 0..1 + rng.below(if longest == 1 { 1000 } else { 20 }) {
      signal.grow_by(1 + rng.below(longest), u8(lowest + rng.below(levels)))
    }
  }

  signal
}

// Are the exceptions few, apart from the gaps of one symbol? With those they have to be less than
// half of the data, and few of its runs.
fn leaves_rare(data: [u8], alphabet: Alphabet) -> Bool {
  runs = plain_exceptions(data, alphabet.symbols)
  count = runs.sum(run => run.size())
  if count * 16 <= data.size { return true }
  count * 2 < data.size
    and runs.size * 16 <= plain_exceptions(data, []).size
    and runs.any(
      gap => runs.filter(run => run.symbol != gap.symbol).sum(run => run.size()) * 16 <= data.size
    )
}

test "only what's rare is kept aside, by pack and by join" (seed: u32) {
  var rng = random.new(seed)
  signal = sample_signal(edit rng)
  expect leaves_rare(signal, pack(signal).alphabet)

  joined = join([pack_with(signal, Alphabet.of([])), pack_with(signal, Alphabet.dna())])
  expect leaves_rare(signal + signal, joined.alphabet)
}

test "most of any data can be seen through windows" (seed: u32) {
  var rng = random.new(seed)
  signal = sample_signal(edit rng)
  expect pack(signal).windows(1).filter(window => window is :number(_, _)).size * 2 > signal.size
}

test "the limits of what's rare" {
  // One symbol in 16, whatever the runs.
  slow = "A".repeat(7500) + "B".repeat(7500)
  expect choose_alphabet(slow + "N".repeat(1000)) == Alphabet.of("AB")
  expect choose_alphabet(slow + "N".repeat(1001)) == Alphabet.of("ABN")

  // More than that in gaps, if they're one run in 16.
  runs = ("A".repeat(1000) + "B".repeat(1000)).repeat(8)
  expect choose_alphabet(runs[1000..] + "N".repeat(3000)) == Alphabet.of("AB")
  expect choose_alphabet(runs[2000..] + "N".repeat(3000)) == Alphabet.of("ABN")

  // The gaps have to be less than half, and only one symbol may have them.
  bases = "ACGT".repeat(3000)
  expect choose_alphabet(bases + "N".repeat(11_999)) == Alphabet.dna()
  expect choose_alphabet(bases + "N".repeat(12_000)) == Alphabet.of("ACGNT")
  expect choose_alphabet(bases + "N".repeat(3000) + "X".repeat(1000)) == Alphabet.dna()
  expect choose_alphabet(bases + "N".repeat(3000) + "X".repeat(1001)) == Alphabet.of("ACGNTX")
}

// A million samples, which are `1` at the start of each 100,000. One in each `period` is lost.
fn two_levels(on_for: Int, period: Int) -> List<u8> {
  List.filled_by(1_000_000, i => if i % period == period / 2 {
    u8('?')
  } else if i % 100_000 < on_for {
    '1'
  } else {
    '0'
  })
}

test "a slow signal with a rare glitch has just its levels packed" {
  signal = two_levels(15_000, 500)
  sequence = pack(signal)
  expect sequence.alphabet == Alphabet.of("01") and sequence.memory_size() == 173_128

  parts = [pack_with(signal[..1], Alphabet.of("1")), pack_with(signal[1..], Alphabet.of("01?"))]
  expect join(parts).alphabet == Alphabet.of("01")
  expect choose_alphabet_marking_lowercase(signal) == Alphabet.of("01")
}

test "so does one with eight levels" {
  sequence = pack(List.filled_by(1_000_000, i => if i % 600 == 300 {
    u8('?')
  } else {
    "01234567"[i / 1000 % 8]
  }))

  expect sequence.alphabet == Alphabet.of("01234567") and sequence.memory_size() == 421_088
}

test "the commonest symbols aren't chosen where they'd cost more" {
  expect choose_alphabet(two_levels(15_000, 100)) == Alphabet.of("01?")
  expect choose_alphabet(two_levels(10_000, 500)) == Alphabet.of("0?")
  expect choose_alphabet("ACGT".repeat(137_500) + "N".repeat(450_000)) == Alphabet.dna()
}

test "the commonest symbols may leave out only one in 16, even where the rest is a gap" {
  data = "ABC".repeat(200_000) + "D".repeat(150_000) + "N".repeat(100_000) + "A?".repeat(2000)
  expect choose_alphabet(data) == Alphabet.of("?ABCDN")
}

test "a slow signal with 17 equal levels has the last one kept aside" {
  sequence = pack(List.filled_by(17_000, i => u8('A' + i / 1000)))
  expect sequence.alphabet == Alphabet.of("ABCDEFGHIJKLMNOP") and sequence.memory_size() == 8528
  expect sequence.exception_runs() == [Run { start: 16_000, end: 17_000, symbol: 'Q' }]
}

test "symbols that are all common are all packed" {
  count = each(0, 1, 2, 3, 5, 8, 9, 20, 64, 65, 256)
  symbols = List.filled_by(count, i => u8(i))
  expect choose_alphabet(symbols.repeat(20)).symbols == symbols
}

test "spare codes go to the costliest rare symbols, and a tie to the lower byte" {
  common = "ACG".repeat(1000)
  expect choose_alphabet(common + each("YX", "XY")) == Alphabet.of("ACGX")
  expect choose_alphabet(common + "XYY") == Alphabet.of("ACGY")
}

test "a tie goes to the narrower width" {
  // A run of 32 costs 24 bytes and 64 bits, which is the four words that a second bit would add.
  expect choose_alphabet("AB".repeat(112) + "N".repeat(32)) == Alphabet.of("AB")
  expect choose_alphabet("AB".repeat(112) + "N".repeat(33)) == Alphabet.of("ABN")
}

test "memory is the words, the runs, the edges of marks and their directories" {
  var sequence = pack_with("ACGT".repeat(50_000) + "N", Alphabet.dna())
  sequence.mark(10, 20)
  sequence.mark(70_000, 200_001)

  // The run is in the fourth zone, and the last of three edges is in the second.
  expect sequence.memory_size() == (200_001 / 32 + 1) * 8 + (24 + 3 * 8) + (3 * 2 + 8)
}

fn cost(data: [u8], alphabet: Alphabet) -> Int {
  exception_count = data.count(symbol => not alphabet.symbols.has(symbol))
  pack_with(data, alphabet).memory_size() * 8 + exception_count * 2
}

test "no other alphabet costs less, unless its width would leave out too much" (seed: u32) {
  var rng = random.new(seed)
  var data = sample_data(edit rng, "ab")
  if rng.chance(0.2) {
    data = data.first_items(8).flat_map(symbol => List.filled(200, symbol))
  }

  best = choose_alphabet(data)
  symbols: List<u8> = [0, 1, 2, 'a', 'b', 255]
  var others = List<Alphabet>()
  for subset in 0..64 {
    var chosen = List<u8>()
    for i, symbol in symbols {
      if (subset >> i) & 1 == 1 { chosen.push(symbol) }
    }

    others.push(Alphabet.of(chosen))
  }

  least = cost(data, best)
  cheaper = others.filter(other => cost(data, other) < least)
  for other in cheaper {
    expect other.width != best.width
    expect cheaper.any(rival => {
      rival.width == other.width
        and cost(data, rival) <= cost(data, other)
        and not leaves_rare(data, rival)
    })
  }

  expect leaves_rare(data, best)
}

// How often a symbol occurs, and in how many runs.
data Share { symbol: u8, count: Size, runs: Size }

// A signal that's `0` between the runs of the other symbols.
fn signal_of(size: Size, shares: [Share]) -> List<u8> {
  var signal = List<u8>()
  for share in shares {
    for run in 0..share.runs {
      signal.grow_by((share.count + run) / share.runs, share.symbol)
      signal.push('0')
    }
  }

  expect signal.size <= size
  signal.grow_to(size, '0')
  signal
}

// Returns a signal, and its levels. Each level is commoner than each glitch, and the glitches are
// at most one sample in 16, but they often have more runs.
fn glitchy_signal(edit rng: random.Rng) -> (List<u8>, List<u8>) {
  var levels: List<u8> = ['0'], shares = List<Share>()
  for i in 1..[2, 2, 3, 4, 8][rng.below(5)] {
    levels.push('0' + u8(i))
    shares.push(Share { symbol: '0' + u8(i), count: 450 + rng.below(300), runs: 1 + rng.below(6) })
  }

  for i in 0..1 + rng.below(2) {
    runs = 1 + rng.below(30)
    shares.push(Share { symbol: "?!"[i], count: runs + rng.below(170), runs })
  }

  (signal_of(6400, shares), levels)
}

test "a signal with rare glitches never costs more than packing just its levels" (seed: u32) {
  var rng = random.new(seed)
  (signal, levels) = glitchy_signal(edit rng)
  best = choose_alphabet(signal)
  expect cost(signal, best) <= cost(signal, Alphabet.of(levels))
  expect leaves_rare(signal, best)
}

test "the commonest symbols may leave out one in 16, and have to be strictly cheaper" {
  (count, runs, symbols) =
    each((1000, 40, "01"), (1001, 40, "01?"), (319, 80, "01"), (320, 80, "01?"))
  shares = [Share { symbol: '1', count: 2000, runs: 20 }, Share { symbol: '?', count, runs }]
  expect choose_alphabet(signal_of(16_000, shares)) == Alphabet.of(symbols)
}

test "among equally common symbols, the lower byte goes first" {
  shares = [
    Share { symbol: '2', count: 600, runs: each(9, 10, 11) },
    Share { symbol: '1', count: 600, runs: 10 },
    Share { symbol: '?', count: 30, runs: 30 },
  ]

  expect choose_alphabet(signal_of(16_000, shares)) == Alphabet.of("01")
}

test "among equally cheap sets of the commonest symbols, the narrower wins" {
  // With 160 of each, `2` and `3` cost the 16,000 bits that a second bit would add.
  (count, symbols) = each((160, "01"), (161, "0123"))
  shares = [
    Share { symbol: '1', count: 1100, runs: 20 },
    Share { symbol: '2', count: 160, runs: 40 },
    Share { symbol: '3', count, runs: 40 },
    Share { symbol: '?', count: 35, runs: 35 },
  ]

  expect choose_alphabet(signal_of(16_000, shares)) == Alphabet.of(symbols)
}

// Packs text with its lowercase as marks, and lets the package pick the alphabet.
fn pack_marking_lowercase(text: [u8]) -> Sequence {
  var sequence = Sequence.new(choose_alphabet_marking_lowercase(text))
  sequence.extend_marking_lowercase(text)
  sequence
}

test "lowercase text is packed as its capitals" {
  text = "gattaca".repeat(100_000)
  sequence = pack_marking_lowercase(text)
  expect sequence.alphabet == Alphabet.dna() and sequence.memory_size() == 175_010

  // The ordinary choice tells the cases apart.
  expect choose_alphabet(text) == Alphabet.of("acgt")
}

test "text in both cases takes no wider a code" {
  expect pack_marking_lowercase("GATTACAgattaca".repeat(50_000)).alphabet == Alphabet.dna()
}

test "a gap in both cases is one run" {
  sequence = pack_marking_lowercase("Nn".repeat(5000) + "acGT".repeat(25_000))
  expect sequence.alphabet == Alphabet.dna()
  expect sequence.exception_runs() == [Run { start: 0, end: 10_000, symbol: 'N' }]
}

// A signal whose levels are letters, or the bytes around them, with any share in lowercase.
fn sample_text(edit rng: random.Rng) -> List<u8> {
  lowest = [u8('A'), '<', 'V', 'v', 0xc0][rng.below(5)]
  share = [0.0, 0.01, 0.5, 1.0][rng.below(4)]
  var text = sample_signal(edit rng)
  for edit symbol in text {
    symbol += lowest
    if rng.chance(share) { symbol = symbol.lower_ascii() }
  }

  text
}

test "most of any text is packed when its lowercase is marks, just as its capitals would be" (
  seed: u32,
) {
  var rng = random.new(seed)
  text = sample_text(edit rng)
  sequence = pack_marking_lowercase(text)
  expect sequence.exception_runs().sum(run => run.size()) * 2 < text.size

  capitals = text.map(byte => if byte is 'a'..='z' { byte - 32 } else { byte })
  expect leaves_rare(capitals, sequence.alphabet)
  expect sequence.alphabet == choose_alphabet(capitals)
}
