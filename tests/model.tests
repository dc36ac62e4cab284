// Inputs for the tests, and the plain versions that the package is compared with. These work on
// bytes, one at a time, and call nothing of the package's to get an answer.
import random
import smallseq { Alphabet, CanonicalWindow, Opposites, Run, Sequence, Stretch, Window, pack_with }

// Makes data that's mostly from an alphabet of any width, with single exceptions and runs of them.
// Alphabets are drawn from few symbols, so that two of them overlap, and one's exceptions are often
// in the other.
pub fn sample(edit rng: random.Rng, width: Int) -> (List<u8>, Alphabet) {
  pool = List.filled_by(min((1 << width) + 2, 256), i => u8(i))
  least = if width == 1 { 0 } else { (1 << (width - 1)) + 1 }
  symbols = rng.sample(pool, least + rng.below((1 << width) - least + 1))
  (sample_data(edit rng, symbols), Alphabet.of(symbols))
}

pub fn sample_data(edit rng: random.Rng, common: [u8]) -> List<u8> {
  size = rng.below([3, 70, 300, 300][rng.below(4)])
  rarity = [0.0, 0.01, 0.05, 0.5][rng.below(4)]
  var data = List<u8>()
  while data.size < size {
    if not rng.chance(rarity) and rng.choice(common) is some(symbol) {
      data.push(symbol)
    } else {
      data.grow_by(1 + rng.below([1, 4, 80][rng.below(3)]), [u8(0), 1, 2, 255][rng.below(4)])
    }
  }

  data
}

pub fn sample_range(edit rng: random.Rng, size: Size) -> (Size, Size) {
  (a, b) = (rng.below(size + 1), rng.below(size + 1))
  (min(a, b), max(a, b))
}

pub fn plain_exceptions(data: [u8], common: [u8]) -> List<Run> {
  var runs = List<Run>()
  for at, symbol in data {
    if common.has(symbol) { continue }
    if at > 0 and data[at - 1] == symbol {
      runs[runs.size - 1].end += 1
    } else {
      runs.push(Run { start: at, end: at + 1, symbol })
    }
  }

  runs
}

// Checks each way of reading a sequence's symbols.
pub fn expect_symbols(sequence: Sequence, data: [u8]) {
  expect sequence.size() == data.size
  expect sequence.unpack() == data
  for at in -1..=data.size { expect sequence.get(at) == data.get(at) }
  expect sequence.exception_runs() == plain_exceptions(data, sequence.alphabet.symbols)

  // This would be wrong if an operation left anything but the filler beneath an exception.
  var counts = Map<u8, Int>()
  for symbol in data { counts.increment(symbol) }
  expect sequence.counts_in(0, data.size) == counts
}

pub fn plain_stretches(flags: [Bool]) -> List<Stretch> {
  var stretches = List<Stretch>()
  for at, is_set in flags {
    if not is_set { continue }
    if at > 0 and flags[at - 1] {
      stretches[stretches.size - 1].end += 1
    } else {
      stretches.push(Stretch { start: at, end: at + 1 })
    }
  }

  stretches
}

// Checks each way of reading a sequence's marks.
pub fn expect_marks(sequence: Sequence, flags: [Bool]) {
  for at in -1..=flags.size { expect sequence.is_marked(at) == (flags.get(at) == true) }
  expect sequence.marked_stretches() == plain_stretches(flags)
}

// Packs DNA with its lowercase as marks.
pub fn with_case(text: [u8]) -> Sequence {
  var sequence = Sequence.new(Alphabet.dna())
  sequence.extend_marking_lowercase(text)
  sequence
}

// A sequence beside the plain symbols and marks that it should hold.
pub data Pair { sequence: Sequence, data: List<u8>, flags: List<Bool> }

pub fn marked_pair(edit rng: random.Rng, data: [u8], alphabet: Alphabet) -> Pair {
  var sequence = pack_with(data, alphabet), flags = List.filled(data.size, false)
  for _ in 0..rng.below(4) {
    (start, end) = sample_range(edit rng, data.size)
    sequence.mark(start, end)
    flags[start..end].fill(true)
  }

  Pair { sequence, data, flags }
}

pub fn sample_pair(edit rng: random.Rng, width: Int) -> Pair {
  (data, alphabet) = sample(edit rng, width)
  marked_pair(edit rng, data, alphabet)
}

// Another pair, which is as likely as not to have the same alphabet.
pub fn partner(edit rng: random.Rng, alphabet: Alphabet) -> Pair {
  if rng.chance(0.5) {
    return sample_pair(edit rng, rng.below(min(alphabet.width + 1, 8)) + 1)
  }

  data = sample_data(edit rng, alphabet.symbols)
  marked_pair(edit rng, data, alphabet)
}

pub fn expect_holds(sequence: Sequence, data: [u8], flags: [Bool]) {
  expect_symbols(sequence, data)
  expect_marks(sequence, flags)
}

// Pairs up the lowest bytes at random, and returns the table beside a plain list of each opposite.
pub fn sample_opposites(edit rng: random.Rng, width: Int) -> (Opposites, List<u8>) {
  var pool = List.filled_by(min((1 << width) + 2, 256), i => u8(i))
  rng.shuffle(edit pool)
  var pairs = List<(u8, u8)>(), plain = List.filled_by(256, i => u8(i))
  for i in 0..rng.below(pool.size / 2 + 1) {
    pairs.push((pool[2 * i], pool[2 * i + 1]))
    plain.swap(pool[2 * i], pool[2 * i + 1])
  }

  (Opposites.of(pairs), plain)
}

pub fn plain_mismatches(a: [u8], b: [u8]) -> Int {
  expect a.size == b.size
  var count = 0
  for i, symbol in a {
    if symbol != b[i] { count += 1 }
  }

  count
}

// The symbols that are packed have to be in order.
pub fn plain_windows(data: [u8], packed: [u8], size: Int, start: Int, end: Int) -> List<Window> {
  var base = u64(2), windows = List<Window>()
  while base < u64(packed.size) { base *= 2 }
  for at in start..=end - size {
    digits = data[at..at + size].filter_map(symbol => packed.find(symbol))
    if digits.size == size {
      var number = u64(0)
      for digit in digits { number = number * base + u64(digit) }
      windows.push(:number(at, number))
    } else if windows.last() is some(:skipped(first, _)) {
      windows[windows.size - 1] = :skipped(first, at + 1)
    } else {
      windows.push(:skipped(at, at + 1))
    }
  }

  windows
}

// The lowest packed symbol whose opposite isn't packed, and that opposite.
pub fn plain_missing_opposite(packed: [u8], opposite_of: [u8]) -> (u8, u8)? {
  symbol = try packed.filter(symbol => not packed.has(opposite_of[symbol])).min()
  (symbol, opposite_of[symbol])
}

// Skips what one strand does, and numbers each other reading from scratch. `opposite_of` has each
// byte's opposite.
pub fn plain_canonical_windows(
  data: [u8],
  packed: [u8],
  opposite_of: [u8],
  size: Int,
  start: Int,
  end: Int,
) -> List<CanonicalWindow> {
  plain_windows(data, packed, size, start, end).map(window => match window {
    :skipped(first, last) => CanonicalWindow.skipped(first, last)
    :number(at, own) => {
      backward = data[at..at + size].reversed().map(symbol => opposite_of[symbol])
      :number(_, other) =
        plain_windows(backward, packed, size, 0, size)[0] else panic("an opposite is missing")
      if other < own { :number(at, other, :other) } else { :number(at, own, :own) }
    }
  })
}
