// Times each operation, in nanoseconds for each symbol. The arguments are how many millions of
// symbols to use, and the common symbols to draw from.
import random
import smallseq { Alphabet, Opposites, Sequence }
import extra/timing

// Random symbols, with a short run of exceptions about every 100,000.
fn sample(size: Size, common: [u8]) -> List<u8> {
  var rng = random.new(1)
  var data = List.filled_by(size, _ => common[rng.below(common.size)])
  for _ in 0..size / 100_000 {
    start = rng.below(size - 100)
    data[start..start + rng.below(100)].fill('?')
  }

  data
}

fn window_checksum(sequence: Sequence, size: Int) -> Int {
  var sum = u64(0)
  for window in sequence.windows(size) {
    if window is :number(_, number) { sum = sum +% number }
  }

  Int(sum >> 1)
}

fn canonical_checksum(sequence: Sequence, size: Int, opposites: Opposites) -> Int {
  var sum = u64(0)
  for window in sequence.canonical_windows(size, opposites) {
    if window is :number(_, number, reading) { sum = sum +% number +% u64(reading is :other) }
  }

  Int(sum >> 1)
}

simd fn plain_mismatches(a: [u8], b: [u8]) -> Int {
  require a.size == b.size

  var count = 0
  for i, symbol in a { count += Int(symbol != b[i]) }
  count
}

fn short_mismatches(sequence: Sequence, shift: Size) -> Int {
  var count = 0
  for at in 0..sequence.size() - 200 by 100 {
    count += sequence.mismatches(at, at + 100, sequence, at + shift)
  }

  count
}

fn compare(size: Size, common: [u8]) {
  data = sample(size, common)
  sequence = smallseq.pack(data)
  other = sequence.repacked(Alphabet.of(concat([common, "?"])))
  opposites = Opposites.dna()
  no_pairs = Opposites.of([])  // Windows on both strands accept this with any alphabet.
  window_size = sequence.alphabet.max_window_size()
  Console.print(
    "{size} symbols at {sequence.alphabet.width} bits, in {sequence.memory_size()} bytes"
  )

  // Each case depends on this small offset, so that its work can't be done just once.
  offsets = timing.inputs<Size>([7])
  report = timing.run(timing.Options { rounds: 3 }, (edit bench) => {
    bench.time("choose_alphabet", offsets, n => smallseq.choose_alphabet(data[n..]))
    bench.time(
      "the same, marking lowercase",
      offsets,
      n => smallseq.choose_alphabet_marking_lowercase(data[n..]),
    )
    bench.time("pack_with", offsets, n => smallseq.pack_with(data[n..], sequence.alphabet))
    bench.time("unpack_range", offsets, n => sequence.unpack_range(n, size))
    bench.time("slice", offsets, n => sequence.slice(n, size))
    bench.time("slice, reversed", offsets, n => sequence.slice(n, size).reversed())
    bench.time("slice, mapped", offsets, n => sequence.slice(n, size).mapped(opposites))
    bench.time("count_in", offsets, n => sequence.count_in(common[0], n, size))
    bench.time("counts_in", offsets, n => sequence.counts_in(n, size).values())
    bench.time("mismatches", offsets, n => sequence.mismatches(n, size, sequence, 0))
    bench.time("mismatches, other alphabet", offsets, n => sequence.mismatches(n, size, other, 0))
    bench.time("mismatches, 100 at a time", offsets, n => short_mismatches(sequence, n))
    bench.time(
      "mismatches, plain bytes",
      offsets,
      n => plain_mismatches(data[n..], data[..size - n]),
    )
    bench.time("windows", offsets, n => window_checksum(sequence, window_size - n))
    bench.time(
      "canonical_windows",
      offsets,
      n => canonical_checksum(sequence, window_size - n, no_pairs),
    )
  })

  for case in report.cases {
    Console.print("{case.name.pad_end(28)} {(case.median() / F64(size)).to_fixed(3)} ns")
  }
}

fn main() -> u8 {
  if Env.args() is [millions, common]
      and millions.to_int() is some(count)
      and 1 <= count <= 1_000_000
      and common.bytes.size > 0 {
    compare(count * 1_000_000, common.bytes)
    return 0
  }

  Log.line("usage: bench MILLIONS SYMBOLS, as in: bench 100 ACGT")
  2
}
