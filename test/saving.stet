// Saves and loads sequences that are shared among the cores, which tests don't do, and then a
// billion bases. test/on_one_core.sh runs it again on one core.
import codec
import random
import sha256
import smallseq { Alphabet, Run, Sequence, Stretch, load, load_range }
import ./support/helpers { check, strict_range }

const billion = 1_000_000_000

// This was worked out from LAYOUT.md by a program in another language.
const genome_hash = "af59bc885ce2132948bc8e050459e6129924fc81424214fade93ae878685b0e5"

fn is_refused(saved: [u8]) -> Bool {
  _ = load(saved) catch problem { return problem is :damaged }
  false
}

// Each alphabet leaves a code unused, so that every word has to be checked.
fn check_width(width: Int) {
  var rng = random.new(width)
  symbols = List.filled_by((1 << width) - 1, i => u8(i))
  lanes = 64 / width
  var data = List.filled_by((1 << 18) * lanes + 5001, _ => symbols[rng.below(symbols.size)])
  for longest in [1_500_000, 40_000, 600, 2].flat_map(
    n => List.filled(1 + 100_000 / (n + 100), n)
  ) {
    start = rng.below(data.size - longest)
    data[start..start + 1 + rng.below(longest)].fill(255)
  }

  var whole = smallseq.pack_with(data, Alphabet.of(symbols))
  whole.mark_all(List.filled_by(2000, i => {
    start = rng.below(data.size - 100_000)
    Stretch { start, end: start + rng.below(if i < 10 { 100_000 } else { 300 }) }
  }))

  // Work is first shared above 2^21 symbols, and a job takes 2^18 words.
  for size in [(1 << 21) + 1, (1 << 18) * lanes - 1, (1 << 18) * lanes, data.size] {
    part = whole.slice(0, size)
    saved = part.save()
    check(load(saved) == part and strict_range(saved, 0, size) == part, "loading at {width} bits")
    check(strict_range(saved, 7, size - 3) == part.slice(7, size - 3), "a range at {width} bits")
  }

  var saved = whole.save()
  for at in [saved.size / 2, saved.size - 1] {
    saved[at] ^= 1
    check(is_refused(saved), "damage at {width} bits")
    saved[at] ^= 1
  }
}

// A million bases, of which the first thousand are N, over and over.
fn genome() -> Sequence {
  piece = List.filled_by(1_000_000, i => if i < 1000 { 'N' } else { "ACGT"[i * i / 1009 % 4] })
  packed = smallseq.pack_with(piece, Alphabet.dna())
  var whole = Sequence.new(Alphabet.dna())
  for _ in 0..1000 { whole.append(packed) }
  whole.mark_all(List.filled_by(1_666_667, i => Stretch { start: 600 * i, end: 600 * i + 300 }))
  whole
}

fn check_gene(saved: [u8], marks: [Stretch]) {
  var fetches = 0, fetched = 0
  gene = load_range(999_000_500, 999_001_500, (offset, count) => {
    (fetches, fetched) = (fetches + 1, fetched + count)
    saved[offset..offset + count]
  })

  check(fetches == 4 and fetched < 10_000, "what's fetched for a gene")
  check(gene.exception_runs() == [Run { start: 0, end: 500, symbol: 'N' }], "a gene's runs")
  check(gene.marked_stretches() == marks, "a gene's marks")
}

// The two take turns, and the best time of each counts, since other scripts run beside this one.
fn check_speed(saved: [u8], text: [u8]) {
  var loading = 1h, packing = 1h
  for _ in 0..7 {
    began = Clock.monotonic()
    loaded = load(saved)
    halfway = Clock.monotonic()
    var packed = Sequence.new(Alphabet.dna())
    packed.extend_marking_lowercase(text)
    (loading, packing) = (min(loading, halfway - began), min(packing, Clock.monotonic() - halfway))
    check(loaded == packed, "loading gives what packing does")
  }

  Console.print("{saved.size} bytes load in {loading}, and their text packs in {packing}")
  check(loading < packing, "the time to load")
}

fn check_billion() {
  var whole = genome()
  saved = whole.save()
  check(saved.size <= 260_000_000 and saved.size <= whole.memory_size() * 101 / 100, "the length")

  check(codec.hex(sha256.Sha256.new().digest_with(saved)) == genome_hash, "the bytes")

  var at = 0
  whole.save_in_pieces(piece => {
    check(piece.size <= 1 << 20 and saved[at..].starts_with(piece), "a piece")
    at += piece.size
  })

  check(at == saved.size and load(saved) == whole, "saving and loading")
  check(
    whole == load_range(0, billion, (offset, count) => {
      check(count <= 1 << 20, "a fetch")
      saved[offset..offset + count]
    }),
    "a range of the whole",
  )

  check_gene(saved, [Stretch { start: 100, end: 400 }, Stretch { start: 700, end: 1000 }])
  check_speed(saved, whole.unpack_lowercasing_marks())

  whole.mark(0, billion)
  check_gene(whole.save(), [Stretch { start: 0, end: 1000 }])
}

fn main() {
  for width in 1..=8 { check_width(width) }
  check_billion()
}
