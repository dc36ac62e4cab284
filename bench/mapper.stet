// Times a read mapper's work, with a smaller share of signals and move lists. At 100 percent,
// that's a genome of a billion bases, 10 million reads, and three other sequences of 200 million
// symbols.
//
// The answers go to standard output, so that two builds can be compared, and the times to standard
// error. Making the inputs isn't timed.
import random
import smallseq { Alphabet, Opposites, Sequence }

const line_size = 60
const bin_size = 1000
const read_size = 150
const probe_size = 20
const window_size = 31

// Reads are made this many at a time, as if they came from a file.
const batch_size = 100_000

// How long each kind of work has taken.
type Timer { spent: Map<Text, Duration> = Map() }

fn Timer.time<T: Owned, E>(edit self, name: Str, work: fn() -> T fails E) -> T fails E {
  start = Clock.monotonic()
  answer = work()
  @spent.get_or_insert(name, 0s) += Clock.monotonic() - start
  answer
}

fn random_symbols(edit rng: random.Rng, size: Size, symbols: [u8]) -> List<u8> {
  var data = rng.bytes(size)
  for edit byte in data { byte = symbols[(Int(byte) * symbols.size) >> 8] }
  data
}

fn genome_text(edit rng: random.Rng, size: Size) -> List<u8> {
  var text = random_symbols(edit rng, size, "ACGT"), at = 0
  while at < size {
    start = min(at + 1 + rng.below(600), size)
    at = min(start + 1 + rng.below(600), size)
    for edit base in text[start..at] { base = base.lower_ascii() }
  }

  for _ in 0..size / 5_000_000 {
    start = rng.below(size - 100_000)
    text[start..start + 1 + rng.below(100_000)].fill('N')
  }

  for _ in 0..size / 1_000_000 { text[rng.below(size)] = "RYKMN"[rng.below(5)] }
  text
}

// Reads end to end, beside the place in the genome that each came from.
data Batch { bases: List<u8>, places: List<Int> }

fn read_batch(edit rng: random.Rng, text: [u8]) -> Batch {
  places = List.filled_by(batch_size, _ => rng.below(text.size - read_size))
  var bases = List<u8>()
  for place in places { bases.extend(text[place..place + read_size]) }
  for edit base in bases { base = base.upper_ascii() }
  for start in 0..bases.size by read_size {
    if rng.below(2) == 0 { bases[start + rng.below(read_size)] = "ACGT"[rng.below(4)] }
    if rng.below(25) == 0 { bases[start + rng.below(read_size)] = 'N' }
  }

  Batch { bases, places }
}

fn window_checksum(sequence: Sequence, size: Int) -> u64 {
  var sum = u64(0)
  for window in sequence.windows(size) {
    match window {
      :number(at, number) => sum = sum +% (number ^ u64(at))
      :skipped(start, end) => sum = sum +% u64(end - start)
    }
  }

  sum
}

fn byte_checksum(data: [u8]) -> u64 {
  var sum = u64(0)
  for at, byte in data { sum = sum +% u64(at) *% u64(byte) }
  sum
}

fn pack_lines(text: [u8]) -> Sequence {
  var genome = Sequence.new(Alphabet.dna())
  for line in text.chunks(line_size) { genome.extend_marking_lowercase(line) }
  genome
}

fn bin_checksum(genome: Sequence) -> Int {
  var sum = 0
  for start in 0..genome.size() by bin_size {
    for symbol, count in genome.counts_in(start, min(start + bin_size, genome.size())) {
      sum += Int(symbol) * count
    }
  }

  sum
}

fn near_matches(genome: Sequence, probe: Sequence, places: Size) -> Int {
  var count = 0
  for at in 0..places {
    count += Int(probe.mismatches(0, probe.size(), genome, at) <= 6)
  }

  count
}

fn map_reads(genome: Sequence, batch: Batch, opposites: Opposites) -> u64 {
  var sum = u64(0)
  for i, place in batch.places {
    forward = smallseq.pack_with(batch.bases.chunk(i, read_size), genome.alphabet)
    sum = sum +% window_checksum(forward, window_size)
    backward = forward.reversed().mapped(opposites)
    sum = sum +% u64(forward.mismatches(0, read_size, genome, place))
    sum = sum +% u64(backward.mismatches(0, read_size, genome, place))
    found = genome.slice(place, place + read_size)
    sum = sum +% u64(Int(found.is_marked(75)) + Int(found.get(75) else 0))
  }

  sum
}

// Returns the sequence without its first 13 symbols, and with one in a million changed.
fn changed_copy(edit rng: random.Rng, text: [u8]) -> Sequence {
  var changed = Sequence.new(Alphabet.dna())
  for chunk in text[13..].chunks(1_000_000) {
    var piece = copy chunk
    piece[rng.below(piece.size)] = 'A'
    changed.extend_marking_lowercase(piece)
  }

  changed
}

fn turn_over(edit timer: Timer, genome: Sequence, opposites: Opposites) {
  other_strand = timer.time("genome: reverse, map", () => genome.reversed().mapped(opposites))
  Console.print("other strand {other_strand.count('A')} {other_strand.is_marked(1000)}")
}

fn compare_with_copy(edit timer: Timer, genome: Sequence, changed: Sequence) {
  changes = timer.time("genome: compare", () => genome.mismatches(13, genome.size(), changed, 0))
  Console.print("changes {changes}")
}

fn run_genome(edit timer: Timer, percent: Size) {
  var rng = random.new(1)
  text = genome_text(edit rng, percent * 10_000_000)
  opposites = Opposites.dna()
  genome = timer.time("genome: pack", () => pack_lines(text))
  Log.line("the genome takes {genome.memory_size()} bytes")
  Console.print("bins {timer.time("genome: count", () => bin_checksum(genome))}")
  windows = timer.time("genome: windows", () => window_checksum(genome, window_size))
  Console.print("windows {windows}")

  turn_over(edit timer, genome, opposites)
  compare_with_copy(edit timer, genome, changed_copy(edit rng, text))

  probe = smallseq.pack_with("GATTACAGGCTTAACGTCCA"[..probe_size], genome.alphabet)
  found = timer.time("genome: probe", () => near_matches(genome, probe, percent * 500_000))
  Console.print("near matches {found}")

  var sum = u64(0)
  for _ in 0..percent {
    batch = read_batch(edit rng, text)
    sum = sum +% timer.time("reads", () => map_reads(genome, batch, opposites))
  }

  Console.print("reads {sum}")
  unpacked = timer.time("genome: unpack", () => genome.unpack_lowercasing_marks())
  Console.print("reads back {unpacked == text}")
}

fn cut(edit rng: random.Rng, sequence: Sequence) -> List<Sequence> {
  var pieces = List<Sequence>(), at = 0
  while at < sequence.size() {
    end = min(at + 4500 + rng.below(1000), sequence.size())
    pieces.push(sequence.slice(at, end))
    at = end
  }

  pieces
}

fn run_other(edit timer: Timer, name: Str, size: Size, symbols: [u8], opposites: Opposites) {
  var rng = random.new(2)
  var data = random_symbols(edit rng, size, symbols)
  for _ in 0..size / 10_000 { data[rng.below(size)] = "?!#*"[rng.below(4)] }

  packed = timer.time("{name}: pack", () => smallseq.pack(data))
  var pieces = timer.time("{name}: cut", () => cut(edit rng, packed))
  rng.shuffle(edit pieces)
  joined = timer.time("{name}: join", () => smallseq.join(pieces))
  undone = timer.time("{name}: reverse, map", () => joined.reversed().mapped(opposites))
  counts = timer.time("{name}: count", () => undone.counts_in(0, size))
  changes = timer.time("{name}: compare", () => packed.mismatches(7, size, joined, 2))
  windows = timer.time("{name}: windows", () => window_checksum(undone, 12))
  unpacked = timer.time("{name}: unpack", () => undone.unpack())
  Console.print("{name} {packed.alphabet.symbols.utf8_lossy()} {counts} {changes} {windows}")
  Console.print("{name} {byte_checksum(unpacked)}")
}

// Pairs each level of a signal with its negative.
fn negation(levels: [u8]) -> Opposites {
  Opposites.of(List.filled_by(levels.size, i => (levels[i], levels[levels.size - 1 - i])))
}

fn run(percent: Size) {
  var timer = Timer {}
  run_genome(edit timer, percent)

  size = percent * 2_000_000
  for count in [7, 20] {
    levels = List.filled_by(count, i => u8('a' + i))
    run_other(edit timer, "{count} levels", size, levels, negation(levels))
  }

  run_other(edit timer, "moves", size, "UDLR", Opposites.of([('U', 'D'), ('L', 'R')]))

  var total = 0s
  for name, spent in timer.spent {
    Log.line("{spent.ms()} ms for {name}")
    total += spent
  }

  Log.line("{total.ms()} ms in all")
}

fn main() -> u8 {
  if Env.args() is [word] and word.to_int() is some(percent) and 1 <= percent <= 1000 {
    run(percent)
    return 0
  }

  Log.line("usage: mapper PERCENT, as in: mapper 100")
  2
}
