// Sequences that are long enough to have several zones in their directories.
import random
import smallseq { Alphabet, Sequence, Stretch, join, pack_with }
import ./model { plain_exceptions, plain_stretches, with_case }

const zone = 65_536
const size = 4 * zone

// Most of these are at or beside the start of a zone.
fn sample_position(edit rng: random.Rng) -> Size {
  if rng.chance(0.2) { return rng.below(size + 1) }
  (rng.below(5) * zone + rng.below(5) - 2).clamp(0, size)
}

fn sample_stretch(edit rng: random.Rng) -> (Size, Size) {
  start = sample_position(edit rng)
  end = if rng.chance(0.5) { min(start + rng.below(4), size) } else { sample_position(edit rng) }
  (min(start, end), max(start, end))
}

fn marked_plainly(data: [u8], flags: [Bool]) -> Sequence {
  with_case(List.filled_by(data.size, i => if flags[i] { data[i].lower_ascii() } else { data[i] }))
}

test "marks are found however unevenly they're spread in a zone" {
  (first, step) = (each(0, 30_000, 65_300), each(2, 7, 300))
  var sequence = pack_with(List.filled(zone + 40_000, u8('C')), Alphabet.dna())
  for i in 0..100 { sequence.mark(first + i * step, first + i * step + 1) }
  for at in 0..sequence.size() {
    expect sequence.is_marked(at) == (first <= at < first + 100 * step and (at - first) % step == 0)
  }
}

test "marks and exceptions are found on both sides of each zone's start" {
  var rng = random.new(each(0..12))
  var data = List.filled(size, u8('C')), flags = List.filled(size, false)
  for _ in 0..4 {
    (start, end) = sample_stretch(edit rng)
    data[start..end].fill("NRA"[rng.below(3)])
  }

  var sequence = pack_with(data, Alphabet.dna())
  for _ in 0..8 {
    (start, end) = sample_stretch(edit rng)
    is_marked = rng.chance(0.6)
    if is_marked { sequence.mark(start, end) } else { sequence.unmark(start, end) }
    flags[start..end].fill(is_marked)
  }

  expect sequence.marked_stretches() == plain_stretches(flags)
  expect sequence.exception_runs() == plain_exceptions(data, "ACGT")
  for _ in 0..200 {
    at = sample_position(edit rng)
    expect sequence.get(at) == data.get(at) and sequence.is_marked(at) == (flags.get(at) == true)
  }

  // Equality compares the directories too.
  expect sequence == marked_plainly(data, flags)
  expect sequence.reversed() == marked_plainly(data.reversed(), flags.reversed())
  (start, end) = sample_stretch(edit rng)
  middle = sequence.slice(start, end)
  expect middle == marked_plainly(data[start..end], flags[start..end])
  expect join([sequence.slice(0, start), middle, sequence.slice(end, size)]) == sequence
}

test "unmark_all does what unmarking one by one would, on both sides of each zone's start" {
  var rng = random.new(each(0..4))
  blank = pack_with(List.filled(size, u8('C')), Alphabet.dna())
  for _ in 0..50 {
    var at_once = copy blank, stretches = List<Stretch>()
    for _ in 0..6 {
      (start, end) = sample_stretch(edit rng)
      at_once.mark(start, end)
    }

    var one_by_one = copy at_once
    for _ in 0..rng.below(5) {
      (start, end) = sample_stretch(edit rng)
      one_by_one.unmark(start, end)
      stretches.push(Stretch { start, end })
    }

    at_once.unmark_all(stretches)
    expect at_once == one_by_one
  }
}
