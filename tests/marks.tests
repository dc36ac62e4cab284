import random
import smallseq { Alphabet, OutOfRange, Run, Sequence, Stretch, pack }
import ./model { expect_marks, expect_symbols, sample_pair, sample_range, with_case }

const data = "ACGTNNACGTAC"

type Position = Int where 0 <= it <= 12

type Step =
  | mark(Position, Position)
  | unmark(Position, Position)
  | mark_all(List<(Position, Position)>)
  | unmark_all(List<(Position, Position)>)

fn stretches_of(pairs: [(Int, Int)]) -> List<Stretch> {
  pairs.map(((start, end)) => Stretch { start, end })
}

test "marks agree with a flag for each position" (steps: List<Step>) {
  var sequence = pack(data), flags = List.filled(data.size, false)
  for step in steps {
    match step {
      :mark(a, b) => {
        sequence.mark(min(a, b), max(a, b))
        flags[min(a, b)..max(a, b)].fill(true)
      }
      :unmark(a, b) => {
        sequence.unmark(min(a, b), max(a, b))
        flags[min(a, b)..max(a, b)].fill(false)
      }
      :mark_all(pairs) => {
        sequence.mark_all(pairs.map(((a, b)) => Stretch { start: min(a, b), end: max(a, b) }))
        for (a, b) in pairs { flags[min(a, b)..max(a, b)].fill(true) }
      }
      :unmark_all(pairs) => {
        sequence.unmark_all(pairs.map(((a, b)) => Stretch { start: min(a, b), end: max(a, b) }))
        for (a, b) in pairs { flags[min(a, b)..max(a, b)].fill(false) }
      }
    }

    expect_marks(sequence, flags)
  }

  expect_symbols(sequence, data)
}

test "a refused range changes no mark" {
  var sequence = pack(data)
  sequence.mark(2, 4)
  expect sequence.mark(5, 13) fails OutOfRange { .. }
  expect sequence.unmark(-1, 3) fails OutOfRange { .. }
  expect sequence.mark_all([
    Stretch { start: 0, end: 1 },
    Stretch { start: 7, end: 6 },
  ]) fails OutOfRange { start: 7, end: 6, size: 12 }

  expect sequence.marked_stretches() == [Stretch { start: 2, end: 4 }]
}

test "unmark_all takes stretches that overlap, are empty or cover what isn't marked" {
  var sequence = pack("ACGT".repeat(5))
  sequence.mark_all(stretches_of([(2, 8), (10, 18)]))
  sequence.unmark_all(stretches_of([(14, 16), (0, 3), (5, 5), (7, 12), (11, 13)]))
  expect sequence.marked_stretches() == stretches_of([(3, 7), (13, 14), (16, 18)])
  expect_symbols(sequence, "ACGT".repeat(5))
}

test "unmark_all refuses the first bad stretch in its list, and unmarks nothing" {
  marked = stretches_of([(2, 8), (10, 18)])
  var sequence = pack("ACGT".repeat(5))
  sequence.mark_all(marked)
  (outside, backward) = (stretches_of([(2, 8), (19, 21), (6, 4)]), stretches_of([(2, 8), (6, 4)]))
  expect sequence.unmark_all(outside) fails OutOfRange { start: 19, end: 21, size: 20 }
  expect sequence.marked_stretches() == marked
  expect sequence.unmark_all(backward) fails OutOfRange { start: 6, end: 4, size: 20 }
  expect sequence.marked_stretches() == marked
}

test "unmark_all of no stretches changes nothing" {
  var sequence = with_case(each("", "ACgtacgtACgtacgtacGT"))
  before = sequence
  sequence.unmark_all([])
  expect sequence == before
}

test "unmark_all leaves exceptions alone, and the marks that loading the text would" {
  var sequence = with_case("acgNNnnTTa")
  sequence.unmark_all(stretches_of([(6, 10), (1, 2)]))
  expect sequence.unpack_lowercasing_marks() == "aCgNNnNTTA"
  expect sequence == with_case("aCgNNnNTTA")
  expect sequence.exception_runs() == [Run { start: 3, end: 7, symbol: 'N' }]
}

test "unmark_all does what unmarking one by one would, or else nothing" (seed: u32) {
  var rng = random.new(seed)
  before = sample_pair(edit rng, 1 + rng.below(8)).sequence
  var stretches = List<Stretch>()
  for _ in 0..rng.below(6) {
    (start, end) = sample_range(edit rng, before.size())
    slip = if rng.chance(0.1) { 1 + rng.below(before.size() + 1) } else { 0 }
    stretches.push(Stretch {
      start: start + slip * (rng.below(3) - 1),
      end: end + slip * rng.below(2),
    })
  }

  var at_once = copy before, one_by_one = copy before
  for stretch in stretches {
    one_by_one.unmark(stretch.start, stretch.end) catch refusal {
      at_once.unmark_all(stretches) catch same {
        expect same == refusal and at_once == before
        return
      }

      panic("{refusal}, but unmark_all took it")
    }
  }

  at_once.unmark_all(stretches)
  expect at_once == one_by_one
}

test "lowercase text reads back from its marks" (first: List<u8>, second: Text) {
  var sequence = with_case(first)
  sequence.extend_marking_lowercase(second)
  text = concat([first, second])
  expect sequence.unpack_lowercasing_marks() == text
  expect_symbols(sequence, text.map(c => if c is 'a'..='z' { c - 32 } else { c }))
  expect_marks(sequence, text.map(c => c is 'a'..='z'))
}

test "lowercase is marked at every width, in pieces of any size" (seed: u32) {
  var rng = random.new(seed)
  alphabet = Alphabet.of(List.filled_by(1 << (1 + rng.below(8)), i => u8.wrap('A' + i)))
  var sequence = Sequence.new(alphabet), symbols = List<u8>(), flags = List<Bool>()
  for _ in 0..4 {
    var piece = List<u8>()
    for _ in 0..rng.below(8) {
      piece.grow_by(1 + rng.below(20), "ABZabz`\{@["[rng.below(10)])
    }

    is_marking = rng.chance(0.7)
    if is_marking { sequence.extend_marking_lowercase(piece) } else { sequence.extend(piece) }
    symbols.extend(piece.map(c => if is_marking and c is 'a'..='z' { c - 32 } else { c }))
    flags.extend(piece.map(c => is_marking and c is 'a'..='z'))
  }

  expect_symbols(sequence, symbols)
  expect_marks(sequence, flags)
  expect sequence.unpack_lowercasing_marks()
    == List.filled_by(symbols.size, i => symbols[i] + 32 * u8(flags[i]))
}

test "a lowercase stretch that spans buffers is one mark" {
  sequence = with_case("AC" + "acgt".repeat(10_000) + "nN")
  expect sequence.marked_stretches() == [Stretch { start: 2, end: 40_003 }]
  expect sequence.exception_runs().size == 1
}
