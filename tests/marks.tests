import random
import smallseq { Alphabet, OutOfRange, Sequence, Stretch, pack }
import ./model { expect_marks, expect_symbols }

const data = "ACGTNNACGTAC"

type Position = Int where 0 <= it <= 12
type Step = mark(Position, Position) | unmark(Position, Position) | all(List<(Position, Position)>)

test "marks agree with a flag for each position" (steps: List<Step>) {
  var sequence = pack(data), flags = List.filled(data.size, false)
  for step in steps {
    match step {
      :mark(a, b) => {
        sequence.mark(min(a, b), max(a, b))
        flags[min(a, b)..max(a, b)].fill(true)
      }
      :unmark(a, b) => {
        sequence.unmark(min(a, b), max(a, b))
        flags[min(a, b)..max(a, b)].fill(false)
      }
      :all(pairs) => {
        sequence.mark_all(pairs.map(((a, b)) => Stretch { start: min(a, b), end: max(a, b) }))
        for (a, b) in pairs { flags[min(a, b)..max(a, b)].fill(true) }
      }
    }

    expect_marks(sequence, flags)
  }

  expect_symbols(sequence, data)
}

test "a refused range changes no mark" {
  var sequence = pack(data)
  sequence.mark(2, 4)
  expect sequence.mark(5, 13) fails OutOfRange { .. }
  expect sequence.unmark(-1, 3) fails OutOfRange { .. }
  expect sequence.mark_all([
    Stretch { start: 0, end: 1 },
    Stretch { start: 7, end: 6 },
  ]) fails OutOfRange { start: 7, end: 6, size: 12 }

  expect sequence.marked_stretches() == [Stretch { start: 2, end: 4 }]
}

test "lowercase text reads back from its marks" (first: List<u8>, second: Text) {
  var sequence = Sequence.new(Alphabet.dna())
  sequence.extend_marking_lowercase(first)
  sequence.extend_marking_lowercase(second)
  text = concat([first, second])
  expect sequence.unpack_lowercasing_marks() == text
  expect_symbols(sequence, text.map(c => if c is 'a'..='z' { c - 32 } else { c }))
  expect_marks(sequence, text.map(c => c is 'a'..='z'))
}

test "lowercase is marked at every width, in pieces of any size" (seed: u32) {
  var rng = random.new(seed)
  alphabet = Alphabet.of(List.filled_by(1 << (1 + rng.below(8)), i => u8.wrap('A' + i)))
  var sequence = Sequence.new(alphabet), symbols = List<u8>(), flags = List<Bool>()
  for _ in 0..4 {
    var piece = List<u8>()
    for _ in 0..rng.below(8) {
      piece.grow_by(1 + rng.below(20), "ABZabz`\{@["[rng.below(10)])
    }

    is_marking = rng.chance(0.7)
    if is_marking { sequence.extend_marking_lowercase(piece) } else { sequence.extend(piece) }
    symbols.extend(piece.map(c => if is_marking and c is 'a'..='z' { c - 32 } else { c }))
    flags.extend(piece.map(c => is_marking and c is 'a'..='z'))
  }

  expect_symbols(sequence, symbols)
  expect_marks(sequence, flags)
  expect sequence.unpack_lowercasing_marks()
    == List.filled_by(symbols.size, i => symbols[i] + 32 * u8(flags[i]))
}

test "a lowercase stretch that spans blocks is one mark" {
  var sequence = Sequence.new(Alphabet.dna())
  sequence.extend_marking_lowercase("AC" + "acgt".repeat(10_000) + "nN")
  expect sequence.marked_stretches() == [Stretch { start: 2, end: 40_003 }]
  expect sequence.exception_runs().size == 1
}
