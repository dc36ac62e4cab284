// Checks that the time to mark a long sequence grows with the number of stretches, and not with
// that times the sequence's size. It's a script because that only shows at a genome's size.
import random
import smallseq { Alphabet, Sequence, Stretch }

const size = 4_000_000_000
const spacing = 2000

// Stretches that start at even steps, and are cut off at the sequence's end.
fn spaced(length_of: fn(Int) -> Int) -> List<Stretch> {
  List.filled_by(size / spacing, i => Stretch {
    start: i * spacing,
    end: min(i * spacing + length_of(i), size),
  })
}

fn plain_union(stretches: [Stretch]) -> List<Stretch> {
  var union = List<Stretch>()
  for stretch in stretches.sorted_by(stretch => stretch.start) {
    if edit union.last() is some(last) and stretch.start <= last.end {
      last.end = max(last.end, stretch.end)
    } else {
      union.push(stretch)
    }
  }

  union
}

type Trial { sequence: Sequence, limit: Duration, failures: Size = 0 }

// Times a change to a sequence that has some marks, and checks the marks that it leaves.
fn Trial.check(
  edit self,
  what: Str,
  before: [Stretch],
  after: [Stretch],
  change: fn(edit Sequence) fails smallseq.OutOfRange,
) {
  @sequence.unmark(0, size)
  @sequence.mark_all(before)
  began = Clock.monotonic()
  change(edit @sequence)
  taken = Clock.monotonic() - began
  if taken > @limit {
    Console.print("too slow, at {taken}: {what}")
    @failures += 1
  }

  if @sequence.marked_stretches() != after { panic("wrong: {what}") }
}

fn main() -> u8 {
  piece = smallseq.pack_with("01".repeat(500_000), Alphabet.of("01"))
  var sequence = Sequence.new(piece.alphabet), rng = random.new(1)
  while sequence.size() < size { sequence.append(piece) }

  apart = spaced(_ => 300)
  began = Clock.monotonic()
  sequence.mark_all(apart)

  // This leaves room for a busy machine. Work that grows with the square takes ten seconds or more.
  var trial = Trial { sequence, limit: (Clock.monotonic() - began) * 10 + 3s }

  all = [Stretch { start: 0, end: size }]
  shapes = [
    ("inside a long one", spaced(i => if i == 0 { size - 1 } else { 300 })),
    ("that are long, and each go a little further", spaced(_ => size / 2)),
    ("that each end a little sooner", spaced(i => max(size - 2 * i * spacing, 1))),
    ("that all reach the end", spaced(_ => size)),
    ("of any length", spaced(_ => 1 + rng.below(1 << rng.below(32)))),
  ]

  for (shape, stretches) in shapes {
    var shuffled = copy stretches
    rng.shuffle(edit shuffled)
    trial.check("stretches {shape}", [], plain_union(stretches), (edit s) => s.mark_all(shuffled))
  }

  trial.check("stretches that are all marked already", all, all, (edit s) => s.mark_all(apart))

  // A single call may take as long as it needs to move the marks after it. These move none.
  trial.check("marking in order", [], apart, (edit s) => {
    for stretch in apart { s.mark(stretch.start, stretch.end) }
  })

  trial.check("unmarking from the last to the first", apart, [], (edit s) => {
    for stretch in reverse apart { s.unmark(stretch.start, stretch.end) }
  })

  trial.check("marking what's marked", all, all, (edit s) => {
    for stretch in apart { s.mark(stretch.start, stretch.end) }
  })

  trial.check("unmarking what isn't marked", [], [], (edit s) => {
    for stretch in apart { s.unmark(stretch.start, stretch.end) }
  })

  u8(trial.failures > 0)
}
