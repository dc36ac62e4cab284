// Checks that the time to mark or unmark a long sequence grows with the number of stretches, and
// not with its square, or that times the sequence's size. It's a script because that only shows at
// a genome's size.
import random
import smallseq { Sequence, Stretch }

const size = 4_000_000_000
const spacing = 2000

// Stretches that start at even steps, and are cut off at the sequence's end.
fn spaced(length_of: fn(Int) -> Int) -> List<Stretch> {
  List.filled_by(size / spacing, i => Stretch {
    start: i * spacing,
    end: min(i * spacing + length_of(i), size),
  })
}

fn plain_union(stretches: [Stretch]) -> List<Stretch> {
  var union = List<Stretch>()
  for stretch in stretches.sorted_by(stretch => stretch.start) {
    if stretch.start == stretch.end { continue }
    if edit union.last() is some(last) and stretch.start <= last.end {
      last.end = max(last.end, stretch.end)
    } else {
      union.push(stretch)
    }
  }

  union
}

// The stretches between some that are in order.
fn plain_gaps(stretches: [Stretch]) -> List<Stretch> {
  List
    .filled_by(stretches.size + 1, i => Stretch {
      start: stretches.get(i - 1)?.end else 0,
      end: stretches.get(i)?.start else size,
    })
    .filter(gap => gap.start < gap.end)
}

type Trial { sequence: Sequence, limit: Duration, failures: Size = 0 }

// Repeats a piece up to a size, and sets the limit by how long it takes to mark some stretches.
fn Trial.new(piece: Str, length: Size, stretches: [Stretch]) -> Trial {
  packed = smallseq.pack(piece.repeat(1_000_000 / piece.size))
  var sequence = Sequence.new(packed.alphabet)
  while sequence.size() < length { sequence.append(packed) }
  began = Clock.monotonic()
  sequence.mark_all(stretches)

  // This leaves room for a busy machine. Work that grows with the square takes ten seconds or more.
  Trial { sequence, limit: (Clock.monotonic() - began) * 10 + 3s }
}

// Times a change to a sequence that has some marks, and checks the marks that it leaves.
fn Trial.check(
  edit self,
  what: Str,
  before: [Stretch],
  after: [Stretch],
  change: fn(edit Sequence) fails smallseq.OutOfRange,
) {
  @sequence.unmark(0, @sequence.size())
  @sequence.mark_all(before)
  began = Clock.monotonic()
  change(edit @sequence)
  taken = Clock.monotonic() - began
  if taken > @limit {
    Console.print("too slow, at {taken}: {what}")
    @failures += 1
  }

  if @sequence.marked_stretches() != after { panic("wrong: {what}") }
}

// Unmarks one class of a genome's repeats, and returns how many of the checks were too slow.
fn try_repeats() -> Size {
  repeats = List.filled_by(4_000_000, i => Stretch { start: 600 * i, end: 600 * i + 300 })
  var trial = Trial("ACGT", 2_400_000_000, repeats)

  class = repeats.filter(repeat => repeat.start / 600 % 4 == 0)
  rest = repeats.filter(repeat => repeat.start / 600 % 4 != 0)
  var shuffled = copy class, rng = random.new(1)
  rng.shuffle(edit shuffled)
  for (order, list) in [
    ("forward", class),
    ("backward", class.reversed()),
    ("shuffled", shuffled),
  ] {
    trial.check("unmarking every fourth, {order}", repeats, rest, (edit s) => s.unmark_all(list))
  }

  tails = List.filled_by(1_000_000, i => Stretch { start: 600 * (i + 1), end: 2_400_000_000 })
  trial.check("unmarking to the end", repeats, repeats[..1], (edit s) => s.unmark_all(tails))
  trial.failures
}

// Tries stretches of every shape, and returns how many of the checks were too slow.
fn try_shapes() -> Size {
  apart = spaced(_ => 300)
  var trial = Trial("01", size, apart), rng = random.new(1)

  all = [Stretch { start: 0, end: size }]
  shapes = [
    ("inside a long one", spaced(i => if i == 0 { size - 1 } else { 300 })),
    ("that are long, and each go a little further", spaced(_ => size / 2)),
    ("that each end a little sooner", spaced(i => max(size - 2 * i * spacing, 1))),
    ("that all reach the end", spaced(_ => size)),
    ("of any length", spaced(_ => 1 + rng.below(1 << rng.below(32)))),
    ("that are mostly empty", spaced(i => if i % 4 == 0 { 300 } else { 0 })),
    ("that overlap a mark's start", spaced(_ => 100)),
    ("inside each mark", apart.map(mark => Stretch { start: mark.start + 1, end: mark.end - 1 })),
    ("between the marks", plain_gaps(apart)),
  ]

  for (shape, stretches) in shapes {
    var shuffled = copy stretches
    rng.shuffle(edit shuffled)
    trial.check("stretches {shape}", [], plain_union(stretches), (edit s) => s.mark_all(shuffled))

    more = plain_union((copy apart) + stretches)
    trial.check("adding stretches {shape}", apart, more, (edit s) => s.mark_all(shuffled))

    fewer = plain_gaps(plain_union(plain_gaps(apart) + stretches))
    trial.check("unmarking stretches {shape}", apart, fewer, (edit s) => s.unmark_all(shuffled))
  }

  trial.check("stretches that are all marked already", all, all, (edit s) => s.mark_all(apart))

  // A loop of single calls would be slow for these, and README.md says to do this instead.
  last = [Stretch { start: size - 10, end: size - 5 }]
  trial.check(
    "stretches far before a mark",
    last,
    (copy apart) + last,
    (edit s) => s.mark_all(apart),
  )
  trial.check("marking places and clearing them", [], [], (edit s) => {
    s.mark_all(apart)
    s.unmark_all(apart)
  })

  trial.check("marking a slice of each place", last, last, (edit s) => {
    for stretch in apart {
      var place = s.slice(stretch.start, stretch.end)
      place.mark(0, place.size())
      if not place.is_marked(0) { panic("wrong: a slice's mark") }
    }
  })

  // A single call may take as long as it needs to move the marks after it, and to reach the last
  // one. These move none, and are next to the last or change nothing.
  trial.check("marking in order", [], apart, (edit s) => {
    for stretch in apart { s.mark(stretch.start, stretch.end) }
  })

  trial.check("unmarking from the last to the first", apart, [], (edit s) => {
    for stretch in reverse apart { s.unmark(stretch.start, stretch.end) }
  })

  trial.check("marking what's marked", all, all, (edit s) => {
    for stretch in apart { s.mark(stretch.start, stretch.end) }
  })

  trial.check("unmarking what isn't marked", [], [], (edit s) => {
    for stretch in apart { s.unmark(stretch.start, stretch.end) }
  })

  trial.failures
}

fn main() -> u8 { u8(try_shapes() + try_repeats() > 0) }
