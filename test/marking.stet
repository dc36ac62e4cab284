// Checks that the time to mark a long sequence grows with the number of stretches, and not with
// that times the sequence's size. It's a script because the difference only shows at a genome's
// size.
import smallseq { Alphabet, Sequence, Stretch }

const size = 4_000_000_000
const spacing = 2000

fn main() {
  piece = smallseq.pack_with("01".repeat(500_000), Alphabet.of("01"))
  var sequence = Sequence.new(piece.alphabet)
  while sequence.size() < size { sequence.append(piece) }

  apart =
    List.filled_by(size / spacing, i => Stretch { start: i * spacing, end: i * spacing + 300 })
  var began = Clock.monotonic()
  sequence.mark_all(apart)

  // This leaves room for a busy machine. Work that grows with the square takes ten seconds or more.
  limit = (Clock.monotonic() - began) * 10 + 2s

  around = Stretch { start: 0, end: size - 1 }
  sequence.unmark(0, size)
  began = Clock.monotonic()
  sequence.mark_all(apart + [around])
  if Clock.monotonic() - began > limit { panic("too slow: stretches inside a long one") }
  if sequence.marked_stretches() != [around] { panic("wrong: stretches inside a long one") }
}
