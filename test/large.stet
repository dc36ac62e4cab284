// Runs a sequence of more than 2^32 symbols through the package, which is more than a human genome.
// It's made of one piece over and over, so each answer can be worked out from that piece's bytes.
import random
import smallseq { Alphabet, CanonicalWindow, Opposites, Sequence }
import ./support/helpers { check, strict_range }

const piece_size = 1_000_003
const copies = 4300

// The index of so many blocks takes several pieces.
fn check_saving(whole: Sequence, last_piece: Sequence) {
  saved = whole.save()
  var at = 0
  whole.save_in_pieces(piece => {
    check(piece.size <= 1 << 20 and saved[at..].starts_with(piece), "a saved piece")
    at += piece.size
  })

  check(at == saved.size and smallseq.load(saved) == whole, "saving and loading")
  size = whole.size()
  check(strict_range(saved, size - piece_size, size) == last_piece, "loading the last piece")
}

fn check_both_strands(whole: Sequence, last_piece: Sequence) {
  (last, dna) = (whole.size() - piece_size, Opposites.dna())
  expected = last_piece.canonical_windows(31, dna).list().map(window => match window {
    :number(at, number, reading) => CanonicalWindow.number(last + at, number, reading)
    :skipped(start, end) => :skipped(last + start, last + end)
  })

  check(whole.canonical_windows_in(31, dna, last, whole.size()).list() == expected, "both strands")
}

fn main() {
  var rng = random.new(1)
  var piece = List.filled_by(piece_size, _ => "ACGT"[rng.below(4)])
  piece[500..600].fill('N')
  var packed = smallseq.pack(piece)
  packed.mark(1000, 2000)
  check(packed.alphabet == Alphabet.dna(), "alphabet")

  var whole = Sequence.new(packed.alphabet)
  for _ in 0..copies { whole.append(packed) }
  size = whole.size()
  last = size - piece_size
  check(size == piece_size * copies and last > 1 << 32, "size")

  // Each copy has a run and a mark, and each of the two layers has 8 bytes for 65,536 symbols.
  check(whole.memory_size() < size / 4 + 28 * copies + size / 4096 + 16, "memory")
  check(whole.unpack_range(last, size) == piece and whole.slice(last, size) == packed, "last piece")
  check(whole.get(last + 500) == 'N' and whole.is_marked(last + 1000), "last runs")
  check(whole.count('A') == piece.count(symbol => symbol == 'A') * copies, "count")
  check(whole.mismatches(piece_size, size, whole, 0) == 0, "mismatches between copies")

  var changes = 0
  for i, symbol in piece { changes += Int(symbol != piece[(i + 1) % piece_size]) }
  check(whole.mismatches(0, last, whole, 1) == changes * (copies - 1), "mismatches of neighbors")

  var skipped = 0, numbers = 0
  for window in whole.windows_in(31, last - piece_size, size) {
    match window {
      :number(_, _) => numbers += 1
      :skipped(start, end) => skipped += end - start
    }
  }

  check(skipped == 2 * 130 and numbers + skipped == 2 * piece_size - 30, "windows")

  check_both_strands(whole, packed)
  check_saving(whole, packed)

  other_strand = whole.reversed().mapped(Opposites.dna())
  expected = packed.reversed().mapped(Opposites.dna())
  check(other_strand.slice(0, piece_size) == expected, "start of the other strand")
  check(other_strand.slice(last, size) == expected, "end of the other strand")
}
