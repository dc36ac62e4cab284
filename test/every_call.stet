// Makes every call that an importer can, in a program that has to be proved to end.
// test/terminating.sh copies it to a project of its own, and proves and runs it there.
must terminate

import smallseq { Alphabet, Opposites, Sequence, Stretch }
import ./support/helpers { check }

const data = "ACNNGTNNNA"

fn pack_and_read(genome: Sequence) {
  var pieces = Sequence.new(smallseq.choose_alphabet(data))
  pieces.extend(data)
  check(pieces == genome and smallseq.pack(data) == genome, "packing")
  check(genome.size() == 10 and genome.get(2) == 'N' and genome.memory_size() == 56, "reading")
  check(genome.unpack() == data.bytes and genome.unpack_range(1, 5) == "CNNG".bytes, "unpacking")
  check(genome.exception_runs().map(run => run.size()) == [2, 3], "runs")
}

fn change_marks() {
  var genome = Sequence.new(smallseq.choose_alphabet_marking_lowercase("acGTACGTAC"))
  genome.extend_marking_lowercase("acGTACGTAC")
  genome.mark(3, 5)
  genome.unmark(0, 1)
  genome.mark_all([Stretch { start: 6, end: 10 }])
  genome.unmark_all([Stretch { start: 7, end: 9 }])
  check(genome.is_marked(1) and genome.marked_stretches().size == 4, "marks")
  check(genome.unpack_lowercasing_marks() == "AcGtaCgTAc".bytes, "lowercase")
}

fn rearrange(genome: Sequence) {
  var joined = smallseq.join([genome.slice(0, 2), genome.reversed().repacked(Alphabet.of("AN"))])
  joined.append(genome.slice(4, 6).mapped(Opposites.dna()))
  check(joined.unpack() == "ACANNNTGNNCACA".bytes, "rearranging")
  check(Opposites.of([('U', 'D')]).get('D') == 'U', "opposites")
}

fn count_and_compare(genome: Sequence) {
  check(genome.count('N') == 5 and genome.count_in('N', 0, 3) == 1, "counting")
  check(genome.counts_in(0, 4).values() == [1, 1, 2], "counts")
  check(genome.mismatches(0, 4, genome, 4) == 2, "comparing")
}

fn convert_windows(alphabet: Alphabet) {
  check(alphabet.code('G') == 2 and alphabet.max_window_size() == 32, "codes")
  check(alphabet.window_number("GT") == 11, "numbers")
  check((alphabet.window_symbols(11, 2) else []) == "GT".bytes, "symbols")
}

fn save_and_load(genome: Sequence) {
  saved = genome.save()
  var pieces = List<u8>()
  genome.save_in_pieces(piece => pieces.extend(piece))
  check(saved.size == 64 and pieces == saved, "saving")
  check(smallseq.load(saved) == genome, "loading")
  part = smallseq.load_range(1, 5, (offset, count) => saved[offset..offset + count])
  summary = smallseq.load_summary((offset, count) => saved[offset..offset + count])
  check(part == genome.slice(1, 5) and summary.length == 64, "loading a part")
}

// These loops are the importer's own, so each way to write one has to be seen to end.
fn go_through_windows(genome: Sequence, size: Int) {
  var steps = 0, pairs = 0
  for _ in genome.windows(size) { steps += 1 }
  for _ in genome.windows(size) {
    for _ in genome.windows_in(size + 1, 0, 6) { pairs += 1 }
  }

  check(steps == 4 and pairs == 4, "for")
  check(genome.windows(size).count() == 4 and genome.windows(size).list().size == 4, "methods")

  var windows = genome.windows(size)
  while windows.next() is not none { steps -= 1 }
  check(steps == 0, "while")
}

fn go_through_both_strands(genome: Sequence, size: Int, opposites: Opposites) {
  var steps = 0, pairs = 0
  for _ in genome.canonical_windows(size, opposites) { steps += 1 }
  for _ in genome.canonical_windows(size, opposites) {
    for _ in genome.canonical_windows_in(size + 1, opposites, 0, 6) { pairs += 1 }
  }

  check(steps == 4 and pairs == 4, "for, on both strands")
  check(genome.canonical_windows(size, opposites).count() == 4, "count, on both strands")
  check(genome.canonical_windows(size, opposites).list().size == 4, "list, on both strands")

  var windows = genome.canonical_windows(size, opposites)
  while windows.next() is not none { steps -= 1 }
  check(steps == 0, "while, on both strands")
}

fn main() {
  genome = smallseq.pack_with(data, Alphabet.dna())
  pack_and_read(genome)
  change_marks()
  rearrange(genome)
  count_and_compare(genome)
  convert_windows(genome.alphabet)
  save_and_load(genome)
  go_through_windows(genome, 2)
  go_through_both_strands(genome, 2, Opposites.dna())
}
