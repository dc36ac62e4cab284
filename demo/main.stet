// A program that uses the package. It looks for a probe on both strands of a piece of DNA, and then
// finds which of its short words repeat.
import smallseq { Alphabet, Opposites, Sequence }

// Lowercase letters are a marked repeat, and N is a base that couldn't be read.
const text = "TTGATTACAGGCNNNNNNacacacacGCCTGTTATCRAGATNACAGG"

fn print_near_matches(genome: Sequence, probe: Sequence, strand: Str) {
  for at in 0..=genome.size() - probe.size() {
    mismatches = probe.mismatches(0, probe.size(), genome, at)
    if mismatches <= 1 {
      found = genome.unpack_range(at, at + probe.size()).utf8_lossy()
      Console.print("{found} at {at} on the {strand} strand, with {mismatches} wrong")
    }
  }
}

fn print_repeats(genome: Sequence, size: Int) {
  var counts = Map<u64, Int>()
  for window in genome.windows(size) {
    match window {
      :number(_, number) => counts.increment(number)
      :skipped(start, end) => Console.print("skipped the windows at {start}..{end}")
    }
  }

  for number, count in counts {
    if count > 1 and genome.alphabet.window_symbols(number, size) is some(word) {
      Console.print("{word.utf8_lossy()} occurs {count} times")
    }
  }
}

fn main() {
  // Sequences with the same alphabet are compared fastest, and their windows have the same numbers.
  var genome = Sequence.new(Alphabet.dna())
  genome.extend_marking_lowercase(text)
  probe = smallseq.pack_with("GATTACAGG", genome.alphabet)

  Console.print("{genome.size()} bases, of which {genome.count('N')} are unknown")
  for stretch in genome.marked_stretches() {
    Console.print("a repeat is marked at {stretch.start}..{stretch.end}")
  }

  print_near_matches(genome, probe, "forward")
  print_near_matches(genome, probe.reversed().mapped(Opposites.dna()), "reverse")
  print_repeats(genome, 5)
}
