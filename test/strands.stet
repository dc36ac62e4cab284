// Goes through 100 million bases on both strands. It checks the answers against the other strand's
// ordinary windows, and that long windows take no longer than short ones.
import random
import smallseq { Alphabet, CanonicalWindow, Opposites, Sequence }
import ./support/helpers { check }

const size = 100_000_000

// Pairs up the ordinary windows of both strands, a piece at a time. A window that's skipped on one
// strand is skipped on the other.
fn check_answers(genome: Sequence, window_size: Int) {
  var windows = genome.canonical_windows(window_size, Opposites.dna()), done = 0
  for start in 0..size by 100_000 {
    piece = genome.slice(start, min(start + 100_000 + window_size - 1, size))
    var others = List<u64>()
    for window in piece.reversed().mapped(Opposites.dna()).windows(window_size) {
      if window is :number(_, other) { others.push(other) }
    }

    for window in piece.windows(window_size) {
      :number(offset, own) = window else continue
      (at, other) = (start + offset, others.pop() else panic("the other strand has too few"))
      if done < at {
        check(windows.next() == :skipped(done, at), "a skipped range")
      }

      expected: CanonicalWindow = if other < own {
        :number(at, other, :other)
      } else {
        :number(at, own, :own)
      }

      check(windows.next() == expected, "a number")
      done = at + 1
    }
  }

  check(done == size - window_size + 1 and windows.next() is none, "the end")
}

fn time_of(sequence: Sequence, window_size: Int) -> Duration {
  began = Clock.monotonic()
  var sum = u64(0)
  for window in sequence.canonical_windows(window_size, Opposites.dna()) {
    if window is :number(_, number, _) { sum = sum +% number }
  }

  spent = Clock.monotonic() - began
  Console.print("windows of {window_size} add up to {sum}, in {spent}")
  spent
}

// The factor and the tries leave room for a busy machine. Reading each window afresh would take
// many times as long.
fn check_time(sequence: Sequence) {
  for _ in 0..5 {
    if time_of(sequence, 32) < time_of(sequence, 2) * 3 { return }
  }

  panic("long windows are slower than short ones")
}

fn main() {
  var rng = random.new(1)
  var text = List.filled_by(size, _ => "ACGT"[rng.below(4)])
  for _ in 0..1000 {
    start = rng.below(size - 1000)
    text[start..start + rng.below(100)].fill('N')
  }

  genome = smallseq.pack_with(text, Alphabet.dna())
  check_answers(genome, 31)
  check_time(genome)

  // Here a third of the symbols are exceptions.
  text.truncate(size / 10)
  text.retain(base => base != 'T')
  check_time(smallseq.pack_with(text, Alphabet.of("CG")))
}
