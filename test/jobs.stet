// Runs sequences that are long enough to be shared among the cores, at every width, and checks each
// answer against the plain bytes. It's a script because tests use one core and no vectors.
import random
import smallseq { Alphabet, Opposites, Sequence }
import ./support/helpers { check }

const size = 17_000_011

// Capitals come first, so that narrow alphabets have letters to mark.
fn common_symbols(width: Int) -> List<u8> {
  all = List.filled_by(256, i => u8.wrap('A' + i)).filter(c => c is not 'a'..='z' and c != '?')
  all.first_items((1 << width) - Int(width > 2))
}

// Some of its exceptions and lowercase stretches are longer than a job.
fn sample(edit rng: random.Rng, symbols: [u8]) -> List<u8> {
  var text = List.filled_by(size, _ => symbols[rng.below(symbols.size)])
  for (count, longest) in [(1, 1_500_000), (2000, 600), (2000, 2)] {
    for _ in 0..count {
      start = rng.below(size - longest)
      text[start..start + 1 + rng.below(longest)].fill("?n"[rng.below(2)])
      first = rng.below(size - longest)
      for edit c in text[first..first + 1 + rng.below(longest)] { c = c.lower_ascii() }
    }
  }

  text
}

fn plain_mismatches(a: [u8], b: [u8]) -> Int {
  var count = 0
  for i, symbol in a { count += Int(symbol != b[i]) }
  count
}

fn check_width(width: Int) {
  var rng = random.new(width)
  symbols = common_symbols(width)
  alphabet = Alphabet.of(symbols)
  text = sample(edit rng, symbols)
  data = text.upper_ascii()

  var whole = Sequence.new(alphabet), by_lines = Sequence.new(alphabet)
  for piece in [text[..5], text[5..]] { whole.extend_marking_lowercase(piece) }
  for line in text.chunks(60) { by_lines.extend_marking_lowercase(line) }
  check(alphabet.width == width and whole == by_lines, "pack")
  check(whole.unpack() == data and whole.unpack_lowercasing_marks() == text, "unpack")
  check(whole.unpack_range(7, size - 3) == data[7..size - 3], "unpack a range")
  check(smallseq.pack(text).unpack() == text, "pack with its own alphabet")

  var counts = Map<u8, Int>()
  for symbol in data[7..] { counts.increment(symbol) }
  check(whole.counts_in(7, size) == counts, "counts")
  for symbol in "AB?".bytes {
    check(whole.count_in(symbol, 7, size) == (counts.get(symbol) else 0), "count")
  }

  expected = plain_mismatches(data[9..], data[2..])
  other = whole.repacked(Alphabet.of("AN?"))
  check(whole.mismatches(9, size, whole, 2) == expected, "mismatches")
  check(whole.mismatches(9, size, other, 2) == expected, "mismatches across alphabets")

  check(whole.reversed().unpack_lowercasing_marks() == text.reversed(), "reverse")
  for pairs in ["ABCD", "A?BN"] {
    opposites = Opposites.of([(pairs[0], pairs[1]), (pairs[2], pairs[3])])
    mapped = whole.mapped(opposites)
    check(mapped.unpack() == data.map(symbol => opposites.get(symbol)), "map")
    check(mapped.mapped(opposites) == whole, "map back")
  }

  var parts = List<Sequence>(), moved = List<u8>(), end = size
  while end > 0 {
    start =
      max(end - if parts.size == 100 { 3_000_000 } else { rng.below([40, 9000][rng.below(2)]) }, 0)
    parts.push(whole.slice(start, end))
    moved.extend(text[start..end])
    end = start
  }

  var packed = Sequence.new(alphabet)
  packed.extend_marking_lowercase(moved)
  check(smallseq.join(parts) == packed, "slice and join")

  // The long part lands at the start, inside the first word, on a word's edge, and far along.
  for split in [0, 1, 64 / width, 1001, 3_000_001] {
    var appended = whole.slice(0, split)
    appended.append(whole.slice(split, size))
    check(appended == whole and appended.unpack_lowercasing_marks() == text, "append")
  }

  var mixed = whole.slice(0, 1001)
  mixed.append(other.slice(1001, size))
  check(mixed == whole and other == whole, "append and == across alphabets")

  // Work is first shared above 2^21 symbols, and a job that rearranges takes 2^18 words.
  for edge in [1 << 21, (1 << 18) * (64 / width)] {
    for length in [edge, edge + 1] { check_last_job(whole.slice(0, length), text[..length]) }
  }
}

// The proofs don't rule out a panic, which is likeliest when the last job is empty or tiny.
fn check_last_job(sequence: Sequence, text: [u8]) {
  var packed = Sequence.new(sequence.alphabet)
  packed.extend_marking_lowercase(text)
  check(packed == sequence and packed.unpack_lowercasing_marks() == text, "last job: pack")
  check(packed.reversed().unpack_lowercasing_marks() == text.reversed(), "last job: reverse")

  halves = [packed.slice(0, 1001), packed.slice(1001, text.size)]
  check(smallseq.join(halves) == packed, "last job: join")

  opposites = Opposites.of([('A', '?')])
  check(packed.mapped(opposites).mapped(opposites) == packed, "last job: map")

  expected = text.count(c => c.upper_ascii() == 'A')
  counted = packed.counts_in(0, text.size).get('A')
  check(packed.count('A') == expected and counted == expected, "last job: count")
  check(packed.mismatches(0, text.size, sequence, 0) == 0, "last job: mismatches")
}

fn main() {
  for width in 1..=8 {
    Console.print("at {width} bits")
    check_width(width)
  }
}
