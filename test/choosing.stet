// Checks the alphabet of data that's long enough to be sampled, and shared among the cores. It's a
// script because tests use one core and no vectors.
import random
import smallseq {
  Alphabet, choose_alphabet, choose_alphabet_marking_lowercase, join, pack, pack_with,
}

// The package samples the start of each piece of this size.
const job_size = 1 << 20

const levels = "abcdefghijklmnopqrst"

fn drawn(edit rng: random.Rng, size: Size, symbols: [u8]) -> List<u8> {
  List.filled_by(size, _ => symbols[rng.below(symbols.size)])
}

// Tries every width with the costliest symbols, and then with the commonest, on all of the data. A
// run costs 24 bytes, and an exception two bits.
fn plain_alphabet(data: [u8]) -> Alphabet {
  var costs = [0; 256], counts = [0; 256], runs = [0; 256]
  for at, symbol in data {
    costs[symbol] += if data.get(at - 1) == symbol { 2 } else { 194 }
    counts[symbol] += 1
    runs[symbol] += Int(data.get(at - 1) != symbol)
  }

  present = List.filled_by(256, i => u8(i)).filter(symbol => costs[symbol] > 0)
  var candidates = List<(Int, Alphabet)>()
  for may_have_gaps in [true, false] {
    ranked = present.sorted_by(s => if may_have_gaps { -costs[s] } else { -counts[s] })
    for width in 1..=8 {
      left_out = ranked[min(1 << width, ranked.size)..]
      (count, run_count) = (left_out.sum(s => counts[s]), left_out.sum(s => runs[s]))
      has_one_gap = may_have_gaps and left_out.any(gap => (count - counts[gap]) * 16 <= data.size)
      if count * 16 <= data.size
          or (has_one_gap and count * 2 < data.size and run_count * 16 <= runs.sum()) {
        cost = (data.size / (64 / width) + 1) * 64 + left_out.sum(symbol => costs[symbol])
        candidates.push((cost, Alphabet.of(ranked.first_items(1 << width))))
      }
    }
  }

  // The first of the cheapest wins.
  (candidates.min_by(candidate => candidate.0) else panic("eight bits leave nothing out")).1
}

// A slow signal with one sample in 500 lost.
fn glitchy(size: Size, on_for: Int) -> List<u8> {
  List.filled_by(size, i => if i % 500 == 250 {
    u8('?')
  } else if i % 100_000 < on_for {
    '1'
  } else {
    '0'
  })
}

fn check_choice(what: Str, data: [u8], symbols: [u8]) {
  expected = Alphabet.of(symbols)
  if plain_alphabet(data) != expected { panic("the case is wrong: {what}") }
  if choose_alphabet(data) != expected or pack(data).alphabet != expected { panic("wrong: {what}") }

  // Each run here is in both cases.
  text = List.filled_by(data.size, i => if i % 2 == 0 {
    data[i].lower_ascii()
  } else {
    data[i].upper_ascii()
  })

  if choose_alphabet_marking_lowercase(text) != plain_alphabet(data.upper_ascii()) {
    panic("wrong for lowercase: {what}")
  }

  // Parts that differ in their alphabets get the one that suits the whole.
  (head, rest) = (pack_with(data[..1], Alphabet.of("?")), pack(data[1..]))
  if join([head, rest]).alphabet != expected { panic("wrong for a join: {what}") }
}

fn main() {
  var rng = random.new(1)
  (bases, signal) = (drawn(edit rng, 1_500_000, "ACGT"), drawn(edit rng, 1_500_000, levels))
  check_choice("bases, and then a signal", bases + signal, "ACGT" + levels)
  check_choice("a signal, and then bases", signal + bases, "ACGT" + levels)
  check_choice("bases with a long gap", concat([bases, "N".repeat(700_000), bases]), "ACGT")

  slow = List.filled_by(3 * job_size, i => levels[i / 5000 % 8])
  check_choice("a slow signal", slow, levels[..8])
  check_choice("bases, and then a longer slow signal", bases + slow, "ACGT" + levels[..8])
  check_choice("a slow signal with a rare glitch", glitchy(10_000_000, 15_000), "01")
  check_choice("a level that's taken for a gap", glitchy(10_000_000, 10_000), "0?")

  long = drawn(edit rng, 3 * job_size, "ACGT")
  check_choice("a signal only in a last, short job", long + signal[..500_000], "ACGT" + levels)

  var unsampled = copy long
  unsampled[job_size + job_size / 2..][..400_000].copy_from(signal[..400_000])
  check_choice("a signal that no sample sees", unsampled, "ACGT" + levels)

  var misleading = drawn(edit rng, 3 * job_size, "01")
  for start in 0..misleading.size by job_size {
    misleading[start..][..1000].copy_from(long[..1000])
  }

  check_choice("bases that only the samples see", misleading, "01")

  for size in [2 * job_size, 2 * job_size + 1] {
    check_choice(
      "a lone symbol at the end of {size}",
      concat([drawn(edit rng, size - 1, "ACG"), "N"]),
      "ACGN",
    )
  }

  all = List.filled_by(256, i => u8(i))
  check_choice("bases, and then every byte", bases + drawn(edit rng, 1_500_000, all), all)
}
