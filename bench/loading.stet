// Times loading beside packing the text with its lowercase as marks, in nanoseconds for each
// symbol. The argument is how many symbols to use.
import random
import smallseq { Alphabet, Sequence }
import extra/timing

// About one symbol in `rarity` is an exception, and the case changes as often.
fn sample(size: Size, common: [u8], rarity: Int) -> List<u8> {
  var rng = random.new(1), text = List<u8>(), is_marked = false
  for _ in 0..size {
    if rng.below(rarity) == 0 { is_marked = not is_marked }
    symbol = if rng.below(rarity) == 0 { '?' } else { common[rng.below(common.size)] }
    text.push(if is_marked { symbol.lower_ascii() } else { symbol })
  }

  text
}

fn packed(text: [u8], alphabet: Alphabet) -> Sequence {
  var sequence = Sequence.new(alphabet)
  sequence.extend_marking_lowercase(text)
  sequence
}

fn compare(size: Size, common: [u8], rarity: Int) {
  (text, alphabet) = (sample(size, common, rarity), Alphabet.of(common))
  sequence = packed(text, alphabet)
  saved = sequence.save()

  // Each case depends on this offset, so that its work can't be done just once.
  zero = timing.inputs<Size>([0])
  report = timing.run(timing.Options { rounds: 3 }, (edit bench) => {
    bench.time("pack", zero, n => packed(text[n..], alphabet))
    bench.time("load", zero, n => smallseq.load(saved[n..]))
    bench.time(
      "range",
      zero,
      n => smallseq.load_range(n, size, (at, count) => saved[at..at + count]),
    )
    bench.time("save", zero, n => sequence.save()[n])
  })

  times = report.cases.map(case => "{case.name} {(case.median() / F64(size)).to_fixed(3)}")
  Console.print("{common.size} symbols, 1 in {rarity}: {times.join(", ")}")
}

fn main() -> u8 {
  if Env.args() is [argument] and argument.to_int() is some(size) and 1 <= size <= 1 << 40 {
    many = List.filled_by(220, i => u8.wrap('z' + 1 + i)).filter(symbol => symbol != '?')
    for common in [
      "AC".bytes,
      "ACGT".bytes,
      "ACGNT".bytes,
      "ACDEFGHIKLMNPQRSTVWY".bytes,
      many[..],
    ] {
      for rarity in [100_000, 300, 16, 2] { compare(size, common, rarity) }
    }

    return 0
  }

  Log.line("usage: loading SIZE, as in: loading 100000000")
  2
}
