import random

fn plain_survey(data: [u8]) -> Survey {
  var survey = Survey { size: data.size, last: data.last() }
  for at, symbol in data {
    starts_run = at == 0 or data[at - 1] != symbol
    survey.tallies[symbol].counts[Int(starts_run)] += 1
  }

  survey
}

// Stretches that differ in their symbols and the length of their runs, so that a sample can
// mislead.
fn uneven_data(edit rng: random.Rng) -> List<u8> {
  var data = List<u8>()
  for _ in 0..1 + rng.below(4) {
    (lowest, count) = (rng.below(6), [1, 2, 4, 5, 20, 40][rng.below(6)])
    (longest_run, end) = ([1, 1, 8, 300][rng.below(4)], data.size + rng.below(1500))
    while data.size < end {
      symbol = if rng.chance(0.003) { 250 + rng.below(6) } else { lowest + rng.below(count) }
      data.grow_by(1 + rng.below(longest_run), u8(symbol))
    }
  }

  data
}

test "sampling chooses the alphabet that a plain survey does" (seed: u32) {
  var rng = random.new(seed)
  data = uneven_data(edit rng)
  jobs = Jobs { data, lowercase: :kept, each_size: 1 + rng.below(1000) }
  expect jobs.best_alphabet() == plain_survey(data).best_alphabet()
}

test "sampling takes lowercase for capitals, in runs that cross jobs too" (seed: u32) {
  var rng = random.new(seed)
  capitals = uneven_data(edit rng).map(symbol => if symbol < 26 { 'A' + symbol } else { symbol })
  text = capitals.map(symbol => if rng.chance(0.5) { symbol.lower_ascii() } else { symbol })
  jobs = Jobs { data: text, lowercase: :marked, each_size: 1 + rng.below(1 << rng.below(11)) }
  expect jobs.best_alphabet() == plain_survey(capitals).best_alphabet()
}

test "only the tallies of the common symbols are understated" (seed: u32) {
  var rng = random.new(seed)
  data = uneven_data(edit rng)
  common = Alphabet.of(List.filled_by(rng.below(33), i => u8(i)))
  split = rng.below(data.size + 1)
  var full = Survey.new(), partial = Survey.new()
  for part in [data[..split], data[split..]] {
    full.add(part)
    partial.add_except(common, part)
  }

  expect full == plain_survey(data) and partial.size == data.size
  for symbol, tally in partial.tallies {
    expect if symbol < common.symbols.size {
      tally.repeats() <= full.tallies[symbol].repeats()
        and tally.runs() <= full.tallies[symbol].runs()
    } else {
      tally == full.tallies[symbol]
    }
  }
}
