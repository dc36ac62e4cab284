// Chooses the alphabet of long data, on all cores, and usually without tallying all of it.
part of survey

// Some data, cut into jobs of one size.
type Jobs { data: [u8], lowercase: Lowercase, each_size: Size }

// Each job's data starts with a sample, which is one part in `sampling`.
type Portion = sample | rest

const sampling = 16

// A sample shows which symbols are common, and the rest of the data is only searched for the
// others. That understates the common ones' costs and runs. But if the cheapest choice of all packs
// them even so, and is allowed, then their true tallies would only make every other choice worse.
// Otherwise the rest is surveyed in full.
fn Jobs.best_alphabet(self) -> Alphabet {
  sample = @add_to(Survey.new(), :sample, (edit survey, symbols) => survey.add(symbols))
  common = sample.common_symbols()
  if common.width <= max_row_width {
    searched = @add_to(sample, :rest, (edit survey, symbols) => survey.add_except(common, symbols))
    if searched.unbeatable(searched.costliest_first()) is some(best)
        and common.symbols.all(symbol => best.symbols.has(symbol)) {
      return best
    }
  }

  @add_to(sample, :rest, (edit survey, symbols) => survey.add(symbols)).best_alphabet()
}

// A symbol is taken for common if keeping it aside would cost more than the most exceptions that
// are still rare would, without their runs. That's an eighth of a bit for each symbol of the data.
// This only affects the speed. With a higher limit the search would stop at more symbols, and with
// a lower one, more of the common ones would turn out not to be packed.
fn Survey.common_symbols(self) -> Alphabet {
  limit = @size * exception_cost / rarity
  Alphabet.of(List.filled_by(256, i => u8(i)).filter(symbol => @cost(symbol) > limit))
}

// The jobs are shared out in at most this many groups. That's enough to keep the cores busy, and
// each group has a survey of 4 KB to copy and merge.
const max_groups = 64

// Returns a survey with a portion of each job's data added to it.
fn Jobs.add_to(self, earlier: Survey, portion: Portion, add: pure fn(edit Survey, [u8])) -> Survey {
  sample_size = @each_size.ceil_div(sampling)
  (from, to) = if portion is :sample { (0, sample_size) } else { (sample_size, @each_size) }
  var total = parallel.fold(
    @data.size.ceil_div(@each_size),
    max_groups,
    Survey.new(),
    (edit survey, job) => {
      start = min(job * @each_size + from, @data.size)
      end = min(job * @each_size + to, @data.size)

      // The first symbol may go on with a run from before the portion.
      before = @data[..start].last_items(1)
      each_buffer(before, @lowercase, symbols => { survey.last = symbols.last() })
      each_buffer(@data[start..end], @lowercase, symbols => add(edit survey, symbols))
    },
    (edit survey, take later) => survey.merge(later),
  )

  total.merge(earlier)
  total
}

fn Survey.merge(edit self, other: Survey) {
  for symbol, tally in other.tallies {
    for kind, count in tally.counts { @tallies[symbol].counts[kind] += count }
  }

  @size += other.size
}

// Like add, but it may leave out any of the tallies of the common symbols.
simd fn Survey.add_except(edit self, common: Alphabet, data: [u8]) {
  whole = data.size - data.size % row_size
  with_constant(common.width, width => {
    if width > max_row_width { return }
    lookup = Lookup.of(common.symbols, width)
    for start in 0..whole by row_size {
      var rare = lookup.search(row_at(data, start), width).1
      while rare != 0 {
        at = start + rare.trailing_zeros()
        @tallies[data[at]].add((data.get(at - 1) else @last) != data[at])
        rare &= rare - 1
      }
    }
  })

  @size += whole
  @last = data.get(whole - 1) else @last
  @add(data[whole..])
}
