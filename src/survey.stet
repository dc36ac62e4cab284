// Chooses which symbols to pack.
//
// The cost of a choice is the bits that it takes, in words and runs. On top of that, each exception
// costs two bits for the windows that it spoils. But long runs cost so little that a slow signal
// would be cheapest with all but two of its levels kept aside, so a choice also has to leave out
// only what's rare.
import parallel
import ./alphabet { Alphabet }
import ./codes { job_size }
import ./packing { Lowercase }
import ./rows { Lookup, max_row_width, row_at, row_size }
import ./runs { bytes_per_run }
import ./word { lanes_in, with_constant }

const run_cost = bytes_per_run * 8
const exception_cost = 2

// Up to one in this many is rare. Lone exceptions cost too much ever to be more than that.
const rarity = 16

// For each symbol in the data that's been seen so far, `tallies` has how often it went on with a
// run, and then how often it started one. So a symbol takes one increment, and no branch.
pub type Survey { tallies: [[Int; 2]; 256] = [[0; 2]; 256], size: Size = 0, last: u8? = none }

pub fn Survey.new() -> Survey { Survey {} }

pub fn Survey.add(edit self, data: [u8]) {
  var last = if @last is some(symbol) { Int(symbol) } else { -1 }
  for symbol in data {
    @tally(symbol, Int(symbol) != last)
    last = symbol
  }

  @size += data.size
  @last = data.last() else @last
}

inline fn Survey.tally(edit self, symbol: u8, starts_run: Bool) {
  @tallies[symbol][Int(starts_run)] += 1
}

fn Survey.count(self, symbol: u8) -> Int { @tallies[symbol][0] + @tallies[symbol][1] }
fn Survey.runs(self, symbol: u8) -> Int { @tallies[symbol][1] }

// What it would cost to keep a symbol aside.
fn Survey.cost(self, symbol: u8) -> Int {
  @count(symbol) * exception_cost + @runs(symbol) * run_cost
}

// Are these symbols a small part of the data?
fn Survey.are_few(self, symbols: [u8]) -> Bool {
  symbols.sum(symbol => @count(symbol)) * rarity <= @size
}

// The same, but one of them may have long gaps, as a genome's N does, if they're still less than
// half of the data, and a small part of its runs.
fn Survey.are_rare(self, symbols: [u8]) -> Bool {
  if @are_few(symbols) { return true }
  count = symbols.sum(symbol => @count(symbol))
  count * 2 < @size
    and symbols.any(gap => (count - @count(gap)) * rarity <= @size)
    and symbols.sum(symbol => @runs(symbol)) * rarity <= @tallies.sum(tally => tally[1])
}

// Capitals are copied this many at a time, so that they stay in the cache.
const capitals_size = 16_384

// Calls `visit` with the symbols that some bytes stand for, in one piece or several.
inline fn each_piece(data: [u8], lowercase: Lowercase, visit: fn([u8])) {
  if lowercase is :kept { return visit(data) }
  for piece in data.chunks(capitals_size) { visit(piece.upper_ascii()) }
}

// Long data is surveyed in full only at the start of each job, for one part in this many.
const sampling = 16

// Returns the alphabet that a survey of all the data would choose.
pub fn best_alphabet_for(data: [u8], lowercase: Lowercase) -> Alphabet {
  if data.size > 2 * job_size { return best_in_jobs(data, lowercase, job_size) }
  var survey = Survey.new()
  each_piece(data, lowercase, piece => survey.add(piece))
  survey.best_alphabet()
}

// A sample shows which symbols are common, and the rest of the data is only searched for the
// others. That understates the common ones' costs and runs. But if the cheapest choice of all packs
// them even so, and is allowed, then their true tallies would only make every other choice worse.
fn best_in_jobs(data: [u8], lowercase: Lowercase, each_size: Size) -> Alphabet {
  sample_size = each_size.ceil_div(sampling)
  sample = in_jobs(
    Survey.new(),
    data,
    lowercase,
    each_size,
    0,
    sample_size,
    (edit survey, part) => survey.add(part),
  )
  common = Alphabet.of(
    List.filled_by(256, i => u8(i)).filter(symbol => sample.cost(symbol) > sample.size / 8)
  )
  if common.width <= max_row_width {
    searched = in_jobs(
      sample,
      data,
      lowercase,
      each_size,
      sample_size,
      each_size,
      (edit survey, part) => survey.add_except(common, part),
    )
    if searched.unbeatable(searched.costliest_first()) is some(best)
        and common.symbols.all(symbol => best.symbols.has(symbol)) {
      return best
    }
  }

  in_jobs(
    sample,
    data,
    lowercase,
    each_size,
    sample_size,
    each_size,
    (edit survey, part) => survey.add(part),
  ).best_alphabet()
}

// Returns a survey with more added to it: the range `from..to` of each job's data.
fn in_jobs(
  earlier: Survey,
  data: [u8],
  lowercase: Lowercase,
  each_size: Size,
  from: Size,
  to: Size,
  add: pure fn(edit Survey, [u8]),
) -> Survey {
  var total = parallel.fold(
    data.size.ceil_div(each_size),
    64,
    Survey.new(),
    (edit survey, job) => {
      start = min(job * each_size + from, data.size)
      end = min(job * each_size + to, data.size)
      before = data.get(start - 1)
      survey.last = if lowercase is :marked { before?.upper_ascii() } else { before }
      each_piece(data[start..end], lowercase, piece => add(edit survey, piece))
    },
    (edit survey, take later) => survey.merge(later),
  )

  total.merge(earlier)
  total
}

fn Survey.merge(edit self, other: Survey) {
  for symbol, tally in other.tallies {
    for kind, count in tally { @tallies[symbol][kind] += count }
  }

  @size += other.size
}

// Like add, but it may leave out any of the tallies of the common symbols.
simd fn Survey.add_except(edit self, common: Alphabet, data: [u8]) {
  whole = data.size - data.size % row_size
  with_constant(common.width, width => {
    if width > max_row_width { return }
    lookup = Lookup.of(common.symbols, width)
    for start in 0..whole by row_size {
      var rare = lookup.search(row_at(data, start), width).1
      while rare != 0 {
        at = start + rare.trailing_zeros()
        @tally(data[at], (data.get(at - 1) else @last) != data[at])
        rare &= rare - 1
      }
    }
  })

  @size += whole
  @last = data.get(whole - 1) else @last
  @add(data[whole..])
}

// At any width, it's cheapest to pack the symbols that would cost most to keep aside. But a
// glitch's many runs can outrank a level that has to be packed, so the commonest symbols are
// tried too.
pub fn Survey.best_alphabet(self) -> Alphabet {
  costliest = @costliest_first()
  if @unbeatable(costliest) is some(best) { return best }
  commonest = costliest.sorted_by(symbol => (-@count(symbol), symbol))
  by_cost = @cheapest(costliest, symbols => @are_rare(symbols))
  by_count = @cheapest(commonest, symbols => @are_few(symbols))
  Alphabet.of(if by_count.cost < by_cost.cost { by_count.packed } else { by_cost.packed })
}

// The symbols that occur. A tie goes to the lower one.
fn Survey.costliest_first(self) -> List<u8> {
  var ranked = List<u8>()
  for symbol, tally in @tallies {
    if tally[0] | tally[1] != 0 { ranked.push(u8(symbol)) }
  }

  ranked.sort_by(symbol => -@cost(symbol))
  ranked
}

// Returns the cheapest alphabet of all, if it leaves out only what's rare.
fn Survey.unbeatable(self, costliest: [u8]) -> Alphabet? {
  packed = @cheapest(costliest, _ => true).packed
  if @are_rare(costliest[packed.size..]) { Alphabet.of(packed) } else { none }
}

data Choice { packed: [u8], cost: Int }

// Each width packs the first of the ranked symbols. This returns the cheapest width's choice, of
// those that may leave out the rest. A tie goes to the narrower one.
fn Survey.cheapest(self, ranked: [u8], may_leave_out: fn([u8]) -> Bool) -> Choice {
  var best_width = 8, least_cost = Int.max_value()
  for width in 1..=8 {
    left_out = ranked[min(1 << width, ranked.size)..]
    cost = (@size / lanes_in(width) + 1) * 64 + left_out.sum(symbol => @cost(symbol))
    if cost < least_cost and may_leave_out(left_out) { (best_width, least_cost) = (width, cost) }
  }

  Choice { packed: ranked.first_items(1 << best_width), cost: least_cost }
}
