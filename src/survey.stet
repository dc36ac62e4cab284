// Chooses which symbols to pack.
//
// The cost of a choice is the bits that it takes, in words and runs. On top of that, each exception
// costs two bits for the windows that it spoils. But long runs cost so little that a slow signal
// would be cheapest with all but two of its levels kept aside, so a choice also has to leave out
// only what's rare.
//
// Each width has two candidates, and the cheapest that's allowed wins. One packs the symbols that
// would cost most to keep aside. But a glitch's many runs can outrank a level that has to be
// packed, so the other packs the commonest symbols.
part survey/sampling

import parallel
import ./alphabet { Alphabet }
import ./codes { is_one_job, job_size }
import ./packing { Lowercase }
import ./rows { Lookup, max_row_width, row_at, row_size }
import ./runs { bytes_per_run }
import ./word { lanes_in, with_constant }

const run_cost = bytes_per_run * 8
const exception_cost = 2

// Up to one in this many is rare. Lone exceptions cost too much ever to be more than that.
const rarity = 16

// Returns the alphabet that a survey of all the data would choose.
pub fn best_alphabet_for(data: [u8], lowercase: Lowercase) -> Alphabet {
  jobs = Jobs { data, lowercase, each_size: job_size }
  if not is_one_job(data.size) { return jobs.best_alphabet() }
  var survey = Survey.new()
  each_buffer(data, lowercase, symbols => survey.add(symbols))
  survey.best_alphabet()
}

// Capitals are copied this many at a time, so that they stay in the cache.
const capitals_size = 16_384

// Calls `visit` with the symbols that some bytes stand for, all at once or a buffer at a time.
inline fn each_buffer(data: [u8], lowercase: Lowercase, visit: fn([u8])) {
  if lowercase is :kept { return visit(data) }
  for text in data.chunks(capitals_size) { visit(text.upper_ascii()) }
}

// ## Tallying

// How often a symbol has occurred. The counts are indexed by whether it started a run, so each
// occurrence takes one increment, and no branch.
type Tally { counts: [Int; 2] = [0, 0] }

inline fn Tally.add(edit self, starts_run: Bool) { @counts[Int(starts_run)] += 1 }
inline fn Tally.runs(self) -> Int { @counts[Int(true)] }
inline fn Tally.repeats(self) -> Int { @counts[Int(false)] }
inline fn Tally.count(self) -> Int { @runs() + @repeats() }

// Each symbol's tally, in the data that's been seen so far.
pub type Survey { tallies: [Tally; 256] = [Tally {}; 256], size: Size = 0, last: u8? = none }

pub fn Survey.new() -> Survey { Survey {} }

pub fn Survey.add(edit self, data: [u8]) {
  var last = if @last is some(symbol) { Int(symbol) } else { -1 }
  for symbol in data {
    @tallies[symbol].add(Int(symbol) != last)
    last = symbol
  }

  @size += data.size
  @last = data.last() else @last
}

fn Survey.count(self, symbol: u8) -> Int { @tallies[symbol].count() }

// What it would cost to keep a symbol aside.
fn Survey.cost(self, symbol: u8) -> Int {
  @count(symbol) * exception_cost + @tallies[symbol].runs() * run_cost
}

// ## Choosing

pub fn Survey.best_alphabet(self) -> Alphabet {
  costliest = @costliest_first()
  if @unbeatable(costliest) is some(best) { return best }
  commonest = costliest.sorted_by(symbol => (-@count(symbol), symbol))
  by_cost = @cheapest(costliest, symbols => @are_rare(symbols))
  by_count = @cheapest(commonest, symbols => @are_few(symbols))
  Alphabet.of(if by_count.cost < by_cost.cost { by_count.packed } else { by_cost.packed })
}

// The symbols that occur. A tie goes to the lower one.
fn Survey.costliest_first(self) -> List<u8> {
  var ranked = List<u8>()
  for symbol, tally in @tallies {
    if tally.runs() | tally.repeats() != 0 { ranked.push(u8(symbol)) }
  }

  ranked.sort_by(symbol => -@cost(symbol))
  ranked
}

// Returns the cheapest alphabet of all, if it leaves out only what's rare. The commonest symbols
// needn't be tried then. They'd have to be strictly cheaper to win, and at any width, nothing is
// cheaper than packing the costliest.
fn Survey.unbeatable(self, costliest: [u8]) -> Alphabet? {
  packed = @cheapest(costliest, _ => true).packed
  if @are_rare(costliest[packed.size..]) { Alphabet.of(packed) } else { none }
}

data Choice { packed: [u8], cost: Int }

// Each width packs the first of the ranked symbols. This returns the cheapest width's choice, of
// those that may leave out the rest. A tie goes to the narrower one.
fn Survey.cheapest(self, ranked: [u8], may_leave_out: fn([u8]) -> Bool) -> Choice {
  var best_width = 8, least_cost = Int.max_value()
  for width in 1..=8 {
    left_out = ranked[min(1 << width, ranked.size)..]
    cost = (@size / lanes_in(width) + 1) * 64 + left_out.sum(symbol => @cost(symbol))
    if cost < least_cost and may_leave_out(left_out) { (best_width, least_cost) = (width, cost) }
  }

  Choice { packed: ranked.first_items(1 << best_width), cost: least_cost }
}

// Are these symbols a small part of the data?
fn Survey.are_few(self, symbols: [u8]) -> Bool {
  symbols.sum(symbol => @count(symbol)) * rarity <= @size
}

// The same, but one of them may have long gaps, as a genome's N does, if they're still less than
// half of the data, and a small part of its runs.
fn Survey.are_rare(self, symbols: [u8]) -> Bool {
  if @are_few(symbols) { return true }
  count = symbols.sum(symbol => @count(symbol))
  count * 2 < @size
    and symbols.any(gap => (count - @count(gap)) * rarity <= @size)
    and symbols.sum(symbol => @tallies[symbol].runs()) * rarity
      <= @tallies.sum(tally => tally.runs())
}
