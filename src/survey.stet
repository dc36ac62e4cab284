// Chooses which symbols to pack.
//
// The cost of a choice is the bits that it takes, in words and runs. On top of that, each exception
// costs two bits for the windows that it spoils. Without that, a slow signal would have half of its
// levels kept as runs to save a bit for each symbol.
import ./alphabet { Alphabet }
import ./runs { bytes_per_run }
import ./word { lanes_in }

const run_cost = bytes_per_run * 8
const exception_cost = 2

// What it would cost to keep each symbol aside, in the data that's been seen so far.
pub type Survey { costs: [Int; 256] = [0; 256], size: Size = 0, last: u8? = none }

pub fn Survey.new() -> Survey { Survey {} }

pub fn Survey.add(edit self, data: [u8]) {
  for symbol in data {
    @costs[symbol] += exception_cost + Int(@last != symbol) * run_cost
    @last = symbol
  }

  @size += data.size
}

// Returns the alphabet that costs least. A tie goes to the narrower one, and then to lower symbols.
pub fn Survey.best_alphabet(self) -> Alphabet {
  var ranked = List<u8>()
  for symbol, cost in @costs {
    if cost > 0 { ranked.push(u8(symbol)) }
  }

  ranked.sort_by(symbol => -@costs[symbol])
  var best_width = 1, least_cost = Int.max_value()
  for width in 1..=8 {
    left_out = ranked[min(1 << width, ranked.size)..]
    cost = (@size / lanes_in(width) + 1) * 64 + left_out.sum(symbol => @costs[symbol])
    if cost < least_cost { (best_width, least_cost) = (width, cost) }
  }

  Alphabet.of(ranked.first_items(1 << best_width))
}
