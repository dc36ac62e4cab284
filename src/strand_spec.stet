// What windows plainly are, on one strand and on both, for the proofs. Nothing here is compiled.
part proofs/strand_spec

import ./alphabet { Alphabet }
import ./opposites { Opposites }
import ./plain { codes_for, exception_at }
import ./word_spec { number_of }

// The windows of one size in some symbols.
pub spec data Strand { symbols: List<u8>, alphabet: Alphabet, size: Int }

pub spec fn Strand.window(self, at: Int) -> [u8] { @symbols.slice(at, at + @size) else [] }

pub spec fn Strand.has_exception(self, at: Int) -> Bool {
  not every i in at..at + @size { exception_at(@alphabet.symbols, @symbols, i) is none }
}

// The number that `window_number` gives a window, if it gives one.
pub spec fn Strand.number(self, at: Int) -> u64? {
  opaque

  @alphabet.number_for(@window(at))
}

// Those windows, and their other readings.
pub spec data BothStrands { own: Strand, opposites: Opposites }

pub spec fn BothStrands.other_window(self, at: Int) -> [u8] {
  @opposites.of_each(@own.window(at).reversed())
}

pub spec fn BothStrands.other_number(self, at: Int) -> u64? {
  opaque

  @own.alphabet.number_for(@other_window(at))
}

// Is their window at `there` the other reading of ours at `at`, with the same alphabet and table?
pub spec fn BothStrands.is_other_reading(self, at: Int, theirs: BothStrands, there: Int) -> Bool {
  @own.alphabet == theirs.own.alphabet
    and identical(@opposites, theirs.opposites)
    and theirs.own.window(there) == @other_window(at)
}
