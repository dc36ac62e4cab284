// A sequence of bytes that's packed at a few bits for each symbol.
//
// The symbols in its alphabet are stored as codes. Any other is an exception, which is kept aside
// in a run, and has a filler code beneath it.
//
// Positions count from 0, and a range goes from `start` up to but not including `end`.

pub module

must terminate

part src/comparing
part src/counting
part src/fetching
part src/loading
part src/marks
part src/rearranging
part src/saving
part src/strands
part src/unpacking
part src/windows
part src/proofs/loading, src/proofs/sequence

import ./src/alphabet as alphabets { is_same, symbol_table }
import ./src/codes {
  Codes, by_jobs, is_one_job, job_size, job_start, joined_lists, max_narrow_width, zero_words,
}
import ./src/directory { is_rising }
import ./src/edges { Edges }
import ./src/form { Blocks, ByteRange, Header, Shape }
import ./src/form_spec
import ./src/opposites as opposite_tables
import ./src/other_reading { OtherReading }
import ./src/packing { Lowercase, adds_marks }
import ./src/plain { code_for, codes_for, differences, exception_at, occurrences, outsiders }
import ./src/rows { row_at, row_size }
import ./src/runs { Runs, clip }
import ./src/strand_spec { BothStrands, Strand }
import ./src/survey { Survey, best_alphabet_for }
import ./src/word { lanes_in }
import ./src/word_spec

pub type Width = word.Width

pub type Alphabet = alphabets.Alphabet
pub type Opposites = opposite_tables.Opposites
pub type ConflictingPairs = opposite_tables.ConflictingPairs
pub type MissingOpposite = other_reading.MissingOpposite
pub type Run = runs.Run
pub type BadForm = form.BadForm

// The code beneath each exception.
const filler: u8 = 0

// `symbols` is only there for the proofs, which say what each call does to it. `get` and `unpack`
// are proved to read it back.
pub type Sequence {
  pub readonly alphabet: Alphabet,
  pub readonly symbols: ProofOnly<List<u8>>,
  codes: Codes,
  exceptions: Runs,
  marks: Edges,
}
  // Each symbol in the alphabet has its code, and each other one has the filler.
  claim @codes.width == @alphabet.width and @codes.list() == codes_for(@alphabet.symbols, @symbols)

  // The runs have just those other symbols, and nothing outside the sequence.
  claim every at: Int {
    @exceptions.at(at) == exception_at(@alphabet.symbols, @symbols, at)
  }
  claim @marks.is_within(@codes.size)

// Is this position marked? `is_marked` is proved to say the same.
pub spec fn Sequence.has_mark(self, at: Int) -> Bool { 0 <= at < @codes.size and @marks.has(at) }

// Whether each position is marked.
pub spec fn Sequence.flags(self) -> [Bool] {
  opaque

  claim result.size == @symbols.size
  claim every at, flag in result { flag == @has_mark(at) }

  range_list(0, @symbols.size).map(at => @has_mark(at))
}

// The positions from `start` up to but not including `end`.
pub data Stretch { start: Int, end: Int }

// A range that's backward, or doesn't lie within a sequence of this size.
pub data OutOfRange { start: Int, end: Int, size: Size }

OutOfRange is Shown {
  fn text(self) -> Text { "{@start}..{@end} isn't a range within {@size} symbols" }
}

// Packs data with the alphabet that suits it best.
pub fn pack(data: [u8]) -> Sequence {
  claim result.symbols == data
  claim every at: Int { not result.has_mark(at) }

  pack_with(data, choose_alphabet(data))
}

// Returns the alphabet that pack would use. Symbols are left out if they're rare and their runs
// cost less than a wider code would, so in short data even a rare symbol may be packed.
pub fn choose_alphabet(data: [u8]) -> Alphabet { best_alphabet_for(data, :kept) }

// Returns an alphabet for text that will go to extend_marking_lowercase. It's the one that would be
// chosen if a to z were capitals.
pub fn choose_alphabet_marking_lowercase(text: [u8]) -> Alphabet {
  best_alphabet_for(text, :marked)
}

// Packs data with an alphabet of your choice. Symbols outside it become exceptions.
pub fn pack_with(data: [u8], alphabet: Alphabet) -> Sequence {
  claim result.symbols == data and result.alphabet == alphabet
  claim every at: Int { not result.has_mark(at) }

  var words = zero_words(data.size, alphabet.width), exceptions = Runs.new(), marks = Edges.new()
  proof word_spec.outside_is_zero([], alphabet.width)
  packing.store(data, alphabet, :kept, 0, edit words, edit exceptions, edit marks, proof_only([]))
  codes =
    Codes.of_words(alphabet.width, data.size, words, proof_only(codes_for(alphabet.symbols, data)))
  Sequence { alphabet, symbols: proof_only(data), codes, exceptions, marks }
}

// Returns an empty sequence.
pub fn Sequence.new(take alphabet: Alphabet) -> Sequence {
  claim result.symbols == [] and result.alphabet == alphabet

  codes = Codes.zeros(alphabet.width, 0)
  Sequence { alphabet, symbols: proof_only([]), codes, exceptions: Runs.new(), marks: Edges.new() }
}

// Packs more data onto the end, so that a large input can be read in pieces. The alphabet stays as
// it is.
pub fn Sequence.extend(edit self, data: [u8]) {
  claim @symbols == old @symbols + data and @alphabet == old @alphabet
  claim every at: Int { @has_mark(at) == (old self).has_mark(at) }

  @extend_with(data, :kept)
}

inline fn Sequence.extend_with(edit self, data: [u8], lowercase: Lowercase) {
  claim @symbols == old @symbols + lowercase.symbols(data) and @alphabet == old @alphabet
  claim adds_marks(old @marks, @marks, old @symbols.size, data, lowercase)

  @codes.extend(data, @alphabet, lowercase, edit @exceptions, edit @marks)
  @symbols = proof_only(@symbols + lowercase.symbols(data))
}

pub fn Sequence.size(self) -> Size {
  claim result == @symbols.size

  @codes.size
}

// The bytes that the packed words, the exceptions and the marks take, without any spare capacity.
// Each run of exceptions is counted as 24, even where it takes fewer.
pub fn Sequence.memory_size(self) -> Size {
  @codes.memory_size() + @exceptions.memory_size() + @marks.memory_size()
}

// Returns the symbol at a position, or none if that's outside the sequence.
pub fn Sequence.get(self, at: Int) -> u8? {
  claim result == @symbols.get(at)

  if not (0 <= at < @size()) { return none }
  @exceptions.get(at) else @alphabet.symbols[@codes.get(at)]
}

// Returns the runs of symbols that are outside the alphabet, in order. Each is as long as it can
// be.
pub fn Sequence.exception_runs(self) -> [Run] {
  claim every run in result {
    run.start < run.end <= @size()
      and not @alphabet.symbols.has(run.symbol)
      and every at in run.start..run.end {
        @symbols[at] == run.symbol and @codes.list()[at] == filler
      }
  } by {
    prove @exceptions.at(run.end - 1) == run.symbol
  }

  claim every at, symbol in @symbols {
    @alphabet.symbols.has(symbol) or any run in result { run.start <= at < run.end }
  }

  claim every i in 1..result.size {
    (run, next) = (result[i - 1], result[i])
    run.end < next.start or (run.end == next.start and run.symbol != next.symbol)
  }

  @exceptions.list
}

inline fn Sequence.check_range(self, start: Int, end: Int) fails OutOfRange {
  claim succeeds == (0 <= start <= end <= @size())

  if not (0 <= start <= end <= @size()) { fail OutOfRange { start, end, size: @size() } }
}
