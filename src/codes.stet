// A list of small numbers, packed into words.
part codes/checking, codes/copying, codes/counting, codes/decoding, codes/translating, codes/windows
part proofs/codes

import parallel
import ./alphabet { Alphabet }
import ./edges { Edges }
import ./packing { Lowercase }
import ./plain { codes_for, differences, occurrences }
import ./rows { max_row_width, row_at, row_size, symbols_of, unpacked_word }
import ./runs { Runs }
import ./word {
  Lanes, Splicer, Width, all_lanes, code_in, count_equal, count_nonzero, first_lanes, is_tidy,
  lane_of, lanes_in, lanes_with, last_lanes, locate, masking_clears, masking_keeps_first, repeated,
  reverse_lanes, stray_bits, with_constant,
}
import ./word_spec {
  all_fit, are_words_from, are_zeros, codes_in, is_packing, is_translated, leads_up_to, number_of,
  translated, translates_low_lanes, window_at, word_from,
}

// The last word is never full, so it may be empty, and its unused lanes are zero. A full word can
// therefore always be read together with the one after it.
pub type Codes { pub readonly width: Width, pub readonly size: Size, words: List<u64> }
  claim is_packing(@words, codes_in(@words, @size, @width), @width)

// The codes as a plain list.
pub spec fn Codes.list(self) -> [u8] { codes_in(@words, @size, @width) }

// Work on many codes is shared among the cores, in jobs of about this many.
pub const job_size = 1 << 20

// A job that copies or changes words takes a huge page of them. Two cores that start on one page
// would wait for each other.
const huge_page_words = 1 << 18

// Returns `size` codes that are all 0.
pub inline fn Codes.zeros(width: Width, size: Size) -> Codes {
  claim result.width == width and result.list() == repeated_byte(0, size)

  Codes.of_words(width, size, zero_words(size, width), proof_only(repeated_byte(0, size)))
}

pub inline fn zero_words(size: Size, width: Width) -> List<u64> {
  claim is_packing(result, repeated_byte(0, size), width)
  claim are_zeros(result)

  prove every start: Int { word_from(repeated_byte(0, size), start, width) == 0 } by {
    word_spec.is_word_from(0, repeated_byte(0, size), start, width)
  }

  List.filled(locate(size, width).0 + 1, 0)
}

pub inline fn Codes.of_words(
  width: Width,
  size: Size,
  take words: List<u64>,
  list: ProofOnly<List<u8>>,
) -> Codes {
  proved require is_packing(words, list, width) and list.size == size
  claim result.width == width and result.size == size and result.list() == list

  proof word_spec.reads_back(words, list, width)
  Codes { width, size, words }
}

pub fn Codes.get(self, at: Size) -> u8 {
  require at < @size

  claim result == @list()[at]

  (index, lane) = locate(at, @width)
  code_in(@words[index], lane, @width)
}

// Starts to load the ends of a range.
pub inline fn Codes.prefetch(self, start: Size, end: Size) {
  @words.prefetch(locate(start, @width).0)
  @words.prefetch(locate(end, @width).0 + 1)
}

// Returns the words that hold any codes.
pub fn Codes.used_words(self) -> [u64] {
  claim result.size == @size / lanes_in(@width) + Int(@size % lanes_in(@width) > 0)
  claim are_words_from(result, @list(), 0, @width)

  @words[..@size.ceil_div(lanes_in(@width))]
}

pub fn Codes.memory_size(self) -> Size { @words.size * 8 }

// Appends `count` codes that are all 0.
inline fn Codes.grow(edit self, count: Size) {
  claim @width == old @width and @list() == (old self).list() + repeated_byte(0, count)

  spec grown = @list() + repeated_byte(0, count)
  proof word_spec.zeros_add_nothing(@list(), count, @width)
  proof word_spec.outside_is_zero(@list(), @width)
  @size += count
  word_count = locate(@size, @width).0 + 1

  // A few pushes take less time than a call that fills memory.
  if word_count > @words.size + 4 { @words.grow_to(word_count, 0) }
  while @words.size < word_count {
    invariant old @words.size <= @words.size <= word_count

    @words.push(0)
  }

  proof word_spec.reads_back(@words, grown, @width)
}

// Packs data onto the end, and adds its exceptions and marks to the layers that go with the codes.
// It's here because no other module may write to the words.
pub inline fn Codes.extend(
  edit self,
  data: [u8],
  alphabet: Alphabet,
  lowercase: Lowercase,
  edit exceptions: Runs,
  edit marks: Edges,
) {
  spec symbols = lowercase.symbols(data)

  proved require alphabet.width == @width and marks.is_within(@size)
  claim @width == old @width and @list() == (old self).list() + codes_for(alphabet.symbols, symbols)
  claim packing.adds_exceptions(old exceptions, exceptions, old @size, symbols, alphabet.symbols)
  claim packing.adds_marks(old marks, marks, old @size, data, lowercase)

  spec earlier = @list()
  start = @size
  @grow(data.size)
  prove are_words_from(@words, earlier, 0, @width) by {
    word_spec.zeros_add_nothing(earlier, data.size, @width)
  }

  packing.store(
    data,
    alphabet,
    lowercase,
    start,
    edit @words,
    edit exceptions,
    edit marks,
    proof_only(earlier),
  )
  proof word_spec.reads_back(@words, earlier + codes_for(alphabet.symbols, symbols), @width)
}

// Is a range too short to be worth sharing among the cores?
pub inline fn is_one_job(size: Size) -> Bool { size <= 2 * job_size }

// Splits a range into jobs, runs them on all cores, and returns their results in order.
pub inline fn by_jobs<T>(start: Size, end: Size, work: pure fn(Size, Size) -> T) -> List<T> {
  parallel.filled_by((end - start).ceil_div(job_size), job => {
    first = start + job * job_size
    work(first, min(first + job_size, end))
  })
}

// Where a job of a range starts, or the range's end if there's no such job.
pub spec fn job_start(job: Int, start: Int, end: Int) -> Int { min(start + job * job_size, end) }

// With this many words, it pays to set up a table for several codes at once.
const min_words_for_groups = 512

// A range of codes as `count` full words, and then a tail of fewer lanes than a word has. Each full
// word is spliced from two stored ones, by shifts that are the same for the whole range.
type Span {
  words: [u64],
  splicer: Splicer,
  count: Size,
  tail: u64,
  tail_lanes: Lanes,
  codes: ProofOnly<List<u8>>,
  width: ProofOnly<Width>,
} where words.size == count + 1
  claim @codes.size == @count * lanes_in(@width) + @tail_lanes and @tail_lanes < lanes_in(@width)
  claim all_fit(@codes, @width)
  claim @tail == word_from(@codes, @count * lanes_in(@width), @width)
  claim every i in 0..@count {
    @splicer.splice(@words[i], @words[i + 1]) == word_from(@codes, i * lanes_in(@width), @width)
  }

// The width is passed so that it can be a constant.
inline fn Codes.span(self, start: Size, end: Size, width: Width) -> Span {
  require start <= end <= @size

  proved require width == @width
  claim result.width == width and result.codes == @list()[start..end]
  claim result.count == (end - start) / lanes_in(width)

  (first, skipped) = locate(start, width)
  (count, tail_lanes) = locate(end - start, width)
  splicer = Splicer(skipped, width)
  words = @words[first..first + count + 1]
  last = splicer.splice(words[count], @words.get(first + count + 1) else 0)

  spec codes = @list()[start..end]
  spec lanes = lanes_in(width)
  proof word_spec.outside_is_zero(@list(), width)
  proof word_spec.slicing(@list(), start, end, width)
  prove every i in 0..count {
    splicer.splice(words[i], words[i + 1]) == word_from(codes, i * lanes, width)
  } by {
    word_spec.splicing(@list(), (first + i) * lanes, skipped, width)
  }

  prove last & first_lanes(tail_lanes, width) == word_from(codes, count * lanes, width) by {
    word_spec.splicing(@list(), (first + count) * lanes, skipped, width)
    word_spec.masking(@list(), start + count * lanes, tail_lanes, width)
    word_spec.same_digits(@list()[..end], start + count * lanes, codes, count * lanes, width)
  }

  Span {
    words,
    splicer,
    count,
    tail: last & first_lanes(tail_lanes, width),
    tail_lanes,
    codes: proof_only(codes),
    width: proof_only(width),
  }
}

inline fn Span.word(self, index: Size) -> u64 {
  require index < @count

  claim result == word_from(@codes, index * lanes_in(@width), @width)

  @splicer.splice(@words[index], @words[index + 1])
}

// Returns a word's worth of codes from any position, with zeros for those past the end. The width
// is passed so that it can be a constant.
inline fn Codes.word_at(self, start: Size, width: Width) -> u64 {
  proved require width == @width
  claim result == word_from(@list(), start, width)

  (index, lane) = locate(start, width)
  proof word_spec.outside_is_zero(@list(), width)
  proof word_spec.splicing(@list(), index * lanes_in(width), lane, width)
  Splicer(lane, width).splice(@words[index], @words.get(index + 1) else 0)
}
