// A list of small numbers, packed into words. It knows nothing of symbols or exceptions.
import parallel
import ./layout
import ./rows { max_row_width, row_at, row_size, symbols_of, unpacked_word }
import ./word {
  Lanes, Splicer, Width, all_lanes, code_in, count_equal, count_nonzero, first_lanes, lanes_in,
  last_lanes, locate, repeated, reverse_lanes, with_constant,
}

// The last word is never full, so it may be empty, and its unused lanes are zero. A full word can
// therefore always be read together with the one after it.
pub type Codes { pub readonly width: Width, pub readonly size: Size, words: List<u64> }

// Work on many codes is shared among the cores, in jobs of about this many.
pub const job_size = 1 << 20

// A job that writes words takes this many, which is a huge page. Two cores that start on one page
// would wait for each other.
const job_words = 1 << 18

// Returns `size` codes that are all 0.
pub inline fn Codes.zeros(width: Width, size: Size) -> Codes {
  Codes { width, size, words: List.filled(locate(size, width).0 + 1, 0) }
}

pub fn Codes.get(self, at: Size) -> u8 {
  require at < @size

  (index, lane) = locate(at, @width)
  code_in(@words[index], lane, @width)
}

// Starts to load the ends of a range.
pub inline fn Codes.prefetch(self, start: Size, end: Size) {
  @words.prefetch(locate(start, @width).0)
  @words.prefetch(locate(end, @width).0 + 1)
}

pub fn Codes.memory_size(self) -> Size { @words.size * 8 }

// Appends `count` codes that are all 0.
pub inline fn Codes.grow(edit self, count: Size) {
  @size += count
  word_count = locate(@size, @width).0 + 1

  // A few pushes take less time than a call that fills memory.
  if word_count > @words.size + 4 { @words.grow_to(word_count, 0) }
  while @words.size < word_count { @words.push(0) }
}

// Lends the words from one on, for a caller that fills in zeros. Unused lanes have to stay zero.
pub inline fn Codes.words_from(self, index: Size) -> edit [u64] { @words[index..] }

// Fills `out` with the symbols for the codes from `start` on.
pub fn Codes.decode(self, start: Size, symbol_of: [u8; 256], edit out: [u8]) {
  require start + out.size <= @size

  var at: Size = 0
  if out.size >= 2 * row_size {
    at = if @width <= max_row_width {
      @decode_rows(start, symbol_of, edit out)
    } else {
      @decode_words(start, symbol_of, edit out)
    }
  }

  with_constant(@width, width => {
    while at < out.size {
      end = min(at + lanes_in(width), out.size)
      word = @word_at(start + at, width)
      for lane, edit symbol in out[at..end] { symbol = symbol_of[code_in(word, lane, width)] }
      at = end
    }
  })
}

// Decodes nearly all of `out` with vectors, and returns how much it did.
simd fn Codes.decode_rows(self, start: Size, symbol_of: [u8; 256], edit out: [u8]) -> Size {
  var done: Size = 0
  with_constant(@width, width => {
    if width > max_row_width { return }

    // A row may be longer than a word, and then the next word is written over its end.
    lanes = lanes_in(width)
    table = row_at(symbol_of, 0)
    span = @span(start, start + out.size - max(row_size - lanes, 0), width)
    for i in 0..span.count {
      for half in 0..lanes.ceil_div(row_size) {
        codes = unpacked_word(span.word(i) <<% (64 - lanes * width + half * row_size), width)
        first = i * lanes + half * row_size
        out[first..first + row_size].copy_from(symbols_of(codes, table, width))
      }
    }

    done = span.count * lanes
  })

  done
}

// The same for a wide alphabet, a code at a time.
fn Codes.decode_words(self, start: Size, symbol_of: [u8; 256], edit out: [u8]) -> Size {
  span = @span(start, start + out.size, @width)
  with_constant(@width, width => {
    if width <= max_row_width { return }
    lanes = lanes_in(width)
    for i in 0..span.count {
      word = span.word(i)
      edit part = out[i * lanes..(i + 1) * lanes]
      for lane in 0..lanes { part[lane] = symbol_of[code_in(word, lane, width)] }
    }
  })

  out.size - span.tail_lanes
}

// Has `fill` write the codes from `start` on, which are zeros so far, on all cores if there are
// many. It's given a range of positions, and the words from the one that has the first of them.
inline fn Codes.fill_from(edit self, start: Size, fill: pure fn(Size, Size, edit [u64])) {
  (size, index) = (@size, locate(start, @width).0)
  if size - start <= 2 * job_size { return fill(start, size, edit @words[index..]) }

  lanes = lanes_in(@width)
  @words[index..].parallel_chunks(job_words, (offset, edit words) => {
    first = (index + offset) * lanes
    fill(max(first, start), min(first + words.size * lanes, size), edit words)
  })
}

pub inline fn Codes.slice(self, start: Size, end: Size) -> Codes {
  var slice = Codes.zeros(@width, end - start)
  slice.fill_from(
    0,
    (first, last, edit words) => @copy_into(start + first, start + last, 0, edit words),
  )
  slice
}

pub fn Codes.append(edit self, source: Codes) {
  require source.width == @width

  to = @size
  @grow(source.size)
  @fill_from(to, (first, last, edit words) => {
    source.copy_into(first - to, last - to, locate(first, source.width).1, edit words)
  })
}

// Joins lists of one width, of which some may be empty lists of another.
pub fn Codes.joined(parts: [read Codes], width: Width) -> Codes {
  var ends = List<Size>(), size: Size = 0
  for part in parts {
    size += part.size
    ends.push(size)
  }

  var joined = Codes.zeros(width, size)
  joined.fill_from(0, (first, last, edit words) => {
    var at = first, next = ends.partition_point(end => end <= first)
    while at < last {
      (part, until) = (parts[next], min(ends[next], last))
      part_start = ends[next] - part.size
      (index, lane) = locate(at - first, width)
      if until > at {
        part.copy_into(at - part_start, until - part_start, lane, edit words[index..])
      }

      (at, next) = (until, next + 1)
    }
  })

  joined
}

// Writes a range into words that have only zeros after the first `lane` lanes.
simd fn Codes.copy_into(self, start: Size, end: Size, lane: Lanes, edit words: [u64]) {
  var from = start, first = 0
  if lane > 0 {
    head = min(end - start, lanes_in(@width) - lane)
    words[0] |= (@word_at(start, @width) & first_lanes(head, @width)) >> (lane * @width)
    (from, first) = (start + head, 1)
  }

  if from == end { return }
  span = @span(from, end, @width)
  for i, edit word in words[first..first + span.count] { word = span.word(i) }
  if span.tail_lanes > 0 { words[first + span.count] = span.tail }
}

pub inline fn Codes.reversed(self) -> Codes {
  var reversed = Codes.zeros(@width, @size)
  reversed.fill_from(
    0,
    (first, last, edit words) => @reverse_into(@size - last, @size - first, edit words),
  )
  reversed
}

simd fn Codes.reverse_into(self, start: Size, end: Size, edit words: [u64]) {
  with_constant(@width, width => {
    // The codes that don't fill a word are taken from the start, since they'll end up last.
    extra = (end - start) % lanes_in(width)
    span = @span(start + extra, end, width)
    for i, edit word in words[..span.count] {
      word = reverse_lanes(span.word(span.count - 1 - i), width)
    }

    if extra > 0 {
      words[span.count] =
        reverse_lanes(@word_at(start, width) >> ((lanes_in(width) - extra) * width), width)
    }
  })
}

// Flips the same bits in each code.
pub inline fn Codes.flip(edit self, bits: u8) {
  pattern = repeated(bits, @width)
  @edit_words((edit words) => {
    for edit word in words { word ^= pattern }
  })
}

// Replaces each code with its entry in a table, which has to have one for it.
pub fn Codes.translate(edit self, table: [u8]) {
  require table.size <= 1 << @width, every entry in table { Int(entry) < 1 << @width }

  width = @width
  @edit_words((edit words) => translate_words(edit words, table, width))
}

// Changes the words, on all cores if there are many, and then clears the unused lanes.
inline fn Codes.edit_words(edit self, change: pure fn(edit [u64])) {
  if @size <= 2 * job_size {
    change(edit @words)
  } else {
    @words.parallel_chunks(job_words, (_, edit words) => change(edit words))
  }

  @words[@words.size - 1] &= first_lanes(locate(@size, @width).1, @width)
}

// Sets a range of codes to 0.
pub fn Codes.clear(edit self, start: Size, end: Size) {
  require start <= end <= @size

  lanes = lanes_in(@width)
  (first, last) = (start / lanes, end / lanes)
  (before, after) = (first_lanes(start % lanes, @width), ~first_lanes(end % lanes, @width))
  if first == last {
    @words[first] &= before | after
  } else {
    @words[first] &= before
    @words[first + 1..last].fill(0)
    @words[last] &= after
  }
}

// Adds up a number for each job's part of a range, on all cores if there are several jobs.
pub inline fn sum_of_jobs(start: Size, end: Size, sum_of: pure fn(Size, Size) -> Size) -> Size {
  if end - start <= 2 * job_size { return sum_of(start, end) }
  parallel
    .filled_by((end - start).ceil_div(job_size), job => {
      first = start + job * job_size
      sum_of(first, min(first + job_size, end))
    })
    .sum()
}

// Returns how often a code occurs in a range.
pub simd fn Codes.count(self, code: u8, start: Size, end: Size) -> Size {
  require start <= end <= @size

  span = @span(start, end, @width)
  pattern = repeated(code, @width)
  var others: Int =
    count_nonzero((span.tail ^ pattern) & first_lanes(span.tail_lanes, @width), @width)
  for i in 0..span.count { others += count_nonzero(span.word(i) ^ pattern, @width) }
  end - start - others
}

// Returns how many codes differ between two ranges of one size.
pub simd fn Codes.mismatches(
  self,
  start: Size,
  other: Codes,
  other_start: Size,
  size: Size,
) -> Size {
  require other.width == @width, start + size <= @size, other_start + size <= other.size

  ours = @span(start, start + size, @width)
  theirs = other.span(other_start, other_start + size, @width)
  var count: Int = count_nonzero(ours.tail ^ theirs.tail, @width)
  for i in 0..ours.count {
    count += count_nonzero(ours.word(i) ^ theirs.word(i), @width)
  }

  count
}

// The same, for ranges that fit in a word. It's small enough to go in a caller's loop.
pub inline fn Codes.mismatches_in_word(
  self,
  start: Size,
  other: Codes,
  other_start: Size,
  size: Lanes,
) -> Size {
  require 1 <= size <= lanes_in(@width)

  var count: Lanes = 0
  with_constant(@width, width => {
    difference = @word_at(start, width) ^ other.word_at(other_start, width)
    count = count_nonzero(difference >> ((lanes_in(width) - size) * width), width)
  })

  count
}

// Up to this width, it's quicker to count each code in a word than to look at each lane.
pub const max_narrow_width = 3

// Returns how often each code occurs in a range.
pub simd fn Codes.narrow_tally(self, start: Size, end: Size) -> [Int; 1 << max_narrow_width] {
  require start <= end <= @size, @width <= max_narrow_width

  span = @span(start, end, @width)
  var counts = [0; 1 << max_narrow_width]
  with_constant(@width, width => {
    if width > max_narrow_width { return }

    // The tail's unused lanes are zeros, so the count of code 0 is worked out from the others.
    var sums = [0; 1 << max_narrow_width]
    for code in 1..1 << width { sums[code] = count_equal(span.tail, code, width) }
    for i in 0..span.count {
      for code in 1..1 << width { sums[code] += count_equal(span.word(i), code, width) }
    }

    sums[0] = end - start - sums.sum()
    counts = sums
  })

  counts
}

// Returns how often each code occurs in a range, at any width.
pub fn Codes.tally(self, start: Size, end: Size) -> [Int; 256] {
  var counts = [0; 256]
  if end - start <= 2 * job_size {
    @add_tally(start, end, edit counts)
    return counts
  }

  parallel.fold(
    (end - start).ceil_div(job_size),
    64,
    counts,
    (edit sums, job) => {
      first = start + job * job_size
      @add_tally(first, min(first + job_size, end), edit sums)
    },
    (edit sums, take later) => {
      for code in 0..256 { sums[code] += later[code] }
    },
  )
}

// With this many words, it pays to set up a table for several codes at once.
const min_words_for_groups = 512

fn Codes.add_tally(self, start: Size, end: Size, edit counts: [Int; 256]) {
  if @width <= max_narrow_width {
    for code, count in @narrow_tally(start, end) { counts[code] += count }
    return
  }

  span = @span(start, end, @width)
  with_constant(@width, width => {
    if width <= max_narrow_width { return }
    if width <= 5 and span.count >= min_words_for_groups {
      add_pairs(span, width, edit counts)
    } else {
      for i in 0..span.count {
        word = span.word(i)
        for lane in 0..lanes_in(width) { counts[code_in(word, lane, width)] += 1 }
      }
    }
  })

  for lane in 0..span.tail_lanes { counts[code_in(span.tail, lane, @width)] += 1 }
}

// Counts the codes of a span's full words two at a time. The width has to be 4 or 5.
inline fn add_pairs(span: Span, width: Width, edit counts: [Int; 256]) {
  var pairs = [0; 1024]
  for i in 0..span.count {
    word = span.word(i)
    for k in 0..lanes_in(width) / 2 {
      pairs[Int((word >> (2 * k * width)) & last_lanes(2, width))] += 1
    }
  }

  for pair in 0..1 << (2 * width) {
    counts[pair >> width] += pairs[pair]
    counts[pair & ((1 << width) - 1)] += pairs[pair]
  }
}

fn translate_words(edit words: [u64], table: [u8], width: Width) {
  with_constant(width, constant => {
    if words.size >= min_words_for_groups {
      translate_groups(edit words, table, constant, 10 / constant)
    } else {
      translate_groups(edit words, table, constant, 1)
    }
  })
}

// Looks up several lanes at once, which have to fit in ten bits.
inline fn translate_groups(edit words: [u64], table: [u8], width: Width, group_lanes: Lanes) {
  group_width = group_lanes * width
  var group_table = [u16(0); 1024]
  for group in 0..1 << group_width {
    for lane in 0..group_lanes {
      // A group with a code that the table lacks is never looked up.
      entry = table.get((group >> (lane * width)) & ((1 << width) - 1)) else break
      group_table[group] |= u16(entry) << (lane * width)
    }
  }

  for edit word in words {
    var translated = u64(0)
    for group in 0..lanes_in(width).ceil_div(group_lanes) {
      codes = (word >> (group * group_width)) & last_lanes(group_lanes, width)
      translated |= u64(group_table[Int(codes)]) <<% (group * group_width)
    }

    word = translated & all_lanes(width)
  }
}

// Writes the numbers of the windows from `start` on, up to `limit` of them, and returns how many.
// It works a word at a time, so `numbers` needs room for a word's worth.
pub simd fn Codes.windows(self, start: Size, limit: Size, size: Size, edit numbers: [u64]) -> Size {
  var count: Size = 0

  // These shifts are vectorized better if they aren't constants.
  var ups = [0; 8], downs = [0; 8]
  for k in 0..8 { ups[k] = k * @width }
  for k in 0..8 { downs[k] = (7 - k) * @width }

  with_constant(@width, width => {
    lanes = lanes_in(width)
    mask = last_lanes(size, width)

    // Each window ends in `ends`, and starts there or in the word's worth of codes before it.
    var before = @word_at(start, width) >> ((lanes - size) * width)
    (first, skipped) = locate(start + size - 1, width)
    splicer = Splicer(skipped, width)
    word_count = min(limit.ceil_div(lanes), numbers.size / lanes)
    count = min(limit, word_count * lanes)
    for i, word in @words[first..first + word_count] {
      ends = splicer.splice(word, @words.get(first + i + 1) else 0)
      var highs = [u64(0); 8], lows = [u64(0); 8]
      for k in 0..8 { highs[k] = before <<% ups[k] }
      for k in 0..8 { lows[k] = ends >> downs[k] }
      edit out = numbers[i * lanes..(i + 1) * lanes]
      for group in 0..lanes.ceil_div(8) {
        lane = min(8 * group, lanes - 8)
        for k in 0..8 {
          out[lane + k] =
            ((highs[k] <<% (lane * width)) | (lows[k] >> ((lanes - 8 - lane) * width))) & mask
        }
      }

      before = ends <<% width
    }
  })

  count
}

// A range of codes as `count` full words, and then a tail of fewer lanes than a word has. Each full
// word is spliced from two stored ones, by shifts that are the same for the whole range.
type Span { words: [u64], splicer: Splicer, count: Size, tail: u64, tail_lanes: Lanes }
  where words.size == count + 1

// The width is passed so that it can be a constant.
inline fn Codes.span(self, start: Size, end: Size, width: Width) -> Span {
  require start <= end <= @size

  (first, skipped) = locate(start, width)
  (count, tail_lanes) = locate(end - start, width)
  splicer = Splicer(skipped, width)
  words = @words[first..first + count + 1]
  last = splicer.splice(words[count], @words.get(first + count + 1) else 0)
  Span { words, splicer, count, tail: last & first_lanes(tail_lanes, width), tail_lanes }
}

inline fn Span.word(self, index: Size) -> u64 {
  require index < @count

  @splicer.splice(@words[index], @words[index + 1])
}

// Returns a word's worth of codes from any position, with zeros for those past the end. The width
// is passed so that it can be a constant.
inline fn Codes.word_at(self, start: Size, width: Width) -> u64 {
  (index, lane) = locate(start, width)
  Splicer(lane, width).splice(@words[index], @words.get(index + 1) else 0)
}
