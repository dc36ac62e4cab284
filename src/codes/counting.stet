// Counts codes and mismatches, a word at a time.
part of codes

// Returns how often a code occurs in a range.
pub fn Codes.count(self, code: u8, start: Size, end: Size) -> Size {
  proved require start <= end <= @size
  claim result == occurrences(@list()[start..end], code)

  if is_one_job(end - start) { return @count_in_job(code, start, end) }
  counts = by_jobs(start, end, (first, last) => @count_in_job(code, first, last))
  prove every job in 0..=counts.size {
    counts[..job].sum() == occurrences(@list()[start..job_start(job, start, end)], code)
  } by {
    if job > 0 {
      plain.occurrences_add_up(
        @list(),
        start,
        job_start(job - 1, start, end),
        job_start(job, start, end),
      )
    }
  }

  counts.sum()
}

simd fn Codes.count_in_job(self, code: u8, start: Size, end: Size) -> Size {
  require start <= end <= @size

  claim result == occurrences(@list()[start..end], code)

  spec lanes = lanes_in(@width)
  span = @span(start, end, @width)
  pattern = repeated(code, @width)
  var others: Int =
    count_nonzero((span.tail ^ pattern) & first_lanes(span.tail_lanes, @width), @width)
  proof word_spec.counting_by_xor(span.codes, span.count * lanes, span.tail_lanes, code, @width)
  spec in_tail = others
  for i in 0..span.count {
    invariant others == in_tail + i * lanes - occurrences(span.codes[..i * lanes], code)

    proof span.has_word(i)
    proof word_spec.counting_by_xor(span.codes, i * lanes, lanes, code, @width)
    proof plain.occurrences_add_up(span.codes, 0, i * lanes, (i + 1) * lanes)
    others += count_nonzero(span.word(i) ^ pattern, @width)
  }

  proof plain.occurrences_add_up(span.codes, 0, span.count * lanes, end - start)
  end - start - others
}

// Returns how many codes differ between two ranges of one size.
pub simd fn Codes.mismatches(
  self,
  start: Size,
  other: Codes,
  other_start: Size,
  size: Size,
) -> Size {
  require other.width == @width, start + size <= @size, other_start + size <= other.size

  claim result
    == differences(@list()[start..start + size], other.list()[other_start..other_start + size])

  spec lanes = lanes_in(@width)
  ours = @span(start, start + size, @width)
  theirs = other.span(other_start, other_start + size, @width)
  var count: Int = count_nonzero(ours.tail ^ theirs.tail, @width)
  proof word_spec.comparing_by_xor(ours.codes, theirs.codes, ours.count * lanes, @width)
  spec in_tail = count
  for i in 0..ours.count {
    invariant count == in_tail + differences(ours.codes[..i * lanes], theirs.codes[..i * lanes])

    proof ours.has_word(i)
    proof word_spec.comparing_by_xor(ours.codes, theirs.codes, i * lanes, @width)
    proof plain.differences_add_up(ours.codes, theirs.codes, i * lanes, (i + 1) * lanes)
    count += count_nonzero(ours.word(i) ^ theirs.word(i), @width)
  }

  proof plain.differences_add_up(ours.codes, theirs.codes, ours.count * lanes, size)
  count
}

// The same, for ranges that fit in a word. It's small enough to go in a caller's loop.
pub inline fn Codes.mismatches_in_word(
  self,
  start: Size,
  other: Codes,
  other_start: Size,
  size: Lanes,
) -> Size {
  require 1 <= size <= lanes_in(@width)

  proved require other.width == @width
    and start + size <= @size
    and other_start + size <= other.size
  claim result
    == differences(@list()[start..start + size], other.list()[other_start..other_start + size])

  proof word_spec.comparing_heads(@list(), start, other.list(), other_start, size, @width)
  var count: Lanes = 0
  with_constant(@width, width => {
    difference = @word_at(start, width) ^ other.word_at(other_start, width)
    count = count_nonzero(difference >> ((lanes_in(width) - size) * width), width)
  })

  count
}

// Up to this width, it's quicker to count each code in a word than to look at each lane.
pub const max_narrow_width = 3

// Returns how often each code occurs in a range.
pub simd fn Codes.narrow_tally(self, start: Size, end: Size) -> [Int; 1 << max_narrow_width] {
  require start <= end <= @size, @width <= max_narrow_width

  claim every code, count in result { count == occurrences(@list()[start..end], code) }

  span = @span(start, end, @width)
  var counts = [0; 1 << max_narrow_width]
  with_constant(@width, width => {
    if width <= max_narrow_width { counts = span.narrow_tally(width) }
  })

  counts
}

inline fn Span.narrow_tally(self, width: Width) -> [Int; 1 << max_narrow_width] {
  proved require width == @width and width <= max_narrow_width
  claim every code, count in result { count == occurrences(@codes, code) }

  // The tail's unused lanes are zeros, so the count of code 0 is worked out from the others.
  spec lanes = lanes_in(width)
  spec tail = @codes[@count * lanes..]
  var sums = [0; 1 << max_narrow_width]
  proof word_spec.counting(@codes, @count * lanes, lanes, width)
  add_each_code(@tail, width, edit sums)
  for i in 0..@count {
    invariant every code, sum in sums {
      sum
        == if 1 <= code < 1 << width {
          occurrences(tail, code) + occurrences(@codes[..i * lanes], code)
        } else {
          0
        }
    }

    proof word_spec.counting(@codes, i * lanes, lanes, width)
    proof plain.occurrences_add_up(@codes, 0, i * lanes, (i + 1) * lanes)
    add_each_code(@word(i), width, edit sums)
  }

  prove every code in 1..8 { sums[code] == occurrences(@codes, code) }
  proof eight_codes_add_up(@codes)
  prove sums.sum() == sums[1] + sums[2] + sums[3] + sums[4] + sums[5] + sums[6] + sums[7]
  sums[0] = @count * lanes_in(width) + @tail_lanes - sums.sum()
  sums
}

// Counts each code but 0 in a word.
inline fn add_each_code(word: u64, width: Width, edit sums: [Int; 1 << max_narrow_width]) {
  proved require width <= max_narrow_width
  claim every code, sum in old sums {
    sums[code]
      == sum
        + if 1 <= code < 1 << width { lanes_with(word, code, lanes_in(width), width) } else { 0 }
  }

  for code in 1..1 << width { sums[code] += count_equal(word, code, width) }
}

// Returns how often each code occurs in a range, at any width.
pub fn Codes.tally(self, start: Size, end: Size) -> [Int; 256] {
  proved require start <= end <= @size
  claim every code, count in result { count == occurrences(@list()[start..end], code) }

  if is_one_job(end - start) { return @tally_in_job(start, end) }
  tallies = by_jobs(start, end, (first, last) => @tally_in_job(first, last))
  var counts = [0; 256]
  for job, tally in tallies {
    invariant every code, count in counts {
      count == occurrences(@list()[start..job_start(job, start, end)], code)
    }

    proof plain.occurrences_add_up(
      @list(),
      start,
      job_start(job, start, end),
      job_start(job + 1, start, end),
    )
    for code in 0..256 { counts[code] += tally[code] }
  }

  counts
}

fn Codes.tally_in_job(self, start: Size, end: Size) -> [Int; 256] {
  proved require start <= end <= @size
  claim every code, count in result { count == occurrences(@list()[start..end], code) }

  var counts = [0; 256]
  if @width <= max_narrow_width {
    counts[..1 << max_narrow_width].copy_from(@narrow_tally(start, end))
    prove every code in 8..256 { occurrences(@list()[start..end], code) == 0 }
    return counts
  }

  span = @span(start, end, @width)
  with_constant(@width, width => {
    if width <= max_narrow_width { return }
    if width <= 5 and span.count >= min_words_for_groups {
      span.add_pairs(width, edit counts)
    } else {
      span.add_words(width, edit counts)
    }
  })

  spec whole = span.count * lanes_in(@width)
  proof word_spec.counting(span.codes, whole, span.tail_lanes, @width)
  proof plain.occurrences_add_up(span.codes, 0, whole, end - start)
  add_lanes(span.tail, span.tail_lanes, @width, edit counts)
  counts
}

// Counts the codes of a span's full words one at a time.
inline fn Span.add_words(self, width: Width, edit counts: [Int; 256]) {
  spec lanes = lanes_in(width)

  proved require width == @width
  claim every code, count in old counts {
    counts[code] == count + occurrences(@codes[..@count * lanes], code)
  }

  for i in 0..@count {
    invariant every code, count in old counts {
      counts[code] == count + occurrences(@codes[..i * lanes], code)
    }

    proof word_spec.counting(@codes, i * lanes, lanes, width)
    add_lanes(@word(i), lanes_in(width), width, edit counts)
  }
}

inline fn add_lanes(word: u64, lanes: Lanes, width: Width, edit counts: [Int; 256]) {
  claim every code, count in old counts {
    counts[code] == count + lanes_with(word, code, lanes, width)
  }

  for lane in 0..lanes { counts[code_in(word, lane, width)] += 1 }
}

// The same as add_words, two codes at a time. The width has to be 4 or 5.
inline fn Span.add_pairs(self, width: Width, edit counts: [Int; 256]) {
  spec lanes = lanes_in(width)
  spec pair_count = 1 << (2 * width)

  proved require width == @width and 4 <= width <= 5
  claim every code, count in old counts {
    counts[code] == count + occurrences(@codes[..@count * lanes], code)
  }

  var pairs = [0; 1024]

  for i in 0..@count {
    invariant every code in 0..256 {
      count_by_pairs(pairs, pair_count, code, width) == occurrences(@codes[..i * lanes], code)
    }

    proof word_spec.counting(@codes, i * lanes, lanes, width)
    add_pairs_in(@word(i), width, edit pairs)
  }

  for pair in 0..1 << (2 * width) {
    invariant every code, count in old counts {
      counts[code] == count + count_by_pairs(pairs, pair, code, width)
    }

    counts[pair >> width] += pairs[pair]
    counts[pair & ((1 << width) - 1)] += pairs[pair]
  }
}

inline fn add_pairs_in(word: u64, width: Width, edit pairs: [Int; 1024]) {
  spec lanes = lanes_in(width)
  spec pair_count = 1 << (2 * width)

  proved require 4 <= width <= 5
  claim every code in 0..256 {
    count_by_pairs(pairs, pair_count, code, width)
      == count_by_pairs(old pairs, pair_count, code, width) + lanes_with(word, code, lanes, width)
  }

  for k in 0..lanes_in(width) / 2 {
    invariant every code in 0..256 {
      count_by_pairs(pairs, pair_count, code, width) + lanes_with(word, code, lanes - 2 * k, width)
        == count_by_pairs(old pairs, pair_count, code, width) + lanes_with(word, code, lanes, width)
    }

    pair = pair_in(word, k, width)
    prove every code in 0..256 {
      lanes_with(word, code, lanes - 2 * k, width)
        == lanes_with(word, code, lanes - 2 * k - 2, width)
          + Int(pair >> width == code)
          + Int(pair & ((1 << width) - 1) == code)
    } by {
      unfold lanes_with(word, code, lanes - 2 * k, width) 2
    }

    proof one_more_pair(pairs, pair, pair_count, width)
    pairs[pair] += 1
  }
}

// Returns two neighboring codes of a word as one number. The pairs are counted from its end.
inline fn pair_in(word: u64, index: Size, width: Width) -> Size {
  proved require 4 <= width <= 5 and index < lanes_in(width) / 2
  claim result < 1 << (2 * width)
  claim result >> width == lane_of(word, lanes_in(width) - 2 * index - 2, width)
  claim result & ((1 << width) - 1) == lane_of(word, lanes_in(width) - 2 * index - 1, width)

  Int((word >> (2 * index * width)) & last_lanes(2, width))
}

// How often a code occurs, going by the counts of the first `size` pairs.
spec fn count_by_pairs(pairs: [Int], size: Int, code: Int, width: Width) -> Int {
  if size <= 0 or size > min(pairs.size, 1024) { return 0 }
  (pair, count) = (size - 1, pairs[size - 1])
  count_by_pairs(pairs, pair, code, width)
    + (if pair >> width == code { count } else { 0 })
    + (if pair & ((1 << width) - 1) == code { count } else { 0 })
}
