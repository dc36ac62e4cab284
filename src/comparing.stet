// Compares ranges of two sequences.
part of smallseq

// Two sequences are equal if they have the same symbols and marks, whatever their alphabets.
pub Sequence is Equal {
  fn equals(self, other: Sequence) -> Bool {
    claim result == (@symbols == other.symbols and @flags() == other.flags())

    if @size() != other.size() { return false }
    proof if @flags() == other.flags() { @same_flags_are_same_marks(other) }
    if @marks != other.marks { return false }
    proof plain.none_or_all_differ(@symbols, other.symbols)
    if not is_same(@alphabet, other.alphabet) { return @any_mismatches(0, other, 0, @size()) == 0 }
    proof @one_way_to_store(other)
    @exceptions == other.exceptions and @codes == other.codes
  }
}

// Counts the places where a range differs from the one of the same size at `other_start` in another
// sequence, or in this one. Marks are ignored, and an exception matches only the same symbol.
//
// It's fastest if the two have the same alphabet. Otherwise it unpacks them, a buffer at a time.
pub inline fn Sequence.mismatches(
  self,
  start: Int,
  end: Int,
  other: Sequence,
  other_start: Int,
) -> Size fails OutOfRange {
  claim succeeds
    == (0 <= start <= end <= @size() and 0 <= other_start <= other.size() - (end - start))
  claim if succeeds {
    result
      == differences(@symbols[start..end], other.symbols[other_start..other_start + end - start])
  }

  @check_range(start, end)
  size = end - start

  // An end that would overflow is out of range, and so is the largest Int.
  other.check_range(other_start, other_start.saturating_add(size))
  is_in_word = size <= lanes_in(@codes.width)
  if not is_in_word {
    @prefetch(start, end)
    other.prefetch(other_start, other_start + size)
  }

  if 1 <= size <= job_size
      and is_same(@alphabet, other.alphabet)
      and @exceptions.is_clear(start, end)
      and other.exceptions.is_clear(other_start, other_start + size) {
    proof @codes_differ_as_symbols_do(start, other, other_start, size)
    if is_in_word {
      return @codes.mismatches_in_word(start, other.codes, other_start, size)
    }

    return @codes.mismatches(start, other.codes, other_start, size)
  }

  @any_mismatches(start, other, other_start, size)
}

// Starts to load a range of a sequence that's too long to stay in the cache, so that its codes and
// its runs are waited for together. That includes its marks, since a place that's compared is often
// sliced out next.
inline fn Sequence.prefetch(self, start: Size, end: Size) {
  if @size() <= job_size { return }
  @codes.prefetch(start, end)
  @marks.prefetch(start)
}

fn Sequence.any_mismatches(
  self,
  start: Size,
  other: Sequence,
  other_start: Size,
  size: Size,
) -> Size {
  proved require start + size <= @size() and other_start + size <= other.size()
  claim result
    == differences(@symbols[start..start + size], other.symbols[other_start..other_start + size])

  if is_one_job(size) { return @mismatches_in_job(start, other, other_start, size) }
  counts = by_jobs(
    0,
    size,
    (first, last) => @mismatches_in_job(start + first, other, other_start + first, last - first),
  )

  spec (a, b) = (@symbols[start..start + size], other.symbols[other_start..other_start + size])
  prove every job, count in counts {
    (first, last) = (job_start(job, 0, size), job_start(job + 1, 0, size))
    count == differences(a[first..last], b[first..last])
  }

  prove every job in 0..=counts.size {
    counts[..job].sum() == differences(a[..job_start(job, 0, size)], b[..job_start(job, 0, size)])
  }

  counts.sum()
}

fn Sequence.mismatches_in_job(
  self,
  start: Size,
  other: Sequence,
  other_start: Size,
  size: Size,
) -> Size {
  proved require start + size <= @size() and other_start + size <= other.size()
  claim result
    == differences(@symbols[start..start + size], other.symbols[other_start..other_start + size])

  if is_same(@alphabet, other.alphabet) {
    @packed_mismatches(start, other, other_start, size)
  } else {
    @unpacked_mismatches(start, other, other_start, size)
  }
}

// Splits the ranges wherever a run of either starts or ends. Codes are compared only where neither
// side has an exception, so the filler is never looked at.
fn Sequence.packed_mismatches(
  self,
  start: Size,
  other: Sequence,
  other_start: Size,
  size: Size,
) -> Size {
  proved require start + size <= @size() and other_start + size <= other.size()
  proved require @alphabet.symbols == other.alphabet.symbols
  claim result
    == differences(@symbols[start..start + size], other.symbols[other_start..other_start + size])

  spec (a, b) = (@symbols[start..start + size], other.symbols[other_start..other_start + size])
  var ours = @exceptions.cursor(start, start + size)
  var theirs = other.exceptions.cursor(other_start, other_start + size)
  var done = 0, count = 0
  while done < size {
    decreases size - done

    // Each step covers a stretch in which neither side starts or ends a run.
    invariant 0 <= done <= size and count == differences(a[..done], b[..done])

    (our_symbol, our_size) = ours.ahead(start + done)
    (their_symbol, their_size) = theirs.ahead(other_start + done)
    step = min(our_size, their_size)
    proof plain.differences_add_up(a, b, done, done + step)
    proof @comparing_stretches(
      start + done,
      other,
      other_start + done,
      step,
      our_symbol,
      their_symbol,
    )
    if our_symbol != their_symbol {
      // If only one side has an exception, the other's symbol is in the alphabet, and so differs.
      count += step
    } else if our_symbol is none {
      count += @codes.mismatches(start + done, other.codes, other_start + done, step)
    }

    done += step
  }

  count
}

fn Sequence.unpacked_mismatches(
  self,
  start: Size,
  other: Sequence,
  other_start: Size,
  size: Size,
) -> Size {
  proved require start + size <= @size() and other_start + size <= other.size()
  claim result
    == differences(@symbols[start..start + size], other.symbols[other_start..other_start + size])

  spec (a, b) = (@symbols[start..start + size], other.symbols[other_start..other_start + size])
  var ours = List.filled(min(size, buffer_size), u8(0)), theirs = List.filled(ours.size, u8(0))
  var done: Size = 0, count = 0
  while done < size {
    invariant done <= size
      and ours.size == theirs.size
      and count == differences(a[..done], b[..done])

    ours.truncate(size - done)
    theirs.truncate(size - done)
    @unpack_into(start + done, edit ours)
    other.unpack_into(other_start + done, edit theirs)
    count += differing_bytes(ours, theirs)
    done += ours.size
  }

  count
}

simd fn differing_bytes(a: [u8], b: [u8]) -> Size {
  require a.size == b.size

  claim result == differences(a, b)

  var count = 0
  for i, byte in a { count += Int(byte != b[i]) }

  count
}
