// Turns packed symbols back into plain bytes.
part of smallseq

// Work that needs plain bytes takes this many at a time, so that they stay in the cache.
const buffer_size = 16_384

// A job of unpacking writes this many bytes, which is a huge page.
const unpack_job_size = 1 << 21

pub fn Sequence.unpack(self) -> List<u8> {
  claim result == @symbols

  @symbols_in(0, @size(), :kept)
}

pub fn Sequence.unpack_range(self, start: Int, end: Int) -> List<u8> fails OutOfRange {
  claim succeeds == (0 <= start <= end <= @size())
  claim if succeeds { result == @symbols[start..end] }

  @check_range(start, end)
  @symbols_in(start, end, :kept)
}

// Undoes extend_marking_lowercase. A mark on anything but A to Z doesn't show.
pub fn Sequence.unpack_lowercasing_marks(self) -> List<u8> {
  claim result.size == @size()
  claim every at, symbol in @symbols {
    result[at] == if @has_mark(at) { symbol.lower_ascii() } else { symbol }
  }

  @symbols_in(0, @size(), :marked)
}

fn Sequence.symbols_in(self, start: Size, end: Size, lowercase: Lowercase) -> List<u8> {
  proved require start <= end <= @size()
  claim result.size == end - start and @is_text(start, lowercase, result)

  var out = List.filled(end - start, u8(0))
  @text_into(start, lowercase, edit out)
  out
}

// Is this the symbols from `start` on, with the marked ones in lowercase if that's asked for?
spec fn Sequence.is_text(self, start: Int, lowercase: Lowercase, text: [u8]) -> Bool {
  0 <= start
    and start + text.size <= @symbols.size
    and every i, byte in text { byte == @letter(start + i, lowercase) }
}

spec fn Sequence.letter(self, at: Int, lowercase: Lowercase) -> u8 {
  symbol = @symbols.get(at) else 0
  if lowercase is :marked and @has_mark(at) { symbol.lower_ascii() } else { symbol }
}

inline fn Sequence.text_into(self, start: Size, lowercase: Lowercase, edit out: [u8]) {
  proved require start + out.size <= @size()
  claim @is_text(start, lowercase, out)

  if out.size <= unpack_job_size { return @text_in_job(start, lowercase, edit out) }
  out.parallel_chunks(
    unpack_job_size,
    (at, edit part) => @text_in_job(start + at, lowercase, edit part),
  )
}

fn Sequence.text_in_job(self, start: Size, lowercase: Lowercase, edit out: [u8]) {
  proved require start + out.size <= @size()
  claim @is_text(start, lowercase, out)

  if lowercase is :kept { return @unpack_into(start, edit out) }
  var at: Size = 0
  while at < out.size {
    end = min(at + buffer_size, out.size)
    @unpack_into(start + at, edit out[at..end])
    lower_marked(@marks, start + at, edit out[at..end])
    at = end
  }
}

// Calls `visit` with all of the symbols, a buffer at a time.
fn Sequence.each_buffer(self, visit: fn([u8])) {
  var buffer = List.filled(min(@size(), buffer_size), u8(0)), done: Size = 0
  while done < @size() {
    buffer.truncate(@size() - done)
    @unpack_into(done, edit buffer)
    visit(buffer)
    done += buffer.size
  }
}

fn Sequence.unpack_into(self, start: Size, edit out: [u8]) {
  require start + out.size <= @size()

  claim out == @symbols[start..start + out.size]

  end = start + out.size
  @codes.decode(start, symbol_table(@alphabet), edit out)
  runs = @exceptions.overlapping(start, end)

  for done, whole in runs {
    invariant every at in start..end {
      out[at - start] == @symbols[at] or any later in runs[done..] { later.start <= at < later.end }
    }

    run = clip(whole, start, end)

    out[run.start - start..run.end - start].fill(run.symbol)
  }
}

// Lowercases the marked symbols of some text that's at `start` in its sequence.
simd fn lower_marked(marks: Edges, start: Size, edit text: [u8]) {
  claim every i, symbol in old text {
    text[i] == if marks.has(start + i) { symbol.lower_ascii() } else { symbol }
  }

  var walk = marks.walk(start, start + text.size)
  while walk.next_stretch() is some((first, last)) {
    decreases walk.steps_left()

    invariant every i, symbol in old text {
      text[i]
        == if start + i < walk.at and marks.has(start + i) { symbol.lower_ascii() } else { symbol }
    }

    lower_all(edit text[first - start..last - start])
  }
}

inline fn lower_all(edit stretch: [u8]) {
  claim every i, symbol in old stretch { stretch[i] == symbol.lower_ascii() }

  if stretch.size < row_size {
    for edit symbol in stretch { symbol = symbol.lower_ascii() }
    return
  }

  // The last row overlaps the one before, so it's read before that's written.
  var last_row = row_at(stretch, stretch.size - row_size)
  for at in 0..stretch.size / row_size {
    for k in 0..row_size {
      stretch[at * row_size + k] = stretch[at * row_size + k].lower_ascii()
    }
  }

  for k in 0..row_size { last_row[k] = last_row[k].lower_ascii() }
  stretch[stretch.size - row_size..].copy_from(last_row)
}
