// Slides a short window along a sequence, and gives each one as a number.
part of smallseq

pub type Window =
  // A window's position, and its codes as the digits of a number, with the first as the highest.
  | number(Size, u64)
  // Each window that starts in this range contains an exception. The range is as long as it can be.
  | skipped(Size, Size)

// A window has to have a symbol, and to fit in 64 bits.
pub data BadWindowSize { size: Int, max_size: Size }

BadWindowSize is Shown {
  fn text(self) -> Text {
    "a window needs 1 to {@max_size} symbols of this alphabet, not {@size}"
  }
}

// Up to this many numbers are worked out at a time.
const batch_size = 256

// An iterator that accounts for every window once, in order. It owns no memory, so that a caller
// can loop over one twice. Its `where` takes the guards out of that loop.
pub type Windows {
  codes: read Codes,
  size: Size,
  stop: Size,   // No window starts here or later.
  runs: [Run],  // The exceptions that haven't been passed.
  first: Size,  // Where the batch's first window starts.
  count: Size,  // How many numbers the batch has.
  given: Size,  // How many of those have been returned.
  numbers: [u64; batch_size],
  strand: ProofOnly<Strand>,
} where count <= batch_size and first + count <= stop
  claim @codes.width == @strand.alphabet.width
    and @codes.list() == codes_for(@strand.alphabet.symbols, @strand.symbols)
  claim @size == @strand.size and 1 <= @size <= lanes_in(@codes.width) and @given <= @count
  claim @first >= @stop or @stop + @size - 1 <= @strand.symbols.size
  claim every at in @first..@first + @count {
    not @strand.has_exception(at) and @strand.number(at) == @numbers[at - @first]
  }
  claim @first + @count >= @stop or are_ahead(@runs, @strand, @first + @count, @stop + @size - 1)

// The windows that are yet to be accounted for start here, and up to but not including `stop`.
pub spec fn Windows.position(self) -> Int { @first + @given }

// Has an iterator yet to account for any of the windows of this size in a range?
pub spec fn Windows.is_new(self, sequence: Sequence, size: Int, start: Int, end: Int) -> Bool {
  @strand == Strand { symbols: sequence.symbols, alphabet: sequence.alphabet, size }
    and @position() == start
    and @stop == max(end - size + 1, start)
}

// Are these just the runs of exceptions that reach into a range, and in order?
spec fn are_ahead(runs: [Run], strand: Strand, start: Int, end: Int) -> Bool {
  opaque

  (alphabet, symbols) = (strand.alphabet.symbols, strand.symbols)
  (every run in runs {
    max(run.start, start) < min(run.end, end)
      and every at in run.start..run.end { exception_at(alphabet, symbols, at) is not none }
  })
    and (every j in 0..runs.size {
      every i in 0..j { runs[i].end <= runs[j].start }
    })
    and every at in start..end {
      exception_at(alphabet, symbols, at) is none or any run in runs { run.start <= at < run.end }
    }
}

// Returns every window of `size` symbols.
pub fn Sequence.windows(self, size: Int) -> Windows fails BadWindowSize {
  claim succeeds == (1 <= size <= 64 / @alphabet.width)
  claim if succeeds { result.is_new(self, size, 0, @size()) }

  @windows_between(size, 0, @size())
}

// Returns the windows that lie wholly within a range. Their positions are in the whole sequence.
pub fn Sequence.windows_in(self, size: Int, start: Int, end: Int) -> Windows
    fails BadWindowSize | OutOfRange {
  claim succeeds == (0 <= start <= end <= @size() and 1 <= size <= @alphabet.max_window_size())
  claim if succeeds { result.is_new(self, size, start, end) }

  @check_range(start, end)
  @windows_between(size, start, end)
}

pub Windows is Iterator {
  // The optimizer inlines this. If it said `inline`, a caller's proof that its loop ends would go
  // by the body and not the claims, and that often fails.
  fn next(edit self) -> Window? {
    spec from = (old self).position()

    claim @strand == old @strand and @stop == old @stop

    // Any loop over the windows ends. An importer's proof can use this, since it names only fields.
    claim result is none or old @first + old @given < @first + @given <= @stop

    // Each call takes up where the last one left off, until every window is accounted for.
    claim (result is none) == (from >= @stop)
    claim if result is none { @position() == from }
    claim if result is some(:number(at, number)) {
      at == from
        and @position() == at + 1
        and not @strand.has_exception(at)
        and @strand.number(at) == number
    }

    claim if result is some(:skipped(start, end)) {
      start == from
        and @position() == end
        and start < end <= @stop
        and (every at in start..end { @strand.has_exception(at) })
        and (end == @stop or not @strand.has_exception(end))
    }

    // This is compiled into the caller's loop, so it only hands out a number that's ready.
    (first, given) = (@first, @given)
    if given < @count {
      @given = given + 1
      return :number(first + given, @numbers[given])
    }

    start = first + given
    if start >= @stop { return none }
    (clear_from, passed) = pass_exceptions(@runs, start, @stop, @size, @strand)
    @runs = @runs[passed..]
    if clear_from > start {
      (@first, @count, @given) = (clear_from, 0, 0)

      return :skipped(start, clear_from)
    }

    clear_until = if @runs.first() is some(run) { run.start - @size + 1 } else { @stop }
    proof @strand.numbers_go_by_codes()
    count = @codes.windows(start, clear_until - start, @size, edit @numbers)
    (@first, @count, @given) = (start, count, 1)
    :number(start, @numbers[0])
  }
}

fn Sequence.windows_between(self, size: Int, start: Size, end: Size) -> Windows
    fails BadWindowSize {
  proved require start <= end <= @size()
  claim succeeds == (1 <= size <= 64 / @alphabet.width)
  claim if succeeds { result.is_new(self, size, start, end) }

  max_size = @alphabet.max_window_size()
  if not (1 <= size <= max_size) { fail BadWindowSize { size, max_size } }
  stop = max(end - size + 1, start)
  runs = @exceptions.overlapping(start, end)
  Windows {
    codes: @codes,
    size,
    stop,
    runs,
    first: start,
    count: 0,
    given: 0,
    numbers: [0; batch_size],
    strand: proof_only(Strand { symbols: @symbols, alphabet: @alphabet, size }),
  }
}

// Returns where the first window from `start` on that has no exception starts, or else the stop,
// and how many runs are before it.
inline fn pass_exceptions(
  runs: [Run],
  start: Size,
  stop: Size,
  size: Size,
  strand: ProofOnly<Strand>,
) -> (Size, Size) {
  proved require start < stop and size >= 1 and size == strand.size
  proved require are_ahead(runs, strand, start, stop + size - 1)
  claim start <= result.0 <= stop and result.1 <= runs.size
  claim every at in start..result.0 { strand.has_exception(at) }
  claim result.0 == stop or are_ahead(runs[result.1..], strand, result.0, stop + size - 1)
  claim result.1 == runs.size or runs[result.1].start >= result.0 + size

  var at = start, passed: Size = 0
  while passed < runs.size and runs[passed].start < at + size {
    // Each window that's been passed reaches into one of the runs that have.
    invariant every earlier in start..at { strand.has_exception(earlier) }

    at = min(runs[passed].end, stop)
    passed += 1
  }

  (at, passed)
}
