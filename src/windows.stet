// Slides a short window along a sequence, and gives each one as a number.
part of smallseq

pub type Window =
  // A window's position, and its codes as the digits of a number, with the first as the highest.
  | number(Size, u64)
  // Each window that starts in this range contains an exception. The range is as long as it can be.
  | skipped(Size, Size)

// A window has to have a symbol, and to fit in 64 bits.
pub data BadWindowSize { size: Int, max_size: Size }

BadWindowSize is Shown {
  fn text(self) -> Text {
    "a window needs 1 to {@max_size} symbols of this alphabet, not {@size}"
  }
}

// Up to this many numbers are worked out at a time.
const batch_size = 256

// An iterator that accounts for every window once, in order. It owns no memory, so that a caller
// can loop over one twice. Its `where` takes the guards out of that loop.
pub type Windows {
  codes: read Codes,
  size: Size,
  stop: Size,   // No window starts here or later.
  runs: [Run],  // The exceptions that haven't been passed.
  first: Size,  // Where the batch's first window starts.
  count: Size,  // How many numbers the batch has.
  given: Size,  // How many of those have been returned.
  numbers: [u64; batch_size],
} where count <= batch_size and first + count <= stop

// Returns every window of `size` symbols.
pub fn Sequence.windows(self, size: Int) -> Windows fails BadWindowSize {
  @windows_between(size, 0, @size())
}

// Returns the windows that lie wholly within a range. Their positions are in the whole sequence.
pub fn Sequence.windows_in(self, size: Int, start: Int, end: Int) -> Windows
    fails BadWindowSize | OutOfRange {
  claim succeeds == (0 <= start <= end <= @size() and 1 <= size <= @alphabet.max_window_size())

  @check_range(start, end)
  @windows_between(size, start, end)
}

pub Windows is Iterator {
  inline fn next(edit self) -> Window? {
    // This is compiled into the caller's loop, so it only hands out a number that's ready.
    (first, given) = (@first, @given)
    if given < @count {
      @given = given + 1
      return :number(first + given, @numbers[given])
    }

    start = first + given
    if start >= @stop { return none }
    clear_from = @pass_exceptions(start)
    if clear_from > start {
      (@first, @count, @given) = (clear_from, 0, 0)
      return :skipped(start, clear_from)
    }

    clear_until = if @runs.first() is some(run) { run.start - @size + 1 } else { @stop }
    count = @codes.windows(start, clear_until - start, @size, edit @numbers)
    (@first, @count, @given) = (start, count, 1)
    :number(start, @numbers[0])
  }
}

fn Sequence.windows_between(self, size: Int, start: Size, end: Size) -> Windows
    fails BadWindowSize {
  max_size = @alphabet.max_window_size()
  if not (1 <= size <= max_size) { fail BadWindowSize { size, max_size } }
  stop = max(end - size + 1, start)
  Windows {
    codes: @codes,
    size,
    stop,
    runs: @exceptions.overlapping(start, end),
    first: start,
    count: 0,
    given: 0,
    numbers: [0; batch_size],
  }
}

// Returns where the first window from `start` on that has no exception starts, or else the stop.
inline fn Windows.pass_exceptions(edit self, start: Size) -> Size {
  var at = start
  while not @runs.is_empty() and @runs[0].start < at + @size {
    at = min(@runs[0].end, @stop)
    @runs = @runs[1..]
  }

  at
}
