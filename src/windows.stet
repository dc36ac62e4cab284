// Slides a short window along a sequence, and gives each one as a number.
part of smallseq

pub type Window =
  // A window's position, and its codes as the digits of a number, with the first as the highest.
  | number(Size, u64)
  // Each window that starts in this range contains an exception. The range is as long as it can be.
  | skipped(Size, Size)

// A window has to have a symbol, and to fit in 64 bits.
pub data BadWindowSize { size: Int, max_size: Size }

BadWindowSize is Shown {
  fn text(self) -> Text {
    "a window needs 1 to {@max_size} symbols of this alphabet, not {@size}"
  }
}

// An iterator that accounts for every window once, in order.
pub type Windows {
  codes: read Codes,
  size: Size,
  mask: u64,
  at: Size,           // Where the next window starts.
  stop: Size,         // No window starts here or later.
  clear_until: Size,  // The windows from `at` up to here are known to have no exception.
  runs: [Run],        // The exceptions that haven't been passed.
  number: u64,        // While the way is clear, this ends with all but the next window's last code.
  reader: Reader,     // And this is at that code.
}

// Returns every window of `size` symbols.
pub fn Sequence.windows(self, size: Int) -> Windows fails BadWindowSize {
  @windows_between(size, 0, @size())
}

// Returns the windows that lie wholly within a range. Their positions are in the whole sequence.
pub fn Sequence.windows_in(self, size: Int, start: Int, end: Int) -> Windows
    fails BadWindowSize | OutOfRange {
  claim succeeds == (0 <= start <= end <= @size() and 1 <= size <= @alphabet.max_window_size())

  @check_range(start, end)
  @windows_between(size, start, end)
}

pub Windows is Iterator {
  inline fn next(edit self) -> Window? {
    if @at >= @clear_until {
      if @at >= @stop { return none }
      first = @at
      @pass_exceptions()
      if @at > first { return :skipped(first, @at) }
    }

    @shift_in()
    @at += 1
    :number(@at - 1, @number & @mask)
  }
}

fn Sequence.windows_between(self, size: Int, start: Size, end: Size) -> Windows
    fails BadWindowSize {
  max_size = @alphabet.max_window_size()
  if not (1 <= size <= max_size) { fail BadWindowSize { size, max_size } }
  Windows {
    codes: @codes,
    size,
    mask: first_lanes(size, @alphabet.width),
    at: start,
    stop: max(end - size + 1, 0),
    clear_until: start,
    runs: @exceptions.overlapping(start, end),
    number: 0,
    reader: @codes.reader(start),
  }
}

// Moves to the first window from here on that has no exception, or else to the stop.
inline fn Windows.pass_exceptions(edit self) {
  while not @runs.is_empty() and @runs[0].start < @at + @size {
    @at = min(@runs[0].end, @stop)
    @runs = @runs[1..]
  }

  if @at == @stop { return }
  @clear_until = if @runs.first() is some(run) { run.start - @size + 1 } else { @stop }
  @reader = @codes.reader(@at)
  for _ in 1..@size { @shift_in() }
}

inline fn Windows.shift_in(edit self) {
  @number = (@number <<% @reader.width) | u64(@reader.next())
}
