// Gives each window one number, whichever strand it's read from.
part of smallseq

// A window's other reading is its symbols in reverse order, each replaced by its opposite.
pub type Reading = own | other

pub type CanonicalWindow =
  // A window's position, the smaller of its readings' numbers, and which had it. A tie is `:own`.
  | number(Size, u64, Reading)
  // Each window that starts in this range has a reading with a symbol that's outside the alphabet.
  // The range is as long as it can be.
  | skipped(Size, Size)

// An iterator that accounts for every window once, in order. Like `Windows`, it owns no memory,
// and its `where` takes the guards out of a caller's loop.
pub type CanonicalWindows {
  windows: Windows,
  other: OtherReading,
  position: Size,  // The windows that are yet to be accounted for start here.
  ready: Size,  // Those before this are in the batch, and their readings both have numbers.
  others: [u64; batch_size],  // The numbers of their other readings.
} where windows.first <= position <= ready <= windows.stop and ready - windows.first <= batch_size

// Returns every window of `size` symbols, with the same number as its other reading.
pub fn Sequence.canonical_windows(self, size: Int, opposites: Opposites) -> CanonicalWindows
    fails BadWindowSize {
  CanonicalWindows.new(@windows(size), @alphabet, opposites)
}

// The same for those that lie wholly within a range. Their positions are in the whole sequence.
pub fn Sequence.canonical_windows_in(
  self,
  size: Int,
  opposites: Opposites,
  start: Int,
  end: Int,
) -> CanonicalWindows fails BadWindowSize | OutOfRange {
  CanonicalWindows.new(@windows_in(size, start, end), @alphabet, opposites)
}

fn CanonicalWindows.new(
  take windows: Windows,
  alphabet: Alphabet,
  opposites: Opposites,
) -> CanonicalWindows {
  (start, other) = (windows.first, OtherReading.new(alphabet, opposites, windows.size))
  CanonicalWindows { windows, other, position: start, ready: start, others: [0; batch_size] }
}

pub CanonicalWindows is Iterator {
  fn next(edit self) -> CanonicalWindow? {
    claim @windows.stop == old @windows.stop

    // Any loop over the windows ends. An importer's proof can use this, since it names only fields.
    claim result is none or old @position < @position <= @windows.stop

    // This is compiled into the caller's loop, so it only hands out a window that's ready.
    start = @position
    if start < @ready { return @give(start) }
    if start == @windows.stop { return none }
    @find_ready()
    if @position > start { :skipped(start, @position) } else { @give(start) }
  }
}

inline fn CanonicalWindows.give(edit self, at: Size) -> CanonicalWindow {
  require at == @position and at < @ready

  index = at - @windows.first
  (own, other) = (@windows.numbers[index], @others[index])
  @position = at + 1
  :number(at, min(own, other), if own <= other { :own } else { :other })
}

// Moves on to the first window whose readings both have numbers, or else to the stop. That window
// is then ready, and so are those after it in its batch, up to any that has to be skipped.
fn CanonicalWindows.find_ready(edit self) {
  while @windows.next() is some(window) {
    :number(at, own) = window else continue
    @others[at - @windows.first] = @other.move_to(at, own) else continue
    after = @windows.given
    count = @other.slide(@windows.numbers[after..@windows.count], edit @others[after..])
    @windows.given += count
    (@position, @ready) = (at, at + 1 + count)
    return
  }

  (@position, @ready) = (@windows.stop, @windows.stop)
}
