// Gives each window one number, whichever strand it's read from.
part of smallseq

// A window's other reading is its symbols in reverse order, each replaced by its opposite.
pub type Reading = own | other

pub type CanonicalWindow =
  // A window's position, the smaller of its readings' numbers, and which had it. A tie is `:own`.
  | number(Size, u64, Reading)
  // Each window that starts in this range contains an exception. The range is as long as it can be.
  | skipped(Size, Size)

// An iterator that accounts for every window once, in order. Like `Windows`, it owns no memory,
// and its `where` takes the guards out of a caller's loop.
pub type CanonicalWindows {
  windows: Windows,
  other: OtherReading,
  position: Size,             // The windows that are yet to be accounted for start here.
  ready: Size,                // Those before this are in the batch.
  others: [u64; batch_size],  // The numbers of their other readings.
} where windows.first <= position <= ready <= windows.stop and ready - windows.first <= batch_size
  claim @windows.strand == @strands().own and @windows.position() == @ready
  claim every at in @position..@ready {
    @strands().own.number(at) == @windows.numbers[at - @windows.first]
      and @strands().other_number(at) == @others[at - @windows.first]
  }

// What the windows are taken from.
internal spec fn CanonicalWindows.strands(self) -> BothStrands { @other.strands }

// Has an iterator yet to account for any of the windows of this size in a range?
pub spec fn CanonicalWindows.is_new(
  self,
  sequence: Sequence,
  size: Int,
  opposites: Opposites,
  start: Int,
  end: Int,
) -> Bool {
  @windows.is_new(sequence, size, start, end)
    and @position == start
    and identical(@strands().opposites, opposites)
}

// Returns every window of `size` symbols, with the same number as its other reading. The alphabet
// has to have the opposite of each of its symbols, even of one that doesn't occur.
pub fn Sequence.canonical_windows(self, size: Int, opposites: Opposites) -> CanonicalWindows
    fails BadWindowSize | MissingOpposite {
  claim succeeds == (1 <= size <= 64 / @alphabet.width and opposites.stay_within(@alphabet.symbols))
  claim if succeeds { result.is_new(self, size, opposites, 0, @size()) }

  CanonicalWindows.new(@windows(size), @alphabet, opposites)
}

// The same for those that lie wholly within a range. Their positions are in the whole sequence.
pub fn Sequence.canonical_windows_in(
  self,
  size: Int,
  opposites: Opposites,
  start: Int,
  end: Int,
) -> CanonicalWindows fails BadWindowSize | MissingOpposite | OutOfRange {
  claim succeeds
    == (0 <= start <= end <= @size()
      and 1 <= size <= 64 / @alphabet.width
      and opposites.stay_within(@alphabet.symbols))
  claim if succeeds { result.is_new(self, size, opposites, start, end) }

  CanonicalWindows.new(@windows_in(size, start, end), @alphabet, opposites)
}

fn CanonicalWindows.new(
  take windows: Windows,
  alphabet: Alphabet,
  opposites: Opposites,
) -> CanonicalWindows fails MissingOpposite {
  proved require windows.strand.alphabet == alphabet and windows.given == 0

  start = windows.first
  other = OtherReading.new(alphabet, opposites, windows.size, windows.strand)
  CanonicalWindows { windows, other, position: start, ready: start, others: [0; batch_size] }
}

pub CanonicalWindows is Iterator {
  fn next(edit self) -> CanonicalWindow? {
    spec from = old @position
    spec strands = (old self).strands()

    claim identical(@strands(), strands)
    claim @windows.stop == old @windows.stop

    // Any loop over the windows ends. An importer's proof can use this, since it names only fields.
    claim result is none or old @position < @position <= @windows.stop

    // Each call takes up where the last one left off, until every window is accounted for.
    claim (result is none) == (from >= @windows.stop)
    claim if result is none { @position == from }
    claim if result is some(:number(at, number, reading)) {
      at == from
        and @position == at + 1
        and strands.own.number(at) is some(own)
        and strands.other_number(at) is some(other)
        and number == min(own, other)
        and (reading is :own) == (own <= other)
    }

    // No window is lost: just as on one strand, each that's skipped contains an exception.
    claim if result is some(:skipped(start, end)) {
      start == from
        and @position == end
        and (every at in start..end { strands.own.has_exception(at) })
        and (end == @windows.stop or not strands.own.has_exception(end))
    }

    // This is compiled into the caller's loop, so it only hands out a window that's ready.
    start = @position
    if start < @ready { return @give(start) }
    if start == @windows.stop { return none }
    @find_ready()
    if @position > start { :skipped(start, @position) } else { @give(start) }
  }
}

inline fn CanonicalWindows.give(edit self, at: Size) -> CanonicalWindow {
  require at == @position and at < @ready

  index = at - @windows.first
  (own, other) = (@windows.numbers[index], @others[index])
  @position = at + 1
  :number(at, min(own, other), if own <= other { :own } else { :other })
}

// Moves on to the first window that has no exception, or else to the stop. That window is then
// ready, and so is the rest of its batch.
fn CanonicalWindows.find_ready(edit self) {
  spec from = old @position
  spec strands = (old self).strands()

  proved require @position == @ready
  claim identical(@strands(), strands) and @windows.stop == old @windows.stop
  claim from <= @position and every at in from..@position { strands.own.has_exception(at) }
  claim @position < @ready or @position == @windows.stop

  while @windows.next() is some(window) {
    invariant from <= @windows.position()
      and every at in from..@windows.position() { strands.own.has_exception(at) }

    :number(at, own) = window else continue
    @others[at - @windows.first] = @other.move_to(at, own)
    after = @windows.given
    @other.slide(@windows.numbers[after..@windows.count], edit @others[after..])
    @windows.given = @windows.count
    (@position, @ready) = (at, @windows.first + @windows.count)
    return
  }

  (@position, @ready) = (@windows.stop, @windows.stop)
}
