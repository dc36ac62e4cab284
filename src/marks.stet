// Marks are a second layer of runs, which doesn't affect the symbols.
part of smallseq

// Every run of marks has this symbol, so that any two that touch are merged.
const marked: u8 = 1

// Marks a range. This moves the marks that come after it, so for many ranges that aren't in order,
// use mark_all.
pub fn Sequence.mark(edit self, start: Int, end: Int) fails OutOfRange {
  claim succeeds == (0 <= start <= end <= @size())
  claim every at: Int {
    @is_marked(at) == ((old self).is_marked(at) or (succeeds and start <= at < end))
  }

  claim identical(self, Sequence { ..old self, marks: @marks })

  @check_range(start, end)
  @marks.overwrite(start, end, marked)
}

pub fn Sequence.unmark(edit self, start: Int, end: Int) fails OutOfRange {
  claim succeeds == (0 <= start <= end <= @size())
  claim every at: Int {
    @is_marked(at) == ((old self).is_marked(at) and not (succeeds and start <= at < end))
  }

  claim identical(self, Sequence { ..old self, marks: @marks })

  @check_range(start, end)
  @marks.overwrite(start, end, none)
}

// Marks stretches that may overlap and be in any order. If one is out of range, none is marked.
pub fn Sequence.mark_all(edit self, stretches: [Stretch]) fails OutOfRange {
  claim succeeds == stretches.all(stretch => 0 <= stretch.start <= stretch.end <= @size())
  claim if fails { identical(self, old self) }

  for stretch in stretches { @check_range(stretch.start, stretch.end) }
  var all = @marked_stretches()
  all.extend(stretches)
  all.sort_by_int(stretch => stretch.start)
  @marks = Runs.new()
  for stretch in all { @marks.overwrite(stretch.start, stretch.end, marked) }
}

// Returns false for a position outside the sequence.
pub fn Sequence.is_marked(self, at: Int) -> Bool {
  0 <= at < @size() and @marks.get(at) is not none
}

// Returns the marked stretches in order. Each is as long as it can be.
pub fn Sequence.marked_stretches(self) -> List<Stretch> {
  @marks.list.map(run => Stretch { start: run.start, end: run.end })
}

// Like extend, but packs each of a to z as its capital, and marks it. That's how genetic data marks
// its repeats.
pub fn Sequence.extend_marking_lowercase(edit self, text: [u8]) {
  for block in text.chunks(block_size) {
    offset = @size()
    @extend(block.upper_ascii())
    var at = 0
    while at < block.size {
      start = at + (block[at..].find_in(lowercase) else break)
      at = block.skip(start, lowercase)
      @marks.push(Run { start: offset + start, end: offset + at, symbol: marked })
    }
  }
}

// Undoes extend_marking_lowercase. A mark on anything but A to Z doesn't show.
pub fn Sequence.unpack_lowercasing_marks(self) -> List<u8> {
  var text = @unpack()
  for run in @marks.list {
    for edit symbol in text[run.start..run.end] { symbol = symbol.lower_ascii() }
  }

  text
}

const lowercase = ascii_set_where(c => c is 'a'..='z')
