// Marks are a second layer, which doesn't affect the symbols.
part of smallseq

// Marks a range. This moves the marks that come after it, so for many ranges that aren't in order,
// use mark_all.
pub fn Sequence.mark(edit self, start: Int, end: Int) fails OutOfRange {
  claim succeeds == (0 <= start <= end <= @size())
  claim identical(self, Sequence { ..old self, marks: @marks })
  claim if fails { identical(self, old self) }

  @check_range(start, end)
  @marks.overwrite(start, end, @size(), true)
}

pub fn Sequence.unmark(edit self, start: Int, end: Int) fails OutOfRange {
  claim succeeds == (0 <= start <= end <= @size())
  claim identical(self, Sequence { ..old self, marks: @marks })
  claim if fails { identical(self, old self) }

  @check_range(start, end)
  @marks.overwrite(start, end, @size(), false)
}

// Marks stretches that may overlap and be in any order. If one is out of range, none is marked.
pub fn Sequence.mark_all(edit self, stretches: [Stretch]) fails OutOfRange {
  claim succeeds == stretches.all(stretch => 0 <= stretch.start <= stretch.end <= @size())
  claim if fails { identical(self, old self) }

  for stretch in stretches { @check_range(stretch.start, stretch.end) }
  var all = @marked_stretches()
  all.extend(stretches)
  all.sort_by_int(stretch => stretch.start)
  @marks = Edges.new()
  for stretch in all { @marks.overwrite(stretch.start, stretch.end, @size(), true) }
}

// Returns false for a position outside the sequence.
pub fn Sequence.is_marked(self, at: Int) -> Bool { 0 <= at < @size() and @marks.is_marked(at) }

// Returns the marked stretches in order. Each is as long as it can be.
pub fn Sequence.marked_stretches(self) -> List<Stretch> {
  var stretches = List<Stretch>()
  @marks.each_stretch(0, @size(), (start, end) => stretches.push(Stretch { start, end }))
  stretches
}

// Like extend, but packs each of a to z as its capital, and marks it. That's how genetic data marks
// its repeats.
pub fn Sequence.extend_marking_lowercase(edit self, text: [u8]) { @extend_with(text, :marked) }

// Undoes extend_marking_lowercase. A mark on anything but A to Z doesn't show.
pub fn Sequence.unpack_lowercasing_marks(self) -> List<u8> { @symbols_in(0, @size(), :marked) }

// Lowercases the marked symbols of some text that's at `start` in its sequence.
simd fn lower_marked(marks: Edges, start: Size, edit text: [u8]) {
  marks.each_stretch(start, start + text.size, (first, last) => {
    edit stretch = text[first - start..last - start]
    if stretch.size < row_size {
      for edit symbol in stretch { symbol = symbol.lower_ascii() }
      return
    }

    // The last row overlaps the one before, so it's read before that's written.
    var last_row = row_at(stretch, stretch.size - row_size)
    for at in 0..stretch.size / row_size {
      for k in 0..row_size {
        stretch[at * row_size + k] = stretch[at * row_size + k].lower_ascii()
      }
    }

    for k in 0..row_size { last_row[k] = last_row[k].lower_ascii() }
    stretch[stretch.size - row_size..].copy_from(last_row)
  })
}
