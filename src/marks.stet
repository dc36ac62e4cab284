// Marks are a second layer, which doesn't affect the symbols.
part of smallseq

// Marks a range. This moves all the marks that come after it. It also takes a step for every 65,536
// symbols of the range, and between it and the last mark, or the start if there's none. So for many
// ranges use mark_all, unless they're in order and after every mark. For a mark that's needed only
// for a moment, mark a slice.
pub fn Sequence.mark(edit self, start: Int, end: Int) fails OutOfRange {
  claim succeeds == (0 <= start <= end <= @size())
  claim identical(self, Sequence { ..old self, marks: @marks })
  claim if fails { identical(self, old self) }
  claim if succeeds {
    every at: Int {
      @has_mark(at) == (start <= at < end or (old self).has_mark(at))
    }
  }

  @check_range(start, end)
  @marks.overwrite(start, end, @size(), true)
}

// Unmarks a range. Like mark, this moves all the marks that come after it, and takes a step for
// every 65,536 symbols of the range, and between it and the last mark that's left, or the start if
// there's none. So for many ranges use unmark_all.
pub fn Sequence.unmark(edit self, start: Int, end: Int) fails OutOfRange {
  claim succeeds == (0 <= start <= end <= @size())
  claim identical(self, Sequence { ..old self, marks: @marks })
  claim if fails { identical(self, old self) }
  claim if succeeds {
    every at: Int {
      @has_mark(at) == (not (start <= at < end) and (old self).has_mark(at))
    }
  }

  @check_range(start, end)
  @marks.overwrite(start, end, @size(), false)
}

// Marks stretches that may overlap and be in any order. If one is out of range, none is marked.
// Each call goes over all the marks, so give it the stretches together.
pub fn Sequence.mark_all(edit self, stretches: [Stretch]) fails OutOfRange {
  claim succeeds == stretches.all(stretch => 0 <= stretch.start <= stretch.end <= @size())
  claim identical(self, Sequence { ..old self, marks: @marks })
  claim if fails { identical(self, old self) }
  claim if succeeds {
    every at: Int {
      @has_mark(at) == (covers(stretches, at) or (old self).has_mark(at))
    }
  }

  for stretch in stretches { @check_range(stretch.start, stretch.end) }
  var all = @marked_stretches()
  all.extend(stretches)
  all.sort_by_int(stretch => stretch.start)
  @marks = Edges.new()

  // Each stretch is marked only from where the earlier ones reach, so overlaps cost nothing.
  var reach: Size = 0
  for done, stretch in all {
    invariant every at in 0..@size() { @marks.has(at) == covers(all[..done], at) }
    invariant every later in all[done..] {
      every at in later.start..reach { covers(all[..done], at) }
    }

    @marks.overwrite(max(stretch.start, reach), stretch.end, @size(), true)
    reach = max(reach, stretch.end)
  }
}

// Unmarks stretches that may overlap and be in any order. If one is out of range, none is unmarked.
// Each call goes over all the marks, so give it the stretches together.
pub fn Sequence.unmark_all(edit self, stretches: [Stretch]) fails OutOfRange {
  claim succeeds == stretches.all(stretch => 0 <= stretch.start <= stretch.end <= @size())
  claim identical(self, Sequence { ..old self, marks: @marks })
  claim if fails { identical(self, old self) }
  claim if succeeds {
    every at: Int {
      @has_mark(at) == (not covers(stretches, at) and (old self).has_mark(at))
    }
  }

  for stretch in stretches { @check_range(stretch.start, stretch.end) }
  var sorted = copy stretches
  sorted.sort_by_int(stretch => stretch.start)

  // The marks between the stretches are copied in one pass, so none is moved twice.
  var kept = Edges.new(), reach: Size = 0
  for done, stretch in sorted {
    invariant reach <= @size() and kept.is_within(reach)
    invariant every at in 0..reach {
      kept.has(at) == (not covers(sorted[..done], at) and @marks.has(at))
    }

    invariant every earlier in sorted[..done] {
      earlier.start == earlier.end or earlier.end <= reach
    }

    invariant every later in sorted[done..] {
      every at in later.start..reach { covers(sorted[..done], at) }
    }

    start = max(stretch.start, reach)
    if start >= stretch.end { continue }
    kept.append(@marks, reach, start, reach)
    kept.continue_as(start, false)
    reach = stretch.end
  }

  kept.append(@marks, reach, @size(), reach)
  @marks = kept
}

// Is this position in one of the stretches?
pub spec fn covers(stretches: [Stretch], at: Int) -> Bool {
  any stretch in stretches { stretch.start <= at < stretch.end }
}

// Returns false for a position outside the sequence.
pub fn Sequence.is_marked(self, at: Int) -> Bool {
  claim result == @has_mark(at)

  0 <= at < @size() and @marks.is_marked(at)
}

// Returns the marked stretches in order. Each is as long as it can be.
pub fn Sequence.marked_stretches(self) -> List<Stretch> {
  claim every at: Int { covers(result, at) == @has_mark(at) }
  claim every stretch in result { 0 <= stretch.start < stretch.end <= @size() }
  claim every i in 1..result.size { result[i - 1].end < result[i].start }

  var stretches = List<Stretch>(), walk = @marks.walk(0, @size())
  while walk.next_stretch() is some((start, end)) {
    decreases walk.steps_left()

    invariant every at: Int { covers(stretches, at) == (at < walk.at and @has_mark(at)) }
    invariant every stretch in stretches { 0 <= stretch.start < stretch.end <= walk.at }
    invariant stretches.is_empty() or not @has_mark(walk.at)

    stretches.push(Stretch { start, end })
  }

  stretches
}

// Like extend, but packs each of a to z as its capital, and marks it. That's how genetic data marks
// its repeats.
pub fn Sequence.extend_marking_lowercase(edit self, text: [u8]) {
  spec start = old @symbols.size

  claim @symbols == old @symbols + text.map(c => c.upper_ascii()) and @alphabet == old @alphabet
  claim every at in 0..start { @has_mark(at) == (old self).has_mark(at) }
  claim every at, c in text { @has_mark(start + at) == (c is 'a'..='z') }

  @extend_with(text, :marked)
}
