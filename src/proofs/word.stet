// Lemmas about the lanes of a word.
part of word

pub proof fn splicing_shifts_lanes(
  first: u64,
  second: u64,
  skipped: Lanes,
  lane: Lanes,
  width: Width,
) {
  require skipped < lanes_in(width), lane < lanes_in(width)
  require is_tidy(second, width)

  claim lane_of(Splicer(skipped, width).splice(first, second), lane, width)
    == if skipped + lane < lanes_in(width) {
      lane_of(first, skipped + lane, width)
    } else {
      lane_of(second, skipped + lane - lanes_in(width), width)
    }

  // Taken whole, this needs a long search, so it's split into the two shifts and the mask.
  high = first <<% (skipped * width)
  low = (second >> 1) >> ((lanes_in(width) - skipped) * width - 1)
  prove low == if skipped == 0 { 0 } else { second >> ((lanes_in(width) - skipped) * width) }

  prove Splicer(skipped, width).splice(first, second)
    == (high | low) & first_lanes(lanes_in(width), width)
  shifting_left(first, skipped, width)
  if skipped > 0 { shifting_right(second, lanes_in(width) - skipped, width) }
  or_merges_lanes(high, low, width)
  masking_keeps_first(high | low, lanes_in(width), width)
}

pub proof fn same_lanes_are_equal(a: u64, b: u64, width: Width) {
  require is_tidy(a, width), is_tidy(b, width)
  require every lane in 0..64 { lane_of(a, lane, width) == lane_of(b, lane, width) }
  claim a == b

  if width == 1 {
    prove every k in 0..64 { has_bit(a, k) == has_bit(b, k) } by {
      prove lane_of(a, 63 - k, 1) == (a >> k) & 1 and lane_of(b, 63 - k, 1) == (b >> k) & 1
    }
  }
}

pub proof fn bitwise_goes_by_lanes(a: u64, b: u64, width: Width) {
  claim every lane in 0..64 {
    lane_of(a | b, lane, width) == lane_of(a, lane, width) | lane_of(b, lane, width)
      and lane_of(a ^ b, lane, width) == lane_of(a, lane, width) ^ lane_of(b, lane, width)
  }

  claim if is_tidy(a, width) and is_tidy(b, width) {
    is_tidy(a | b, width) and is_tidy(a ^ b, width)
  }
}

pub proof fn or_merges_lanes(a: u64, b: u64, width: Width) {
  claim every lane in 0..64 {
    (ours, theirs) = (lane_of(a, lane, width), lane_of(b, lane, width))
    if ours == 0 or theirs == 0 or ours == theirs {
      lane_of(a | b, lane, width) == max(ours, theirs)
    }
  }

  claim if is_tidy(a, width) and is_tidy(b, width) { is_tidy(a | b, width) }
}

pub proof fn xor_finds_differences(a: u64, b: u64, width: Width) {
  claim every lane in 0..64 {
    (lane_of(a ^ b, lane, width) == 0) == (lane_of(a, lane, width) == lane_of(b, lane, width))
  }

  claim if is_tidy(a, width) and is_tidy(b, width) { is_tidy(a ^ b, width) }
}

pub proof fn masking_keeps_first(word: u64, count: Lanes, width: Width) {
  spec kept = word & first_lanes(count, width)

  require count <= lanes_in(width)

  claim is_tidy(kept, width)
  claim every lane in 0..64 {
    lane_of(kept, lane, width) == if lane < count { lane_of(word, lane, width) } else { 0 }
  } by {
    cases width
  }
}

pub proof fn masking_keeps_last(word: u64, count: Lanes, width: Width) {
  spec kept = word & last_lanes(count, width)

  require count <= lanes_in(width)

  claim is_tidy(kept, width)
  claim every lane in 0..64 {
    lane_of(kept, lane, width)
      == if lane >= lanes_in(width) - count { lane_of(word, lane, width) } else { 0 }
  } by {
    cases width
  }
}

pub proof fn masking_clears(word: u64, start: Lanes, end: Lanes, width: Width) {
  spec before = first_lanes(start, width)
  spec after = ~first_lanes(end, width)

  require start <= lanes_in(width), end <= lanes_in(width), is_tidy(word, width)

  claim is_tidy(word & after, width) and is_tidy(word & (before | after), width)
  claim every lane in 0..64 {
    lane_of(word & after, lane, width) == if lane < end { 0 } else { lane_of(word, lane, width) }
  } by {
    cases width
  }

  claim every lane in 0..64 {
    lane_of(word & (before | after), lane, width)
      == if start <= lane < end { 0 } else { lane_of(word, lane, width) }
  }
}

pub proof fn shifting_right(word: u64, count: Lanes, width: Width) {
  require count < lanes_in(width), is_tidy(word, width)
  claim is_tidy(word >> (count * width), width)
  claim every lane in 0..64 {
    if lane < lanes_in(width) {
      lane_of(word >> (count * width), lane, width) == lane_of(word, lane - count, width)
    }
  } by {
    cases width
  }
}

pub proof fn shifting_left(word: u64, count: Lanes, width: Width) {
  require count < lanes_in(width)
  claim every lane in 0..64 {
    lane_of(word <<% (count * width), lane, width) == lane_of(word, lane + count, width)
  } by {
    cases width
  }
}

// Shifting left sets no spare bit if the lanes that it drops are zeros.
pub proof fn shifting_left_is_tidy(word: u64, count: Lanes, shift: Lanes, width: Width) {
  require count + shift <= lanes_in(width), shift < lanes_in(width)
  claim is_tidy((word & last_lanes(count, width)) <<% (shift * width), width)
}

// A shift that's made in two steps can drop all of the lanes.
pub proof fn shifting_left_twice(word: u64, count: Lanes, width: Width) {
  spec shifted = ((word <<% 1) <<% (count * width - 1)) & all_lanes(width)

  require 1 <= count <= lanes_in(width)

  claim is_tidy(shifted, width)
  claim every lane in 0..64 {
    lane_of(shifted, lane, width) == lane_of(word, lane + count, width)
  } by {
    cases width
  }
}

// If each lane has just one bit that may be set, counting bits counts the lanes that aren't zero.
proof fn flags_are_counted(flags: u64, bit: Shift, count: Lanes, width: Width) {
  require bit < width, count <= lanes_in(width)
  require every lane in 0..64 {
    lane_of(flags, lane, width) == 0 or lane_of(flags, lane, width) == u64(1) << bit
  }

  claim (flags & first_lanes(count, width)).count_ones()
    == count - lanes_with(flags, 0, count, width)

  if count == 0 { return }

  flags_are_counted(flags, bit, count - 1, width)
  one_more_flag(flags, bit, count - 1, width)
  one_more_bit(flags & first_lanes(count - 1, width), (lanes_in(width) - count) * width + bit)
}

proof fn one_more_flag(flags: u64, bit: Shift, lane: Lanes, width: Width) {
  spec place = (lanes_in(width) - 1 - lane) * width + bit
  spec earlier = flags & first_lanes(lane, width)

  require bit < width, lane < lanes_in(width)
  require lane_of(flags, lane, width) == 0 or lane_of(flags, lane, width) == u64(1) << bit

  claim 0 <= place < 64 by { cases width }
  claim (earlier >> place) & 1 == 0 by { cases width }
  claim flags & first_lanes(lane + 1, width)
      == if lane_of(flags, lane, width) == 0 { earlier } else { earlier | (u64(1) << place) } by {
    cases width
  }
}

proof fn one_more_bit(word: u64, place: Shift) {
  require (word >> place) & 1 == 0
  claim (word | (u64(1) << place)).count_ones() == word.count_ones() + 1
}
