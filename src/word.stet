// Arithmetic on one word of codes.
//
// A word is divided into lanes of `width` bits, with the first lane in the lowest bits. A lane
// never spans two words, so up to four bits at the top are left over, and those are always zero.

// The bits in a code.
pub type Width = Int where 1 <= it <= 8

// A number of lanes in one word.
pub type Lanes = Int where 0 <= it <= 64

pub table lanes_in(width: Width) -> Lanes {
  1 => 64
  2 => 32
  3 => 21
  4 => 16
  5 => 12
  6 => 10
  7 => 9
  8 => 8
}

// The word that has a 1 in each lane.
table ones(width: Width) -> u64 {
  1 => 0xffff_ffff_ffff_ffff
  2 => 0x5555_5555_5555_5555
  3 => 0x1249_2492_4924_9249
  4 => 0x1111_1111_1111_1111
  5 => 0x0084_2108_4210_8421
  6 => 0x0041_0410_4104_1041
  7 => 0x0102_0408_1020_4081
  8 => 0x0101_0101_0101_0101
}

// Returns the mask of the first `count` lanes.
pub inline fn first_lanes(count: Lanes, width: Width) -> u64 {
  require count * width <= 64

  if count == 0 { 0 } else { u64.max_value() >> (64 - count * width) }
}

// Returns the word that has a code in each lane.
pub inline fn repeated(code: u8, width: Width) -> u64 {
  require Int(code) < 1 << width

  claim every lane in 0..64 {
    if lane < lanes_in(width) { lane_of(result, lane, width) == u64(code) }
  }

  ones(width) * u64(code)
}

pub inline fn code_in(word: u64, lane: Lanes, width: Width) -> u8 {
  require lane * width < 64

  u8((word >> (lane * width)) & first_lanes(1, width))
}

type Shift = Int where 0 <= it < 64

// The shifts that take a word's worth of lanes from two neighboring words. They're worked out once,
// so that a loop over words has no branches, and is vectorized.
pub type Splicer { down: Shift, up: Shift, mask: u64 }

pub inline fn Splicer.new(skipped: Lanes, width: Width) -> Splicer {
  require skipped < lanes_in(width)

  lanes = lanes_in(width)
  Splicer {
    down: skipped * width,
    up: (lanes - skipped) * width - 1,
    mask: first_lanes(lanes, width),
  }
}

// Returns the lanes of `low` after the skipped ones, and then as many of `high` as fit.
pub inline fn Splicer.splice(self, low: u64, high: u64) -> u64 {
  // The left shift is in two steps because it can come to 64.
  ((low >> @down) | ((high <<% 1) <<% @up)) & @mask
}

// Returns a word with one bit set for each lane that isn't zero, which is that lane's top bit.
inline fn nonzero_lanes(word: u64, width: Width) -> u64 {
  claim every bit in 0..64 {
    is_set(result, bit) == (bit % width == width - 1 and lane_of(word, bit / width, width) != 0)
  }

  // Adding ones to a lane's lower bits carries into its top bit if any was set, and never further.
  tops = ones(width) << (width - 1)
  lower_bits = tops - ones(width)
  (((word & lower_bits) +% lower_bits) | word) & tops
}

pub inline fn count_nonzero(word: u64, width: Width) -> Lanes {
  nonzero_lanes(word, width).count_ones()
}

// Returns the word with its lanes in the opposite order.
pub inline fn reverse_lanes(word: u64, width: Width) -> u64 {
  claim every lane in 0..64 {
    if lane < lanes_in(width) {
      lane_of(result, lane, width) == lane_of(word, lanes_in(width) - 1 - lane, width)
    }
  }

  // Reversing the bits puts the lanes in order, but leaves each of them backward.
  mirrored = word.reverse_bits() >> (64 - lanes_in(width) * width)
  var reversed = u64(0)
  for bit in 0..width {
    reversed |= ((mirrored >> bit) & ones(width)) <<% (width - 1 - bit)
  }

  reversed
}

// Calls `work` with the width as a constant, so that an inlined loop over lanes is compiled once
// for each width, and unrolled.
pub inline fn with_constant(width: Width, work: fn(Width)) {
  match width {
    1 => work(1)
    2 => work(2)
    3 => work(3)
    4 => work(4)
    5 => work(5)
    6 => work(6)
    7 => work(7)
    8 => work(8)
  }
}

// The claims above are written in these terms.

spec fn lane_of(word: u64, lane: Int, width: Width) -> u64 {
  if 0 <= lane * width < 64 { (word >> (lane * width)) & ((u64(1) << width) - 1) } else { 0 }
}

spec fn is_set(word: u64, bit: Int) -> Bool { 0 <= bit < 64 and (word >> bit) & 1 == 1 }

pub proof fn splicing_shifts_lanes(low: u64, high: u64, skipped: Lanes, lane: Lanes, width: Width) {
  require skipped < lanes_in(width), lane < lanes_in(width)
  require low <= first_lanes(lanes_in(width), width)

  claim lane_of(Splicer(skipped, width).splice(low, high), lane, width)
    == if skipped + lane < lanes_in(width) {
      lane_of(low, skipped + lane, width)
    } else {
      lane_of(high, skipped + lane - lanes_in(width), width)
    }
}
