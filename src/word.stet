// Arithmetic on one word of codes.
//
// A word is divided into lanes of `width` bits, with the first lane highest, as in a window's
// number. A lane never spans two words, so up to four bits at the top are left over, and those are
// always zero.

part proofs/word

// The bits in a code.
pub type Width = Int where 1 <= it <= 8

// A number of lanes in one word.
pub type Lanes = Int where 0 <= it <= 64

pub inline fn lanes_in(width: Width) -> Lanes {
  claim result == 64 / width

  lanes_by_width[width - 1]
}

// The word that has a 1 in each lane.
inline fn ones(width: Width) -> u64 { ones_by_width[width - 1] }

// These are arrays, since a `table` of words would be compiled to a jump.
const lanes_by_width: [Lanes; 8] = [64, 32, 21, 16, 12, 10, 9, 8]

const ones_by_width: [u64; 8] = [
  0xffff_ffff_ffff_ffff,
  0x5555_5555_5555_5555,
  0x1249_2492_4924_9249,
  0x1111_1111_1111_1111,
  0x0084_2108_4210_8421,
  0x0041_0410_4104_1041,
  0x0102_0408_1020_4081,
  0x0101_0101_0101_0101,
]

// 2^64 divided by the lanes in a word, rounded up.
const reciprocals: [u64; 8] = [
  0x0400_0000_0000_0000,
  0x0800_0000_0000_0000,
  0x0c30_c30c_30c3_0c31,
  0x1000_0000_0000_0000,
  0x1555_5555_5555_5556,
  0x1999_9999_9999_999a,
  0x1c71_c71c_71c7_1c72,
  0x2000_0000_0000_0000,
]

// Returns the word and the lane that hold a position. It multiplies, since dividing by a width
// that isn't a constant would take longer than all the rest of a short comparison.
pub inline fn locate(at: Size, width: Width) -> (Size, Lanes) {
  claim result == (at / lanes_in(width), at % lanes_in(width))

  index = Int(u64(at).mul_high(reciprocals[width - 1]))
  (index, at - index * lanes_in(width))
}

// Returns the mask of the last `count` lanes.
pub inline fn last_lanes(count: Lanes, width: Width) -> u64 {
  require count * width <= 64

  if count == 0 { 0 } else { u64.max_value() >> (64 - count * width) }
}

pub inline fn all_lanes(width: Width) -> u64 { u64.max_value() >> (64 - lanes_in(width) * width) }

// Returns the mask of the first `count` lanes.
pub inline fn first_lanes(count: Lanes, width: Width) -> u64 {
  require count <= lanes_in(width)

  all_lanes(width) ^ last_lanes(lanes_in(width) - count, width)
}

// Returns the word that has a code in each lane.
pub inline fn repeated(code: u8, width: Width) -> u64 {
  require Int(code) < 1 << width

  claim is_tidy(result, width)
  claim every lane in 0..64 {
    if lane < lanes_in(width) { lane_of(result, lane, width) == u64(code) }
  }

  ones(width) * u64(code)
}

pub inline fn code_in(word: u64, lane: Lanes, width: Width) -> u8 {
  require lane < lanes_in(width)

  claim result == lane_of(word, lane, width)

  u8((word >> ((lanes_in(width) - 1 - lane) * width)) & last_lanes(1, width))
}

type Shift = Int where 0 <= it < 64

// The shifts that take a word's worth of lanes from two neighboring words. They're worked out once,
// so that a loop over words has no branches, and is vectorized.
pub type Splicer { up: Shift, down: Shift, mask: u64 }

pub inline fn Splicer.new(skipped: Lanes, width: Width) -> Splicer {
  require skipped < lanes_in(width)

  Splicer {
    up: skipped * width,
    down: (lanes_in(width) - skipped) * width - 1,
    mask: all_lanes(width),
  }
}

// Returns the lanes of `first` after the skipped ones, and then as many of `second` as fit.
pub inline fn Splicer.splice(self, first: u64, second: u64) -> u64 {
  // The right shift is in two steps because it can come to 64.
  ((first <<% @up) | ((second >> 1) >> @down)) & @mask
}

// Returns a word with one bit set for each lane that isn't zero, which is that lane's top bit.
inline fn nonzero_lanes(word: u64, width: Width) -> u64 {
  claim result <= all_lanes(width)
  claim every lane in 0..64 {
    lane_of(result, lane, width)
      == if lane_of(word, lane, width) == 0 { 0 } else { u64(1) << (width - 1) }
  }

  // Adding ones to a lane's lower bits carries into its top bit if any was set, and never further.
  tops = ones(width) << (width - 1)
  lower_bits = tops - ones(width)
  (((word & lower_bits) +% lower_bits) | word) & tops
}

// Returns 0 only if the word has no spare bit set, and each of its codes is below `limit`.
pub inline fn stray_bits(word: u64, limit: Int, width: Width) -> u64 {
  proved require 1 << (width - 1) <= limit <= 1 << width
  claim (result == 0)
    == (is_tidy(word, width) and every lane in 0..64 { lane_of(word, lane, width) < limit })

  flags = highest_lanes(word, u8((1 << width) - limit), width)
  proof if every lane in 0..64 { lane_of(word, lane, width) < limit } {
    same_lanes_are_equal(flags, 0, width)
  }

  prove (word & ~all_lanes(width) == 0) == is_tidy(word, width)
  flags | (word & ~all_lanes(width))
}

// Returns a word with the top bit set in each lane that has one of the `count` highest codes.
inline fn highest_lanes(word: u64, count: u8, width: Width) -> u64 {
  proved require count <= 1 << (width - 1)
  claim is_tidy(result, width)
  claim every lane in 0..64 {
    (lane_of(result, lane, width) == 0) == (lane_of(word, lane, width) + count < 1 << width)
  }

  // Such a code has its top bit set, and adding `count` to its lower bits carries into that too.
  tops = ones(width) << (width - 1)
  ((word & (tops - ones(width))) +% ones(width) *% u64(count)) & word & tops
}

pub inline fn count_nonzero(word: u64, width: Width) -> Lanes {
  claim result == lanes_in(width) - lanes_with(word, 0, lanes_in(width), width)

  flags = nonzero_lanes(word, width)
  proof flags_are_counted(flags, width - 1, lanes_in(width), width)
  prove flags & first_lanes(lanes_in(width), width) == flags
  prove every n in 0..=lanes_in(width) {
    lanes_with(flags, 0, n, width) == lanes_with(word, 0, n, width)
  }

  flags.count_ones()
}

// Counts the lanes that hold a code. It suits a constant code and a narrow width.
pub inline fn count_equal(word: u64, code: Int, width: Width) -> Lanes {
  proved require 0 <= code < 1 << width
  claim result == lanes_with(word, code, lanes_in(width), width)

  flags = equal_lanes(word, code, width)
  proof flags_are_counted(flags, 0, lanes_in(width), width)
  prove flags & first_lanes(lanes_in(width), width) == flags
  prove every n in 0..=lanes_in(width) {
    lanes_with(flags, 0, n, width) == n - lanes_with(word, code, n, width)
  }

  flags.count_ones()
}

// Returns a word with a 1 in each lane that holds a code.
inline fn equal_lanes(word: u64, code: Int, width: Width) -> u64 {
  proved require 0 <= code < 1 << width
  claim result <= all_lanes(width)
  claim every lane in 0..64 {
    if lane < lanes_in(width) {
      lane_of(result, lane, width) == u64(lane_of(word, lane, width) == code)
    }
  }

  var equal = ones(width)
  for bit in 0..width {
    equal &= if (code >> bit) & 1 == 1 { word >> bit } else { ~word >> bit }
  }

  equal
}

// Returns the word with its lanes in the opposite order.
pub inline fn reverse_lanes(word: u64, width: Width) -> u64 {
  claim if is_tidy(word, width) { is_tidy(result, width) }
  claim every lane in 0..64 {
    if lane < lanes_in(width) {
      lane_of(result, lane, width) == lane_of(word, lanes_in(width) - 1 - lane, width)
    }
  }

  if width == 2 {
    bytes = word.swap_bytes()
    nibbles = ((bytes >> 4) & 0x0f0f_0f0f_0f0f_0f0f) | ((bytes & 0x0f0f_0f0f_0f0f_0f0f) << 4)
    return ((nibbles >> 2) & 0x3333_3333_3333_3333) | ((nibbles & 0x3333_3333_3333_3333) << 2)
  }

  // Reversing the bits puts the lanes in order, but leaves each of them backward.
  mirrored = word.reverse_bits() >> (64 - lanes_in(width) * width)
  var reversed = u64(0)
  for bit in 0..width {
    reversed |= ((mirrored >> bit) & ones(width)) <<% (width - 1 - bit)
  }

  reversed
}

// Calls `work` with the width as a constant, so that an inlined loop over lanes is compiled once
// for each width, and unrolled.
pub inline fn with_constant(width: Width, work: fn(Width)) {
  match width {
    1 => work(1)
    2 => work(2)
    3 => work(3)
    4 => work(4)
    5 => work(5)
    6 => work(6)
    7 => work(7)
    8 => work(8)
  }
}

// Claims about a word are written in these terms.

// The code in a lane, or 0 if a word has no such lane.
pub spec fn lane_of(word: u64, lane: Int, width: Width) -> u64 {
  opaque

  claim result < 1 << width
  claim if word == 0 or not (0 <= lane < lanes_in(width)) { result == 0 }

  if not (0 <= lane < lanes_in(width)) { return 0 }
  (word >> ((lanes_in(width) - 1 - lane) * width)) & ((u64(1) << width) - 1)
}

// Are the spare bits at the top of a word zero?
pub spec fn is_tidy(word: u64, width: Width) -> Bool {
  opaque

  claim if word == 0 { result }

  word <= all_lanes(width)
}

// How many of the first `count` lanes hold a code.
pub spec fn lanes_with(word: u64, code: Int, count: Int, width: Width) -> Int {
  if count <= 0 { return 0 }
  lanes_with(word, code, count - 1, width) + Int(lane_of(word, count - 1, width) == code)
}
