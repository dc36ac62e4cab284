// What packed words mean, for the proofs. Nothing here is compiled.
//
// Each claim about words says that they're `word_from` some plain list of codes, and each lemma
// here says what one bit trick does to that list.
part proofs/word_spec

import ./plain { differences, occurrences }
import ./word {
  Lanes, Splicer, Width, all_lanes, bitwise_goes_by_lanes, first_lanes, is_tidy, lane_of, lanes_in,
  lanes_with, last_lanes, masking_keeps_first, masking_keeps_last, or_merges_lanes, repeated,
  reverse_lanes, same_lanes_are_equal, shifting_left, shifting_left_is_tidy, shifting_left_twice,
  shifting_right, splicing_shifts_lanes, xor_finds_differences,
}

// The code at a position, or 0 if there's none that fits in a lane.
pub spec fn digit(codes: [u8], at: Int, width: Width) -> u64 {
  if 0 <= at < codes.size and codes[at] < 1 << width { u64(codes[at]) } else { 0 }
}

// The number that has `count` codes as its digits, with the one at `start` as the highest.
pub spec fn number_of(codes: [u8], start: Int, count: Int, width: Width) -> u64 {
  opaque

  if count <= 0 { return 0 }
  (number_of(codes, start, count - 1, width) <<% width) | digit(codes, start + count - 1, width)
}

// A word's worth of codes from `start` on, with zeros for those outside the list.
pub spec fn word_from(codes: [u8], start: Int, width: Width) -> u64 {
  opaque

  number_of(codes, start, lanes_in(width), width)
}

// Are these the words that have the codes from `start` on?
pub spec fn are_words_from(words: [u64], codes: [u8], start: Int, width: Width) -> Bool {
  every i, word in words { word == word_from(codes, start + i * lanes_in(width), width) }
}

pub spec fn are_zeros(words: [u64]) -> Bool {
  every word in words { word == 0 }
}

pub spec fn all_fit(codes: [u8], width: Width) -> Bool {
  every code in codes { code < 1 << width }
}

// Are these words the codes and nothing else? Their unused lanes and spare bits are then zero.
pub spec fn is_packing(words: [u64], codes: [u8], width: Width) -> Bool {
  words.size == codes.size / lanes_in(width) + 1
    and all_fit(codes, width)
    and are_words_from(words, codes, 0, width)
}

// The first `size` codes that some words hold.
pub spec fn codes_in(words: [u64], size: Size, width: Width) -> [u8] {
  opaque

  claim result.size == size and all_fit(result, width)

  range_list(0, size)
    .map(at => u8(lane_of(words.get(at / lanes_in(width)) else 0, at % lanes_in(width), width)))
}

// Each code's entry in a table, or 0 if it has none.
pub spec fn translated(codes: [u8], table: [u8]) -> [u8] {
  codes.map(code => table.get(code) else 0)
}

// Does each lane of `after` have the table's entry for that lane of `before`?
pub spec fn is_translated(before: u64, after: u64, table: [u8], width: Width) -> Bool {
  opaque

  if is_tidy(before, width) {
    is_tidy(after, width) and every lane in 0..lanes_in(width) {
      lane_of(after, lane, width) == (table.get(Int(lane_of(before, lane, width))) else 0)
    }
  }
}

// The same for the last `count` lanes, and with zeros in the others.
pub spec fn translates_low_lanes(
  before: u64,
  after: u64,
  count: Int,
  table: [u8],
  width: Width,
) -> Bool {
  every lane in 0..lanes_in(width) {
    lane_of(after, lane, width)
      == if lane < lanes_in(width) - count {
        0
      } else {
        table.get(Int(lane_of(before, lane, width))) else 0
      }
  }
}

// The window that ends in some lane of `ends`, and may start in the word before it.
pub spec fn window_at(before: u64, ends: u64, lane: Int, mask: u64, width: Width) -> u64 {
  opaque

  if not (0 <= lane < lanes_in(width)) { return 0 }
  ((before <<% (lane * width)) | (ends >> ((lanes_in(width) - 1 - lane) * width))) & mask
}

// Does a word end with the window at `start`? Its last code may be left as 0.
pub spec fn leads_up_to(before: u64, codes: [u8], start: Int, size: Int, width: Width) -> Bool {
  every lane in lanes_in(width) - size..lanes_in(width) {
    lane_of(before, lane, width) == digit(codes, start + lane - (lanes_in(width) - size), width)
      or (lane == lanes_in(width) - 1 and lane_of(before, lane, width) == 0)
  }
}

// Is this a number of `size` digits, whose highest are the codes from `start` to `end`, last first?
pub spec fn reads_backward(
  number: u64,
  codes: [u8],
  start: Int,
  end: Int,
  size: Int,
  width: Width,
) -> Bool {
  opaque

  is_tidy(number, width) and every lane in 0..lanes_in(width) {
    place = lane - (lanes_in(width) - size)
    place >= end - start
      or lane_of(number, lane, width)
        == if place < 0 { 0 } else { digit(codes, end - 1 - place, width) }
  }
}
