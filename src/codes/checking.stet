// Checks words that come from outside.
part of codes

// Returns the codes that some words hold. That's none if one isn't below `limit`, or if a bit that
// isn't part of a code is set.
pub fn Codes.checked(width: Width, size: Size, take words: List<u64>, limit: Int) -> Codes? {
  spec list = codes_in(old words, size, width)

  proved require words.size == size / lanes_in(width) + 1
  proved require 1 << (width - 1) <= limit <= 1 << width
  claim (result is not none) == are_packed_below(words, list, limit, width)
  claim if result is some(codes) { codes.width == width and codes.list() == list }

  proof if are_packed_below(words, list, limit, width) { packing_passes(words, list, limit, width) }
  last = words[words.size - 1]
  if last != last & first_lanes(locate(size, width).1, width) { return none }
  if not all_below(words, size, limit, width) { return none }
  proof passing_is_packed(words, size, limit, width)
  Codes { width, size, words }
}

pub spec fn are_packed_below(words: [u64], list: [u8], limit: Int, width: Width) -> Bool {
  is_packing(words, list, width) and every code in list { code < limit }
}

spec fn is_below(word: u64, limit: Int, width: Width) -> Bool {
  opaque

  is_tidy(word, width) and every lane in 0..64 { lane_of(word, lane, width) < limit }
}

// Returns true if no word has a spare bit set, or a code that isn't below `limit`.
inline fn all_below(words: [u64], size: Size, limit: Int, width: Width) -> Bool {
  proved require 1 << (width - 1) <= limit <= 1 << width
  claim result == every word in words { is_below(word, limit, width) }

  // If the codes fill a word and all are in use, as with DNA, then any word will do.
  if limit == 1 << width and lanes_in(width) * width == 64 { return true }
  if is_one_job(size) { return are_below(words, limit, width) }
  passed = by_jobs(0, words.size, (first, last) => are_below(words[first..last], limit, width))
  prove every i, word in words {
    if passed[i / job_size] { is_below(word, limit, width) }
  }

  passed.all(is_passed => is_passed)
}

simd fn are_below(words: [u64], limit: Int, width: Width) -> Bool {
  proved require 1 << (width - 1) <= limit <= 1 << width
  claim result == every word in words { is_below(word, limit, width) }

  var strays = u64(0)
  for word in words { strays |= stray_bits(word, limit, width) }
  strays == 0
}

// Are all the codes in a range 0?
pub inline fn Codes.are_zeros(self, start: Size, end: Size) -> Bool {
  proved require start <= end <= @size
  claim result == every at in start..end { @list()[at] == 0 }

  proof if end - start <= lanes_in(@width) { masking_finds_zeros(@list(), start, end, @width) }
  if end - start > lanes_in(@width) { return @count_in_job(0, start, end) == end - start }
  @word_at(start, @width) & first_lanes(end - start, @width) == 0
}
