// Checks words that come from outside.
part of codes

// Returns the codes that some words hold. That's none if one isn't below `limit`, or if a bit that
// isn't part of a code is set.
pub fn Codes.checked(width: Width, size: Size, take words: List<u64>, limit: Int) -> Codes? {
  proved require words.size == size / lanes_in(width) + 1
  proved require 1 << (width - 1) <= limit <= 1 << width

  last = words[words.size - 1]
  if last != last & first_lanes(locate(size, width).1, width) { return none }

  // If the codes fill a word and all are in use, as with DNA, then any word will do.
  fit = (limit == 1 << width and lanes_in(width) * width == 64)
    or all_pass(words.size.ceil_div(job_words), size, job => {
      are_below(words[job * job_words..min((job + 1) * job_words, words.size)], limit, width)
    })

  if not fit { return none }
  Codes { width, size, words }
}

simd fn are_below(words: [u64], limit: Int, width: Width) -> Bool {
  var strays = u64(0)
  for word in words { strays |= stray_bits(word, limit, width) }
  strays == 0
}

// Are all the codes in a range 0?
pub inline fn Codes.are_zeros(self, start: Size, end: Size) -> Bool {
  if end - start > lanes_in(@width) { return @count(0, start, end) == end - start }
  @word_at(start, @width) & first_lanes(end - start, @width) == 0
}

// Does each number below `count` pass a test? They're shared among the cores if, all told, they
// cover many codes.
pub inline fn all_pass(count: Size, size: Size, test: pure fn(Size) -> Bool) -> Bool {
  if not is_one_job(size) {
    return parallel.filled_by(count, i => test(i)).all(passed => passed)
  }

  for i in 0..count {
    if not test(i) { return false }
  }

  true
}
