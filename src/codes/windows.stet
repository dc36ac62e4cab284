// Works out the numbers of windows in batches.
part of codes

// Writes the numbers of the windows from `start` on, up to `limit` of them, and returns how many.
// It works a word at a time, so `numbers` needs room for a word's worth.
pub simd fn Codes.windows(self, start: Size, limit: Size, size: Size, edit numbers: [u64]) -> Size {
  proved require 1 <= size <= lanes_in(@width) <= numbers.size
  claim result <= min(limit, numbers.size) and (result > 0 or limit == 0)
  claim every i in 0..result { numbers[i] == number_of(@list(), start + i, size, @width) }

  // These shifts are vectorized better if they aren't constants.
  var ups = [0; 8], downs = [0; 8]
  for k in 0..8 { ups[k] = k * @width }
  for k in 0..8 { downs[k] = (7 - k) * @width }

  var count: Size = 0
  with_constant(@width, width => {
    count = @windows_by_words(start, limit, size, ups, downs, edit numbers, width)
  })

  count
}

spec fn are_shifts(ups: [Int; 8], downs: [Int; 8], width: Width) -> Bool {
  every k in 0..8 { ups[k] == k * width and downs[k] == (7 - k) * width }
}

inline fn Codes.windows_by_words(
  self,
  start: Size,
  limit: Size,
  size: Size,
  ups: [Int; 8],
  downs: [Int; 8],
  edit numbers: [u64],
  width: Width,
) -> Size {
  proved require width == @width and are_shifts(ups, downs, width)
  proved require 1 <= size <= lanes_in(width) <= numbers.size
  claim result <= min(limit, numbers.size) and (result > 0 or limit == 0)
  claim every i in 0..result { numbers[i] == number_of(@list(), start + i, size, width) }

  lanes = lanes_in(width)
  mask = last_lanes(size, width)

  // Each window ends in `ends`, and starts there or in the word's worth of codes before it.
  var before = @word_at(start, width) >> ((lanes - size) * width)
  proof word_spec.shifting(@list(), start, size, width)
  proof word_spec.lanes_of_number(@list(), start, size, width)
  (first, skipped) = locate(start + size - 1, width)
  splicer = Splicer(skipped, width)
  word_count = min(limit.ceil_div(lanes), numbers.size / lanes)

  for i, word in @words[first..first + word_count] {
    invariant leads_up_to(before, @list(), start + i * lanes, size, width)

    ends = splicer.splice(word, @words.get(first + i + 1) else 0)
    prove ends == word_from(@list(), start + i * lanes + size - 1, width) by {
      word_spec.outside_is_zero(@list(), width)
      word_spec.splicing(@list(), (first + i) * lanes, skipped, width)
    }

    proof word_spec.sliding(before, @list(), start + i * lanes, size, width)
    slide(before, ends, ups, downs, mask, edit numbers[i * lanes..(i + 1) * lanes], width)
    before = ends <<% width
  }

  min(limit, word_count * lanes)
}

// Writes the window that ends in each lane of `ends`, eight at a time.
inline fn slide(
  before: u64,
  ends: u64,
  ups: [Int; 8],
  downs: [Int; 8],
  mask: u64,
  edit out: [u64],
  width: Width,
) {
  proved require are_shifts(ups, downs, width) and out.size == lanes_in(width)
  claim every lane, number in out { number == window_at(before, ends, lane, mask, width) }

  lanes = lanes_in(width)
  var highs = [u64(0); 8], lows = [u64(0); 8]
  for k in 0..8 { highs[k] = before <<% ups[k] }
  for k in 0..8 { lows[k] = ends >> downs[k] }

  for group in 0..lanes.ceil_div(8) {
    lane = min(8 * group, lanes - 8)
    for k in 0..8 {
      invariant every done in 0..max(8 * group, lane + k) {
        out[done] == window_at(before, ends, done, mask, width)
      }

      proof word_spec.shifting_twice(before, ends, lane, k, mask, width)
      out[lane + k] =
        ((highs[k] <<% (lane * width)) | (lows[k] >> ((lanes - 8 - lane) * width))) & mask
    }
  }
}
