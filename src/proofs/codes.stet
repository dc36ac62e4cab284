// Lemmas about packed codes and their counts.
part of codes

// Two lists of the same codes have the same words, so `==` can compare them.
pub proof fn one_way_to_store(a: Codes, b: Codes) {
  require a.width == b.width
  claim (a == b) == (a.list() == b.list())
}

proof fn eight_codes_add_up(codes: [u8]) {
  require every code in codes { code < 8 }
  claim codes.size
    == occurrences(codes, 0)
      + occurrences(codes, 1)
      + occurrences(codes, 2)
      + occurrences(codes, 3)
      + occurrences(codes, 4)
      + occurrences(codes, 5)
      + occurrences(codes, 6)
      + occurrences(codes, 7)
}

proof fn one_more_pair(pairs: [Int], pair: Size, size: Size, width: Width) {
  require pair < pairs.size, size <= min(pairs.size, 1024)
  decreases size
  claim every code in 0..256 {
    count_by_pairs(pairs.with_item_at(pair, pairs[pair] + 1), size, code, width)
      == count_by_pairs(pairs, size, code, width)
        + if pair < size {
          Int(pair >> width == code) + Int(pair & ((1 << width) - 1) == code)
        } else {
          0
        }
  }

  if size > 0 { one_more_pair(pairs, pair, size - 1, width) }
}

proof fn Span.has_word(self, index: Int) {
  require 0 <= index < @count
  claim 0 <= index * lanes_in(@width) and (index + 1) * lanes_in(@width) <= @codes.size
}
