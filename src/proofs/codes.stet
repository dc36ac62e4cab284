// Lemmas about packed codes and their counts.
part of codes

// Two lists of the same codes have the same words, so `==` can compare them.
pub proof fn one_way_to_store(a: Codes, b: Codes) {
  require a.width == b.width
  claim (a == b) == (a.list() == b.list())
}

proof fn eight_codes_add_up(codes: [u8]) {
  require every code in codes { code < 8 }
  claim codes.size
    == occurrences(codes, 0)
      + occurrences(codes, 1)
      + occurrences(codes, 2)
      + occurrences(codes, 3)
      + occurrences(codes, 4)
      + occurrences(codes, 5)
      + occurrences(codes, 6)
      + occurrences(codes, 7)
}

proof fn one_more_pair(pairs: [Int], pair: Size, size: Size, width: Width) {
  require pair < pairs.size, size <= min(pairs.size, 1024)
  decreases size
  claim every code in 0..256 {
    count_by_pairs(pairs.with_item_at(pair, pairs[pair] + 1), size, code, width)
      == count_by_pairs(pairs, size, code, width)
        + if pair < size {
          Int(pair >> width == code) + Int(pair & ((1 << width) - 1) == code)
        } else {
          0
        }
  }

  if size > 0 { one_more_pair(pairs, pair, size - 1, width) }
}

proof fn Span.has_word(self, index: Int) {
  require 0 <= index < @count
  claim 0 <= index * lanes_in(@width) and (index + 1) * lanes_in(@width) <= @codes.size
}

proof fn packing_passes(words: [u64], list: [u8], limit: Int, width: Width) {
  spec lanes = lanes_in(width)
  spec last = words[words.size - 1]

  require are_packed_below(words, list, limit, width), limit >= 1

  claim every i, word in words { is_below(word, limit, width) } by {
    word_spec.lanes_of_word(list, i * lanes, width)
  }

  claim last == last & first_lanes(list.size % lanes, width) by {
    word_spec.masking(list, list.size / lanes * lanes, list.size % lanes, width)
  }
}

proof fn passing_is_packed(words: [u64], size: Size, limit: Int, width: Width) {
  spec lanes = lanes_in(width)
  spec list = codes_in(words, size, width)

  require words.size == size / lanes + 1, every word in words { is_below(word, limit, width) }
  require words[size / lanes] == words[size / lanes] & first_lanes(size % lanes, width)

  claim are_packed_below(words, list, limit, width)

  prove every at, code in list { code == lane_of(words[at / lanes], at % lanes, width) }
  masking_keeps_first(words[size / lanes], size % lanes, width)
  prove every i, word in words { word == word_from(list, i * lanes, width) } by {
    word_spec.is_word_from(word, list, i * lanes, width)
  }
}

proof fn masking_finds_zeros(list: [u8], start: Int, end: Int, width: Width) {
  spec kept = word_from(list, start, width) & first_lanes(end - start, width)

  require all_fit(list, width), 0 <= start <= end <= list.size, end - start <= lanes_in(width)

  claim (kept == 0) == every at in start..end { list[at] == 0 }

  word_spec.masking(list, start, end - start, width)
  word_spec.lanes_of_word(list[..end], start, width)
  if every at in start..end { list[at] == 0 } {
    word_spec.is_word_from(0, list[..end], start, width)
  }
}
