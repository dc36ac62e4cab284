// Lemmas about what each bit trick does to a list of codes.
part of word_spec

pub proof fn lanes_of_number(codes: [u8], start: Int, count: Lanes, width: Width) {
  spec unused = lanes_in(width) - count

  require count <= lanes_in(width)

  claim is_tidy(number_of(codes, start, count, width), width)
  claim every lane in 0..lanes_in(width) {
    lane_of(number_of(codes, start, count, width), lane, width)
      == if lane < unused { 0 } else { digit(codes, start + lane - unused, width) }
  }

  if count == 0 { return }
  lanes_of_number(codes, start, count - 1, width)
  adding_a_digit(
    number_of(codes, start, count - 1, width),
    digit(codes, start + count - 1, width),
    width,
  )
}

pub proof fn adding_a_digit(word: u64, code: u64, width: Width) {
  require is_tidy(word, width), lane_of(word, 0, width) == 0, code < 1 << width
  claim is_tidy((word <<% width) | code, width)
  claim every lane in 0..64 {
    lane_of((word <<% width) | code, lane, width)
      == if lane == lanes_in(width) - 1 { code } else { lane_of(word, lane + 1, width) }
  }
}

pub proof fn lanes_of_word(codes: [u8], start: Int, width: Width) {
  claim is_tidy(word_from(codes, start, width), width)
  claim every lane in 0..lanes_in(width) {
    lane_of(word_from(codes, start, width), lane, width) == digit(codes, start + lane, width)
  }

  lanes_of_number(codes, start, lanes_in(width), width)
}

// A word is known by its lanes.
pub proof fn is_word_from(word: u64, codes: [u8], start: Int, width: Width) {
  require is_tidy(word, width)
  require every lane in 0..lanes_in(width) {
    lane_of(word, lane, width) == digit(codes, start + lane, width)
  }

  claim word == word_from(codes, start, width)

  lanes_of_word(codes, start, width)
  same_lanes_are_equal(word, word_from(codes, start, width), width)
}

pub proof fn same_digits(a: [u8], a_start: Int, b: [u8], b_start: Int, width: Width) {
  require every lane in 0..lanes_in(width) {
    digit(a, a_start + lane, width) == digit(b, b_start + lane, width)
  }

  claim word_from(a, a_start, width) == word_from(b, b_start, width)

  lanes_of_word(a, a_start, width)
  is_word_from(word_from(a, a_start, width), b, b_start, width)
}

pub proof fn same_number(a: [u8], a_start: Int, b: [u8], b_start: Int, count: Size, width: Width) {
  require every i in 0..count { digit(a, a_start + i, width) == digit(b, b_start + i, width) }
  decreases count
  claim number_of(a, a_start, count, width) == number_of(b, b_start, count, width)

  if count > 0 { same_number(a, a_start, b, b_start, count - 1, width) }
}

pub proof fn outside_is_zero(codes: [u8], width: Width) {
  claim every start: Int {
    if start >= codes.size or start <= -lanes_in(width) { word_from(codes, start, width) == 0 }
  } by {
    is_word_from(0, codes, start, width)
  }
}

pub proof fn zeros_add_nothing(codes: [u8], count: Size, width: Width) {
  claim every start: Int {
    word_from(codes + repeated_byte(0, count), start, width) == word_from(codes, start, width)
  }
}

pub proof fn splicing(codes: [u8], start: Int, skipped: Lanes, width: Width) {
  spec first = word_from(codes, start, width)
  spec second = word_from(codes, start + lanes_in(width), width)
  spec spliced = Splicer(skipped, width).splice(first, second)

  require skipped < lanes_in(width)

  claim spliced == word_from(codes, start + skipped, width)

  lanes_of_word(codes, start, width)
  lanes_of_word(codes, start + lanes_in(width), width)
  prove every lane in 0..lanes_in(width) {
    lane_of(spliced, lane, width) == digit(codes, start + skipped + lane, width)
  } by {
    splicing_shifts_lanes(first, second, skipped, lane, width)
  }

  is_word_from(spliced, codes, start + skipped, width)
}

// Masking a word cuts the list short.
pub proof fn masking(codes: [u8], start: Int, count: Lanes, width: Width) {
  spec kept = word_from(codes, start, width) & first_lanes(count, width)

  require count <= lanes_in(width), 0 <= start + count <= codes.size

  claim kept == word_from(codes[..start + count], start, width)

  lanes_of_word(codes, start, width)
  masking_keeps_first(word_from(codes, start, width), count, width)
  is_word_from(kept, codes[..start + count], start, width)
}

// Shifting a word right leaves its first codes as a number.
pub proof fn shifting(codes: [u8], start: Int, count: Lanes, width: Width) {
  spec shifted = word_from(codes, start, width) >> ((lanes_in(width) - count) * width)

  require 1 <= count <= lanes_in(width)

  claim shifted == number_of(codes, start, count, width)

  lanes_of_word(codes, start, width)
  lanes_of_number(codes, start, count, width)
  shifting_right(word_from(codes, start, width), lanes_in(width) - count, width)
  same_lanes_are_equal(shifted, number_of(codes, start, count, width), width)
}

pub proof fn joining(a: [u8], b: [u8], start: Int, width: Width) {
  spec ours = word_from(a, start, width)
  spec theirs = word_from(b, start - a.size, width)

  claim ours | theirs == word_from(a + b, start, width)

  lanes_of_word(a, start, width)
  lanes_of_word(b, start - a.size, width)
  bitwise_goes_by_lanes(ours, theirs, width)
  is_word_from(ours | theirs, a + b, start, width)
}

pub proof fn joining_at_word(words: [u64], index: Int, a: [u8], b: [u8], width: Width) {
  spec lanes = lanes_in(width)

  require 0 <= index <= words.size, a.size == index * lanes
  require are_words_from(words[..index], a, 0, width), are_words_from(words[index..], b, 0, width)

  claim every i, word in words { word == word_from(a + b, i * lanes, width) } by {
    if i >= index { same_digits(b, (i - index) * lanes, a + b, i * lanes, width) }
  }
}

// A slice has the list's own words, apart from those that its ends cut.
pub proof fn slicing(codes: [u8], start: Int, end: Int, width: Width) {
  require 0 <= start <= end <= codes.size
  claim every at: Size {
    if start + at + lanes_in(width) <= end or end == codes.size {
      word_from(codes[start..end], at, width) == word_from(codes, start + at, width)
    }
  } by {
    same_digits(codes[start..end], at, codes, start + at, width)
  }
}

// A job writes `first..last` of a list to `count` words. Only the last job may leave one unfilled.
pub proof fn job_has_its_words(codes: [u8], first: Int, last: Int, count: Int, width: Width) {
  spec lanes = lanes_in(width)

  require 0 <= first <= last <= codes.size
  require last == codes.size or last - first >= count * lanes

  claim every i in 0..count {
    word_from(codes[first..last], i * lanes, width) == word_from(codes, first + i * lanes, width)
  } by {
    same_digits(codes[first..last], i * lanes, codes, first + i * lanes, width)
  }
}

// The first codes of a range, moved along so that they start in some lane.
pub proof fn moving_head(codes: [u8], start: Int, end: Int, lane: Lanes, width: Width) {
  spec count = min(end - start, lanes_in(width) - lane)
  spec head = word_from(codes, start, width) & first_lanes(count, width)

  require 0 <= start <= end <= codes.size, lane < lanes_in(width)

  claim head >> (lane * width) == word_from(codes[start..end], -lane, width)

  lanes_of_word(codes, start, width)
  masking_keeps_first(word_from(codes, start, width), count, width)
  shifting_right(head, lane, width)
  is_word_from(head >> (lane * width), codes[start..end], -lane, width)
}

pub proof fn reversing(codes: [u8], start: Int, backward: [u8], to: Int, width: Width) {
  spec lanes = lanes_in(width)

  require every lane in 0..lanes {
    digit(backward, to + lane, width) == digit(codes, start + lanes - 1 - lane, width)
  }

  claim reverse_lanes(word_from(codes, start, width), width) == word_from(backward, to, width)

  lanes_of_word(codes, start, width)
  is_word_from(reverse_lanes(word_from(codes, start, width), width), backward, to, width)
}

// The same for fewer codes than a word has, which end the reversed list.
pub proof fn reversing_head(
  codes: [u8],
  start: Int,
  count: Lanes,
  backward: [u8],
  to: Int,
  width: Width,
) {
  spec head = word_from(codes, start, width) >> ((lanes_in(width) - count) * width)

  require 1 <= count <= lanes_in(width), to + count == backward.size
  require every lane in 0..count {
    digit(backward, to + lane, width) == digit(codes, start + count - 1 - lane, width)
  }

  claim reverse_lanes(head, width) == word_from(backward, to, width)

  shifting(codes, start, count, width)
  lanes_of_number(codes, start, count, width)
  is_word_from(reverse_lanes(head, width), backward, to, width)
}

pub proof fn reads_back(words: [u64], codes: [u8], width: Width) {
  require is_packing(words, codes, width), codes.size <= 1 << 56
  claim codes_in(words, codes.size, width) == codes

  prove every at in 0..codes.size { codes_in(words, codes.size, width)[at] == codes[at] } by {
    lanes_of_word(codes, at / lanes_in(width) * lanes_in(width), width)
  }
}

pub proof fn flipping(word: u64, bits: u8, table: [u8], width: Width) {
  require bits < 1 << width, table.size == 1 << width
  require every code, entry in table { entry == u8(code) ^ bits }
  claim is_translated(word, word ^ repeated(bits, width), table, width)

  bitwise_goes_by_lanes(word, repeated(bits, width), width)
}

pub proof fn adding_an_entry(entries: u64, entry: u8, done: Lanes, width: Width) {
  require entry < 1 << width, done < lanes_in(width)
  claim every lane in 0..64 {
    lane_of(entries | (u64(entry) <<% (done * width)), lane, width)
      == lane_of(entries, lane, width)
        | if lane == lanes_in(width) - 1 - done { u64(entry) } else { 0 }
  } by {
    cases width
  }
}

pub proof fn adding_a_group(
  word: u64,
  entries: u64,
  group: u64,
  done: Lanes,
  count: Lanes,
  table: [u8],
  width: Width,
) {
  spec rest = word >> (done * width)

  require is_tidy(word, width), done < lanes_in(width), count <= lanes_in(width)
  require translates_low_lanes(word, entries, done, table, width)
  require translates_low_lanes(rest & last_lanes(count, width), group, count, table, width)

  claim translates_low_lanes(word, entries | (group <<% (done * width)), done + count, table, width)

  shifting_right(word, done, width)
  masking_keeps_last(rest, count, width)
  shifting_left(group, done, width)
  bitwise_goes_by_lanes(entries, group <<% (done * width), width)
}

pub proof fn all_groups_are_added(word: u64, entries: u64, count: Int, table: [u8], width: Width) {
  require count >= lanes_in(width), translates_low_lanes(word, entries, count, table, width)
  claim is_translated(word, entries & all_lanes(width), table, width)

  prove all_lanes(width) == first_lanes(lanes_in(width), width)

  masking_keeps_first(entries, lanes_in(width), width)
}

// Translating each word packs the translated codes, once the unused lanes are cleared.
pub proof fn translating(before: [u64], after: [u64], codes: [u8], table: [u8], width: Width) {
  spec lanes = lanes_in(width)
  spec last = before.size - 1
  spec trimmed = after[last] & first_lanes(codes.size % lanes, width)

  require is_packing(before, codes, width), all_fit(table, width), after.size == before.size
  require every i, word in before { is_translated(word, after[i], table, width) }

  claim is_packing(after.with_item_at(last, trimmed), translated(codes, table), width)

  prove every i in 0..last {
    after[i] == word_from(translated(codes, table), i * lanes, width)
  } by {
    prove i * lanes + lanes <= codes.size
    lanes_of_word(codes, i * lanes, width)
    is_word_from(after[i], translated(codes, table), i * lanes, width)
  }

  lanes_of_word(codes, last * lanes, width)
  masking_keeps_first(after[last], codes.size % lanes, width)
  is_word_from(trimmed, translated(codes, table), last * lanes, width)
}

// Counting a word's lanes counts its codes. Lanes past the end of the list look like 0.
pub proof fn counting(codes: [u8], start: Int, count: Lanes, width: Width) {
  spec word = word_from(codes, start, width)

  require all_fit(codes, width), 0 <= start <= codes.size, count <= lanes_in(width)
  decreases count

  claim every code: Int {
    if code != 0 or start + count <= codes.size {
      lanes_with(word, code, count, width)
        == occurrences(codes[start..min(start + count, codes.size)], code)
    }
  }

  if count == 0 { return }
  counting(codes, start, count - 1, width)
  lanes_of_word(codes, start, width)
}

// `flags` has a lane that isn't zero for each of some codes that isn't `code`.
pub proof fn counting_others(flags: u64, codes: [u8], code: u8, width: Width) {
  require codes.size <= lanes_in(width)
  require every lane in 0..lanes_in(width) {
    (lane_of(flags, lane, width) != 0) == (lane < codes.size and codes[lane] != code)
  }

  claim lanes_in(width) - lanes_with(flags, 0, lanes_in(width), width)
    == codes.size - occurrences(codes, code)

  prove every n in 0..=lanes_in(width) {
    n - lanes_with(flags, 0, n, width)
      == min(n, codes.size) - occurrences(codes[..min(n, codes.size)], code)
  }
}

// Xor with a repeated code leaves zeros where a word has that code.
pub proof fn counting_by_xor(codes: [u8], start: Int, count: Lanes, code: u8, width: Width) {
  spec lanes = lanes_in(width)
  spec flags = word_from(codes, start, width) ^ repeated(code, width)
  spec kept = if count == lanes { flags } else { flags & first_lanes(count, width) }

  require all_fit(codes, width),
    0 <= start,
    start + count <= codes.size,
    count <= lanes,
    code < 1 << width

  claim lanes - lanes_with(kept, 0, lanes, width)
    == count - occurrences(codes[start..start + count], code)

  lanes_of_word(codes, start, width)
  xor_finds_differences(word_from(codes, start, width), repeated(code, width), width)
  masking_keeps_first(flags, count, width)
  counting_others(kept, codes[start..start + count], code, width)
}

// `flags` has a lane that isn't zero, from `first` on, for each place where two lists differ.
pub proof fn counting_differences(flags: u64, first: Lanes, a: [u8], b: [u8], width: Width) {
  require a.size == b.size, first + a.size <= lanes_in(width)
  require every lane in 0..lanes_in(width) {
    (lane_of(flags, lane, width) != 0)
      == (first <= lane < first + a.size and a[lane - first] != b[lane - first])
  }

  claim lanes_in(width) - lanes_with(flags, 0, lanes_in(width), width) == differences(a, b)

  prove every n in 0..=lanes_in(width) {
    done = max(min(n - first, a.size), 0)
    n - lanes_with(flags, 0, n, width) == differences(a[..done], b[..done])
  }
}

pub proof fn comparing_by_xor(a: [u8], b: [u8], start: Int, width: Width) {
  spec lanes = lanes_in(width)
  spec end = min(start + lanes, a.size)
  spec flags = word_from(a, start, width) ^ word_from(b, start, width)

  require all_fit(a, width), all_fit(b, width), a.size == b.size, 0 <= start <= a.size

  claim lanes - lanes_with(flags, 0, lanes, width) == differences(a[start..end], b[start..end])

  lanes_of_word(a, start, width)
  lanes_of_word(b, start, width)
  xor_finds_differences(word_from(a, start, width), word_from(b, start, width), width)
  counting_differences(flags, 0, a[start..end], b[start..end], width)
}

// The same for ranges at any two places, with the lanes after them shifted out.
pub proof fn comparing_heads(
  a: [u8],
  a_start: Int,
  b: [u8],
  b_start: Int,
  count: Lanes,
  width: Width,
) {
  spec lanes = lanes_in(width)
  spec flags = word_from(a, a_start, width) ^ word_from(b, b_start, width)
  spec head = flags >> ((lanes - count) * width)

  require all_fit(a, width), all_fit(b, width), 1 <= count <= lanes
  require 0 <= a_start, a_start + count <= a.size, 0 <= b_start, b_start + count <= b.size

  claim lanes - lanes_with(head, 0, lanes, width)
    == differences(a[a_start..a_start + count], b[b_start..b_start + count])

  lanes_of_word(a, a_start, width)
  lanes_of_word(b, b_start, width)
  xor_finds_differences(word_from(a, a_start, width), word_from(b, b_start, width), width)
  shifting_right(flags, lanes - count, width)
  counting_differences(
    head,
    lanes - count,
    a[a_start..a_start + count],
    b[b_start..b_start + count],
    width,
  )
}

pub proof fn shifting_twice(
  before: u64,
  ends: u64,
  lane: Lanes,
  k: Lanes,
  mask: u64,
  width: Width,
) {
  spec high = (before <<% (k * width)) <<% (lane * width)
  spec low = (ends >> ((7 - k) * width)) >> ((lanes_in(width) - 8 - lane) * width)

  require k < 8, lane + 8 <= lanes_in(width)

  claim (high | low) & mask == window_at(before, ends, lane + k, mask, width)

  prove high == before <<% ((lane + k) * width)
  prove low == ends >> ((lanes_in(width) - 1 - (lane + k)) * width)
}

pub proof fn sliding(before: u64, codes: [u8], start: Int, size: Lanes, width: Width) {
  spec lanes = lanes_in(width)
  spec ends = word_from(codes, start + size - 1, width)

  require 1 <= size <= lanes, leads_up_to(before, codes, start, size, width)

  claim leads_up_to(ends <<% width, codes, start + lanes, size, width) by {
    lanes_of_word(codes, start + size - 1, width)
    shifting_left(ends, 1, width)
  }

  claim every lane in 0..lanes {
    window_at(before, ends, lane, last_lanes(size, width), width)
      == number_of(codes, start + lane, size, width)
  } by {
    sliding_to(before, codes, start, size, lane, width)
  }
}

proof fn sliding_to(before: u64, codes: [u8], start: Int, size: Lanes, lane: Lanes, width: Width) {
  spec lanes = lanes_in(width)
  spec ends = word_from(codes, start + size - 1, width)
  spec high = before <<% (lane * width)
  spec low = ends >> ((lanes - 1 - lane) * width)
  spec mask = last_lanes(size, width)

  require 1 <= size <= lanes, lane < lanes, leads_up_to(before, codes, start, size, width)

  claim window_at(before, ends, lane, mask, width) == number_of(codes, start + lane, size, width)

  lanes_of_word(codes, start + size - 1, width)
  lanes_of_number(codes, start + lane, size, width)
  shifting_left(before, lane, width)
  shifting_right(ends, lanes - 1 - lane, width)
  or_merges_lanes(high, low, width)
  masking_keeps_last(high | low, size, width)

  same_lanes_are_equal((high | low) & mask, number_of(codes, start + lane, size, width), width)
}

pub proof fn is_number_of(word: u64, codes: [u8], width: Width) {
  require codes.size <= lanes_in(width)
  require every k, code in codes {
    lane_of(word, lanes_in(width) - codes.size + k, width) == code
  }

  claim word & last_lanes(codes.size, width) == number_of(codes, 0, codes.size, width)

  masking_keeps_last(word, codes.size, width)
  lanes_of_number(codes, 0, codes.size, width)

  same_lanes_are_equal(
    word & last_lanes(codes.size, width),
    number_of(codes, 0, codes.size, width),
    width,
  )
}

// Adding up to a word's worth of codes changes the word at `index`, and may spill into the next.
pub proof fn writing(earlier: [u8], added: [u8], index: Size, width: Width) {
  spec lanes = lanes_in(width)
  spec all = earlier + added
  spec word = word_from(earlier, index * lanes, width)
  spec number = number_of(added, 0, added.size, width)
  spec free = (index + 1) * lanes - all.size

  require index * lanes <= earlier.size < (index + 1) * lanes, 1 <= added.size <= lanes

  claim if free > 0 {
    word_from(all, index * lanes, width) == word | (number <<% (free * width))
  } else {
    word_from(all, index * lanes, width) == word | (number >> (-free * width))
      and word_from(all, (index + 1) * lanes, width)
        == ((number <<% 1) <<% ((free + lanes) * width - 1)) & all_lanes(width)
  }

  claim every i: Size {
    if i < index or i > index + Int(free <= 0) {
      word_from(all, i * lanes, width) == word_from(earlier, i * lanes, width)
    }
  } by {
    same_digits(all, i * lanes, earlier, i * lanes, width)
  }

  lanes_of_number(added, 0, added.size, width)
  joining(earlier, added, index * lanes, width)
  if free > 0 {
    masking_keeps_last(number, added.size, width)
    same_lanes_are_equal(number & last_lanes(added.size, width), number, width)
    shifting_left_is_tidy(number, added.size, free, width)
    shifting_left(number, free, width)
    is_word_from(number <<% (free * width), added, index * lanes - earlier.size, width)
  } else {
    shifting_right(number, -free, width)
    is_word_from(number >> (-free * width), added, index * lanes - earlier.size, width)
    shifting_left_twice(number, free + lanes, width)
    is_word_from(
      ((number <<% 1) <<% ((free + lanes) * width - 1)) & all_lanes(width),
      all,
      (index + 1) * lanes,
      width,
    )
  }
}

pub proof fn adding_backward(
  number: u64,
  code: u8,
  codes: [u8],
  start: Int,
  end: Int,
  size: Lanes,
  width: Width,
) {
  spec highest = u64(code) <<% ((size - 1) * width)

  require 1 <= size <= lanes_in(width), start <= end, code == digit(codes, end, width)
  require reads_backward(number, codes, start, end, size, width)

  claim reads_backward((number >> width) | highest, codes, start, end + 1, size, width)

  shifting_right(number, 1, width)
  adding_an_entry(number >> width, code, size - 1, width)
  prove u64(code) & last_lanes(1, width) == u64(code)
  shifting_left_is_tidy(u64(code), 1, size - 1, width)
  bitwise_goes_by_lanes(number >> width, highest, width)
}

pub proof fn finishing_backward(
  number: u64,
  codes: [u8],
  start: Int,
  end: Int,
  backward: [u8],
  width: Width,
) {
  require backward.size <= min(lanes_in(width), end - start)
  require reads_backward(number, codes, start, end, backward.size, width)
  require every k in 0..backward.size {
    digit(backward, k, width) == digit(codes, end - 1 - k, width)
  }

  claim number == number_of(backward, 0, backward.size, width)

  lanes_of_number(backward, 0, backward.size, width)
  same_lanes_are_equal(number, number_of(backward, 0, backward.size, width), width)
}
