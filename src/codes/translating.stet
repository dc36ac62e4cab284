// Changes codes in place.
part of codes

// Flips the same bits in each code.
pub inline fn Codes.flip(edit self, bits: u8) {
  claim @width == old @width and @list() == (old self).list().map(code => code ^ bits)

  spec (before, table) = (@list(), range_list(0, 1 << @width).map(code => u8(code) ^ bits))
  flip_words(edit @words, bits, @size, @width)
  prove every i, word in old @words { is_translated(word, @words[i], table, @width) } by {
    word_spec.lanes_of_word(before, i * lanes_in(@width), @width)
    word_spec.flipping(word, bits, table, @width)
  }

  proof word_spec.translating(old @words, @words, before, table, @width)
  clear_unused_lanes(edit @words, @size, @width)
  proof word_spec.reads_back(@words, translated(before, table), @width)
  prove translated(before, table) == before.map(code => code ^ bits)
}

inline fn flip_words(edit words: [u64], bits: u8, size: Size, width: Width) {
  claim every i, word in old words { words[i] == word ^ repeated(bits, width) }

  pattern = repeated(bits, width)
  edit_words(edit words, size, (_, edit part) => {
    for edit word in part { word ^= pattern }
  })
}

// Replaces each code with its entry in a table, or with 0 if it has none.
pub fn Codes.translate(edit self, table: [u8]) {
  require table.size <= 1 << @width, every entry in table { Int(entry) < 1 << @width }

  claim @width == old @width and @list() == translated((old self).list(), table)

  spec before = @list()

  translate_all(edit @words, table, @size, @width)
  proof word_spec.translating(old @words, @words, before, table, @width)
  clear_unused_lanes(edit @words, @size, @width)
  proof word_spec.reads_back(@words, translated(before, table), @width)
}

inline fn translate_all(edit words: [u64], table: [u8], size: Size, width: Width) {
  proved require all_fit(table, width)
  claim every i, word in old words { is_translated(word, words[i], table, width) }

  edit_words(edit words, size, (_, edit part) => translate_words(edit part, table, width))
}

// Changes the words of `size` codes, on all cores if there are many. `change` is given some of
// them, and the index of the first.
pub inline fn edit_words(edit words: [u64], size: Size, change: pure fn(Size, edit [u64])) {
  if is_one_job(size) {
    change(0, edit words)
  } else {
    words.parallel_chunks(huge_page_words, (first, edit part) => change(first, edit part))
  }
}

inline fn clear_unused_lanes(edit words: [u64], size: Size, width: Width) {
  words[words.size - 1] &= first_lanes(locate(size, width).1, width)
}

// Sets a range of codes to 0.
pub fn Codes.clear(edit self, start: Size, end: Size) {
  require start <= end <= @size

  claim @width == old @width and @size == old @size
  claim every at, code in (old self).list() {
    @list()[at] == if start <= at < end { 0 } else { code }
  }

  spec codes = @list()
  spec cleared = codes[..start] + repeated_byte(0, end - start) + codes[end..]
  lanes = lanes_in(@width)
  (first, last) = (start / lanes, end / lanes)
  (before, after) = (first_lanes(start % lanes, @width), ~first_lanes(end % lanes, @width))
  if first == last {
    @words[first] &= before | after
  } else {
    @words[first] &= before
    @words[first + 1..last].fill(0)
    @words[last] &= after
  }

  prove every i, word in @words { word == word_from(cleared, i * lanes, @width) } by {
    word_spec.lanes_of_word(codes, i * lanes, @width)
    masking_clears((old @words)[i], start % lanes, end % lanes, @width)
    masking_keeps_first((old @words)[i], start % lanes, @width)
    prove if i < first { i * lanes + lanes <= start } else if i > first { i * lanes >= start }
    word_spec.is_word_from(word, cleared, i * lanes, @width)
  }

  proof word_spec.reads_back(@words, cleared, @width)
}

fn translate_words(edit words: [u64], table: [u8], width: Width) {
  proved require all_fit(table, width)
  claim every i, word in old words { is_translated(word, words[i], table, width) }

  with_constant(width, constant => {
    if words.size >= min_words_for_groups {
      translate_groups(edit words, table, constant, 10 / constant)
    } else {
      translate_groups(edit words, table, constant, 1)
    }
  })
}

// Looks up several lanes at once, which have to fit in ten bits.
inline fn translate_groups(edit words: [u64], table: [u8], width: Width, group_lanes: Lanes) {
  proved require all_fit(table, width) and (group_lanes == 1 or group_lanes == 10 / width)
  claim every i, word in old words { is_translated(word, words[i], table, width) }

  var group_table = [u16(0); 1024]
  for group in 0..1 << (group_lanes * width) {
    group_table[group] = u16(translated_group(u64(group), table, width, group_lanes))
  }

  for edit word in words {
    word = translated_word(word, group_table, width, group_lanes, proof_only(table))
  }
}

inline fn translated_group(group: u64, table: [u8], width: Width, group_lanes: Lanes) -> u64 {
  proved require all_fit(table, width) and group_lanes <= lanes_in(width)
  claim translates_low_lanes(group, result, group_lanes, table, width)

  var entries = u64(0)
  for lane in 0..group_lanes {
    invariant translates_low_lanes(group, entries, lane, table, width)

    entry = table.get(code_in(group, lanes_in(width) - 1 - lane, width)) else 0
    proof word_spec.adding_an_entry(entries, entry, lane, width)
    entries |= u64(entry) <<% (lane * width)
  }

  entries
}

inline fn translated_word(
  word: u64,
  group_table: [u16; 1024],
  width: Width,
  group_lanes: Lanes,
  table: ProofOnly<List<u8>>,
) -> u64 {
  proved require group_lanes == 1 or group_lanes == 10 / width
  proved require every group in 0..1 << (group_lanes * width) {
    translates_low_lanes(u64(group), u64(group_table[group]), group_lanes, table, width)
  }

  claim is_translated(word, result, table, width)

  var entries = u64(0)
  for group in 0..lanes_in(width).ceil_div(group_lanes) {
    // The groups are taken from the low end of the word.
    invariant if is_tidy(word, width) {
      translates_low_lanes(word, entries, group * group_lanes, table, width)
    }

    done = group * group_lanes
    codes = (word >> (done * width)) & last_lanes(group_lanes, width)
    prove codes < 1 << (group_lanes * width)
    proof if is_tidy(word, width) {
      word_spec.adding_a_group(
        word,
        entries,
        u64(group_table[Int(codes)]),
        done,
        group_lanes,
        table,
        width,
      )
    }

    entries |= u64(group_table[Int(codes)]) <<% (done * width)
  }

  proof if is_tidy(word, width) {
    word_spec.all_groups_are_added(
      word,
      entries,
      lanes_in(width).ceil_div(group_lanes) * group_lanes,
      table,
      width,
    )
  }

  entries & all_lanes(width)
}
