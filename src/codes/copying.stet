// Slices, appends, joins and reverses codes, a word at a time.
part of codes

// Has `fill` write `size` codes into words that are zeros so far, on all cores if there are many.
// It's given a range of positions that starts a word, and the words from that one on.
inline fn fill_words(
  edit words: [u64],
  size: Size,
  width: Width,
  fill: pure fn(Size, Size, edit [u64]),
) {
  if is_one_job(size) { return fill(0, size, edit words) }

  lanes = lanes_in(width)
  words.parallel_chunks(huge_page_words, (index, edit part) => {
    first = index * lanes
    fill(first, min(first + part.size * lanes, size), edit part)
  })
}

pub inline fn Codes.slice(self, start: Size, end: Size) -> Codes {
  proved require start <= end <= @size
  claim result.width == @width and result.list() == @list()[start..end]

  var words = zero_words(end - start, @width)
  @copy_range(start, end, edit words)
  Codes.of_words(@width, end - start, words, proof_only(@list()[start..end]))
}

inline fn Codes.copy_range(self, start: Size, end: Size, edit words: [u64]) {
  proved require start <= end <= @size
  proved require words.size == (end - start) / lanes_in(@width) + 1 and are_zeros(words)
  claim are_words_from(words, @list()[start..end], 0, @width)

  fill_words(edit words, end - start, @width, (first, last, edit part) => {
    proof word_spec.job_has_its_words(@list()[start..end], first, last, part.size, @width)
    @copy_into(start + first, start + last, 0, edit part)
  })
}

pub fn Codes.append(edit self, source: Codes) {
  require source.width == @width

  claim @width == old @width and @list() == (old self).list() + source.list()

  spec earlier = @list()
  (to, lanes) = (@size, lanes_in(@width))
  (index, lane) = locate(to, @width)
  @grow(source.size)
  prove are_words_from(@words, earlier, 0, @width) by {
    word_spec.zeros_add_nothing(earlier, source.size, @width)
  }

  // The last word is filled first, so that the rest start a word.
  head = if lane == 0 { 0 } else { min(lanes - lane, source.size) }
  if head > 0 {
    source.copy_after(0, head, to, edit @words, proof_only(earlier))
  }

  spec (begun, rest) = (earlier + source.list()[..head], source.list()[head..])
  prove are_words_from(@words, begun, 0, @width) and begun + rest == earlier + source.list()
  if head < source.size {
    next = index + Int(lane > 0)
    prove begun.size == next * lanes
    prove @words.size - next == rest.size / lanes + 1
    prove are_zeros(@words[next..]) by { word_spec.outside_is_zero(begun, @width) }
    source.copy_range(head, source.size, edit @words[next..])
    proof word_spec.joining_at_word(@words, next, begun, rest, @width)
  }

  proof word_spec.reads_back(@words, earlier + source.list(), @width)
}

// Joins lists of one width, of which some may be empty lists of another.
pub fn Codes.joined(parts: [read Codes], width: Width) -> Codes {
  proved require every part in parts { part.size == 0 or part.width == width }
  claim result.width == width and result.list() == joined_lists(parts)

  var ends = List<Size>(), size: Size = 0
  for done, part in parts {
    invariant size == joined_lists(parts[..done]).size
      and all_fit(joined_lists(parts[..done]), width)
    invariant are_ends(ends, parts[..done], joined_lists(parts[..done]))

    size += part.size
    ends.push(size)
  }

  var words = zero_words(size, width)
  join_all(parts, ends, size, width, edit words)
  Codes.of_words(width, size, words, proof_only(joined_lists(parts)))
}

pub spec fn joined_lists(parts: [read Codes]) -> [u8] { parts.flat_map(part => part.list()) }

// Is this where each part ends in the whole?
spec fn are_ends(ends: [Int], parts: [read Codes], whole: [u8]) -> Bool {
  opaque

  ends.size == parts.size
    and (ends.last() else 0) == whole.size
    and (every j in 0..ends.size {
      every i in 0..j { ends[i] <= ends[j] }
    })
    and every i, end in ends {
      end - parts[i].size == (ends.get(i - 1) else 0)
        and parts[i].size <= end <= whole.size
        and whole[end - parts[i].size..end] == parts[i].list()
    }
}

inline fn join_all(parts: [read Codes], ends: [Size], size: Size, width: Width, edit words: [u64]) {
  proved require every part in parts { part.size == 0 or part.width == width }
  proved require are_ends(ends, parts, joined_lists(parts)) and size == joined_lists(parts).size
  proved require words.size == size / lanes_in(width) + 1 and are_zeros(words)
  claim are_words_from(words, joined_lists(parts), 0, width)

  fill_words(
    edit words,
    size,
    width,
    (first, last, edit part) => join_into(parts, ends, first, last, width, edit part),
  )
}

// Writes a range of the joined parts into words that are zeros.
inline fn join_into(
  parts: [read Codes],
  ends: [Size],
  first: Size,
  last: Size,
  width: Width,
  edit words: [u64],
) {
  spec list = joined_lists(parts)

  proved require every part in parts { part.size == 0 or part.width == width }
  proved require are_ends(ends, parts, list) and first <= last <= list.size
  proved require last == list.size or last - first == words.size * lanes_in(width)
  claim if are_zeros(old words) { are_words_from(words, list, first, width) }

  proof word_spec.outside_is_zero(list[first..first], width)
  var at = first, next = ends.partition_point(end => end <= first)
  while at < last {
    invariant at == last or (ends.get(next - 1) else 0) <= at <= (ends.get(next) else -1)
    invariant if are_zeros(old words) { are_words_from(words, list[first..at], 0, width) }

    (part, until) = (parts[next], min(ends[next], last))
    part_start = ends[next] - part.size
    if until > at {
      part.copy_after(
        at - part_start,
        until - part_start,
        at - first,
        edit words,
        proof_only(list[first..at]),
      )
    }

    (at, next) = (until, next + 1)
  }

  proof word_spec.job_has_its_words(list, first, last, words.size, width)
}

// Writes a range into words that have `size` codes so far.
inline fn Codes.copy_after(
  self,
  start: Size,
  end: Size,
  size: Size,
  edit words: [u64],
  earlier: ProofOnly<List<u8>>,
) {
  spec piece = @list()[start..end]

  proved require start <= end <= @size and earlier.size == size
  claim if are_words_from(old words, earlier, 0, @width) {
    are_words_from(words, earlier + piece, 0, @width)
  }

  (index, lane) = locate(size, @width)
  proof word_spec.outside_is_zero(earlier, @width)
  proof word_spec.outside_is_zero(piece, @width)
  @copy_into(start, end, lane, edit words[index..])
  prove if are_words_from(old words, earlier, 0, @width) {
    every i, word in words {
      word == (old words)[i] | word_from(piece, i * lanes_in(@width) - size, @width)
    }
  }

  prove every i in 0..words.size {
    word_from(earlier, i * lanes_in(@width), @width)
        | word_from(piece, i * lanes_in(@width) - size, @width)
      == word_from(earlier + piece, i * lanes_in(@width), @width)
  } by {
    word_spec.joining(earlier, piece, i * lanes_in(@width), @width)
  }
}

// Writes a range into words that have only zeros after the first `lane` lanes.
simd fn Codes.copy_into(self, start: Size, end: Size, lane: Lanes, edit words: [u64]) {
  spec lanes = lanes_in(@width)
  spec piece = @list()[start..end]

  proved require start <= end <= @size and lane < lanes
  claim if every i, word in old words { word == 0 or (i == 0 and lane > 0) } {
    every i, word in old words {
      words[i] == word | word_from(piece, i * lanes - lane, @width)
    }
  }

  proof word_spec.outside_is_zero(piece, @width)
  var from = start, first = 0
  if lane > 0 {
    head = min(end - start, lanes_in(@width) - lane)
    proof word_spec.moving_head(@list(), start, end, lane, @width)
    words[0] |= (@word_at(start, @width) & first_lanes(head, @width)) >> (lane * @width)
    (from, first) = (start + head, 1)
  }

  if from == end { return }
  span = @span(from, end, @width)
  proof word_spec.slicing(piece, from - start, piece.size, @width)
  prove span.codes == piece[from - start..] and from - start == first * lanes - lane
  for i, edit word in words[first..first + span.count] { word = span.word(i) }
  if span.tail_lanes > 0 { words[first + span.count] = span.tail }
  prove every i in first..words.size {
    (old words)[i] != 0 or words[i] == word_from(span.codes, (i - first) * lanes, @width)
  } by {
    word_spec.outside_is_zero(span.codes, @width)
  }
}

pub inline fn Codes.reversed(self) -> Codes {
  claim result.width == @width and result.list() == @list().reversed()

  var words = zero_words(@size, @width)
  @reverse_all(edit words)
  Codes.of_words(@width, @size, words, proof_only(@list().reversed()))
}

inline fn Codes.reverse_all(self, edit words: [u64]) {
  proved require words.size == @size / lanes_in(@width) + 1 and are_zeros(words)
  claim are_words_from(words, @list().reversed(), 0, @width)

  fill_words(
    edit words,
    @size,
    @width,
    (first, last, edit part) => @reverse_into(first, last, edit part),
  )
}

// Writes a range of the reversed list into words that are zeros.
simd fn Codes.reverse_into(self, first: Size, last: Size, edit words: [u64]) {
  spec backward = @list().reversed()

  proved require first <= last <= @size
  proved require last == @size or last - first == words.size * lanes_in(@width)
  claim if are_zeros(old words) { are_words_from(words, backward, first, @width) }

  (start, end) = (@size - last, @size - first)
  with_constant(@width, width => @reverse_range(start, end, edit words, width))
  proof word_spec.job_has_its_words(backward, first, last, words.size, @width)
}

inline fn Codes.reverse_range(self, start: Size, end: Size, edit words: [u64], width: Width) {
  spec backward = @list()[start..end].reversed()

  proved require start <= end <= @size and width == @width
  claim if are_zeros(old words) { are_words_from(words, backward, 0, width) }

  // The codes that don't fill a word are taken from the start, since they'll end up last.
  extra = (end - start) % lanes_in(width)
  span = @span(start + extra, end, width)
  for i, edit word in words[..span.count] {
    invariant every k, before in old words {
      words[k] == if k < i { word_from(backward, k * lanes_in(width), width) } else { before }
    }

    proof word_spec.reversing(
      span.codes,
      (span.count - 1 - i) * lanes_in(width),
      backward,
      i * lanes_in(width),
      width,
    )
    word = reverse_lanes(span.word(span.count - 1 - i), width)
  }

  if extra > 0 {
    proof word_spec.reversing_head(
      @list(),
      start,
      extra,
      backward,
      span.count * lanes_in(width),
      width,
    )
    words[span.count] =
      reverse_lanes(@word_at(start, width) >> ((lanes_in(width) - extra) * width), width)
  }

  proof word_spec.outside_is_zero(backward, width)
}
