// A list of small numbers, packed into words.
import parallel
import ./alphabet { Alphabet }
import ./edges { Edges }
import ./layout {
  leads_up_to, window_at, is_translated, translated, translates_low_lanes, all_fit, are_words_from,
  are_zeros, codes_in, digit, is_packing, number_of, word_from,
}
import ./packing { Lowercase }
import ./plain { codes_for, differences, occurrences }
import ./rows { max_row_width, row_at, row_size, symbols_of, unpacked_word }
import ./runs { Runs }
import ./word {
  masking_clears, masking_keeps_first, Lanes, Splicer, Width, all_lanes, code_in, count_equal,
  count_nonzero, first_lanes, is_tidy, lane_of, lanes_with, lanes_in, last_lanes, locate, repeated,
  reverse_lanes, with_constant,
}

// The last word is never full, so it may be empty, and its unused lanes are zero. A full word can
// therefore always be read together with the one after it.
pub type Codes { pub readonly width: Width, pub readonly size: Size, words: List<u64> }
  claim is_packing(@words, codes_in(@words, @size, @width), @width)

// The codes as a plain list.
pub spec fn Codes.list(self) -> [u8] { codes_in(@words, @size, @width) }

// Work on many codes is shared among the cores, in jobs of about this many.
pub const job_size = 1 << 20

// A job that writes words takes this many, which is a huge page. Two cores that start on one page
// would wait for each other.
const job_words = 1 << 18

// Two lists of the same codes have the same words, so `==` can compare them.
pub proof fn one_way_to_store(a: Codes, b: Codes) {
  require a.width == b.width
  claim (a == b) == (a.list() == b.list())

  if a.list() == b.list() {
    prove every i, word in a.words { word == b.words[i] }
  }
}

// Returns `size` codes that are all 0.
pub inline fn Codes.zeros(width: Width, size: Size) -> Codes {
  claim result.width == width and result.list() == repeated_byte(0, size)

  Codes.of_words(width, size, zero_words(size, width), proof_only(repeated_byte(0, size)))
}

pub inline fn zero_words(size: Size, width: Width) -> List<u64> {
  claim is_packing(result, repeated_byte(0, size), width)
  claim are_zeros(result)

  prove every start: Int { word_from(repeated_byte(0, size), start, width) == 0 } by {
    layout.is_word_from(0, repeated_byte(0, size), start, width)
  }

  List.filled(locate(size, width).0 + 1, 0)
}

pub inline fn Codes.of_words(
  width: Width,
  size: Size,
  take words: List<u64>,
  list: ProofOnly<List<u8>>,
) -> Codes {
  proved require is_packing(words, list, width) and list.size == size
  claim result.width == width and result.size == size and result.list() == list

  proof layout.reads_back(words, list, width)
  Codes { width, size, words }
}

pub fn Codes.get(self, at: Size) -> u8 {
  require at < @size

  claim result == @list()[at]

  (index, lane) = locate(at, @width)
  proof layout.lanes_of_word(@list(), index * lanes_in(@width), @width)
  code_in(@words[index], lane, @width)
}

// Starts to load the ends of a range.
pub inline fn Codes.prefetch(self, start: Size, end: Size) {
  @words.prefetch(locate(start, @width).0)
  @words.prefetch(locate(end, @width).0 + 1)
}

pub fn Codes.memory_size(self) -> Size { @words.size * 8 }

// Appends `count` codes that are all 0.
inline fn Codes.grow(edit self, count: Size) {
  claim @width == old @width and @list() == (old self).list() + repeated_byte(0, count)

  spec grown = @list() + repeated_byte(0, count)
  proof layout.zeros_add_nothing(@list(), count, @width)
  proof layout.outside_is_zero(@list(), @width)
  @size += count
  word_count = locate(@size, @width).0 + 1

  // A few pushes take less time than a call that fills memory.
  if word_count > @words.size + 4 { @words.grow_to(word_count, 0) }
  while @words.size < word_count {
    invariant old @words.size <= @words.size <= word_count
    invariant every i, word in @words { word == ((old @words).get(i) else 0) }

    @words.push(0)
  }

  proof layout.reads_back(@words, grown, @width)
}

// Packs data onto the end, and adds its exceptions and marks to the layers that go with the codes.
// It's here because no other module may write to the words.
pub inline fn Codes.extend(
  edit self,
  data: [u8],
  alphabet: Alphabet,
  lowercase: Lowercase,
  edit exceptions: Runs,
  edit marks: Edges,
) {
  spec symbols = lowercase.symbols(data)

  proved require alphabet.width == @width and marks.is_within(@size)
  claim @width == old @width and @list() == (old self).list() + codes_for(alphabet.symbols, symbols)
  claim packing.adds_exceptions(old exceptions, exceptions, old @size, symbols, alphabet.symbols)
  claim packing.adds_marks(old marks, marks, old @size, data, lowercase)

  spec earlier = @list()
  start = @size
  @grow(data.size)
  prove are_words_from(@words, earlier, 0, @width) by {
    layout.zeros_add_nothing(earlier, data.size, @width)
  }

  packing.store(
    data,
    alphabet,
    lowercase,
    start,
    edit @words,
    edit exceptions,
    edit marks,
    proof_only(earlier),
  )
  proof layout.reads_back(@words, earlier + codes_for(alphabet.symbols, symbols), @width)
}

// Fills `out` with the symbols for the codes from `start` on.
pub fn Codes.decode(self, start: Size, symbol_of: [u8; 256], edit out: [u8]) {
  require start + out.size <= @size

  claim is_decoded(out, out.size, @list()[start..], symbol_of)

  var at: Size = 0
  if out.size >= 2 * row_size {
    at = if @width <= max_row_width {
      @decode_rows(start, symbol_of, edit out)
    } else {
      @decode_words(start, symbol_of, edit out)
    }
  }

  with_constant(@width, width => @decode_rest(start, at, symbol_of, edit out, width))
}

// Does `out` start with the symbols for the first `count` codes?
pub spec fn is_decoded(out: [u8], count: Int, codes: [u8], symbol_of: [u8; 256]) -> Bool {
  count <= min(out.size, codes.size) and every at in 0..count { out[at] == symbol_of[codes[at]] }
}

inline fn Codes.decode_rest(
  self,
  start: Size,
  done: Size,
  symbol_of: [u8; 256],
  edit out: [u8],
  width: Width,
) {
  proved require width == @width and start + out.size <= @size
  proved require is_decoded(out, done, @list()[start..], symbol_of)
  claim is_decoded(out, out.size, @list()[start..], symbol_of)

  var at = done
  while at < out.size {
    invariant is_decoded(out, at, @list()[start..], symbol_of)

    end = min(at + lanes_in(width), out.size)
    proof layout.lanes_of_word(@list(), start + at, width)
    decode_word(@word_at(start + at, width), symbol_of, edit out[at..end], width)
    at = end
  }
}

inline fn decode_word(word: u64, symbol_of: [u8; 256], edit out: [u8], width: Width) {
  claim every lane, symbol in out { symbol == symbol_of[Int(lane_of(word, lane, width))] }

  for lane, edit symbol in out { symbol = symbol_of[code_in(word, lane, width)] }
}

// Decodes nearly all of `out` with vectors, and returns how much it did.
simd fn Codes.decode_rows(self, start: Size, symbol_of: [u8; 256], edit out: [u8]) -> Size {
  proved require start + out.size <= @size
  claim is_decoded(out, result, @list()[start..], symbol_of)

  var done: Size = 0
  with_constant(@width, width => {
    if width > max_row_width { return }

    // A row may be longer than a word, and then the next word is written over its end.
    span = @span(start, start + out.size - max(row_size - lanes_in(width), 0), width)
    done = span.decode_rows(symbol_of, edit out, width)
  })

  done
}

inline fn Span.decode_rows(self, symbol_of: [u8; 256], edit out: [u8], width: Width) -> Size {
  proved require width == @width and width <= max_row_width
  claim is_decoded(out, result, @codes, symbol_of)

  lanes = lanes_in(width)
  table = row_at(symbol_of, 0)
  for i in 0..@count {
    invariant is_decoded(out, i * lanes, @codes, symbol_of)

    proof @has_word(i)
    proof layout.lanes_of_word(@codes, i * lanes, width)
    for half in 0..lanes.ceil_div(row_size) {
      invariant is_decoded(out, i * lanes + min(half * row_size, lanes), @codes, symbol_of)

      codes = unpacked_word(@word(i), half, width)
      first = i * lanes + half * row_size
      prove every k in 0..min(lanes - half * row_size, row_size) { codes[k] == @codes[first + k] }
      out[first..first + row_size].copy_from(symbols_of(codes, table, width))
    }
  }

  @count * lanes
}

// The same for a wide alphabet, a code at a time.
fn Codes.decode_words(self, start: Size, symbol_of: [u8; 256], edit out: [u8]) -> Size {
  proved require @width > max_row_width and start + out.size <= @size
  claim is_decoded(out, result, @list()[start..], symbol_of)

  span = @span(start, start + out.size, @width)
  with_constant(@width, width => {
    if width > max_row_width { span.decode_words(symbol_of, edit out, width) }
  })

  out.size - span.tail_lanes
}

inline fn Span.decode_words(self, symbol_of: [u8; 256], edit out: [u8], width: Width) {
  proved require width == @width
  claim is_decoded(out, @count * lanes_in(width), @codes, symbol_of)

  lanes = lanes_in(width)
  for i in 0..@count {
    invariant is_decoded(out, i * lanes, @codes, symbol_of)

    proof @has_word(i)
    proof layout.lanes_of_word(@codes, i * lanes, width)
    word = @word(i)
    edit part = out[i * lanes..(i + 1) * lanes]
    for lane in 0..lanes { part[lane] = symbol_of[code_in(word, lane, width)] }
  }
}

// Has `fill` write `size` codes into words that are zeros so far, on all cores if there are many.
// It's given a range of positions that starts a word, and the words from that one on.
inline fn fill_words(
  edit words: [u64],
  size: Size,
  width: Width,
  fill: pure fn(Size, Size, edit [u64]),
) {
  if is_one_job(size) { return fill(0, size, edit words) }

  lanes = lanes_in(width)
  words.parallel_chunks(job_words, (index, edit part) => {
    first = index * lanes
    fill(first, min(first + part.size * lanes, size), edit part)
  })
}

pub inline fn Codes.slice(self, start: Size, end: Size) -> Codes {
  proved require start <= end <= @size
  claim result.width == @width and result.list() == @list()[start..end]

  var words = zero_words(end - start, @width)
  @copy_range(start, end, edit words)
  Codes.of_words(@width, end - start, words, proof_only(@list()[start..end]))
}

inline fn Codes.copy_range(self, start: Size, end: Size, edit words: [u64]) {
  proved require start <= end <= @size
  proved require words.size == (end - start) / lanes_in(@width) + 1 and are_zeros(words)
  claim are_words_from(words, @list()[start..end], 0, @width)

  fill_words(edit words, end - start, @width, (first, last, edit part) => {
    proof layout.job_has_its_words(@list()[start..end], first, last, part.size, @width)
    prove @list()[start..end][first..last] == @list()[start + first..start + last]
    @copy_into(start + first, start + last, 0, edit part)
  })
}

pub fn Codes.append(edit self, source: Codes) {
  require source.width == @width

  claim @width == old @width and @list() == (old self).list() + source.list()

  spec earlier = @list()
  (to, lanes) = (@size, lanes_in(@width))
  (index, lane) = locate(to, @width)
  @grow(source.size)
  prove are_words_from(@words, earlier, 0, @width) by {
    layout.zeros_add_nothing(earlier, source.size, @width)
  }

  // The last word is filled first, so that the rest start a word.
  head = if lane == 0 { 0 } else { min(lanes - lane, source.size) }
  if head > 0 {
    source.copy_after(0, head, to, edit @words, proof_only(earlier))
  }

  spec (begun, rest) = (earlier + source.list()[..head], source.list()[head..])
  prove are_words_from(@words, begun, 0, @width) and begun + rest == earlier + source.list()
  if head < source.size {
    next = index + Int(lane > 0)
    prove begun.size == next * lanes
    prove @words.size - next == rest.size / lanes + 1 by { cases @width }
    prove are_zeros(@words[next..]) by { layout.outside_is_zero(begun, @width) }
    source.copy_range(head, source.size, edit @words[next..])
    proof layout.joining_at_word(@words, next, begun, rest, @width)
  }

  proof layout.reads_back(@words, earlier + source.list(), @width)
}

// Joins lists of one width, of which some may be empty lists of another.
pub fn Codes.joined(parts: [read Codes], width: Width) -> Codes {
  proved require every part in parts { part.size == 0 or part.width == width }
  claim result.width == width and result.list() == joined_lists(parts)

  var ends = List<Size>(), size: Size = 0
  for done, part in parts {
    invariant size == joined_lists(parts[..done]).size
      and all_fit(joined_lists(parts[..done]), width)
    invariant are_ends(ends, parts[..done], joined_lists(parts[..done]))

    prove joined_lists(parts[..done + 1]) == joined_lists(parts[..done]) + part.list()
    size += part.size
    ends.push(size)
  }

  var words = zero_words(size, width)
  join_all(parts, ends, size, width, edit words)
  Codes.of_words(width, size, words, proof_only(joined_lists(parts)))
}

pub spec fn joined_lists(parts: [read Codes]) -> [u8] { parts.flat_map(part => part.list()) }

// Is this where each part ends in the whole?
spec fn are_ends(ends: [Int], parts: [read Codes], whole: [u8]) -> Bool {
  opaque

  ends.size == parts.size
    and (ends.last() else 0) == whole.size
    and (every j in 0..ends.size {
      every i in 0..j { ends[i] <= ends[j] }
    })
    and every i, end in ends {
      end - parts[i].size == (ends.get(i - 1) else 0)
        and parts[i].size <= end <= whole.size
        and whole[end - parts[i].size..end] == parts[i].list()
    }
}

inline fn join_all(parts: [read Codes], ends: [Size], size: Size, width: Width, edit words: [u64]) {
  proved require every part in parts { part.size == 0 or part.width == width }
  proved require are_ends(ends, parts, joined_lists(parts)) and size == joined_lists(parts).size
  proved require words.size == size / lanes_in(width) + 1 and are_zeros(words)
  claim are_words_from(words, joined_lists(parts), 0, width)

  fill_words(
    edit words,
    size,
    width,
    (first, last, edit part) => join_into(parts, ends, first, last, width, edit part),
  )
}

// Writes a range of the joined parts into words that are zeros.
inline fn join_into(
  parts: [read Codes],
  ends: [Size],
  first: Size,
  last: Size,
  width: Width,
  edit words: [u64],
) {
  spec list = joined_lists(parts)

  proved require every part in parts { part.size == 0 or part.width == width }
  proved require are_ends(ends, parts, list) and first <= last <= list.size
  proved require last == list.size or last - first == words.size * lanes_in(width)
  claim if are_zeros(old words) { are_words_from(words, list, first, width) }

  proof layout.outside_is_zero(list[first..first], width)
  var at = first, next = ends.partition_point(end => end <= first)
  while at < last {
    invariant first <= at <= last and 0 <= next <= ends.size
    invariant at == last or (ends.get(next - 1) else 0) <= at <= (ends.get(next) else -1)
    invariant if are_zeros(old words) { are_words_from(words, list[first..at], 0, width) }

    (part, until) = (parts[next], min(ends[next], last))
    part_start = ends[next] - part.size
    if until > at {
      prove list[first..until] == list[first..at] + part.list()[at - part_start..until - part_start]
      part.copy_after(
        at - part_start,
        until - part_start,
        at - first,
        edit words,
        proof_only(list[first..at]),
      )
    }

    (at, next) = (until, next + 1)
  }

  proof layout.job_has_its_words(list, first, last, words.size, width)
}

// Writes a range into words that have `size` codes so far.
inline fn Codes.copy_after(
  self,
  start: Size,
  end: Size,
  size: Size,
  edit words: [u64],
  earlier: ProofOnly<List<u8>>,
) {
  spec piece = @list()[start..end]

  proved require start <= end <= @size and earlier.size == size
  claim if are_words_from(old words, earlier, 0, @width) {
    are_words_from(words, earlier + piece, 0, @width)
  }

  (index, lane) = locate(size, @width)
  proof layout.outside_is_zero(earlier, @width)
  proof layout.outside_is_zero(piece, @width)
  @copy_into(start, end, lane, edit words[index..])
  prove if are_words_from(old words, earlier, 0, @width) {
    every i, word in words {
      word == (old words)[i] | word_from(piece, i * lanes_in(@width) - size, @width)
    }
  }

  prove every i in 0..words.size {
    word_from(earlier, i * lanes_in(@width), @width)
        | word_from(piece, i * lanes_in(@width) - size, @width)
      == word_from(earlier + piece, i * lanes_in(@width), @width)
  } by {
    layout.joining(earlier, piece, i * lanes_in(@width), @width)
  }
}

// Writes a range into words that have only zeros after the first `lane` lanes.
simd fn Codes.copy_into(self, start: Size, end: Size, lane: Lanes, edit words: [u64]) {
  spec lanes = lanes_in(@width)
  spec piece = @list()[start..end]

  proved require start <= end <= @size and lane < lanes
  claim if every i, word in old words { word == 0 or (i == 0 and lane > 0) } {
    every i, word in old words {
      words[i] == word | word_from(piece, i * lanes - lane, @width)
    }
  }

  proof layout.outside_is_zero(piece, @width)
  var from = start, first = 0
  if lane > 0 {
    head = min(end - start, lanes_in(@width) - lane)
    proof layout.moving_head(@list(), start, end, lane, @width)
    words[0] |= (@word_at(start, @width) & first_lanes(head, @width)) >> (lane * @width)
    (from, first) = (start + head, 1)
  }

  if from == end { return }
  span = @span(from, end, @width)
  proof layout.slicing(piece, from - start, piece.size, @width)
  prove span.codes == piece[from - start..] and from - start == first * lanes - lane
  for i, edit word in words[first..first + span.count] { word = span.word(i) }
  if span.tail_lanes > 0 { words[first + span.count] = span.tail }
  prove every i in first..words.size {
    (old words)[i] != 0 or words[i] == word_from(span.codes, (i - first) * lanes, @width)
  } by {
    layout.outside_is_zero(span.codes, @width)
  }
}

pub inline fn Codes.reversed(self) -> Codes {
  claim result.width == @width and result.list() == @list().reversed()

  var words = zero_words(@size, @width)
  @reverse_all(edit words)
  Codes.of_words(@width, @size, words, proof_only(@list().reversed()))
}

inline fn Codes.reverse_all(self, edit words: [u64]) {
  proved require words.size == @size / lanes_in(@width) + 1 and are_zeros(words)
  claim are_words_from(words, @list().reversed(), 0, @width)

  fill_words(
    edit words,
    @size,
    @width,
    (first, last, edit part) => @reverse_into(first, last, edit part),
  )
}

// Writes a range of the reversed list into words that are zeros.
simd fn Codes.reverse_into(self, first: Size, last: Size, edit words: [u64]) {
  spec backward = @list().reversed()

  proved require first <= last <= @size
  proved require last == @size or last - first == words.size * lanes_in(@width)
  claim if are_zeros(old words) { are_words_from(words, backward, first, @width) }

  (start, end) = (@size - last, @size - first)
  with_constant(@width, width => @reverse_range(start, end, edit words, width))
  prove @list()[start..end].reversed() == backward[first..last]
  proof layout.job_has_its_words(backward, first, last, words.size, @width)
}

inline fn Codes.reverse_range(self, start: Size, end: Size, edit words: [u64], width: Width) {
  spec backward = @list()[start..end].reversed()

  proved require start <= end <= @size and width == @width
  claim if are_zeros(old words) { are_words_from(words, backward, 0, width) }

  // The codes that don't fill a word are taken from the start, since they'll end up last.
  extra = (end - start) % lanes_in(width)
  span = @span(start + extra, end, width)
  for i, edit word in words[..span.count] {
    invariant every k, before in old words {
      words[k] == if k < i { word_from(backward, k * lanes_in(width), width) } else { before }
    }

    proof layout.reversing(
      span.codes,
      (span.count - 1 - i) * lanes_in(width),
      backward,
      i * lanes_in(width),
      width,
    )
    word = reverse_lanes(span.word(span.count - 1 - i), width)
  }

  if extra > 0 {
    proof layout.reversing_head(
      @list(),
      start,
      extra,
      backward,
      span.count * lanes_in(width),
      width,
    )
    words[span.count] =
      reverse_lanes(@word_at(start, width) >> ((lanes_in(width) - extra) * width), width)
  }

  proof layout.outside_is_zero(backward, width)
}

// Flips the same bits in each code.
pub inline fn Codes.flip(edit self, bits: u8) {
  claim @width == old @width and @list() == (old self).list().map(code => code ^ bits)

  spec (before, table) = (@list(), range_list(0, 1 << @width).map(code => u8(code) ^ bits))
  flip_words(edit @words, bits, @size, @width)
  prove every i, word in old @words { is_translated(word, @words[i], table, @width) } by {
    layout.lanes_of_word(before, i * lanes_in(@width), @width)
    layout.flipping(word, bits, table, @width)
  }

  proof layout.translating(old @words, @words, before, table, @width)
  clear_unused_lanes(edit @words, @size, @width)
  proof layout.reads_back(@words, translated(before, table), @width)
  prove translated(before, table) == before.map(code => code ^ bits)
}

inline fn flip_words(edit words: [u64], bits: u8, size: Size, width: Width) {
  claim every i, word in old words { words[i] == word ^ repeated(bits, width) }

  pattern = repeated(bits, width)
  edit_words(edit words, size, (edit part) => {
    for edit word in part { word ^= pattern }
  })
}

// Replaces each code with its entry in a table, or with 0 if it has none.
pub fn Codes.translate(edit self, table: [u8]) {
  require table.size <= 1 << @width, every entry in table { Int(entry) < 1 << @width }

  claim @width == old @width and @list() == translated((old self).list(), table)

  spec before = @list()
  prove every i, word in @words { is_tidy(word, @width) } by {
    layout.lanes_of_word(before, i * lanes_in(@width), @width)
  }

  translate_all(edit @words, table, @size, @width)
  proof layout.translating(old @words, @words, before, table, @width)
  clear_unused_lanes(edit @words, @size, @width)
  proof layout.reads_back(@words, translated(before, table), @width)
}

inline fn translate_all(edit words: [u64], table: [u8], size: Size, width: Width) {
  proved require all_fit(table, width)
  claim every i, word in old words { is_translated(word, words[i], table, width) }

  edit_words(edit words, size, (edit part) => translate_words(edit part, table, width))
}

// Changes the words of `size` codes, on all cores if there are many.
inline fn edit_words(edit words: [u64], size: Size, change: pure fn(edit [u64])) {
  if is_one_job(size) {
    change(edit words)
  } else {
    words.parallel_chunks(job_words, (_, edit part) => change(edit part))
  }
}

inline fn clear_unused_lanes(edit words: [u64], size: Size, width: Width) {
  words[words.size - 1] &= first_lanes(locate(size, width).1, width)
}

// Sets a range of codes to 0.
pub fn Codes.clear(edit self, start: Size, end: Size) {
  require start <= end <= @size

  claim @width == old @width and @size == old @size
  claim every at, code in (old self).list() {
    @list()[at] == if start <= at < end { 0 } else { code }
  }

  spec codes = @list()
  spec cleared = codes[..start] + repeated_byte(0, end - start) + codes[end..]
  lanes = lanes_in(@width)
  (first, last) = (start / lanes, end / lanes)
  (before, after) = (first_lanes(start % lanes, @width), ~first_lanes(end % lanes, @width))
  if first == last {
    @words[first] &= before | after
  } else {
    @words[first] &= before
    @words[first + 1..last].fill(0)
    @words[last] &= after
  }

  prove every i, word in @words { word == word_from(cleared, i * lanes, @width) } by {
    layout.lanes_of_word(codes, i * lanes, @width)
    masking_clears((old @words)[i], start % lanes, end % lanes, @width)
    masking_keeps_first((old @words)[i], start % lanes, @width)
    prove if i < first { i * lanes + lanes <= start } else if i > first { i * lanes >= start }
    prove if i < last { i * lanes + lanes <= end } else if i > last { i * lanes >= end }
    layout.is_word_from(word, cleared, i * lanes, @width)
  }

  proof layout.reads_back(@words, cleared, @width)
}

// Is a range too short to be worth sharing among the cores?
pub inline fn is_one_job(size: Size) -> Bool { size <= 2 * job_size }

// Splits a range into jobs, runs them on all cores, and returns their results in order.
pub inline fn by_jobs<T>(start: Size, end: Size, work: pure fn(Size, Size) -> T) -> List<T> {
  parallel.filled_by((end - start).ceil_div(job_size), job => {
    first = start + job * job_size
    work(first, min(first + job_size, end))
  })
}

// Where a job of a range starts, or the range's end if there's no such job.
pub spec fn job_start(job: Int, start: Int, end: Int) -> Int { min(start + job * job_size, end) }

// Returns how often a code occurs in a range.
pub fn Codes.count(self, code: u8, start: Size, end: Size) -> Size {
  proved require start <= end <= @size
  claim result == occurrences(@list()[start..end], code)

  if is_one_job(end - start) { return @count_in_job(code, start, end) }
  counts = by_jobs(start, end, (first, last) => @count_in_job(code, first, last))
  prove every job in 0..=counts.size {
    counts[..job].sum() == occurrences(@list()[start..job_start(job, start, end)], code)
  } by {
    if job > 0 {
      plain.occurrences_add_up(
        @list(),
        start,
        job_start(job - 1, start, end),
        job_start(job, start, end),
      )
    }
  }

  counts.sum()
}

simd fn Codes.count_in_job(self, code: u8, start: Size, end: Size) -> Size {
  require start <= end <= @size

  claim result == occurrences(@list()[start..end], code)

  spec lanes = lanes_in(@width)
  span = @span(start, end, @width)
  pattern = repeated(code, @width)
  var others: Int =
    count_nonzero((span.tail ^ pattern) & first_lanes(span.tail_lanes, @width), @width)
  proof layout.counting_by_xor(span.codes, span.count * lanes, span.tail_lanes, code, @width)
  spec in_tail = others
  for i in 0..span.count {
    invariant others == in_tail + i * lanes - occurrences(span.codes[..i * lanes], code)

    proof span.has_word(i)
    proof layout.counting_by_xor(span.codes, i * lanes, lanes, code, @width)
    proof plain.occurrences_add_up(span.codes, 0, i * lanes, (i + 1) * lanes)
    others += count_nonzero(span.word(i) ^ pattern, @width)
  }

  proof plain.occurrences_add_up(span.codes, 0, span.count * lanes, end - start)
  end - start - others
}

// Returns how many codes differ between two ranges of one size.
pub simd fn Codes.mismatches(
  self,
  start: Size,
  other: Codes,
  other_start: Size,
  size: Size,
) -> Size {
  require other.width == @width, start + size <= @size, other_start + size <= other.size

  claim result
    == differences(@list()[start..start + size], other.list()[other_start..other_start + size])

  spec lanes = lanes_in(@width)
  ours = @span(start, start + size, @width)
  theirs = other.span(other_start, other_start + size, @width)
  var count: Int = count_nonzero(ours.tail ^ theirs.tail, @width)
  proof layout.comparing_by_xor(ours.codes, theirs.codes, ours.count * lanes, @width)
  spec in_tail = count
  for i in 0..ours.count {
    invariant count == in_tail + differences(ours.codes[..i * lanes], theirs.codes[..i * lanes])

    proof ours.has_word(i)
    proof layout.comparing_by_xor(ours.codes, theirs.codes, i * lanes, @width)
    proof plain.differences_add_up(ours.codes, theirs.codes, i * lanes, (i + 1) * lanes)
    count += count_nonzero(ours.word(i) ^ theirs.word(i), @width)
  }

  proof plain.differences_add_up(ours.codes, theirs.codes, ours.count * lanes, size)
  count
}

// The same, for ranges that fit in a word. It's small enough to go in a caller's loop.
pub inline fn Codes.mismatches_in_word(
  self,
  start: Size,
  other: Codes,
  other_start: Size,
  size: Lanes,
) -> Size {
  require 1 <= size <= lanes_in(@width)

  proved require other.width == @width
    and start + size <= @size
    and other_start + size <= other.size
  claim result
    == differences(@list()[start..start + size], other.list()[other_start..other_start + size])

  proof layout.comparing_heads(@list(), start, other.list(), other_start, size, @width)
  var count: Lanes = 0
  with_constant(@width, width => {
    difference = @word_at(start, width) ^ other.word_at(other_start, width)
    count = count_nonzero(difference >> ((lanes_in(width) - size) * width), width)
  })

  count
}

// Up to this width, it's quicker to count each code in a word than to look at each lane.
pub const max_narrow_width = 3

// Returns how often each code occurs in a range.
pub simd fn Codes.narrow_tally(self, start: Size, end: Size) -> [Int; 1 << max_narrow_width] {
  require start <= end <= @size, @width <= max_narrow_width

  claim every code, count in result { count == occurrences(@list()[start..end], code) }

  span = @span(start, end, @width)
  var counts = [0; 1 << max_narrow_width]
  with_constant(@width, width => {
    if width <= max_narrow_width { counts = span.narrow_tally(width) }
  })

  counts
}

inline fn Span.narrow_tally(self, width: Width) -> [Int; 1 << max_narrow_width] {
  proved require width == @width and width <= max_narrow_width
  claim every code, count in result { count == occurrences(@codes, code) }

  // The tail's unused lanes are zeros, so the count of code 0 is worked out from the others.
  spec lanes = lanes_in(width)
  spec tail = @codes[@count * lanes..]
  var sums = [0; 1 << max_narrow_width]
  proof layout.counting(@codes, @count * lanes, lanes, width)
  add_each_code(@tail, width, edit sums)
  for i in 0..@count {
    invariant every code, sum in sums {
      sum
        == if 1 <= code < 1 << width {
          occurrences(tail, code) + occurrences(@codes[..i * lanes], code)
        } else {
          0
        }
    }

    proof @has_word(i)
    proof layout.counting(@codes, i * lanes, lanes, width)
    proof plain.occurrences_add_up(@codes, 0, i * lanes, (i + 1) * lanes)
    add_each_code(@word(i), width, edit sums)
  }

  proof plain.occurrences_add_up(@codes, 0, @count * lanes, @codes.size)
  prove every code in 1 << width..8 { occurrences(@codes, code) == 0 }
  prove every code in 1..8 { sums[code] == occurrences(@codes, code) }
  proof eight_codes_add_up(@codes)
  prove sums.sum() == sums[1] + sums[2] + sums[3] + sums[4] + sums[5] + sums[6] + sums[7]
  sums[0] = @count * lanes_in(width) + @tail_lanes - sums.sum()
  sums
}

// Counts each code but 0 in a word.
inline fn add_each_code(word: u64, width: Width, edit sums: [Int; 1 << max_narrow_width]) {
  proved require width <= max_narrow_width
  claim every code, sum in old sums {
    sums[code]
      == sum
        + if 1 <= code < 1 << width { lanes_with(word, code, lanes_in(width), width) } else { 0 }
  }

  for code in 1..1 << width { sums[code] += count_equal(word, code, width) }
}

proof fn eight_codes_add_up(codes: [u8]) {
  require every code in codes { code < 8 }
  claim codes.size
    == occurrences(codes, 0)
      + occurrences(codes, 1)
      + occurrences(codes, 2)
      + occurrences(codes, 3)
      + occurrences(codes, 4)
      + occurrences(codes, 5)
      + occurrences(codes, 6)
      + occurrences(codes, 7)
}

// Returns how often each code occurs in a range, at any width.
pub fn Codes.tally(self, start: Size, end: Size) -> [Int; 256] {
  proved require start <= end <= @size
  claim every code, count in result { count == occurrences(@list()[start..end], code) }

  if is_one_job(end - start) { return @tally_in_job(start, end) }
  tallies = by_jobs(start, end, (first, last) => @tally_in_job(first, last))
  var counts = [0; 256]
  for job, tally in tallies {
    invariant every code, count in counts {
      count == occurrences(@list()[start..job_start(job, start, end)], code)
    }

    proof plain.occurrences_add_up(
      @list(),
      start,
      job_start(job, start, end),
      job_start(job + 1, start, end),
    )
    for code in 0..256 { counts[code] += tally[code] }
  }

  counts
}

// With this many words, it pays to set up a table for several codes at once.
const min_words_for_groups = 512

fn Codes.tally_in_job(self, start: Size, end: Size) -> [Int; 256] {
  proved require start <= end <= @size
  claim every code, count in result { count == occurrences(@list()[start..end], code) }

  var counts = [0; 256]
  if @width <= max_narrow_width {
    counts[..1 << max_narrow_width].copy_from(@narrow_tally(start, end))
    prove every code in 8..256 { occurrences(@list()[start..end], code) == 0 }
    return counts
  }

  span = @span(start, end, @width)
  with_constant(@width, width => {
    if width <= max_narrow_width { return }
    if width <= 5 and span.count >= min_words_for_groups {
      span.add_pairs(width, edit counts)
    } else {
      span.add_words(width, edit counts)
    }
  })

  spec whole = span.count * lanes_in(@width)
  proof layout.counting(span.codes, whole, span.tail_lanes, @width)
  proof plain.occurrences_add_up(span.codes, 0, whole, end - start)
  add_lanes(span.tail, span.tail_lanes, @width, edit counts)
  counts
}

// Counts the codes of a span's full words one at a time.
inline fn Span.add_words(self, width: Width, edit counts: [Int; 256]) {
  spec lanes = lanes_in(width)

  proved require width == @width
  claim every code, count in old counts {
    counts[code] == count + occurrences(@codes[..@count * lanes], code)
  }

  for i in 0..@count {
    invariant every code, count in old counts {
      counts[code] == count + occurrences(@codes[..i * lanes], code)
    }

    proof @has_word(i)
    proof layout.counting(@codes, i * lanes, lanes, width)
    proof plain.occurrences_add_up(@codes, 0, i * lanes, (i + 1) * lanes)
    add_lanes(@word(i), lanes_in(width), width, edit counts)
  }
}

inline fn add_lanes(word: u64, lanes: Lanes, width: Width, edit counts: [Int; 256]) {
  claim every code, count in old counts {
    counts[code] == count + lanes_with(word, code, lanes, width)
  }

  for lane in 0..lanes {
    invariant every code, count in old counts {
      counts[code] == count + lanes_with(word, code, lane, width)
    }

    counts[code_in(word, lane, width)] += 1
  }
}

// The same as add_words, two codes at a time. The width has to be 4 or 5.
inline fn Span.add_pairs(self, width: Width, edit counts: [Int; 256]) {
  spec lanes = lanes_in(width)
  spec pair_count = 1 << (2 * width)

  proved require width == @width and 4 <= width <= 5
  claim every code, count in old counts {
    counts[code] == count + occurrences(@codes[..@count * lanes], code)
  }

  var pairs = [0; 1024]
  prove every code in 0..256 { count_by_pairs(pairs, pair_count, code, width) == 0 } by {
    no_pairs(pairs, pair_count, code, width)
  }

  for i in 0..@count {
    invariant every code in 0..256 {
      count_by_pairs(pairs, pair_count, code, width) == occurrences(@codes[..i * lanes], code)
    }

    proof @has_word(i)
    proof layout.counting(@codes, i * lanes, lanes, width)
    proof plain.occurrences_add_up(@codes, 0, i * lanes, (i + 1) * lanes)
    add_pairs_in(@word(i), width, edit pairs)
  }

  for pair in 0..1 << (2 * width) {
    invariant every code, count in old counts {
      counts[code] == count + count_by_pairs(pairs, pair, code, width)
    }

    counts[pair >> width] += pairs[pair]
    counts[pair & ((1 << width) - 1)] += pairs[pair]
  }
}

inline fn add_pairs_in(word: u64, width: Width, edit pairs: [Int; 1024]) {
  spec lanes = lanes_in(width)
  spec pair_count = 1 << (2 * width)

  proved require 4 <= width <= 5
  claim every code in 0..256 {
    count_by_pairs(pairs, pair_count, code, width)
      == count_by_pairs(old pairs, pair_count, code, width) + lanes_with(word, code, lanes, width)
  }

  for k in 0..lanes_in(width) / 2 {
    invariant every code in 0..256 {
      count_by_pairs(pairs, pair_count, code, width) + lanes_with(word, code, lanes - 2 * k, width)
        == count_by_pairs(old pairs, pair_count, code, width) + lanes_with(word, code, lanes, width)
    }

    pair = pair_in(word, k, width)
    prove every code in 0..256 {
      lanes_with(word, code, lanes - 2 * k, width)
        == lanes_with(word, code, lanes - 2 * k - 2, width)
          + Int(pair >> width == code)
          + Int(pair & ((1 << width) - 1) == code)
    } by {
      unfold lanes_with(word, code, lanes - 2 * k, width) 2
    }

    proof one_more_pair(pairs, pair, pair_count, width)
    pairs[pair] += 1
  }
}

// Returns two neighboring codes of a word as one number. The pairs are counted from its end.
inline fn pair_in(word: u64, index: Size, width: Width) -> Size {
  proved require 4 <= width <= 5 and index < lanes_in(width) / 2
  claim result < 1 << (2 * width)
  claim result >> width == lane_of(word, lanes_in(width) - 2 * index - 2, width) by { cases width }
  claim result & ((1 << width) - 1) == lane_of(word, lanes_in(width) - 2 * index - 1, width) by {
    cases width
  }

  Int((word >> (2 * index * width)) & last_lanes(2, width))
}

// How often a code occurs, going by the counts of the first `size` pairs.
spec fn count_by_pairs(pairs: [Int], size: Int, code: Int, width: Width) -> Int {
  if size <= 0 or size > min(pairs.size, 1024) { return 0 }
  (pair, count) = (size - 1, pairs[size - 1])
  count_by_pairs(pairs, pair, code, width)
    + (if pair >> width == code { count } else { 0 })
    + (if pair & ((1 << width) - 1) == code { count } else { 0 })
}

proof fn no_pairs(pairs: [Int], size: Int, code: Int, width: Width) {
  require every count in pairs { count == 0 }
  claim count_by_pairs(pairs, size, code, width) == 0
}

proof fn one_more_pair(pairs: [Int], pair: Size, size: Size, width: Width) {
  require pair < pairs.size, size <= min(pairs.size, 1024)
  decreases size
  claim every code in 0..256 {
    count_by_pairs(pairs.with_item_at(pair, pairs[pair] + 1), size, code, width)
      == count_by_pairs(pairs, size, code, width)
        + if pair < size {
          Int(pair >> width == code) + Int(pair & ((1 << width) - 1) == code)
        } else {
          0
        }
  }

  if size > 0 { one_more_pair(pairs, pair, size - 1, width) }
}

fn translate_words(edit words: [u64], table: [u8], width: Width) {
  proved require all_fit(table, width)
  claim every i, word in old words { is_translated(word, words[i], table, width) }

  with_constant(width, constant => {
    if words.size >= min_words_for_groups {
      translate_groups(edit words, table, constant, 10 / constant)
    } else {
      translate_groups(edit words, table, constant, 1)
    }
  })
}

// Looks up several lanes at once, which have to fit in ten bits.
inline fn translate_groups(edit words: [u64], table: [u8], width: Width, group_lanes: Lanes) {
  proved require all_fit(table, width) and (group_lanes == 1 or group_lanes == 10 / width)
  claim every i, word in old words { is_translated(word, words[i], table, width) }

  var group_table = [u16(0); 1024]
  for group in 0..1 << (group_lanes * width) {
    invariant every done in 0..group {
      translates_low_lanes(u64(done), u64(group_table[done]), group_lanes, table, width)
    }

    group_table[group] = u16(translated_group(u64(group), table, width, group_lanes))
  }

  for edit word in words {
    word = translated_word(word, group_table, width, group_lanes, proof_only(table))
  }
}

inline fn translated_group(group: u64, table: [u8], width: Width, group_lanes: Lanes) -> u64 {
  proved require all_fit(table, width) and group_lanes <= lanes_in(width)
  claim translates_low_lanes(group, result, group_lanes, table, width)

  var entries = u64(0)
  for lane in 0..group_lanes {
    invariant translates_low_lanes(group, entries, lane, table, width)

    entry = table.get(code_in(group, lanes_in(width) - 1 - lane, width)) else 0
    proof layout.adding_an_entry(entries, entry, lane, width)
    entries |= u64(entry) <<% (lane * width)
  }

  entries
}

inline fn translated_word(
  word: u64,
  group_table: [u16; 1024],
  width: Width,
  group_lanes: Lanes,
  table: ProofOnly<List<u8>>,
) -> u64 {
  proved require group_lanes == 1 or group_lanes == 10 / width
  proved require every group in 0..1 << (group_lanes * width) {
    translates_low_lanes(u64(group), u64(group_table[group]), group_lanes, table, width)
  }

  claim is_translated(word, result, table, width)

  var entries = u64(0)
  for group in 0..lanes_in(width).ceil_div(group_lanes) {
    invariant if is_tidy(word, width) {
      translates_low_lanes(word, entries, group * group_lanes, table, width)
    }

    done = group * group_lanes
    prove done < lanes_in(width) and group_lanes <= lanes_in(width) by { cases width }
    codes = (word >> (done * width)) & last_lanes(group_lanes, width)
    prove codes < 1 << (group_lanes * width) by { cases width }
    proof if is_tidy(word, width) {
      layout.adding_a_group(
        word,
        entries,
        u64(group_table[Int(codes)]),
        done,
        group_lanes,
        table,
        width,
      )
    }

    entries |= u64(group_table[Int(codes)]) <<% (done * width)
  }

  prove lanes_in(width).ceil_div(group_lanes) * group_lanes >= lanes_in(width) by { cases width }
  proof if is_tidy(word, width) {
    layout.all_groups_are_added(
      word,
      entries,
      lanes_in(width).ceil_div(group_lanes) * group_lanes,
      table,
      width,
    )
  }

  entries & all_lanes(width)
}

// Writes the numbers of the windows from `start` on, up to `limit` of them, and returns how many.
// It works a word at a time, so `numbers` needs room for a word's worth.
pub simd fn Codes.windows(self, start: Size, limit: Size, size: Size, edit numbers: [u64]) -> Size {
  proved require 1 <= size <= lanes_in(@width) <= numbers.size
  claim result <= min(limit, numbers.size) and (result > 0 or limit == 0)
  claim every i in 0..result { numbers[i] == number_of(@list(), start + i, size, @width) }

  // These shifts are vectorized better if they aren't constants.
  var ups = [0; 8], downs = [0; 8]
  for k in 0..8 { ups[k] = k * @width }
  for k in 0..8 { downs[k] = (7 - k) * @width }
  prove are_shifts(ups, downs, @width)

  var count: Size = 0
  with_constant(@width, width => {
    count = @windows_by_words(start, limit, size, ups, downs, edit numbers, width)
  })

  count
}

spec fn are_shifts(ups: [Int; 8], downs: [Int; 8], width: Width) -> Bool {
  every k in 0..8 { ups[k] == k * width and downs[k] == (7 - k) * width }
}

inline fn Codes.windows_by_words(
  self,
  start: Size,
  limit: Size,
  size: Size,
  ups: [Int; 8],
  downs: [Int; 8],
  edit numbers: [u64],
  width: Width,
) -> Size {
  proved require width == @width and are_shifts(ups, downs, width)
  proved require 1 <= size <= lanes_in(width) <= numbers.size
  claim result <= min(limit, numbers.size) and (result > 0 or limit == 0)
  claim every i in 0..result { numbers[i] == number_of(@list(), start + i, size, width) }

  lanes = lanes_in(width)
  mask = last_lanes(size, width)

  // Each window ends in `ends`, and starts there or in the word's worth of codes before it.
  var before = @word_at(start, width) >> ((lanes - size) * width)
  proof layout.shifting(@list(), start, size, width)
  proof layout.lanes_of_number(@list(), start, size, width)
  (first, skipped) = locate(start + size - 1, width)
  splicer = Splicer(skipped, width)
  word_count = min(limit.ceil_div(lanes), numbers.size / lanes)
  prove word_count * lanes <= numbers.size and (word_count * lanes > 0 or limit == 0) by {
    cases width
  }

  for i, word in @words[first..first + word_count] {
    invariant leads_up_to(before, @list(), start + i * lanes, size, width)
    invariant every k in 0..i * lanes {
      k < numbers.size and numbers[k] == number_of(@list(), start + k, size, width)
    }

    ends = splicer.splice(word, @words.get(first + i + 1) else 0)
    prove ends == word_from(@list(), start + i * lanes + size - 1, width) by {
      layout.outside_is_zero(@list(), width)
      layout.splicing(@list(), (first + i) * lanes, skipped, width)
    }

    proof layout.sliding(before, @list(), start + i * lanes, size, width)
    slide(before, ends, ups, downs, mask, edit numbers[i * lanes..(i + 1) * lanes], width)
    before = ends <<% width
  }

  min(limit, word_count * lanes)
}

// Writes the window that ends in each lane of `ends`, eight at a time.
inline fn slide(
  before: u64,
  ends: u64,
  ups: [Int; 8],
  downs: [Int; 8],
  mask: u64,
  edit out: [u64],
  width: Width,
) {
  proved require are_shifts(ups, downs, width) and out.size == lanes_in(width)
  claim every lane, number in out { number == window_at(before, ends, lane, mask, width) }

  lanes = lanes_in(width)
  var highs = [u64(0); 8], lows = [u64(0); 8]
  for k in 0..8 { highs[k] = before <<% ups[k] }
  for k in 0..8 { lows[k] = ends >> downs[k] }
  prove every k in 0..8 {
    highs[k] == before <<% (k * width) and lows[k] == ends >> ((7 - k) * width)
  }

  for group in 0..lanes.ceil_div(8) {
    invariant every done in 0..min(8 * group, lanes) {
      out[done] == window_at(before, ends, done, mask, width)
    }

    lane = min(8 * group, lanes - 8)
    for k in 0..8 {
      invariant every done in 0..max(8 * group, lane + k) {
        out[done] == window_at(before, ends, done, mask, width)
      }

      proof layout.shifting_twice(before, ends, lane, k, mask, width)
      out[lane + k] =
        ((highs[k] <<% (lane * width)) | (lows[k] >> ((lanes - 8 - lane) * width))) & mask
    }
  }
}

// A range of codes as `count` full words, and then a tail of fewer lanes than a word has. Each full
// word is spliced from two stored ones, by shifts that are the same for the whole range.
type Span {
  words: [u64],
  splicer: Splicer,
  count: Size,
  tail: u64,
  tail_lanes: Lanes,
  codes: ProofOnly<List<u8>>,
  width: ProofOnly<Width>,
} where words.size == count + 1
  claim @codes.size == @count * lanes_in(@width) + @tail_lanes and @tail_lanes < lanes_in(@width)
  claim all_fit(@codes, @width)
  claim @tail == word_from(@codes, @count * lanes_in(@width), @width)
  claim every i in 0..@count {
    @splicer.splice(@words[i], @words[i + 1]) == word_from(@codes, i * lanes_in(@width), @width)
  }

// The width is passed so that it can be a constant.
inline fn Codes.span(self, start: Size, end: Size, width: Width) -> Span {
  require start <= end <= @size

  proved require width == @width
  claim result.width == width and result.codes == @list()[start..end]
  claim result.count == (end - start) / lanes_in(width)

  (first, skipped) = locate(start, width)
  (count, tail_lanes) = locate(end - start, width)
  splicer = Splicer(skipped, width)
  words = @words[first..first + count + 1]
  last = splicer.splice(words[count], @words.get(first + count + 1) else 0)

  spec codes = @list()[start..end]
  spec lanes = lanes_in(width)
  proof layout.outside_is_zero(@list(), width)
  proof layout.slicing(@list(), start, end, width)
  prove every i in 0..count {
    splicer.splice(words[i], words[i + 1]) == word_from(codes, i * lanes, width)
  } by {
    layout.splicing(@list(), (first + i) * lanes, skipped, width)
  }

  prove last & first_lanes(tail_lanes, width) == word_from(codes, count * lanes, width) by {
    layout.splicing(@list(), (first + count) * lanes, skipped, width)
    layout.masking(@list(), start + count * lanes, tail_lanes, width)
    layout.same_digits(@list()[..end], start + count * lanes, codes, count * lanes, width)
  }

  Span {
    words,
    splicer,
    count,
    tail: last & first_lanes(tail_lanes, width),
    tail_lanes,
    codes: proof_only(codes),
    width: proof_only(width),
  }
}

proof fn Span.has_word(self, index: Int) {
  require 0 <= index < @count
  claim 0 <= index * lanes_in(@width) and (index + 1) * lanes_in(@width) <= @codes.size
}

inline fn Span.word(self, index: Size) -> u64 {
  require index < @count

  claim result == word_from(@codes, index * lanes_in(@width), @width)

  @splicer.splice(@words[index], @words[index + 1])
}

// Returns a word's worth of codes from any position, with zeros for those past the end. The width
// is passed so that it can be a constant.
inline fn Codes.word_at(self, start: Size, width: Width) -> u64 {
  proved require width == @width
  claim result == word_from(@list(), start, width)

  (index, lane) = locate(start, width)
  proof layout.outside_is_zero(@list(), width)
  proof layout.splicing(@list(), index * lanes_in(width), lane, width)
  Splicer(lane, width).splice(@words[index], @words.get(index + 1) else 0)
}
