// Packs bytes a row at a time, and finds their exceptions and lowercase in the same pass.
part proofs/packing

import parallel
import ./alphabet { Alphabet }
import ./codes { is_one_job }
import ./edges { Edges }
import ./plain { codes_for, exception_at }
import ./rows { Lookup, Writer, capitalize, row_at, row_size }
import ./runs { Run, Runs }
import ./word { Width, lanes_in, with_constant }
import ./word_spec { are_words_from, are_zeros, word_from }

// Whether the letters a to z stand for marked capitals, and so how many of them packing changes.
pub table Lowercase | letters: u8 {
  kept              | 0
  marked            | 26
}

pub spec fn Lowercase.marks(self, byte: u8) -> Bool { self is :marked and byte is 'a'..='z' }

// The symbols that some bytes stand for.
pub spec fn Lowercase.symbols(self, data: [u8]) -> [u8] {
  data.map(byte => if @marks(byte) { byte - 32 } else { byte })
}

// Is `after` the marks before `start`, and then those of the data?
pub spec fn adds_marks(
  before: Edges,
  after: Edges,
  start: Int,
  data: [u8],
  lowercase: Lowercase,
) -> Bool {
  after.is_within(start + data.size) and every at in 0..start + data.size {
    after.has(at) == if at < start { before.has(at) } else { lowercase.marks(data[at - start]) }
  }
}

// Is `after` the earlier exceptions, and those of some symbols that are at `start`?
pub spec fn adds_exceptions(
  before: Runs,
  after: Runs,
  start: Int,
  symbols: [u8],
  alphabet: [u8],
) -> Bool {
  every at: Int {
    after.at(at) == (exception_at(alphabet, symbols, at - start) else before.at(at))
  }
}

// Writes the codes of some data after the `start` earlier ones, and adds its exceptions and marks.
pub inline fn store(
  data: [u8],
  alphabet: Alphabet,
  lowercase: Lowercase,
  start: Size,
  edit words: [u64],
  edit exceptions: Runs,
  edit marks: Edges,
  earlier: ProofOnly<List<u8>>,
) {
  spec symbols = lowercase.symbols(data)

  proved require earlier.size == start and are_words_from(words, earlier, 0, alphabet.width)
  proved require words.size == (start + data.size) / lanes_in(alphabet.width) + 1
  proved require marks.is_within(start)
  claim are_words_from(words, earlier + codes_for(alphabet.symbols, symbols), 0, alphabet.width)
  claim adds_exceptions(old exceptions, exceptions, start, symbols, alphabet.symbols)
  claim adds_marks(old marks, marks, start, data, lowercase)

  if is_one_job(data.size) {
    encode(data, alphabet, lowercase, start, edit words, edit exceptions, edit marks, earlier)
    return
  }

  // Each job starts a word, so the last word is filled first.
  lanes = lanes_in(alphabet.width)
  index = start.ceil_div(lanes)
  aligned = index * lanes

  (head, rest) = (data[..aligned - start], data[aligned - start..])
  encode(head, alphabet, lowercase, start, edit words, edit exceptions, edit marks, earlier)

  spec begun = earlier + codes_for(alphabet.symbols, lowercase.symbols(head))
  spec later = codes_for(alphabet.symbols, lowercase.symbols(rest))
  prove are_zeros(words[index..]) by { word_spec.outside_is_zero(begun, alphabet.width) }
  found = encode_in_jobs(rest, alphabet, lowercase, edit words[index..])
  proof word_spec.joining_at_word(words, index, begun, later, alphabet.width)
  add_found_marks(edit marks, found, aligned, proof_only(rest), proof_only(lowercase))
  add_found_exceptions(
    edit exceptions,
    found,
    aligned,
    proof_only(lowercase.symbols(rest)),
    proof_only(alphabet.symbols),
  )
}

// The exceptions and marks that one job found in `start..end` of the data. They're counted from its
// start.
data Findings { start: Size, end: Size, exceptions: Runs, marks: Edges }

// Do the jobs follow one another, from 0 up to this size?
spec fn cover(found: [Findings], size: Int) -> Bool {
  (if found.size == 0 { 0 } else { found[found.size - 1].end }) == size
    and every job, findings in found {
      findings.start == (if job == 0 { 0 } else { found[job - 1].end })
        and findings.start <= findings.end <= size
    }
}

spec fn Findings.has_marks_of(self, data: [u8], lowercase: Lowercase) -> Bool {
  opaque

  @end <= data.size
    and every at in 0..@end - @start { @marks.has(at) == lowercase.marks(data[@start + at]) }
}

spec fn Findings.has_exceptions_of(self, symbols: [u8], alphabet: [u8]) -> Bool {
  opaque

  every at in 0..@end - @start {
    @exceptions.at(at) == exception_at(alphabet, symbols, @start + at)
  }
}

// A job of packing writes this many words, which is about a million symbols of DNA.
const packing_job_words = 1 << 15

// Packs data into words that are zeros, on all cores.
fn encode_in_jobs(
  data: [u8],
  alphabet: Alphabet,
  lowercase: Lowercase,
  edit words: [u64],
) -> List<Findings> {
  spec symbols = lowercase.symbols(data)
  spec codes = codes_for(alphabet.symbols, symbols)

  proved require are_zeros(words)
  claim are_words_from(words, codes, 0, alphabet.width)
  claim cover(result, data.size)
  claim every findings in result {
    findings.has_marks_of(data, lowercase) and findings.has_exceptions_of(symbols, alphabet.symbols)
  }

  each_size = packing_job_words * lanes_in(alphabet.width)
  nothing = Findings { start: 0, end: 0, exceptions: Runs.new(), marks: Edges.new() }
  var found = List.filled(data.size.ceil_div(each_size), nothing)
  prove found.size * each_size >= data.size and (found.size - 1) * each_size < data.size

  parallel.each_index(found.size, job => {
    invariant every i, word in words {
      word
        == if i < job * packing_job_words {
          word_from(codes, i * lanes_in(alphabet.width), alphabet.width)
        } else {
          0
        }
    }

    invariant every done in 0..job {
      found[done].start == done * each_size
        and found[done].end == min((done + 1) * each_size, data.size)
        and found[done].has_marks_of(data, lowercase)
        and found[done].has_exceptions_of(symbols, alphabet.symbols)
    }

    (start, end) = (job * each_size, min((job + 1) * each_size, data.size))
    found[job] = encode_job(
      data,
      start,
      end,
      alphabet,
      lowercase,
      edit words.chunk_up_to(job, packing_job_words),
    )
  })

  proof word_spec.outside_is_zero(codes, alphabet.width)
  found
}

inline fn encode_job(
  data: [u8],
  start: Size,
  end: Size,
  alphabet: Alphabet,
  lowercase: Lowercase,
  edit words: [u64],
) -> Findings {
  spec symbols = lowercase.symbols(data)
  spec codes = codes_for(alphabet.symbols, symbols)

  claim result.start == start and result.end == end
  claim result.has_marks_of(data, lowercase) and result.has_exceptions_of(symbols, alphabet.symbols)
  claim if are_zeros(old words)
      and (end == data.size or end - start >= words.size * lanes_in(alphabet.width)) {
    are_words_from(words, codes, start, alphabet.width)
  }

  var exceptions = Runs.new(), marks = Edges.new()
  proof word_spec.outside_is_zero([], alphabet.width)
  encode(
    data[start..end],
    alphabet,
    lowercase,
    0,
    edit words,
    edit exceptions,
    edit marks,
    proof_only([]),
  )
  proof if end == data.size or end - start >= words.size * lanes_in(alphabet.width) {
    word_spec.job_has_its_words(codes, start, end, words.size, alphabet.width)
  }

  Findings { start, end, exceptions, marks }
}

fn add_found_marks(
  edit marks: Edges,
  found: [Findings],
  to: Size,
  data: ProofOnly<List<u8>>,
  lowercase: ProofOnly<Lowercase>,
) {
  proved require marks.is_within(to) and cover(found, data.size)
  proved require every findings in found { findings.has_marks_of(data, lowercase) }
  claim adds_marks(old marks, marks, to, data, lowercase)

  for job, findings in found {
    invariant adds_marks(
      old marks,
      marks,
      to,
      data[..if job == 0 { 0 } else { found[job - 1].end }],
      lowercase,
    )

    marks.append(findings.marks, 0, findings.end - findings.start, to + findings.start)
  }
}

fn add_found_exceptions(
  edit exceptions: Runs,
  found: [Findings],
  to: Size,
  symbols: ProofOnly<List<u8>>,
  alphabet: ProofOnly<List<u8>>,
) {
  proved require cover(found, symbols.size)
  proved require every findings in found { findings.has_exceptions_of(symbols, alphabet) }
  claim adds_exceptions(old exceptions, exceptions, to, symbols, alphabet)

  for job, findings in found {
    invariant adds_exceptions(
      old exceptions,
      exceptions,
      to,
      symbols[..if job == 0 { 0 } else { found[job - 1].end }],
      alphabet,
    )

    exceptions.append(findings.exceptions, 0, findings.end - findings.start, to + findings.start)
  }
}

// The same as store, on one core.
simd fn encode(
  data: [u8],
  alphabet: Alphabet,
  lowercase: Lowercase,
  start: Size,
  edit words: [u64],
  edit exceptions: Runs,
  edit marks: Edges,
  earlier: ProofOnly<List<u8>>,
) {
  spec symbols = lowercase.symbols(data)

  proved require earlier.size == start and marks.is_within(start)
  claim if are_words_from(old words, earlier, 0, alphabet.width) {
    are_words_from(words, earlier + codes_for(alphabet.symbols, symbols), 0, alphabet.width)
  }

  claim adds_exceptions(old exceptions, exceptions, start, symbols, alphabet.symbols)
  claim adds_marks(old marks, marks, start, data, lowercase)

  if data.is_empty() { return }

  // Data that's shorter than a row is copied to the end of one.
  var short = [u8(0); row_size]
  padding = max(row_size - data.size, 0)
  if padding > 0 { short[padding..].copy_from(data) }
  bytes = if padding > 0 { short[..] } else { data }

  with_constant(alphabet.width, width => {
    lookup = Lookup.of(alphabet.symbols, width)
    encode_rows(
      bytes,
      padding,
      lookup,
      lowercase,
      start,
      edit words,
      edit exceptions,
      edit marks,
      width,
      earlier,
    )
  })
}

// Packs the bytes after the padding. The last row overlaps the one before.
inline fn encode_rows(
  bytes: [u8],
  padding: Size,
  lookup: Lookup,
  lowercase: Lowercase,
  start: Size,
  edit words: [u64],
  edit exceptions: Runs,
  edit marks: Edges,
  width: Width,
  earlier: ProofOnly<List<u8>>,
) {
  spec symbols = lowercase.symbols(bytes[padding..])
  spec codes = codes_for(lookup.symbols, symbols)
  spec is_ready = are_words_from(old words, earlier, 0, width)

  proved require lookup.width == width and earlier.size == start and marks.is_within(start)
  proved require bytes.size >= row_size
    and padding < row_size
    and (padding == 0 or bytes.size == row_size)
  claim if is_ready { are_words_from(words, earlier + codes, 0, width) }
  claim adds_exceptions(old exceptions, exceptions, start, symbols, lookup.symbols)
  claim adds_marks(old marks, marks, start, bytes[padding..], lowercase)

  var writer = Writer.new(words, start, width, earlier), was_marked = u32(marks.ends_marked())
  var at = padding
  while at <= bytes.size - row_size {
    invariant padding <= at <= bytes.size
    invariant if is_ready {
      writer.has_written(words, earlier + codes[..at - padding], width)
    }

    invariant adds_exceptions(
      old exceptions,
      exceptions,
      start,
      symbols[..at - padding],
      lookup.symbols,
    )
    invariant adds_marks(old marks, marks, start, bytes[padding..at], lowercase)

    prove lowercase.symbols(bytes[at..at + row_size][0..])
      == symbols[at - padding..at - padding + row_size]
    encode_row(
      bytes[at..at + row_size],
      0,
      start + at - padding,
      lookup,
      lowercase,
      edit writer,
      edit was_marked,
      edit words,
      edit exceptions,
      edit marks,
      width,
      proof_only(earlier + codes[..at - padding]),
    )
    at += row_size
  }

  last = bytes.size - row_size
  if at < bytes.size {
    prove lowercase.symbols(bytes[last..][at - last..]) == symbols[at - padding..]
    encode_row(
      bytes[last..],
      at - last,
      start + at - padding,
      lookup,
      lowercase,
      edit writer,
      edit was_marked,
      edit words,
      edit exceptions,
      edit marks,
      width,
      proof_only(earlier + codes[..at - padding]),
    )
  }

  writer.finish(edit words, width, proof_only(earlier + codes))
}

// Packs a row, apart from its first few bytes. The next one goes at `position`.
inline fn encode_row(
  bytes: [u8],
  skipped: Size,
  position: Size,
  lookup: Lookup,
  lowercase: Lowercase,
  edit writer: Writer,
  edit was_marked: u32,
  edit words: [u64],
  edit exceptions: Runs,
  edit marks: Edges,
  width: Width,
  earlier: ProofOnly<List<u8>>,
) {
  spec symbols = lowercase.symbols(bytes[skipped..])

  proved require lookup.width == width and bytes.size == row_size and skipped < row_size
  proved require marks.is_within(position) and was_marked == u32(marks.has(position - 1))
  claim if (old writer).has_written(old words, earlier, width) {
    writer.has_written(words, earlier + codes_for(lookup.symbols, symbols), width)
  }

  claim adds_exceptions(old exceptions, exceptions, position, symbols, lookup.symbols)
  claim adds_marks(old marks, marks, position, bytes[skipped..], lowercase)
  claim was_marked == u32(marks.has(position + row_size - skipped - 1))

  var capitals = row_at(bytes, 0)
  changed = capitalize(edit capitals, lowercase.letters)
  prove every k in 0..32 {
    has_bit32(changed, k) == lowercase.marks(bytes[k])
      and capitals[k] == if lowercase.marks(bytes[k]) { bytes[k] - 32 } else { bytes[k] }
  }

  add_marks(edit marks, edit was_marked, changed >> skipped, skipped, position)

  (parts, missing) = lookup.pack(capitals, width)
  prove codes_for(lookup.symbols, capitals)[skipped..] == codes_for(lookup.symbols, symbols)
  writer.put_row(
    edit words,
    parts,
    skipped,
    width,
    earlier,
    proof_only(codes_for(lookup.symbols, capitals)),
  )

  if missing >> skipped != 0 {
    add_exceptions(
      edit exceptions,
      bytes[skipped..],
      missing >> skipped,
      lowercase,
      position,
      lookup.symbols,
    )
  }
}

// Marks the positions from `start` on that have a bit in `marked`, of which there are 32 less those
// skipped. `was_marked` is 1 if the position before is marked, and is left so for the next row.
inline fn add_marks(
  edit marks: Edges,
  edit was_marked: u32,
  marked: u32,
  skipped: Size,
  start: Size,
) {
  spec count = row_size - skipped

  proved require skipped < row_size and every k in count..32 { not has_bit32(marked, k) }
  proved require marks.is_within(start) and was_marked == u32(marks.has(start - 1))
  claim marks.is_within(start + count) and was_marked == u32(marks.has(start + count - 1))
  claim every at in 0..start + count {
    marks.has(at) == if at < start { (old marks).has(at) } else { has_bit32(marked, at - start) }
  }

  var changes = (marked ^ ((marked <<% 1) | was_marked)) & (u32.max_value() >> skipped)
  spec all_changes = changes
  spec var done = 0
  prove every k in 0..32 {
    has_bit32(changes, k)
      == (k < count
        and has_bit32(marked, k) != if k == 0 { was_marked == 1 } else { has_bit32(marked, k - 1) })
  }

  while changes != 0 {
    invariant 0 <= done <= count and marks.is_within(start + done)
    invariant every k in 0..32 {
      has_bit32(changes, k) == (k >= done and has_bit32(all_changes, k))
    }

    invariant every at in -1..start + done {
      marks.has(at) == if at < start { (old marks).has(at) } else { has_bit32(marked, at - start) }
    }

    spec next = changes.trailing_zeros()
    proof lowest_bit(changes)
    prove every at in start + done - 1..start + next {
      marks.has(at) == marks.has(start + done - 1)
    }

    prove every k in done..next { has_bit32(marked, k) == marks.has(start + done - 1) }
    marks.push(start + changes.trailing_zeros())
    changes &= changes - 1
    spec done = next + 1
  }

  prove every k in done..count { not has_bit32(all_changes, k) }
  prove every k in done..count { has_bit32(marked, k) == marks.has(start + done - 1) }
  prove every at in start + done..start + count { marks.has(at) == marks.has(start + done - 1) }
  was_marked = marked >> (row_size - 1 - skipped)
  prove was_marked == u32(has_bit32(marked, count - 1)) by { cases skipped }
}

// Adds the bytes that have a bit in `missing`, where the first is at `start`.
fn add_exceptions(
  edit exceptions: Runs,
  bytes: [u8],
  missing: u32,
  lowercase: Lowercase,
  start: Size,
  alphabet: ProofOnly<List<u8>>,
) {
  spec symbols = lowercase.symbols(bytes)

  proved require bytes.size <= 32
  proved require every k in 0..32 {
    has_bit32(missing, k) == (exception_at(alphabet, symbols, k) is not none)
  }

  claim adds_exceptions(old exceptions, exceptions, start, symbols, alphabet)

  var left = missing
  spec var done = 0
  while left != 0 {
    invariant 0 <= done <= bytes.size
    invariant every k in 0..32 { has_bit32(left, k) == (k >= done and has_bit32(missing, k)) }
    invariant adds_exceptions(old exceptions, exceptions, start, symbols[..done], alphabet)

    first = left.trailing_zeros()
    var end = first + 1
    while end < bytes.size and bytes[end] == bytes[first] {
      invariant first < end <= bytes.size and every k in first..end { bytes[k] == bytes[first] }

      end += 1
    }

    symbol = if lowercase is :marked { bytes[first].upper_ascii() } else { bytes[first] }
    exceptions.push(Run { start: start + first, end: start + end, symbol })

    // The run has the lowest bit anyway, but clearing it shows an importer that the loop ends.
    proof lowest_bit(left)
    left = without_low_bits(left & (left - 1), end)
    spec done = end
  }
}

inline fn without_low_bits(bits: u32, count: Size) -> u32 {
  proved require count <= 32
  claim every k in 0..32 { has_bit32(result, k) == (k >= count and has_bit32(bits, k)) }

  bits & u32.wrap(u64.max_value() <<% count)
}
