// Packs bytes a row at a time, and finds their exceptions and lowercase in the same pass.
part of smallseq

// Whether the letters a to z stand for marked capitals, and so how many of them packing changes.
table Lowercase | letters: u8 {
  kept          | 0
  marked        | 26
}

// The exceptions and marks that one job of packing found.
data Findings { exceptions: Runs, marks: Edges }

inline fn Sequence.extend_with(edit self, data: [u8], lowercase: Lowercase) {
  start = @size()
  @codes.grow(data.size)
  @store(start, data, lowercase)
}

// Fills in the end of the sequence, which has only zeros from `start` on.
inline fn Sequence.store(edit self, start: Size, data: [u8], lowercase: Lowercase) {
  if data.size > 2 * job_size {
    @store_in_parallel(start, data, lowercase)
  } else {
    encode(
      data,
      @alphabet,
      lowercase,
      start,
      edit @codes.words_from(0),
      edit @exceptions,
      edit @marks,
    )
  }
}

fn Sequence.store_in_parallel(edit self, start: Size, data: [u8], lowercase: Lowercase) {
  // Each job starts a word, so the last word is filled first.
  lanes = lanes_in(@alphabet.width)
  aligned = start.round_up(lanes)
  (head, rest) = (data[..aligned - start], data[aligned - start..])
  encode(
    head,
    @alphabet,
    lowercase,
    start,
    edit @codes.words_from(0),
    edit @exceptions,
    edit @marks,
  )

  job_words = job_size / lanes
  pieces = rest.chunks(job_words * lanes).list()
  var found = List.filled(pieces.size, Findings { exceptions: Runs.new(), marks: Edges.new() })
  alphabet = @alphabet
  edit words = @codes.words_from(aligned / lanes)
  parallel.each_index(pieces.size, job => {
    edit findings = found[job]
    edit own_words = words.chunk_up_to(job, job_words)
    encode(
      pieces[job],
      alphabet,
      lowercase,
      0,
      edit own_words,
      edit findings.exceptions,
      edit findings.marks,
    )
  })

  for job, findings in take found {
    to = aligned + job * job_words * lanes
    @exceptions.append(findings.exceptions, 0, pieces[job].size, to)
    @marks.append(findings.marks, 0, pieces[job].size, to)
  }
}

// Writes the codes of some data from a position on, and adds its exceptions and marks.
simd fn encode(
  data: [u8],
  alphabet: Alphabet,
  lowercase: Lowercase,
  start: Size,
  edit words: [u64],
  edit exceptions: Runs,
  edit marks: Edges,
) {
  if data.is_empty() { return }

  // The last row overlaps the one before. Data that's shorter than a row is copied to the end of
  // one.
  var short = [u8(0); row_size]
  padding = max(row_size - data.size, 0)
  if padding > 0 { short[padding..].copy_from(data) }
  bytes = if padding > 0 { short[..] } else { data }

  with_constant(alphabet.width, width => {
    var writer = Writer.new(words, start, width)
    lookup = Lookup.of(alphabet.symbols, width)
    var was_marked = u32(marks.ends_marked())
    each_row(bytes, padding, (row, at, skipped) => {
      position = start + at + skipped - padding
      var capitals = copy row
      marked = capitalize(edit capitals, lowercase.letters) >> skipped
      var changes = (marked ^ ((marked <<% 1) | was_marked)) & (u32.max_value() >> skipped)
      was_marked = marked >> (row_size - 1 - skipped)
      while changes != 0 {
        marks.push(position + changes.trailing_zeros())
        changes &= changes - 1
      }

      (parts, missing) = lookup.pack(capitals, width)
      writer.put_row(edit words, parts, skipped, width)
      if missing >> skipped != 0 {
        add_exceptions(
          edit exceptions,
          bytes[at + skipped..at + row_size],
          missing >> skipped,
          lowercase,
          position,
        )
      }
    })

    writer.finish(edit words, width)
  })
}

// Adds the bytes that have a bit in `missing`, where the first is at `start`.
fn add_exceptions(
  edit exceptions: Runs,
  bytes: [u8],
  missing: u32,
  lowercase: Lowercase,
  start: Size,
) {
  var left = u64(missing)
  while left != 0 {
    first = left.trailing_zeros()
    var end = first + 1
    while end < bytes.size and bytes[end] == bytes[first] { end += 1 }
    symbol = if lowercase is :marked { bytes[first].upper_ascii() } else { bytes[first] }
    exceptions.push(Run { start: start + first, end: start + end, symbol })
    left &= u64.max_value() <<% end
  }
}
