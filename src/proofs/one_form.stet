// Why the layout leaves no choices, so that a sequence has only one form.
part of form_spec

// The blocks are the same, and they settle the length and the index.
pub proof fn one_form(a: [u8], b: [u8], alphabet: Alphabet, symbols: [u8], flags: [Bool]) {
  spec (ours, theirs) = (outline_of(a, alphabet, symbols), outline_of(b, alphabet, symbols))
  spec count = ours.count()

  require is_form(a, alphabet, symbols, flags), is_form(b, alphabet, symbols, flags)

  claim a == b

  same_blocks(a, b, alphabet, symbols, flags, count)
  prove a.size == b.size and ours == theirs
  same_header(ours, part(a, 0, 32), part(b, 0, 32))
  prove every number in 1..count { ours.entry(a, number) == ours.entry(b, number) } by {
    prove ours.has_bound(a, number) and ours.has_bound(b, number)
    loads_same(ours.entry(a, number), 0, ours.entry(b, number), 0)
    same_seal(ours.entry(a, number), ours.entry(b, number), number)
  }

  prove every at in ours.entry_offset(0)..ours.blocks_offset() { a[at] == b[at] } by {
    spec number = (at - ours.entry_offset(0)) / 12 + 1
    prove ours.entry(a, number)[at - ours.entry_offset(number)] == a[at]
  }
}

// The first `count` blocks are in the same places, and have the same bytes.
proof fn same_blocks(
  a: [u8],
  b: [u8],
  alphabet: Alphabet,
  symbols: [u8],
  flags: [Bool],
  count: Int,
) {
  spec (ours, theirs) = (outline_of(a, alphabet, symbols), outline_of(b, alphabet, symbols))

  require is_form(a, alphabet, symbols, flags), is_form(b, alphabet, symbols, flags)
  require 0 <= count <= ours.count()
  decreases count

  claim every number in 0..=count { ours.bound(a, number) == theirs.bound(b, number) }
  claim ours.bound(a, count) <= min(a.size, b.size)
    and every at in ours.blocks_offset()..ours.bound(a, count) { a[at] == b[at] }

  if count == 0 { return }
  same_blocks(a, b, alphabet, symbols, flags, count - 1)
  spec (block, start) = (ours.block(a, count - 1), ours.bound(a, count - 1))
  one_block(
    block,
    theirs.block(b, count - 1),
    count - 1,
    alphabet,
    share(symbols, count - 1, alphabet.width),
    share(flags, count - 1, alphabet.width),
  )
}

proof fn same_seal(a: [u8], b: [u8], seed: Int) {
  require is_sealed(a, seed), is_sealed(b, seed), a[..a.size - 4] == b[..b.size - 4]
  claim a == b
}

proof fn same_header(outline: Outline, a: [u8], b: [u8]) {
  require outline.is_header(a), outline.is_header(b)
  claim a == b
}

proof fn one_block(
  a: [u8],
  b: [u8],
  number: Int,
  alphabet: Alphabet,
  symbols: [u8],
  flags: [Bool],
) {
  spec words = word_count(symbols.size, alphabet.width)
  spec (middle, end) = (2 + 8 * words, runs_end(a, words))

  require is_block(a, number, alphabet, symbols, flags),
    is_block(b, number, alphabet, symbols, flags)

  claim a == b and a.size > 0

  same_runs(runs_of(a, words), runs_of(b, words), alphabet.symbols, symbols, 0)
  same_stretches(stretches_of(a, words), stretches_of(b, words), flags, 0)
  prove a.load_le16(0) == b.load_le16(0)
  prove a.size == b.size and a[0] == b[0] and a[1] == b[1]
  same_word_table(a[2..middle], b[2..middle])
  same_run_table(a[middle..end], b[middle..end])
  same_stretch_table(a[end..a.size - 4], b[end..a.size - 4])
}

proof fn same_word_table(a: [u8], b: [u8]) {
  require a.size == b.size, a.size % 8 == 0, words_in(a) == words_in(b)
  claim a == b

  prove every at in 0..a.size { a[at] == b[at] } by {
    prove words_in(a)[at / 8] == words_in(b)[at / 8]
  }
}

proof fn same_run_table(a: [u8], b: [u8]) {
  require a.size == b.size, a.size % 5 == 0, runs_in(a) == runs_in(b)
  claim a == b
}

proof fn same_stretch_table(a: [u8], b: [u8]) {
  require a.size == b.size, a.size % 4 == 0, stretches_in(a) == stretches_in(b)
  claim a == b
}

// Two lists of the same runs that agree up to an index go on agreeing.
proof fn same_runs(a: [Run], b: [Run], alphabet: [u8], symbols: [u8], index: Int) {
  require are_runs_of(a, alphabet, symbols), are_runs_of(b, alphabet, symbols)
  require 0 <= index <= min(a.size, b.size), a[..index] == b[..index]
  decreases a.size - index
  claim a == b

  if index == a.size and index == b.size { return }
  if index < a.size { next_run_starts(a, b, alphabet, symbols, index) }
  run_is_longest(a, alphabet, symbols, index)
  same_runs(a, b, alphabet, symbols, index + 1)
}

proof fn next_run_starts(a: [Run], b: [Run], alphabet: [u8], symbols: [u8], index: Int) {
  require are_runs_of(a, alphabet, symbols), are_runs_of(b, alphabet, symbols)
  require 0 <= index < a.size, index <= b.size, a[..index] == b[..index]
  claim index < b.size and b[index].start <= a[index].start
}

proof fn run_is_longest(runs: [Run], alphabet: [u8], symbols: [u8], index: Int) {
  spec run = runs[index]

  require are_runs_of(runs, alphabet, symbols), 0 <= index < runs.size

  claim symbols.get(run.end) != run.symbol
}

proof fn same_stretches(a: [Stretch], b: [Stretch], flags: [Bool], index: Int) {
  require are_stretches_of(a, flags), are_stretches_of(b, flags)
  require 0 <= index <= min(a.size, b.size), a[..index] == b[..index]
  decreases a.size - index
  claim a == b

  if index == a.size and index == b.size { return }
  if index < a.size { next_stretch_starts(a, b, flags, index) }
  if index < b.size { next_stretch_starts(b, a, flags, index) }
  prove not covers(a, a[index].end) and not covers(b, b[index].end)
  same_stretches(a, b, flags, index + 1)
}

proof fn next_stretch_starts(a: [Stretch], b: [Stretch], flags: [Bool], index: Int) {
  require are_stretches_of(a, flags), are_stretches_of(b, flags)
  require 0 <= index < a.size, index <= b.size, a[..index] == b[..index]
  claim index < b.size and b[index].start <= a[index].start

  prove flags[a[index].start]
}
