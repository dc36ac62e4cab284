// Forms with right checksums, which saving could never have written.
import random
import smallseq { Alphabet, Run, Sequence, Stretch, load, load_range, load_summary, pack_with }
import ./forms {
  Block, Form, first_release, lenient_range, long_pair, part_of, plain_form, sealed, written,
}
import ./model { expect_holds, sample_pair }

fn expect_damaged(bytes: [u8], size: Int) {
  expect load(bytes) fails :damaged
  expect lenient_range(bytes, 0, size) fails :damaged
}

fn form_of(data: [u8], alphabet: [u8]) -> Form {
  plain_form(data, List.filled(data.size, false), alphabet)
}

fn run(start: Size, end: Size, symbol: u8) -> Run { Run { start, end, symbol } }
fn stretch(start: Size, end: Size) -> Stretch { Stretch { start, end } }

type Flaw =
  | run_in_alphabet
  | code_outside_alphabet
  | code_beneath_long_run
  | code_beneath_short_run
  | bit_after_end
  | runs_overlap
  | runs_out_of_order
  | run_split
  | run_empty
  | run_backward
  | run_beyond_end
  | stretch_split
  | stretches_overlap
  | stretches_out_of_order
  | stretch_empty
  | stretch_beyond_end
  | word_missing
  | word_extra

test "a flaw is refused in any block" {
  (flaw, number) = (each(Flaw.all), each(0, 1))
  text = "CGNNNNAAGRCA"
  var form = form_of(text + "A".repeat(16_384 - 12) + text, "ACG")
  expect load(written(form)).size() == 16_396

  edit block = form.blocks[number]
  end = [16_384, 12][number]
  match flaw {
    :run_in_alphabet => block.runs[0].symbol = 'A'
    :code_outside_alphabet => block.words[0] |= 3 << 62
    :code_beneath_long_run => block.words[0] |= 1 << 52
    :code_beneath_short_run => block.words[0] |= 1 << 44
    :bit_after_end => form.blocks[1].words[0] |= u64([1 << 39, 1][number])
    :runs_overlap => block.runs.insert(1, run(5, 7, 'R'))
    :runs_out_of_order => block.runs.reverse()
    :run_split => block.runs = [run(2, 4, 'N'), run(4, 6, 'N'), run(9, 10, 'R')]
    :run_empty => block.runs.push(run(11, 11, 'N'))
    :run_backward => block.runs.push(run(12, 11, 'N'))
    :run_beyond_end => block.runs.push(run(end - 1, end + 1, 'N'))
    :stretch_split => block.stretches = [stretch(1, 3), stretch(3, 5)]
    :stretches_overlap => block.stretches = [stretch(1, 4), stretch(3, 5)]
    :stretches_out_of_order => block.stretches = [stretch(6, 7), stretch(3, 5)]
    :stretch_empty => block.stretches = [stretch(3, 3)]
    :stretch_beyond_end => block.stretches = [stretch(3, end + 1)]
    :word_missing => block.words.pop()
    :word_extra => block.words.push(0)
  }

  expect_damaged(written(form), 16_396)
}

test "only the alphabet's codes are taken, in every lane and at every width" {
  width = each(1..=8)
  lanes = 64 / width
  for count in (1 << (width - 1)) + Int(width > 1)..=1 << width {
    good = form_of(List.filled(lanes + 1, u8(0)), List.filled_by(count, i => u8(i)))
    for lane in 0..lanes {
      for code in [count - 1, min(count, (1 << width) - 1), (1 << width) - 1] {
        var form = copy good
        form.blocks[0].words[0] = u64(code) << ((lanes - 1 - lane) * width)
        if code < count {
          expect load(written(form)).get(lane) == u8(code)
        } else {
          expect_damaged(written(form), lanes + 1)
        }
      }
    }
  }
}

test "a word's spare bits have to be zero" {
  (count, bit) = each((8, 63), (32, 60), (32, 63), (64, 60), (128, 63))
  var form = form_of(List.filled(50, u8(0)), List.filled_by(count, i => u8(i)))
  form.blocks[0].words[each(0, 1)] |= u64(1) << bit
  expect_damaged(written(form), 50)
}

test "with no alphabet, the runs have to cover everything" {
  var form = form_of("xyz", "")
  form.blocks[0].runs.remove(each(0..3))
  expect_damaged(written(form), 3)
}

test "an alphabet has to be in order, with no symbol twice" {
  too_many = List.filled_by(257, i => u8.wrap(i))
  for alphabet in [copy "ACCT".bytes, copy "ACTG".bytes, too_many] {
    bytes = written(Form { ..form_of("AC", "ACGT"), alphabet })
    expect_damaged(bytes, 2)
    expect load_summary((offset, count) => part_of(bytes, offset, count)) fails :damaged
  }
}

test "the next version is refused as unknown" {
  bytes = written(Form { ..form_of("GATTACA", "ACGT"), version: 2 })
  expect load(bytes) fails :unknown_version(2)
  expect lenient_range(bytes, 0, 7) fails :unknown_version(2)
  expect load_summary((offset, count) => part_of(bytes, offset, count)) fails :unknown_version(2)
}

fn with_header(bytes: [u8], size: u64, length: u64) -> List<u8> {
  concat([sealed(concat([bytes[..12], size.le_bytes(), length.le_bytes()]), 0), bytes[32..]])
}

test "a huge size or length in 100 bytes is refused at once" {
  bytes = concat([first_release, [u8(0); 24]])
  size: u64 = each(1 << 33, 1 << 50, 1 << 56, 1 << 60, u64.max_value())
  forged = with_header(bytes, size, each(100, size / 3, size, u64.max_value()))
  expect load(forged) fails :damaged
  expect load_range(0, Int(min(size, 1 << 62)), (offset, count) => {
    expect count < 4000
    part_of(forged, offset, count)
  }) fails :damaged
}

test "an empty sequence has no blocks" {
  expect_damaged(
    written(Form { alphabet: "ACGT".bytes, size: 0, blocks: [Block { words: [] }] }),
    0,
  )
}

test "a block doesn't pass in another's place" {
  var bytes = written(form_of("A".repeat(16_384) + "C".repeat(16_384), "ACGT"))
  bytes = concat([bytes[..52], bytes[52 + 4102..], bytes[52..52 + 4102]])
  expect_damaged(bytes, 32_768)
}

test "an entry has to have its block's offset" {
  var form = form_of("A".repeat(40_000), "ACGT")
  for edit block in form.blocks { block.stretches.push(stretch(1, 2)) }
  var bytes = written(form)
  number = each(1, 2)
  at = 28 + 12 * number
  right = bytes.load_le64(at)
  offset: u64 = each(0, 64, right - 4, right + 4, u64(bytes.size), 1 << 40, u64.max_value())
  bytes[at..at + 12].copy_from(sealed(offset.le_bytes(), number))
  expect_damaged(bytes, 40_000)
  expect lenient_range(bytes, number * 16_384, 40_000) fails :damaged
}

// Changes a few bytes of a form with one block, and puts its checksums right.
fn tampered(edit rng: random.Rng, saved: [u8]) -> List<u8> {
  block_offset = 36 + Int(saved.load_le16(10))
  var alphabet = copy saved[32..block_offset - 4], block = copy saved[block_offset..saved.size - 4]
  var size = saved.load_le64(12)
  for _ in 0..1 + rng.below(2) {
    at = rng.below(block.size)
    match rng.below(8) {
      0 => size = size +% u64(rng.below(5)) -% 2
      1 => if not alphabet.is_empty() { alphabet[rng.below(alphabet.size)] = u8(rng.below(256)) }
      2 => block.truncate(max(block.size - 1 - rng.below(8), 1))
      3 => block.grow_by(1 + rng.below(8), 0)
      4 => block[at] ^= u8(1) << rng.below(8)
      5 => block[at] +%= 1
      6 => block[at] -%= 1
      else => block[at] = 0
    }
  }

  bytes = concat([saved[..32], sealed(alphabet, 0), sealed(block, 0)])
  with_header(bytes, size, u64(bytes.size))
}

test "a tampered form is refused, unless it's just what a sound sequence saves as" (seed: Int) {
  var rng = random.new(seed)
  sequence = sample_pair(edit rng, 1 + rng.below(8)).sequence
  if sequence.size() == 0 { return }
  for _ in 0..40 {
    bytes = tampered(edit rng, sequence.save())
    loaded = load(bytes) catch :damaged {
      expect lenient_range(bytes, 0, max(Int.wrap(bytes.load_le64(12)), 0)) fails :damaged
      continue
    }

    data = loaded.unpack()
    flags = List.filled_by(data.size, at => loaded.is_marked(at))
    expect bytes == written(plain_form(data, flags, loaded.alphabet.symbols))
    expect lenient_range(bytes, 0, data.size) == loaded and loaded.save() == bytes
    expect_holds(loaded, data, flags)
  }
}
