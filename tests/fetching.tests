// Loading a range or a summary through a fetch.
import random
import smallseq {
  Alphabet, BadForm, OutOfRange, Run, Sequence, Stretch, load, load_range, load_summary, pack_with,
}
import ../test/support/helpers { strict_range }
import ./forms { first_release, lenient_range, long_pair, part_of, range_near_blocks }
import ./model { expect_holds, sample_pair, sample_range, with_case }

test "a range has the runs and marks that begin before it" {
  part = strict_range(first_release, 4, 10)
  expect part.unpack_lowercasing_marks() == "NnnTTa".bytes
  expect part.exception_runs() == [Run { start: 0, end: 3, symbol: 'N' }]
  expect part.marked_stretches() == [Stretch { start: 1, end: 3 }, Stretch { start: 5, end: 6 }]
}

test "an empty range has the alphabet" {
  part = strict_range(first_release, 12, 12)
  expect part.size() == 0 and part.alphabet == Alphabet.dna()
}

test "a range that's backward or outside is refused" {
  (start, end) = each((5, 13), (7, 6), (-1, 3), (13, 13), (Int.min_value(), Int.max_value()))
  _ = strict_range(first_release, start, end) catch OutOfRange(refusal) {
    expect refusal == OutOfRange { start, end, size: 12 }
    return
  }

  expect false
}

test "the header and the alphabet are enough for a summary, or an empty range" {
  head = first_release[..40]
  summary = load_summary((offset, count) => part_of(head, offset, count))
  expect summary.size == 12 and summary.alphabet == Alphabet.dna() and summary.length == 76

  var fetches = List<(Size, Size)>()
  part = load_range(6, 6, (offset, count) => {
    fetches.push((offset, count))
    part_of(head, offset, count)
  })

  expect part.size() == 0 and part.alphabet == Alphabet.dna() and fetches == [(0, 32), (32, 8)]
  expect lenient_range(head, 0, 1) fails :damaged
}

test "a bad header is refused before a bad range" {
  expect strict_range(first_release, 7, 6) fails OutOfRange { start: 7, end: 6, size: 12 }
  expect lenient_range(">chr1", 7, 6) fails :not_a_sequence

  var bytes = copy first_release, fetches = 0
  bytes[12] = 13
  expect load_range(7, 6, (offset, count) => {
    fetches += 1
    part_of(bytes, offset, count)
  }) fails :damaged

  expect fetches == 1
}

test "a range of a short sequence has its symbols and marks" {
  var rng = random.new(each(0..20))
  pair = sample_pair(edit rng, each(1..=8))
  (start, end) = sample_range(edit rng, pair.data.size)
  part = strict_range(pair.sequence.save(), start, end)
  expect part.alphabet == pair.sequence.alphabet
  expect_holds(part, pair.data[start..end], pair.flags[start..end])
}

test "a range is the slice, on both sides of each block's start" {
  var rng = random.new(each(0..6))
  width = each(1..=8)
  whole = long_pair(edit rng, width).sequence
  saved = whole.save()
  expect strict_range(saved, 0, whole.size()) == whole
  for _ in 0..10 {
    (start, end) = range_near_blocks(edit rng, whole.size(), width)
    part = strict_range(saved, start, end)
    expect part == whole.slice(start, end) and part.alphabet == whole.alphabet
  }
}

test "a range with many runs is fetched in pieces" {
  whole = with_case("xY".repeat(150_000))
  saved = whole.save()
  part = load_range(5, 299_990, (offset, count) => {
    expect count <= 1 << 20 and saved.size > 2_000_000
    saved[offset..offset + count]
  })

  expect part == whole.slice(5, 299_990)
}

test "runs and marks elsewhere aren't fetched" {
  crowd = "xY".repeat(50_000)
  saved = with_case(crowd + "GATTACA".repeat(10_000) + crowd).save()
  var fetched = 0
  part = load_range(135_000, 135_007, (offset, count) => {
    fetched += count
    saved[offset..offset + count]
  })

  expect part == with_case("GATTACA") and fetched < 4200
}

type Offline {}

test "a fetch's failure is passed on, and too few bytes are damage" {
  saved = with_case("GATTACA".repeat(5000)).save()
  bad_call = each(1..=4)
  var calls = 0
  expect load_range(0, 35_000, (offset, count) => {
    calls += 1
    if calls == bad_call { fail Offline {} }
    saved[offset..offset + count]
  }) fails Offline {}

  expect calls == bad_call

  calls = 0
  expect load_range(0, 35_000, (offset, count) => {
    calls += 1
    saved[offset..offset + count - Int(calls == bad_call)]
  }) fails :damaged
}

expect load_summary((_, _) => fail Offline {}) fails Offline {}
expect load_range(0, 1, (_, _) => fail BadForm.unknown_version(9)) fails :unknown_version(9)
expect load_range(4, 10, (offset, _) => first_release[offset..]) == with_case("NnnTTa")
expect lenient_range(">chr1 GATTACAGATTACAGATTACAGATTACA", 0, 1) fails :not_a_sequence
expect lenient_range(">chr1", 0, 1) fails :not_a_sequence

test "with one block, any changed byte is fetched and refused" {
  for at in 0..first_release.size {
    for change in 1..256 {
      var bytes = copy first_release
      bytes[at] ^= u8(change)
      match at {
        0..=7 => expect strict_range(bytes, 4, 10) fails :not_a_sequence
        8 | 9 => expect strict_range(bytes, 4, 10) fails :unknown_version(_)
        else => expect strict_range(bytes, 4, 10) fails :damaged
      }
    }
  }
}

test "with several blocks, a changed byte is refused just if it was fetched" {
  var whole = pack_with(List.filled_by(13_000, i => u8.wrap(i * i)), Alphabet.of(all_bytes()[1..]))
  whole.mark(4000, 9000)
  saved = whole.save()
  (start, end) = each((0, 1), (5000, 5010), (8191, 8193), (12_999, 13_000))
  var was_fetched = List.filled(saved.size, false)
  _ = load_range(start, end, (offset, count) => {
    was_fetched[offset..offset + count].fill(true)
    saved[offset..offset + count]
  })

  // That's each byte after the version up to the first block's words, and a sample of the rest.
  for at in 10..saved.size {
    if at > 340 and at % 41 != 0 { continue }
    var bytes = copy saved
    bytes[at] ^= u8(1 + at % 255)
    expect load(bytes) fails :damaged
    if was_fetched[at] {
      expect strict_range(bytes, start, end) fails :damaged
    } else {
      expect strict_range(bytes, start, end) == whole.slice(start, end)
    }
  }
}

fn all_bytes() -> List<u8> { List.filled_by(256, i => u8(i)) }

test "sequences that are saved end to end are found by their lengths" {
  var digits = pack_with("0123012301", Alphabet.of("0123"))
  digits.mark(2, 6)
  sequences = [
    Sequence.new(Alphabet.dna()),
    pack_with("xyz", Alphabet.of("")),
    digits,
    pack_with(all_bytes(), Alphabet.of(all_bytes())),
  ]

  file = sequences.flat_map(sequence => sequence.save())
  var at = 0
  for sequence in sequences {
    var fetched = 0
    summary = load_summary((offset, count) => {
      fetched += count
      expect offset + count <= sequence.save().size
      part_of(file[at..], offset, count)
    })

    expect summary.size == sequence.size() and summary.alphabet == sequence.alphabet
    expect fetched < 300
    alone = file[at..at + summary.length]
    size = summary.size
    for loaded in [load(alone), strict_range(alone, 0, size), lenient_range(file[at..], 0, size)] {
      expect loaded == sequence and loaded.alphabet == sequence.alphabet
    }

    at += summary.length
  }

  expect at == file.size
  expect load(file) fails :damaged
}
