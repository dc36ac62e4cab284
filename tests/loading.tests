import random
import smallseq { Alphabet, BadForm, Run, Sequence, Stretch, load, pack_with }
import ./forms { first_release, long_pair }
import ./model { expect_holds, sample_pair, with_case }

test "what the first release saved loads, and works as it did" {
  var loaded = load(first_release)
  expect loaded == with_case("acgNNnnTTaRC") and loaded.alphabet == Alphabet.dna()
  expect loaded.exception_runs()
    == [Run { start: 3, end: 7, symbol: 'N' }, Run { start: 10, end: 11, symbol: 'R' }]
  expect loaded.marked_stretches().map(stretch => (stretch.start, stretch.end))
    == [(0, 3), (5, 7), (9, 10)]
  expect loaded.windows(2).list() == [
    :number(0, 1),
    :number(1, 6),
    :skipped(2, 7),
    :number(7, 15),
    :number(8, 12),
    :skipped(9, 11),
  ]

  loaded.extend_marking_lowercase("cN")
  expect loaded.unpack_lowercasing_marks() == "acgNNnnTTaRCcN".bytes
}

test "a repacked sequence loads with its new alphabet" {
  loaded = load(with_case("ACgtnnAC").repacked(Alphabet.of("ACGNT")).save())
  expect loaded.alphabet == Alphabet.of("ACGNT") and loaded.exception_runs().is_empty()
  expect loaded.marked_stretches() == [Stretch { start: 2, end: 6 }]
  expect loaded.unpack() == "ACGTNNAC".bytes
}

test "short sequences load as they were saved" {
  var rng = random.new(each(0..30))
  pair = sample_pair(edit rng, each(1..=8))
  loaded = load(pair.sequence.save())
  expect loaded == pair.sequence and loaded.alphabet == pair.sequence.alphabet
  expect_holds(loaded, pair.data, pair.flags)
}

test "runs and marks that cross blocks are joined again" {
  var rng = random.new(each(0..8))
  saved = long_pair(edit rng, each(1..=8)).sequence
  loaded = load(saved.save())
  expect loaded == saved and loaded.alphabet == saved.alphabet
  expect loaded.memory_size() == saved.memory_size()
}

test "the longest block loads" {
  var sequence = Sequence.new(Alphabet.of(each("", "A")))
  sequence.extend_marking_lowercase("xY".repeat(16_385) + "x")
  expect load(sequence.save()) == sequence
}

test "a form that's cut short, or has more after it, is damaged" {
  for length in 0..first_release.size { expect load(first_release[..length]) fails :damaged }
  expect load(concat([first_release, [0]])) fails :damaged
}

test "a form with any one byte changed is refused" {
  for at in 0..first_release.size {
    for change in 1..256 {
      var bytes = copy first_release
      bytes[at] ^= u8(change)
      match at {
        0..=7 => expect load(bytes) fails :not_a_sequence
        8 | 9 => expect load(bytes) fails :unknown_version(_)
        else => expect load(bytes) fails :damaged
      }
    }
  }
}

expect load(">chr1 GATTACAGATTACAGATTACAGATTACA") fails :not_a_sequence
expect load("A") fails :not_a_sequence

expect "{BadForm.unknown_version(2)}" == "the saved sequence has version 2, which is unknown"
expect "{BadForm.damaged}" == "the saved sequence is damaged"
expect "{BadForm.not_a_sequence}" == "these bytes aren't a saved sequence"
