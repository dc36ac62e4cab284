import crc
import random
import smallseq { Alphabet, Sequence, join, pack_with }
import ./forms { first_release, long_pair, plain_form, written }
import ./model { Pair, sample_pair, with_case }

fn expect_small(sequence: Sequence) {
  expect sequence.save().size <= sequence.memory_size() + sequence.memory_size() / 100 + 320
}

expect with_case("acgNNnnTTaRC").save() == first_release

// Never change these bytes. test/hashing.sh checks that README.md's hash tells them apart.
const gattaca: [u8] = embed "golden/gattaca.seq"
const ccccccc: [u8] = embed "golden/ccccccc.seq"

test "different sequences can save to forms with the same CRC-32" {
  (text, form) = each(("GATTACA", gattaca), ("CCCCCCC", ccccccc))
  expect pack_with(text, Alphabet.dna()).save() == form
  expect form.size == 54 and crc.crc32(0, form) == 0x90216644
}

test "the saved form is what the layout says, and is small" {
  var rng = random.new(each(0..4))
  width = each(1..=8)
  var pairs: List<Pair> = [long_pair(edit rng, width)]
  for _ in 0..20 { pairs.push(sample_pair(edit rng, width)) }
  for pair in pairs {
    form = plain_form(pair.data, pair.flags, pair.sequence.alphabet.symbols)
    expect pair.sequence.save() == written(form)
    expect_small(pair.sequence)
  }
}

test "the bytes don't depend on how a sequence was made" {
  var first = pack_with("ACGTNNAC", Alphabet.dna())
  first.mark(2, 6)
  expect with_case("TTTACgtnnACTTT").slice(3, 11).save() == first.save()

  var joined = join([pack_with("ACGTN", Alphabet.dna()), pack_with("NAC", Alphabet.dna())])
  joined.mark(0, 8)
  joined.unmark(0, 2)
  joined.unmark(6, 8)
  expect joined.save() == first.save()
  expect first.reversed().reversed().save() == first.save()
  expect first.repacked(Alphabet.of("ACGNT")).save() != first.save()
}

expect pack_with("GATTACAGAT".repeat(15), Alphabet.dna()).save().size <= 96

test "the form is small even with the largest alphabet, or a run and a mark across every block" {
  alphabet = Alphabet.of(List.filled_by(each(0, 2, 4, 255, 256), i => u8(i)))
  var sequence = pack_with(List.filled(each(0, 1, 4097, 2_000_001), u8(255)), alphabet)
  sequence.mark(0, sequence.size())
  expect_small(sequence)
}

test "the pieces make up the whole, and none is empty or too long" {
  // Each symbol is a run, so the longest of these takes several pieces.
  sequence = pack_with("xy".repeat(each(0, 1, 250_000)), Alphabet.of("A"))
  var saved = List<u8>()
  sequence.save_in_pieces(piece => {
    expect 0 < piece.size <= 1 << 20
    saved.extend(piece)
  })

  expect saved == sequence.save()
}

type DiskFull {}

test "saving stops at the first piece that can't be stored" {
  var calls = 0
  expect with_case("acgt").save_in_pieces(_ => {
    calls += 1
    fail DiskFull {}
  }) fails DiskFull {}

  expect calls == 1
}
