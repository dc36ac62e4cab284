// Lemmas about the masks of a row.
part of packing

proof fn capitalizing(byte: u8, lowercase: Lowercase) {
  claim (byte -% 'a' < lowercase.letters) == lowercase.marks(byte)
  claim if lowercase.marks(byte) { byte ^ 32 == byte - 32 }
}

proof fn skipping_bits(bits: u32, skipped: Size) {
  require skipped < 32
  claim every k in 0..32 {
    has_bit32(bits >> skipped, k) == has_bit32(bits, k + skipped)
  }

  claim if bits >> skipped == 0 {
    every k in 0..32 { not has_bit32(bits >> skipped, k) }
  }
}

proof fn lowest_bit(bits: u32) {
  spec lowest = bits.trailing_zeros()

  require bits != 0

  claim 0 <= lowest < 32 and has_bit32(bits, lowest)
  claim every k in 0..32 {
    if k < lowest { not has_bit32(bits, k) }
  }

  claim every k in 0..32 {
    has_bit32(bits & (bits - 1), k) == (k > lowest and has_bit32(bits, k))
  }
}
