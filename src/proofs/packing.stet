// Lemmas about the masks of a row.
part of packing

proof fn lowest_bit(bits: u32) {
  spec lowest = bits.trailing_zeros()

  require bits != 0

  claim 0 <= lowest < 32 and has_bit32(bits, lowest)
  claim every k in 0..32 {
    if k < lowest { not has_bit32(bits, k) }
  }

  claim every k in 0..32 {
    has_bit32(bits & (bits - 1), k) == (k > lowest and has_bit32(bits, k))
  }
}
