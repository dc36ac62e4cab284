// What the scripts in test/ share. tests/fetching.tests uses strict_range too.
import smallseq { Sequence, load_range }

pub fn check(is_right: Bool, what: Str) {
  if not is_right { panic("wrong: {what}") }
}

// Loads a range, and panics at a fetch beyond the end of the bytes.
pub fn strict_range(bytes: [u8], start: Int, end: Int) -> Sequence {
  load_range(start, end, (offset, count) => bytes[offset..offset + count])
}
