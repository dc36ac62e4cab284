// What the scripts in test/ share. tests/fetching.tests uses strict_range too.
import smallseq { Sequence, load_range }

pub fn check(is_right: Bool, what: Str) {
  if not is_right { panic("wrong: {what}") }
}

pub data BeyondEnd { offset: Size, count: Size }

// Loads a range, and fails at a fetch beyond the end of the bytes.
pub fn strict_range(bytes: [u8], start: Int, end: Int) -> Sequence {
  load_range(start, end, (offset, count) => {
    bytes.slice(offset, offset + count) else fail BeyondEnd { offset, count }
  })
}
