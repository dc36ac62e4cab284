// Turns codes back into symbols.
part of codes

// Fills `out` with the symbols for the codes from `start` on.
pub fn Codes.decode(self, start: Size, symbol_of: [u8; 256], edit out: [u8]) {
  require start + out.size <= @size

  claim is_decoded(out, out.size, @list()[start..], symbol_of)

  var at: Size = 0
  if out.size >= 2 * row_size {
    at = if @width <= max_row_width {
      @decode_rows(start, symbol_of, edit out)
    } else {
      @decode_words(start, symbol_of, edit out)
    }
  }

  with_constant(@width, width => @decode_rest(start, at, symbol_of, edit out, width))
}

// Does `out` start with the symbols for the first `count` codes?
pub spec fn is_decoded(out: [u8], count: Int, codes: [u8], symbol_of: [u8; 256]) -> Bool {
  count <= min(out.size, codes.size) and every at in 0..count { out[at] == symbol_of[codes[at]] }
}

inline fn Codes.decode_rest(
  self,
  start: Size,
  done: Size,
  symbol_of: [u8; 256],
  edit out: [u8],
  width: Width,
) {
  proved require width == @width and start + out.size <= @size
  proved require is_decoded(out, done, @list()[start..], symbol_of)
  claim is_decoded(out, out.size, @list()[start..], symbol_of)

  var at = done
  while at < out.size {
    end = min(at + lanes_in(width), out.size)
    proof word_spec.lanes_of_word(@list(), start + at, width)
    decode_word(@word_at(start + at, width), symbol_of, edit out[at..end], width)
    at = end
  }
}

inline fn decode_word(word: u64, symbol_of: [u8; 256], edit out: [u8], width: Width) {
  claim every lane, symbol in out { symbol == symbol_of[Int(lane_of(word, lane, width))] }

  for lane, edit symbol in out { symbol = symbol_of[code_in(word, lane, width)] }
}

// Decodes nearly all of `out` with vectors, and returns how much it did.
simd fn Codes.decode_rows(self, start: Size, symbol_of: [u8; 256], edit out: [u8]) -> Size {
  proved require start + out.size <= @size
  claim is_decoded(out, result, @list()[start..], symbol_of)

  var done: Size = 0
  with_constant(@width, width => {
    if width > max_row_width { return }

    // A row may be longer than a word, and then the next word is written over its end.
    span = @span(start, start + out.size - max(row_size - lanes_in(width), 0), width)
    done = span.decode_rows(symbol_of, edit out, width)
  })

  done
}

inline fn Span.decode_rows(self, symbol_of: [u8; 256], edit out: [u8], width: Width) -> Size {
  proved require width == @width and width <= max_row_width
  claim is_decoded(out, result, @codes, symbol_of)

  lanes = lanes_in(width)
  table = row_at(symbol_of, 0)
  for i in 0..@count {
    proof @has_word(i)
    proof word_spec.lanes_of_word(@codes, i * lanes, width)
    for half in 0..lanes.ceil_div(row_size) {
      invariant is_decoded(out, i * lanes + min(half * row_size, lanes), @codes, symbol_of)

      codes = unpacked_word(@word(i), half, width)
      first = i * lanes + half * row_size
      out[first..first + row_size].copy_from(symbols_of(codes, table, width))
    }
  }

  @count * lanes
}

// The same for a wide alphabet, a code at a time.
fn Codes.decode_words(self, start: Size, symbol_of: [u8; 256], edit out: [u8]) -> Size {
  proved require @width > max_row_width and start + out.size <= @size
  claim is_decoded(out, result, @list()[start..], symbol_of)

  span = @span(start, start + out.size, @width)
  with_constant(@width, width => {
    if width > max_row_width { span.decode_words(symbol_of, edit out, width) }
  })

  out.size - span.tail_lanes
}

inline fn Span.decode_words(self, symbol_of: [u8; 256], edit out: [u8], width: Width) {
  proved require width == @width
  claim is_decoded(out, @count * lanes_in(width), @codes, symbol_of)

  lanes = lanes_in(width)
  for i in 0..@count {
    proof @has_word(i)
    proof word_spec.lanes_of_word(@codes, i * lanes, width)
    word = @word(i)
    edit part = out[i * lanes..(i + 1) * lanes]
    for lane in 0..lanes { part[lane] = symbol_of[code_in(word, lane, width)] }
  }
}
