// Makes sequences out of others, by moving whole words and runs. Each mark stays with its symbol.
part of smallseq

// Returns a copy of a range, with the same alphabet.
pub fn Sequence.slice(self, start: Int, end: Int) -> Sequence fails OutOfRange {
  claim succeeds == (0 <= start <= end <= @size())
  claim if succeeds {
    result.symbols == @symbols[start..end] and result.alphabet == @alphabet
  }

  claim if succeeds { result.flags() == @flags()[start..end] }

  @check_range(start, end)
  @codes.prefetch(start, end)
  var exceptions = Runs.new(), marks = Edges.new()
  marks.append(@marks, start, end, 0)
  if not @exceptions.is_clear(start, end) { exceptions.append(@exceptions, start, end, 0) }
  Sequence {
    alphabet: @alphabet,
    symbols: proof_only(@symbols[start..end]),
    codes: @codes.slice(start, end),
    exceptions,
    marks,
  }
}

// Joins sequences end to end. If they share an alphabet, the result has it too. Otherwise it has
// the one that suits the whole, since one part's alphabet could make exceptions of all of another.
pub fn join(parts: [Sequence]) -> Sequence {
  claim result.symbols == joined_symbols(parts) and result.flags() == joined_flags(parts)
  claim every part in parts {
    if part.size() > 0
        and every other in parts { other.size() == 0 or other.alphabet == part.alphabet } {
      result.alphabet == part.alphabet
    }
  }

  alphabet = alphabet_to_join(parts)
  if parts.all(part => part.size() == 0 or is_same(part.alphabet, alphabet)) {
    return join_packed(parts, alphabet)
  }

  var joined = Sequence.new(alphabet)
  for done, part in parts {
    invariant joined.symbols == joined_symbols(parts[..done])
      and joined.flags() == joined_flags(parts[..done])

    joined.append(part)
  }

  joined
}

pub spec fn joined_symbols(parts: [Sequence]) -> [u8] { parts.flat_map(part => part.symbols) }
pub spec fn joined_flags(parts: [Sequence]) -> [Bool] { parts.flat_map(part => part.flags()) }

fn join_packed(parts: [Sequence], alphabet: Alphabet) -> Sequence {
  proved require every part in parts {
    part.size() == 0
      or (part.alphabet.symbols == alphabet.symbols and part.alphabet.width == alphabet.width)
  }

  claim result.symbols == joined_symbols(parts) and result.flags() == joined_flags(parts)
  claim result.alphabet == alphabet

  var exceptions = Runs.new(), marks = Edges.new(), codes = List<read Codes>(), size: Size = 0
  for done, part in parts {
    spec symbols = joined_symbols(parts[..done])
    spec flags = joined_flags(parts[..done])

    invariant size == symbols.size and size == flags.size
    invariant every at: Int {
      exceptions.at(at) == exception_at(alphabet.symbols, symbols, at)
    }

    invariant marks.is_within(size) and every at, flag in flags { marks.has(at) == flag }
    invariant joined_lists(codes) == codes_for(alphabet.symbols, symbols)

    exceptions.append(part.exceptions, 0, part.size(), size)
    marks.append(part.marks, 0, part.size(), size)
    codes.push(part.codes)
    size += part.size()
  }

  Sequence {
    symbols: proof_only(joined_symbols(parts)),
    codes: Codes.joined(codes, alphabet.width),
    alphabet,
    exceptions,
    marks,
  }
}

// Adds another sequence to the end. The alphabet stays as it is, so if the other's differs, its
// symbols are packed again.
pub fn Sequence.append(edit self, other: Sequence) {
  claim @symbols == old @symbols + other.symbols and @alphabet == old @alphabet
  claim @flags() == (old self).flags() + other.flags()

  to = @size()

  // The marks are put aside, since extend would end one that's open.
  var marks = replace(edit @marks, Edges.new())
  marks.append(other.marks, 0, other.size(), to)
  if is_same(other.alphabet, @alphabet) {
    @exceptions.append(other.exceptions, 0, other.size(), to)
    @codes.append(other.codes)
    @symbols = proof_only(@symbols + other.symbols)
  } else {
    @extend_from(other)
  }

  @marks = marks
}

// Packs another sequence's symbols again, a buffer at a time.
fn Sequence.extend_from(edit self, other: Sequence) {
  claim @symbols == old @symbols + other.symbols and @alphabet == old @alphabet

  other.each_buffer(symbols => @extend(symbols))
}

// Returns the same symbols and marks, packed with another alphabet.
pub fn Sequence.repacked(self, alphabet: Alphabet) -> Sequence {
  claim result.symbols == @symbols and result.flags() == @flags() and result.alphabet == alphabet

  var repacked = Sequence.new(alphabet)
  repacked.append(self)
  repacked
}

pub fn Sequence.reversed(self) -> Sequence {
  claim result.symbols == @symbols.reversed() and result.flags() == @flags().reversed()
  claim result.alphabet == @alphabet

  Sequence {
    alphabet: @alphabet,
    symbols: proof_only(@symbols.reversed()),
    codes: @codes.reversed(),
    exceptions: @exceptions.reversed(@size()),
    marks: @marks.reversed(@size()),
  }
}

// Replaces each symbol with its opposite. The result's alphabet is the opposites of this one's, so
// it's the same alphabet if that has both halves of each pair.
pub inline fn Sequence.mapped(take self, opposites: Opposites) -> Sequence {
  claim result.symbols == opposites.of_each(@symbols) and result.flags() == @flags()
  claim every symbol: u8 {
    result.alphabet.symbols.has(opposites.get(symbol)) == @alphabet.symbols.has(symbol)
  }

  spec before = self
  if flipped_bits(@alphabet, opposites) is some(bits) {
    @codes.flip(bits)
  } else {
    translate(edit @alphabet, edit @codes, opposites)
  }

  spec symbols = opposites.of_each(@symbols)
  prove maps_onto(before.alphabet.symbols, @alphabet.symbols, opposites)

  if not @exceptions.list.is_empty() {
    // The filler was translated with the rest.
    restore_fillers(edit @codes, @exceptions)
    @exceptions = @exceptions.mapped(opposites)
  }

  @symbols = proof_only(symbols)
  prove every at, symbol in symbols { @codes.list()[at] == code_for(@alphabet.symbols, symbol) }
  self
}

// Is one alphabet the opposites of another?
spec fn maps_onto(before: [u8], after: [u8], opposites: Opposites) -> Bool {
  every symbol: u8 { after.has(opposites.get(symbol)) == before.has(symbol) }
}

fn restore_fillers(edit codes: Codes, exceptions: Runs) {
  claim codes.width == old codes.width and codes.size == old codes.size
  claim every at, code in (old codes).list() {
    codes.list()[at] == if exceptions.at(at) is none { code } else { filler }
  }

  for done, run in exceptions.list {
    invariant every at, code in (old codes).list() {
      codes.list()[at]
        == if done > 0 and at < exceptions.list[done - 1].end and exceptions.at(at) is not none {
          filler
        } else {
          code
        }
    }

    codes.clear(run.start, run.end)
  }
}

// Returns the bits in which every code differs from its opposite's, if there are such bits. That's
// the usual case. It covers DNA's complement, and negating a signal of 4, 8 or 16 levels.
inline fn flipped_bits(alphabet: Alphabet, opposites: Opposites) -> u8? {
  claim if result is some(bits) {
    every code, symbol in alphabet.symbols {
      alphabet.symbols.get(u8(code) ^ bits) == opposites.get(symbol)
    }
  }

  first_opposite = opposites.get(try alphabet.symbols.first())
  bits = try alphabet.symbols.find_last_where(symbol => symbol == first_opposite)
  for code, symbol in alphabet.symbols {
    if alphabet.symbols.get(code ^ bits) != opposites.get(symbol) { return none }
  }

  u8(bits)
}

// Changes the alphabet and the codes to those of the opposites.
fn translate(edit alphabet: Alphabet, edit codes: Codes, opposites: Opposites) {
  claim alphabet.width == old alphabet.width
    and maps_onto(old alphabet.symbols, alphabet.symbols, opposites)
  claim codes.width == old codes.width and codes.size == old codes.size
  claim every at, code in (old codes).list() {
    if (old alphabet.symbols).get(code) is some(symbol) {
      codes.list()[at] == code_for(alphabet.symbols, opposites.get(symbol))
    }
  }

  mapped = alphabets.of_opposites(alphabet, opposites)
  var code_of = [u8(0); 256]
  for code, symbol in mapped.symbols {
    invariant every done in 0..code { code_of[mapped.symbols[done]] == done }

    code_of[symbol] = u8(code)
  }

  // allow(slow-guard): The check reads only the table, which is as long as the alphabet.
  codes.translate(alphabet.symbols.map(symbol => code_of[opposites.get(symbol)]))
  alphabet = mapped
}

// An empty part has no say, unless they're all empty.
fn alphabet_to_join(parts: [Sequence]) -> Alphabet {
  claim every part in parts {
    if part.size() > 0
        and every other in parts { other.size() == 0 or other.alphabet == part.alphabet } {
      result == part.alphabet
    }
  }

  first = parts.first_where(part => part.size() > 0) else parts.first() else return Alphabet.of([])
  if parts.all(part => part.size() == 0 or is_same(part.alphabet, first.alphabet)) {
    return first.alphabet
  }

  var survey = Survey.new()
  for part in parts { part.each_buffer(symbols => survey.add(symbols)) }
  survey.best_alphabet()
}
