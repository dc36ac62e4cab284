// Makes sequences out of others, by moving whole words and runs. Each mark stays with its symbol.
part of smallseq

// Returns a copy of a range, with the same alphabet.
pub fn Sequence.slice(self, start: Int, end: Int) -> Sequence fails OutOfRange {
  claim succeeds == (0 <= start <= end <= @size())

  @check_range(start, end)
  @codes.prefetch(start, end)
  var exceptions = Runs.new(), marks = Edges.new()
  marks.append(@marks, start, end, 0)
  if not @exceptions.is_clear(start, end) { exceptions.append(@exceptions, start, end, 0) }
  Sequence {
    alphabet: @alphabet,
    symbols: proof_only(@symbols[start..end]),
    codes: @codes.slice(start, end),
    exceptions,
    marks,
  }
}

// Joins sequences end to end. If they share an alphabet, the result has it too. Otherwise it has
// the one that suits the whole, since one part's alphabet could make exceptions of all of another.
pub fn join(parts: [Sequence]) -> Sequence {
  alphabet = alphabet_to_join(parts)
  if parts.any(part => part.size() > 0 and not is_same(part.alphabet, alphabet)) {
    var joined = Sequence.new(alphabet)
    for part in parts { joined.append(part) }
    return joined
  }

  var exceptions = Runs.new(), marks = Edges.new(), codes = List<read Codes>(), size: Size = 0
  for part in parts {
    exceptions.append(part.exceptions, 0, part.size(), size)
    marks.append(part.marks, 0, part.size(), size)
    codes.push(part.codes)
    size += part.size()
  }

  Sequence {
    symbols: proof_only(parts.flat_map(part => part.symbols)),
    codes: Codes.joined(codes, alphabet.width),
    alphabet,
    exceptions,
    marks,
  }
}

// Adds another sequence to the end. The alphabet stays as it is, so if the other's differs, its
// symbols are packed again.
pub fn Sequence.append(edit self, other: Sequence) {
  if is_same(other.alphabet, @alphabet) {
    @exceptions.append(other.exceptions, 0, other.size(), @size())
    @marks.append(other.marks, 0, other.size(), @size())
    @codes.append(other.codes)
  } else {
    // The marks are put aside, since extend would end one that's open.
    var marks = replace(edit @marks, Edges.new())
    marks.append(other.marks, 0, other.size(), @size())
    other.each_block(block => @extend(block))
    @marks = marks
  }
}

// Returns the same symbols and marks, packed with another alphabet.
pub fn Sequence.repacked(self, alphabet: Alphabet) -> Sequence {
  var repacked = Sequence.new(alphabet)
  repacked.append(self)
  repacked
}

pub fn Sequence.reversed(self) -> Sequence {
  Sequence {
    alphabet: @alphabet,
    symbols: proof_only(@symbols.reversed()),
    codes: @codes.reversed(),
    exceptions: @exceptions.reversed(@size()),
    marks: @marks.reversed(@size()),
  }
}

// Replaces each symbol with its opposite. The result's alphabet is the opposites of this one's, so
// it's the same alphabet if that has both halves of each pair.
pub inline fn Sequence.mapped(take self, opposites: Opposites) -> Sequence {
  if flipped_bits(@alphabet, opposites) is some(bits) {
    @codes.flip(bits)
  } else {
    @translate(opposites)
  }

  if not @exceptions.list.is_empty() { @map_exceptions(opposites) }
  self
}

fn Sequence.map_exceptions(edit self, opposites: Opposites) {
  // The filler was translated with the rest.
  for run in @exceptions.list { @codes.clear(run.start, run.end) }
  @exceptions = @exceptions.mapped(opposites)
}

// Returns the bits in which every code differs from its opposite's, if there are such bits. That's
// the usual case. It covers DNA's complement, and negating a signal of 4, 8 or 16 levels.
inline fn flipped_bits(alphabet: Alphabet, opposites: Opposites) -> u8? {
  first_opposite = opposites.get(try alphabet.symbols.first())
  bits = try alphabet.symbols.find_last_where(symbol => symbol == first_opposite)
  for code, symbol in alphabet.symbols {
    if alphabet.symbols.get(code ^ bits) != opposites.get(symbol) { return none }
  }

  u8(bits)
}

// Changes the alphabet and the codes to those of the opposites.
fn Sequence.translate(edit self, opposites: Opposites) {
  symbols = @alphabet.symbols.map(symbol => opposites.get(symbol))
  alphabet = Alphabet.of(symbols)
  var code_of = [u8(0); 256]
  for code, symbol in alphabet.symbols { code_of[symbol] = u8(code) }

  // allow(slow-guard): The check reads only the table, which is as long as the alphabet.
  @codes.translate(symbols.map(symbol => code_of[symbol]))
  @alphabet = alphabet
}

// An empty part has no say, unless they're all empty.
fn alphabet_to_join(parts: [Sequence]) -> Alphabet {
  first = parts.first_where(part => part.size() > 0) else parts.first() else return Alphabet.of([])
  if parts.all(part => part.size() == 0 or is_same(part.alphabet, first.alphabet)) {
    return first.alphabet
  }

  var survey = Survey.new()
  for part in parts { part.each_block(block => survey.add(block)) }
  survey.best_alphabet()
}
