// Makes sequences out of others, by moving whole words and runs. Each mark stays with its symbol.
part of smallseq

// Returns a copy of a range, with the same alphabet.
pub fn Sequence.slice(self, start: Int, end: Int) -> Sequence fails OutOfRange {
  claim succeeds == (0 <= start <= end <= @size())

  @check_range(start, end)
  var slice = Sequence.new(@alphabet)
  slice.append_packed(self, start, end)
  slice
}

// Joins sequences end to end. If they share an alphabet, the result has it too. Otherwise it has
// the one that suits the whole, since one part's alphabet could make exceptions of all of another.
pub fn join(parts: [Sequence]) -> Sequence {
  var joined = Sequence.new(alphabet_to_join(parts))
  joined.codes.reserve(parts.sum(part => part.size()))
  for part in parts { joined.append(part) }
  joined
}

// Adds another sequence to the end. The alphabet stays as it is, so if the other's differs, its
// symbols are packed again.
pub fn Sequence.append(edit self, other: Sequence) {
  if other.alphabet == @alphabet {
    @append_packed(other, 0, other.size())
  } else {
    // The marks are put aside, since extend would end one that's open.
    var marks = replace(edit @marks, Edges.new())
    marks.append(other.marks, 0, other.size(), @size())
    other.each_block(block => @extend(block))
    @marks = marks
  }
}

// Returns the same symbols and marks, packed with another alphabet.
pub fn Sequence.repacked(self, alphabet: Alphabet) -> Sequence {
  var repacked = Sequence.new(alphabet)
  repacked.append(self)
  repacked
}

pub fn Sequence.reversed(self) -> Sequence {
  Sequence {
    alphabet: @alphabet,
    codes: @codes.reversed(),
    exceptions: @exceptions.reversed(@size()),
    marks: @marks.reversed(@size()),
  }
}

// Replaces each symbol with its opposite. The result's alphabet is the opposites of this one's, so
// it's the same alphabet if that has both halves of each pair.
pub fn Sequence.mapped(take self, opposites: Opposites) -> Sequence {
  Sequence { alphabet, codes, exceptions, marks } = take self
  symbols = alphabet.symbols.map(symbol => opposites.get(symbol))
  new_alphabet = Alphabet.of(symbols)
  var new_codes = codes

  // allow(slow-guard): The check reads only the table, which is as long as the alphabet.
  new_codes.translate(
    symbols.map(symbol => new_alphabet.code(symbol) else panic("it has each opposite"))
  )

  // The filler was translated with the rest.
  for run in exceptions.list { new_codes.clear(run.start, run.end) }
  Sequence {
    alphabet: new_alphabet,
    codes: new_codes,
    exceptions: exceptions.mapped(symbol => opposites.get(symbol)),
    marks,
  }
}

fn Sequence.append_packed(edit self, source: Sequence, start: Size, end: Size) {
  require source.alphabet == @alphabet

  offset = @size()
  @codes.append(source.codes, start, end)
  @exceptions.append(source.exceptions, start, end, offset)
  @marks.append(source.marks, start, end, offset)
}

// An empty part has no say, unless they're all empty.
fn alphabet_to_join(parts: [Sequence]) -> Alphabet {
  first = parts.first_where(part => part.size() > 0) else parts.first() else return Alphabet.of([])
  if parts.all(part => part.size() == 0 or part.alphabet == first.alphabet) {
    return first.alphabet
  }

  var survey = Survey.new()
  for part in parts { part.each_block(block => survey.add(block)) }
  survey.best_alphabet()
}
