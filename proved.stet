// Rules about several calls. Each function makes them, and is proved to return true.
import ./smallseq { CanonicalWindows, Opposites, Sequence, load }
import ./src/form_spec
import ./src/strand_spec { BothStrands, Strand }

// What's saved loads, as an equal sequence with the same alphabet.
pub fn loads_back(original: Sequence) -> Bool {
  claim succeeds and result

  loaded = load(original.save())
  loaded == original and loaded.alphabet == original.alphabet
}

// The same alphabet, symbols and marks always save as the same bytes.
pub fn saves_alike(a: Sequence, b: Sequence) -> Bool {
  claim result

  if a != b or a.alphabet != b.alphabet { return true }
  (ours, theirs) = (a.save(), b.save())
  proof form_spec.one_form(ours, theirs, a.alphabet, a.symbols, a.flags())
  ours == theirs
}

// No other bytes load.
pub fn loads_only_what_saves(bytes: [u8]) -> Bool {
  claim result

  loaded = load(bytes) catch _ { return true }
  again = loaded.save()
  proof form_spec.one_form(again, bytes, loaded.alphabet, loaded.symbols, loaded.flags())
  again == bytes
}

// Wherever a window's other reading turns up, it gets the same number, and it isn't skipped.
pub fn readings_share_a_number(
  edit ours: CanonicalWindows,
  edit theirs: CanonicalWindows,
) -> ProofOnly<Bool> {
  claim result

  spec (a, b) = (ours.strands(), theirs.strands())
  some(:number(at, number, _)) = ours.next() else return proof_only(true)
  proof a.readings_swap(at, b)
  match theirs.next() {
    some(:number(there, their_number, _)) =>
      proof_only(not a.is_other_reading(at, b, there) or their_number == number)
    some(:skipped(start, end)) =>
      proof_only(every there in start..end { not a.is_other_reading(at, b, there) })
    none => proof_only(true)
  }
}

// A window gets what making its other strand and numbering both would give. It's skipped only if it
// has no number of its own.
pub fn agrees_with_the_other_strand(
  sequence: Sequence,
  opposites: Opposites,
  start: Int,
  end: Int,
) -> Bool {
  claim succeeds
    == (0 <= start < end <= sequence.size()
      and end - start <= 64 / sequence.alphabet.width
      and opposites.stay_within(sequence.alphabet.symbols))
  claim if succeeds { result }

  given = sequence.canonical_windows_in(end - start, opposites, start, end).first()
  window = sequence.slice(start, end)
  spec strand = Strand { symbols: sequence.symbols, alphabet: sequence.alphabet, size: end - start }
  spec strands = BothStrands { own: strand, opposites }

  // The iterator's two readings are the slice and its other strand.
  prove strand.window(start) == window.symbols
  prove strands.other_window(start) == opposites.of_each(window.symbols.reversed())
  prove strand.has_exception(start) == (strand.number(start) is none)
  prove (given is some(:number(_, _, _))) == not strand.has_exception(start)
  own = sequence.alphabet.window_number(window.unpack())
    else return given == :skipped(start, start + 1)
  other =
    sequence.alphabet.window_number(window.reversed().mapped(opposites).unpack()) else return false
  given == if other < own { :number(start, other, :other) } else { :number(start, own, :own) }
}
