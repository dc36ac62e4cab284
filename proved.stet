// Rules about several calls. Each function makes them, and is proved to return true.
import ./smallseq { Sequence, load }
import ./src/saved

// What's saved loads, as an equal sequence with the same alphabet.
pub fn loads_back(original: Sequence) -> Bool {
  claim succeeds and result

  loaded = load(original.save())
  loaded == original and loaded.alphabet == original.alphabet
}

// The same alphabet, symbols and marks always save as the same bytes.
pub fn saves_alike(a: Sequence, b: Sequence) -> Bool {
  claim result

  if a != b or a.alphabet != b.alphabet { return true }
  (ours, theirs) = (a.save(), b.save())
  proof saved.one_form(ours, theirs, a.alphabet, a.symbols, a.flags())
  ours == theirs
}

// No other bytes load.
pub fn loads_only_what_saves(bytes: [u8]) -> Bool {
  claim result

  loaded = load(bytes) catch _ { return true }
  again = loaded.save()
  proof saved.one_form(again, bytes, loaded.alphabet, loaded.symbols, loaded.flags())
  again == bytes
}
