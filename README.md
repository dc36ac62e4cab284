# smallseq
smallseq is a Stet package for long sequences that draw almost everything from a few symbols, such as DNA, move lists and quantized signals. It stores DNA in about a quarter of the space of its text, and lets you slice, count and compare it without unpacking.

A symbol is a byte. The common ones are a sequence's *alphabet*, and are packed at 1 to 8 bits each. The rest are its *exceptions*, and are kept aside as runs. You can also *mark* stretches, as a genome's lowercase marks its repeats. Every symbol and mark reads back exactly.

## Getting started
Add the package to a project with `stet add PATH/TO/smallseq bio/smallseq`. This program packs some DNA, compares a probe with it, and reads its short *windows* as numbers. The comments show what it prints.

```stet
import bio/smallseq { Alphabet, Opposites }

fn main() {
  // The package picks what to pack: here A, C, G and T, at two bits each.
  var genome = smallseq.pack("GATTACA".repeat(100) + "NNNNGATTNCA")
  genome.mark(7, 14)
  Console.print("{genome.size()} symbols in {genome.memory_size()} bytes")  // 711 symbols in 236 bytes

  // Pack what you'll compare with the same alphabet.
  probe = smallseq.pack_with("GATTACA", genome.alphabet)
  Console.print("{probe.mismatches(0, 7, genome, 704)}")  // 1, since N isn't A

  other_strand = genome.slice(697, 711).reversed().mapped(Opposites.dna())
  Console.print(other_strand.unpack().utf8_lossy())  // TGNAATCNNNNTGT

  for window in genome.windows_in(3, 696, 707) {
    match window {
      :number(at, number) => Console.print("{at}: {number}")  // 696: 49, 697: 4 and 704: 35
      :skipped(start, end) => Console.print("skipped {start}..{end}")  // skipped 698..704
    }
  }

  // GAT and ATC are one window, read from opposite strands, so here they get one number.
  for window in smallseq.pack_with("GATC", genome.alphabet).canonical_windows(3, Opposites.dna()) {
    if window is :number(at, number, reading) {
      Console.print("{at}: {number}, {reading.name}")  // 0: 13, other and 1: 13, own
    }
  }
}
```

demo/main.stet is a longer example, which searches both strands for a probe.

## Calls
Positions count from 0, and a range goes from `start` up to but not including `end`. A range that's backward or outside the sequence fails with `OutOfRange`.

| To | Call |
|-|-|
| Pack | `pack(data)`, or `pack_with(data, alphabet)` |
| Pack in pieces | `Sequence.new(alphabet)`, and then `extend(data)` |
| Get an alphabet | `choose_alphabet(data)`, `Alphabet.of("UDLR")`, `Alphabet.dna()` or `sequence.alphabet` |
| Look at an alphabet | `alphabet.symbols`, `alphabet.width`, `alphabet.code(symbol)`, `alphabet.max_window_size()` |
| Read | `size()`, `get(at)`, `unpack()`, `unpack_range(start, end)`, `exception_runs()`, `memory_size()` |
| Look at a run | `run.start`, `run.end`, `run.symbol`, `run.size()` |
| Mark | `mark(start, end)`, `unmark(start, end)`, `mark_all(stretches)`, `unmark_all(stretches)`, `is_marked(at)`, `marked_stretches()` |
| Treat lowercase as marks | `choose_alphabet_marking_lowercase(text)`, `extend_marking_lowercase(text)`, `unpack_lowercasing_marks()` |
| Rearrange | `slice(start, end)`, `join(parts)`, `append(other)`, `reversed()`, `repacked(alphabet)` |
| Map to opposites | `mapped(Opposites.of([('U', 'D'), ('L', 'R')]))`, or `Opposites.dna()`, and `opposites.get(symbol)` for one symbol |
| Count | `count(symbol)`, `count_in(symbol, start, end)`, `counts_in(start, end)` |
| Compare | `mismatches(start, end, other, other_start)`, which ignores marks, or `==`, which doesn't |
| Get windows | `windows(size)`, `windows_in(size, start, end)` |
| Get windows on both strands | `canonical_windows(size, opposites)`, `canonical_windows_in(size, opposites, start, end)` |
| Convert a window | `alphabet.window_number(symbols)`, `alphabet.window_symbols(number, size)` |
| Save | `save()`, or `save_in_pieces(put)` |
| Load | `load(bytes)`, `load_range(start, end, fetch)` or `load_summary(fetch)` |

## Alphabets
`pack` picks an alphabet that takes little memory and leaves out only what's rare. That's at most one symbol in 16, apart from one symbol's long gaps, and always less than half of the data. So a long gap of N is kept aside, while in short data even a single N may be packed. A signal's level can be taken for a gap too, if its runs are long.

**If it matters which symbols are exceptions, or you'll compare windows from two sequences, give the alphabet yourself.** One that doesn't suit the data still works, but can take a run for each symbol. Sequences with different alphabets are also slower to join and compare.

**`extend` and `append` never change the alphabet.** So a sequence that starts as `join([])`, or as a packed gap of N, packs none of the bases that you add. Start with `Sequence.new(Alphabet.dna())` instead, or with an alphabet that's chosen from typical data. You can also `join` all the parts at once, which chooses an alphabet for the whole unless its nonempty parts share one. `repacked` mends a sequence that has the wrong one.

`pack` and `choose_alphabet` tell the cases apart. **For text whose lowercase will be marks, use `choose_alphabet_marking_lowercase`,** which chooses as if a to z were capitals. Pass that alphabet to `Sequence.new`, and then call `extend_marking_lowercase(text)`.

## Windows
A symbol's code is its rank in the alphabet, by byte value. A window's number has those codes as its digits, with the first highest. It has to fit in 64 bits, which is 32 symbols of DNA. Windows that contain an exception are skipped, and reported as a range of starting positions.

A window's *other reading* is its symbols in reverse order, each replaced by its opposite. `canonical_windows` numbers both readings, and gives you the window's position, the smaller number, and whether that's from its `:own` reading or the `:other`. A tie counts as its own.

**That needs an alphabet with the opposite of each of its symbols,** or the call fails with `MissingOpposite`. `pack` knows nothing of opposites, so it gives `TTAGGG` the alphabet `AGT`. If a sequence is refused, repack it:

- `sequence.repacked(Alphabet.dna())` suits any DNA, and makes exceptions of uncertain bases such as R.
- To have their windows numbered too, add both halves of each pair, as in `Alphabet.of("ACGNRTY")`. The longest window is then shorter.
- **RNA needs its own table,** since `Opposites.dna()` pairs A with T. Use `Opposites.of([('A', 'U'), ('C', 'G')])`, with `Alphabet.of("ACGU")`.

## Saving and loading
A saved form has the alphabet, the symbols and the marks. LAYOUT.md describes its bytes, and every later release will load them. The package opens no files, so you store the bytes and fetch them back:

```stet saving
import io
import bio/smallseq { Alphabet, Sequence }

fn main() {
  var genome = Sequence.new(Alphabet.dna())
  genome.extend_marking_lowercase("acgNNnnTTaRC")
  io.save_with("genome.seq", add => genome.save_in_pieces(piece => add(piece)))

  Console.print("{smallseq.load(io.read("genome.seq")) == genome}")  // true

  file = io.open("genome.seq")
  summary = smallseq.load_summary((offset, count) => fetch(file, offset, count))
  Console.print("{summary.size} symbols in {summary.length} bytes")  // 12 symbols in 76 bytes

  gene = smallseq.load_range(4, 10, (offset, count) => fetch(file, offset, count))
  Console.print(gene.unpack_lowercasing_marks().utf8_lossy())  // NnnTTa
}

// A damaged form may claim bytes that the file doesn't have, so this returns as many as there are.
fn fetch(file: io.File, offset: Size, count: Size) -> List<u8> {
  var bytes = List.filled(count, u8(0))
  bytes.truncate(file.read_at(offset, edit bytes))
  bytes
}
```

`load` takes one whole form. It refuses anything else with a `BadForm`, which is `:not_a_sequence`, `:unknown_version(number)` or `:damaged`. `load_summary` fetches under 300 bytes, and `load_range` then fetches only what it needs for the range, which is a few KB for a gene. Both refuse damage in what they fetch, and pass on your fetch's failure. No piece or fetch is over 1 MiB. If forms are stored end to end, add each one's own start to the offsets, and step by its `length`.

- **Don't overwrite a form in place, or let it change between a call's fetches.** Parts of two forms of the same shape can load as one sequence, with no refusal. The example is safe, since it replaces the file whole and keeps it open as it fetches.
- **Compare copies by SHA-256,** which `sha256sum` prints, **and never by CRC-32,** which zip and gzip list. A form's CRC-32 depends only on the lengths of its parts, so `GATTACA` and `CCCCCCC` get the same one.
- **The checksums only catch accidents.** A stranger can always send another valid sequence, so compare hashes if that matters.
- **A program with `must not panic` can't call `load`,** though `load` is proved never to panic. Put `claim never panics` on your own function that calls it instead.

## Memory and speed
A billion bases with 1.7 million marked stretches take 257 MB. But **short reads can take more memory packed than as text.** A list of a million reads of 150 bases took about 230 MB, against about 185 MB as lists of bytes, though their `memory_size` adds up to 40 MB. That call leaves out each sequence's fixed cost, so join short reads into one sequence if memory matters. It also overstates a sequence that has many runs, since it counts 24 bytes for each where a native build takes 17.

Packing, unpacking, rearranging, counting and comparing use all cores once they cover a few million symbols. `STET_CORES` limits the number, and the answers are the same on any. Windows are worked out up to 256 at a time, so if you want only a few, give their range. bench/README.md has measured times.

**To mark or unmark many ranges, give them all to one call of `mark_all` or `unmark_all`.** They may overlap and be in any order. A loop of `mark` or `unmark` can take minutes, because each call that changes anything has two costs:

- It moves all the marks that come after its range.
- It takes a step for every 65,536 symbols of its range, and between the range and the last mark outside it, or the sequence's start if there's none.

So a loop is quick only if each range is near the last mark and has few marks after it, as when you mark an unmarked sequence in order. If you need a mark only for a moment, `slice` that place out and mark the slice.

## What's proved
These hold for any data and alphabet, on one core or many, **unless the call panics**. Only `load` is proved never to panic. An index or a sum that the compiler can't prove safe is checked as it runs, so a slip there would panic, and not give a wrong answer.

- **Everything reads back.** Packing stores exactly the symbols that it's given, and reading returns them. `exception_runs` has just the symbols that are outside the alphabet.
- **Marks are exact.** Marking and unmarking change just the marks in their ranges, whether one at a time or as a list. Lowercase is stored as marked capitals, and only marked symbols are lowercased again.
- **Rearranging and mapping give what they would on the plain symbols,** and each mark stays with its symbol. A slice or a reversal keeps the alphabet, and `mapped` gives that of the opposites. `Opposites.of` makes each pair work both ways, leaves other symbols as their own opposites, and refuses exactly the pairs that conflict.
- **Counts and mismatches are what going symbol by symbol would give,** so N matches N and never passes for a base. `==` is true exactly when the symbols and marks are the same.
- **Each window is given or skipped, once and in order,** and it's skipped exactly if it contains an exception. Its number is the one that `window_number` gives, and `window_symbols` turns that back. On both strands it's the smaller of its readings' numbers, so a window and its other reading get the same one, given the same alphabet and opposites.
- **A range is refused exactly if it's backward or outside the sequence,** and then nothing changes. Windows are also refused for a size that's below 1 or doesn't fit in 64 bits, on both strands for an alphabet that lacks an opposite, and for nothing else.
- **`save` returns the bytes that LAYOUT.md describes,** as src/form_spec.stet restates it. The same alphabet, symbols and marks have just one saved form. `load` gives them back, and accepts no other bytes.
- **A summary or a range is the saved sequence's own,** if all of the call's fetches read the same undamaged form. Whatever the bytes are, a sequence that loads keeps the rules above.
- **No call loops forever,** unless your own `fetch` or `put` does, and a loop over windows comes to an end.

Each rule is a `claim` at the top of its function or below its type, or in proved.stet if it's about several calls. Your project's first `stet prove` may take a few minutes, since it proves again the claims that it relies on.

## What's only tested
- **The choice of an alphabet is only tested,** including that most of the data is packed. A poor choice would cost memory and skip more windows, but all that's proved would still hold.
- **Calls other than `load` are only tested not to panic.** They're compared with plain versions on generated data at every width, and run on a sequence of more than 2^32 symbols. `load_range` and `load_summary` are also given bad bytes.
- **Noticing damage is only tested.** With one byte changed, `load` refuses a form, and `load_range` refuses it or gives the right answer.
- **So is the rest of saving and loading.** Tests check that `save_in_pieces` gives the same bytes as `save`, that forms from earlier releases load, how large a form is, what's fetched, and that a fetch's failure is passed on.
- **So are the details.** Those are `memory_size`, the contents of `Alphabet.dna()` and `Opposites.dna()`, and which refusal is given, with its fields and message.
- **Scripts in test/ check the rest.** They time marking, loading and windows on both strands, run the two examples above, and check that a program with `must terminate` can make every call.
