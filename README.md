# smallseq
A Stet package for sequences that draw almost everything from a few symbols, such as DNA, move lists and quantized signals. A symbol is a byte. The common ones, its *alphabet*, are packed at 1 to 8 bits each. The rest, its *exceptions*, are kept aside as runs, and marked stretches as their edges. Everything reads back exactly.

Add it to a project with `stet add PATH/TO/smallseq bio/smallseq`, and then:

```stet
import bio/smallseq { Alphabet, Opposites }

fn main() {
  // The package picks what to pack: here A, C, G and T, at two bits each.
  var genome = smallseq.pack("GATTACA".repeat(100) + "NNNNGATTNCA")
  genome.mark(7, 14)
  Console.print("{genome.size()} symbols in {genome.memory_size()} bytes")  // 711 symbols in 236 bytes

  // Pack what you'll compare with the same alphabet.
  probe = smallseq.pack_with("GATTACA", genome.alphabet)
  Console.print("{probe.mismatches(0, 7, genome, 704)}")  // 1, since N isn't A

  other_strand = genome.slice(697, 711).reversed().mapped(Opposites.dna())
  Console.print(other_strand.unpack().utf8_lossy())  // TGNAATCNNNNTGT

  for window in genome.windows_in(3, 696, 707) {
    match window {
      :number(at, number) => Console.print("{at}: {number}")  // 696: 49, 697: 4 and 704: 35
      :skipped(start, end) => Console.print("skipped {start}..{end}")  // skipped 698..704
    }
  }

  // GAT and ATC are one window, read from opposite strands, so here they get one number.
  for window in smallseq.pack_with("GATC", genome.alphabet).canonical_windows(3, Opposites.dna()) {
    if window is :number(at, number, reading) {
      Console.print("{at}: {number}, {reading.name}")  // 0: 13, other and 1: 13, own
    }
  }
}
```

demo/main.stet is a longer example, which searches both strands for a probe.

## Calls
Positions count from 0, and a range goes from `start` up to but not including `end`. A range that's backward or outside the sequence fails with `OutOfRange`.

| To | Call |
|-|-|
| Pack | `pack(data)`, or `pack_with(data, alphabet)` |
| Pack in pieces | `Sequence.new(alphabet)`, and then `extend(data)` |
| Get an alphabet | `choose_alphabet(data)`, `Alphabet.of("UDLR")`, `Alphabet.dna()` or `sequence.alphabet` |
| Look at an alphabet | `alphabet.symbols`, `alphabet.width`, `alphabet.code(symbol)`, `alphabet.max_window_size()` |
| Read | `size()`, `get(at)`, `unpack()`, `unpack_range(start, end)`, `exception_runs()`, `memory_size()` |
| Look at a run | `run.start`, `run.end`, `run.symbol`, `run.size()` |
| Mark | `mark(start, end)`, `unmark(start, end)`, `mark_all(stretches)`, `unmark_all(stretches)`, `is_marked(at)`, `marked_stretches()` |
| Treat lowercase as marks | `choose_alphabet_marking_lowercase(text)`, `extend_marking_lowercase(text)`, `unpack_lowercasing_marks()` |
| Rearrange | `slice(start, end)`, `join(parts)`, `append(other)`, `reversed()`, `repacked(alphabet)` |
| Map to opposites | `mapped(Opposites.of([('U', 'D'), ('L', 'R')]))`, or `Opposites.dna()`, and `opposites.get(symbol)` for one symbol |
| Count | `count(symbol)`, `count_in(symbol, start, end)`, `counts_in(start, end)` |
| Compare | `mismatches(start, end, other, other_start)`, which ignores marks, or `==`, which doesn't |
| Get windows | `windows(size)`, `windows_in(size, start, end)` |
| Get windows on both strands | `canonical_windows(size, opposites)`, `canonical_windows_in(size, opposites, start, end)` |
| Convert a window | `alphabet.window_number(symbols)`, `alphabet.window_symbols(number, size)` |
| Save | `save()`, or `save_in_pieces(put)` |
| Load | `load(bytes)`, `load_range(start, end, fetch)` or `load_summary(fetch)` |

## Alphabets
`pack` takes the cheapest of a few candidates, counting their memory and a small penalty for each exception. At each width it tries two:

- The symbols that would cost most to keep aside, if they leave out only what's rare. That's at most one symbol in 16, apart from one symbol's long gaps, and always less than half of the data.
- The commonest symbols, if they leave out at most one symbol in 16.

Some other alphabet may be cheaper still. A run is counted as 24 bytes however long it is, so a long gap of N is kept aside, while in short data even a single N may be packed. **A level with long runs can be taken for a gap.** So a signal that's on for a tenth of the time, with a glitch in one sample of 500, can have its glitch packed and that level kept aside.

**If it matters which symbols are exceptions, or you'll compare windows from two sequences, give the alphabet yourself.** One that doesn't suit the data still works, but can take a run for each symbol.

`pack` and `choose_alphabet` tell the cases apart. **For text whose lowercase will be marks, use `choose_alphabet_marking_lowercase`,** which gives the alphabet that would be chosen if a to z were capitals. Start with `Sequence.new` of that, and then call `extend_marking_lowercase(text)`.

`memory_size` also counts 24 bytes for a run, though one really takes 17 in a native build. So it overstates the memory of a sequence that has many.

A symbol's code is its rank in the alphabet, by byte value. A window's number has those codes as its digits, first symbol highest, and has to fit in 64 bits, which is 32 symbols of DNA. Windows that contain an exception are reported as a range of starting positions.

Sequences with the same alphabet are joined and compared without unpacking. Those with different ones give the same answers more slowly, by unpacking 16 KB at a time.

## Windows on both strands
A window's *other reading* is its symbols in reverse order, each replaced by its opposite. `canonical_windows` numbers both readings in the sequence's own alphabet, and gives `:number(at, number, reading)` with the smaller number. `reading` is `:own` or `:other`, and a tie is `:own`. `at` is always where the window starts in your sequence. Nothing is copied.

Just the same windows are skipped as by `windows`, which are those with an exception. That needs **an alphabet with the opposite of each of its symbols,** even of one that doesn't occur. Otherwise the call fails with `MissingOpposite`, which has the lowest such `symbol` and its `opposite`. A bad range is refused before that, and then a bad size.

`pack` knows nothing of opposites, so it gives a read of `TTAGGG` the alphabet `AGT`, and may give a spare code to an R. If a sequence is refused, repack it:

- `sequence.repacked(Alphabet.dna())` suits any DNA. Uncertain bases such as R are then exceptions.
- To have their windows numbered too, add both halves of each pair, as in `sequence.repacked(Alphabet.of("ACGNRTY"))`. A wider code makes the longest window shorter.
- **RNA needs its own table,** since `Opposites.dna()` pairs A with T. Use `Opposites.of([('A', 'U'), ('C', 'G')])`, with `Alphabet.of("ACGU")`.

## Saving and loading
A saved form has the alphabet, the symbols and the marks, in at most 1% and 320 bytes more than `memory_size`. Its bytes depend on nothing else, so copies can be compared by their SHA-256, which `sha256sum` prints. LAYOUT.md describes them, and every later release will load them.

**Don't compare copies by CRC-32,** which is the sum that zip and gzip list. Each part of a form ends with its own CRC-32, so that of the whole depends only on the parts' lengths. `GATTACA` and `CCCCCCC` get the same one, and a corrected genome would pass for the old one.

The package opens no files:

```stet saving
import io
import bio/smallseq { Alphabet, Sequence }

fn main() {
  var genome = Sequence.new(Alphabet.dna())
  genome.extend_marking_lowercase("acgNNnnTTaRC")
  io.save_with("genome.seq", add => genome.save_in_pieces(piece => add(piece)))

  Console.print("{smallseq.load(io.read("genome.seq")) == genome}")  // true

  file = io.open("genome.seq")
  summary = smallseq.load_summary((offset, count) => fetch(file, offset, count))
  Console.print("{summary.size} symbols in {summary.length} bytes")  // 12 symbols in 76 bytes

  gene = smallseq.load_range(4, 10, (offset, count) => fetch(file, offset, count))
  Console.print(gene.unpack_lowercasing_marks().utf8_lossy())  // NnnTTa
}

// A damaged form may claim bytes that the file doesn't have, so this returns as many as there are.
fn fetch(file: io.File, offset: Size, count: Size) -> List<u8> {
  var bytes = List.filled(count, u8(0))
  bytes.truncate(file.read_at(offset, edit bytes))
  bytes
}
```

- **`save_in_pieces`** gives the same bytes as `save`, at most 1 MiB at a time.
- **`load`** takes one form and nothing else. It fails with a `BadForm`, which is `:not_a_sequence`, `:unknown_version(number)` or `:damaged`.
- **`load_summary`** returns the `size`, the `alphabet` and the saved `length`, by two fetches of under 300 bytes in all. If forms are stored end to end, add each one's own start to the offsets, and step by its length.
- **`load_range`** returns what `slice` would. It fetches the same, and then the blocks that the range touches and their entries in the index. A block is 4 KB of packed words, which is 16,384 bases of DNA, with their runs and marks. So a gene takes four fetches and a few KB. No fetch is over 1 MiB, so a range of the whole loads a sequence without holding its saved form.

Neither fetches beyond an undamaged form's end, and both pass on your fetch's failure. They refuse damage in what they fetch, and too few bytes. The checksums catch accidents, but a stranger can always send another valid sequence, so compare SHA-256 hashes if that matters.

## Speed
Packing, unpacking, rearranging, counting and comparing use all cores once they cover more than about two million symbols, or 2 MB of packed words for rearranging. But `repacked`, `append` and `join` use one core where they change a part's alphabet. `STET_CORES` limits the number of cores, and the answers are the same on any number.

These are nanoseconds a symbol, for a billion bases on an AMD EPYC. bench/main.stet measures them.

| Cores | Choose an alphabet | Pack | Unpack | Slice | Count | Mismatches | The same, across alphabets | Windows |
|-|-|-|-|-|-|-|-|-|
| 1 | 0.08 | 0.10 | 0.32 | 0.02 | 0.008 | 0.014 | 0.18 | 0.4 |
| 4 | 0.02 | 0.03 | 0.08 | 0.008 | 0.003 | 0.004 | 0.05 | 0.4 |

bench/mapper.stet times a read mapper's work on the same machine, which takes about 6 seconds:

| Work | Time |
|-|-|
| Packing a line of 60 bases, with its lowercase | 19 ns |
| Counting the symbols in a bin of 1,000 | 40 ns |
| Comparing a probe of 20 with the next place | 4 ns |
| A read of 150: packing it, its windows, comparing both strands with a scattered place, and slicing that out | 420 ns, of which nearly half is one wait for memory |

A billion bases with 1.7 million marked stretches load in a third of the time that their text takes to pack, on one core or four. Saving and `load_range` use one core. bench/loading.stet compares them on other data. Packing can be the quicker for under about 500 symbols, where loading's checks add some 50 ns, or where about half of the symbols are separate exceptions.

Windows are worked out up to 256 at a time, so if you want only a few, give their range to `windows_in` or `canonical_windows_in`. A window on both strands takes about four times as long as an ordinary one, whatever its size.

**To change many ranges, give them all to one call of `mark_all` or `unmark_all`.** They may overlap and be in any order. Each call sorts its stretches and goes over the sequence's marks once, which takes a fraction of a second for four million. If a stretch is refused, the call fails for the first such one in the list, and changes nothing.

A `mark` or `unmark` that changes anything has two costs:

- **It moves all the marks that come after its range.** Among other marks, a loop of them slows down with the square, in any order. A million calls among four million stretches take a minute or more.
- **It takes a step for every 65,536 symbols of its range, and between the range and the last mark outside it,** whether that's before or after. With no such mark, count from the sequence's start. So in three billion bases, marking and at once clearing a million places all along takes about 20 seconds, against under 0.1 near the start. Just marking them in order takes about 7 seconds if one mark comes after them, and under 0.1 if none does.

So a loop is quick only if each range is near the last mark and has few marks after it, as when you mark an unmarked sequence in order. Otherwise gather the ranges for one `mark_all` or `unmark_all`, which takes those steps just once. If you need a mark only for a moment, `slice` that place out and mark the slice.

A marked stretch takes 4 bytes. Marks and exceptions also each have a directory, which takes 8 bytes for every 65,536 symbols up to the last of them. A billion bases with 1.7 million marked stretches take 257 MB.

## What's proved
These hold for any data, at every width and alignment, on one core or many, **unless the call panics**. Only `load` is proved never to panic. The proofs are about the tuned code itself. They compare it with a plain list of a sequence's symbols, which exists only in proofs.

- **Everything reads back.** `pack`, `pack_with` and `extend` store exactly the symbols that they're given, and mark none. `size`, `get`, `unpack` and `unpack_range` return them. `exception_runs` has just the symbols that are outside the alphabet, in order, with each run as long as it can be.
- **Marks.** `mark`, `unmark`, `mark_all` and `unmark_all` change exactly the marks in their ranges, and nothing else. So a list of stretches leaves the marks that its ranges would one by one. `is_marked` and `marked_stretches` read them back, in order, with each stretch as long as it can be. `extend_marking_lowercase` stores a to z as marked capitals, and `unpack_lowercasing_marks` lowercases just the marked symbols.
- **Rearranging.** `slice`, `join`, `append`, `repacked`, `reversed` and `mapped` give what they would on the plain symbols, and each mark stays with its symbol. `mapped` has the alphabet of the opposites, `repacked` the one that it's given, and `join` the one that its nonempty parts share, if they share one. The others, and `extend`, keep the alphabet.
- **Counting and comparing.** `count`, `count_in`, `counts_in` and `mismatches` give what going symbol by symbol would, with any alphabets, so an exception never passes for the filler. `counts_in` has its symbols in order. `==` is true exactly when the symbols and marks are the same.
- **Windows.** Each window in the range is given or skipped, once and in order. One with no exception is given with its `window_number`, which has its codes as its digits. All the others are skipped, in ranges that are as long as they can be. `window_symbols` turns a number back into its symbols, and returns none only if no window of that size has that number.
- **Windows on both strands.** These too are each given or skipped, once and in order. One with no exception is given the smaller of its readings' `window_number`s, with `:own` exactly when its own is no greater. All the others are skipped, in ranges that are as long as they can be. A window and its other reading get the same number, even in two sequences, as long as the alphabet and the opposites are the same.
- **Refusals.** Each call that takes a range of a sequence refuses exactly those that are backward or outside it, and then changes nothing. The four calls for windows also refuse the sizes that are below 1 or don't fit in 64 bits, and the two for both strands refuse an alphabet that lacks an opposite. They refuse nothing else.
- **Opposites.** `Opposites.of` refuses exactly the pairs that conflict. Otherwise each pair works both ways, and a symbol that's in no pair is its own opposite.
- **Saving.** `save` returns the bytes that LAYOUT.md describes, as src/form_spec.stet restates it. The same alphabet, symbols and marks have only one saved form.
- **Loading.** `load` accepts exactly the bytes that `save` could have returned, and gives back their alphabet, symbols and marks.
- **Loading a part.** If all of a call's fetches read the same undamaged form, `load_summary` returns its size, alphabet and length. `load_range` then returns what `slice` would, and refuses the same ranges. For any other bytes, it's only proved that a sequence that comes back keeps the rules of storage below.
- **Storage.** Every sequence keeps these rules, even one that's loaded from a stranger's bytes. An exception is never in the alphabet, and has the filler beneath it. Runs and marks are in order and inside the sequence, and their directories fit them. A word's unused lanes and spare bits are zero. With a given alphabet, there's only one way to store a sequence.
- **No call loops forever,** unless your own `fetch` or `put` does. Both kinds of window iterator also come to an end. That doesn't say how long either takes.

Each rule is a `claim` at the top of its function or below its type, or in proved.stet if it's about several calls. The plain meanings that they use are beside them, or in src/plain.stet, src/word_spec.stet and src/form_spec.stet, and the lemmas are in src/proofs. Proving them all from scratch takes about three minutes on four cores. A project that imports the package takes up to as long on its first `stet prove`, for the claims that it relies on, and `stet prove deps` there proves the rest.

## What's checked at run time
An index, a sum or a `require` that the compiler can't prove is checked as it runs, so a slip there would panic, and not give a wrong answer.

## What's only tested
- **Which alphabet is chosen** by `pack`, `choose_alphabet`, `choose_alphabet_marking_lowercase`, and `join` when its parts' alphabets differ. A poor choice would cost memory and skip more windows, but everything that's proved would still hold. That most of the data is packed, and only what's rare is left out, is tested on generated signals and text. So is that a signal with rare glitches costs no more than packing just its levels. The choice is also compared with a plain survey, on generated data and, in test/choosing.stet, on data that's long enough to be sampled, on one core and on all.
- `memory_size`, the symbols in `Alphabet.dna()` and the pairs in `Opposites.dna()`, and the kind, fields and message of a refusal. That includes which comes first, which stretch of a list it names, and which missing opposite.
- **That calls other than `load` don't panic.** That includes `load_range` and `load_summary` on bad bytes, though they read them with the same code as `load`. Each call is run against a plain version, on generated data at every width, with equal and different alphabets. test/jobs.stet does that with the built code on sequences that are shared among the cores, including long appends and sizes that leave the last job empty. test/large.stet runs, saves and loads one of more than 2^32 symbols.
- **That damage is noticed.** With one byte changed, `load` refuses a form, and `load_range` refuses it or gives the right answer. tests/forged.tests has forms with right checksums that saving never writes. But blocks from two forms of the same shape can pass as one form, so don't overwrite a form in place, or let it change between a call's fetches.
- **That `save_in_pieces` gives the same bytes as `save`.**
- **The rest of saving and loading.** That's the size of a form, which refusal is given, what's fetched, and that a fetch's failure is passed on. The bytes are compared with a plain writer that follows LAYOUT.md, and with forms from earlier releases in tests/golden. test/hashing.sh checks that SHA-256 tells apart two that have the same CRC-32. test/saving.stet saves and loads a billion bases, on one core and on all, and checks that loading is quicker than packing.
- **What an importer can call.** test/interface.sh checks that each call is in the table above, and that none has a `require` for its caller to meet. test/terminating.sh checks that a program with its own `must terminate` can make every call and loop over either kind of window, and slow/terminating.sh runs `stet prove` on that program.
- **How long windows on both strands take.** test/strands.stet checks that windows of 32 take less than three times as long as windows of 2. It also compares the answers for 100 million bases with the other strand's ordinary windows.
- **How long marking takes.** test/marking.stet checks that millions of stretches are quick to mark and to unmark, however they overlap each other and the marks that are there, and however far they are from the last mark. That's with `mark_all` and `unmark_all`, or on slices.
