# Reviews

## 2027-01-09, second review, at 520edfc
One small bug, which costs time. I found no panic and no wrong answer. No code has changed since the review below, so what it found still stands.

### Bug
**On a long sequence, a loop of `mark` and `unmark` takes minutes even when there are no marks to move.**
- **Input:** three billion unmarked bases, made by extending `Sequence.new(Alphabet.dna())` 3,000 times with `"ACGT".repeat(250_000)`. Then mark each read's place and clear it again, with `for i in 0..10_000_000 { s.mark(300 * i, 300 * i + 150); s.unmark(300 * i, 300 * i + 150) }`.
- **Right answer:** about a second, or a warning in README.md. The only cost that it names is moving the marks that come after a range, and here there are none. The comment on `mark` allows a loop if each range "comes after every mark". The ticket for `unmark_all` let these two calls stay as they are, but asked that README.md and their comments be true about when they're slow.
- **What it did:** it took 206 seconds. The same calls within the first 60,000 bases take 0.7, and so do the ten million `mark` calls without the `unmark`. The marks come out right.
- **Another:** those `mark` calls alone take 85 seconds, and not 0.7, if just one stretch is marked already, at `size - 10..size - 5`. README.md suggests that a loop is quick when "few marks come after each range".

### For the owner to decide
1. **Different sequences save to forms with the same CRC-32.** README.md says that "copies can be compared by their hashes", and doesn't say which hash. With the DNA alphabet, the forms of `GATTACA` and `CCCCCCC` both have the CRC-32 90216644. Three unrelated sequences of ten million bases, each with a different stretch marked, all have f82fbccf. Each part of a form ends with its own CRC-32, so that of the whole depends only on the parts' lengths. It's the sum that zip and gzip list, so comparing by it would silently take a changed genome for a copy. A hash such as SHA-256 isn't affected. The layout is fixed, so this may only need a warning.
2. **`choose_alphabet` doesn't suit `extend_marking_lowercase`, and no other call picks an alphabet for it.** With `text = "gattaca".repeat(100_000)`, take `Sequence.new(choose_alphabet(text))` and extend it with the text, marking lowercase. The alphabet is `acgt`, so all 700,000 bases are exceptions, every window is skipped, and `memory_size` is 14,575,090, against 175,010 with `Alphabet.dna()`. Text that's half lowercase gets `ACGTacgt`, at 3 bits with four codes never used. `choose_alphabet` does what it says, but rule 8 reads as if this couldn't happen.
3. **A sequence that starts empty, or with a gap, keeps an alphabet that packs nothing.** Appending `pack("GATTACA".repeat(100_000))` to `join([])` makes every base an exception, in 14,487,584 bytes. So does extending `pack("N".repeat(10_000))`, which is how a chromosome's first piece can look. A hundred million bases then really took 1.2 GB, and not 25 MB. NOTES.md says that these calls never change the alphabet, and README.md warns of one that doesn't suit.
4. **Short reads take more memory packed than as text.** A list of a million reads of 150 bases took 224 MB, and the same as lists of bytes took 179 MB. Their `memory_size` adds up to 40 MB. NOTES.md says what it counts, but README.md only warns that it can overstate.
5. **A program with `must not panic` can't call `load`,** though README.md says that it's proved never to panic. In an importing project, `stet prove` says NOT READY, since `load` "reaches an unproved guard" at src/alphabet.stet:55 and 37 other places. An importer's own `claim never panics` around `load` does pass.

### What I tried
- **A second writer and reader, in Python, from LAYOUT.md alone.** About 99,000 forms, with alphabets of 0 to 256 symbols, were loaded whole and by range. Most were forged, with right checksums. Where a block was changed, the package and my reader agreed on what to refuse and what it held. Forged headers and indexes gave no panic. I also loaded the end of a form of 2^56 symbols, through a fetch that made up its bytes.
- **One value used twice:** appending a sequence to itself, `mapped` on one that's still in use or `Frozen`, copied iterators, windows of a temporary, and a saved form that's fetched out of another. Also 16 callers at once on nine million bases, by `parallel` and by `tasks`.
- **The sampled choice of alphabet,** against `join`'s full survey, on 1,500 inputs of two to four million symbols whose makeup shifts. They always agreed, and left out no more than NOTES.md allows.
- **Real memory and time.** Packing a billion bases in pieces of 60 to three million, and loading them by range, took what `memory_size` says. A million rounds with refused calls leaked nothing. I timed 14 calls at every width, with dense marks or exceptions, and `load` always beat packing.
- **As an importer:** the compiler refuses to let me build or change an alphabet, or use a sequence as a key. README.md's first example passes `stet release`, and prints what it says.

## 2027-01-09, at 654d191
One small bug, which costs memory. I found no panic, and no wrong answer from a sequence or from one whole saved form.

### Bug
**`pack` takes a wider code than it needs for a slow signal with a rare glitch.**
- **Input:** `pack(List.filled_by(1_000_000, i => if i % 500 == 250 { u8('?') } else if i % 100_000 < 15_000 { u8('1') } else { u8('0') }))`. That's a signal that's on for 15% of the time, with one sample in 500 lost.
- **Right answer:** the alphabet `01`, at 1 bit, with the `?` kept aside. README.md says that `pack` picks the width that it counts as least, among those that leave out only what's rare. One in 500 is rare, and `pack_with` shows that this takes 173,128 bytes. The penalty for its 2,000 exceptions is only 500 bytes more.
- **What it did:** it chose `01?`, at 2 bits and 250,008 bytes, which is 44% more. The longest window drops from 64 to 32. Ten million samples do the same.
- **Another:** `if i % 600 == 300 { u8('?') } else { "01234567"[i / 1000 % 8] }` gets 4 bits and 500,008 bytes, where `01234567` takes 3 bits and 421,088.

### For the owner to decide
1. **Parts of two saved forms can load as one sequence, with no refusal.** That takes forms with the same size and width, and blocks of the same lengths. The ticket promised only to catch one changed byte, and the mixed bytes are a valid form, so I don't count it as a bug. But rule 10 says "exactly what I saved", and README.md that "the checksums catch accidents".
   - Save `"ACGT".repeat(25_000)`, and call `load_range(20_000, 20_010, …)` with a fetch that opens the file by name each time. Replace the file with the form of `"UUDLR".repeat(20_000)` after the second fetch. The answer is `TTACGTTACG`, which is in neither. README.md's example keeps the file open, and is safe from this.
   - Take the form of `"ACGT".repeat(2_500_000)`, and overwrite it in place with the first two pieces that `save_in_pieces` gives for its reverse, as if the writer had then died. `load` accepts it, and the sequence starts `TGCA` and ends `ACGT`.
2. **On both strands, windows with no exception are skipped if an opposite isn't in the alphabet.** This is the open question in NOTES.md. `pack("GACCA")` gives only skipped 0..3 for windows of 3. RNA meets it too, since `Opposites.dna()` leaves U alone: `GAUUACA` with the alphabet `ACGU` gives only skipped 0..5, and its other strand comes out as `TGTUUTC`. README.md doesn't mention U.
3. **Reads that go through `pack` get window numbers that can't be compared.** README.md warns of it, but nothing is refused. On both strands, `ATT` is 1 in `pack("ATTA")` and 3 in `pack("GATTAC")`. A read of 150 with one N gets `ACGNT`, so windows with the N are numbered, and the size 31 is refused.
4. **A common symbol with long runs is taken for a gap.** NOTES.md allows it. Moves that are `F` for 4,500 of each 10,000, and otherwise `L` or `R` at random, get the alphabet `LR`, so 45% of the windows are skipped. With 10_000 for 15_000 in the bug's signal, the alphabet is `0?`, which packs the glitch and keeps the level `1` aside.

### What I tried
- **A plain model,** against an optimized importer: 600,000 random chains of six changes, with alphabets of 0 to 256 symbols and random opposites. After each change I compared reading, counting, mismatches, both kinds of window, saving, loading and a damaged form. Some 18,000 chains drew sizes at the edges of blocks and jobs, up to several million symbols, on one core and on four. Two thousand also ran as JavaScript and as WebAssembly.
- **Odd arguments:** the least and greatest Ints as sizes and ranges, `==` inside lists and records, and both strands at the end of 4.4 billion bases.
- **Times:** both strands at window sizes from 1 to 32, with an exception or an unpaired symbol from every third base to every millionth. Also tiny appends, a join of a million parts, and a million marks or slices in three billion bases. None was slower than README.md suggests.
