# Reviews

## 2027-01-09, at 654d191
One small bug, which costs memory. I found no panic, and no wrong answer from a sequence or from one whole saved form.

### Bug
**`pack` takes a wider code than it needs for a slow signal with a rare glitch.**
- **Input:** `pack(List.filled_by(1_000_000, i => if i % 500 == 250 { u8('?') } else if i % 100_000 < 15_000 { u8('1') } else { u8('0') }))`. That's a signal that's on for 15% of the time, with one sample in 500 lost.
- **Right answer:** the alphabet `01`, at 1 bit, with the `?` kept aside. README.md says that `pack` picks the width that it counts as least, among those that leave out only what's rare. One in 500 is rare, and `pack_with` shows that this takes 173,128 bytes. The penalty for its 2,000 exceptions is only 500 bytes more.
- **What it did:** it chose `01?`, at 2 bits and 250,008 bytes, which is 44% more. The longest window drops from 64 to 32. Ten million samples do the same.
- **Another:** `if i % 600 == 300 { u8('?') } else { "01234567"[i / 1000 % 8] }` gets 4 bits and 500,008 bytes, where `01234567` takes 3 bits and 421,088.

### For the owner to decide
1. **Parts of two saved forms can load as one sequence, with no refusal.** That takes forms with the same size and width, and blocks of the same lengths. The ticket promised only to catch one changed byte, and the mixed bytes are a valid form, so I don't count it as a bug. But rule 10 says "exactly what I saved", and README.md that "the checksums catch accidents".
   - Save `"ACGT".repeat(25_000)`, and call `load_range(20_000, 20_010, …)` with a fetch that opens the file by name each time. Replace the file with the form of `"UUDLR".repeat(20_000)` after the second fetch. The answer is `TTACGTTACG`, which is in neither. README.md's example keeps the file open, and is safe from this.
   - Take the form of `"ACGT".repeat(2_500_000)`, and overwrite it in place with the first two pieces that `save_in_pieces` gives for its reverse, as if the writer had then died. `load` accepts it, and the sequence starts `TGCA` and ends `ACGT`.
2. **On both strands, windows with no exception are skipped if an opposite isn't in the alphabet.** This is the open question in NOTES.md. `pack("GACCA")` gives only skipped 0..3 for windows of 3. RNA meets it too, since `Opposites.dna()` leaves U alone: `GAUUACA` with the alphabet `ACGU` gives only skipped 0..5, and its other strand comes out as `TGTUUTC`. README.md doesn't mention U.
3. **Reads that go through `pack` get window numbers that can't be compared.** README.md warns of it, but nothing is refused. On both strands, `ATT` is 1 in `pack("ATTA")` and 3 in `pack("GATTAC")`. A read of 150 with one N gets `ACGNT`, so windows with the N are numbered, and the size 31 is refused.
4. **A common symbol with long runs is taken for a gap.** NOTES.md allows it. Moves that are `F` for 4,500 of each 10,000, and otherwise `L` or `R` at random, get the alphabet `LR`, so 45% of the windows are skipped. With 10_000 for 15_000 in the bug's signal, the alphabet is `0?`, which packs the glitch and keeps the level `1` aside.

### What I tried
- **A plain model,** against an optimized importer: 600,000 random chains of six changes, with alphabets of 0 to 256 symbols and random opposites. After each change I compared reading, counting, mismatches, both kinds of window, saving, loading and a damaged form. Some 18,000 chains drew sizes at the edges of blocks and jobs, up to several million symbols, on one core and on four. Two thousand also ran as JavaScript and as WebAssembly.
- **Odd arguments:** the least and greatest Ints as sizes and ranges, `==` inside lists and records, and both strands at the end of 4.4 billion bases.
- **Times:** both strands at window sizes from 1 to 32, with an exception or an unpaired symbol from every third base to every millionth. Also tiny appends, a join of a million parts, and a million marks or slices in three billion bases. None was slower than README.md suggests.
