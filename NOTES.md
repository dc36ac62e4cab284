# Notes

## Rules that must always hold
1. Every symbol and every mark reads back exactly as I gave it, however rare it is.
2. Slicing, joining, reversing and mapping give what they would on the unpacked data, and each mark stays with its symbol.
3. A count of symbols or mismatches is what I'd get by going symbol by symbol, at any alignment and whichever symbols each side packs. An exception never passes for the filler beneath it.
4. On one strand or both, each window is either given to me with the right number or reported as skipped, and it's skipped exactly if it contains an exception. So both strands are refused if any symbol of the alphabet has its opposite outside it, whether or not that symbol occurs.
5. On both strands, a window and its other reading get the same number, which is the smaller of the two readings' numbers. I'm told rightly which reading had it, and a tie counts as its own reading.
6. A range outside the sequence is refused, and changes nothing. If one stretch of a list is refused, nothing changes.
7. Two sequences are equal exactly when they have the same symbols and marks, however they were made.
8. When the package picks the alphabet, most of my data is packed, also when its lowercase becomes marks, and only what's rare is kept aside.
9. Unmarking many stretches at once leaves exactly the marks that unmarking them one by one would, and the same symbols.
10. What I load, whole or by range, in this release or any later one, is exactly what I saved there, with the same alphabet.
11. The same alphabet, symbols and marks have just one saved form, and no other bytes load whole.
12. Bad bytes never stop my program, or give me a sequence that breaks the other rules.

## Other rules
- Wherever an alphabet is chosen, it's the cheapest of two candidates at each width, by their words, 24 bytes for each run and two bits for each exception. Some other alphabet may be cheaper still.
- One candidate is the symbols that would cost most to keep aside, if they leave out only what's rare. Gaps count as rare only if the exceptions are then at most one in 16 of the data's runs. The other is the commonest symbols, if they leave out at most one symbol in 16, gaps included.
- If the chosen width has codes to spare, they go to rare symbols, which then aren't exceptions.
- The commonest symbols win only if they're strictly cheaper than the best choice of the costliest. Other ties in cost go to the narrower width. Among equally costly or equally common symbols, the lower byte goes first.
- If the parts of a `join` are all empty, it has the first one's alphabet.
- An exception stays an exception when it's `mapped`. `Opposites.dna()` has IUPAC's codes in both cases, and leaves U alone.
- Marks are of one kind, and don't affect any windows. `unpack_lowercasing_marks` can show one only on A to Z.
- `memory_size` counts the packed words, the runs, and 2 bytes for each edge of a mark. Marks and exceptions also each take 8 bytes for every 65,536 symbols up to the last of them.
- A slice is a copy of the packed words, and not a view.
- `counts_in` has its symbols in order. Runs, marked stretches and skipped ranges are in order too, and each is as long as it can be.
- If several stretches of a list are out of range, the refusal names the first.
- Outside the sequence, `get` returns none and `is_marked` returns false.
- A range that's shorter than the window size has no windows, and nothing is reported as skipped.
- Windows are refused for a bad range first, then for a bad size, and then for a missing opposite. That refusal names the lowest such symbol, and its opposite.
- A saved form takes at most 1% and 320 bytes more than `memory_size`.
- Bytes are "not a saved sequence" if they differ from the signature that starts every form. If they only stop short of it, they're damaged, and so are no bytes at all.
- The version is judged before any checksum, since another version may keep its checksums elsewhere. So a changed byte in the signature or the version is refused as that, and not as damage.
- A range is judged after the header, so a bad header is refused even if the range is bad too. An empty range fetches nothing more.
- A summary takes two fetches. A range takes those, and then the blocks that it touches and their entries in the index. Neither fetches beyond an undamaged form's end, and too few bytes are damage.
- A summary or a range can't tell that a form is cut short, or has bytes after its end, beyond what it fetches.
- If a fetch gives more bytes than it was asked for, the rest are ignored.
