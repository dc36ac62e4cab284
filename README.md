# smallseq
A Stet package for sequences that draw almost everything from a few symbols, such as DNA, move lists and quantized signals. A symbol is a byte. The common ones, its *alphabet*, are packed at 1 to 8 bits each. The rest, its *exceptions*, are kept aside as runs, and marked stretches as their edges. Everything reads back exactly.

Add it to a project with `stet add PATH/TO/smallseq bio/smallseq`, and then:

```stet
import bio/smallseq { Alphabet, Opposites }

fn main() {
  // The package picks what to pack: here A, C, G and T, at two bits each.
  var genome = smallseq.pack("GATTACA".repeat(100) + "NNNNGATTNCA")
  genome.mark(7, 14)
  Console.print("{genome.size()} symbols in {genome.memory_size()} bytes")  // 711 symbols in 236 bytes

  // Pack what you'll compare with the same alphabet.
  probe = smallseq.pack_with("GATTACA", genome.alphabet)
  Console.print("{probe.mismatches(0, 7, genome, 704)}")  // 1, since N isn't A

  other_strand = genome.slice(697, 711).reversed().mapped(Opposites.dna())
  Console.print(other_strand.unpack().utf8_lossy())  // TGNAATCNNNNTGT

  for window in genome.windows_in(3, 696, 707) {
    match window {
      :number(at, number) => Console.print("{at}: {number}")  // 696: 49, 697: 4 and 704: 35
      :skipped(start, end) => Console.print("skipped {start}..{end}")  // skipped 698..704
    }
  }
}
```

demo/main.stet is a longer example, which searches both strands for a probe.

## Calls
Positions count from 0, and a range goes from `start` up to but not including `end`. A range that's backward or outside the sequence fails with `OutOfRange`.

| To | Call |
|-|-|
| Pack | `pack(data)`, or `pack_with(data, alphabet)` |
| Pack in pieces | `Sequence.new(alphabet)`, and then `extend(data)` |
| Get an alphabet | `choose_alphabet(data)`, `Alphabet.of("UDLR")`, `Alphabet.dna()` or `sequence.alphabet` |
| Read | `size()`, `get(at)`, `unpack()`, `unpack_range(start, end)`, `exception_runs()`, `memory_size()` |
| Mark | `mark(start, end)`, `unmark(start, end)`, `mark_all(stretches)`, `is_marked(at)`, `marked_stretches()` |
| Treat lowercase as marks | `extend_marking_lowercase(text)`, `unpack_lowercasing_marks()` |
| Rearrange | `slice(start, end)`, `join(parts)`, `append(other)`, `reversed()`, `repacked(alphabet)` |
| Map to opposites | `mapped(Opposites.of([('U', 'D'), ('L', 'R')]))`, or `Opposites.dna()` |
| Count | `count(symbol)`, `count_in(symbol, start, end)`, `counts_in(start, end)` |
| Compare | `mismatches(start, end, other, other_start)`, which ignores marks, or `==`, which doesn't |
| Get windows | `windows(size)`, `windows_in(size, start, end)` |
| Convert a window | `alphabet.window_number(symbols)`, `alphabet.window_symbols(number, size)` |

## Alphabets
`pack` picks the alphabet that takes the least memory, with a small penalty for each exception. A run takes 24 bytes however long it is, so a long gap of N is kept aside, while in short data even a single N may be packed. **If it matters which symbols are exceptions, or you'll compare windows from two sequences, give the alphabet yourself.** One that doesn't suit the data still works, but can take 24 bytes a symbol.

A symbol's code is its rank in the alphabet, by byte value. A window's number has those codes as its digits, first symbol highest, and has to fit in 64 bits, which is 32 symbols of DNA. Windows that contain an exception are reported as a range of starting positions.

Sequences with the same alphabet are joined and compared without unpacking. Those with different ones give the same answers more slowly, by unpacking 16 KB at a time.

## Speed
Packing, unpacking, rearranging, counting and comparing use all cores once they cover more than about two million symbols, or 2 MB of packed words for rearranging. `STET_CORES` limits how many. The answers are the same on any number.

These are nanoseconds a symbol, for a billion bases on an AMD EPYC. bench/main.stet measures them.

| Cores | Choose an alphabet | Pack | Unpack | Slice | Count | Mismatches | The same, across alphabets | Windows |
|-|-|-|-|-|-|-|-|-|
| 1 | 0.08 | 0.10 | 0.32 | 0.02 | 0.008 | 0.014 | 0.18 | 0.4 |
| 4 | 0.02 | 0.03 | 0.08 | 0.008 | 0.003 | 0.004 | 0.05 | 0.4 |

bench/mapper.stet times a read mapper's work on the same machine, which takes about 6 seconds:

| Work | Time |
|-|-|
| Packing a line of 60 bases, with its lowercase | 19 ns |
| Counting the symbols in a bin of 1,000 | 40 ns |
| Comparing a probe of 20 with the next place | 4 ns |
| A read of 150: packing it, its windows, comparing both strands with a scattered place, and slicing that out | 420 ns, of which nearly half is one wait for memory |

Windows are worked out up to 256 at a time, so if you want only a few, give their range to `windows_in`.

A marked stretch takes 4 bytes. Marks and exceptions also each have a directory, which takes 8 bytes for every 65,536 symbols up to the last of them. A billion bases with 1.7 million marked stretches take 257 MB.

## What's proved
These hold for calls that return. It isn't proved that no call panics: indexes and sums that aren't proved are checked at run time.
- `mark` and `unmark` change nothing but marks. If they or `mark_all` refuse a range, nothing changes.
- Each call that takes a range refuses exactly those that are backward or outside the sequence. `windows_in` also refuses a window size that's below 1 or above the alphabet's `max_window_size()`.
- Runs of exceptions are always in order, never overlap, and are merged where they can be. The helpers that move and reverse them keep what each position has. The lookups by their directory find exactly the runs that are in a range.
- `get` returns an exception's own symbol, and never the filler beneath it. That packing records each exception is only tested.
- `Opposites.of` refuses exactly the pairs that conflict. Otherwise each pair works both ways, and each symbol is the opposite of its opposite.
- At every width, the right word and lane are found for a position, and the bit tricks on a word put each code in the right place when they splice or reverse it, and flag exactly the codes that aren't zero.

## What's only tested
The loops over words aren't proved, so neither are the answers of packing, unpacking, slicing, joining, reversing, mapping, counting, comparing or windows. Nor are the choice of alphabet, the lowercase calls, and which positions are marked after any call, including `mark` and `unmark`. They're tested against plain versions that go symbol by symbol, on generated data at every width, and with equal and different alphabets. Copying and comparing words are tested at every pair of alignments. test/jobs.stet runs sequences that are shared among the cores, at every width, and test/large.stet runs one of more than 2^32 symbols.
