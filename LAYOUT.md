# The layout of a saved sequence
This is version 1. Every later release loads it.

A saved form is a header, an alphabet, an index and some blocks, in that order and with nothing between or after them. Numbers are unsigned and little-endian, and offsets count from the form's first byte.

The header, the alphabet, each entry of the index and each block end with a 4-byte **checksum** of their other bytes. That's the CRC-32 of gzip and PNG, continued from a *seed*, as in Python's `zlib.crc32(bytes, seed)`. The header and the alphabet have the seed 0. A block and its entry have the low 32 bits of the block's number, so they don't pass in another's place.

## Header
| Offset | Bytes | What |
|-|-|-|
| 0 | 8 | The signature: the byte 0x89, and then `smalseq` |
| 8 | 2 | The version, 1 |
| 10 | 2 | The number of symbols in the alphabet, up to 256 |
| 12 | 8 | The *size*, which is the number of symbols in the sequence |
| 20 | 8 | The *length* of the whole form in bytes |
| 28 | 4 | Checksum |

Every version will start with the same signature and its own number. The size and the length are each at most 2^56.

## Alphabet
At offset 32 are the alphabet's symbols, a byte each and in strictly ascending order, and then a checksum. A symbol's *code* is its place there, counting from 0. The rest of the layout follows from these:

- The *width* is the fewest bits, but at least 1, that hold every code.
- A 64-bit word has 64 / width *lanes*, rounded down.
- The sequence is cut into *blocks* of 512 × lanes symbols, numbered from 0. That's 16,384 for DNA. The last may be shorter but isn't empty, so an empty sequence has none.

## Index
There's an entry of 12 bytes for each block but the first, in order. It has the block's offset in 8 bytes, and then a checksum. The first block starts right after the index. Each ends where the next starts, and the last at the form's length.

## Block
A block holds its symbols as if they were a whole sequence. Its positions count from its own first symbol, and a run or a marked stretch that crosses blocks has a part in each. So a range can be read from just the blocks that it touches.

| Bytes | What |
|-|-|
| 2 | The number of runs |
| 8 each | The words: the block's number of symbols / lanes, rounded up |
| 5 each | The runs: a start and an end of 2 bytes each, and then a symbol |
| 4 each | The marked stretches, up to the checksum: a start and an end of 2 bytes each |
| 4 | Checksum |

**Words** hold a code for each symbol, with the first highest. The code at position p is `(word >> shift) % 2^width`, where word is number p / lanes, and shift is `(lanes - 1 - p % lanes) × width`. A symbol that isn't in the alphabet has the filler, 0. Every bit that isn't part of a code is 0: the spare ones at the top of a word, and the lanes after the last symbol.

**Runs** cover just the symbols that aren't in the alphabet. Each goes from its start up to but not including its end. They're in order, aren't empty, don't overlap and stay inside the block. Two that touch have different symbols.

**Marked stretches** cover just the marked positions, in the same way, and no two of them touch.

A sequence has only one form that keeps all these rules, and a form that breaks any of them is damaged.

## An example
This is `acgNNnnTTaRC`, with the alphabet `ACGT` and its lowercase as marks. It has one block, and so no index.

```text
89 73 6d 61 6c 73 65 71              signature
01 00 04 00                          version 1, and 4 symbols in the alphabet
0c 00 00 00 00 00 00 00              size 12
4c 00 00 00 00 00 00 00              length 76
bb 43 30 c2                          checksum
41 43 47 54 f2 9f 0e a3              A, C, G and T, and a checksum
02 00                                2 runs
00 00 00 00 00 c1 03 18              the word 0x1803c10000000000
03 00 07 00 4e 0a 00 0b 00 52        N at 3..7, and R at 10..11
00 00 03 00 05 00 07 00 09 00 0a 00  marks at 0..3, 5..7 and 9..10
c6 be 31 0c                          checksum
```
