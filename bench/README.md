# Measured times
These are nanoseconds a symbol, for a billion bases on an AMD EPYC. main.stet measures them.

| Cores | Choose an alphabet | Pack | Unpack | Slice | Count | Mismatches | The same, across alphabets | Windows |
|-|-|-|-|-|-|-|-|-|
| 1 | 0.08 | 0.10 | 0.32 | 0.02 | 0.008 | 0.014 | 0.18 | 0.4 |
| 4 | 0.02 | 0.03 | 0.08 | 0.008 | 0.003 | 0.004 | 0.05 | 0.4 |

mapper.stet times a read mapper's work on the same machine, which takes about 6 seconds:

| Work | Time |
|-|-|
| Packing a line of 60 bases, with its lowercase | 19 ns |
| Counting the symbols in a bin of 1,000 | 40 ns |
| Comparing a probe of 20 with the next place | 4 ns |
| A read of 150: packing it, its windows, comparing both strands with a scattered place, and slicing that out | 420 ns, of which nearly half is one wait for memory |

A billion bases with 1.7 million marked stretches load in a third of the time that their text takes to pack, on one core or four. Saving and `load_range` use one core, and so do `repacked`, `append` and `join` where they change a part's alphabet. loading.stet compares them on other data. Packing can be the quicker for under about 500 symbols, where loading's checks add some 50 ns, or where about half of the symbols are separate exceptions.

A window on both strands takes about four times as long as an ordinary one, whatever its size.

A million calls of `mark` among four million stretches take a minute or more, where one `mark_all` takes a fraction of a second. In three billion bases, marking and at once clearing a million places all along takes about 20 seconds, against under 0.1 near the start. Just marking them in order takes about 7 seconds if one mark comes after them, and under 0.1 if none does.
