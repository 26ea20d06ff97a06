# Measurements
These ran on one core of a shared virtual machine, where times vary by up to a factor of two. If
other people choose the items or the bytes, the figures only hold with a [random, secret seed][seed].

## Editing and comparing
bench/workload.stet is the workload of an editor and a symbolic tool. It takes 2 to 4 s and about
380 MB, where the plain version takes 8 to 11 s and 648 MB. These are the two while the machine was busy:

| | Plain | Now |
|-|-|-|
| Add 5 million characters | 624 ms | 202 ms |
| Type 200,000 characters and deletions | 2,609 ms | 676 ms |
| Move 20,000 blocks | 1,261 ms | 361 ms |
| Find each version's shared prefix and suffix | 556 ms | 281 ms |
| Compare each version with an earlier one | 180 ms | 94 ms |
| Read 10,000 ranges of the last version | 859 ms | 67 ms |
| Index it at a million positions | 1,796 ms | 694 ms |
| Add 100,000 terms | 651 ms | 323 ms |
| Join and slice 100,000 more | 398 ms | 208 ms |
| Remove duplicates, and sort | 1,650 ms | 112 ms |

bench/main.stet times each call at scattered places, with random bytes as items:

| | 1 million items | 20 million items |
|-|-|-|
| `add`, for the whole sequence | 0.05 s | 1 to 2 s |
| `replace`, `split` or `join` | 4 µs, and about 25 new pieces | 8 µs, and about 35 new pieces |
| `compare`, `shared_prefix` or `shared_suffix` | 1 µs | 2 µs |
| `get`, before any edit | 0.1 µs | 1 µs |

bench/unusual.stet has tiny stores, 64-bit items, long repeats and enormous sequences. Only
`pieces_at` is slower there than in the plain version, taking twice as long, since it makes each handle's key.

## Saving and loading
bench/history.stet types 100,000 keystrokes into 5 million characters, which leaves a store of 3.8
million pieces and 138 MB. Each load is a new run, and its memory is the whole program's.

| | The last version | All 100,001 versions |
|-|-|-|
| Saved bytes | 4.1 MB | 15.6 MB |
| Time to save | 0.1 to 0.2 s | 0.4 to 0.7 s, with a peak of 297 MB |
| Time to load with the same seed | 0.4 s | 2 s |
| Pieces and memory after that | 1.0 million, 60 MB (peak 91 MB) | 3.8 million, 146 MB (peak 267 MB) |
| Time to load with another seed | 0.4 s | 5 to 7 s |
| Pieces and memory after that | 1.1 million, 63 MB (peak 94 MB) | 11.4 million, 388 MB (peak 512 MB) |
| Peak memory with `load_limited`, for the same seed and another | 115 MB, 142 MB | 303 MB, 843 MB |
| Time for `matches_seed` to say yes | 0.1 s (peak 63 MB) | 0.3 to 0.4 s (peak 237 MB) |
| Time for it to say no | 0.03 s | 0.1 s |

The last version is then at least as quick to read as it was in the store that saved it.

The times for `matches_seed` are with AVX-512. With no vector code, a yes for all versions took 0.7 to
0.9 s.

[seed]: ../README.md#keep-the-seed-random-and-secret
