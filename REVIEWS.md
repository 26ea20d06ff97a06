# Reviews

## 2027-01-08, at d69409c
**No bug found.**

### What I tried
All of it ran natively, through callers that aren't committed. I didn't try the package in a web page.
- 18,801 histories of 60 edits against plain lists, with extreme items, long repeats, lists of about
  4,000 items and seeds that make a salt 0. Each was rebuilt in another order to compare its saved
  bytes, and loaded with its own seed and with a second one.
- 9,127 histories of 250 edits on sequences of up to 2^63 - 1 items: rejoining splits, checking shared
  prefixes and suffixes by slices, reading at both ends, and saving through a second seed and back.
- 32 million tiny saves, and all of the above, asked about with a second seed. `matches_seed` said yes
  exactly when that seed saved the same bytes.
- Every Unicode character in one text, shifted so that characters straddle `add_text`'s chunks.
- Times for 14 kinds of 10 million items (such as periodic, Thue-Morse, all distinct, and differing only
  in high bits), for 200 million random items, and for a million keystrokes at the start, middle or end.
  No add, edit, sort, save or load was out of proportion.
- Handwritten bytes: chains a million deep, nested runs, 5 million entries, counts near 2^64, overlong
  numbers, and a piece that's its own part. Each loaded within 3 s, or failed with `CantLoad`.
- slow/importer.sh, which runs README.md's examples, and `stet release` and the demo. All pass.

### Gaps for the owner to decide
README.md names each of these, so none counts as a bug. The most harmful is first.
1. **A tiny file can stop a program that reads what it loaded.** 2^40 copies of "a" save as 22 bytes.
   They load, and `text` then runs out of memory. README.md says to test `size` first, but its history
   example calls `text` on each loaded version without doing so. Should it, or should `load` take a limit?
2. **A known seed lets chosen items stall a store.** Adding 200,000 items that I chose for seed 1 took
   33 s with that seed, and 45 ms with seed 2. Nothing stops a caller from writing `Store.new(1)`.
3. **A load's memory is in proportion to its bytes, but the factor can be large.** 0.9 MB of handwritten
   runs of enormous pieces took 236 MB, or about 260 times its size, where README.md's history takes 17
   to 33 times. I didn't search for the worst. A server has to limit the bytes with that in mind.
4. **Another store's handle can read the wrong text, with no panic.** One new store with seed 1 adds
   "invoice 0134438", and another adds "invoice 0306389". Given the first's handle, the second returns
   "invoice 0306389". Finding that pair took 306,390 stores, which fits the stated odds.
5. **`matches_seed` often says yes to another seed's tiny save.** Of 10,000 other seeds, 4,942 said yes
   to "the", 2,467 to "la" a million times, 1,321 to "hello" and 7 to "hello world". The load costs no
   more, but an editor that tries its seeds in turn may pick the wrong one. This is NOTES.md's question.
