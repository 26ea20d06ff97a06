# Reviews

## 2027-01-08, at d69409c
**No bug found.**

### What I tried
All of it ran natively, through callers that aren't committed. I didn't try the package in a web page.
- 18,801 histories of 60 edits against plain lists, with extreme items, long repeats, lists of about
  4,000 items and seeds that make a salt 0. Each was rebuilt in another order to compare its saved
  bytes, and loaded with its own seed and with a second one.
- 9,127 histories of 250 edits on sequences of up to 2^63 - 1 items: rejoining splits, checking shared
  prefixes and suffixes by slices, reading at both ends, and saving through a second seed and back.
- 32 million tiny saves, and all of the above, asked about with a second seed. `matches_seed` said yes
  exactly when that seed saved the same bytes.
- Every Unicode character in one text, shifted so that characters straddle `add_text`'s chunks.
- Times for 14 kinds of 10 million items (such as periodic, Thue-Morse, all distinct, and differing only
  in high bits), for 200 million random items, and for a million keystrokes at the start, middle or end.
  No add, edit, sort, save or load was out of proportion.
- Handwritten bytes: chains a million deep, nested runs, 5 million entries, counts near 2^64, overlong
  numbers, and a piece that's its own part. Each loaded within 3 s, or failed with `CantLoad`.
- slow/importer.sh, which runs README.md's examples, and `stet release` and the demo. All pass.

### Gaps for the owner to decide
README.md names each of these, so none counts as a bug. The most harmful is first.
1. **A tiny file can stop a program that reads what it loaded.** 2^40 copies of "a" save as 22 bytes.
   They load, and `text` then runs out of memory. README.md says to test `size` first, but its history
   example calls `text` on each loaded version without doing so. Should it, or should `load` take a limit?
2. **A known seed lets chosen items stall a store.** Adding 200,000 items that I chose for seed 1 took
   33 s with that seed, and 45 ms with seed 2. Nothing stops a caller from writing `Store.new(1)`.
3. **A load's memory is in proportion to its bytes, but the factor can be large.** 0.9 MB of handwritten
   runs of enormous pieces took 236 MB, or about 260 times its size, where README.md's history takes 17
   to 33 times. I didn't search for the worst. A server has to limit the bytes with that in mind.
4. **Another store's handle can read the wrong text, with no panic.** One new store with seed 1 adds
   "invoice 0134438", and another adds "invoice 0306389". Given the first's handle, the second returns
   "invoice 0306389". Finding that pair took 306,390 stores, which fits the stated odds.
5. **`matches_seed` often says yes to another seed's tiny save.** Of 10,000 other seeds, 4,942 said yes
   to "the", 2,467 to "la" a million times, 1,321 to "hello" and 7 to "hello world". The load costs no
   more, but an editor that tries its seeds in turn may pick the wrong one. This is NOTES.md's question.

## 2027-01-08, at d74358a (second review)
**No bug found.**

### What I tried
I looked where the review above didn't, through callers that aren't committed.
- Other targets. The tests pass as JavaScript (101) and as Wasm (99, with 2 that can't run there). In a
  page's test, I typed, undid, and saved and loaded twice, and edits of 6 × 10^18 items gave the native
  answers and bytes. There was no Chromium, so it's still untried in a real browser.
- A reader and a writer in Python, made from README.md's format. 227,581 handwritten files of up to
  2^63 - 1 items were loaded, edited, compared and saved, in stores that were copied along the way, and
  checked against a rope with hashes. Items and counts were at the edges of each packed width.
- 2.3 million damaged saves with the check value put right, of which 791,233 were still valid. `load`
  and `matches_seed` refused just those that the Python reader did, and the rest loaded its items.
- 71,362 histories of items whose fingerprints collide, against lists, and through two seeds.
- The 100,000-keystroke history saves the same bytes before the ticket (28cf4e9), now, and without
  AVX-512. The old bytes get a yes in under a fifth of a load's time. bench/load.stet is as quick as it was.
- Times for many ties: sorting, saving and loading every rotation and suffix of four repetitive
  sequences of about 200,000 items, and adding 2 million pairs in each of 7 patterns, with 4 seeds.
  200,000 tiny saves and loads in a store of 5 million pieces. None was out of proportion.
- Rejoining the pieces from `pieces_at` in each of 140 rounds, and eight tasks that read and copy one store.
- README.md's history example with its history or its seed cut short, where it stops and leaves the
  history alone, and with the history behind a link.

### Gaps for the owner to decide
None counts as a bug: README.md names the first three, and the last is in an example. The worst is first.
1. **With a known seed, 408 KB of handwritten bytes took 131 s to load,** and 0.04 s with another seed.
   Half as many took 18 s. They hold 20,000 pairs of items that all have one fingerprint under seed 1,
   such as (2, -3420469398317512069) and (4, -2547689252215392818), each joined onto all those before
   it. The same items take 0.14 s to `add`, and what `save` writes for them loads in 0.11 s. README.md
   warns of crafted items, with a figure of 12 s for this size. But "Bytes may come from anyone" and
   NOTES.md's "never hangs" (rule 9) don't say that they depend on a secret seed. Should they?
2. **One saved sentence gives away a seed that isn't random.** From a save of "The quick brown fox jumps
   over the lazy dog.", `matches_seed` picked 20270108, and no other, out of the first 21 million seeds
   in 68 s. So a server that has such a seed, and both sends and accepts saves, is open to gap 1.
3. **A load's memory can be 420 times its bytes,** where the review above found 260, and it needs no
   knowledge of the seed. 390 KB took 164 MB. It was 100 blocks, each with 30 new items and then 62
   layers of 30 random pairs from the layer below. That may still not be the worst.
4. **Two runs of the history example at once lose edits, with no warning.** Of eight runs that were
   started together, all exited with 0, and only two or three sentences were kept. It takes no lock,
   and doesn't say that it needs one.
