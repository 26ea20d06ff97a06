# Loading bytes that you aren't sure of
[README.md](../README.md#saving-and-loading) shows how to save and load. This page is about bytes that
someone else wrote, or that may have been saved with another seed. All that it says of time and memory
depends on a [random, secret seed][seed].

## Other people's bytes
**Load these with `store.load_limited(bytes, max_new_pieces)`.** A load without a limit can take
hundreds of times its bytes in memory. One file of 3.9 MB, which anyone could write, adds 12.8 million
pieces and takes 488 MB. A limit of 100,000 refuses it in 0.1 s and 75 MB.

**They also need a [secret seed][seed], even with a limit on pieces.**

`load_limited` works like this:
- It gives the handles that `load` would, or else fails and changes nothing. It never adds more pieces
  than the limit, spare ones included. The limit is from 0 up, and a negative one causes a panic.
- It fails with `TooManyPieces` exactly when loading the bytes into a new store with the same seed
  would make more pieces than the limit. **So it fails even if they'd fit because your store already
  has some of the pieces.** Bytes that `load` refuses fail with `CantLoad`, whatever the limit.
- A refusal's time and memory follow the limit and the number of bytes, however large the store, given a
  [secret seed][seed].
- A success takes 1.2 to 1.9 times as long as `load`. If the store already has the pieces, `load` gains
  more from that, so it's 1.4 to 2.2 times for text, and up to 2.7 for items that all differ.

To choose a limit:
- **Allow for the largest save that you mean to accept.** Load one into a new store, read
  `piece_count()`, and leave some room, since it varies with the seed. Use a seed other than the one
  that saved it, as [the measured history](measurements.md#saving-and-loading) then needs three times the
  pieces. One sequence needs up to about 2 pieces an item, or 0.2 for that history's text, and each
  keystroke there adds about 100.
- **Check that you can spare the memory.** The store keeps about 35 bytes for each new piece, and up to
  32 more for packed items. The load takes twice that while it runs.
- **Limit the number of bytes too.** However few pieces they add, handwritten ones have taken 60 times
  their size in memory, and 4 s a megabyte.

The limit is on pieces, and not on items. Two pieces can hold 2^63 - 1 items, so test `size` before you
copy a sequence out, as README.md's history example does.

## Asking about the seed
`store.matches_seed(bytes)` says, before you pay for a load, whether the bytes were saved with this
store's seed. After a no you can try your other seeds, each with a new store, or load anyway and plan
the extra save and load.

- Bytes that were saved with the seed always get a yes, whichever store saved them and whatever this
  one holds. Asking changes nothing. Bytes that `load` refuses fail with `CantLoad` here too.
- It works on bytes that any release has saved. They don't have the seed in them, so it checks that
  each piece ends where this seed would end it.
- **Another seed's bytes also get a yes if both seeds cut them alike.** Then they're the very bytes
  that this seed would save, and cost nothing extra to load. That's always so for an empty list or
  "aaab", and common for a few items or a repeat of a few. In a million trials each, another seed said
  yes to "the" 50% of the time, to "la" repeated 100 times 38%, to 10 characters of a sentence 0.1%, and
  to 20 characters never.
- It checks every piece, but only for the first 128 rounds of the parse, which make pieces of about 100
  million items. Two seeds that cut alike through all of those count as the same.
- Handwritten bytes may get either answer, so a yes doesn't show that the writer knew the seed.
- Its time and memory follow the number of bytes, however long the sequences are and however large the
  store.
- A yes doesn't make other people's bytes safe to load. They still need a limit, and a [secret seed][seed].

[seed]: ../README.md#keep-the-seed-random-and-secret
