# Notes

## Open questions about the spec
None.

## Rules that must always hold
1. Two handles from one store are equal exactly when their contents are, whatever edits made them.
2. An old handle never changes its contents.
3. A split or a join loses no item, adds none and reorders none.
4. An index, a comparison or a shared prefix or suffix gives the answer that a plain list would.
5. Piece boundaries depend on the contents and the seed alone, and not on what the store did before.
6. A split or a join only reparses near the cut, so a long sequence costs little more than a short
   one.
7. No handle can damage a store. One that `has` accepts is that store's own in every part.
8. What's loaded has exactly the items that were saved, in the same order, whatever either store's
   seed or history.
9. No bytes can damage a store. A load gives ordinary handles, or else fails and changes nothing.
   If the seed is random and secret, then apart from a store's own limits, it never panics, hangs, or
   takes memory for a count that the bytes merely state. That needs such a seed even with a limit on
   pieces, since bytes that were written for a known one can stall a load for minutes.
10. Saved bytes depend on the seed and the listed contents alone, and don't have the seed in them.
    They take at most 16 bytes for each distinct piece, 8 for each entry in the list, and 64 more.
11. Bytes that any release has saved load in every later one.
12. Bytes that were saved with a store's seed, by any release, get a yes from its `matches_seed`.
13. Whatever the bytes, `matches_seed` leaves the store as it was, and fails exactly when a load would.
14. A run of README.md's history example that exits with 0 has kept its edit.
15. Whatever the bytes, a load with a limit adds no more pieces than that, and gives exactly the saved
    items or leaves the store as it was. It's only quick with a random, secret seed, as in rule 9.
16. A load with a limit gives the handles that `load` would whenever a new store with the same seed would
    keep within it. Bytes that `load` refuses fail in the same way, whatever the limit.

## Other rules
- Seeds that save the very same bytes both get a yes from `matches_seed`. The format has no mark of the
  seed, and won't get one.
- A save's time doesn't depend on the rest of the store.
- Handwritten bytes may have a piece twice, a piece that no entry needs, or a padded number. A piece
  that no entry needs isn't added, but the load still fails if it's malformed or too long.
- A handle's value depends on the order in which a store met its pieces. So handles from two stores
  can't be compared, even if the seeds are the same.
- A copy of a store accepts the handles that were made before the copy. After that they're two
  stores.
- A piece records its round in 16 bits, so a parse of more than about 131,000 rounds panics. The
  longest sequence takes about 310, and each collision of fingerprints adds up to 512, so it would take
  pieces that were crafted to collide under 256 different hashes.
