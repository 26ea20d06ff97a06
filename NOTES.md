# Notes

## Rules that must always hold
1. Two handles from one store are equal exactly when their contents are, whatever edits made them.
2. An old handle never changes its contents.
3. A split, a join, an index, a comparison or a shared prefix or suffix gives the answer that a plain
   list would. No item is lost, added or reordered.
4. Piece boundaries depend on the contents and the seed alone, and not on what the store did before.
5. A split or a join only reparses near the cut, so a long sequence costs little more than a short
   one.
6. No handle can damage a store. One that `has` accepts is that store's own in every part.
7. No bytes can damage a store. A load gives ordinary handles for exactly the items that were saved, in
   the same order, whatever either store's seed or history, or else it fails and changes nothing. With a
   limit, it adds no more pieces than that, and gives `load`'s handles whenever a new store with the same
   seed would keep within it. Bytes that `load` refuses fail in the same way, whatever the limit.
8. If the seed is random and secret, then apart from a store's own limits, a load never panics, hangs,
   or takes memory for a count that the bytes merely state. That needs such a seed even with a limit on
   pieces ([README.md says why](README.md#keep-the-seed-random-and-secret)).
9. Saved bytes depend on the seed and the listed contents alone, and never have the seed or a mark of it
   in them. They take at most 16 bytes for each distinct piece, 8 for each entry in the list, and 64 more.
10. Bytes that any release has saved load in every later one.
11. `matches_seed` says yes to bytes that any release saved with the store's seed. Whatever the bytes, it
    leaves the store as it was, and fails exactly when `load` would.
12. A run of README.md's history example that exits with 0 has kept its edit.

## Other rules
- A save's time doesn't depend on the rest of the store.
- Handwritten bytes may have a piece twice, a piece that no entry needs, or a padded number. A piece
  that no entry needs isn't added, but the load still fails if it's malformed or too long.
- A handle's value depends on the order in which a store met its pieces. So handles from two stores
  can't be compared, even if the seeds are the same.
- A copy of a store accepts the handles that were made before the copy. After that they're two
  stores.
- Only pieces that were crafted to collide under 256 different hashes can reach the panic at about
  131,000 rounds, which is all that a piece's 16 bits can record. The longest sequence takes about 310
  rounds, and each collision of fingerprints adds up to 512.
