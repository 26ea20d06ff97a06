# Notes

## Open questions about the spec
- **Must a store stay quick when its seed is known?** The spec doesn't say, and today it doesn't
  (README.md has the times). Programs that share content-defined chunks have to share a seed. A second,
  secret seed for the hash table would stop the worst case, which is adding, but would be one more
  argument of `Store.new`. Edits of crafted items would still be slow.
- **Should copying out too many items fail, instead of panicking?** Today `items`, `items_in`, `text`
  and `pieces_at` run out of memory. They could take a limit and fail with `TooLong`, which each caller
  would then have to handle.
- **Must another store's handle always be refused?** The spec only speaks of one store. With seed 2027,
  a new store gives "pay Ann 126822" the handle that another gives "pay Ann 113593", so each reads the
  other's as its own. An identity in each store and handle would stop that, but the caller would have
  to supply it, and a copy of a store would share it.
- **What is an item?** The spec doesn't say. An item is any `Int`, which covers bytes, characters,
  token numbers and hashes. A caller with richer items numbers them first.
- **Is memory ever given back?** The spec says that old handles keep their contents, and has no way
  to release one. So a store only grows, until it's dropped.
- **Which version does the benchmark's editor read and index?** The tuning ticket didn't say, so
  bench/load.stet uses the last one. Old versions are slower to index, since less of them is cached.

## Rules that must always hold
1. Two handles from one store are equal exactly when their contents are, whatever edits made them.
2. An old handle never changes its contents.
3. A split or a join loses no item, adds none and reorders none.
4. An index, a comparison or a shared prefix or suffix gives the answer that a plain list would.
5. Piece boundaries depend on the contents and the seed alone, and not on what the store did before.
6. A split or a join only reparses near the cut, so a long sequence costs little more than a short
   one.
7. No handle can damage a store. One that `has` accepts is that store's own in every part.

## Other rules
- A handle's value depends on the order in which a store met its pieces. So handles from two stores
  can't be compared, even if the seeds are the same.
- A copy of a store accepts the handles that were made before the copy. After that they're two
  stores.
- A piece records its round in 16 bits, so a parse of more than about 131,000 rounds panics. The
  longest sequence takes about 310, and each collision of fingerprints adds up to 512, so it would take
  pieces that were crafted to collide under 256 different hashes.
