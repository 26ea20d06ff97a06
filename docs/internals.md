# How it works
A sequence starts as a row of single items. Odd rounds collapse each run of equal pieces into one.
In even rounds each piece tosses a coin, from the seed and a hash of its contents, and heads followed
by tails becomes a pair. The rounds go on until one piece is left, and its number is the handle.

A table numbers the pieces by their exact parts and never by a hash alone, so there are no false
matches. Whether two neighbors merge depends on those two alone, so an edit only reparses a few
pieces in each round, and there are about 5 rounds for each doubling of the length. For other people's
items, that needs a [random, secret seed](../README.md#keep-the-seed-random-and-secret).

These make it quick, and none of them changes where a piece ends:

| In internal/ | What it does |
|-|-|
| tosses.stet, pieces/tracks.stet, boundary.stet | A piece remembers the coins along its edges, so a few bit operations say in which round two pieces merge. |
| row.stet | An edit goes straight from one merge to the next, instead of through every round. |
| batch.stet | New items are parsed a few thousand at a time. |
| pieces.stet, numbering.stet | A piece links to its first parent, so most new pieces never touch the hash table. |
| shapes.stet, packed.stet, pieces/packing.stet | A query reads 12 bytes a piece, and stops at the first piece whose items are packed. |
| pieces/prefetching.stet | An edit or a comparison asks the processor for the pieces that it's likely to need next. |
| sort_key.stet | A handle has its first few items in it, which settles most comparisons. |
| ranks.stet | `has` finds a handle among those that the store has issued, without a search. |
| boundary.stet, loading.stet | A load checks a saved pair along the two edges that touch, and only reparses if that fails. |
| planning.stet | A load parses a *stretch*, which is a short and mostly new piece, as `add` does, so its items are packed. |
| trial.stet | `load_limited` loads into a table of its own, and copies the pieces over instead of parsing again. |
| cuts.stet | `matches_seed` checks 64 tosses of a saved piece at once, and needs no table. |

internal/plain/ is the same package written plainly. It isn't built into your program, and nor is
internal/proofs/, which has each module's lemmas.
