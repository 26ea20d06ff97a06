# sequences
Sequences that can be split and joined, while equal contents always get the same handle. So `==` on
two handles says at once whether two long sequences are the same, however each was put together,
and a handle can be the key of a Map or a Set. An edit returns a new handle and leaves the old ones
as they were.

Add it to a program with `stet add PATH/TO/THIS/FOLDER local/sequences`.

```stet
import local/sequences { Store, code_points }

fn main() {
  var store = Store.new(2027)  // Any seed will do.
  draft = store.add_text("the quick brown fox")

  retyped = store.replace(draft, 10, 15, code_points("red"))
  (start, _) = store.split(draft, 10)
  pasted = store.join(start, store.add_text("red fox"))

  Console.print("{retyped == pasted}")  // true
  Console.print("{store.shared_prefix(draft, pasted)}")  // 10
  Console.print("{store.compare(draft, pasted)}")  // less
}
```

demo/main.stet is a longer example. Build it with `stet build demo/main.stet -o tmp/demo`.

## Calls
An item is any `Int`. A text is stored as its code points, so its positions count characters.

| Method of `Store` | What it returns |
|-|-|
| `add(items)`, `add_text(text)` | The handle for these items. `sequences.empty` is the one for none. |
| `join(a, b)` | a's items, and then b's |
| `split(a, at)` | The items before `at`, and the rest |
| `slice(a, from, to)` | The items in `from..to` |
| `replace(a, from, to, items)` | a with `items` in place of `from..to`, which also inserts and deletes |
| `size(a)`, `get(a, index)` | The number of items, and one item, or none if it's out of range |
| `items(a)`, `items_in(a, from, to)`, `text(a)` | A copy of the items. `text` is none if one isn't a character. |
| `compare(a, b)` | `:less`, `:equal` or `:greater`, in dictionary order |
| `shared_prefix(a, b)`, `shared_suffix(a, b)` | The length of the longest that they have in common |
| `pieces_at(a, round)` | The handles of a's pieces at the end of a round, which make content-defined chunks |
| `has(a)`, `piece_count()` | Whether a handle is this store's, and how many pieces the store holds |

- A position outside the sequence fails with `OutOfRange`. More than 2^63 - 1 items fails with
  `TooLong`. A call that fails changes nothing.
- Use a handle only with the store that made it. Another store's handle causes a panic, except about
  once in 2^32 times, or if this store gave the same handle to the same items.
- A store only grows, by about 60 bytes for each piece, up to 2^32 - 1 pieces. To drop old versions,
  add the items that you still need to a new store.
- If other people choose the items, use a random seed and keep it secret. Someone who knows it can
  make a sequence slow to edit, but can't cause a wrong answer.

## How it works
A sequence starts as a row of single items. Odd rounds collapse each run of equal pieces into one.
In even rounds each piece tosses a coin, from the seed and a hash of its contents, and heads followed
by tails becomes a pair. The rounds go on until one piece is left, and its number is the handle.

A table numbers the pieces by their exact parts and never by a hash alone, so there are no false
matches. Whether two neighbors merge depends on those two alone, so an edit only reparses a few
pieces in each round, and there are about 5 rounds for each doubling of the length.

## Speed
These are from bench/main.stet, with random bytes as items. It ran on one core of a shared virtual
machine, where times vary by up to a factor of two.

| | 1 million items | 20 million items |
|-|-|-|
| `add`, for the whole sequence | 0.3 s | 8 s |
| `replace`, `split` or `join` | 25 µs, and about 25 new pieces | 30 µs, and about 35 new pieces |
| `compare`, `shared_prefix` or `shared_suffix` | 5 µs | 7 µs |
| `get` | 2 µs | 4 µs |

## What's proved
These hold for every seed and every series of calls, even if hashes collide.
- Two handles from one store are equal exactly when their contents are.
- No call changes the contents of an old handle.
- `add`, `join`, `split`, `slice` and `replace` give exactly the items that they would on a list. They
  fail only for a position that's out of range or a result that's too long, and then change nothing.
- `size`, `get`, `items`, `items_in`, `compare`, `shared_prefix` and `shared_suffix` give the answers
  that a list would.
- Two stores with the same seed cut the same contents into the same pieces, in every round, whatever
  either did before.

The claims are in sequences.stet, and internal/trees.stet says why there's only one parse.

## What's only tested
- That calls return, and don't panic. The proofs are about the calls that do. How many rounds a parse
  takes depends on the coins, so it's only few with overwhelming probability.
- That an edit stays near the cut, and that a comparison skips what's shared. The tests edit and
  compare sequences of 2^62 items and more, and count the pieces that an edit adds.
- Turning text into code points, and back.
- That `has` notices another store's handle. It's checked on every call.

The tests also compare the calls with plain lists, and the boundaries with a plain parser, and they
make fingerprints collide on purpose.
