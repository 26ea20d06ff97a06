# sequences
This Stet package stores sequences that can be split and joined, and always gives equal contents the
same handle. So `==` on two handles says at once whether two long sequences are the same, however each
was put together, and a handle can be the key of a Map or a Set. It's for editors and symbolic tools
that keep many versions and compare them. An edit returns a new handle, and leaves the old ones as they
were.

An item is any `Int`. A text is stored as its code points, so its positions count characters. A `Store`
merges a sequence's items, round by round, into larger and larger *pieces*, and keeps each distinct piece
once. The store's *seed* is a number that decides where the cuts between pieces fall.

## Getting started
In an empty folder, make a program and add the package to it:

```sh
stet new . tool empty
stet add PATH/TO/THIS/FOLDER local/sequences
```

Put this in src/main.stet. It makes the same text by two different edits, and compares the results.

```stet
import local/sequences { Store, code_points }

// allow(slow-guard): each call checks its handles, which is quick.
fn main() {
  // Any seed gives the same answers. A secret one keeps hostile input from making calls slow.
  var store = Store.new(u64(Random.below(Int.max_value())))
  draft = store.add_text("the quick brown fox")

  retyped = store.replace(draft, 10, 15, code_points("red"))
  (start, _) = store.split(draft, 10)
  pasted = store.join(start, store.add_text("red fox"))

  Console.print("{retyped == pasted}")  // true
  Console.print("{store.shared_prefix(draft, pasted)}")  // 10
  Console.print("{store.compare(draft, pasted)}")  // less
}
```

Run `stet release` and then `out/main`, which prints `true`, `10` and `less`. A release proves the
package's claims again, so the first takes most of a minute on four cores.

demo/main.stet is a longer example. Build it in the package's folder with
`stet build demo/main.stet -o tmp/demo`.

If other people will choose your items or give you saved bytes, use a [random, secret seed][seed].

## What's proved
These are proved of the code that you run, for every seed and every handle that a store's `has` accepts
as its own, even if hashes collide. They say what a call gives if it returns, and nothing about its time
or memory.

- Two handles from one store are equal exactly when their contents are.
- No call changes the contents of an old handle, makes `has` refuse it, or changes the seed.
- `add`, `join`, `split`, `slice` and `replace` give exactly the items that they would on a list, and
  `has` accepts the handles that they return.
- `size`, `get`, `items`, `items_in`, `compare`, `shared_prefix` and `shared_suffix` give the answers
  that a list would.
- `add_text` and `code_points` give a text's code points. `text` turns code points back into text,
  and is none exactly when an item isn't a character.
- `split`, `slice`, `replace` and `items_in` fail with `OutOfRange` exactly when a position is outside
  the sequence, or a range ends before it starts. Otherwise, `join` and `replace` fail with `TooLong`
  exactly when the result would have more than 2^63 - 1 items. A call that fails changes nothing.
- The pieces from `pieces_at` make up the whole sequence, in order. Two stores with the same seed cut
  the same contents into the same pieces, in every round, whatever either did before.

These are proved of saving and loading:

- What `save` returns loads into any store, whatever its seed or history, and gives exactly the items
  that were saved, in the same order.
- `load` fails with `CantLoad` exactly when the bytes aren't in [the format](docs/format.md), and then
  changes nothing. Otherwise it gives the items that they describe, as handles that `has` accepts. No
  bytes can make a store break any of these rules. But they can stall a load, even with a limit on
  pieces, unless the store has a [secret seed][seed].
- Whatever the bytes, `load_limited` adds no more pieces than its limit, and either gives the items that
  they describe or fails and changes nothing. It fails with `CantLoad` exactly when `load` would, and its
  only other failure is `TooManyPieces`. Two stores with the same seed refuse the same bytes at the same
  limit.
- `matches_seed` says yes to what any store with the same seed has saved, and fails exactly when `load`
  would. Two stores with the same seed give the same answer for any bytes. It can't change the store.
- The first step of a load and of `matches_seed`, which checks the format, always ends and never panics,
  whatever the bytes. That isn't proved of the work that follows it.

The main claims are in sequences.stet. proved.stet uses them as a caller would, to prove such things as
that joining the halves of a split gives the old handle.

## What's only tested
`stet test --scripts` runs the tests for all of these.

- Calls return, and only panic as [listed below](#limits-and-panics). How many rounds a sequence takes is
  a matter of chance, so it's only few with overwhelming probability, given a [secret seed][seed].
- An edit stays near the cut, and a comparison skips what's shared. tests/locality.tests counts the pieces
  that each kind of edit adds to text, random items, runs and repeats, and other tests edit and compare
  sequences of 2^62 items and more. For other people's items, this needs a [secret seed][seed].
- Every call refuses another store's handle, and a copy of a store refuses the original's later handles
  (tests/handles.tests). It can't be proved, since two stores may give the same handle to different items.
- Saved bytes depend on the seed and the contents alone, leave out the seed, and keep to their size
  (tests/saving.tests).
- Bytes fail if they're cut short, added to or changed in one place. A sample from version 1 still loads,
  and `matches_seed` knows its seed (tests/bytes.tests).
- A load with the same seed adds only the missing pieces. With another, a long repeat costs about as much
  as a short one (tests/loading.tests).
- `load_limited` succeeds exactly when a new store would keep within the limit, gives the handles that
  `load` would, and refuses a hostile file of 3.9 MB within 150 MB (tests/limits.tests). No proof says
  that it ever succeeds.
- `matches_seed` says no to another seed's bytes (tests/seeds.tests), unless this seed would save the
  same ones (tests/plain.tests). No proof says that it ever says no.
- A program that imports the package can be released (test/importer.sh).
- Both examples on this page can be released, and run as shown (test/first_example.sh and
  test/history_example.sh). Runs of the second that overlap share a seed and keep every edit. It handles
  versions of up to 2^63 - 1 items, and leaves its history alone if that or the seed is cut short, or if
  the edit would be too long.

The tests also compare the calls with plain lists, and the cuts with a plain parser, and they make hashes
collide on purpose. tests/plain.tests expects the same answers, cuts, counts of pieces and saved bytes
from a plain version of the package, and loads made-up bytes into both. test/workload.sh expects that
version's answers for a whole benchmark, and test/history.sh saves, loads and asks about a history of
100,000 keystrokes. [Times](docs/measurements.md) are only measured.

## Calls
`Store.new(seed)` makes an empty store.

| Method of `Store` | What it returns |
|-|-|
| `add(items)`, `add_text(text)` | The handle for these items. `sequences.empty` is the one for none. |
| `join(a, b)` | a's items, and then b's |
| `split(a, at)` | The items before `at`, and the rest |
| `slice(a, from, to)` | The items in `from..to` |
| `replace(a, from, to, items)` | a with `items` in place of `from..to`, which also inserts and deletes |
| `size(a)`, `get(a, index)` | The number of items, and one item, or none if it's out of range |
| `items(a)`, `items_in(a, from, to)`, `text(a)` | A copy of the items. `text` is none if one isn't a character. |
| `compare(a, b)` | `:less`, `:equal` or `:greater`, in dictionary order |
| `shared_prefix(a, b)`, `shared_suffix(a, b)` | The length of the longest that they have in common |
| `pieces_at(a, round)` | The handles of a's pieces at the end of a round, which make content-defined chunks |
| `save(handles)` | Bytes that hold these sequences |
| `load(bytes)` | The handles of the sequences that any store saved in these bytes, in their order |
| `load_limited(bytes, max_new_pieces)` | The same, if that takes no more pieces than this. Use it for [other people's bytes](docs/loading.md#other-peoples-bytes). |
| `matches_seed(bytes)` | Whether these bytes were saved with this store's seed, [so far as their cuts show](docs/loading.md#asking-about-the-seed) |
| `has(a)`, `piece_count()` | Whether a handle is this store's, and how many pieces the store holds |

## Limits and panics
- **Use a handle only with the store that made it.** Each call checks its handles with `has` at run time.
  Another store's handle causes a panic, unless it equals one of this store's in every part. Then it
  stands for this store's sequence, and can do no damage. With different items and a [secret seed][seed],
  that happens about once in 2^32 times at most.
- **That check is usually one lookup,** as it is for nearly every handle that an edit returns. A handle
  for a piece that was first made inside a longer sequence, such as one from `pieces_at`, takes about as
  long as two calls of `get`. The compiler warns of the check at your calls, unless your function has the
  example's `allow` note.
- **Test `size` before you copy out other people's sequences.** `items`, `items_in`, `text` and
  `pieces_at` build their whole answer in memory, and 50 joins or a few saved bytes can make a sequence
  that's far too long for that. A call panics if it runs out of memory.
- **A store only grows,** by about 30 bytes for each piece and 24 for each version. It also keeps a
  packed copy of new items, which is a byte each for ASCII text. To drop old versions, save the ones that
  you still need, and load them into a new store.
- **A store panics** if it needs more than 2^32 - 1 pieces, if a sequence takes about 131,000 rounds, or
  if `load_limited` is given a negative limit.

## Keep the seed random and secret
If other people choose the items or the saved bytes, pick the seed at random and keep it secret. All that
these pages say of time and memory depends on that. Someone who knows the seed can't cause a wrong answer
about the store's own handles, but they can do these things:

- **They can slow the whole store down.** The time to add crafted items grows with the square of their
  number: half a megabyte of text took 12 s, instead of 15 ms. An edit of them can take time in
  proportion to the sequence's size.
- **They can stall a load, even with a limit on pieces.** Files of 368 KB and 408 KB that were written
  for seed 1 took 37 s and 131 s to load with that seed, and 0.03 s and 0.04 s with another.
- **They can make one store accept another's handle** for different items, if they choose both stores'
  items.

A seed that isn't random doesn't stay secret. Saved bytes don't have the seed in them, but they show where
pieces end, which lets someone test a guess. From one saved sentence, 10 s of guessing found the seed
20270108.

Keep the seed apart from bytes that others may see, as the next example does. If it's lost or has leaked,
load with a new one.

## Saving and loading
This keeps a history between runs, and gives back the memory of all but its last two versions. None of
the package's calls touches files. `stet needs src/main.stet --fix` lets your program use the three here.

```stet
import io
import local/sequences { Handle, Store }

// allow(slow-guard): each call checks its handles, which is quick.
fn main() {
  // Runs that overlap wait here for their turn, or they'd save over each other's seed and edits.
  // The lock lasts until main ends. It needs a file of its own, since a save replaces its file.
  _lock = io.lock("history.lock")

  // The seed isn't in the saved bytes, so it has a file of its own, which only its owner can read.
  if not io.exists("seed") { io.save_private("seed", Random.bytes(8)) }
  seed = io.read("seed").le64(0) else panic("the seed's file is damaged")

  var store = Store.new(seed), history = List<Handle>()
  if io.exists("history") {
    saved = io.read("history")
    if not store.matches_seed(saved) {
      Console.print("The history was saved with another seed, so it's slower to load this time.")
    }

    history = store.load(saved)
  }

  latest = history.last() else sequences.empty
  history.push(store.join(latest, store.add_text("The quick brown fox jumps over the lazy dog.")))
  for version in history {
    // A few bytes can hold a sequence that's far too long to copy out.
    size = store.size(version)
    if size > 1_000_000 {
      Console.print("({size.with_commas()} items)")
    } else {
      Console.print(store.text(version) else "?")
    }
  }

  // Dropping the old store frees its memory. Its handles go with it, so use the loaded ones.
  bytes = store.save(history.last_items(2))
  store = Store.new(seed)
  history = store.load(bytes)

  io.save("history", store.save(history))
}
```

- **Load other people's bytes with `load_limited` and a [secret seed][seed], and cap their size.** A load
  without a limit can take hundreds of times its bytes in memory. [docs/loading.md](docs/loading.md) says
  how to choose the limits.
- **Keep your seed, and load with it.** Then loading what you saved adds only the pieces that the store
  lacks, in time that follows the number of bytes, given a [secret seed][seed]. Another seed gives the
  same contents, but it may take about one edit for each saved piece, and leaves spare pieces. Saving and
  loading once more sheds those.
- The bytes depend only on the seed and the listed contents, so they show nothing else that the store has
  held. They aren't encrypted.
- A save takes at most 16 bytes for each distinct piece, 8 for each entry in the list and 64 more.
  About 4 a piece is usual. Its time follows those counts, however long the sequences are.
- A load checks all of the bytes before it changes the store. The check value catches damage, and not
  forgery, so someone can still write bytes for any sequence.

## Where to read more
- [docs/loading.md](docs/loading.md) covers `load_limited` and `matches_seed`.
- [docs/format.md](docs/format.md) describes the saved bytes.
- [docs/internals.md](docs/internals.md) explains how the package works, and which file does what.
- [docs/measurements.md](docs/measurements.md) has the benchmarks' times and memory.

[seed]: #keep-the-seed-random-and-secret
