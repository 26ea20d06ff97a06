# sequences
Sequences that can be split and joined, while equal contents always get the same handle. So `==` on
two handles says at once whether two long sequences are the same, however each was put together,
and a handle can be the key of a Map or a Set. An edit returns a new handle and leaves the old ones
as they were.

Add it to a program with `stet add PATH/TO/THIS/FOLDER local/sequences`.

```stet
import local/sequences { Store, code_points }

// allow(slow-guard): each call checks its handles, which is quick.
fn main() {
  // Any seed gives the same answers. A secret one keeps hostile input from making calls slow.
  var store = Store.new(u64(Random.below(Int.max_value())))
  draft = store.add_text("the quick brown fox")

  retyped = store.replace(draft, 10, 15, code_points("red"))
  (start, _) = store.split(draft, 10)
  pasted = store.join(start, store.add_text("red fox"))

  Console.print("{retyped == pasted}")  // true
  Console.print("{store.shared_prefix(draft, pasted)}")  // 10
  Console.print("{store.compare(draft, pasted)}")  // less
}
```

demo/main.stet is a longer example. Build it with `stet build demo/main.stet -o tmp/demo`.

## Calls
An item is any `Int`. A text is stored as its code points, so its positions count characters.

| Method of `Store` | What it returns |
|-|-|
| `add(items)`, `add_text(text)` | The handle for these items. `sequences.empty` is the one for none. |
| `join(a, b)` | a's items, and then b's |
| `split(a, at)` | The items before `at`, and the rest |
| `slice(a, from, to)` | The items in `from..to` |
| `replace(a, from, to, items)` | a with `items` in place of `from..to`, which also inserts and deletes |
| `size(a)`, `get(a, index)` | The number of items, and one item, or none if it's out of range |
| `items(a)`, `items_in(a, from, to)`, `text(a)` | A copy of the items. `text` is none if one isn't a character. |
| `compare(a, b)` | `:less`, `:equal` or `:greater`, in dictionary order |
| `shared_prefix(a, b)`, `shared_suffix(a, b)` | The length of the longest that they have in common |
| `pieces_at(a, round)` | The handles of a's pieces at the end of a round, which make content-defined chunks |
| `save(handles)` | Bytes that hold these sequences |
| `load(bytes)` | The handles of the sequences that any store saved in these bytes, in their order |
| `load_limited(bytes, max_new_pieces)` | The same, if that takes no more pieces than this. Use it for other people's bytes (see below). |
| `matches_seed(bytes)` | Whether these bytes were saved with this store's seed, so far as their cuts show (see below) |
| `has(a)`, `piece_count()` | Whether a handle is this store's, and how many pieces the store holds |

- A position outside the sequence fails with `OutOfRange`. More than 2^63 - 1 items fails with
  `TooLong`. Bytes that can't be loaded fail with `CantLoad`, and a load that's over its limit with
  `TooManyPieces`. A call that fails changes nothing.
- Use a handle only with the store that made it. Another store's handle causes a panic, unless it
  equals one of this store's in every part. Then it stands for this store's sequence, and can do no
  damage. With different items, that happens by chance about once in 2^32 times at most, but someone
  who knows the seed and chooses both stores' items can arrange it.
- Each call checks its handles, which is one lookup for nearly all that an edit returns. A handle for
  a piece that was first made inside a longer sequence, such as one from `pieces_at`, takes about as
  long to check as two calls of `get`. The compiler warns of this check at your calls, unless your
  function has the example's `allow` note.
- `items`, `items_in`, `text` and `pieces_at` build their whole answer in memory, and 50 joins can
  make a sequence that's far too long for that. If other people choose the edits, test `size` first.
- A store only grows, by about 30 bytes for each piece and 24 for each version, up to 2^32 - 1
  pieces. It also keeps a packed copy of new items, which is a byte each for ASCII text. To drop old
  versions, save the ones that you still need, and load them into a new store.
- If other people choose the items, use a random seed and keep it secret. Someone who knows it can't
  cause a wrong answer about the store's own handles, but can slow the whole store down. The time to
  add crafted items grows with the square of their number: half a megabyte of text took 12 s, instead
  of 15 ms. An edit of them can take time in proportion to the sequence's size.

## Saving and loading
This keeps a history between runs, and gives back the memory of all but its last two versions.
None of the calls touches files. `stet needs src/main.stet --fix` lets your program use these three.

```stet
import io
import local/sequences { Handle, Store }

// allow(slow-guard): each call checks its handles, which is quick.
fn main() {
  // Runs that overlap wait here for their turn, or they'd save over each other's seed and edits.
  // The lock lasts until main ends. It needs a file of its own, since a save replaces its file.
  _lock = io.lock("history.lock")

  // The seed isn't in the saved bytes, so it has a file of its own, which only its owner can read.
  if not io.exists("seed") { io.save_private("seed", Random.bytes(8)) }
  seed = io.read("seed").le64(0) else panic("the seed's file is damaged")

  var store = Store.new(seed), history = List<Handle>()
  if io.exists("history") {
    saved = io.read("history")
    if not store.matches_seed(saved) {
      Console.print("The history was saved with another seed, so it's slower to load this time.")
    }

    history = store.load(saved)
  }

  latest = history.last() else sequences.empty
  history.push(store.join(latest, store.add_text("The quick brown fox jumps over the lazy dog.")))
  for version in history {
    // A few bytes can hold a sequence that's far too long to copy out.
    size = store.size(version)
    if size > 1_000_000 {
      Console.print("({size.with_commas()} items)")
    } else {
      Console.print(store.text(version) else "?")
    }
  }

  // Dropping the old store frees its memory. Its handles go with it, so use the loaded ones.
  bytes = store.save(history.last_items(2))
  store = Store.new(seed)
  history = store.load(bytes)

  io.save("history", store.save(history))
}
```

- **Keep the seed, and load with it.** Then loading what you saved adds only the pieces that the store
  lacks, in time that follows the number of bytes, so long as the seed is random and secret. If it's lost
  or has leaked, load with a new one. The contents are the same, but it may take about one edit for each
  saved piece, and leaves spare pieces. Saving and loading once more sheds those.
- **Keep the seed apart from bytes that others may see.** The bytes depend only on the seed and the
  listed contents, so they show nothing else that the store has held. They aren't encrypted, and they
  show where pieces end, which lets someone test a guess at the seed. So pick it at random.
- A save takes at most 16 bytes for each distinct piece, 8 for each entry in the list and 64 more.
  About 4 a piece is usual. Its time follows those counts, however long the sequences are.
- A load checks all of the bytes before it changes the store. The check value catches damage, and not
  forgery, so someone can still write bytes for any sequence. See "Other people's bytes", below.

### Other people's bytes
**Load these with `store.load_limited(bytes, max_new_pieces)`.** A load without a limit can take
hundreds of times its bytes in memory. One file of 3.9 MB, which anyone could write, adds 12.8 million
pieces and takes 488 MB. A limit of 100,000 refuses it in 0.1 s and 75 MB.

**They also need a random, secret seed, even with a limit on pieces.** So does all that this page says
of a load's time and memory. Someone who knows the seed can stall a load:

| Handwritten for seed 1 | Time to load with that seed | With another |
|-|-|-|
| 368 KB | 37 s | 0.03 s |
| 408 KB | 131 s | 0.04 s |

A seed that isn't random doesn't stay secret. From one saved sentence, 10 s of guessing found the seed
20270108.

`load_limited` works like this:
- It gives the handles that `load` would, or else fails and changes nothing. It never adds more pieces
  than the limit, spare ones included. The limit is from 0 up, and a negative one causes a panic.
- It fails with `TooManyPieces` exactly when loading the bytes into a new store with the same seed
  would make more pieces than the limit. **So it fails even if they'd fit because your store already
  has some of the pieces.** Bytes that `load` refuses fail with `CantLoad`, whatever the limit.
- A refusal's time and memory follow the limit and the number of bytes, however large the store.
- A success takes 1.2 to 1.9 times as long as `load`. If the store already has the pieces, `load` gains
  more from that, so it's 1.4 to 2.2 times for text, and up to 2.7 for items that all differ.

To choose a limit:
- **Allow for the largest save that you mean to accept.** Load one into a new store, read
  `piece_count()`, and leave some room, since it varies with the seed. Use a seed other than the one
  that saved it, as [the measured history](docs/measurements.md) then needs three times the pieces. One sequence needs up to about
  2 pieces an item, or 0.2 for that history's text, and each keystroke there adds about 100.
- **Check that you can spare the memory.** The store keeps about 35 bytes for each new piece, and up to
  32 more for packed items. The load takes twice that while it runs.
- **Limit the number of bytes too.** However few pieces they add, handwritten ones have taken 60 times
  their size in memory, and 4 s a megabyte.

The limit is on pieces, and not on items. Two pieces can hold 2^63 - 1 items, so test `size` before you
copy a sequence out, as the example does.

### Asking about the seed
`store.matches_seed(bytes)` says, before you pay for a load, whether the bytes were saved with this
store's seed. After a no you can try your other seeds, each with a new store, or load anyway and plan
the extra save and load.

- Bytes that were saved with the seed always get a yes, whichever store saved them and whatever this
  one holds. Asking changes nothing. Bytes that `load` refuses fail with `CantLoad` here too.
- The format hasn't changed, so it works on bytes that you've already saved. They don't have the seed
  in them, so it checks that each piece ends where this seed would end it.
- **Another seed's bytes also get a yes if both seeds cut them alike.** Then they're the very bytes
  that this seed would save, and cost nothing extra to load. That's always so for an empty list or
  "aaab", and common for a few items or a repeat of a few. In a million trials each, another seed said
  yes to "the" 50% of the time, to "la" repeated 100 times 38%, to 10 characters of a sentence 0.1%, and
  to 20 characters never.
- It checks every piece, but only for the first 128 rounds of the parse, which make pieces of about 100
  million items. Two seeds that cut alike through all of those count as the same.
- Handwritten bytes may get either answer, so a yes doesn't show that the writer knew the seed.
- Its time and memory follow the number of bytes, however long the sequences are and however large the
  store. The [times](docs/measurements.md) are with AVX-512. With no vector code, a yes for all versions took 0.7 to 0.9 s.
  A yes doesn't make other people's bytes safe to load. They still need a limit, and a random, secret seed.

## What's proved
These are proved of the code that you run, for every seed and every handle that `has` accepts, even if
hashes collide. They say what a call gives if it returns. That it does return, without a panic, is only
tested, and nothing is proved about time or memory. The main claims are in sequences.stet.
- Two handles from one store are equal exactly when their contents are.
- No call changes the contents of an old handle, makes `has` refuse it, or changes the seed.
- The pieces from `pieces_at` make up the whole sequence, in order. Two stores with the same seed cut
  the same contents into the same pieces, in every round, whatever either did before.
- `add`, `join`, `split`, `slice` and `replace` give exactly the items that they would on a list, and
  `has` accepts the handles that they return.
- `size`, `get`, `items`, `items_in`, `compare`, `shared_prefix` and `shared_suffix` give the answers
  that a list would.
- `add_text` and `code_points` give a text's code points. `text` turns code points back into text,
  and is none exactly when an item isn't a character.
- What `save` returns loads into any store, whatever its seed or history, and gives exactly the items
  that were saved, in the same order.
- `load` fails exactly when the bytes aren't in [the format](docs/format.md). Otherwise it gives the items that
  they describe, as handles that `has` accepts. No bytes can make a store break any of these rules.
  But they can stall a load, even with a limit on pieces, unless the seed is random and secret.
- Whatever the bytes, `load_limited` adds no more pieces than its limit, and either gives the items that
  they describe or fails and changes nothing. It fails with `CantLoad` exactly when `load` would, and two
  stores with the same seed refuse the same bytes at the same limit. That it ever succeeds is only tested.
- The first step of a load and of `matches_seed`, which checks the format, always ends and never panics,
  whatever the bytes. That isn't proved of the work that follows it.
- `matches_seed` says yes to what any store with the same seed has saved, and fails exactly when `load`
  would. Two stores with the same seed give the same answer for any bytes. It can't change the store,
  which it only reads. That it ever says no is only tested.
- `split`, `slice`, `replace` and `items_in` fail with `OutOfRange` exactly when a position is outside
  the sequence, or a range ends before it starts. Otherwise, `join` and `replace` fail with `TooLong`
  exactly when the result would have more than 2^63 - 1 items. A call that fails changes nothing.

proved.stet uses these as a caller would, to prove such things as that joining the halves of a split
gives the old handle.

## What's checked at run time
- Each call tests its handles with `has`, and panics if one fails.
- A store panics if it runs out of numbers for pieces, or if a parse takes about 131,000 rounds.
- A call panics if it runs out of memory, as when it copies out an enormous sequence.

## What's only tested
- That calls return, and don't otherwise panic. How many rounds a parse takes depends on the coins, so
  it's only few with overwhelming probability.
- That an edit stays near the cut, and that a comparison skips what's shared. tests/locality.tests
  counts the pieces that each kind of edit adds to text, random items, runs and repeats. Other tests
  edit and compare sequences of 2^62 items and more.
- That saved bytes depend on the seed and the contents alone, leave out the seed, and keep to their
  size (tests/saving.tests).
- That a load with the same seed adds only the missing pieces, and that a long repeat costs about as
  much as a short one with another (tests/loading.tests). The [times](docs/measurements.md) are only measured.
- That `load_limited` succeeds exactly when a new store would keep within the limit, gives the handles
  that `load` would, and refuses the file of 3.9 MB within 150 MB (tests/limits.tests).
- That `matches_seed` says no to another seed's bytes (tests/seeds.tests), unless this seed would save
  the same ones (tests/plain.tests), and that it knows the seed of an old sample (tests/bytes.tests).
- That bytes fail if they're cut short, added to or changed in one place, and that a sample from
  version 1 still loads (tests/bytes.tests).
- That another store's handle is refused by every call, and that a copy of a store refuses the
  original's later handles (tests/handles.tests). It can't be proved, since two stores may give the
  same handle to different items.
- That a program which imports the package can be released, since it proves the claims again
  (test/importer.sh). The first time, that takes most of a minute on four cores.
- That the examples above can be released, and run as shown (test/first_example.sh and
  test/history_example.sh), and that runs of the second that overlap share a seed and keep every edit.
  It's also given versions of up to 2^63 - 1 items. `stet test --scripts` runs all the scripts in test/.

The tests also compare the calls with plain lists, and the boundaries with a plain parser, and they
make fingerprints collide on purpose. tests/plain.tests makes the same calls on internal/plain/, and
expects the same answers, the same boundaries, the same number of pieces and the same saved bytes. It
also loads made-up bytes into both. test/workload.sh expects the plain version's answers for the whole
workload, and test/history.sh saves, loads and asks about a history of 100,000 keystrokes.

## Where to read more
- [docs/format.md](docs/format.md) describes the saved bytes.
- [docs/internals.md](docs/internals.md) explains how the package works, and which file does what.
- [docs/measurements.md](docs/measurements.md) has the benchmarks' times and memory.
