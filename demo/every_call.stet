// Uses every call and lemma that the package offers. test/importer.sh releases it as a program of
// its own.

import sequences { Handle, Store, code_points }

// allow(slow-guard): the handles are checked at run time, as most callers' are.
fn main() {
  var store = Store.new(1), other = Store.new(1)
  word = store.add_text("banana")
  same_word = other.add(code_points("banana"))
  Console.print("{rejoins(edit store, word, 2)} {are_cut_alike(store, word, other, same_word)}")

  (start, end) = store.split(word, 3)
  joined = store.join(start, end)
  middle = store.slice(word, 1, 3)
  edited = store.replace(word, 3, 3, code_points("d"))
  texts = [start, end, joined, middle, edited].map(handle => store.text(handle) else "?")
  Console.print(texts.join(" "))

  (size, item) = (store.size(edited), store.get(edited, 3) else panic("it's in range"))
  Console.print("{size} {item} {store.items(start)} {store.items_in(word, 1, 3)}")

  (prefix, suffix) = (store.shared_prefix(word, edited), store.shared_suffix(word, edited))
  Console.print("{prefix} {suffix} {store.compare(word, edited)}")
  Console.print("{store.has(word)} {store.piece_count() > other.piece_count()}")

  bytes = store.save([edited, word])
  Console.print("{other.matches_seed(bytes)}")
  loaded = other.load(bytes)
  Console.print("{other.text(loaded[0]) else "?"} {loaded[1] == same_word}")
  reloaded = other.load_limited(bytes, 100)
  Console.print("{reloaded == loaded}")
}

// allow(slow-guard): as above.
fn rejoins(edit store: Store, whole: Handle, at: Int) -> Bool {
  claim if succeeds { result }

  (prefix, suffix) = store.split(whole, at)
  joined = store.join(prefix, suffix)
  proof sequences.equal_exactly_when_contents_are(store, joined, whole)
  joined == whole
}

// allow(slow-guard): as above.
fn are_cut_alike(one: Store, first: Handle, other: Store, second: Handle) -> Bool {
  proved require one.seed() == other.seed(), one.contents(first) == other.contents(second)
  claim result

  (ours, theirs) = (one.pieces_at(first, 4), other.pieces_at(second, 4))
  proof sequences.boundaries_ignore_history(one, first, other, second, 4)
  ours.size == theirs.size
}
