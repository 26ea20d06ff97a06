// A program that uses the package. Two people edit a line in different ways and arrive at the same
// text, and then the store handles a sequence that no computer could write out.

import sequences { Handle, Store, code_points }

fn quoted(store: Store, handle: Handle) -> Text {
  text = store.text(handle) else panic("this demo only stores text")
  "\"{text}\""
}

fn compare_drafts(edit store: Store) {
  draft = store.add_text("the quick brown fox")

  // Ann retypes one word.
  anns = store.replace(draft, 10, 15, code_points("red"))

  // Bo cuts the line in two, and pastes a new ending.
  (start, _) = store.split(draft, 10)
  bos = store.join(start, store.add_text("red fox"))

  Console.print("Ann has {quoted(store, anns)}, and Bo has {quoted(store, bos)}.")
  Console.print("Their handles are equal: {anns == bos}.")
  Console.print("The draft is still {quoted(store, draft)}.")

  (prefix, suffix) = (store.shared_prefix(draft, anns), store.shared_suffix(draft, anns))
  changed = store.slice(draft, prefix, store.size(draft) - suffix)
  Console.print("Ann's text differs from it only in {quoted(store, changed)}.")
}

fn find_typo(edit store: Store) {
  var song = store.add_text("tra la ")
  for _ in 0..50 { song = store.join(song, song) }
  at = 5_000_000_000_000_000
  typo = store.replace(song, at, at + 1, code_points("x"))

  Console.print("The song has {store.size(song).with_commas()} characters.")
  Console.print("A copy first differs at {store.shared_prefix(song, typo).with_commas()}.")
  Console.print("In dictionary order, the song is {store.compare(song, typo)}.")
}

fn main() {
  var store = Store.new(2027)
  compare_drafts(edit store)
  find_typo(edit store)
  Console.print("All of that took {store.piece_count()} pieces.")
}
