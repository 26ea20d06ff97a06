// Which handles a store accepts, and what it does with the others.

import sequences { Handle, Store }
import sim
import tasks

// Each place where a call takes a handle.
type Use =
  | join_first
  | join_second
  | split
  | slice
  | replace
  | size
  | get
  | items
  | items_in
  | text
  | pieces_at
  | prefix_first
  | prefix_second
  | suffix_first
  | suffix_second
  | compare_first
  | compare_second
  | save_first
  | save_last

fn make_call(edit store: Store, use: Use, handle: Handle) {
  own = store.add_text("own")
  match use {
    :join_first => _ = store.join(handle, own)
    :join_second => _ = store.join(own, handle)
    :split => _ = store.split(handle, 0)
    :slice => _ = store.slice(handle, 0, 0)
    :replace => _ = store.replace(handle, 0, 0, [])
    :size => _ = store.size(handle)
    :get => _ = store.get(handle, 0)
    :items => _ = store.items(handle)
    :items_in => _ = store.items_in(handle, 0, 0)
    :text => _ = store.text(handle)
    :pieces_at => _ = store.pieces_at(handle, 0)
    :prefix_first => _ = store.shared_prefix(handle, own)
    :prefix_second => _ = store.shared_prefix(own, handle)
    :suffix_first => _ = store.shared_suffix(handle, own)
    :suffix_second => _ = store.shared_suffix(own, handle)
    :compare_first => _ = store.compare(handle, own)
    :compare_second => _ = store.compare(own, handle)
    :save_first => _ = store.save([handle, own])
    :save_last => _ = store.save([own, handle])
  }
}

fn call_panics(store: Store, use: Use, handle: Handle) -> Bool {
  sim.allow_panics(2)
  tasks.isolated(() => {
    var scratch = copy store
    make_call(edit scratch, use, handle)
  }) catch tasks.StopReport(_) {
    return true
  }

  false
}

test "every call panics on another store's handle, and not on its own" {
  var ours = Store.new(1), theirs = Store.new(each(1, 2))
  own = ours.add_text("the quick brown fox")

  // We have a piece with the short one's number, and none with the long one's.
  foreign = theirs.add_text(each("dog", "pack my box with five dozen liquor jugs"))
  use = each(Use.all)
  expect call_panics(ours, use, foreign)
  expect not call_panics(ours, use, own)
}

test "a copy of a store accepts the handles from before the copy" (seed: u64, items: List<Int>) {
  var original = Store.new(seed)
  handle = original.add(items)
  chunks = original.pieces_at(handle, 4)
  var duplicate = copy original
  _ = original.replace(handle, 0, 0, [1, 2, 3])

  expect duplicate.items(duplicate.join(handle, handle)) == items + items
  expect duplicate.add(items) == handle
  expect chunks.flat_map(chunk => duplicate.items(chunk)) == items
  expect original.items(handle) == items
}

test "after a copy, each store refuses the other's new handles" {
  var original = Store.new(1)
  draft = original.add_text("the quick brown fox")
  var duplicate = copy original
  piece_count = duplicate.piece_count()
  ours = original.replace(draft, 16, 17, ['b'])
  expect duplicate.piece_count() == piece_count and not duplicate.has(ours)

  theirs = duplicate.replace(draft, 16, 17, ['p'])
  expect original.text(ours) == "the quick brown box"
  expect duplicate.text(theirs) == "the quick brown pox"
  use = each(Use.all)
  expect call_panics(original, use, theirs) and call_panics(duplicate, use, ours)
}
