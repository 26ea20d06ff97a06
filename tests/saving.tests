// What's in saved bytes, and how many there are.

import codec
import random
import sequences { Handle, Store, empty }

test "docs/format.md's sample is saved as it says" {
  var store = Store.new(1)
  handle = store.add_text("aaab")
  expect codec.hex(store.save([handle, empty])) == "5345515301040200c201030300c4010401040058ab9869"
}

test "two stores save the same contents as the same bytes" {
  var one = Store.new(7), other = Store.new(7)
  added = one.add_text("abracadabra")
  _ = other.add_text("secret")
  end = other.add_text("cadabra")
  joined = other.join(other.add_text("abra"), end)
  expect one.save([added]) == other.save([joined])
  expect one.save([]) == other.save([])
}

test "the bytes don't show what else a store has done" (seed: u64, lists: List<List<u8>>) {
  var fresh = Store.new(seed), used = Store.new(seed), typed = List<Handle>()
  for list in reverse lists {
    var handle = empty
    for item in reverse list { handle = used.replace(handle, 0, 0, [Int(item % 3)]) }
    typed.insert(0, handle)
  }

  added = lists.map(list => fresh.add(list.map(item => Int(item % 3))))
  expect fresh.save(added) == used.save(typed)
}

test "the seed isn't in the bytes, so what every seed cuts alike is saved alike" (seed: u64) {
  var one = Store.new(seed), other = Store.new(0)
  items = [5, 5, 5, 6].first_items(each(0..=4))
  (ours, theirs) = (one.add(items), other.add(items))
  expect one.save([ours]) == other.save([theirs])
}

// A store that has only added these lists has just their pieces.
test "a save takes at most 16 bytes a piece, 8 an entry and 64 more" (
  seed: u64,
  lists: List<List<Int>>,
) {
  var store = Store.new(seed)
  handles = lists.map(items => store.add(items))
  expect store.save(handles).size <= 16 * store.piece_count() + 8 * handles.size + 64
}

test "what's shared is written once" (seed: u64) {
  var store = Store.new(seed), rng = random.new(seed)
  whole = store.add(List.filled_by(2000, _ => rng.below(256)))
  alone = store.save([whole]).size
  expect store.save([whole, empty, whole, whole]).size <= alone + 3 * 8

  before = store.piece_count()
  edited = store.replace(whole, 1000, 1001, [-1])
  expect store.save([whole, edited]).size <= alone + 16 * (store.piece_count() - before) + 8
}
