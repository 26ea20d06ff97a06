import ./internal/collisions

test "a sequence reads back as it was added" (seed: u64, items: List<Int>) {
  var store = Store.new(seed)
  handle = store.add(items)
  expect store.items(handle) == items and store.size(handle) == items.size
  for index in -1..=items.size { expect store.get(handle, index) == items.get(index) }
}

// Every list of up to this many zeros and ones.
fn binary_lists(max_size: Size) -> List<List<Int>> {
  var lists = List<List<Int>>()
  for size in 0..=max_size {
    for bits in 0..(1 << size) { lists.push(List.filled_by(size, i => (bits >> i) & 1)) }
  }

  lists
}

test "each short list has a handle of its own, and gets the same one again" {
  var store = Store.new(each(0, 1, 2))
  lists = binary_lists(8)
  handles = lists.map(items => store.add(items))
  expect Set.of(handles).size == lists.size

  piece_count = store.piece_count()
  expect lists.map(items => store.add(items)) == handles
  expect store.piece_count() == piece_count
}

test "the empty sequence is the same in every store" {
  var store = Store.new(1)
  expect store.add([]) == empty and store.has(empty)
  expect store.size(empty) == 0 and store.get(empty, 0) is none
}

test "a run is one piece, however long it is" {
  var store = Store.new(1)
  _ = store.add(List.filled(10_000, 7))
  expect store.piece_count() == 2
}

test "a store knows another store's handles from its own" {
  var ours = Store.new(1), theirs = Store.new(1)
  own = ours.add([1])
  expect ours.has(own)
  expect not ours.has(theirs.add([2]))  // This has the same number as our piece.
  expect not ours.has(theirs.add([3, 4, 5]))
}

test "pieces that share a fingerprint are told apart, and can still be paired" (seed: u64) {
  var store = Store.new(seed)
  (first, second) = collisions.twins(seed)
  (one, other) = (store.add(first), store.add(second))
  expect one.root?.stamp == other.root?.stamp and one != other

  for items in [first + second, second + first + first + second] {
    expect store.items(store.add(items)) == items
  }
}
