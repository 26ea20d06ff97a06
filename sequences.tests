import ./internal/collisions

test "a sequence reads back as it was added" (seed: u64, items: List<Int>) {
  var store = Store.new(seed)
  handle = store.add(items)
  expect store.items(handle) == items and store.size(handle) == items.size
  for index in -1..=items.size { expect store.get(handle, index) == items.get(index) }
}

// Every list of up to this many zeros and ones.
fn binary_lists(max_size: Size) -> List<List<Int>> {
  var lists = List<List<Int>>()
  for size in 0..=max_size {
    for bits in 0..(1 << size) { lists.push(List.filled_by(size, i => (bits >> i) & 1)) }
  }

  lists
}

test "each short list has a handle of its own, and gets the same one again" {
  var store = Store.new(each(0, 1, 2))
  lists = binary_lists(8)
  handles = lists.map(items => store.add(items))
  expect Set.of(handles).size == lists.size

  piece_count = store.piece_count()
  expect lists.map(items => store.add(items)) == handles
  expect store.piece_count() == piece_count
}

test "the empty sequence is the same in every store" {
  var store = Store.new(1)
  expect store.add([]) == empty and store.has(empty)
  expect store.size(empty) == 0 and store.get(empty, 0) is none
}

test "a run is one piece, however long it is" {
  var store = Store.new(1)
  _ = store.add(List.filled(10_000, 7))
  expect store.piece_count() == 2
}

test "a store knows another store's handles from its own" {
  var ours = Store.new(1), theirs = Store.new(1)
  own = ours.add([1])
  expect ours.has(own)
  expect not ours.has(theirs.add([2]))  // This has the same number as our piece.
  expect not ours.has(theirs.add([3, 4, 5]))
}

test "pieces that share a fingerprint are told apart, and can still be paired" (seed: u64) {
  var store = Store.new(seed)
  (first, second) = collisions.twins(seed)
  (one, other) = (store.add(first), store.add(second))
  expect one.root?.stamp == other.root?.stamp and one != other

  for items in [first + second, second + first + first + second] {
    expect store.items(store.add(items)) == items
  }
}

test "every join of two short lists has the handle of the whole" {
  var store = Store.new(each(0, 1, 2))
  for items in binary_lists(7) {
    whole = store.add(items)
    for at in 0..=items.size {
      expect store.join(store.add(items[..at]), store.add(items[at..])) == whole
    }
  }
}

// Returns 2^doublings copies of the sequence.
fn Store.doubled(edit self, handle: Handle, doublings: Int) -> Handle {
  var copies = handle
  for _ in 0..doublings { copies = @join(copies, copies) }
  copies
}

test "a join can make the longest sequence, and no longer one" {
  var store = Store.new(1), longest = empty, power = store.add([each(0, 5)])
  for doublings in 0..63 {
    longest = store.join(power, longest)
    if doublings < 62 { power = store.join(power, power) }
  }

  expect store.size(longest) == Int.max_value()
  expect store.get(longest, Int.max_value() - 1) == store.get(power, 0)
  expect store.join(longest, empty) == longest

  one = store.add([1])
  piece_count = store.piece_count()
  expect store.join(longest, one) fails TooLong {}
  expect store.join(power, power) fails TooLong {}
  expect store.piece_count() == piece_count
}

test "a repeat has one handle, wherever its period was taken to start" (seed: u64) {
  var store = Store.new(seed)
  (a, bc) = (store.add([1]), store.add([2, 3]))
  repeats = store.doubled(store.join(a, bc), 50)
  rotated = store.doubled(store.join(bc, a), 50)
  expect store.join(repeats, a) == store.join(a, rotated)
  expect repeats != rotated
}
