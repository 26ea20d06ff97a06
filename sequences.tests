import random
import ./internal/collisions
import ./tests/samples { doubled }

test "a sequence reads back as it was added" (seed: u64, items: List<Int>) {
  var store = Store.new(seed)
  handle = store.add(items)
  expect store.items(handle) == items and store.size(handle) == items.size
  for index in -1..=items.size { expect store.get(handle, index) == items.get(index) }
}

// Every list of up to this many zeros and ones.
fn binary_lists(max_size: Size) -> List<List<Int>> {
  var lists = List<List<Int>>()
  for size in 0..=max_size {
    for bits in 0..(1 << size) { lists.push(List.filled_by(size, i => (bits >> i) & 1)) }
  }

  lists
}

test "each short list has a handle of its own, and gets the same one again" {
  var store = Store.new(each(0, 1, 2))
  lists = binary_lists(8)
  handles = lists.map(items => store.add(items))
  expect Set.of(handles).size == lists.size

  piece_count = store.piece_count()
  expect lists.map(items => store.add(items)) == handles
  expect store.piece_count() == piece_count
}

test "the empty sequence is the same in every store" {
  var store = Store.new(1)
  expect store.add([]) == empty and store.has(empty)
  expect store.size(empty) == 0 and store.get(empty, 0) is none
}

test "a run is one piece, however long it is" {
  var store = Store.new(1)
  _ = store.add(List.filled(10_000, 7))
  expect store.piece_count() == 2
}

test "a store knows another store's handles from its own" {
  var ours = Store.new(1), theirs = Store.new(1)
  own = ours.add([1])
  expect ours.has(own)
  expect not ours.has(theirs.add([2]))  // This has the same number as our piece.
  expect not ours.has(theirs.add([3, 4, 5]))
}

// Anyone who knows the seed can make these. The sizes differ, so editing one would damage the
// store.
test "another store's handle is refused even if its number and stamp are ours" (seed: u64) {
  var ours = Store.new(seed), theirs = Store.new(seed)
  (pair, single) = collisions.twins(seed)
  for item in pair { _ = ours.add([item]) }
  (own, foreign) = (ours.add(single), theirs.add(pair))
  expect own.id == foreign.id and own.stamp == foreign.stamp
  expect not ours.has(foreign) and not theirs.has(own)
}

test "a handle is refused if any part of it is wrong" (seed: u64, text: Text, round: u8) {
  var store = Store.new(seed)
  whole = store.add_text(text)
  for handle in store.pieces_at(whole, round % 20) + [whole, empty] {
    expect store.has(handle)
    expect not store.has(Handle { ..handle, stamp: handle.stamp ^ 1 })
    expect not store.has(Handle { ..handle, size: handle.size + 1 })
    expect not store.has(Handle { ..handle, size: handle.size - 1 })
    expect not store.has(Handle { ..handle, key: handle.key ^ 1 })
  }
}

test "a new version's handle is found without a walk" {
  var store = Store.new(1), handle = empty
  for item in 0..200 {
    handle = store.replace(handle, item / 2, item / 2, [item])
    expect store.issued[store.ranks.of(handle.id)] == handle
  }
}

test "pieces that share a fingerprint are told apart, and can still be paired" (seed: u64) {
  var store = Store.new(seed)
  (first, second) = collisions.twins(seed)
  (one, other) = (store.add(first), store.add(second))
  expect one.stamp == other.stamp and one != other

  for items in [first + second, second + first + first + second] {
    whole = store.add(items)
    expect store.items(whole) == items
    for at in 0..=items.size {
      (prefix, suffix) = store.split(whole, at)
      expect store.join(prefix, suffix) == whole
    }
  }
}

test "every short list splits into the handles of its parts, and they join into its own" {
  var store = Store.new(each(0, 1, 2))
  for items in binary_lists(7) {
    whole = store.add(items)
    for at in 0..=items.size {
      (prefix, suffix) = (store.add(items[..at]), store.add(items[at..]))
      expect store.split(whole, at) == (prefix, suffix)
      expect store.join(prefix, suffix) == whole
    }
  }
}

test "a join can make the longest sequence, and no longer one" {
  var store = Store.new(1), longest = empty, power = store.add([each(0, 5)])
  for doublings in 0..63 {
    longest = store.join(power, longest)
    if doublings < 62 { power = store.join(power, power) }
  }

  expect store.size(longest) == Int.max_value()
  expect store.get(longest, Int.max_value() - 1) == store.get(power, 0)
  expect store.join(longest, empty) == longest

  one = store.add([1])
  piece_count = store.piece_count()
  expect store.join(longest, one) fails TooLong {}
  expect store.join(power, power) fails TooLong {}
  expect store.replace(longest, 3, 4, [1, 2]) fails TooLong {}
  expect store.piece_count() == piece_count
  expect store.size(store.replace(longest, 3, 5, [1, 2])) == Int.max_value()
}

test "a repeat has one handle, wherever its period was taken to start" (seed: u64) {
  var store = Store.new(seed)
  (a, bc) = (store.add([1]), store.add([2, 3]))
  repeats = doubled(edit store, store.join(a, bc), 50)
  rotated = doubled(edit store, store.join(bc, a), 50)
  expect store.join(repeats, a) == store.join(a, rotated)
  expect repeats != rotated
}

// A late round's fingerprints have to come from a piece's parts, since it has too many items to
// read.
test "enormous pieces that share a fingerprint can be joined" {
  seed: u64 = each(0, 1, 2)
  var store = Store.new(seed)
  (first, second) = collisions.twins(seed)
  one = doubled(edit store, store.add(first), 39)
  other = doubled(edit store, store.add(second), 39)
  expect one.stamp == other.stamp
  expect store.split(store.join(one, other), 1 << 40) == (one, other)
}

test "a position outside the sequence is refused" {
  var store = Store.new(1)
  handle = store.add([1, 2, 3])
  at = each(Int.min_value(), -1, 4, Int.max_value())
  expect store.split(handle, at) fails OutOfRange { from: at, to: at, size: 3 }
  expect store.slice(handle, at, 3) fails OutOfRange { from: at, to: 3, size: 3 }
  expect store.replace(handle, 0, at, []) fails OutOfRange { from: 0, to: at, size: 3 }
  expect store.items_in(handle, 0, at) fails OutOfRange { from: 0, to: at, size: 3 }
  expect store.slice(handle, 2, 1) fails OutOfRange { from: 2, to: 1, size: 3 }
}

expect "{OutOfRange { from: 4, to: 4, size: 1 }}" == "a sequence of 1 item has no position 4"
expect "{OutOfRange { from: 2, to: 1, size: 3 }}" == "a sequence of 3 items has no range 2..1"
expect "{TooLong {}}" == "a sequence can't have more than 9223372036854775807 items"

// Returns a Fibonacci word, which repeats itself at every scale and has no long runs. The 90th has
// over 2^62 items.
fn Store.fibonacci_word(edit self, steps: Int) -> Handle {
  var shorter = @add([1]), longer = @add([0])
  for _ in 0..steps { (shorter, longer) = (longer, @join(longer, shorter)) }
  longer
}

test "an edit to an enormous sequence adds few pieces, and undoing it gives the old handle" {
  var store = Store.new(each(0, 1, 2, 3)), rng = random.new(1)
  word = store.fibonacci_word(90)
  for _ in 0..10 {
    at = rng.below(store.size(word))
    piece_count = store.piece_count()
    changed = store.replace(word, at, at, [2])
    expect store.piece_count() - piece_count <= 250
    expect store.get(changed, at) == 2 and store.get(changed, at + 1) == store.get(word, at)
    expect store.replace(changed, at, at + 1, []) == word

    (prefix, suffix) = store.split(word, at)
    expect store.join(prefix, suffix) == word
    expect store.piece_count() - piece_count <= 500
  }
}

test "the smallest and largest items are in order" {
  var store = Store.new(1)
  (low, high) = (Int.min_value(), Int.max_value())
  lists: List<List<Int>> = [[], [low], [low, low], [low, high], [-1], [0], [high], [high, low]]
  handles = lists.map(items => store.add(items))
  for i, first in handles {
    for second in handles[i + 1..] {
      expect store.compare(first, second) == :less and store.compare(second, first) == :greater
    }
  }
}

// Reading these item by item would take centuries.
test "one changed item is found in an enormous sequence" {
  var store = Store.new(each(0, 1, 2, 3)), rng = random.new(1)
  word = store.fibonacci_word(90)
  run = doubled(edit store, store.add([0]), 62)
  periodic = doubled(edit store, store.add([0, 1, 1]), 60)
  for handle in [word, run, periodic] {
    size = store.size(handle)
    for at in [0, rng.below(size), rng.below(size), size - 1] {
      changed = store.replace(handle, at, at + 1, [2])
      expect store.shared_prefix(handle, changed) == at
      expect store.shared_suffix(handle, changed) == size - at - 1
      expect store.compare(handle, changed) == :less
    }
  }
}

test "an enormous repeat agrees with itself when it's shifted by its period" (seed: u64) {
  var store = Store.new(seed)
  repeats = doubled(edit store, store.add([0, 1, 1, 0, 1]), 60)
  size = store.size(repeats)
  expect store.shared_prefix(repeats, store.slice(repeats, 5, size)) == size - 5
  expect store.shared_suffix(repeats, store.slice(repeats, 0, size - 5)) == size - 5
  expect store.shared_prefix(repeats, store.slice(repeats, 3, size)) == 2
}

test "a few items can be read from deep in an enormous sequence" {
  var store = Store.new(1)
  repeats = doubled(edit store, store.add([7, 8, 9]), 60)
  at = 3_000_000_000_000_000_001
  expect store.items_in(repeats, at, at + 4) == [8, 9, 7, 8]
}

test "texts read back, and keep their order" (seed: u64, first: Text, second: Text) {
  var store = Store.new(seed)
  (one, other) = (store.add_text(first), store.add_text(second))
  expect store.text(store.join(one, other)) == first + second
  expect (store.compare(one, other) == :less) == (first < second)
}

test "a text's positions count characters" {
  var store = Store.new(1)
  greeting = store.add_text("¡Olé, 世界!")
  expect store.size(greeting) == 9
  expect store.text(store.replace(greeting, 6, 8, code_points("🌍"))) == "¡Olé, 🌍!"
}

test "a sequence that has other items than characters has no text" {
  var store = Store.new(1)
  expect store.text(store.add([65, each(-1, 0xd800, 0xdfff, 0x11_0000, (1 << 32) + 65)])) is none
}

test "the characters at each end of Unicode's two ranges have a text" {
  var store = Store.new(1)
  handle = store.add([0, 0xd7ff, 0xe000, 0x10_ffff])
  text = store.text(handle) else panic("they're all characters")
  expect store.add_text(text) == handle
}

test "a text isn't normalized" {
  var store = Store.new(1)
  (composed, decomposed) = (store.add_text("\u{e9}"), store.add_text("e\u{301}"))
  expect store.size(composed) == 1 and store.size(decomposed) == 2
  expect decomposed != composed and store.compare(decomposed, composed) == :less
}

test "a list that adds few pieces, or none, leaves no copy of itself" {
  var store = Store.new(1), rng = random.new(1)
  var items = List.filled_by(10_000, _ => rng.below(256))
  start = store.pieces.pack_list([])
  _ = store.add(items)
  expect store.pieces.packed.bytes_from(start) == items.size

  items[5000] = 256
  for list in [items, items, List.filled(10_000, 7)] { expect store.items(store.add(list)) == list }
  expect store.pieces.packed.bytes_from(start) == items.size
}

test "items on each side of a packed width read back" {
  var store = Store.new(1)
  edge = each(-1, 1 << 8, 1 << 16, 1 << 32) - each(0, 1)
  items = List.filled_by(30, i => if i == 11 { edge } else { i })
  handle = store.add(items)
  expect store.items(handle) == items and store.get(handle, 11) == edge
}

test "a long text gets the handle that its code points do, wherever its batches end" {
  var store = Store.new(1), rng = random.new(1)
  letters: List<Text> = ["a", "b", "é", "世", "🌍"]
  text =
    List.filled_by(5000, _ => letters[rng.below(letters.size)]).join("") + "a".repeat(each(0, 9000))
  handle = store.add_text(text)
  piece_count = store.piece_count()
  expect store.add(code_points(text)) == handle and store.piece_count() == piece_count
  expect store.text(handle) == text
}

// A load makes its short sequences first, so their numbers aren't in the list's order.
test "`has` finds each newly loaded handle with one lookup" {
  var saver = Store.new(1), store = Store.new(each(1, 2))
  saved = [10_000, 30, 20_000, 40].map(size => saver.add(List.filled_by(size, i => size * i + 1)))
  for handle in store.load(saver.save(saved)) {
    expect store.issued.get(store.ranks.of(handle.id)) == handle
  }
}
