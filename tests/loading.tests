// Saves sequences, and loads them into stores that have the same seed and others.

import random
import sequences { Handle, Store, TooLong, empty }
import ./samples { doubled, long_history }

test "a list loads into a store that has another seed and a history" {
  var one = Store.new(1), other = Store.new(2)
  (brown, red) = (one.add_text("the quick brown fox"), one.add_text("the quick red fox"))
  joined = other.join(other.add_text("the quick "), other.add_text("red fox"))

  [first, second, third, fourth] =
    other.load(one.save([brown, empty, red, brown])) else panic("four were saved")
  expect first == fourth and second == empty and third == joined
  expect other.shared_prefix(first, third) == 10 and other.shared_suffix(first, third) == 4
  expect other.compare(first, third) == :less
  expect other.text(first) == "the quick brown fox"
}

test "an empty list loads as one, and adds no piece" {
  var store = Store.new(each(7, 8))
  expect store.load(Store.new(7).save([])).is_empty() and store.piece_count() == 0
}

test "a loaded handle is the one that its items get" (seeds: [u64; 2], lists: List<List<Int>>) {
  var saver = Store.new(seeds[0]), loader = Store.new(seeds[each(0, 1)])
  handles = lists.map(items => saver.add(items))
  earlier = lists[..lists.size / 2].map(items => loader.add(items))
  loaded = loader.load(saver.save(handles))
  expect loaded.map(handle => loader.items(handle)) == lists
  expect loaded[..earlier.size] == earlier and loaded == lists.map(items => loader.add(items))
}

test "with the same seed, a load adds only the missing pieces" (seed: u64) {
  var saver = Store.new(seed), rng = random.new(seed)
  first = saver.add(List.filled_by(1000, _ => rng.below(3)))
  var last = first
  for _ in 0..20 {
    at = rng.below(1000)
    last = saver.replace(last, at, at, [rng.below(3)])
  }

  var loader = Store.new(seed)
  if each(false, true) { _ = loader.add(saver.items(first)) }
  var adder = copy loader
  _ = adder.add(saver.items(last))
  bytes = saver.save([last])
  loaded = loader.load(bytes)
  expect loader.piece_count() == adder.piece_count() and loader.save(loaded) == bytes
  expect loader.load(bytes) == loaded and loader.piece_count() == adder.piece_count()
}

test "two enormous versions save small, and load with any seed" {
  var saver = Store.new(5), loader = Store.new(each(5, 6))
  whole = doubled(edit saver, saver.add_text("abc"), 60)
  bytes = saver.save([whole, saver.replace(whole, 1 << 60, (1 << 60) + 1, ['x'])])
  expect bytes.size < 10_000

  [first, second] = loader.load(bytes) else panic("two were saved")
  expect loader.size(first) == 3 << 60 and loader.size(second) == 3 << 60
  expect loader.shared_prefix(first, second) == 1 << 60
  expect loader.shared_suffix(first, second) == (1 << 61) - 1
  expect loader.compare(first, second) == :less
}

test "the most extreme items and the longest sequence load with any seed" {
  var saver = Store.new(1), loader = Store.new(each(1, 2))
  extremes = [Int.min_value(), Int.max_value(), 0, -1]
  half = doubled(edit saver, saver.add([7]), 62)
  longest = saver.join(half, saver.slice(half, 1, 1 << 62))

  [first, second] =
    loader.load(saver.save([saver.add(extremes), longest])) else panic("two were saved")
  expect loader.items(first) == extremes
  expect loader.size(second) == Int.max_value() and loader.get(second, Int.max_value() - 1) == 7
  expect loader.join(second, loader.add([7])) fails TooLong {}
}

// How many pieces it takes to load 2^times copies of the period from a store with another seed.
fn pieces_for_repeat(seeds: [u64; 2], period: [Int], times: Int) -> Int {
  var saver = Store.new(seeds[0]), loader = Store.new(seeds[1])
  loaded = loader.load(saver.save([doubled(edit saver, saver.add(period), times)]))
  count = loader.piece_count()
  expect loaded == [doubled(edit loader, loader.add(period), times)]
  count
}

// Doubling would take at least 40 more pieces for each period. A run's count changes its coins, and
// so the pieces around it, which is why this adds up many periods.
test "with another seed, a long repeat costs about as much as a short one" (seeds: [u64; 2]) {
  var rng = random.new(seeds[0]), more = 0
  for _ in 0..20 {
    period = List.filled_by(rng.between(2, 40), _ => rng.below(4))
    more += pieces_for_repeat(seeds, period, 50) - pieces_for_repeat(seeds, period, 10)
  }

  expect more <= 20 * 10
}

test "a long history saves small, and its last version loads into just its own pieces" {
  set_time_limit(120s)
  var saver = Store.new(4)
  versions = long_history(edit saver, 4)
  expect saver.save(versions).size < 2 * saver.save(versions[..1]).size

  var loader = Store.new(4), adder = Store.new(4)
  (bytes, items) = (saver.save(versions[1000..]), saver.items(versions[1000]))
  loaded = loader.load(bytes)
  _ = adder.add(items)
  expect loader.piece_count() == adder.piece_count() and loader.items(loaded[0]) == items
  expect loader.load(bytes) == loaded and loader.piece_count() == adder.piece_count()
}
