// Asks stores whether saved bytes match their seeds.

import sequences { CantLoad, Store, empty }
import ./samples { counting, doubled, long_history, saved_with }

test "only stores with the seed that saved the bytes say yes" {
  var saver = Store.new(1)
  handle = saver.add(counting(10_000))
  bytes = saver.save([handle])
  expect saver.matches_seed(bytes)

  for seed in [0, 1, 2, u64.max_value()] {
    store = Store.new(seed)
    expect store.matches_seed(bytes) == (seed == 1) and store.piece_count() == 0
  }
}

test "what a store holds doesn't change its answer" {
  bytes = saved_with(1, [counting(10_000)])
  var same = Store.new(1), other = Store.new(2)
  _ = same.add_text("secret")
  _ = other.add(counting(10_000))

  counts = (same.piece_count(), other.piece_count())
  expect same.matches_seed(bytes) and not other.matches_seed(bytes)
  expect (same.piece_count(), other.piece_count()) == counts
}

test "bytes that get a no still load, and saving again gives bytes that get a yes" {
  bytes = saved_with(1, [counting(10_000)])
  var store = Store.new(2)
  loaded = store.load(bytes)
  expect store.items(loaded[0]) == counting(10_000) and not store.matches_seed(bytes)

  again = store.save(loaded)
  expect store.matches_seed(again) and not Store.new(1).matches_seed(again)
}

test "an enormous sequence is answered without going through its items" {
  var saver = Store.new(5)
  handle = doubled(edit saver, saver.add(counting(1000)), 50)
  bytes = saver.save([empty, handle, handle])
  expect Store.new(5).matches_seed(bytes) and not Store.new(6).matches_seed(bytes)
}

test "damaged bytes fail as a load does, and don't get a no" {
  bytes = saved_with(1, [counting(10_000)])
  var changed = copy bytes, store = Store.new(each(1, 2))
  changed[bytes.size / 2] ^= 1

  damaged: List<List<u8>> = [copy bytes[..bytes.size - 1], bytes + [0], changed, []]
  for each_one in damaged {
    expect store.matches_seed(each_one) fails CantLoad {}
    expect store.load(each_one) fails CantLoad {}
  }
}

test "a long history picks its seed out of twenty" {
  set_time_limit(120s)
  var saver = Store.new(7)
  versions = long_history(edit saver, 7)
  bytes = saver.save(versions)
  expect counting(20).filter(seed => Store.new(u64(seed)).matches_seed(bytes)) == [7]
}

test "what every seed saves alike gets a yes from every seed" (seeds: [u64; 2]) {
  lists: List<List<Int>> = [[], [5], [5, 6], [5, 5, 5, 6]]
  expect Store.new(seeds[0]).matches_seed(saved_with(seeds[1], lists[..each(0..=4)]))
}

test "one telling sequence is found anywhere among many that every seed saves alike" {
  var lists: List<List<Int>> = List.filled_by(5000, i => [-i, -i - 1])
  expect Store.new(2).matches_seed(saved_with(1, lists))

  lists.insert(each(0, 2500, 5000), counting(100))
  expect not Store.new(2).matches_seed(saved_with(1, lists))
}
