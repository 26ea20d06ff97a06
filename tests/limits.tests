// Loads with a limit on new pieces.

import codec
import random { Rng }
import sequences { CantLoad, Handle, Store, TooManyPieces, empty }
import sim
import tasks
import ../internal/format
import ./handwritten { any_numbers }
import ./samples { counting, saved_with }

// Each block has 30 items of its own, and then layers of 30 random pairs from the layer below. Its
// top layer's are entries, of 2^62 items each.
fn costly_bytes(blocks: Int) -> List<u8> {
  var numbers: List<u64> = [u64(blocks * 30 * 63), u64(blocks * 30)], rng = random.new(1)
  for block in 0..blocks {
    for i in 0..30 { numbers.extend([0, u64(2 * (30 * block + i))]) }
    for i in 0..30 * 62 {
      (left, right) = (i % 30 + rng.between(1, 30), i % 30 + rng.between(1, 30))
      numbers.extend([u64(2 * left), u64(right)])
    }
  }

  for block in 1..=blocks {
    for i in 0..30 { numbers.push(u64(block * 30 * 63 - i)) }
  }

  format.write(numbers)
}

// The whole load would take about 490 MB.
test "a small file that would fill the store is refused, within 150 MB" {
  set_time_limit(120s)
  bytes = costly_bytes(1000)
  tasks.isolated(limits: tasks.Limits { memory: 150_000_000 }, () => {
    var store = Store.new(7)
    hello = store.add_text("hello")
    piece_count = store.piece_count()
    expect store.load_limited(bytes, 100_000) fails TooManyPieces { max_new_pieces: 100_000 }
    expect store.piece_count() == piece_count and store.text(hello) == "hello"
  })
}

// These bytes hold "aaab" and the empty sequence.
fn documented_sample() -> List<u8> {
  codec.from_hex("5345515301040200c201030300c4010401040058ab9869") else panic("it's hex")
}

test "docs/format.md's sample needs a limit of 4" (seed: u64) {
  bytes = documented_sample()
  var store = Store.new(seed)
  for limit in [0, 3] {
    expect store.load_limited(bytes, limit) fails TooManyPieces { .. }
    expect store.piece_count() == 0
  }

  [first, second] = store.load_limited(bytes, 4) else panic("two were saved")
  expect store.text(first) == "aaab" and second == empty and store.piece_count() == 4
}

fn limit_panics(limit: Int) -> Bool {
  sim.allow_panics(1)
  tasks.isolated(() => {
    var store = Store.new(1)
    _ = store.load_limited(documented_sample(), limit) catch _ {}
  }) catch tasks.StopReport(_) {
    return true
  }

  false
}

test "a negative limit panics" {
  limit = each(Int.min_value(), -1, 0, 4)
  expect limit_panics(limit) == (limit < 0)
}

test "the empty sequence loads at a limit of 0" (seed: u64) {
  var store = Store.new(seed)
  expect store.load_limited(Store.new(1).save([empty]), 0) == [empty]
}

test "a store's older pieces don't count against the limit" {
  bytes = saved_with(1, [counting(10_000)])
  var store = Store.new(1)
  _ = store.add([-1, -2])
  expect store.load_limited(bytes, 19_998) fails TooManyPieces { .. }
  expect store.piece_count() == 3

  loaded = store.load_limited(bytes, 19_999)
  expect store.piece_count() == 20_002 and loaded == [store.add(counting(10_000))]
}

test "spare pieces count against the limit" {
  bytes = saved_with(1, [counting(10_000)])
  var store = Store.new(2)
  expect store.load_limited(bytes, 20_062) fails TooManyPieces { .. }
  loaded = store.load_limited(bytes, 20_063)
  expect store.piece_count() == 20_063 and loaded == [store.add(counting(10_000))]
}

test "damaged bytes can't be loaded, whatever the limit" {
  var store = Store.new(each(1, 2))
  bytes = saved_with(1, [counting(10_000)])
  expect store.load_limited(bytes[..bytes.size - 1], each(0, Int.max_value())) fails CantLoad {}
  expect store.load_limited(bytes, Int.max_value()) == [store.add(counting(10_000))]
}

test "the failure gives the limit" {
  expect "{TooManyPieces { max_new_pieces: 12 }}".contains("limit of 12")
}

// Loads the bytes, and expects the limit to decide just whether that happens.
fn check_limits(edit store: Store, seed: u64, bytes: [u8], edit rng: Rng) {
  var new_store = Store.new(seed), unlimited = copy store
  before = store.piece_count()
  _ = new_store.load(bytes) catch CantLoad(_) {
    for limit in [0, rng.below(100), Int.max_value()] {
      expect store.load_limited(bytes, limit) fails CantLoad {}
      expect store.piece_count() == before
    }

    return
  }

  needed = new_store.piece_count()
  if needed > 0 {
    for limit in [0, rng.below(needed), needed - 1] {
      expect store.load_limited(bytes, limit) fails TooManyPieces { .. }
      expect store.piece_count() == before
    }
  }

  enough = [needed, needed + 1, Int.max_value()][rng.below(3)]
  expect store.load_limited(bytes, enough) == unlimited.load(bytes)
  expect store.piece_count() == unlimited.piece_count() and store.piece_count() <= before + needed
}

test "handwritten bytes load exactly when a new store would keep to the limit" (seed: u64) {
  var store = Store.new(seed), rng = random.new(seed)
  for _ in 0..5 {
    bytes = format.write(any_numbers(edit rng))
    check_limits(edit store, seed, bytes, edit rng)
  }
}

// The store has more of the pieces each time, and sometimes all of them.
test "saved versions load exactly when a new store would keep to the limit" (seeds: [u64; 2]) {
  seed = seeds[each(0, 1)]
  var saver = Store.new(seeds[0]), store = Store.new(seed), rng = random.new(seeds[0])
  kinds = [2, 3, 40, 1 << 40][rng.below(4)]
  var versions: List<Handle> = [saver.add(List.filled_by(rng.below(300), _ => rng.below(kinds)))]
  for _ in 0..8 {
    version = versions[rng.below(versions.size)]
    at = rng.between(0, saver.size(version))
    versions.push(match rng.below(4) {
      0 => version
      1 => saver.join(version, versions[rng.below(versions.size)])
      else => saver.replace(version, at, at, List.filled_by(rng.below(50), _ => rng.below(kinds)))
    })

    bytes = saver.save(versions.last_items(rng.below(5)))
    check_limits(edit store, seed, bytes, edit rng)
  }
}
