// Times what workload.stet doesn't have, so that tuning for that can't quietly make these slow.

import random { Rng }
import sequences { Handle, Store }
import ./timing { time_and_print }

fn main() {
  var rng = random.new(1), store = Store.new(1)
  time_and_print("100,000 stores of three items", () => {
    var total = 0
    for seed in 0..100_000 {
      var tiny = Store.new(u64(seed))
      handle = tiny.add([1, 2, 3])
      total += tiny.shared_prefix(handle, tiny.add([1, 2])) + tiny.piece_count()
    }

    total
  })

  wide = List.filled_by(1_000_000, _ => Int.wrap(rng.next()))
  var hashes = sequences.empty
  time_and_print("add a million 64-bit items", () => {
    hashes = store.add(wide)
    store.piece_count()
  })

  time_and_print(
    "list their pieces",
    () => store.pieces_at(hashes, 0).size + store.pieces_at(hashes, 20).size,
  )
  time_and_print("edit them", () => edit_and_compare(edit store, hashes, 20_000, edit rng))
  time_and_print("add and read 10 million items that repeat", () => {
    handle = store.add(List.filled_by(10_000_000, i => if i < 5_000_000 { 0 } else { i % 7 }))
    store.items(handle).sum()
  })

  var shorter = store.add([1]), longer = store.add([0])
  for _ in 0..88 { (shorter, longer) = (longer, store.join(longer, shorter)) }
  time_and_print("edit 2^61 items", () => edit_and_compare(edit store, longer, 20_000, edit rng))
}

// Changes scattered items, and then compares and indexes versions of every age.
fn edit_and_compare(edit store: Store, original: Handle, edits: Int, edit rng: Rng) -> Int {
  var versions: List<Handle> = [original], total = 0
  size = store.size(original)
  for i in 0..edits {
    at = rng.below(size)
    versions.push(store.replace(versions[i], at, at + 1, [2]))
    total ^= store.shared_suffix(versions[i], versions[i + 1])
    for _ in 0..5 {
      total ^= store.get(versions[rng.below(i + 1)], rng.below(size)) else 0
    }
  }

  total ^ store.piece_count()
}
