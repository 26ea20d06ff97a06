// Sequences and saved bytes that several files of tests use.

import random
import sequences { Handle, Store }

// The items 0, 1, 2 and so on, which have no runs or repeats.
pub fn counting(size: Int) -> List<Int> { List.filled_by(size, i => i) }

// Returns 2^doublings copies of the sequence.
pub fn doubled(edit store: Store, handle: Handle, doublings: Int) -> Handle {
  var copies = handle
  for _ in 0..doublings { copies = store.join(copies, copies) }
  copies
}

// Returns 1,001 versions: a million random bytes, and then one more inserted for each of the rest.
pub fn long_history(edit store: Store, rng_seed: u64) -> List<Handle> {
  var rng = random.new(rng_seed)
  var versions: List<Handle> = [store.add(List.filled_by(1_000_000, _ => rng.below(256)))]
  for i in 0..1000 {
    at = rng.between(0, store.size(versions[i]))
    versions.push(store.replace(versions[i], at, at, [rng.below(256)]))
  }

  versions
}

// The bytes that a store with this seed saves for these lists.
pub fn saved_with(seed: u64, lists: [List<Int>]) -> List<u8> {
  var store = Store.new(seed)
  handles = lists.map(items => store.add(items))
  store.save(handles)
}
