// Rules about several calls. They're proved as a caller's would be, from what the package offers.

import ./sequences { Handle, Store, equal_exactly_when_contents_are }

// A sequence that's cut and put back together is the same one.
pub fn split_then_join(edit store: Store, whole: Handle, at: Int) -> Bool {
  proved require store.owns(whole), 0 <= at <= store.contents(whole).size
  claim succeeds and result

  (prefix, suffix) = store.split(whole, at)
  joined = store.join(prefix, suffix)
  proof equal_exactly_when_contents_are(store, joined, whole)
  joined == whole
}

// A handle doesn't show how its sequence was put together.
pub fn joined_is_as_added(edit store: Store, first: [Int], second: [Int], whole: [Int]) -> Bool {
  claim succeeds and result == (first + second == whole)

  (one, other) = (store.add(first), store.add(second))
  (joined, added) = (store.join(one, other), store.add(whole))
  proof equal_exactly_when_contents_are(store, joined, added)
  joined == added
}

// An edit of one version doesn't change what's read from another.
pub fn old_version_survives(
  edit store: Store,
  kept: Handle,
  edited: Handle,
  from: Int,
  to: Int,
  items: [Int],
) -> Bool {
  claim succeeds and result

  before = store.items(kept)
  _ = store.replace(edited, from, to, items) catch _ { edited }
  store.has(kept) and store.items(kept) == before
}

// What one store saves, any other loads, with the same items in the same order.
pub fn loads_what_was_saved(saver: Store, saved: [Handle], edit loader: Store) -> ProofOnly<Bool> {
  proved require every handle in saved { saver.owns(handle) }
  claim succeeds and result

  loaded = loader.load(saver.save(saved))
  proof_only(
    loaded.size == saved.size
      and every i in 0..saved.size { loader.holds(loaded[i], saver.contents(saved[i])) }
  )
}

// A store that loads its own bytes gets the handles that it saved, even after loading any others.
pub fn gets_its_handles_back(edit store: Store, saved: Handle, other_bytes: [u8]) -> Bool {
  proved require store.owns(saved)
  claim succeeds and result

  bytes = store.save([saved])
  _ = store.load(other_bytes) catch _ { [] }
  loaded = store.load(bytes)
  proof equal_exactly_when_contents_are(store, loaded[0], saved)
  loaded == [saved]
}

// Every store that has the saver's seed says yes to its bytes, whatever either has done.
pub fn knows_its_seed(saver: Store, saved: [Handle], asker: Store) -> Bool {
  proved require saver.seed() == asker.seed(), every handle in saved { saver.owns(handle) }
  claim succeeds and result

  asker.matches_seed(saver.save(saved))
}

// The answer depends on the seed and the bytes alone.
pub fn same_seed_same_answer(one: Store, other: Store, bytes: [u8]) -> Bool {
  proved require one.seed() == other.seed()
  claim if succeeds { result }

  one.matches_seed(bytes) == other.matches_seed(bytes)
}

// Whether a limit refuses some bytes doesn't depend on what the store holds.
pub fn same_seed_same_refusal(edit one: Store, edit other: Store, bytes: [u8], limit: Int) -> Bool {
  proved require one.seed() == other.seed(), limit >= 0
  claim result

  var refusals = 0
  _ = one.load_limited(bytes, limit) catch _ { refusals += 1 }
  _ = other.load_limited(bytes, limit) catch _ { refusals += 1 }
  refusals != 1
}
