// An edit only reparses near its cut, so the pieces that it adds grow with the logarithm of the
// sequence's size, whatever is in it.

import random { Rng }
import sequences { Handle, Store }
import ./samples { doubled }

const source_text: [u8] = embed "../internal/plain/store.stet"

type Kind = text | random_bytes | random_bits | one_run | many_runs | short_period | long_period

fn sample(edit store: Store, edit rng: Rng, kind: Kind) -> Handle {
  match kind {
    :text => store.add_text(source_text.utf8_lossy())
    :random_bytes => store.add(List.filled_by(30_000, _ => rng.below(256)))
    :random_bits => store.add(List.filled_by(30_000, _ => rng.below(2)))
    :one_run => doubled(edit store, store.add([7]), 60)
    :many_runs =>
      store.add(List.filled_by(500, i => List.filled(rng.between(1, 200), i % 3)).flatten())
    :short_period => doubled(edit store, store.add([0, 1, 1, 0, 1]), 58)
    :long_period => doubled(edit store, store.add(List.filled_by(1000, _ => rng.below(26))), 50)
  }
}

// Returns the most pieces that one cut or one join may add.
fn allowance(size: Int) -> Int { 4 * size.bit_width() }

fn pieces_added<E>(edit store: Store, change: fn(edit Store) fails E) -> Int fails E {
  before = store.piece_count()
  change(edit store)
  store.piece_count() - before
}

test "each kind of edit adds few pieces to text, runs and repeats" {
  seed: u64 = each(0, 1, 2)
  var store = Store.new(seed), rng = random.new(seed)
  whole = sample(edit store, edit rng, each(Kind.all))
  size = store.size(whole)
  limit = allowance(size)
  for _ in 0..20 {
    from = rng.below(size)
    to = rng.between(from, size)

    // A copy of a neighbor lengthens a run, and an item that's new breaks one.
    for item in [store.get(whole, from) else panic("it's in range"), -1] {
      expect pieces_added(edit store, (edit it) => _ = it.replace(whole, from, from, [item]))
        <= limit
    }

    expect pieces_added(edit store, (edit it) => _ = it.replace(whole, from, to, [])) <= limit
    expect pieces_added(edit store, (edit it) => _ = it.slice(whole, from, to)) <= 2 * limit
    expect pieces_added(edit store, (edit it) => _ = it.split(whole, from)) <= limit

    (prefix, suffix) = store.split(whole, from)
    expect pieces_added(edit store, (edit it) => _ = it.join(suffix, prefix)) <= limit
    expect pieces_added(edit store, (edit it) => _ = it.join(prefix, suffix)) == 0
  }
}
