// Checks where pieces end against a plain parser, which has no table, numbers or cursors, and goes
// over the whole sequence in each round. It shares only the hashes and the coin with the package.

import random
import sequences { Handle, Store }
import ../internal/collisions
import ../internal/rule { Salts }
import ./samples { counting }

data Piece { items: List<Int>, fingerprint: u64 }

// Returns the pieces at the end of each round, until there's just one.
fn plain_rounds(seed: u64, items: [Int]) -> List<List<List<Int>>> {
  salts = Salts.new(seed, 0)
  var row = items.map(item => Piece { items: [item], fingerprint: salts.of_item(item) })
  var rounds: List<List<List<Int>>> = [row.map(piece => piece.items)]
  while row.size > 1 {
    round = rounds.size
    row = if round % 2 == 1 { plain_runs(salts, row) } else { plain_pairs(salts, row, round) }
    rounds.push(row.map(piece => piece.items))
  }

  rounds
}

fn plain_runs(salts: Salts, row: [Piece]) -> List<Piece> {
  row.chunks_by(piece => piece.items).map(run => {
    if run.size == 1 { return run[0] }
    fingerprint = salts.of_run(run[0].fingerprint, run.size)
    Piece { items: run[0].items.repeat(run.size), fingerprint }
  })
}

fn plain_pairs(salts: Salts, row: [Piece], round: Size) -> List<Piece> {
  coins = row.map(piece => rule.leads(piece.fingerprint, round))
  var next = List<Piece>()
  for i, piece in row {
    if i > 0 and coins[i - 1] and not coins[i] {
      fingerprint = salts.of_pair(row[i - 1].fingerprint, piece.fingerprint)
      next[next.size - 1] = Piece { items: row[i - 1].items + piece.items, fingerprint }
    } else {
      next.push(piece)
    }
  }

  next
}

fn items_by_piece(store: Store, handle: Handle, round: Size) -> List<List<Int>> {
  store.pieces_at(handle, round).map(piece => store.items(piece))
}

// Builds a sequence by inserting its items one at a time, from the last to the first.
fn built_backward(edit store: Store, items: [Int]) -> Handle {
  var handle = sequences.empty
  for item in reverse items { handle = store.replace(handle, 0, 0, [item]) }
  handle
}

test "pieces end where a plain parse puts them, however the sequence was made" (seed: u64) {
  var rng = random.new(seed), store = Store.new(seed)
  items = List.filled_by(rng.below(200), _ => rng.below(3))
  handle = built_backward(edit store, items)
  for round, pieces in plain_rounds(seed, items) {
    expect items_by_piece(store, handle, round) == pieces
  }
}

test "pieces whose fingerprints collide end in the same places in any store" (seed: u64) {
  (first, second) = collisions.twins(seed)
  items = first + second + second + first + second
  var fresh = Store.new(seed), used = Store.new(seed)
  (direct, edited) = (fresh.add(items), built_backward(edit used, items))
  for round in 0..700 {
    expect items_by_piece(fresh, direct, round) == items_by_piece(used, edited, round)
  }
}

test "a piece's handle is the one that its items would get" (seed: u64, text: Text, round: u8) {
  var store = Store.new(seed)
  for piece in store.pieces_at(store.add_text(text), round % 20) {
    expect store.add(store.items(piece)) == piece
  }
}

test "pieces go from single items to the whole sequence, and listing them adds none" {
  var store = Store.new(1)
  handle = store.add_text("aaab")
  expect items_by_piece(store, handle, 0) == [['a'], ['a'], ['a'], ['b']]
  expect items_by_piece(store, handle, 1) == [['a', 'a', 'a'], ['b']]
  expect store.pieces_at(handle, 1_000_000) == [handle]
  expect store.pieces_at(sequences.empty, each(0, 1_000_000)).is_empty()
  expect store.piece_count() == 4
}

test "another seed cuts in other places" {
  items = counting(100)
  var one = Store.new(1), other = Store.new(2)
  (first, second) = (one.add(items), other.add(items))
  expect items_by_piece(one, first, 6) != items_by_piece(other, second, 6)
}
