// Why a boundary is due when its coins say that it is.

part of boundary

// `due` is the round of the first of these `count` tosses that has a pairing, or else the round
// after them.
spec fn is_first_pairing(pairings: u64, now: Int, count: Int, due: Int) -> Bool {
  quiet = (due - 1) / 2 - now
  due > 2 * now + 1
    and (every i in 0..quiet { not tosses.bit(pairings, i) })
    and if due % 2 == 0 { quiet < count and tosses.bit(pairings, quiet) } else { quiet == count }
}

proof fn due_by_coins(
  pieces: Pieces,
  left: Id,
  right: Id,
  now: Toss,
  count: Int,
  left_coins: u64,
  right_coins: u64,
  due: Int,
) {
  require pieces.has(left), pieces.has(right), can_wait(pieces, left, right, now), 0 < count < 64
  require are_coins(pieces.seed, pieces.tree(left), :right, now, count, left_coins)
  require are_coins(pieces.seed, pieces.tree(right), :left, now, count, right_coins)
  require is_first_pairing(left_coins & ~right_coins, now, count, due)
  claim is_due(pieces, left, right, due), due % 2 == 0 or are_apart(pieces, left, right, due)

  (one, other, quiet) = (pieces.tree(left), pieces.tree(right), (due - 1) / 2 - now)
  edges.quiet_tosses(pieces.seed, one, other, now, quiet, left_coins, right_coins)
  if due % 2 == 0 {
    edges.pairing_bit(pieces.seed, one, other, now, quiet, left_coins, right_coins)
  }
}

proof fn due_by_tracks(
  pieces: Pieces,
  left: Id,
  right: Id,
  now: Toss,
  one: Marks,
  other: Marks,
  due: Int,
) {
  require pieces.has(left), pieces.has(right), can_wait(pieces, left, right, now)
  require are_marks_of(pieces.seed, one, pieces.tree(left)),
    are_marks_of(pieces.seed, other, pieces.tree(right))

  spec one_passed = now + past - one.born()
  spec other_passed = now + past - other.born()

  require 0 <= one_passed < past + future, 0 <= other_passed < past + future

  spec left_coins = one.track(:right) >> one_passed
  spec right_coins = other.track(:left) >> other_passed
  spec count = min(one.born(), other.born()) + future - now

  require is_first_pairing(left_coins & ~right_coins, now, count, due)

  claim is_due(pieces, left, right, due)

  (seed, all) = (pieces.seed, past + future)
  edges.later_coins(
    seed,
    pieces.tree(left),
    :right,
    one.born() - past,
    all,
    one.track(:right),
    one_passed,
  )
  edges.later_coins(
    seed,
    pieces.tree(right),
    :left,
    other.born() - past,
    all,
    other.track(:left),
    other_passed,
  )
  due_by_coins(pieces, left, right, now, count, left_coins, right_coins, due)
}

// A piece that's on an edge has left its own track there.
proof fn tracks_agree(pieces: Pieces, root: Id, side: Side, id: Id, toss: Toss) {
  require pieces.has(root), pieces.has(id), pieces.birth(id) == toss
  require is_on_edge(pieces, root, side, id, toss)

  spec passed = toss + past - pieces.birth(root)

  require 0 < passed <= past

  spec found = pieces.facts[root].marks.track(side)
  spec own = pieces.facts[id].marks.track(side)
  claim (found ^ (own >> (past - passed))) & ((u64(1) <<% passed) -% 1) == 0

  (seed, tree, start) = (pieces.seed, pieces.tree(root), toss - passed)
  facts_are_right(pieces, id)
  edges.later_coins(seed, pieces.tree(id), side, toss - past, past, own, past - passed)
  edges.edge_coins_show(seed, tree, side, 2 * toss, start, passed, own >> (past - passed))

  tosses.same_low_bits(found, own >> (past - passed), passed)
}

// A boundary may as well be due when the copies of either of its pieces would be collapsed.
pub proof fn due_for_copies(pieces: Pieces, left: Id, right: Id, due: Int) {
  require is_due(pieces, left, right, due)
  claim is_due(pieces, left, right, min(due, 2 * pieces.birth(left) + 1))
  claim is_due(pieces, left, right, min(due, 2 * pieces.birth(right) + 1))

  apart_earlier(pieces, left, right, due - 1, 2 * pieces.birth(left))
}

pub proof fn apart_earlier(pieces: Pieces, left: Id, right: Id, later: Int, earlier: Int) {
  claim if 0 <= earlier <= later and are_apart(pieces, left, right, later) {
    are_apart(pieces, left, right, earlier)
  }

  if 0 <= earlier <= later
      and left != nothing
      and right != nothing
      and are_apart(pieces, left, right, later) {
    trees.apart_earlier(pieces.seed, pieces.tree(left), pieces.tree(right), later, earlier)
  }
}

pub proof fn meeting(pieces: Pieces, left: Id, right: Id, round: Int) {
  spec oldest = min(pieces.tree(left).round(), pieces.tree(right).round())
  claim if oldest <= round and are_apart(pieces, left, right, round) {
    can_meet(pieces, left, right)
  }

  apart_earlier(pieces, left, right, round, 2 * min(pieces.birth(left), pieces.birth(right)))
}
