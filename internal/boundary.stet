// Says when the boundary between two neighboring pieces disappears, if nothing else touches them.

import ./pieces { Pieces }
import ./shapes { Id, nothing }
import ./tosses { Marks, Side, Toss, future, past }

// The next round in which a boundary needs attention. If it's even, the pieces on its two edges are
// paired then. If it's odd, they may be part of a run, or else that's as far as their tracks went.
pub type Due = Int where 0 <= it <= never_due

pub const never_due = 1 << 18

// The round that collapses the runs of the pieces that were born in this toss.
pub inline fn round_after(toss: Int) -> Int { 2 * toss + 1 }

// When these are due, given that they stay apart up to the round after toss `now`.
pub inline fn pairing_due(pieces: Pieces, left: Id, right: Id, now: Toss) -> Due {
  (one, other) = (pieces.facts[left].marks, pieces.facts[right].marks)
  (one_passed, other_passed) = (now + past - one.born(), now + past - other.born())
  if not (0 <= one_passed < past + future and 0 <= other_passed < past + future) {
    return distant_pairing(pieces, left, right, now)
  }

  pairings = (one.track(:right) >> one_passed) & ~(other.track(:left) >> other_passed)
  first_pairing(pairings, now, min(one.born(), other.born()))
}

// `pairings` has a bit for each toss after `now`, but only as far as the older piece's track goes.
inline fn first_pairing(pairings: u64, now: Toss, older_birth: Toss) -> Due {
  min(2 * (now + 1 + (pairings | (1 << 32)).trailing_zeros()), round_after(older_birth + future))
}

// The same for a pair that was born in toss `now`, and its neighbor on this side. An edit waits on
// this answer after every merge, so it's given the pair's marks instead of reading them back.
pub inline fn newborn_due(
  pieces: Pieces,
  side: Side,
  neighbor: Id,
  id: Id,
  marks: Marks,
  now: Toss,
) -> Due {
  theirs = pieces.facts[neighbor].marks
  passed = now + past - theirs.born()
  if not 0 <= passed < past + future {
    (left, right) = if side is :left { (neighbor, id) } else { (id, neighbor) }
    return distant_pairing(pieces, left, right, now)
  }

  track = theirs.track(side.opposite()) >> passed
  pairings = if side is :left { track & ~marks.coins() } else { marks.coins() & ~track }
  first_pairing(pairings, now, min(theirs.born(), now))
}

// For pieces whose own tracks don't reach `now`.
pub fn distant_pairing(pieces: Pieces, left: Id, right: Id, now: Toss) -> Due {
  if left == nothing or right == nothing { return never_due }

  var toss = now
  loop {
    leads = edge_coins(pieces, left, :right, toss) & ~edge_coins(pieces, right, :left, toss)
    pairings = leads & ((1 << future) - 1)
    if pairings != 0 { return 2 * (toss + 1 + pairings.trailing_zeros()) }
    toss += future
  }
}

// Its low bits are the coins on this edge for the `future` tosses after this one.
inline fn edge_coins(pieces: Pieces, root: Id, side: Side, toss: Toss) -> u64 {
  var id = root
  while pieces.born(id) > toss + past { id = pieces.shapes.part_on(id, side) }
  if pieces.born(id) < toss { return pieces.coins_after(id, toss) }
  pieces.facts[id].marks.track(side) >> (toss + past - pieces.born(id))
}

// The piece that was on this edge just after this toss, and before its runs were collapsed.
pub inline fn edge(pieces: Pieces, root: Id, side: Side, toss: Toss) -> Id {
  var id = root
  while id != nothing and pieces.round(id) > 2 * toss { id = pieces.shapes.part_on(id, side) }
  id
}

// Whether `id`, which was born in this toss, is also on this edge of `root`. Equal neighbors are
// born together, so a boundary can only be in a run just after a piece beside it is born.
pub inline fn has_on_edge(pieces: Pieces, root: Id, side: Side, id: Id, toss: Toss) -> Bool {
  marks = pieces.facts[root].marks
  passed = toss + past - marks.born()
  if 0 < passed <= past {
    // The same piece would have left the same coins there, up to its birth.
    expected = pieces.facts[id].marks.track(side) >> (past - passed)
    if (marks.track(side) ^ expected) & ((1 << passed) - 1) != 0 { return false }
  }

  passed <= past and edge(pieces, root, side, toss) == id
}

// When any two different or equal pieces are due, given that they stay apart until one is born.
pub fn first_due(pieces: Pieces, left: Id, right: Id) -> Due {
  if left == nothing or right == nothing { return never_due }
  now = min(pieces.born(left), pieces.born(right))
  if edge(pieces, left, :right, now) == edge(pieces, right, :left, now) { return round_after(now) }
  pairing_due(pieces, left, right, now)
}
