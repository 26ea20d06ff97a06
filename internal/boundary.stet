// Says when the boundary between two neighboring pieces disappears, if nothing else touches them.

part proofs/boundary

import ./pieces { Pieces, are_marks_of, facts_are_right, same_tree_same_id }
import ./plain/trees { stay_apart }
import ./proofs/edges { are_coins, from_side, meet_in }
import ./shapes { Id, nothing }
import ./tosses { Marks, Side, Toss, future, last_birth, past }

// The next round in which a boundary needs attention. If it's even, the pieces on its two edges are
// paired then. If it's odd, they may be part of a run, or else that's as far as their tracks went.
pub type Due = Int where 0 <= it <= never_due

pub const never_due = 1 << 18

// The round that collapses the runs of the pieces that were born in this toss.
pub inline fn round_after(toss: Int) -> Int { 2 * toss + 1 }

// When these are due, given that they stay apart up to the round after toss `now`.
pub inline fn pairing_due(pieces: Pieces, left: Id, right: Id, now: Toss) -> Due {
  proved require now <= last_birth, can_wait(pieces, left, right, now)
  claim is_due(pieces, left, right, result), result > round_after(now)

  (one, other) = (pieces.facts[left].marks, pieces.facts[right].marks)
  (one_passed, other_passed) = (now + past - one.born(), now + past - other.born())
  if not (0 <= one_passed < past + future and 0 <= other_passed < past + future) {
    return distant_pairing(pieces, left, right, now)
  }

  pairings = (one.track(:right) >> one_passed) & ~(other.track(:left) >> other_passed)
  due = first_pairing(pairings, now, min(one.born(), other.born()))
  proof due_by_tracks(pieces, left, right, now, one, other, due)
  due
}

// `pairings` has a bit for each toss after `now`, but only as far as the older piece's track goes.
inline fn first_pairing(pairings: u64, now: Toss, older_birth: Toss) -> Due {
  spec count = older_birth + future - now
  proved require 0 < count <= past + future
  claim is_first_pairing(pairings, now, count, result)

  min(2 * (now + 1 + (pairings | (1 << 32)).trailing_zeros()), round_after(older_birth + future))
}

// The same for a pair that was born in toss `now`, and its neighbor on this side. An edit waits on
// this answer after every merge, so it's given the pair's marks instead of reading them back.
pub inline fn newborn_due(
  pieces: Pieces,
  side: Side,
  neighbor: Id,
  id: Id,
  marks: Marks,
  now: Toss,
) -> Due {
  spec left = if side is :left { neighbor } else { id }
  spec right = if side is :left { id } else { neighbor }
  proved require pieces.has(id),
    are_marks_of(pieces.seed, marks, pieces.tree(id)),
    now == pieces.birth(id)
  proved require can_wait(pieces, left, right, now)
  claim is_due(pieces, left, right, result), result > round_after(now)

  theirs = pieces.facts[neighbor].marks
  passed = now + past - theirs.born()
  if not 0 <= passed < past + future {
    (first, second) = if side is :left { (neighbor, id) } else { (id, neighbor) }
    return distant_pairing(pieces, first, second, now)
  }

  track = theirs.track(side.opposite()) >> passed
  pairings = if side is :left { track & ~marks.coins() } else { marks.coins() & ~track }
  due = first_pairing(pairings, now, min(theirs.born(), now))
  proof {
    tosses.coins_end_track(marks, side)
    (one, other) = if side is :left { (theirs, marks) } else { (marks, theirs) }
    due_by_tracks(pieces, left, right, now, one, other, due)
  }

  due
}

// For pieces whose own tracks don't reach `now`.
pub fn distant_pairing(pieces: Pieces, left: Id, right: Id, now: Toss) -> Due {
  proved require can_wait(pieces, left, right, now)
  claim is_due(pieces, left, right, result), result > round_after(now)

  if left == nothing or right == nothing { return never_due }

  var toss = now
  loop {
    // No earlier toss has paired them.
    invariant toss >= now, can_wait(pieces, left, right, toss)

    (one, other) = (edge_coins(pieces, left, :right, toss), edge_coins(pieces, right, :left, toss))
    pairings = one & ~other & ((1 << future) - 1)
    proof {
      due = if pairings != 0 {
        2 * (toss + 1 + pairings.trailing_zeros())
      } else {
        2 * (toss + future) + 1
      }

      due_by_coins(pieces, left, right, toss, future, one, other, due)
    }

    if pairings != 0 { return 2 * (toss + 1 + pairings.trailing_zeros()) }
    toss += future
  }
}

// Its low bits are the coins on this edge for the `future` tosses after this one.
inline fn edge_coins(pieces: Pieces, root: Id, side: Side, toss: Toss) -> u64 {
  proved require pieces.has(root)
  claim are_coins(pieces.seed, pieces.tree(root), side, toss, future, result)

  spec round = round_after(toss + past)
  var id = root
  while pieces.born(id) > toss + past {
    invariant pieces.has(id), edge_at(pieces, id, side, round) == edge_at(pieces, root, side, round)

    id = pieces.part_on(id, side)
  }

  coins = if pieces.born(id) < toss {
    pieces.coins_after(id, toss)
  } else {
    pieces.facts[id].marks.track(side) >> (toss + past - pieces.born(id))
  }

  proof {
    (seed, tree, born) = (pieces.seed, pieces.tree(id), pieces.birth(id))
    facts_are_right(pieces, id)
    if born < toss {
      edges.own_coins_show(seed, tree, side, toss, coins)
    } else {
      track = pieces.facts[id].marks.track(side)
      edges.later_coins(seed, tree, side, born - past, past + future, track, toss + past - born)
    }

    edges.edge_coins_show(seed, pieces.tree(root), side, round, toss, future, coins)
  }

  coins
}

// The piece that was on this edge just after this toss, and before its runs were collapsed.
pub inline fn edge(pieces: Pieces, root: Id, side: Side, toss: Toss) -> Id {
  spec wanted = edge_at(pieces, root, side, 2 * toss)
  proved require root < pieces.known.size
  claim if root == nothing {
    result == nothing
  } else {
    pieces.has(result) and pieces.tree(result) == wanted
  }

  var id = root
  while id != nothing and pieces.round(id) > 2 * toss {
    invariant if root == nothing { id == nothing } else { pieces.has(id) }
    invariant edge_at(pieces, id, side, 2 * toss) == wanted

    proof edges.edge_of_edge(
      pieces.tree(id),
      from_side(side),
      pieces.tree(id).round() - 1,
      2 * toss,
    )
    id = pieces.part_on(id, side)
  }

  id
}

// Whether `id`, which was born in this toss, is also on this edge of `root`. Equal neighbors are
// born together, so a boundary can only be in a run just after a piece beside it is born.
pub inline fn has_on_edge(pieces: Pieces, root: Id, side: Side, id: Id, toss: Toss) -> Bool {
  proved require pieces.has(id), pieces.tree(id).round() == 2 * toss
  claim result == is_on_edge(pieces, root, side, id, toss)

  proof facts_are_right(pieces, root)

  marks = pieces.facts[root].marks
  passed = toss + past - marks.born()
  if 0 < passed <= past {
    // The same piece would have left the same coins there, up to its birth.
    expected = pieces.facts[id].marks.track(side) >> (past - passed)
    proof if is_on_edge(pieces, root, side, id, toss) { tracks_agree(pieces, root, side, id, toss) }
    if (marks.track(side) ^ expected) & ((1 << passed) - 1) != 0 { return false }
  }

  if passed > past { return false }
  found = edge(pieces, root, side, toss)
  found == id
}

// When any two different or equal pieces are due, given that they stay apart until one is born.
pub fn first_due(pieces: Pieces, left: Id, right: Id) -> Due {
  proved require can_meet(pieces, left, right)
  claim is_due(pieces, left, right, result)

  if left == nothing or right == nothing { return never_due }
  now = min(pieces.born(left), pieces.born(right))
  (last, first) = (edge(pieces, left, :right, now), edge(pieces, right, :left, now))
  if last == first { return round_after(now) }
  proof {
    edges.one_more_round(pieces.seed, pieces.tree(left), pieces.tree(right), 2 * now + 1)
  }

  pairing_due(pieces, left, right, now)
}

// The next two are for any pieces at all, where the others rely on what a parse already knows.

// The toss in which these become a pair, or none if a parse would take either of them apart.
pub fn pairing_toss(pieces: Pieces, left: Id, right: Id) -> Toss? {
  proved require pieces.has(left), pieces.has(right)
  claim if result is some(toss) {
    trees.first_merge_in(pieces.seed, pieces.tree(left), pieces.tree(right), 2 * toss)
  }

  if not stay_whole(pieces, left, right) { return none }
  round = merge_round(pieces, left, right)
  toss = round / 2
  if round % 2 == 0 and toss > max(pieces.born(left), pieces.born(right)) { toss } else { none }
}

// Whether they stay apart until one of them is born. It goes down the edges that touch.
// allow(may-not-terminate): each part is from an earlier round, and there are only hundreds of those.
pub fn stay_whole(pieces: Pieces, left: Id, right: Id) -> Bool {
  proved require pieces.has(left), pieces.has(right)
  decreases min(pieces.birth(left), pieces.birth(right))
  claim if result { can_meet(pieces, left, right) }
  claim result or min(pieces.birth(left), pieces.birth(right)) > 0

  now = min(pieces.born(left), pieces.born(right))
  if now == 0 { return true }
  (last, first) = (edge_before(pieces, left, :right, now), edge_before(pieces, right, :left, now))
  if not stay_whole(pieces, last, first) { return false }
  round = merge_round(pieces, last, first)
  proof {
    apart_earlier(pieces, last, first, round - 1, 2 * now)
    edges.edges_decide(pieces.seed, pieces.tree(left), pieces.tree(right), 2 * now - 1, 2 * now)
  }

  round > 2 * now
}

// The first round that merges anything across the boundary.
inline fn merge_round(pieces: Pieces, left: Id, right: Id) -> Due {
  proved require pieces.has(left), pieces.has(right), can_meet(pieces, left, right)
  claim is_due(pieces, left, right, result)

  var due = first_due(pieces, left, right)
  while due % 2 == 1
      and edge(pieces, left, :right, due / 2) != edge(pieces, right, :left, due / 2) {
    invariant is_due(pieces, left, right, due)

    proof edges.one_more_round(pieces.seed, pieces.tree(left), pieces.tree(right), due)
    due = distant_pairing(pieces, left, right, due / 2)
  }

  due
}

// The piece that was on this edge just before this toss.
inline fn edge_before(pieces: Pieces, root: Id, side: Side, toss: Toss) -> Id {
  spec round = max(2 * toss - 1, 0)
  proved require pieces.has(root), toss > 0
  claim pieces.has(result), pieces.tree(result) == edge_at(pieces, root, side, round)

  var id = root
  while pieces.born(id) >= toss {
    invariant pieces.has(id), edge_at(pieces, id, side, round) == edge_at(pieces, root, side, round)

    id = pieces.part_on(id, side)
  }

  id
}

// The claims above are written in terms of these. Either piece may be `nothing`, which stands for
// an end of the sequence.

// No round up to this one merges anything across the boundary.
pub spec fn are_apart(pieces: Pieces, left: Id, right: Id, round: Int) -> Bool {
  max(left, right) < pieces.known.size
    and (left == nothing
      or right == nothing
      or (0 <= round <= 1 << 56
        and stay_apart(pieces.seed, pieces.tree(left), pieces.tree(right), round)))
}

// They stay apart until one of them is born.
pub spec fn can_meet(pieces: Pieces, left: Id, right: Id) -> Bool {
  are_apart(pieces, left, right, 2 * min(pieces.birth(left), pieces.birth(right)))
}

// One of them has been born by this toss, and they're still apart after it, so only a pairing can
// join them.
pub spec fn can_wait(pieces: Pieces, left: Id, right: Id, now: Int) -> Bool {
  min(pieces.birth(left), pieces.birth(right)) <= now
    and are_apart(pieces, left, right, 2 * now + 1)
}

pub spec fn is_due(pieces: Pieces, left: Id, right: Id, due: Int) -> Bool {
  if not (0 < due <= never_due and are_apart(pieces, left, right, due - 1)) { return false }
  if due % 2 == 1 {
    return 2 * min(pieces.birth(left), pieces.birth(right)) < due
  }

  if left == nothing or right == nothing { return due == never_due }
  due < never_due and meet_in(pieces.seed, pieces.tree(left), pieces.tree(right), due)
}

pub spec fn edge_at(pieces: Pieces, id: Id, side: Side, round: Size) -> trees.Tree {
  pieces.tree(id).edge(from_side(side), round)
}

pub spec fn is_on_edge(pieces: Pieces, root: Id, side: Side, id: Id, toss: Toss) -> Bool {
  root != nothing and edge_at(pieces, root, side, 2 * toss) == pieces.tree(id)
}
