// What the rule does at the boundary between two trees. The tuned parsers skip rounds, and these
// lemmas say why they may. None of this is compiled.

import ../direction { Direction }
import ../plain/trees { Tree, first_merge_in, merges, stay_apart }
import ../rule { Round }
import ../tosses { Side, Toss, future, past }

// The way that a reader goes if it starts on this side.
pub spec fn from_side(side: Side) -> Direction {
  if side is :left { :forward } else { :backward }
}

// This round would merge the pieces that touch at the boundary.
pub spec fn meet_in(seed: u64, left: Tree, right: Tree, round: Round) -> Bool {
  round > 0
    and merges(seed, left.edge(:backward, round - 1), right.edge(:forward, round - 1), round)
}

pub proof fn edge_of_edge(tree: Tree, direction: Direction, later: Round, earlier: Round) {
  require earlier <= later
  claim tree.edge(direction, later).edge(direction, earlier) == tree.edge(direction, earlier)
}

pub proof fn edge_follows_rule(seed: u64, tree: Tree, direction: Direction, round: Round) {
  require tree.follows_rule(seed)
  claim tree.edge(direction, round).follows_rule(seed)
}

// Until the round after `cut`, a tree behaves as the piece that was on its edge then.
pub proof fn edges_decide(seed: u64, left: Tree, right: Tree, cut: Round, round: Round) {
  require round <= cut + 1

  spec last = left.edge(:backward, cut)
  spec first = right.edge(:forward, cut)
  claim stay_apart(seed, left, right, round) == stay_apart(seed, last, right, round)
  claim stay_apart(seed, left, right, round) == stay_apart(seed, left, first, round)
  claim meet_in(seed, left, right, round) == meet_in(seed, last, right, round)
  claim meet_in(seed, left, right, round) == meet_in(seed, left, first, round)

  if round > 0 { edge_of_edge(left, :backward, cut, round - 1) }
}

pub proof fn one_more_round(seed: u64, left: Tree, right: Tree, round: Round) {
  require round > 0
  claim stay_apart(seed, left, right, round)
    == (stay_apart(seed, left, right, round - 1) and not meet_in(seed, left, right, round))

  trees.apart_by_edges(seed, left, right, round - 1)
}

// Copies of this tree stay apart until they're born, and are collapsed in the next round.
pub spec fn can_repeat(seed: u64, tree: Tree) -> Bool {
  tree.round() % 2 == 0 and stay_apart(seed, tree, tree, tree.round())
}

pub proof fn copies_are_newborn(seed: u64, tree: Tree, round: Round) {
  require tree.follows_rule(seed), tree.round() <= round, stay_apart(seed, tree, tree, round)
  claim tree.round() == round, can_repeat(seed, tree)

  // Older copies would have been collapsed in the round before.
  if round % 2 == 0 and tree.round() < round { trees.no_runs_are_left(seed, tree, round - 1) }
}

pub proof fn run_of_copies(seed: u64, tree: Tree) {
  require tree.follows_rule(seed)
  claim if tree is :run(round, base, count) {
    can_repeat(seed, base)
      and round == base.round() + 1
      and tree.items().size / count == base.items().size
  }

  if tree is :run(round, base, _) { copies_are_newborn(seed, base, round - 1) }
}

pub proof fn single_item(seed: u64, tree: Tree) {
  require tree.follows_rule(seed)
  claim (tree.items().size == 1) == (tree is :item(_))

  if tree is :pair(_, left, right) { trees.has_items(seed, left) }
}

// Equal neighbors are born together, so no run crosses a boundary once either side is older.
pub proof fn no_late_run(seed: u64, left: Tree, right: Tree, round: Round) {
  require left.follows_rule(seed), right.follows_rule(seed), round % 2 == 1
  require min(left.round(), right.round()) < round - 1, stay_apart(seed, left, right, round - 1)
  claim stay_apart(seed, left, right, round)

  trees.apart_by_edges(seed, left, right, round - 1)
  if meet_in(seed, left, right, round) {
    copies_are_newborn(seed, if left.round() < round - 1 { left } else { right }, round - 1)
  }
}

// Whether the piece on this edge leads in this toss.
pub spec fn coin(seed: u64, tree: Tree, side: Side, toss: Int) -> Bool {
  opaque
  0 < toss < 1 << 20 and tree.edge(from_side(side), 2 * toss - 1).leads(seed, 2 * toss)
}

// The low `count` bits are the coins on this edge for the tosses after this one. There are no
// tosses before the first, so the bits for those are 0.
pub spec fn are_coins(seed: u64, tree: Tree, side: Side, toss: Int, count: Int, bits: u64) -> Bool {
  every at in toss + 1..toss + 1 + count {
    coin(seed, tree, side, at) == tosses.bit(bits, at - toss - 1)
  }
}

// The low bits are the tree's own coins for the `future` tosses after this one.
pub spec fn are_own_coins(seed: u64, tree: Tree, toss: Toss, bits: u64) -> Bool {
  every i in 0..future { tosses.bit(bits, i) == tree.leads(seed, 2 * (toss + 1 + i)) }
}

pub proof fn own_coins_show(seed: u64, tree: Tree, side: Side, toss: Toss, bits: u64) {
  require tree.round() <= 2 * toss + 1
  claim are_own_coins(seed, tree, toss, bits) == are_coins(seed, tree, side, toss, future, bits)

  prove every at in toss + 1..toss + 1 + future {
    coin(seed, tree, side, at) == tree.leads(seed, 2 * at)
  }
}

// Up to any round, a tree shows the coins of the piece that was on its edge then.
pub proof fn edge_coins_show(
  seed: u64,
  tree: Tree,
  side: Side,
  round: Round,
  toss: Int,
  count: Int,
  bits: u64,
) {
  spec part = tree.edge(from_side(side), round)

  require 2 * (toss + count) - 1 <= round, are_coins(seed, part, side, toss, count, bits)

  claim are_coins(seed, tree, side, toss, count, bits)
}

pub proof fn later_coins(
  seed: u64,
  tree: Tree,
  side: Side,
  toss: Int,
  count: Int,
  bits: u64,
  passed: Int,
) {
  require are_coins(seed, tree, side, toss, count, bits), 0 <= passed < 64
  claim are_coins(seed, tree, side, toss + passed, count - passed, bits >> passed)
}

// If the left doesn't lead where the right follows, in any of `count` tosses, they stay apart.
pub proof fn quiet_tosses(
  seed: u64,
  left: Tree,
  right: Tree,
  now: Toss,
  count: Int,
  left_coins: u64,
  right_coins: u64,
) {
  require left.follows_rule(seed), right.follows_rule(seed), 0 <= count < 64
  require min(left.round(), right.round()) <= 2 * now + 1,
    stay_apart(seed, left, right, 2 * now + 1)
  require are_coins(seed, left, :right, now, count, left_coins)
  require are_coins(seed, right, :left, now, count, right_coins)
  require every i in 0..count { not tosses.bit(left_coins & ~right_coins, i) }
  decreases count
  claim stay_apart(seed, left, right, 2 * (now + count) + 1)

  if count > 0 {
    quiet_tosses(seed, left, right, now, count - 1, left_coins, right_coins)
    pairing_bit(seed, left, right, now, count - 1, left_coins, right_coins)
    no_late_run(seed, left, right, 2 * (now + count) + 1)
  }
}

pub proof fn pairing_bit(
  seed: u64,
  left: Tree,
  right: Tree,
  now: Toss,
  i: Int,
  left_coins: u64,
  right_coins: u64,
) {
  require 0 <= i < 64
  require are_coins(seed, left, :right, now, i + 1, left_coins)
  require are_coins(seed, right, :left, now, i + 1, right_coins)
  claim meet_in(seed, left, right, 2 * (now + 1 + i)) == tosses.bit(left_coins & ~right_coins, i)

  tosses.bit_of_difference(left_coins, right_coins, i)
}
