// Says what a parse is, for the proofs. A tree is a piece without any numbers, so nothing here
// depends on a store or its history. None of this is compiled.

part proofs/trees

import ../direction { Direction }
import ../rule { Round, Salts }

pub type Tree = item(Int) | pair(Round, Tree, Tree) | run(Round, Tree, Int)

pub spec fn Tree.round(self) -> Round {
  match self {
    :item(_) => 0
    :pair(round, _, _) | :run(round, _, _) => round
  }
}

pub spec fn Tree.items(self) -> [Int] {
  match self {
    :item(item) => [item]
    :pair(_, left, right) => left.items() + right.items()
    :run(_, base, count) => repeated(base.items(), count)
  }
}

pub spec fn repeated(items: [Int], count: Int) -> [Int] {
  claim if count >= 0 { result.size == items.size * count }

  if count <= 0 { [] } else { items + repeated(items, count - 1) }
}

pub spec fn Tree.fingerprint(self, salts: Salts) -> u64 {
  match self {
    :item(item) => salts.of_item(item)
    :pair(_, left, right) => salts.of_pair(left.fingerprint(salts), right.fingerprint(salts))
    :run(_, base, count) => salts.of_run(base.fingerprint(salts), count)
  }
}

pub spec fn Tree.leads(self, seed: u64, round: Round) -> Bool {
  opaque
  rule.leads(@fingerprint(Salts.new(seed, rule.era(round))), round)
}

pub spec fn merges(seed: u64, left: Tree, right: Tree, round: Round) -> Bool {
  if round % 2 == 1 { return left == right }
  left.leads(seed, round) and not right.leads(seed, round)
}

// The first piece that a reader would meet, if the tree had only been parsed up to this round.
pub spec fn Tree.edge(self, direction: Direction, round: Round) -> Tree {
  claim result.round() <= round

  if @round() <= round { return self }
  match self {
    :item(_) => self
    :pair(_, left, _) if direction is :forward => left.edge(direction, round)
    :pair(_, _, right) => right.edge(direction, round)
    :run(_, base, _) => base.edge(direction, round)
  }
}

// If these were side by side, no round up to this one would merge anything across their boundary.
pub spec fn stay_apart(seed: u64, left: Tree, right: Tree, round: Round) -> Bool {
  decreases round

  if round == 0 { return true }
  (last, first) = (left.edge(:backward, round - 1), right.edge(:forward, round - 1))
  not merges(seed, last, first, round) and stay_apart(seed, last, first, round - 1)
}

// Each boundary inside the tree was merged in the first round that the rule allowed.
pub spec fn Tree.follows_rule(self, seed: u64) -> Bool {
  match self {
    :item(_) => true
    :pair(round, left, right) => round % 2 == 0
      and left.follows_rule(seed)
      and right.follows_rule(seed)
      and first_merge_in(seed, left, right, round)
    :run(round, base, count) => round % 2 == 1
      and count >= 2
      and base.follows_rule(seed)
      and first_merge_in(seed, base, base, round)
  }
}

pub spec fn first_merge_in(seed: u64, left: Tree, right: Tree, round: Round) -> Bool {
  left.round() < round
    and right.round() < round
    and merges(seed, left, right, round)
    and stay_apart(seed, left, right, round - 1)
}

// These are the pieces of some sequence at the end of this round.
pub spec fn is_row(seed: u64, row: [Tree], round: Round) -> Bool {
  (every tree in row { tree.follows_rule(seed) and tree.round() <= round })
    and every i in 1..row.size { stay_apart(seed, row[i - 1], row[i], round) }
}

pub spec fn items_of(row: [Tree]) -> [Int] {
  if row.size == 0 { [] } else { row[0].items() + items_of(row[1..]) }
}

// The rule leaves only one way to cut the same items, in any round.
pub proof fn rows_are_unique(seed: u64, one: [Tree], other: [Tree], round: Round) {
  require is_row(seed, one, round), is_row(seed, other, round), items_of(one) == items_of(other)
  decreases round
  claim one == other

  if round == 0 {
    first_rows_are_unique(seed, one, other)
  } else {
    undone_row(seed, one, round)
    undone_row(seed, other, round)
    rows_are_unique(seed, undone(one, round), undone(other, round), round - 1)
    undoing_loses_nothing(seed, one, other, round)
  }
}

pub proof fn trees_are_unique(seed: u64, one: Tree, other: Tree) {
  require one.follows_rule(seed), other.follows_rule(seed), one.items() == other.items()
  claim one == other

  rows_are_unique(seed, [one], [other], max(one.round(), other.round()))
}
