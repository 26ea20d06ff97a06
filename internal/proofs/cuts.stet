// Why the pieces that a seed makes pass its check.

part of cuts

spec fn Coins.are_of(self, seed: u64, tree: Tree) -> Bool {
  opaque
  @fingerprint == tree.fingerprint(Salts.new(seed, 0))
    and are_early(@early, tree.round())
    and every i in 0..64 {
      bit(@left, i) == coin(seed, tree, :left, i + 1)
        and bit(@right, i) == coin(seed, tree, :right, i + 1)
    }
}

// These mark the tosses up to this round.
spec fn are_early(bits: u64, round: Int) -> Bool {
  every i in 0..64 { bit(bits, i) == (i < round / 2) }
}

// No toss pairs two parts before the round that merges them.
proof fn first_pairing(
  seed: u64,
  one: Tree,
  first: Coins,
  other: Tree,
  second: Coins,
  round: Round,
) {
  require first.are_of(seed, one),
    second.are_of(seed, other),
    first_merge_in(seed, one, other, round)
  claim every i in 0..min(round / 2, 64) {
    bit(first.right & ~second.left, i) == (2 * (i + 1) == round)
  } by {
    tosses.bit_of_difference(first.right, second.left, i)
    unfold coin(seed, one, :right, i + 1)
    unfold coin(seed, other, :left, i + 1)
    if 2 * (i + 1) < round {
      trees.apart_earlier(seed, one, other, round - 1, 2 * (i + 1))
    }
  }
}

spec fn Coins.are_from(self, fingerprint: u64, early: u64, left: u64, right: u64) -> Bool {
  @fingerprint == fingerprint and @early == early and every i in 0..64 {
    own = rule.leads(fingerprint, 2 * (i + 1))
    bit(@left, i) == (if bit(early, i) { bit(left, i) } else { own })
      and bit(@right, i) == (if bit(early, i) { bit(right, i) } else { own })
  }
}

// A piece's coins are right if they're right up to its birth.
proof fn after_birth(seed: u64, tree: Tree, early: u64, left: u64, right: u64) {
  require are_early(early, tree.round())
  require every i in 0..min(tree.round() / 2, 64) {
    bit(left, i) == coin(seed, tree, :left, i + 1)
      and bit(right, i) == coin(seed, tree, :right, i + 1)
  }

  spec coins = Coins.new(tree.fingerprint(Salts.new(seed, 0)), early, left, right)
  claim coins.are_of(seed, tree)
}

proof fn item_passes(seed: u64, item: Int) {
  require Int.min_value() <= item <= Int.max_value()
  claim Coins.new(Salts.new(seed, 0).of_item(item), 0, 0, 0).are_of(seed, :item(item))

  after_birth(seed, :item(item), 0, 0, 0)
}

proof fn pair_passes(seed: u64, tree: Tree, first: Coins, second: Coins) {
  require tree.follows_rule(seed)
  require tree is :pair(_, left, right) and first.are_of(seed, left) and second.are_of(seed, right)
  claim pair(Salts.new(seed, 0), first, second) is some(coins) and coins.are_of(seed, tree)

  if tree is :pair(round, left, right) {
    pairings = first.right & ~second.left
    first_pairing(seed, left, first, right, second, round)
    low_zeros(pairings, first.early, left.round())
    low_zeros(pairings, second.early, right.round())
    up_to_first(pairings, round)
    after_birth(seed, tree, pairings ^ (pairings -% 1), first.left, second.right)
  }
}

proof fn run_passes(seed: u64, tree: Tree, base: Coins, count: Int) {
  require tree.follows_rule(seed)
  require tree is :run(_, part, copies) and copies == count and base.are_of(seed, part)
  claim run(Salts.new(seed, 0), base, count) is some(coins) and coins.are_of(seed, tree)

  if tree is :run(round, part, _) {
    edges.run_of_copies(seed, tree)
    first_pairing(seed, part, base, part, base, round)
    low_zeros(base.right & ~base.left, base.early, part.round())
    after_birth(seed, tree, base.early, base.left, base.right)
  }
}

proof fn low_zeros(bits: u64, early: u64, round: Round) {
  require are_early(early, round), every i in 0..min(round / 2, 64) { not bit(bits, i) }
  claim bits & early == 0
}

proof fn up_to_first(bits: u64, round: Round) {
  require round > 0, round % 2 == 0
  require every i in 0..min(round / 2, 64) { bit(bits, i) == (2 * (i + 1) == round) }
  claim are_early(bits ^ (bits -% 1), round)

  prove bits.trailing_zeros() == min(round / 2 - 1, 64)
  prove every i in 0..64 { bit(bits ^ (bits -% 1), i) == (i <= bits.trailing_zeros()) }
}
