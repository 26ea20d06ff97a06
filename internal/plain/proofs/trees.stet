// Lemmas about trees.

part of trees

pub proof fn has_items(seed: u64, tree: Tree) {
  require tree.follows_rule(seed)
  claim tree.items().size > 0
}

pub proof fn repeats_add_up(items: [Int], a: Int, b: Int) {
  require a >= 0, b >= 0
  claim repeated(items, a + b) == repeated(items, a) + repeated(items, b)
}

pub proof fn item_of_repeat(items: [Int], count: Int, index: Int) {
  require 0 <= index < repeated(items, count).size
  decreases count
  claim items.size > 0 and repeated(items, count)[index] == items[index % items.size]

  if index >= items.size { item_of_repeat(items, count - 1, index - items.size) }
}

// Only the pieces that meet at the boundary matter.
pub proof fn apart_by_edges(seed: u64, left: Tree, right: Tree, round: Round) {
  claim stay_apart(seed, left, right, round)
    == stay_apart(seed, left.edge(:backward, round), right.edge(:forward, round), round)
}

pub proof fn apart_earlier(seed: u64, left: Tree, right: Tree, later: Round, earlier: Round) {
  require earlier <= later, stay_apart(seed, left, right, later)
  decreases later
  claim stay_apart(seed, left, right, earlier)

  if earlier < later {
    apart_by_edges(seed, left, right, later - 1)
    apart_earlier(seed, left, right, later - 1, earlier)
  }
}

pub proof fn one_first_merge(seed: u64, left: Tree, right: Tree, one: Round, other: Round) {
  require first_merge_in(seed, left, right, one), first_merge_in(seed, left, right, other)
  claim one == other

  if one != other {
    apart_earlier(seed, left, right, max(one, other) - 1, min(one, other))
  }
}

pub proof fn no_runs_are_left(seed: u64, tree: Tree, round: Round) {
  require round % 2 == 1, tree.follows_rule(seed), tree.round() <= round
  claim not stay_apart(seed, tree, tree, round)
}

// The proof that rows are unique undoes one round at a time. Two rows that have the same items then
// have the same pieces a round earlier, and those decide what this round merges.

spec fn copies_of(tree: Tree, count: Int) -> [Tree] {
  claim result.size == max(count, 0), every each in result { each == tree }
  claim items_of(result) == repeated(tree.items(), count)

  if count <= 0 { [] } else { [tree] + copies_of(tree, count - 1) }
}

// What the tree was before this round.
spec fn parts(tree: Tree, round: Round) -> [Tree] {
  match tree {
    :pair(made, left, right) if made == round => [left, right]
    :run(made, base, count) if made == round => copies_of(base, count)
    else => [tree]
  }
}

spec fn undone(row: [Tree], round: Round) -> [Tree] {
  if row.size == 0 { [] } else { parts(row[0], round) + undone(row[1..], round) }
}

proof fn items_of_join(one: [Tree], other: [Tree]) {
  claim items_of(one + other) == items_of(one) + items_of(other)
}

proof fn parts_are_a_row(seed: u64, tree: Tree, round: Round) {
  require tree.follows_rule(seed), tree.round() <= round, round > 0

  spec found = parts(tree, round)
  claim is_row(seed, found, round - 1), items_of(found) == tree.items()
  claim found.size > 0 and found[0] == tree.edge(:forward, round - 1)
  claim found[found.size - 1] == tree.edge(:backward, round - 1)
  claim every i in 1..found.size { merges(seed, found[i - 1], found[i], round) }
}

pub proof fn one_more_piece(seed: u64, row: [Tree], next: Tree, round: Round) {
  spec piece = next.edge(:forward, round)

  require is_row(seed, row, round), piece.follows_rule(seed)
  require if row.last() is some(last) { stay_apart(seed, last, next, round) }

  claim is_row(seed, row + [piece], round), items_of(row + [piece]) == items_of(row) + piece.items()

  if row.last() is some(last) { apart_by_edges(seed, last, next, round) }
  items_of_join(row, [piece])
}

proof fn undone_row(seed: u64, row: [Tree], round: Round) {
  require is_row(seed, row, round), round > 0
  decreases row.size

  spec before = undone(row, round)
  claim is_row(seed, before, round - 1), items_of(before) == items_of(row)
  claim if row.size > 0 {
    before.size > 0 and before[0] == row[0].edge(:forward, round - 1)
  }

  if row.size > 0 {
    parts_are_a_row(seed, row[0], round)
    undone_row(seed, row[1..], round)
    items_of_join(parts(row[0], round), undone(row[1..], round))
  }
}

// The first piece ends at the first boundary that this round doesn't merge.
proof fn first_piece_ends(seed: u64, row: [Tree], round: Round) {
  require is_row(seed, row, round), round > 0, row.size > 0

  spec before = undone(row, round)
  spec end = parts(row[0], round).size
  claim 0 < end <= before.size
  claim every i in 1..end { merges(seed, before[i - 1], before[i], round) }
  claim end == before.size or not merges(seed, before[end - 1], before[end], round)
}

proof fn undoing_loses_nothing(seed: u64, one: [Tree], other: [Tree], round: Round) {
  require is_row(seed, one, round), is_row(seed, other, round), round > 0
  require undone(one, round) == undone(other, round)
  decreases one.size
  claim one == other

  if one.size > 0 { first_piece_ends(seed, one, round) }
  if other.size > 0 { first_piece_ends(seed, other, round) }
  if one.size > 0 and other.size > 0 { undoing_loses_nothing(seed, one[1..], other[1..], round) }
}

proof fn first_rows_are_unique(seed: u64, one: [Tree], other: [Tree]) {
  require is_row(seed, one, 0), is_row(seed, other, 0), items_of(one) == items_of(other)
  decreases one.size
  claim one == other

  if one.size > 0 and other.size > 0 { first_rows_are_unique(seed, one[1..], other[1..]) }
}
