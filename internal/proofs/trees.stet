// Lemmas about trees.

part of trees

pub proof fn has_items(seed: u64, tree: Tree) {
  require tree.follows_rule(seed)
  claim tree.items().size > 0
}

pub proof fn repeats_add_up(items: [Int], a: Int, b: Int) {
  require a >= 0, b >= 0
  claim repeated(items, a + b) == repeated(items, a) + repeated(items, b)
}

pub proof fn item_of_repeat(items: [Int], count: Int, index: Int) {
  require 0 <= index < repeated(items, count).size
  decreases count
  claim items.size > 0 and repeated(items, count)[index] == items[index % items.size]

  if index >= items.size {
    item_of_repeat(items, count - 1, index - items.size)
    prove (index - items.size) % items.size == index % items.size
  }
}

pub proof fn edge_of_edge(tree: Tree, direction: Direction, later: Round, earlier: Round) {
  require earlier <= later
  claim tree.edge(direction, later).edge(direction, earlier) == tree.edge(direction, earlier)
}

// Only the pieces that meet at the boundary matter.
pub proof fn apart_by_edges(seed: u64, left: Tree, right: Tree, round: Round) {
  claim stay_apart(seed, left, right, round)
    == stay_apart(seed, left.edge(:backward, round), right.edge(:forward, round), round)

  if round > 0 {
    edge_of_edge(left, :backward, round, round - 1)
    edge_of_edge(right, :forward, round, round - 1)
  }
}

pub proof fn apart_earlier(seed: u64, left: Tree, right: Tree, later: Round, earlier: Round) {
  require earlier <= later, stay_apart(seed, left, right, later)
  decreases later
  claim stay_apart(seed, left, right, earlier)

  if earlier < later {
    apart_by_edges(seed, left, right, later - 1)
    apart_earlier(seed, left, right, later - 1, earlier)
  }
}

pub proof fn one_first_merge(seed: u64, left: Tree, right: Tree, one: Round, other: Round) {
  require first_merge_in(seed, left, right, one), first_merge_in(seed, left, right, other)
  claim one == other

  if one != other {
    apart_earlier(seed, left, right, max(one, other) - 1, min(one, other))
  }
}

pub proof fn no_runs_are_left(seed: u64, tree: Tree, round: Round) {
  require round % 2 == 1, tree.follows_rule(seed), tree.round() <= round
  claim not stay_apart(seed, tree, tree, round)
}

// The proof that rows are unique undoes one round at a time. Two rows that have the same items then
// have the same pieces a round earlier, and those decide what this round merges.

spec fn copies_of(tree: Tree, count: Int) -> [Tree] {
  claim result.size == max(count, 0), every each in result { each == tree }
  claim items_of(result) == repeated(tree.items(), count)

  if count <= 0 { [] } else { [tree] + copies_of(tree, count - 1) }
}

// What the tree was before this round.
spec fn parts(tree: Tree, round: Round) -> [Tree] {
  match tree {
    :pair(made, left, right) if made == round => [left, right]
    :run(made, base, count) if made == round => copies_of(base, count)
    else => [tree]
  }
}

spec fn undone(row: [Tree], round: Round) -> [Tree] {
  if row.size == 0 { [] } else { parts(row[0], round) + undone(row[1..], round) }
}

proof fn items_of_join(one: [Tree], other: [Tree]) {
  claim items_of(one + other) == items_of(one) + items_of(other)
}

proof fn parts_are_a_row(seed: u64, tree: Tree, round: Round) {
  require tree.follows_rule(seed), tree.round() <= round, round > 0

  spec found = parts(tree, round)
  claim is_row(seed, found, round - 1), items_of(found) == tree.items()
  claim found.size > 0 and found[0] == tree.edge(:forward, round - 1)
  claim found[found.size - 1] == tree.edge(:backward, round - 1)
  claim every i in 1..found.size { merges(seed, found[i - 1], found[i], round) }
}

proof fn rows_join(seed: u64, one: [Tree], other: [Tree], round: Round) {
  require is_row(seed, one, round), is_row(seed, other, round)
  require one.size == 0 or other.size == 0 or stay_apart(seed, one[one.size - 1], other[0], round)
  claim is_row(seed, one + other, round)
}

pub proof fn one_more_piece(seed: u64, row: [Tree], next: Tree, round: Round) {
  spec piece = next.edge(:forward, round)

  require is_row(seed, row, round), piece.follows_rule(seed)
  require if row.last() is some(last) { stay_apart(seed, last, next, round) }

  claim is_row(seed, row + [piece], round), items_of(row + [piece]) == items_of(row) + piece.items()

  if row.last() is some(last) { apart_by_edges(seed, last, next, round) }
  items_of_join(row, [piece])
}

proof fn rest_of_row(seed: u64, row: [Tree], round: Round) {
  require is_row(seed, row, round), row.size > 0
  claim is_row(seed, row[1..], round)
  claim row[0].follows_rule(seed) and row[0].round() <= round
  claim if row.size > 1 { stay_apart(seed, row[0], row[1], round) }
}

proof fn undone_row(seed: u64, row: [Tree], round: Round) {
  require is_row(seed, row, round), round > 0
  decreases row.size

  spec before = undone(row, round)
  claim is_row(seed, before, round - 1), items_of(before) == items_of(row)
  claim if row.size > 0 {
    before.size > 0 and before[0] == row[0].edge(:forward, round - 1)
  }

  if row.size > 0 {
    rest_of_row(seed, row, round)
    parts_are_a_row(seed, row[0], round)
    undone_row(seed, row[1..], round)
    rows_join(seed, parts(row[0], round), undone(row[1..], round), round - 1)
    items_of_join(parts(row[0], round), undone(row[1..], round))
  }
}

// The first piece ends at the first boundary that this round doesn't merge.
proof fn first_piece_ends(seed: u64, row: [Tree], round: Round) {
  require is_row(seed, row, round), round > 0, row.size > 0

  spec before = undone(row, round)
  spec end = parts(row[0], round).size
  claim 0 < end <= before.size
  claim every i in 1..end { merges(seed, before[i - 1], before[i], round) }
  claim end == before.size or not merges(seed, before[end - 1], before[end], round)

  rest_of_row(seed, row, round)
  parts_are_a_row(seed, row[0], round)
  undone_row(seed, row[1..], round)
}

proof fn parts_decide_tree(seed: u64, one: Tree, other: Tree, round: Round) {
  require one.follows_rule(seed), other.follows_rule(seed), parts(one, round) == parts(other, round)
  claim one == other

  prove parts(one, round).size > 0 and parts(one, round)[0] == parts(other, round)[0]
}

proof fn undoing_loses_nothing(seed: u64, one: [Tree], other: [Tree], round: Round) {
  require is_row(seed, one, round), is_row(seed, other, round), round > 0
  require undone(one, round) == undone(other, round)
  decreases one.size
  claim one == other

  if one.size > 0 { first_piece_ends(seed, one, round) }
  if other.size > 0 { first_piece_ends(seed, other, round) }
  if one.size > 0 and other.size > 0 {
    rest_of_row(seed, one, round)
    rest_of_row(seed, other, round)
    end = parts(one[0], round).size
    prove end == parts(other[0], round).size
    prove parts(one[0], round) == undone(one, round)[..end]
    prove parts(other[0], round) == undone(other, round)[..end]
    parts_decide_tree(seed, one[0], other[0], round)
    prove undone(one[1..], round) == undone(one, round)[end..]
    prove undone(other[1..], round) == undone(other, round)[end..]
    undoing_loses_nothing(seed, one[1..], other[1..], round)
  }
}

proof fn first_rows_are_unique(seed: u64, one: [Tree], other: [Tree]) {
  require is_row(seed, one, 0), is_row(seed, other, 0), items_of(one) == items_of(other)
  decreases one.size
  claim one == other

  if one.size > 0 { rest_of_row(seed, one, 0) }
  if other.size > 0 { rest_of_row(seed, other, 0) }
  if one.size > 0 and other.size > 0 {
    prove one[0] == :item(items_of(one)[0]) and other[0] == :item(items_of(other)[0])
    prove items_of(one[1..]) == items_of(one)[1..] and items_of(other[1..]) == items_of(other)[1..]
    first_rows_are_unique(seed, one[1..], other[1..])
  }
}
