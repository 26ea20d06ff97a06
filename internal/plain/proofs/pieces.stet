// How the table's entries stand for trees.

part of pieces

type Entry = MapEntry<Shape, Facts>

spec fn parts_are_below(shape: Shape, limit: Int) -> Bool {
  match shape {
    :item(_) => true
    :pair(left, right) => left < limit and right < limit
    :run(base, _) => base < limit
  }
}

// The tree that a number stands for. The result for a number that isn't in use means nothing.
spec fn tree_at(entries: [Entry], id: Int) -> Tree {
  decreases id

  if not 0 <= id < entries.size or not parts_are_below(entries[id].key, id) { return :item(0) }
  round = entries[id].value.round
  match entries[id].key {
    :item(item) => :item(item)
    :pair(left, right) => :pair(round, tree_at(entries, left), tree_at(entries, right))
    :run(base, count) => :run(round, tree_at(entries, base), count)
  }
}

// The tree that a shape would stand for.
spec fn built(entries: [Entry], shape: Shape, round: Round) -> Tree {
  match shape {
    :item(item) => :item(item)
    :pair(left, right) => :pair(round, tree_at(entries, left), tree_at(entries, right))
    :run(base, count) => :run(round, tree_at(entries, base), count)
  }
}

spec fn describes(seed: u64, facts: Facts, tree: Tree) -> Bool {
  tree.follows_rule(seed)
    and facts.round == tree.round()
    and facts.size == tree.items().size
    and facts.fingerprint == tree.fingerprint(Salts.new(seed, 0))
}

spec fn is_sound(seed: u64, entries: [Entry], id: Int) -> Bool {
  0 <= id < entries.size
    and parts_are_below(entries[id].key, id)
    and describes(seed, entries[id].value, tree_at(entries, id))
}

proof fn tree_is_kept(before: [Entry], after: [Entry], id: Int) {
  require before.is_prefix_of(after), 0 <= id < before.size
  decreases id
  claim tree_at(after, id) == tree_at(before, id)

  if before[id].key is :pair(left, right) and left < id and right < id {
    tree_is_kept(before, after, left)
    tree_is_kept(before, after, right)
  }

  if before[id].key is :run(base, _) and base < id { tree_is_kept(before, after, base) }
}

// The round isn't part of a shape, because the same parts always merge in the same round.
proof fn found_again(seed: u64, entries: [Entry], id: Int, facts: Facts) {
  require is_sound(seed, entries, id)
  require describes(seed, facts, built(entries, entries[id].key, facts.round))
  claim tree_at(entries, id) == built(entries, entries[id].key, facts.round)

  round = entries[id].value.round
  if tree_at(entries, id) is :pair(_, left, right) {
    trees.one_first_merge(seed, left, right, round, facts.round)
  }

  if tree_at(entries, id) is :run(_, base, _) {
    trees.one_first_merge(seed, base, base, round, facts.round)
  }
}

proof fn added(seed: u64, before: [Entry], after: [Entry], shape: Shape, facts: Facts) {
  require after == before + [MapEntry { key: shape, value: facts }]
  require every id in 0..before.size { is_sound(seed, before, id) }
  require parts_are_below(shape, before.size),
    describes(seed, facts, built(before, shape, facts.round))
  claim every id in 0..before.size { tree_at(after, id) == tree_at(before, id) }
  claim tree_at(after, before.size) == built(before, shape, facts.round)
  claim every id in 0..after.size { is_sound(seed, after, id) }

  prove every id in 0..before.size { tree_at(after, id) == tree_at(before, id) } by {
    tree_is_kept(before, after, id)
  }
}

proof fn same_tree_same_id(pieces: Pieces, one: Id, other: Id) {
  require pieces.has(one), pieces.has(other), pieces.tree(one) == pieces.tree(other)
  decreases one
  claim one == other

  entries = pieces.table.entry_list()
  if entries[one].key is :pair(a, b) and entries[other].key is :pair(c, d) {
    same_tree_same_id(pieces, a, c)
    same_tree_same_id(pieces, b, d)
  }

  if entries[one].key is :run(a, _) and entries[other].key is :run(b, _) {
    same_tree_same_id(pieces, a, b)
  }
}
