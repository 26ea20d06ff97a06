// What the table's lists say about its trees.

part of pieces

// The number stands for a tree that follows the rule, and is built from earlier ones.
spec fn is_sound(seed: u64, all: [Parts], known: [Tree], id: Int) -> Bool {
  opaque
  0 < id < min(all.size, known.size)
    and all[id].left < id
    and all[id].right < id
    and is_built(known, all[id], known[id])
    and known[id].follows_rule(seed)
    and (not all[id].is_pair() or all[id].word == known[all[id].left].items().size)
}

spec fn is_built(known: [Tree], parts: Parts, tree: Tree) -> Bool {
  are_known = 0 < parts.left < known.size and 0 < parts.right < known.size
  match tree {
    :item(item) => parts.left == nothing and parts.right == nothing and parts.word == item
    :pair(_, left, right) =>
      are_known and parts.is_pair() and left == known[parts.left] and right == known[parts.right]
    :run(_, base, count) =>
      are_known and not parts.is_pair() and base == known[parts.left] and parts.word == count
  }
}

spec fn are_sound(seed: u64, all: [Parts], known: [Tree]) -> Bool {
  opaque
  (every id in 1..known.size { is_sound(seed, all, known, id) }) and every id in 1..known.size {
    every other in 1..id { known[other] != known[id] }
  }
}

spec fn describes(seed: u64, facts: Facts, tree: Tree) -> Bool {
  opaque
  facts.fingerprint == tree.fingerprint(Salts.new(seed, 0))
    and are_marks_of(seed, facts.marks, tree)
}

spec fn are_described(seed: u64, facts: [Facts], known: [Tree]) -> Bool {
  opaque
  facts.size == known.size and every id in 1..known.size { describes(seed, facts[id], known[id]) }
}

// A search for these parts would come to this number.
spec fn is_findable(facts: [Facts], filed: Numbering, parts: Parts, id: Id) -> Bool {
  is_filed = filed.is_filed(numbering.hash_of(filed.seed, parts), id)
  if not parts.is_pair() { return is_filed }
  newer = max(parts.left, parts.right)
  newer < facts.size
    and (newer + facts[newer].marks.link() == id
      or (facts[newer].marks.has_unlinked_parents() and is_filed))
}

spec fn are_findable(facts: [Facts], filed: Numbering, all: [Parts]) -> Bool {
  opaque
  every id: Id {
    if 0 < id < all.size { is_findable(facts, filed, all[id], id) }
  }
}

// Each packed pair's items are at its place, and only the newest pairs are in the last list.
spec fn are_packed(bytes: Packed, places: [Place?], known: [Tree], last: PackedList) -> Bool {
  opaque
  places.size == known.size and bytes.holds(last.place, last.items) and every id in 0..known.size {
    if places[id] is some(place) {
      bytes.holds(place, known[id].items())
        and (id >= last.first_id or place.end(known[id].items().size) <= last.place.start())
    }
  }
}

proof fn entry_is_sound(pieces: Pieces, id: Id) {
  claim if pieces.has(id) {
    parts = pieces.shapes.all[id]
    parts.left < id
      and parts.right < id
      and is_built(pieces.known, parts, pieces.known[id])
      and pieces.known[id].follows_rule(pieces.seed)
      and (not parts.is_pair() or parts.word == pieces.known[parts.left].items().size)
  }
}

pub proof fn facts_are_right(pieces: Pieces, id: Id) {
  claim if pieces.has(id) {
    pieces.facts[id].fingerprint == pieces.tree(id).fingerprint(Salts.new(pieces.seed, 0))
      and are_marks_of(pieces.seed, pieces.facts[id].marks, pieces.tree(id))
  }
}

pub proof fn same_tree_same_id(pieces: Pieces, one: Id, other: Id) {
  claim if pieces.has(one) and pieces.has(other) and pieces.tree(one) == pieces.tree(other) {
    one == other
  }
}

// The same parts always merge in the same round, so they make the same tree.
pub proof fn same_parts_same_tree(pieces: Pieces, id: Id, parts: Parts, tree: Tree) {
  require pieces.has(id), pieces.builds(parts, tree), tree.follows_rule(pieces.seed)
  claim pieces.shapes.is_made_of(id, parts) == (pieces.tree(id) == tree)

  entry_is_sound(pieces, id)
  if pieces.shapes.is_made_of(id, parts) {
    if parts.left != nothing {
      (left, right) = (pieces.tree(parts.left), pieces.tree(parts.right))
      trees.one_first_merge(pieces.seed, left, right, tree.round(), pieces.tree(id).round())
    }
  }
}

spec fn Pieces.lacks(self, parts: Parts) -> Bool {
  every id: Id { id == nothing or not @shapes.is_made_of(id, parts) }
}

// The piece with these parts has this number, or will have it once it's pushed.
spec fn Pieces.is_number_for(self, parts: Parts, id: Id) -> Bool {
  if id != @known.size { return @has(id) and @shapes.is_made_of(id, parts) }
  @lacks(parts) and is_findable(@facts, @numbering, parts, id)
}

spec fn Pieces.are_fingerprints(self, salts: Salts, seen: Map<Id, u64>) -> Bool {
  every id, found in seen { found == @tree(id).fingerprint(salts) }
}

// Only the links and the hash table differ.
spec fn Pieces.has_table_of(self, older: Pieces) -> Bool {
  @seed == older.seed
    and @known == older.known
    and identical(@shapes, older.shapes)
    and @last_list == older.last_list
}

// The next three show that one more piece keeps the table's claims.

proof fn still_sound(pieces: Pieces, parts: Parts, tree: Tree) {
  require pieces.builds(parts, tree), tree.follows_rule(pieces.seed), pieces.lacks(parts)
  require if parts.is_pair() { parts.word == pieces.items(parts.left).size }
  claim are_sound(pieces.seed, pieces.shapes.all + [parts], pieces.known + [tree])
}

proof fn still_described(pieces: Pieces, facts: Facts, tree: Tree) {
  require describes(pieces.seed, facts, tree)
  claim are_described(pieces.seed, pieces.facts + [facts], pieces.known + [tree])
}

proof fn still_findable(pieces: Pieces, facts: Facts, parts: Parts, id: Id) {
  require id == pieces.known.size, is_findable(pieces.facts, pieces.numbering, parts, id)
  claim are_findable(pieces.facts + [facts], pieces.numbering, pieces.shapes.all + [parts])
}

// A track can be followed by the piece's own coins, once it has reached the piece's birth.
proof fn longer_track(seed: u64, tree: Tree, side: Side, toss: Toss, earlier: u64, coins: u64) {
  require tree.round() <= 2 * toss + 1, are_own_coins(seed, tree, toss, coins)
  require are_coins(seed, tree, side, toss - past, past, earlier)
  claim are_coins(seed, tree, side, toss - past, past + future, tosses.track_of(earlier, coins))

  tosses.bits_of_track(earlier, coins)
}

// Filing a new piece may set one piece's link or flag, and add to the hash table.
proof fn filing_loses_nothing(pieces: Pieces, under: Id, facts: [Facts], filed: Numbering) {
  require under < facts.size,
    under < pieces.facts.size,
    identical(facts, pieces.facts.with_item_at(under, facts[under]))

  spec was = pieces.facts[under].marks
  spec now = facts[under].marks

  require facts[under].fingerprint == pieces.facts[under].fingerprint, now.has_coins_of(was)
  require was.link() == 0 or now.link() == was.link()
  require now.has_unlinked_parents() or not was.has_unlinked_parents()
  require filed.seed == pieces.numbering.seed
  require every id: Id {
    if pieces.numbering.has(pieces.shapes.all, id) { filed.has(pieces.shapes.all, id) }
  }

  claim are_findable(facts, filed, pieces.shapes.all),
    are_described(pieces.seed, facts, pieces.known)

  prove every id: Id {
    if pieces.has(id) { is_findable(facts, filed, pieces.shapes.all[id], id) }
  } by {
    entry_is_sound(pieces, id)
  }
}

// The bytes from the new last list on have changed, and no pair points there.
proof fn repacking(pieces: Pieces, bytes: Packed, places: [Place?], last: PackedList) {
  require bytes.extends(pieces.packed, last.place.start()), bytes.holds(last.place, last.items)
  require places.size == pieces.known.size
  require every id, place in places {
    place is none or (id < last.first_id and place == pieces.shapes.places[id])
  }

  require last.place.start() == pieces.packed.size()
    or (last.place == pieces.last_list.place and last.first_id == pieces.last_list.first_id)
  claim are_packed(bytes, places, pieces.known, last)

  prove every id in 0..places.size {
    if places[id] is some(place) {
      bytes.holds(place, pieces.known[id].items())
        and place.end(pieces.known[id].items().size) <= last.place.start()
    }
  } by {
    if places[id] is some(place) {
      packed.still_holds(pieces.packed, bytes, last.place.start(), place, pieces.known[id].items())
    }
  }
}

proof fn packing(pieces: Pieces, places: [Place?], id: Id, index: Int) {
  spec list = pieces.last_list
  spec end = index + pieces.items(id).size

  require pieces.has(id), id >= list.first_id, 0 <= index, end <= list.items.size
  require pieces.items(id) == list.items[index..end]
  require id < places.size, places == pieces.shapes.places.with_item_at(id, places[id])
  require places[id] == pieces.shapes.places[id]
    or (places[id] is some(at) and at.is_after(list.place, index))

  claim are_packed(pieces.packed, places, pieces.known, list)

  if places[id] is some(at) and at.is_after(list.place, index) {
    packed.holds_part(pieces.packed, list.place, list.items, at, index, end)
  }
}

proof fn no_coins_yet(seed: u64, tree: Tree) {
  claim are_coins(seed, tree, :left, -past, past, 0), are_coins(seed, tree, :right, -past, past, 0)
}

// A piece's parts were all numbered before it.
pub proof fn newer_is_not_inside(pieces: Pieces, root: Id, id: Id, side: Side, round: Size) {
  require pieces.has(root), pieces.has(id), root < id
  decreases root
  claim pieces.tree(root).edge(edges.from_side(side), round) != pieces.tree(id)

  entry_is_sound(pieces, root)
  parts = pieces.shapes.all[root]
  if parts.left != nothing {
    newer_is_not_inside(
      pieces,
      if side is :left { parts.left } else { parts.right },
      id,
      side,
      round,
    )
  }
}
