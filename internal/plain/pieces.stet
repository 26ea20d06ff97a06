// The table that gives each distinct piece one number. Pieces are only ever added to it.

part proofs/pieces

import ../rule { Round, Salts }
import ./trees { Tree, first_merge_in }

pub type Id = u32

// Two pieces are the same only if their shapes are equal, which is why there are no false matches.
pub type Shape = item(Int) | pair(Id, Id) | run(Id, Int)

type Facts { size: Int, fingerprint: u64, round: Round }

// A piece's number is its position in the map. The salts and the fingerprints are the first era's.
pub type Pieces { pub readonly seed: u64, salts: Salts, table: Map<Shape, Facts> }
  claim @salts == Salts.new(@seed, 0)
  claim every id in 0..@table.size { is_sound(@seed, @table.entry_list(), id) }

pub fn Pieces.new(seed: u64) -> Pieces {
  claim result.seed == seed

  Pieces { seed, salts: Salts.new(seed, 0), table: Map() }
}

pub fn Pieces.count(self) -> Size { @table.size }

pub fn Pieces.shape(self, id: Id) -> Shape {
  proved require @has(id)
  claim match result {
    :item(item) => @tree(id) == :item(item)
    :pair(left, right) =>
      left < id and right < id and @tree(id) == :pair(@tree(id).round(), @tree(left), @tree(right))
    :run(base, count) => base < id and @tree(id) == :run(@tree(id).round(), @tree(base), count)
  }

  @table.key_at(id)
}

// The number of items in the piece.
pub fn Pieces.size(self, id: Id) -> Int {
  proved require @has(id)
  claim result == @tree(id).items().size, result > 0

  proof trees.has_items(@seed, @tree(id))
  @table.value_at(id).size
}

// The round that made the piece. Its parts were made in earlier rounds.
pub fn Pieces.round(self, id: Id) -> Round {
  proved require @has(id)
  claim result == @tree(id).round()

  @table.value_at(id).round
}

pub fn Pieces.fingerprint(self, id: Id) -> u64 {
  proved require @has(id)
  claim result == @tree(id).fingerprint(Salts.new(@seed, 0))

  @table.value_at(id).fingerprint
}

// Whether two neighbors become parts of one piece in this round.
pub fn Pieces.merges(self, left: Id, right: Id, round: Round) -> Bool {
  proved require @has(left), @has(right)
  claim result == trees.merges(@seed, @tree(left), @tree(right), round)

  proof same_items_same_id(self, left, right)
  if rule.collapses_runs(round) { return left == right }
  @leads(left, round) and not @leads(right, round)
}

fn Pieces.leads(self, id: Id, round: Round) -> Bool {
  proved require @has(id)
  claim result == @tree(id).leads(@seed, round)

  if rule.era(round) == 0 { return rule.leads(@fingerprint(id), round) }
  var known = Map<Id, u64>()
  rule.leads(@fingerprint_with(Salts.new(@seed, rule.era(round)), id, edit known), round)
}

// Works out a fingerprint for a later era, visiting each distinct part of the piece once.
// allow(deep-input): each part is from an earlier round, and there are only hundreds of those.
fn Pieces.fingerprint_with(self, salts: Salts, id: Id, edit known: Map<Id, u64>) -> u64 {
  proved require @has(id), every part, found in known { found == @tree(part).fingerprint(salts) }
  decreases id
  claim terminates
  claim result == @tree(id).fingerprint(salts)
  claim every part, found in known { found == @tree(part).fingerprint(salts) }

  if known.get(id) is some(found) { return found }
  fingerprint = match @shape(id) {
    :item(item) => salts.of_item(item)
    :pair(left, right) => {
      first = @fingerprint_with(salts, left, edit known)
      salts.of_pair(first, @fingerprint_with(salts, right, edit known))
    }
    :run(base, count) => salts.of_run(@fingerprint_with(salts, base, edit known), count)
  }

  known[id] = fingerprint
  fingerprint
}

pub fn Pieces.add_item(edit self, item: Int) -> Id {
  claim @extends(old self), @has(result), @tree(result) == :item(item)

  @add(:item(item), Facts { size: 1, fingerprint: @salts.of_item(item), round: 0 })
}

pub fn Pieces.add_pair(edit self, left: Id, right: Id, round: Round) -> Id {
  proved require @has(left), @has(right), round % 2 == 0
  proved require first_merge_in(@seed, @tree(left), @tree(right), round)
  claim @extends(old self), @has(result)
  claim @tree(result) == :pair(round, (old self).tree(left), (old self).tree(right))

  fingerprint = @salts.of_pair(@fingerprint(left), @fingerprint(right))
  @add(:pair(left, right), Facts { size: @size(left) + @size(right), fingerprint, round })
}

pub fn Pieces.add_run(edit self, base: Id, count: Int, round: Round) -> Id {
  proved require @has(base), count >= 2, round % 2 == 1
  proved require first_merge_in(@seed, @tree(base), @tree(base), round)
  claim @extends(old self), @has(result), @tree(result) == :run(round, (old self).tree(base), count)

  fingerprint = @salts.of_run(@fingerprint(base), count)
  @add(:run(base, count), Facts { size: @size(base) * count, fingerprint, round })
}

fn Pieces.add(edit self, shape: Shape, facts: Facts) -> Id {
  spec before = (old @table).entry_list()
  proved require parts_are_below(shape, before.size)
  proved require describes(@seed, facts, built(before, shape, facts.round))
  claim @extends(old self), @has(result), @tree(result) == built(before, shape, facts.round)

  id = u32(@table.position_or_insert(shape, facts))
  proof if id < before.size {
    found_again(@seed, before, id, facts)
  } else {
    added(@seed, before, @table.entry_list(), shape, facts)
  }

  id
}

pub fn Pieces.item_at(self, root: Id, index: Int) -> Int {
  proved require @has(root), 0 <= index < @tree(root).items().size
  claim result == @tree(root).items()[index]

  var id = root, offset = index
  loop {
    invariant @tree(id).items()[offset] == @tree(root).items()[index]
    decreases id

    proof if @tree(id) is :run(_, base, count) { trees.item_of_repeat(base.items(), count, offset) }
    match @shape(id) {
      :item(item) => return item
      :pair(left, _) if offset < @size(left) => id = left
      :pair(left, right) => (id, offset) = (right, offset - @size(left))
      :run(base, _) => (id, offset) = (base, offset % @size(base))
    }
  }
}

// The claims above are written in terms of these.

pub spec fn Pieces.has(self, id: Int) -> Bool { 0 <= id < @table.size }

pub spec fn Pieces.tree(self, id: Int) -> Tree {
  claim if @has(id) { result.follows_rule(@seed) }

  tree_at(@table.entry_list(), id)
}

pub spec fn Pieces.items(self, root: Id?) -> [Int] {
  if root is some(id) { @tree(id).items() } else { [] }
}

// Each of the older table's numbers still stands for the same piece.
pub spec fn Pieces.extends(self, older: Pieces) -> Bool {
  @seed == older.seed
    and older.table.entry_list().is_prefix_of(@table.entry_list())
    and every id in 0..older.table.size { @tree(id) == older.tree(id) }
}

pub proof fn same_items_same_id(pieces: Pieces, one: Id, other: Id) {
  require pieces.has(one), pieces.has(other)
  claim if pieces.tree(one).items() == pieces.tree(other).items() { one == other }

  if pieces.tree(one).items() == pieces.tree(other).items() {
    trees.trees_are_unique(pieces.seed, pieces.tree(one), pieces.tree(other))
    same_tree_same_id(pieces, one, other)
  }
}
