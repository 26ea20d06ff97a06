// The table that gives each distinct piece one number. Pieces are only ever added to it.

import ./rule { Round, Salts }

pub type Id = u32

// Two pieces are the same only if their shapes are equal, which is why there are no false matches.
pub type Shape = item(Int) | pair(Id, Id) | run(Id, Int)

type Facts { size: Int, fingerprint: u64, round: Round }

// A piece's number is its position in the map. The salts and the fingerprints are the first era's.
pub type Pieces { seed: u64, salts: Salts, table: Map<Shape, Facts> }

pub fn Pieces.new(seed: u64) -> Pieces { Pieces { seed, salts: Salts.new(seed, 0), table: Map() } }

pub fn Pieces.count(self) -> Size { @table.size }

pub fn Pieces.shape(self, id: Id) -> Shape { @table.key_at(id) }

// The number of items in the piece.
pub fn Pieces.size(self, id: Id) -> Int { @table.value_at(id).size }

// The round that made the piece. Its parts were made in earlier rounds.
pub fn Pieces.round(self, id: Id) -> Round { @table.value_at(id).round }

pub fn Pieces.fingerprint(self, id: Id) -> u64 { @table.value_at(id).fingerprint }

// Whether two neighbors become parts of one piece in this round.
pub fn Pieces.merges(self, left: Id, right: Id, round: Round) -> Bool {
  if rule.collapses_runs(round) { return left == right }
  @leads(left, round) and not @leads(right, round)
}

fn Pieces.leads(self, id: Id, round: Round) -> Bool {
  if rule.era(round) == 0 { return rule.leads(@fingerprint(id), round) }
  var known = Map<Id, u64>()
  rule.leads(@fingerprint_with(Salts.new(@seed, rule.era(round)), id, edit known), round)
}

// Works out a fingerprint for a later era, visiting each distinct part of the piece once.
fn Pieces.fingerprint_with(self, salts: Salts, id: Id, edit known: Map<Id, u64>) -> u64 {
  if known.get(id) is some(found) { return found }
  fingerprint = match @shape(id) {
    :item(item) => salts.of_item(item)
    :pair(left, right) => {
      first = @fingerprint_with(salts, left, edit known)
      salts.of_pair(first, @fingerprint_with(salts, right, edit known))
    }
    :run(base, count) => salts.of_run(@fingerprint_with(salts, base, edit known), count)
  }

  known[id] = fingerprint
  fingerprint
}

pub fn Pieces.add_item(edit self, item: Int) -> Id {
  @add(:item(item), Facts { size: 1, fingerprint: @salts.of_item(item), round: 0 })
}

pub fn Pieces.add_pair(edit self, left: Id, right: Id, round: Round) -> Id {
  fingerprint = @salts.of_pair(@fingerprint(left), @fingerprint(right))
  @add(:pair(left, right), Facts { size: @size(left) + @size(right), fingerprint, round })
}

pub fn Pieces.add_run(edit self, base: Id, count: Int, round: Round) -> Id {
  fingerprint = @salts.of_run(@fingerprint(base), count)
  @add(:run(base, count), Facts { size: @size(base) * count, fingerprint, round })
}

fn Pieces.add(edit self, shape: Shape, facts: Facts) -> Id {
  u32(@table.position_or_insert(shape, facts))
}

pub fn Pieces.item_at(self, root: Id, index: Int) -> Int {
  var id = root, offset = index
  loop {
    match @shape(id) {
      :item(item) => return item
      :pair(left, _) if offset < @size(left) => id = left
      :pair(left, right) => (id, offset) = (right, offset - @size(left))
      :run(base, _) => (id, offset) = (base, offset % @size(base))
    }
  }
}
