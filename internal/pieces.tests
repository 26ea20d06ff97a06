import random

// There are enough pairs here that some are too far from their parts for a link, and that the hash
// table has to grow.
test "the same parts always get the same number, and other parts get another" (seed: u64) {
  var pieces = Pieces.new(seed), rng = random.new(seed), known = Map<Parts, Id>()
  for _ in 0..8000 {
    among = if rng.below(2) == 0 { pieces.count() } else { min(pieces.count(), 30) }
    (left, right) = (Id(rng.between(0, among)), Id(rng.between(0, among)))
    (parts, id) = if left == nothing or right == nothing {
      item = rng.between(-300, 300)
      (Parts { left: nothing, right: nothing, word: item }, pieces.add_item(item))
    } else if left == right {
      count = rng.between(2, 4)
      (Parts { left, right, word: count }, pieces.add_run(left, count))
    } else {
      toss = max(pieces.born(left), pieces.born(right)) + 1
      (Parts { left, right, word: 1 }, pieces.add_pair(left, right, 1, toss).0)
    }

    expect known.get_or_insert(parts, id) == id
    expect pieces.parts(id) == parts and pieces.count() == known.size
  }
}

// Whether the piece on this edge leads in this toss, found by walking down to it.
fn Pieces.plain_leads(self, root: Id, side: Side, toss: Toss) -> Bool {
  var id = root, known = Map<Id, u64>()
  while @born(id) >= toss { id = @shapes.part_on(id, side) }
  rule.leads(@fingerprint_with(Salts.new(@seed, rule.era(2 * toss)), id, edit known), 2 * toss)
}

test "a track has the coins of the pieces on its edge, in any era" (seed: u64) {
  var pieces = Pieces.new(seed), rng = random.new(seed)
  var id = pieces.add_item(0)
  for item in 1..40 {
    toss = pieces.born(id) + rng.between(1, 20)
    other = pieces.add_item(item)
    (left, right) = if rng.below(2) == 0 { (id, other) } else { (other, id) }
    id = pieces.add_pair(left, right, 1, toss).0
    if rng.below(4) == 0 { id = pieces.add_run(id, 3) }

    for side in Side.all {
      for at in max(toss - past + 1, 1)..=toss + future {
        bit = (pieces.facts[id].marks.track(side) >> (at - toss + past - 1)) & 1
        expect (bit == 1) == pieces.plain_leads(id, side, at)
      }
    }
  }
}
