import random
import ./batch { Batch }
import ./collisions
import ./reading
import ./row { Row }

fn parse(edit pieces: Pieces, items: [Int]) -> Id {
  var batch = Batch.new(), row = Row.new()
  batch.parse_alone(edit pieces, edit row, items).id
}

fn items_of(pieces: Pieces, id: Id) -> List<Int> {
  piece = reading.measured(pieces, id)
  List.filled_by(piece.size, index => reading.item_at(pieces, piece, index))
}

// Expects the answers that parsing the two pieces' items gives.
fn check_neighbors(edit pieces: Pieces, left: Id, right: Id) {
  toss = pairing_toss(pieces, left, right)
  whole = parse(edit pieces, items_of(pieces, left) + items_of(pieces, right))
  has_parts = pieces.shapes.has_parts(whole, left, right)
  expect toss == if has_parts and left != right { some(pieces.born(whole)) } else { none }
  if left == right and not pieces.shapes.is_run(left) {
    expect stay_whole(pieces, left, left) == has_parts
  }
}

test "two pieces make a pair or a run exactly when a parse says so" (seed: u64) {
  var pieces = Pieces.new(seed), rng = random.new(seed)
  kinds = [2, 3, 40][rng.below(3)]
  last = parse(edit pieces, List.filled_by(300, _ => rng.below(kinds)))
  for id in 1..=last {
    parts = pieces.parts(id)
    if parts.left != nothing { check_neighbors(edit pieces, parts.left, parts.right) }
    check_neighbors(edit pieces, id, id)
    check_neighbors(edit pieces, id, Id(rng.between(1, last)))
  }
}

test "so do pieces that share a fingerprint" (seed: u64) {
  var pieces = Pieces.new(seed)
  (first, second) = collisions.twins(seed)
  last = parse(edit pieces, first + second + first)
  for left in 1..=last {
    for right in 1..=last { check_neighbors(edit pieces, left, right) }
  }
}
