import random
import ./collisions
import ./plain/store as plain

fn parse_items(edit pieces: Pieces, edit row: Row, items: [Int]) -> Piece {
  for item in items {
    piece = Piece { id: pieces.add_item(item), size: 1 }
    row.add(pieces, :left, piece)
  }

  row.parse(edit pieces)
}

// Cuts and splices a list over and over. The plain store makes a piece for each merge that the rule
// calls for, so the counts only agree if the row made those and no others.
fn check_edits(seed: u64, choices: [List<Int>]) {
  var pieces = Pieces.new(seed), row = Row.new(), model = plain.Store.new(seed)
  var rng = random.new(seed), items = List<Int>(), root = no_piece
  for _ in 0..30 {
    (end, start) = (rng.between(0, min(items.size, 300)), rng.between(0, items.size))
    fresh = List.filled_by(rng.below(5), _ => choices[rng.below(choices.size)]).flatten()
    row.cut(pieces, root, end, root, start)
    root = parse_items(edit pieces, edit row, fresh)

    items = items[..end] + fresh + items[start..]
    _ = model.add(items)
    expect root.size == items.size and pieces.count() == model.piece_count()
    expect parse_items(edit pieces, edit row, items) == root
  }
}

test "reparsing around a cut makes the pieces that a whole parse does" (seed: u64, kinds: u8) {
  check_edits(seed, List.filled_by(1 + Int(kinds % 6), item => [item]))
}

test "pieces that share a fingerprint wait for the next era" (seed: u64) {
  (first, second) = collisions.twins(seed)
  check_edits(seed, [first, second])
}
