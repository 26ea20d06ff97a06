// At the end of each round, the two cursors and the row between them are what that round would have
// left of the whole sequence.

part of parser

spec fn row_items(pieces: Pieces, row: [Span]) -> [Int] {
  last = row.last() else return []
  row_items(pieces, row[..row.size - 1]) + last.items(pieces)
}

spec fn is_row(pieces: Pieces, row: [Span], round: Round) -> Bool {
  (every span in row { span.is_settled(pieces, round) }) and every i in 1..row.size {
    stay_apart(pieces.seed, pieces.tree(row[i - 1].id), pieces.tree(row[i].id), round)
  }
}

spec fn are_single(row: [Span]) -> Bool {
  every span in row { span.copies == 1 }
}

// The span that a cursor in this direction starts beside.
spec fn end_of(row: [Span], direction: Direction) -> Span {
  require row.size > 0

  if direction is :forward { row[row.size - 1] } else { row[0] }
}

spec fn keeps_other_end(row: [Span], wider: [Span], direction: Direction) -> Bool {
  row.size == 0
    or (wider.size > 0 and end_of(wider, direction.opposite()) == end_of(row, direction.opposite()))
}

// Nothing that's left in the cursor merges up to this round.
spec fn borders(pieces: Pieces, side: Cursor, row: [Span], round: Round) -> Bool {
  side.is_sound(pieces)
    and (row.size == 0
      or side.stays_clear(pieces, pieces.tree(end_of(row, side.direction).id), round))
}

// `out` is what this round makes of `row[..at]`, and it doesn't merge with the rest of the row.
spec fn has_merged(
  older: Pieces,
  row: [Span],
  at: Int,
  newer: Pieces,
  out: [Span],
  round: Round,
) -> Bool {
  if round == 0 or not 0 <= at <= row.size or not newer.extends(older) { return false }
  if at == 0 { return out.size == 0 }
  last = older.tree(row[at - 1].id)
  out.size > 0
    and is_row(newer, out, round)
    and are_single(out)
    and row_items(newer, out) == row_items(older, row[..at])
    and newer.tree(out[0].id).edge(:forward, round - 1) == older.tree(row[0].id)
    and newer.tree(out[out.size - 1].id).edge(:backward, round - 1) == last
    and (at == row.size or not trees.merges(older.seed, last, older.tree(row[at].id), round))
}

proof fn row_is_kept(older: Pieces, newer: Pieces, row: [Span], round: Round) {
  require newer.extends(older), is_row(older, row, round)
  claim is_row(newer, row, round), row_items(newer, row) == row_items(older, row)
}

proof fn one_more_span(pieces: Pieces, row: [Span], at: Int) {
  require 0 <= at < row.size
  claim row_items(pieces, row[..at + 1]) == row_items(pieces, row[..at]) + row[at].items(pieces)
}

proof fn items_of_rows(pieces: Pieces, one: [Span], other: [Span]) {
  claim row_items(pieces, one + other) == row_items(pieces, one) + row_items(pieces, other)
}

spec fn can_follow(
  pieces: Pieces,
  row: [Span],
  direction: Direction,
  span: Span,
  round: Round,
) -> Bool {
  span.is_settled(pieces, round)
    and (row.size == 0
      or if direction is :forward {
        stay_apart(pieces.seed, pieces.tree(row[row.size - 1].id), pieces.tree(span.id), round)
      } else {
        stay_apart(pieces.seed, pieces.tree(span.id), pieces.tree(row[0].id), round)
      })
}

proof fn widening(pieces: Pieces, row: [Span], direction: Direction, span: Span, round: Round) {
  require is_row(pieces, row, round), can_follow(pieces, row, direction, span, round)

  spec wider = if direction is :forward { row + [span] } else { [span] + row }
  claim is_row(pieces, wider, round)
  claim row_items(pieces, wider) == direction.join(row_items(pieces, row), span.items(pieces))

  items_of_rows(pieces, [span], row)
}

// Opening a cursor's next piece doesn't change what touches the row.
proof fn can_be_moved(pieces: Pieces, whole: Cursor, opened: Cursor, row: [Span], round: Round) {
  require not whole.is_done(), borders(pieces, whole, row, round), is_row(pieces, row, round)
  require not opened.is_done(), opened.is_sound(pieces), opened.next().settled >= round
  require opened.next_tree(pieces) == whole.next_tree(pieces).edge(whole.direction, round)
  claim can_follow(pieces, row, whole.direction, opened.next().span, round)

  tree = opened.next_tree(pieces)
  if opened.next().span.copies > 1 {
    trees.apart_earlier(pieces.seed, tree, tree, opened.next().settled, round)
  }

  if row.size > 0 {
    near = pieces.tree(end_of(row, whole.direction).id)
    trees.apart_by_edges(pieces.seed, near, whole.next_tree(pieces), round)
    trees.apart_by_edges(pieces.seed, whole.next_tree(pieces), near, round)
  }
}

// One more piece, `id`, is made from `row[start..end]`.
proof fn merging(
  original: Pieces,
  row: [Span],
  start: Int,
  end: Int,
  older: Pieces,
  newer: Pieces,
  out: [Span],
  id: Id,
  round: Round,
) {
  require has_merged(original, row, start, older, out, round), is_row(original, row, round - 1)
  require start < end <= row.size, newer.extends(older), newer.has(id)

  spec tree = newer.tree(id)
  spec last = original.tree(row[end - 1].id)

  require tree.round() <= round
  require row_items(original, row[..end]) == row_items(original, row[..start]) + tree.items()
  require tree.edge(:forward, round - 1) == original.tree(row[start].id)
  require tree.edge(:backward, round - 1) == last
  require end == row.size
    or not trees.merges(original.seed, last, original.tree(row[end].id), round)

  claim has_merged(original, row, end, newer, out + [Span { id }], round)

  row_is_kept(older, newer, out, round)
  widening(newer, out, :forward, Span { id }, round)
}

proof fn still_borders(
  older: Pieces,
  newer: Pieces,
  side: Cursor,
  row: [Span],
  out: [Span],
  round: Round,
) {
  require has_merged(older, row, row.size, newer, out, round), is_row(older, row, round - 1)
  require borders(older, side, row, round)
  claim borders(newer, side, out, round), side.items(newer) == side.items(older)

  cursor.is_kept(older, newer, side)
}
