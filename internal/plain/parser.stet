// Parses a sequence in rounds, until it's a single piece.
//
// Whether two neighbors merge depends on those two alone. So after an edit, the pieces on either
// side stay as they were, and only a short row of pieces around the cut has to be parsed again.

part proofs/parser

import ./cursor { Cursor, Span }
import ../direction { Direction }
import ./pieces { Id, Pieces, same_items_same_id }
import ../rule { Round }
import ./trees { Tree, repeated, stay_apart }

// Returns the piece for what `before` has left, then `items`, and then what `after` has left, or
// none if that's nothing. `before` reads backward from the cut, and `after` reads forward.
pub fn parse(edit pieces: Pieces, take before: Cursor, items: [Int], take after: Cursor) -> Id? {
  spec all = (old before).items(old pieces) + items + (old after).items(old pieces)
  proved require before.direction is :backward, before.is_sound(pieces)
  proved require after.direction is :forward, after.is_sound(pieces)
  claim pieces.extends(old pieces), pieces.items(result) == all
  claim if result is some(id) { pieces.has(id) }

  var row = first_row(edit pieces, items), spare = List<Span>(), round: Round = 0
  proof {
    cursor.is_kept(old pieces, pieces, before)
    cursor.is_kept(old pieces, pieces, after)
  }

  while row.size > 1 or not before.is_done() or not after.is_done() {
    invariant pieces.extends(old pieces), before.direction is :backward, after.direction is :forward
    invariant is_row(pieces, row, round), are_single(row), row.size > 0 or round == 0
    invariant borders(pieces, before, row, round), borders(pieces, after, row, round)
    invariant before.items(pieces) + row_items(pieces, row) + after.items(pieces) == all

    round += 1
    widen(edit row, pieces, edit before, round)
    widen(edit row, pieces, edit after, round)

    spec unmerged = pieces
    spare.clear()
    if rule.collapses_runs(round) {
      collapse_runs(edit pieces, row, round, edit spare)
    } else {
      pair_neighbors(edit pieces, row, round, edit spare)
    }

    proof {
      still_borders(unmerged, pieces, before, row, spare, round)
      still_borders(unmerged, pieces, after, row, spare, round)
    }

    swap(edit row, edit spare)
  }

  row.first()?.id
}

fn first_row(edit pieces: Pieces, items: [Int]) -> List<Span> {
  claim pieces.extends(old pieces), is_row(pieces, result, 0), are_single(result)
  claim row_items(pieces, result) == items

  var row = List<Span>()
  row.reserve(items.size)
  for at, item in items {
    invariant pieces.extends(old pieces), is_row(pieces, row, 0), are_single(row)
    invariant row_items(pieces, row) == items[..at]

    spec earlier = pieces
    span = Span { id: pieces.add_item(item) }
    proof {
      row_is_kept(earlier, pieces, row, 0)
      widening(pieces, row, :forward, span, 0)
    }

    row.push(span)
  }

  row
}

// Moves pieces from the cursor to the row, until this round can't merge any of those that are left.
fn widen(edit row: List<Span>, pieces: Pieces, edit side: Cursor, round: Round) {
  spec direction = old side.direction
  spec all = direction.join(row_items(pieces, old row), (old side).items(pieces))
  proved require round > 0, is_row(pieces, row, round - 1), borders(pieces, side, row, round - 1)
  proved require row.size > 0 or round == 1
  claim side.direction == direction,
    is_row(pieces, row, round - 1),
    borders(pieces, side, row, round)
  claim direction.join(row_items(pieces, row), side.items(pieces)) == all
  claim row.size > 0 or (side == old side and side.is_done())
  claim keeps_other_end(old row, row, direction)

  while not side.is_done() and is_disturbed(row, pieces, side, round) {
    invariant side.direction == direction, row.size > 0 or side == old side
    invariant direction.join(row_items(pieces, row), side.items(pieces)) == all

    // Moving a piece leaves the last round's parse as it was.
    invariant is_row(pieces, row, round - 1), borders(pieces, side, row, round - 1)

    spec whole = side
    span = side.open_to(pieces, round - 1)
    spec settled = side.next().settled
    proof {
      can_be_moved(pieces, whole, side, row, round - 1)
      widening(pieces, row, direction, span, round - 1)
    }

    side.skip(span.copies)
    proof cursor.still_clear(pieces, side, pieces.tree(span.id), settled, round - 1)
    if side.direction is :forward { row.push(span) } else { row.insert(0, span) }
  }
}

// Whether the cursor's next piece may merge in this round, with the row or with what's beyond it.
fn is_disturbed(row: [Span], pieces: Pieces, side: Cursor, round: Round) -> Bool {
  proved require round > 0, not side.is_done()
  proved require is_row(pieces, row, round - 1), borders(pieces, side, row, round - 1)
  claim result or (row.size > 0 and borders(pieces, side, row, round))

  if row.is_empty() or side.next().settled < round { return true }
  nearest = side.peek_at(pieces, round - 1)

  // In either direction, only the part of the next piece that touches the row matters.
  proof {
    (near, far) = (pieces.tree(end_of(row, side.direction).id), side.next_tree(pieces))
    trees.apart_by_edges(pieces.seed, near, far, round - 1)
    trees.apart_by_edges(pieces.seed, far, near, round - 1)
  }

  match side.direction {
    :forward => pieces.merges(row[row.size - 1].id, nearest, round)
    :backward => pieces.merges(nearest, row[0].id, round)
  }
}

fn collapse_runs(edit pieces: Pieces, row: [Span], round: Round, edit out: List<Span>) {
  proved require round % 2 == 1, is_row(pieces, row, round - 1), out.is_empty()
  claim has_merged(old pieces, row, row.size, pieces, out, round)

  var at = 0
  while at < row.size {
    // Each pass takes a whole run, so nothing after it can join a piece that's been made.
    invariant has_merged(old pieces, row, at, pieces, out, round)

    spec (start, earlier) = (at, pieces)
    id = row[at].id
    var copies = 0
    while at < row.size and row[at].id == id {
      invariant start <= at <= row.size, copies >= at - start
      invariant at == start or row[at - 1].id == id
      invariant copies <= 1 or Span { id, copies }.is_settled(old pieces, round - 1)
      invariant row_items(old pieces, row[..at])
        == row_items(old pieces, row[..start]) + repeated((old pieces).items(id), copies)

      proof {
        one_more_span(old pieces, row, at)
        trees.repeats_add_up((old pieces).items(id), copies, row[at].copies)
      }

      copies += row[at].copies
      at += 1
    }

    merged = if copies == 1 { id } else { pieces.add_run(id, copies, round) }
    proof {
      if at < row.size { same_items_same_id(old pieces, id, row[at].id) }
      merging(old pieces, row, start, at, earlier, pieces, out, merged, round)
    }

    out.push(Span { id: merged })
  }
}

// The round before collapsed every run, so each span is one copy.
fn pair_neighbors(edit pieces: Pieces, row: [Span], round: Round, edit out: List<Span>) {
  proved require round > 0, round % 2 == 0, is_row(pieces, row, round - 1), out.is_empty()
  claim has_merged(old pieces, row, row.size, pieces, out, round)

  prove every span in row { span.copies == 1 } by {
    trees.no_runs_are_left(pieces.seed, pieces.tree(span.id), round - 1)
  }

  var at = 0
  while at < row.size {
    invariant has_merged(old pieces, row, at, pieces, out, round)

    spec (start, earlier) = (at, pieces)
    var id = row[at].id
    proof one_more_span(old pieces, row, at)
    at += 1
    if at < row.size and pieces.merges(id, row[at].id, round) {
      proof one_more_span(old pieces, row, at)
      id = pieces.add_pair(id, row[at].id, round)
      at += 1
    }

    proof merging(old pieces, row, start, at, earlier, pieces, out, id, round)
    out.push(Span { id })
  }
}
