// Parses a sequence in rounds, until it's a single piece.
//
// Whether two neighbors merge depends on those two alone. So after an edit, the pieces on either
// side stay as they were, and only a short row of pieces around the cut has to be parsed again.

import ./cursor { Cursor, Span }
import ./pieces { Id, Pieces }
import ./rule { Round }

// Returns the piece for what `before` has left, then `items`, and then what `after` has left, or
// none if that's nothing. `before` reads backward from the cut, and `after` reads forward.
pub fn parse(edit pieces: Pieces, take before: Cursor, items: [Int], take after: Cursor) -> Id? {
  var row = items.map(item => Span { id: pieces.add_item(item) })
  var spare = List<Span>(), round: Round = 0
  while row.size > 1 or not before.is_done() or not after.is_done() {
    round += 1
    widen(edit row, pieces, edit before, round)
    widen(edit row, pieces, edit after, round)

    spare.clear()
    if rule.collapses_runs(round) {
      collapse_runs(edit pieces, row, round, edit spare)
    } else {
      pair_neighbors(edit pieces, row, round, edit spare)
    }

    swap(edit row, edit spare)
  }

  row.first()?.id
}

// Moves pieces from the cursor to the row, until this round can't merge any of those that are left.
fn widen(edit row: List<Span>, pieces: Pieces, edit side: Cursor, round: Round) {
  while not side.is_done() and is_disturbed(row, pieces, side, round) {
    span = side.open_to(pieces, round - 1)
    side.skip(span.copies)
    if side.direction is :forward { row.push(span) } else { row.insert(0, span) }
  }
}

// Whether the cursor's next piece may merge in this round, with the row or with what's beyond it.
fn is_disturbed(row: [Span], pieces: Pieces, side: Cursor, round: Round) -> Bool {
  if row.is_empty() or side.next().settled < round { return true }
  nearest = side.peek_at(pieces, round - 1)
  match side.direction {
    :forward => pieces.merges(row[row.size - 1].id, nearest, round)
    :backward => pieces.merges(nearest, row[0].id, round)
  }
}

fn collapse_runs(edit pieces: Pieces, row: [Span], round: Round, edit out: List<Span>) {
  var at = 0
  while at < row.size {
    id = row[at].id
    var copies = 0
    while at < row.size and row[at].id == id {
      copies += row[at].copies
      at += 1
    }

    out.push(Span { id: if copies == 1 { id } else { pieces.add_run(id, copies, round) } })
  }
}

// The round before collapsed every run, so each span is one copy.
fn pair_neighbors(edit pieces: Pieces, row: [Span], round: Round, edit out: List<Span>) {
  var at = 0
  while at < row.size {
    if at + 1 < row.size and pieces.merges(row[at].id, row[at + 1].id, round) {
      out.push(Span { id: pieces.add_pair(row[at].id, row[at + 1].id, round) })
      at += 2
    } else {
      out.push(row[at])
      at += 1
    }
  }
}
