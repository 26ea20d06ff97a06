// Parses a sequence in rounds, until it's a single piece.

import ./pieces { Id, Pieces }
import ./rule { Round }

// Returns the piece that has these items, or none if there are none.
pub fn parse(edit pieces: Pieces, items: [Int]) -> Id? {
  var row = items.map(item => pieces.add_item(item)), spare = List<Id>(), round: Round = 0
  while row.size > 1 {
    round += 1
    var builder = RowBuilder { round, done: spare, open: row[0], copies: 1 }
    for id in row[1..] { builder.push(edit pieces, id, 1) }
    builder.close(edit pieces)
    (row, spare) = (take builder.done, row)
    spare.clear()
  }

  row.first()
}

// Takes the pieces of the round before, from left to right, and makes this round's. The latest
// piece stays open, since the next may merge with it. Only a run has more than one copy.
type RowBuilder { round: Round, done: List<Id>, open: Id, copies: Int }

fn RowBuilder.push(edit self, edit pieces: Pieces, id: Id, copies: Int) {
  // A piece that this round has just made doesn't merge again until the next.
  if pieces.round(@open) == @round or not pieces.merges(@open, id, @round) {
    @close(edit pieces)
    (@open, @copies) = (id, copies)
  } else if rule.collapses_runs(@round) {
    @copies += copies
  } else {
    @open = pieces.add_pair(@open, id, @round)
  }
}

fn RowBuilder.close(edit self, edit pieces: Pieces) {
  @done.push(if @copies == 1 { @open } else { pieces.add_run(@open, @copies, @round) })
}
