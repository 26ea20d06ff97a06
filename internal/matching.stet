// Finds how far two sequences agree.

import ./cursor { Cursor }
import ./pieces { Pieces }

// Returns the number of items that the cursors read before they differ, or one of them ends.
//
// Equal stretches are parsed into the same pieces, except near where they end, so this skips almost
// all of them whole, and opens only a few pieces of each round.
pub fn shared_size(pieces: Pieces, take one: Cursor, take other: Cursor) -> Int {
  var shared = 0
  while not one.is_done() and not other.is_done() {
    (a, b) = (one.next().span, other.next().span)
    if a.id == b.id {
      copies = min(a.copies, b.copies)
      shared += copies * pieces.size(a.id)
      one.skip(copies)
      other.skip(copies)
    } else if pieces.round(a.id) > pieces.round(b.id) {
      one.open(pieces)
    } else if pieces.round(b.id) > 0 {
      other.open(pieces)
    } else {
      break  // These are two different items.
    }
  }

  shared
}
