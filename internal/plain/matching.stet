// Finds how far two sequences agree.

import ./cursor { Cursor }
import ./pieces { Pieces, same_items_same_id }
import ./trees { repeated }

// Returns the number of items that the cursors read before they differ, or one of them ends.
//
// Equal ranges are parsed into the same pieces, except near where they end, so this skips almost
// all of them whole, and opens only a few pieces of each round.
pub fn shared_size(pieces: Pieces, take one: Cursor, take other: Cursor) -> Int {
  spec direction = old one.direction
  spec first = (old one).items(pieces)
  spec second = (old other).items(pieces)
  proved require one.is_sound(pieces), other.is_sound(pieces), one.direction == other.direction
  claim direction.agree_for(first, second, result)

  var shared = 0
  spec var common: [Int] = []
  while not one.is_done() and not other.is_done() {
    invariant one.is_sound(pieces), one.direction == direction
    invariant other.is_sound(pieces), other.direction == direction
    invariant first == direction.join(common, one.items(pieces)), shared == common.size
    invariant second == direction.join(common, other.items(pieces))

    (a, b) = (one.next().span, other.next().span)
    if a.id == b.id {
      copies = min(a.copies, b.copies)
      shared += copies * pieces.size(a.id)
      spec common = direction.join(common, repeated(pieces.items(a.id), copies))
      one.skip(copies)
      other.skip(copies)
    } else if pieces.round(a.id) > pieces.round(b.id) {
      one.open(pieces)
    } else if pieces.round(b.id) > 0 {
      other.open(pieces)
    } else {
      proof {
        same_items_same_id(pieces, a.id, b.id)
        cursor.next_is_an_item(pieces, one)
        cursor.next_is_an_item(pieces, other)
      }

      break  // These are two different items.
    }
  }

  shared
}
