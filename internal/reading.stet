// Reads the items and the smaller pieces out of a piece.

import ./pieces { Id, Piece, Pieces }

pub fn item_at(pieces: Pieces, root: Piece, index: Int) -> Int {
  require 0 <= index < root.size

  var piece = root, at = index
  while piece.size > 1 {
    parts = pieces.parts[piece.id]
    if parts.is_pair() {
      if parts.is_packed() { return pieces.packed.item(parts.place().after(at)) }
      (piece, at) = parts.half_at(piece.size, at)
      pieces.parts.prefetch(Int(piece.id) - 4)  // Its parts often come just before it.
    } else {
      piece = parts.base(piece.size)
      at %= piece.size
    }
  }

  pieces.parts[piece.id].word
}

// Fills `out` with the piece's items, starting at `from`.
// allow(may-not-terminate): each part is from an earlier round, and there are only hundreds of those.
pub simd fn copy_items(pieces: Pieces, root: Piece, from: Int, edit out: [Int]) {
  var piece = root, at = from, done = 0
  while done < out.size {
    parts = pieces.parts[piece.id]
    if piece.size == 1 {
      out[done] = parts.word
      return
    } else if not parts.is_pair() {
      return copy_repeats(pieces, parts.base(piece.size), at, edit out[done..])
    } else if parts.is_packed() {
      return pieces.packed.copy_items(parts.place().after(at), edit out[done..])
    }

    (left, right) = parts.halves(piece.size)
    if at >= left.size {
      (piece, at) = (right, at - left.size)
    } else if out.size - done <= left.size - at {
      piece = left
    } else {
      pieces.parts.prefetch(right.id)
      end = done + left.size - at
      copy_items(pieces, left, at, edit out[done..end])
      (piece, at, done) = (right, 0, end)
    }
  }
}

// Reads one period, and then copies what it has read.
fn copy_repeats(pieces: Pieces, base: Piece, from: Int, edit out: [Int]) {
  at = from % base.size
  var done = min(base.size, out.size)
  first = min(base.size - at, done)
  copy_items(pieces, base, at, edit out[..first])
  copy_items(pieces, base, 0, edit out[first..done])
  while done < out.size {
    count = min(done, out.size - done)
    out.copy_items(0, done, count)
    done += count
  }
}

// Visits the pieces that this one was in at the end of a round, from first to last.
// allow(may-not-terminate): as above.
pub fn each_piece_at(pieces: Pieces, piece: Piece, round: Size, visit: fn(Piece)) {
  if pieces.round(piece.id) <= round { return visit(piece) }
  parts = pieces.parts[piece.id]
  if parts.is_pair() {
    (left, right) = parts.halves(piece.size)
    each_piece_at(pieces, left, round, visit)
    each_piece_at(pieces, right, round, visit)
  } else {
    for _ in 0..parts.word { each_piece_at(pieces, parts.base(piece.size), round, visit) }
  }
}
