// Reads the items and the smaller pieces out of a piece.

import ./pieces { Pieces }
import ./shapes { Id, Piece, nothing }

// Works out a piece's size, by going down its right edge.
pub fn measured(pieces: Pieces, root: Id) -> Piece {
  var id = root, copies = 1, others = 0
  loop {
    parts = pieces.parts(id)
    if parts.right == nothing { return Piece { id: root, size: others + copies } }
    if parts.is_pair() { others += copies * parts.left_size() } else { copies *= parts.word }
    id = parts.right
  }
}

pub fn item_at(pieces: Pieces, root: Piece, index: Int) -> Int {
  require 0 <= index < root.size

  var piece = root, at = index
  while piece.size > 1 {
    parts = pieces.parts(piece.id)
    if parts.is_pair() {
      if parts.is_packed() {
        return pieces.packed.item(pieces.shapes.place(piece.id).after(at))
      }

      (piece, at) = parts.half_at(piece.size, at)
      pieces.shapes.prefetch(Int(piece.id) - 5)  // Its parts often come just before it.
    } else {
      piece = parts.base(piece.size)
      at %= piece.size
    }
  }

  pieces.parts(piece.id).word
}

// A piece whose first item belongs at this position of the output, which may be outside it.
data Placed { piece: Piece, at: Int }

const max_stretch = 4096

// Does what `copy_items` does, and is quicker for a long range. It goes down all the paths to a
// stretch together, so that they wait for memory at the same time.
pub simd fn copy_range(pieces: Pieces, root: Piece, from: Int, edit all: [Int]) {
  var queue = List<Placed>(), leaves = List<Placed>()
  queue.reserve(min(all.size, max_stretch) / 2)
  leaves.reserve(min(all.size, max_stretch) / 4)
  for start in 0..all.size by max_stretch {
    edit out = all[start..].first_items(max_stretch)
    queue.push(Placed { piece: root, at: -(from + start) })
    var done = 0
    while done < queue.size {
      Placed { piece, at } = queue[done]
      done += 1
      parts = pieces.parts(piece.id)
      if parts.is_pair() & (not parts.is_packed()) {
        (left, right) = parts.halves(piece.size)
        pieces.shapes.prefetch(left.id)
        pieces.shapes.prefetch(right.id)
        if at + left.size > 0 { queue.push(Placed { piece: left, at }) }
        if at + left.size < out.size { queue.push(Placed { piece: right, at: at + left.size }) }
      } else if piece.size == 1 {
        out[at] = parts.word
      } else {
        if parts.is_pair() {
          pieces.packed.prefetch(pieces.shapes.place(piece.id).after(max(-at, 0)))
        }

        leaves.push(Placed { piece, at })
      }
    }

    for Placed { piece, at } in leaves {
      (first, end) = (max(at, 0), min(at + piece.size, out.size))
      parts = pieces.parts(piece.id)
      if parts.is_pair() {
        pieces.packed.copy_items(
          pieces.shapes.place(piece.id).after(first - at),
          edit out[first..end],
        )
      } else {
        copy_items(pieces, piece, first - at, edit out[first..end])
      }
    }

    queue.clear()
    leaves.clear()
  }
}

// Fills `out` with the piece's items, starting at `from`.
// allow(may-not-terminate): each part is from an earlier round, and there are only hundreds of those.
pub simd fn copy_items(pieces: Pieces, root: Piece, from: Int, edit out: [Int]) {
  var piece = root, at = from, done = 0
  while done < out.size {
    parts = pieces.parts(piece.id)
    if piece.size == 1 {
      out[done] = parts.word
      return
    } else if not parts.is_pair() {
      return copy_repeats(pieces, parts.base(piece.size), at, edit out[done..])
    } else if parts.is_packed() {
      return pieces.packed.copy_items(pieces.shapes.place(piece.id).after(at), edit out[done..])
    }

    (left, right) = parts.halves(piece.size)
    if at >= left.size {
      (piece, at) = (right, at - left.size)
    } else if out.size - done <= left.size - at {
      piece = left
    } else {
      pieces.shapes.prefetch(right.id)
      end = done + left.size - at
      copy_items(pieces, left, at, edit out[done..end])
      (piece, at, done) = (right, 0, end)
    }
  }
}

// Reads one period, and then copies what it has read.
fn copy_repeats(pieces: Pieces, base: Piece, from: Int, edit out: [Int]) {
  at = from % base.size
  var done = min(base.size, out.size)
  first = min(base.size - at, done)
  copy_items(pieces, base, at, edit out[..first])
  copy_items(pieces, base, 0, edit out[first..done])
  while done < out.size {
    count = min(done, out.size - done)
    out.copy_items(0, done, count)
    done += count
  }
}

// Visits the pieces that this one was in at the end of a round, from first to last.
// allow(may-not-terminate): as above.
pub fn each_piece_at(pieces: Pieces, piece: Piece, round: Size, visit: fn(Piece)) {
  if pieces.round(piece.id) <= round { return visit(piece) }
  parts = pieces.parts(piece.id)
  if parts.is_pair() {
    (left, right) = parts.halves(piece.size)
    each_piece_at(pieces, left, round, visit)
    each_piece_at(pieces, right, round, visit)
  } else {
    for _ in 0..parts.word { each_piece_at(pieces, parts.base(piece.size), round, visit) }
  }
}
