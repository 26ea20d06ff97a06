// Finds how far two sequences agree.

import ./pieces { Pieces }
import ./shapes { Id, Parts, Piece, no_piece, nothing }
import ./tosses { Side }

// After `size` items that agree, each sequence has this item, or `nothing` if it has ended.
pub data Agreement { size: Int, one: Id, other: Id }

// Some copies of one piece, side by side.
data Span { piece: Piece, copies: Int }

inline fn single(piece: Piece) -> Span { Span { piece, copies: 1 } }

// What a sequence has after the piece that's being compared, with the nearest span last.
type Rest { spans: List<Span> }

inline fn Rest.new() -> Rest {
  var spans = List<Span>()
  spans.reserve(32)
  Rest { spans }
}

// Takes the next piece, which is `no_piece` at the end.
inline fn Rest.take_piece(edit self) -> Piece {
  edit span = @spans.last() else return no_piece
  piece = span.piece
  if span.copies > 1 { span.copies -= 1 } else { @spans.pop() }
  piece
}

// Returns the nearest part of a piece, and keeps the others for later.
inline fn Rest.open(edit self, parts: Parts, size: Int, side: Side) -> Piece {
  if parts.is_pair() {
    (near, far) = parts.halves_from(side, size)
    @spans.push(single(far))
    near
  } else {
    @spans.push(Span { piece: parts.base(size), copies: parts.word - 1 })
    parts.base(size)
  }
}

// How many copies of this piece come next.
inline fn Rest.copies_of(self, id: Id) -> Int {
  if @spans.last() is some(span) and span.piece.id == id { span.copies } else { 0 }
}

inline fn Rest.skip(edit self, copies: Int) {
  top = @spans.size - 1
  if copies < @spans[top].copies { @spans[top].copies -= copies } else { @spans.pop() }
}

pub simd fn from_start(pieces: Pieces, first: Piece, second: Piece) -> Agreement {
  agreement(pieces, first, second, :left)
}

pub simd fn from_end(pieces: Pieces, first: Piece, second: Piece) -> Agreement {
  agreement(pieces, first, second, :right)
}

// Reads both from this side until they differ, or one of them ends.
//
// Equal stretches are parsed into the same pieces, except near where they end, so this skips almost
// all of them whole, and opens only a few pieces of each round.
inline fn agreement(pieces: Pieces, first: Piece, second: Piece, side: Side) -> Agreement {
  pieces.expect_walk(first.id)
  pieces.expect_walk(second.id)
  var a = first, b = second, a_rest = Rest.new(), b_rest = Rest.new(), size = 0
  loop {
    if a.id == b.id {
      if a.id == nothing { break }
      copies = min(a_rest.copies_of(a.id), b_rest.copies_of(a.id))
      if copies > 0 {
        a_rest.skip(copies)
        b_rest.skip(copies)
      }

      size += (1 + copies) * a.size
      (a, b) = (a_rest.take_piece(), b_rest.take_piece())
      continue
    }

    (a_parts, b_parts) = (pieces.parts(a.id), pieces.parts(b.id))
    if a_parts.is_pair() and b_parts.is_pair() {
      (a_near, a_far) = a_parts.halves_from(side, a.size)
      (b_near, b_far) = b_parts.halves_from(side, b.size)

      // A piece stays whole as long as the other one may start with it.
      if a_near.id == b_near.id {
        (a, b, size) = (a_far, b_far, size + a_near.size)
      } else if a.size <= b_near.size {
        b = b_rest.open(b_parts, b.size, side)
      } else if b.size <= a_near.size {
        a = a_rest.open(a_parts, a.size, side)
      } else {
        (a, b) = (a_rest.open(a_parts, a.size, side), b_rest.open(b_parts, b.size, side))
      }
    } else if min(a.size, b.size) == 0 or max(a.size, b.size) == 1 {
      break
    } else if a.size > b.size {
      a = a_rest.open(a_parts, a.size, side)
    } else {
      b = b_rest.open(b_parts, b.size, side)
    }
  }

  Agreement { size, one: a.id, other: b.id }
}
