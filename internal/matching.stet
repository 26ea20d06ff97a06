// Finds how far two sequences agree.

import ./pieces { Id, Parts, Piece, Pieces, no_piece }
import ./tosses { Side }

// After `size` items that agree, each sequence has this item, or `nothing` if it has ended.
pub data Agreement { size: Int, one: Id, other: Id }

// Some copies of one piece, side by side.
data Span { piece: Piece, copies: Int }

// Reads a sequence from one side. `rest` has what comes after `next`, with the nearest span last.
type Reader { next: Span, rest: List<Span> }

inline fn Reader.new(root: Piece) -> Reader {
  var rest = List<Span>()
  rest.reserve(32)
  Reader { next: Span { piece: root, copies: 1 }, rest }
}

inline fn Reader.skip(edit self, copies: Int) {
  if copies < @next.copies {
    @next.copies -= copies
  } else {
    @next = @rest.pop() else Span { piece: no_piece, copies: 1 }
  }
}

// The size of the first part that a reader from this side would meet. An item has none.
inline fn near_size(parts: Parts, size: Int, side: Side) -> Int {
  if parts.is_pair() {
    if side is :left { parts.left_size() } else { size - parts.left_size() }
  } else {
    size - 1  // This only has to be an upper bound.
  }
}

inline fn Reader.open(edit self, parts: Parts, side: Side) {
  Span { piece, copies } = @next
  if copies > 1 { @rest.push(Span { piece, copies: copies - 1 }) }
  if parts.is_pair() {
    (left, right) = parts.halves(piece.size)
    @rest.push(Span { piece: if side is :left { right } else { left }, copies: 1 })
    @next = Span { piece: if side is :left { left } else { right }, copies: 1 }
  } else {
    @next = Span { piece: parts.base(piece.size), copies: parts.word }
  }
}

// Reads both from this side until they differ, or one of them ends.
//
// Equal stretches are parsed into the same pieces, except near where they end, so this skips almost
// all of them whole, and opens only a few pieces of each round.
pub inline fn agreement(pieces: Pieces, first: Piece, second: Piece, side: Side) -> Agreement {
  var one = Reader.new(first), other = Reader.new(second), size = 0
  loop {
    (a, b) = (one.next.piece, other.next.piece)
    if a.size == 0 or b.size == 0 { break }
    if a.id == b.id {
      copies = min(one.next.copies, other.next.copies)
      size += copies * a.size
      one.skip(copies)
      other.skip(copies)
    } else if a.size == 1 and b.size == 1 {
      break
    } else {
      // A piece stays whole as long as the other one may start with it.
      (a_parts, b_parts) = (pieces.parts[a.id], pieces.parts[b.id])
      if a.size > max(1, near_size(b_parts, b.size, side)) { one.open(a_parts, side) }
      if b.size > max(1, near_size(a_parts, a.size, side)) { other.open(b_parts, side) }
    }
  }

  Agreement { size, one: one.next.piece.id, other: other.next.piece.id }
}
