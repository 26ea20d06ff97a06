// Finds how far two sequences agree.

part proofs/matching

import ./pieces { Pieces, same_items_same_id }
import ./plain/trees { repeated }
import ./proofs/edges { from_side }
import ./shapes { Id, Parts, Piece, no_piece, nothing }
import ./tosses { Side }

// After `size` items that agree, each sequence has this item, or `nothing` if it has ended.
pub data Agreement { size: Int, one: Id, other: Id }

// Some copies of one piece, side by side.
data Span { piece: Piece, copies: Int }

inline fn single(piece: Piece) -> Span { Span { piece, copies: 1 } }

// What a sequence has after the piece that's being compared, with the nearest span last. Its
// methods only take the table for their claims.
type Rest { spans: List<Span> }

inline fn Rest.new() -> Rest {
  var spans = List<Span>()
  spans.reserve(32)
  Rest { spans }
}

// Takes the next piece, which is `no_piece` at the end.
inline fn Rest.take_piece(edit self, _pieces: Pieces, _side: Side) -> Piece {
  proved require are_sound(_pieces, @spans)
  claim are_sound(_pieces, @spans), _pieces.fits(result), result.id != nothing or @spans.size == 0
  claim items_of(_pieces, _side, old @spans)
    == from_side(_side).join(_pieces.items(result.id), items_of(_pieces, _side, @spans))

  proof if @spans.last() is some(top) {
    trees.repeats_add_up(_pieces.items(top.piece.id), top.copies - 1, 1)
  }

  edit span = @spans.last() else return no_piece
  piece = span.piece
  if span.copies > 1 { span.copies -= 1 } else { @spans.pop() }
  piece
}

// Returns the nearest part of a piece, and keeps the others for later.
inline fn Rest.open(edit self, _pieces: Pieces, side: Side, piece: Piece, parts: Parts) -> Piece {
  spec direction = from_side(side)
  proved require are_sound(_pieces, @spans),
    _pieces.fits(piece),
    piece.size > 1,
    _pieces.are_parts_of(parts, piece)
  claim are_sound(_pieces, @spans), _pieces.fits(result), result.id != nothing
  claim direction.join(_pieces.items(result.id), items_of(_pieces, side, @spans))
    == direction.join(_pieces.items(piece.id), items_of(_pieces, side, old @spans))

  if parts.is_pair() {
    (near, far) = parts.halves_from(side, piece.size)
    @spans.push(single(far))
    near
  } else {
    proof trees.repeats_add_up(_pieces.items(parts.left), parts.word - 1, 1)
    @spans.push(Span { piece: parts.base(piece.size), copies: parts.word - 1 })
    parts.base(piece.size)
  }
}

// How many copies of this piece come next.
inline fn Rest.copies_of(self, id: Id) -> Int {
  if @spans.last() is some(span) and span.piece.id == id { span.copies } else { 0 }
}

inline fn Rest.skip(edit self, _pieces: Pieces, _side: Side, _id: Id, copies: Int) {
  spec skipped = repeated(_pieces.items(_id), copies)
  proved require are_sound(_pieces, @spans), 0 < copies <= @copies_of(_id)
  claim are_sound(_pieces, @spans)
  claim items_of(_pieces, _side, old @spans)
    == from_side(_side).join(skipped, items_of(_pieces, _side, @spans))

  proof {
    trees.repeats_add_up(_pieces.items(_id), copies, @copies_of(_id) - copies)
    trees.repeats_add_up(_pieces.items(_id), @copies_of(_id) - copies, copies)
  }

  top = @spans.size - 1
  if copies < @spans[top].copies { @spans[top].copies -= copies } else { @spans.pop() }
}

pub simd fn from_start(pieces: Pieces, first: Piece, second: Piece) -> Agreement {
  proved require pieces.fits(first), pieces.fits(second)
  claim result.is_right(pieces, first, second, :left)

  agreement(pieces, first, second, :left)
}

pub simd fn from_end(pieces: Pieces, first: Piece, second: Piece) -> Agreement {
  proved require pieces.fits(first), pieces.fits(second)
  claim result.is_right(pieces, first, second, :right)

  agreement(pieces, first, second, :right)
}

// Reads both from this side until they differ, or one of them ends.
//
// Equal ranges are parsed into the same pieces, except near where they end, so this skips almost
// all of them whole, and opens only a few pieces of each round.
inline fn agreement(pieces: Pieces, first: Piece, second: Piece, side: Side) -> Agreement {
  proved require pieces.fits(first), pieces.fits(second)
  claim result.is_right(pieces, first, second, side)

  pieces.expect_walk(first.id)
  pieces.expect_walk(second.id)
  var a = first, b = second, a_rest = Rest.new(), b_rest = Rest.new(), size = 0
  spec var common: [Int] = []
  loop {
    invariant size == common.size
    invariant a_rest.completes(pieces, side, common, a, first)
    invariant b_rest.completes(pieces, side, common, b, second)

    if a.id == b.id {
      if a.id == nothing { break }
      copies = min(a_rest.copies_of(a.id), b_rest.copies_of(a.id))
      if copies > 0 {
        a_rest.skip(pieces, side, a.id, copies)
        b_rest.skip(pieces, side, a.id, copies)
      }

      size += (1 + copies) * a.size
      spec common = from_side(side).join(common, pieces.items(a.id))
      spec common = from_side(side).join(common, repeated(pieces.items(a.id), copies))
      (a, b) = (a_rest.take_piece(pieces, side), b_rest.take_piece(pieces, side))
      continue
    }

    (a_parts, b_parts) = (pieces.parts_of(a), pieces.parts_of(b))
    if a_parts.is_pair() and b_parts.is_pair() {
      (a_near, a_far) = a_parts.halves_from(side, a.size)
      (b_near, b_far) = b_parts.halves_from(side, b.size)

      // A piece stays whole as long as the other one may start with it.
      if a_near.id == b_near.id {
        (a, b, size) = (a_far, b_far, size + a_near.size)
        spec common = from_side(side).join(common, pieces.items(a_near.id))
      } else if a.size <= b_near.size {
        b = b_rest.open(pieces, side, b, b_parts)
      } else if b.size <= a_near.size {
        a = a_rest.open(pieces, side, a, a_parts)
      } else {
        (a, b) = (a_rest.open(pieces, side, a, a_parts), b_rest.open(pieces, side, b, b_parts))
      }
    } else if min(a.size, b.size) == 0 or max(a.size, b.size) == 1 {
      break
    } else if a.size > b.size {
      a = a_rest.open(pieces, side, a, a_parts)
    } else {
      b = b_rest.open(pieces, side, b, b_parts)
    }
  }

  proof same_items_same_id(pieces, a.id, b.id)
  Agreement { size, one: a.id, other: b.id }
}

// Only a comparison uses `one` and `other`, and it reads from the left.
pub spec fn Agreement.is_right(
  self,
  pieces: Pieces,
  first: Piece,
  second: Piece,
  side: Side,
) -> Bool {
  (one, other) = (pieces.items(first.id), pieces.items(second.id))
  from_side(side).agree_for(one, other, @size)
    and if side is :left {
      (@one == nothing) == (@size == one.size)
        and (@other == nothing) == (@size == other.size)
        and if @one != nothing and @other != nothing {
          pieces.has(@one)
            and pieces.items(@one) == [one[@size]]
            and pieces.has(@other)
            and pieces.items(@other) == [other[@size]]
        }
    }
}
