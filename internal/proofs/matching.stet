// What a sequence has left to compare.

part of matching

spec fn are_sound(pieces: Pieces, spans: [Span]) -> Bool {
  every span in spans {
    pieces.has(span.piece.id) and pieces.fits(span.piece) and span.copies > 0
  }
}

// The spans' items, in the sequence's own order.
spec fn items_of(pieces: Pieces, side: Side, spans: [Span]) -> [Int] {
  top = spans.last() else return []
  near = repeated(pieces.items(top.piece.id), top.copies)
  from_side(side).join(near, items_of(pieces, side, spans[..spans.size - 1]))
}

// A reader from this side has passed `common`, and has `next` and then the rest ahead of it.
spec fn Rest.completes(
  self,
  pieces: Pieces,
  side: Side,
  common: [Int],
  next: Piece,
  whole: Piece,
) -> Bool {
  direction = from_side(side)
  ahead = direction.join(pieces.items(next.id), items_of(pieces, side, @spans))
  are_sound(pieces, @spans)
    and pieces.fits(next)
    and (next.id != nothing or @spans.size == 0)
    and pieces.items(whole.id) == direction.join(common, ahead)
}
