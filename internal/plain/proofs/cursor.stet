// What a cursor's stack holds.

part of cursor

spec fn stack_items(pieces: Pieces, direction: Direction, stack: [Entry]) -> [Int] {
  top = stack.last() else return []
  direction.join(top.span.items(pieces), stack_items(pieces, direction, stack[..stack.size - 1]))
}

spec fn is_sound(pieces: Pieces, direction: Direction, stack: [Entry]) -> Bool {
  top = stack.last() else return true
  rest = stack[..stack.size - 1]
  top.span.is_settled(pieces, top.settled)
    and is_sound(pieces, direction, rest)
    and stays_clear(pieces, direction, rest, pieces.tree(top.span.id), top.settled)
}

spec fn stays_clear(
  pieces: Pieces,
  direction: Direction,
  stack: [Entry],
  near: Tree,
  round: Round,
) -> Bool {
  top = stack.last() else return true
  far = pieces.tree(top.span.id)
  top.settled >= round
    and if direction is :forward {
      stay_apart(pieces.seed, near, far, round)
    } else {
      stay_apart(pieces.seed, far, near, round)
    }
}

proof fn skipping(
  pieces: Pieces,
  direction: Direction,
  before: [Entry],
  after: [Entry],
  copies: Int,
) {
  require before.size > 0

  spec top = before[before.size - 1]
  spec rest = before[..before.size - 1]

  require 0 < copies <= top.span.copies
  require if copies == top.span.copies {
    after == rest
  } else {
    after == rest + [Entry { ..top, span: Span { ..top.span, copies: top.span.copies - copies } }]
  }

  claim if is_sound(pieces, direction, before) {
    is_sound(pieces, direction, after)
      and stays_clear(pieces, direction, after, pieces.tree(top.span.id), top.settled)
      and stack_items(pieces, direction, before) == direction.join(
        repeated(pieces.items(top.span.id), copies),
        stack_items(pieces, direction, after),
      )
  }

  trees.repeats_add_up(pieces.items(top.span.id), copies, top.span.copies - copies)
  trees.repeats_add_up(pieces.items(top.span.id), top.span.copies - copies, copies)
}

// A cursor that stays clear of a piece stays clear of the part of it that it touches.
pub proof fn still_clear(pieces: Pieces, cursor: Cursor, near: Tree, later: Round, earlier: Round) {
  require earlier <= later, cursor.stays_clear(pieces, near, later)

  spec touching = near.edge(cursor.direction.opposite(), earlier)
  claim cursor.stays_clear(pieces, touching, earlier)

  if not cursor.is_done() {
    far = cursor.next_tree(pieces)
    if cursor.direction is :forward {
      trees.apart_earlier(pieces.seed, near, far, later, earlier)
      trees.apart_by_edges(pieces.seed, near, far, earlier)
    } else {
      trees.apart_earlier(pieces.seed, far, near, later, earlier)
      trees.apart_by_edges(pieces.seed, far, near, earlier)
    }
  }
}

pub proof fn is_kept(older: Pieces, newer: Pieces, cursor: Cursor) {
  require newer.extends(older), cursor.is_sound(older)
  claim cursor.is_sound(newer), cursor.items(newer) == cursor.items(older)

  stack_is_kept(older, newer, cursor.direction, cursor.stack)
}

proof fn stack_is_kept(older: Pieces, newer: Pieces, direction: Direction, stack: [Entry]) {
  require newer.extends(older), is_sound(older, direction, stack)
  decreases stack.size
  claim is_sound(newer, direction, stack)
  claim stack_items(newer, direction, stack) == stack_items(older, direction, stack)

  if stack.size > 0 {
    stack_is_kept(older, newer, direction, stack[..stack.size - 1])
  }
}

pub proof fn next_is_an_item(pieces: Pieces, cursor: Cursor) {
  require cursor.is_sound(pieces), not cursor.is_done(), cursor.next_tree(pieces).round() == 0

  spec items = cursor.items(pieces)
  spec at = if cursor.direction is :forward { 0 } else { items.size - 1 }
  claim items.size > 0 and cursor.next_tree(pieces) == :item(items[at])
}
