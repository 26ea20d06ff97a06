// Each side of the gap is a stack, which starts with its end marker. Every boundary in a stack
// stays as it is until it's due, and merges are made in the order of their rounds. So each one is
// the first that the rule allows at its boundary.

part of row

// The entries on this side, with the nearest to the gap last.
spec fn Row.stack(self, side: Side) -> [Entry] {
  opaque

  claim result.size == @depth(side) + 1
  claim every i in 0..result.size { result[i] == @entries[@position(side, i)] }

  if side is :left { @entries[..=@left] } else { @entries[@right..].reversed() }
}

spec fn Row.nearest(self, side: Side) -> Entry {
  claim result == @entries[@top(side)]

  @stack(side)[@depth(side)]
}

spec fn Row.room(self) -> Int { @right - @left - 1 }

spec fn Row.soonest(self) -> Int { min(@nearest(:left).soonest, @nearest(:right).soonest) }

spec fn Row.has_stack_of(self, older: Row, side: Side) -> Bool {
  @stack(side) == older.stack(side) and @nearest(side) == older.nearest(side)
}

spec fn Entry.items(self, pieces: Pieces) -> [Int] { repeated(pieces.items(@id), @copies) }

spec fn Entry.is_sound(self, pieces: Pieces) -> Bool {
  are_copies(pieces, Piece { id: @id, size: @size }, @copies)
}

// Neither of the entry's boundaries may be due after this.
spec fn Entry.deadline(self, pieces: Pieces) -> Int { deadline(pieces, @id, @copies) }

spec fn deadline(pieces: Pieces, id: Id, copies: Int) -> Int {
  if copies == 1 { never_due } else { 2 * pieces.birth(id) + 1 }
}

// In this and the next two, `outer` is further from the gap than `inner`.
spec fn apart_on(pieces: Pieces, side: Side, outer: Id, inner: Id, round: Int) -> Bool {
  if side is :left {
    are_apart(pieces, outer, inner, round)
  } else {
    are_apart(pieces, inner, outer, round)
  }
}

spec fn due_on(pieces: Pieces, side: Side, outer: Id, inner: Id, due: Int) -> Bool {
  if side is :left { is_due(pieces, outer, inner, due) } else { is_due(pieces, inner, outer, due) }
}

spec fn can_follow(pieces: Pieces, side: Side, outer: Entry, inner: Entry) -> Bool {
  opaque
  inner.is_sound(pieces)
    and due_on(pieces, side, outer.id, inner.id, inner.due)
    and inner.due <= min(outer.deadline(pieces), inner.deadline(pieces))
    and inner.soonest == min(inner.due, outer.soonest)
}

spec fn is_scheduled(pieces: Pieces, side: Side, stack: [Entry]) -> Bool {
  opaque
  if stack.size <= 1 { return stack == [end_marker] }
  top = stack.size - 1
  is_scheduled(pieces, side, stack[..top]) and can_follow(pieces, side, stack[top - 1], stack[top])
}

// The entries came from one old parse, and don't know yet when they're due.
spec fn is_set_aside(pieces: Pieces, side: Side, stack: [Entry]) -> Bool {
  opaque
  every i in 1..stack.size { can_wait_beside(pieces, side, stack[i - 1].id, stack[i]) }
}

spec fn can_wait_beside(pieces: Pieces, side: Side, outer: Id, inner: Entry) -> Bool {
  opaque
  inner.is_sound(pieces) and apart_on(pieces, side, outer, inner.id, 2 * pieces.birth(inner.id) + 1)
}

spec fn stack_items(pieces: Pieces, side: Side, stack: [Entry]) -> [Int] {
  opaque
  if stack.size <= 1 { return [] }
  top = stack.size - 1
  from_side(side).join(stack_items(pieces, side, stack[..top]), stack[top].items(pieces))
}

// A cut has gone down as far as this piece, and has set aside all that's on this side of it.
spec fn Row.has_reached(self, pieces: Pieces, side: Side, id: Id) -> Bool {
  is_set_aside(pieces, side, @stack(side))
    and apart_on(pieces, side, @nearest(side).id, id, pieces.tree(id).round())
}

// The items on this side, and then the piece's as far as the one at this index.
spec fn Row.items_through(self, pieces: Pieces, side: Side, id: Id, index: Int) -> [Int] {
  from_side(side).join(@items_on(pieces, side), through(pieces.items(id), side, index))
}

spec fn through(items: [Int], side: Side, index: Int) -> [Int] {
  if not 0 <= index < items.size {
    []
  } else if side is :left {
    items[..=index]
  } else {
    items[index..]
  }
}

spec fn Row.is_due_beside(self, pieces: Pieces, side: Side, id: Id, due: Int) -> Bool {
  due_on(pieces, side, @id_on(side), id, due) and due <= @nearest(side).deadline(pieces)
}

// The piece was born in this toss, and copies of it would be collapsed in the next round.
spec fn is_newborn(pieces: Pieces, id: Id, toss: Toss) -> Bool {
  pieces.has(id)
    and pieces.tree(id).round() == 2 * toss
    and can_repeat(pieces.seed, pieces.tree(id))
}

// This side is known to have at least this many copies of the piece at the gap.
spec fn Row.copies_in_sight(self, pieces: Pieces, side: Side, id: Id, toss: Toss) -> Int {
  if @id_on(side) == id { return @nearest(side).copies }
  if is_on_edge(pieces, @id_on(side), side.opposite(), id, toss) { 1 } else { 0 }
}

spec fn Row.is_parsing(self, pieces: Pieces, due: Int) -> Bool {
  (left, right) = (@nearest(:left), @nearest(:right))
  @is_ready(pieces, :left)
    and @is_ready(pieces, :right)
    and is_due(pieces, left.id, right.id, due)
    and due <= min(left.deadline(pieces), right.deadline(pieces))
}

proof fn one_more_entry(pieces: Pieces, side: Side, stack: [Entry], taller: [Entry]) {
  require stack.size > 0,
    taller.size == stack.size + 1,
    every i in 0..stack.size { taller[i] == stack[i] }

  spec beyond = stack[stack.size - 1]
  spec top = taller[stack.size]
  claim is_scheduled(pieces, side, taller)
    == (is_scheduled(pieces, side, stack) and can_follow(pieces, side, beyond, top))
  claim if is_set_aside(pieces, side, stack) and can_wait_beside(pieces, side, beyond.id, top) {
    is_set_aside(pieces, side, taller)
  }

  claim stack_items(pieces, side, taller)
    == from_side(side).join(stack_items(pieces, side, stack), top.items(pieces))
}

proof fn nearest_is_sound(pieces: Pieces, row: Row, side: Side) {
  require row.is_ready(pieces, side)

  spec top = row.nearest(side)
  claim top == end_marker or (top.is_sound(pieces) and top.soonest <= top.deadline(pieces))
  claim top.deadline(pieces) <= never_due, top.copies == 1 or top.deadline(pieces) < never_due
}

// If nothing on this side is ever due, it has one piece at most.
proof fn nothing_is_due(pieces: Pieces, row: Row, side: Side) {
  spec top = row.nearest(side)

  require row.is_ready(pieces, side), top.soonest >= never_due

  claim row.items_on(pieces, side) == pieces.items(top.id),
    pieces.fits(Piece { id: top.id, size: top.size })
  claim (top.id == nothing) == (row.depth(side) == 0)

  stack = row.stack(side)
  nearest_is_sound(pieces, row, side)
  unfold is_scheduled(pieces, side, stack) 2
  unfold stack_items(pieces, side, stack) 2
}

pub proof fn empty_row(pieces: Pieces, row: Row) {
  require row.is_empty()
  claim every side: Side {
    row.is_ready(pieces, side)
      and is_set_aside(pieces, side, row.stack(side))
      and row.items_on(pieces, side) == []
      and row.id_on(side) == nothing
  }
}

pub proof fn row_is_kept(older: Pieces, newer: Pieces, row: Row) {
  require newer.extends(older), row.is_ready(older, :left), row.is_ready(older, :right)
  claim row.is_ready(newer, :left), row.items_on(newer, :left) == row.items_on(older, :left)
  claim row.is_ready(newer, :right), row.items_on(newer, :right) == row.items_on(older, :right)
  claim max(row.id_on(:left), row.id_on(:right)) < older.known.size

  stack_is_kept(older, newer, :left, row.stack(:left))
  nearest_is_sound(older, row, :left)
  nearest_is_sound(older, row, :right)
}

proof fn stack_is_kept(older: Pieces, newer: Pieces, side: Side, stack: [Entry]) {
  require newer.extends(older), is_scheduled(older, side, stack)
  decreases stack.size
  claim is_scheduled(newer, side, stack),
    stack_items(newer, side, stack) == stack_items(older, side, stack)

  if stack.size > 1 {
    top = stack.size - 1
    one_more_entry(older, side, stack[..top], stack)
    one_more_entry(newer, side, stack[..top], stack)
    stack_is_kept(older, newer, side, stack[..top])
    unfold can_follow(older, side, stack[top - 1], stack[top])
  }
}

// Up to a piece's round, its neighbor can't tell it from the part that's on that edge.
proof fn part_stands_in(pieces: Pieces, side: Side, outer: Id, whole: Id, part: Id, round: Size) {
  spec made = pieces.tree(whole).round()

  require pieces.has(whole), pieces.has(part), made > 0, round <= made
  require pieces.tree(part) == edge_at(pieces, whole, side, made - 1)

  claim apart_on(pieces, side, outer, whole, round) == apart_on(pieces, side, outer, part, round)
  claim if due_on(pieces, side, outer, whole, round) { due_on(pieces, side, outer, part, round) }

  (left, right) = if side is :left { (outer, whole) } else { (whole, outer) }
  edges.edges_decide(pieces.seed, pieces.tree(left), pieces.tree(right), made - 1, round)
}

proof fn apart_sooner(pieces: Pieces, side: Side, outer: Id, inner: Id, later: Int, earlier: Int) {
  require apart_on(pieces, side, outer, inner, later), 0 <= earlier <= later
  claim apart_on(pieces, side, outer, inner, earlier)

  boundary.apart_earlier(pieces, outer, inner, later, earlier)
}

// A part stays apart from what the whole did, at least until it's been made and its runs collapsed.
proof fn part_stays_apart(pieces: Pieces, side: Side, outer: Id, whole: Id, part: Id) {
  spec made = pieces.tree(whole).round()

  require pieces.has(whole), pieces.has(part), made > 0, apart_on(pieces, side, outer, whole, made)
  require pieces.tree(part) == edge_at(pieces, whole, side, made - 1)

  claim apart_on(pieces, side, outer, part, pieces.tree(part).round())
  claim apart_on(pieces, side, outer, part, 2 * pieces.birth(part) + 1)
  claim apart_on(pieces, side, outer, part, 2 * pieces.birth(whole) + 1)

  part_stands_in(pieces, side, outer, whole, part, made)
  apart_sooner(pieces, side, outer, part, made, pieces.tree(part).round())
  facts_are_right(pieces, whole)
  if made % 2 == 0 and outer != nothing {
    (left, right) = if side is :left { (outer, part) } else { (part, outer) }
    edges.no_late_run(pieces.seed, pieces.tree(left), pieces.tree(right), made + 1)
  }
}

// No piece is in two pairs, so the round that makes one leaves its outer boundaries alone.
proof fn pair_stays_apart(pieces: Pieces, side: Side, outer: Id, pair: Id, part: Id, later: Int) {
  spec made = pieces.tree(pair).round()

  require pieces.has(pair),
    pieces.has(part),
    made - 1 <= later,
    apart_on(pieces, side, outer, part, later)
  require pieces.tree(pair) is :pair(_, left, right)
    and pieces.tree(part) == if side is :left { left } else { right }

  claim apart_on(pieces, side, outer, pair, made)

  apart_sooner(pieces, side, outer, part, later, made - 1)
  part_stands_in(pieces, side, outer, pair, part, made)
}

proof fn through_a_run(base: [Int], count: Int, side: Side, index: Int) {
  require base.size > 0, count > 0, 0 <= index < repeated(base, count).size

  spec before = index / base.size
  spec copies = if side is :left { before } else { count - before - 1 }
  claim 0 <= copies < count
  claim through(repeated(base, count), side, index)
    == from_side(side).join(repeated(base, copies), through(base, side, index % base.size))
}
