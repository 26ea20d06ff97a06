// A row of pieces that's being parsed into one.
//
// An edit leaves whole pieces on both sides of the cut, which are larger the further away they are.
// Each boundary in the row knows the round in which it's due, so the parse goes straight from one
// merge to the next, in the order of their rounds, and opens a piece only if a merge takes its
// edge. That makes exactly the pieces that going through every round would.

import ./boundary { Due, never_due, round_after }
import ./pieces { Pieces }
import ./shapes { Id, Piece, no_piece, nothing }
import ./tosses { Marks, Side, Toss }

// Some copies of one piece, side by side. `size` is one copy's. `due` is for the boundary that
// faces away from the gap, and `soonest` is the earliest of that one and all those beyond it.
data Entry { size: Int, copies: Int, id: Id, due: u32, soonest: u32 }

const end_marker: Entry = Entry {
  size: 0,
  copies: 1,
  id: nothing,
  due: never_due,
  soonest: never_due,
}

// The row is `entries[..=left]` and then `entries[right..]`, with a marker at each end. All the
// work is done at the gap between them. A store keeps its row, so that an edit allocates nothing.
pub type Row { entries: List<Entry>, left: Size, right: Size }

const first_room = 8

// An edit needs far fewer entries than this. A row that a long list made larger isn't kept.
const max_kept_room = 2048

pub fn Row.new() -> Row {
  Row { entries: List.filled(first_room, end_marker), left: 0, right: first_room - 1 }
}

// Makes room for two more entries.
inline fn Row.make_room(edit self) {
  if @right - @left <= 2 { @grow() }
}

fn Row.grow(edit self) {
  size = @entries.size
  @entries.grow_by(size, end_marker)
  @entries.copy_items(@right, @right + size, size - @right)
  @right += size
}

// The position of the entry that's beside the gap.
inline fn Row.top(self, side: Side) -> Size {
  if side is :left { @left } else { @right }
}

inline fn Row.pop(edit self, side: Side) {
  if side is :left { @left -= 1 } else { @right += 1 }
}

inline fn Row.push(edit self, side: Side, piece: Piece, copies: Int, due: Due) {
  soonest = min(u32(due), @entries[@top(side)].soonest)
  if side is :left { @left += 1 } else { @right -= 1 }
  @entries[@top(side)] = Entry { size: piece.size, copies, id: piece.id, due: u32(due), soonest }
}

// Adds copies of a piece on this side of the gap. They have to stay apart from their neighbor until
// one of the two is born.
pub fn Row.add(edit self, pieces: Pieces, side: Side, piece: Piece, copies: Int = 1) {
  @make_room()
  beyond = @entries[@top(side)]
  (left, right) = if side is :left { (beyond.id, piece.id) } else { (piece.id, beyond.id) }
  due = min(boundary.first_due(pieces, left, right), collapse_due(pieces, beyond.id, beyond.copies))
  @push(side, piece, copies, min(due, collapse_due(pieces, piece.id, copies)))
}

// Copies are collapsed into a run just after they're born. Both of their boundaries are due by
// then.
inline fn collapse_due(pieces: Pieces, id: Id, copies: Int) -> Due {
  if copies == 1 { never_due } else { round_after(pieces.born(id)) }
}

// When the boundary is due between the top entry on this side and a piece that's put next to it.
inline fn Row.due_beside(self, pieces: Pieces, side: Side, id: Id, now: Toss) -> Due {
  top = @entries[@top(side)]
  (left, right) = if side is :left { (top.id, id) } else { (id, top.id) }
  min(boundary.pairing_due(pieces, left, right, now), collapse_due(pieces, top.id, top.copies))
}

// Fills the left of the gap with the first piece's items before `end`, and the right with the
// second one's from `start` on.
pub simd fn Row.cut(edit self, pieces: Pieces, first: Piece, end: Int, second: Piece, start: Int) {
  pieces.expect_walk(first.id)
  pieces.expect_walk(second.id)
  var one = first, other = second, last = end - 1, next = start

  // An edit's two ends are on the same path for most of the way down.
  if first.id == second.id and 0 < end <= start < first.size {
    loop {
      parts = pieces.parts(one.id)
      if (not parts.is_pair()) | ((last < parts.left_size()) != (next < parts.left_size())) {
        break
      }

      @make_room()
      (left, right) = parts.halves(one.size)
      @set_aside(:left, left, 1, last >= left.size)
      @set_aside(:right, right, 1, last < left.size)
      (half, at) = parts.half_at(one.size, last)
      (one, last, next) = (half, at, at + (start - end + 1))
      pieces.expect_sibling(left.id ^ right.id ^ one.id)
    }

    other = one
  }

  if end > 0 { @add_through(pieces, :left, one, last) }
  if start < second.size { @add_through(pieces, :right, other, next) }
}

// Adds the root's item at this index, and all the items on this side of it.
inline fn Row.add_through(edit self, pieces: Pieces, side: Side, root: Piece, index: Int) {
  var piece = root, at = index
  while piece.size > 1 {
    @make_room()
    parts = pieces.parts(piece.id)
    if parts.is_pair() {
      (outer, _) = parts.halves_from(side, piece.size)
      @set_aside(side, outer, 1, (at >= parts.left_size()) == (side is :left))
      (piece, at) = parts.half_at(piece.size, at)
      pieces.expect_sibling(outer.id)
    } else {
      piece = parts.base(piece.size)
      before = at / piece.size
      copies = if side is :left { before } else { parts.word - before - 1 }
      @set_aside(side, piece, copies, copies > 0)
      at %= piece.size
    }
  }

  @schedule(pieces, side)
  @add(pieces, side, piece)
}

// Adds an entry that isn't scheduled yet. It's written even if it's not wanted, which is quicker
// than a branch that can't be predicted.
inline fn Row.set_aside(edit self, side: Side, piece: Piece, copies: Int, is_wanted: Bool) {
  edit entry = @entries[if side is :left { @left + 1 } else { @right - 1 }]
  (entry.size, entry.copies, entry.id) = (piece.size, copies, piece.id)
  if side is :left { @left += Int(is_wanted) } else { @right -= Int(is_wanted) }
}

// Works out when the entries on this side are due. They were neighbors in an old parse, and none of
// them is a whole copy of the one before, so no two can be in one run.
inline fn Row.schedule(edit self, pieces: Pieces, side: Side) {
  var beyond = nothing, beyond_collapses = never_due, soonest = never_due
  for i in 1..=(if side is :left { @left } else { @entries.size - 1 - @right }) {
    edit entry = @entries[if side is :left { i } else { @entries.size - 1 - i }]
    (left, right) = if side is :left { (beyond, entry.id) } else { (entry.id, beyond) }
    collapses = collapse_due(pieces, entry.id, entry.copies)
    pairs = boundary.pairing_due(pieces, left, right, pieces.born(entry.id))
    due = min(pairs, min(collapses, beyond_collapses))
    (beyond, beyond_collapses, soonest) = (entry.id, collapses, min(soonest, due))
    (entry.due, entry.soonest) = (u32(due), u32(soonest))
  }
}

// Parses the row into one piece, and leaves it empty.
pub simd fn Row.parse(edit self, edit pieces: Pieces) -> Piece {
  (before, after) = (@entries[@left], @entries[@right])
  var due = min(boundary.first_due(pieces, before.id, after.id), @copies_due(pieces))
  loop {
    (on_left, on_right) = (Int(@entries[@left].soonest), Int(@entries[@right].soonest))
    if min(on_left, on_right) < due {
      due = if on_left <= on_right { @move_gap(:left, due) } else { @move_gap(:right, due) }
    } else if due == never_due {
      break
    } else if due % 2 == 0 {
      due = @pair(edit pieces, due / 2)
    } else {
      due = @collapse(edit pieces, due / 2)
    }
  }

  whole = @entries[if @left > 0 { @left } else { @right }]
  (@left, @right) = (0, @entries.size - 1)
  if @entries.size > max_kept_room { self = Row.new() }
  Piece { id: whole.id, size: whole.size }
}

fn Row.copies_due(self, pieces: Pieces) -> Due {
  (left, right) = (@entries[@left], @entries[@right])
  min(collapse_due(pieces, left.id, left.copies), collapse_due(pieces, right.id, right.copies))
}

// This and the next two are given when the boundary at the gap is due, and return that for the new
// one.
inline fn Row.move_gap(edit self, toward: Side, due: Due) -> Due {
  entry = @entries[@top(toward)]
  @pop(toward)
  @push(toward.opposite(), Piece { id: entry.id, size: entry.size }, entry.copies, due)
  Int(entry.due)
}

inline fn Row.pair(edit self, edit pieces: Pieces, toss: Toss) -> Due {
  while pieces.born(@entries[@left].id) >= toss { @open(pieces, :left) }
  while pieces.born(@entries[@right].id) >= toss { @open(pieces, :right) }
  (left, right) = (@entries[@left], @entries[@right])
  @pop(:left)
  @pop(:right)

  unused = pieces.next_id()
  (id, marks) = pieces.add_pair(left.id, right.id, left.size, toss)

  // A piece that's new to the store can't be equal to a neighbor.
  may_repeat = id != unused
  before = @due_beside_pair(pieces, :left, id, marks, toss, may_repeat)
  after = @due_beside_pair(pieces, :right, id, marks, toss, may_repeat)
  @put(Piece { id, size: left.size + right.size }, before, after)
}

fn Row.collapse(edit self, edit pieces: Pieces, toss: Toss) -> Due {
  (left, right) = (@entries[@left], @entries[@right])
  var base = boundary.edge(pieces, left.id, :right, toss)
  if collapse_due(pieces, right.id, right.copies) == round_after(toss) {
    base = right.id
  } else if collapse_due(pieces, left.id, left.copies) != round_after(toss)
      and (base == nothing or base != boundary.edge(pieces, right.id, :left, toss)) {
    // There's no run here. The tracks ran out, or the copies that were here have been taken apart.
    return min(boundary.distant_pairing(pieces, left.id, right.id, toss), @copies_due(pieces))
  }

  var copies = 0, size = 0
  for side in Side.all {
    while boundary.edge(pieces, @entries[@top(side)].id, side.opposite(), toss) == base {
      while @entries[@top(side)].id != base { @open(pieces, side) }
      copies += @entries[@top(side)].copies
      size = @entries[@top(side)].size
      @pop(side)
    }
  }

  id = pieces.add_run(base, copies)
  (before, after) = (@due_beside(pieces, :left, id, toss), @due_beside(pieces, :right, id, toss))
  @put(Piece { id, size: size * copies }, before, after)
}

inline fn Row.due_beside_pair(
  self,
  pieces: Pieces,
  side: Side,
  id: Id,
  marks: Marks,
  toss: Toss,
  may_repeat: Bool,
) -> Due {
  top = @entries[@top(side)]
  if may_repeat and boundary.has_on_edge(pieces, top.id, side.opposite(), id, toss) {
    return round_after(toss)
  }

  pairs = boundary.newborn_due(pieces, side, top.id, id, marks, toss)
  min(pairs, collapse_due(pieces, top.id, top.copies))
}

// Puts a piece in the gap, and leaves the gap at whichever of its boundaries is due first.
inline fn Row.put(edit self, piece: Piece, before: Due, after: Due) -> Due {
  if before <= after { @push(:right, piece, 1, after) } else { @push(:left, piece, 1, before) }
  min(before, after)
}

// Replaces the top entry on this side by its parts, or takes one of its copies to be opened next.
inline fn Row.open(edit self, pieces: Pieces, side: Side) {
  @make_room()
  entry = @entries[@top(side)]
  (parts, born, due) = (pieces.parts(entry.id), pieces.born(entry.id), Int(entry.due))
  @pop(side)
  if entry.copies > 1 {
    piece = Piece { id: entry.id, size: entry.size }
    @push(side, piece, entry.copies - 1, due)
    @push(side, piece, 1, round_after(born))
  } else if parts.is_pair() {
    (left, right) = parts.halves(entry.size)
    (far, near) = if side is :left { (left, right) } else { (right, left) }

    // Up to the piece's birth, its neighbor sees the same coins as before.
    @push(side, far, 1, if due <= 2 * born { due } else { @due_beside(pieces, side, far.id, born) })
    @push(side, near, 1, 2 * born)
  } else {
    @push(side, parts.base(entry.size), parts.word, min(due, round_after(born)))
  }
}
