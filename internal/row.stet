// A row of pieces that's being parsed into one.
//
// An edit leaves whole pieces on both sides of the cut, which are larger the further away they are.
// Each boundary in the row knows the round in which it's due, so the parse goes straight from one
// merge to the next, in the order of their rounds, and opens a piece only if a merge takes its
// edge. That makes exactly the pieces that going through every round would.

part proofs/row

import ./boundary { Due, are_apart, edge_at, is_due, is_on_edge, never_due, round_after }
import ./pieces { Pieces, are_marks_of, facts_are_right, newer_is_not_inside, same_tree_same_id }
import ./plain/trees { repeated }
import ./proofs/edges { can_repeat, from_side }
import ./shapes { Id, Parts, Piece, no_piece, nothing }
import ./tosses { Marks, Side, Toss, last_birth }

// Some copies of one piece, side by side. `size` is one copy's. `due` is for the boundary that
// faces away from the gap, and `soonest` is the earliest of that one and all those beyond it.
data Entry { size: Int, copies: Int, id: Id, due: u32, soonest: u32 }

const end_marker: Entry = Entry {
  size: 0,
  copies: 1,
  id: nothing,
  due: never_due,
  soonest: never_due,
}

// The row is `entries[..=left]` and then `entries[right..]`, with a marker at each end. All the
// work is done at the gap between them. A store keeps its row, so that an edit allocates nothing.
pub type Row { entries: List<Entry>, left: Size, right: Size }
  claim @left < @right < @entries.size
  claim @entries[0] == end_marker, @entries[@entries.size - 1] == end_marker

const first_room = 8

// An edit needs far fewer entries than this. A row that a long list made larger isn't kept.
const max_kept_room = 2048

pub fn Row.new() -> Row {
  claim result.is_empty()

  Row { entries: List.filled(first_room, end_marker), left: 0, right: first_room - 1 }
}

// Makes room for two more entries.
inline fn Row.make_room(edit self) {
  claim @room() >= 2, @has_stack_of(old self, :left), @has_stack_of(old self, :right)

  if @right - @left <= 2 { @grow() }
}

fn Row.grow(edit self) {
  claim @room() >= 2, @has_stack_of(old self, :left), @has_stack_of(old self, :right)

  size = @entries.size
  @entries.grow_by(size, end_marker)
  @entries.copy_items(@right, @right + size, size - @right)
  @right += size
}

// The position of the entry that's beside the gap.
inline fn Row.top(self, side: Side) -> Size {
  if side is :left { @left } else { @right }
}

// How many entries this side has, besides its marker.
inline fn Row.depth(self, side: Side) -> Int {
  if side is :left { @left } else { @entries.size - 1 - @right }
}

// The position of the entry that's this far in from the marker.
inline fn Row.position(self, side: Side, i: Int) -> Int {
  if side is :left { i } else { @entries.size - 1 - i }
}

// In this and the next, the table is only there for the claims.
inline fn Row.pop(edit self, _pieces: Pieces, side: Side) {
  spec top = (old self).nearest(side)
  proved require @is_ready(_pieces, side), top.id != nothing
  claim @is_ready(_pieces, side),
    @has_stack_of(old self, side.opposite()),
    @room() == (old self).room() + 1
  claim due_on(_pieces, side, @id_on(side), top.id, top.due), top.is_sound(_pieces)
  claim top.due <= min(@nearest(side).deadline(_pieces), top.deadline(_pieces))
  claim top.soonest == min(top.due, @nearest(side).soonest)
  claim (old self).items_on(_pieces, side)
    == from_side(side).join(@items_on(_pieces, side), top.items(_pieces))

  if side is :left { @left -= 1 } else { @right += 1 }
  proof {
    one_more_entry(_pieces, side, @stack(side), (old self).stack(side))
  }
}

inline fn Row.push(edit self, _pieces: Pieces, side: Side, piece: Piece, copies: Int, due: Due) {
  spec beyond = (old self).nearest(side)
  proved require @is_ready(_pieces, side), @room() > 0, are_copies(_pieces, piece, copies)
  proved require due_on(_pieces, side, beyond.id, piece.id, due)
  proved require due <= min(beyond.deadline(_pieces), deadline(_pieces, piece.id, copies))
  claim @is_ready(_pieces, side),
    @has_stack_of(old self, side.opposite()),
    @room() == (old self).room() - 1
  claim @id_on(side) == piece.id,
    @nearest(side).copies == copies,
    @nearest(side).soonest == min(due, beyond.soonest)
  claim @items_on(_pieces, side) == from_side(side)
    .join((old self).items_on(_pieces, side), repeated(_pieces.items(piece.id), copies))

  soonest = min(u32(due), @entries[@top(side)].soonest)
  if side is :left { @left += 1 } else { @right -= 1 }
  @entries[@top(side)] = Entry { size: piece.size, copies, id: piece.id, due: u32(due), soonest }
  proof {
    one_more_entry(_pieces, side, (old self).stack(side), @stack(side))
  }
}

// Adds copies of a piece on this side of the gap. They have to stay apart from their neighbor until
// one of the two is born.
pub fn Row.add(edit self, pieces: Pieces, side: Side, piece: Piece, copies: Int = 1) {
  spec neighbor = (old self).id_on(side)
  proved require @is_ready(pieces, side), are_copies(pieces, piece, copies)
  proved require pieces.birth(piece.id) == 0
    or (side is :left and boundary.can_meet(pieces, neighbor, piece.id))
  claim @is_ready(pieces, side), @has_stack_of(old self, side.opposite()), @id_on(side) == piece.id
  claim @items_on(pieces, side) == from_side(side)
    .join((old self).items_on(pieces, side), repeated(pieces.items(piece.id), copies))

  @make_room()
  beyond = @entries[@top(side)]
  (left, right) = if side is :left { (beyond.id, piece.id) } else { (piece.id, beyond.id) }
  proof nearest_is_sound(pieces, self, side)
  merges = boundary.first_due(pieces, left, right)
  proof boundary.due_for_copies(pieces, left, right, merges)
  due = min(merges, collapse_due(pieces, beyond.id, beyond.copies))
  @push(pieces, side, piece, copies, min(due, collapse_due(pieces, piece.id, copies)))
}

// Copies are collapsed into a run just after they're born. Both of their boundaries are due by
// then.
inline fn collapse_due(pieces: Pieces, id: Id, copies: Int) -> Due {
  claim if copies == 1 or pieces.has(id) { result == deadline(pieces, id, copies) }

  if copies == 1 { never_due } else { round_after(pieces.born(id)) }
}

// When the boundary is due between the top entry on this side and a piece that's put next to it.
inline fn Row.due_beside(self, pieces: Pieces, side: Side, id: Id, now: Toss) -> Due {
  proved require @is_ready(pieces, side), pieces.birth(id) <= now <= last_birth
  proved require apart_on(pieces, side, @id_on(side), id, round_after(now))
  claim @is_due_beside(pieces, side, id, result),
    result >= min(round_after(now), @nearest(side).soonest)

  top = @entries[@top(side)]
  (left, right) = if side is :left { (top.id, id) } else { (id, top.id) }
  pairs = boundary.pairing_due(pieces, left, right, now)
  proof {
    nearest_is_sound(pieces, self, side)
    boundary.due_for_copies(pieces, left, right, pairs)
  }

  min(pairs, collapse_due(pieces, top.id, top.copies))
}

// Fills the left of the gap with the first piece's items before `end`, and the right with the
// second one's from `start` on.
pub simd fn Row.cut(edit self, pieces: Pieces, first: Piece, end: Int, second: Piece, start: Int) {
  spec head = through(pieces.items(first.id), :left, end - 1)
  spec tail = through(pieces.items(second.id), :right, start)
  proved require @is_empty(), pieces.fits(first), pieces.fits(second)
  proved require 0 <= end <= first.size, 0 <= start <= second.size
  claim @is_open(pieces)
  claim @items_on(pieces, :left) == pieces.items(first.id)[..end]
  claim @items_on(pieces, :right) == pieces.items(second.id)[start..]

  pieces.expect_walk(first.id)
  pieces.expect_walk(second.id)
  var one = first, other = second, last = end - 1, next = start
  proof empty_row(pieces, self)

  // An edit's two ends are on the same path for most of the way down.
  if first.id == second.id and 0 < end <= start < first.size {
    loop {
      invariant pieces.fits(one), 0 <= last < next < one.size, next - last == start - end + 1
      invariant @has_reached(pieces, :left, one.id),
        @items_through(pieces, :left, one.id, last) == head
      invariant @has_reached(pieces, :right, one.id),
        @items_through(pieces, :right, one.id, next) == tail

      parts = pieces.parts(one.id)
      if (not parts.is_pair()) | ((last < parts.left_size()) != (next < parts.left_size())) {
        break
      }

      @make_room()
      (half, at) = @enter_pair(pieces, :left, one, parts, last)
      _ = @enter_pair(pieces, :right, one, parts, next)
      (one, last, next) = (half, at, at + (start - end + 1))
      pieces.expect_sibling(parts.left ^ parts.right ^ one.id)
    }

    other = one
  }

  if end > 0 { @add_through(pieces, :left, one, last) }
  if start < second.size { @add_through(pieces, :right, other, next) }
}

// Adds the root's item at this index, and all the items on this side of it.
inline fn Row.add_through(edit self, pieces: Pieces, side: Side, root: Piece, index: Int) {
  spec wanted = (old self).items_through(pieces, side, root.id, index)
  proved require pieces.fits(root), 0 <= index < root.size, @has_reached(pieces, side, root.id)
  claim @is_ready(pieces, side), @has_stack_of(old self, side.opposite())
  claim @items_on(pieces, side) == wanted, pieces.birth(@id_on(side)) == 0

  var piece = root, at = index
  while piece.size > 1 {
    invariant pieces.fits(piece), 0 <= at < piece.size, @has_stack_of(old self, side.opposite())
    invariant @has_reached(pieces, side, piece.id),
      @items_through(pieces, side, piece.id, at) == wanted

    @make_room()
    parts = pieces.parts(piece.id)
    if parts.is_pair() {
      (piece, at) = @enter_pair(pieces, side, piece, parts, at)
      pieces.expect_sibling(if side is :left { parts.left } else { parts.right })
    } else {
      (piece, at) = @enter_run(pieces, side, piece, parts, at)
    }
  }

  proof edges.single_item(pieces.seed, pieces.tree(piece.id))
  @schedule(pieces, side)
  @add(pieces, side, piece)
}

// This and the next return the part that has this position, and the position in it. They set aside
// the parts on this side of it.
inline fn Row.enter_pair(
  edit self,
  pieces: Pieces,
  side: Side,
  piece: Piece,
  parts: Parts,
  at: Int,
) -> (Piece, Int) {
  proved require pieces.fits(piece),
    0 <= at < piece.size,
    @has_reached(pieces, side, piece.id),
    @room() > 0
  proved require pieces.builds(parts, pieces.tree(piece.id)), parts.is_pair()
  proved require parts.left_size() == pieces.items(parts.left).size
  claim pieces.fits(result.0),
    0 <= result.1 < result.0.size,
    @has_reached(pieces, side, result.0.id)
  claim @has_stack_of(old self, side.opposite()), @room() >= (old self).room() - 1
  claim @items_through(pieces, side, result.0.id, result.1)
    == (old self).items_through(pieces, side, piece.id, at)

  (outer, _inner) = parts.halves_from(side, piece.size)
  proof {
    part_stays_apart(pieces, side, @id_on(side), piece.id, outer.id)
    apart_sooner(
      pieces,
      side,
      outer.id,
      _inner.id,
      pieces.tree(piece.id).round() - 1,
      pieces.tree(_inner.id).round(),
    )
  }

  prove pieces.items(piece.id) == pieces.items(parts.left) + pieces.items(parts.right)
  prove repeated(pieces.items(outer.id), 1) == pieces.items(outer.id)
  @set_aside(pieces, side, outer, 1, (at >= parts.left_size()) == (side is :left))
  parts.half_at(piece.size, at)
}

inline fn Row.enter_run(
  edit self,
  pieces: Pieces,
  side: Side,
  piece: Piece,
  parts: Parts,
  at: Int,
) -> (Piece, Int) {
  proved require pieces.fits(piece),
    0 <= at < piece.size,
    @has_reached(pieces, side, piece.id),
    @room() > 0
  proved require pieces.builds(parts, pieces.tree(piece.id)), not parts.is_pair(), piece.size > 1
  claim pieces.fits(result.0),
    0 <= result.1 < result.0.size,
    @has_reached(pieces, side, result.0.id)
  claim @has_stack_of(old self, side.opposite()), @room() >= (old self).room() - 1
  claim @items_through(pieces, side, result.0.id, result.1)
    == (old self).items_through(pieces, side, piece.id, at)

  base = parts.base(piece.size)
  proof {
    edges.run_of_copies(pieces.seed, pieces.tree(piece.id))
    part_stays_apart(pieces, side, @id_on(side), piece.id, base.id)
    through_a_run(pieces.items(base.id), parts.word, side, at)
  }

  prove pieces.fits(base)
  before = at / base.size
  copies = if side is :left { before } else { parts.word - before - 1 }
  @set_aside(pieces, side, base, copies, copies > 0)
  (base, at % base.size)
}

// Adds an entry that isn't scheduled yet. It's written even if it's not wanted, which is quicker
// than a branch that can't be predicted.
inline fn Row.set_aside(
  edit self,
  _pieces: Pieces,
  side: Side,
  piece: Piece,
  copies: Int,
  is_wanted: Bool,
) {
  spec items = from_side(side)
    .join((old self).items_on(_pieces, side), repeated(_pieces.items(piece.id), copies))
  proved require @room() > 0, is_set_aside(_pieces, side, @stack(side))
  proved require if is_wanted { are_copies(_pieces, piece, copies) }
  proved require apart_on(_pieces, side, @id_on(side), piece.id, 2 * _pieces.birth(piece.id) + 1)
  claim is_set_aside(_pieces, side, @stack(side))
  claim @has_stack_of(old self, side.opposite()), @room() >= (old self).room() - 1
  claim if is_wanted {
    @id_on(side) == piece.id and @items_on(_pieces, side) == items
  } else {
    @has_stack_of(old self, side)
  }

  edit entry = @entries[if side is :left { @left + 1 } else { @right - 1 }]
  (entry.size, entry.copies, entry.id) = (piece.size, copies, piece.id)
  if side is :left { @left += Int(is_wanted) } else { @right -= Int(is_wanted) }
  proof if is_wanted {
    one_more_entry(_pieces, side, (old self).stack(side), @stack(side))
  }
}

// Works out when the entries on this side are due. They were neighbors in an old parse, and none of
// them is a whole copy of the one before, so no two can be in one run.
inline fn Row.schedule(edit self, pieces: Pieces, side: Side) {
  spec waiting = (old self).stack(side)
  proved require is_set_aside(pieces, side, waiting)
  claim @is_ready(pieces, side), @has_stack_of(old self, side.opposite())
  claim @items_on(pieces, side) == (old self).items_on(pieces, side)

  var beyond = nothing, beyond_collapses = never_due, soonest = never_due
  spec var done: [Entry] = [end_marker]
  for i in 1..@depth(side) + 1 {
    invariant every at in 0..@entries.size {
      @entries[at]
        == if @position(side, at) < i { done[@position(side, at)] } else { (old @entries)[at] }
    }

    invariant is_scheduled(pieces, side, done)
    invariant stack_items(pieces, side, done) == stack_items(pieces, side, waiting[..i])
    invariant beyond == done[i - 1].id, beyond == waiting[i - 1].id, soonest == done[i - 1].soonest
    invariant beyond_collapses == done[i - 1].deadline(pieces)

    prove can_wait_beside(pieces, side, beyond, waiting[i])

    edit entry = @entries[@position(side, i)]
    prove entry == waiting[i]
    (left, right) = if side is :left { (beyond, entry.id) } else { (entry.id, beyond) }
    collapses = collapse_due(pieces, entry.id, entry.copies)
    pairs = boundary.pairing_due(pieces, left, right, pieces.born(entry.id))
    due = min(pairs, min(collapses, beyond_collapses))
    (beyond, beyond_collapses, soonest) = (entry.id, collapses, min(soonest, due))
    (entry.due, entry.soonest) = (u32(due), u32(soonest))
    prove can_follow(pieces, side, done[i - 1], entry) by {
      boundary.due_for_copies(pieces, left, right, pairs)
    }

    spec done = done + [entry]
  }

  prove @stack(side) == done
}

// Parses the row into one piece, and leaves it empty.
pub simd fn Row.parse(edit self, edit pieces: Pieces) -> Piece {
  spec all = (old self).items(old pieces)
  proved require @is_open(pieces)
  claim @is_empty(), pieces.extends(old pieces), pieces.fits(result), pieces.items(result.id) == all

  (before, after) = (@entries[@left], @entries[@right])
  var due = @or_copies_due(pieces, boundary.first_due(pieces, before.id, after.id))
  loop {
    invariant pieces.extends(old pieces), @is_parsing(pieces, due), @items(pieces) == all

    (on_left, on_right) = (Int(@entries[@left].soonest), Int(@entries[@right].soonest))
    if min(on_left, on_right) < due {
      due = if on_left <= on_right {
        @move_gap(pieces, :left, due)
      } else {
        @move_gap(pieces, :right, due)
      }
    } else if due == never_due {
      break
    } else if due % 2 == 0 {
      due = @pair(edit pieces, due / 2)
    } else {
      due = @collapse(edit pieces, due / 2)
    }
  }

  proof {
    nothing_is_due(pieces, self, :left)
    nothing_is_due(pieces, self, :right)
  }

  whole = @entries[if @left > 0 { @left } else { @right }]
  (@left, @right) = (0, @entries.size - 1)
  if @entries.size > max_kept_room { self = Row.new() }
  Piece { id: whole.id, size: whole.size }
}

// The gap is due by this round, or sooner if there are copies beside it.
fn Row.or_copies_due(self, pieces: Pieces, due: Due) -> Due {
  proved require @is_ready(pieces, :left), @is_ready(pieces, :right)
  proved require is_due(pieces, @id_on(:left), @id_on(:right), due)
  claim @is_parsing(pieces, result)

  (left, right) = (@entries[@left], @entries[@right])
  proof {
    nearest_is_sound(pieces, self, :left)
    nearest_is_sound(pieces, self, :right)
    boundary.due_for_copies(pieces, left.id, right.id, due)
  }

  min(
    due,
    min(collapse_due(pieces, left.id, left.copies), collapse_due(pieces, right.id, right.copies)),
  )
}

// This and the next two are given when the boundary at the gap is due, and return that for the new
// one.
inline fn Row.move_gap(edit self, pieces: Pieces, toward: Side, due: Due) -> Due {
  proved require @is_parsing(pieces, due), @nearest(toward).soonest < due
  claim @is_parsing(pieces, result), @items(pieces) == (old self).items(pieces)

  proof nearest_is_sound(pieces, self, toward)
  entry = @entries[@top(toward)]
  @pop(pieces, toward)
  @push(pieces, toward.opposite(), Piece { id: entry.id, size: entry.size }, entry.copies, due)
  Int(entry.due)
}

inline fn Row.pair(edit self, edit pieces: Pieces, toss: Toss) -> Due {
  proved require @is_parsing(pieces, 2 * toss), @soonest() >= 2 * toss
  claim pieces.extends(old pieces),
    @is_parsing(pieces, result),
    @items(pieces) == (old self).items(old pieces)

  left = @take_edge(pieces, :left, toss)
  right = @take_edge(pieces, :right, toss)
  proof trees.apart_by_edges(
    pieces.seed,
    pieces.tree((old self).id_on(:left)),
    pieces.tree((old self).id_on(:right)),
    2 * toss - 1,
  )

  unused = pieces.next_id()
  (id, marks) = pieces.add_pair(left.id, right.id, left.size, toss)
  proof {
    row_is_kept(old pieces, pieces, self)
    pair_stays_apart(pieces, :left, @id_on(:left), id, left.id, 2 * toss - 1)
    pair_stays_apart(pieces, :right, @id_on(:right), id, right.id, 2 * toss - 1)
  }

  prove pieces.items(id) == (old pieces).items(left.id) + (old pieces).items(right.id)

  // A piece that's new to the store can't be equal to a neighbor.
  may_repeat = id != unused
  before = @due_beside_pair(pieces, :left, id, marks, toss, may_repeat)
  after = @due_beside_pair(pieces, :right, id, marks, toss, may_repeat)
  @put(pieces, Piece { id, size: left.size + right.size }, before, after)
}

// Takes out the piece that touched the gap on this side just before this toss.
inline fn Row.take_edge(edit self, pieces: Pieces, side: Side, toss: Toss) -> Piece {
  spec all = (old self).items_on(pieces, side)
  spec round = max(2 * toss - 1, 0)
  spec wanted = edge_at(pieces, (old self).id_on(side), side.opposite(), round)
  proved require @is_ready(pieces, side),
    @id_on(side) != nothing,
    0 < 2 * toss <= @nearest(side).soonest
  claim @is_ready(pieces, side), @has_stack_of(old self, side.opposite()), @room() > 0
  claim pieces.has(result.id), pieces.fits(result), pieces.tree(result.id) == wanted
  claim apart_on(pieces, side, @id_on(side), result.id, round), 2 * toss <= @nearest(side).soonest
  claim from_side(side).join(@items_on(pieces, side), pieces.items(result.id)) == all

  while pieces.born(@entries[@top(side)].id) >= toss {
    invariant @is_ready(pieces, side),
      @has_stack_of(old self, side.opposite()),
      @items_on(pieces, side) == all
    invariant @id_on(side) != nothing, 2 * toss <= @nearest(side).soonest
    invariant edge_at(pieces, @id_on(side), side.opposite(), round) == wanted

    proof edges.edge_of_edge(
      pieces.tree(@id_on(side)),
      from_side(side.opposite()),
      pieces.tree(@id_on(side)).round() - 1,
      round,
    )
    @open(pieces, side)
  }

  proof nearest_is_sound(pieces, self, side)
  entry = @entries[@top(side)]
  prove entry.items(pieces) == pieces.items(entry.id)
  @pop(pieces, side)
  proof apart_sooner(pieces, side, @id_on(side), entry.id, entry.due - 1, round)
  Piece { id: entry.id, size: entry.size }
}

fn Row.collapse(edit self, edit pieces: Pieces, toss: Toss) -> Due {
  proved require @is_parsing(pieces, round_after(toss)), @soonest() >= round_after(toss)
  claim pieces.extends(old pieces),
    @is_parsing(pieces, result),
    @items(pieces) == (old self).items(old pieces)

  base = @repeated_at_gap(pieces, toss)
  if base == nothing {
    // There's no run here. The tracks ran out, or the copies that were here have been taken apart.
    (left, right) = (@entries[@left].id, @entries[@right].id)
    return @or_copies_due(pieces, boundary.distant_pairing(pieces, left, right, toss))
  }

  (on_left, left_size) = @take_copies(pieces, :left, base, toss)
  (on_right, right_size) = @take_copies(pieces, :right, base, toss)
  id = pieces.add_run(base, on_left + on_right)
  proof {
    row_is_kept(old pieces, pieces, self)
    facts_are_right(pieces, id)
    part_stands_in(pieces, :left, @id_on(:left), id, base, 2 * toss + 1)
    part_stands_in(pieces, :right, @id_on(:right), id, base, 2 * toss + 1)
    trees.repeats_add_up(pieces.items(base), on_left, on_right)
  }

  prove pieces.items(id)
    == repeated((old pieces).items(base), on_left) + repeated((old pieces).items(base), on_right)
  (before, after) = (@due_beside(pieces, :left, id, toss), @due_beside(pieces, :right, id, toss))
  @put(pieces, Piece { id, size: left_size + right_size }, before, after)
}

// The piece that was born in this toss and has a run at the gap, or else `nothing`.
inline fn Row.repeated_at_gap(self, pieces: Pieces, toss: Toss) -> Id {
  proved require @is_parsing(pieces, round_after(toss))
  claim if result == nothing {
    boundary.can_wait(pieces, @id_on(:left), @id_on(:right), toss)
  } else {
    is_newborn(pieces, result, toss)
      and are_apart(pieces, @id_on(:left), result, 2 * toss)
      and are_apart(pieces, result, @id_on(:right), 2 * toss)
      and @copies_in_sight(pieces, :left, result, toss)
          + @copies_in_sight(pieces, :right, result, toss)
        >= 2
  }

  (left, right) = (@entries[@left], @entries[@right])
  spec (one, other) = (pieces.tree(left.id), pieces.tree(right.id))
  proof {
    nearest_is_sound(pieces, self, :left)
    nearest_is_sound(pieces, self, :right)
    trees.apart_by_edges(pieces.seed, one, other, 2 * toss)
    edges.edges_decide(pieces.seed, one, other, 2 * toss, 2 * toss)
  }

  if collapse_due(pieces, right.id, right.copies) == round_after(toss) { return right.id }
  if collapse_due(pieces, left.id, left.copies) == round_after(toss) { return left.id }
  last = boundary.edge(pieces, left.id, :right, toss)
  first = boundary.edge(pieces, right.id, :left, toss)
  if last == nothing or last != first { return nothing }
  proof edges.copies_are_newborn(pieces.seed, pieces.tree(last), 2 * toss)
  last
}

// Takes out the copies of `base` that touch the gap on this side. Returns how many there were, and
// how many items they had.
inline fn Row.take_copies(
  edit self,
  pieces: Pieces,
  side: Side,
  base: Id,
  toss: Toss,
) -> (Int, Int) {
  spec all = (old self).items_on(pieces, side)
  spec least = (old self).copies_in_sight(pieces, side, base, toss)
  proved require @is_ready(pieces, side),
    @nearest(side).soonest > 2 * toss,
    is_newborn(pieces, base, toss)
  proved require apart_on(pieces, side, @id_on(side), base, 2 * toss)
  claim @is_ready(pieces, side), @has_stack_of(old self, side.opposite())
  claim result.0 >= max(least, 0), result.1 == repeated(pieces.items(base), result.0).size
  claim if result.0 > 0 or (old self).room() > 0 { @room() > 0 }
  claim apart_on(pieces, side, @id_on(side), base, round_after(toss))
  claim from_side(side).join(@items_on(pieces, side), repeated(pieces.items(base), result.0)) == all

  var copies = 0, size = 0
  while @touches(pieces, side, base, toss) {
    invariant if copies == 0 {
      identical(self, old self)
    } else {
      copies >= max(least, 1) and @room() > 0
    }

    invariant apart_on(pieces, side, @id_on(side), base, 2 * toss),
      size == repeated(pieces.items(base), copies).size
    invariant from_side(side).join(@items_on(pieces, side), repeated(pieces.items(base), copies))
      == all

    @open_to(pieces, side, base, toss)
    entry = @entries[@top(side)]
    @pop(pieces, side)
    proof {
      apart_sooner(pieces, side, @id_on(side), base, entry.due - 1, 2 * toss)
      trees.repeats_add_up(pieces.items(base), copies, entry.copies)
      trees.repeats_add_up(pieces.items(base), entry.copies, copies)
    }

    (copies, size) = (copies + entry.copies, size + entry.size * entry.copies)
  }

  proof {
    edges.one_more_round(pieces.seed, pieces.tree(@id_on(side)), pieces.tree(base), 2 * toss + 1)
  }

  (copies, size)
}

// Whether this piece touched the gap on this side, just after this toss.
inline fn Row.touches(self, pieces: Pieces, side: Side, id: Id, toss: Toss) -> Bool {
  proved require pieces.has(id), @id_on(side) < pieces.known.size
  claim result == is_on_edge(pieces, @id_on(side), side.opposite(), id, toss)

  found = boundary.edge(pieces, @entries[@top(side)].id, side.opposite(), toss)
  found == id
}

// Opens the top entry on this side until it's the piece that touched the gap after this toss.
inline fn Row.open_to(edit self, pieces: Pieces, side: Side, id: Id, _toss: Toss) {
  proved require @is_ready(pieces, side), @nearest(side).soonest > 2 * _toss, pieces.has(id)
  proved require is_on_edge(pieces, @id_on(side), side.opposite(), id, _toss)
  claim @is_ready(pieces, side),
    @has_stack_of(old self, side.opposite()),
    @nearest(side).soonest > 2 * _toss
  claim @id_on(side) == id, @items_on(pieces, side) == (old self).items_on(pieces, side)
  claim if (old self).id_on(side) == id { identical(self, old self) }

  while @entries[@top(side)].id != id {
    invariant is_on_edge(pieces, @id_on(side), side.opposite(), id, _toss)

    proof {
      tree = pieces.tree(@id_on(side))
      nearest_is_sound(pieces, self, side)
      same_tree_same_id(pieces, @id_on(side), id)
      edges.edge_of_edge(tree, from_side(side.opposite()), tree.round() - 1, 2 * _toss)
    }

    @open(pieces, side)
  }
}

inline fn Row.due_beside_pair(
  self,
  pieces: Pieces,
  side: Side,
  id: Id,
  marks: Marks,
  toss: Toss,
  may_repeat: Bool,
) -> Due {
  proved require @is_ready(pieces, side),
    @nearest(side).soonest >= 2 * toss,
    pieces.has(id),
    pieces.tree(id).round() == 2 * toss
  proved require are_marks_of(pieces.seed, marks, pieces.tree(id)), may_repeat or @id_on(side) < id
  proved require apart_on(pieces, side, @id_on(side), id, 2 * toss)
  claim @is_due_beside(pieces, side, id, result)

  top = @entries[@top(side)]
  proof nearest_is_sound(pieces, self, side)
  if may_repeat and boundary.has_on_edge(pieces, top.id, side.opposite(), id, toss) {
    return round_after(toss)
  }

  spec (left, right) = if side is :left { (top.id, id) } else { (id, top.id) }
  proof {
    if not may_repeat and top.id != nothing {
      newer_is_not_inside(pieces, top.id, id, side.opposite(), 2 * toss)
    }

    edges.one_more_round(pieces.seed, pieces.tree(left), pieces.tree(right), 2 * toss + 1)
  }

  pairs = boundary.newborn_due(pieces, side, top.id, id, marks, toss)
  proof boundary.due_for_copies(pieces, left, right, pairs)
  min(pairs, collapse_due(pieces, top.id, top.copies))
}

// Puts a piece in the gap, and leaves the gap at whichever of its boundaries is due first.
inline fn Row.put(edit self, pieces: Pieces, piece: Piece, before: Due, after: Due) -> Due {
  proved require @is_ready(pieces, :left),
    @is_ready(pieces, :right),
    @room() > 0,
    are_copies(pieces, piece, 1)
  proved require @is_due_beside(pieces, :left, piece.id, before),
    @is_due_beside(pieces, :right, piece.id, after)
  claim @is_parsing(pieces, result)
  claim @items(pieces)
    == (old self).items_on(pieces, :left)
      + pieces.items(piece.id)
      + (old self).items_on(pieces, :right)

  if before <= after {
    @push(pieces, :right, piece, 1, after)
  } else {
    @push(pieces, :left, piece, 1, before)
  }

  min(before, after)
}

// Replaces the top entry on this side by its parts, or takes one of its copies to be opened next.
inline fn Row.open(edit self, pieces: Pieces, side: Side) {
  spec top = (old self).nearest(side)
  spec made = pieces.tree(top.id).round()
  proved require @is_ready(pieces, side), top.id != nothing, made > 0
  claim @is_ready(pieces, side), @has_stack_of(old self, side.opposite())
  claim @items_on(pieces, side) == (old self).items_on(pieces, side)
  claim @id_on(side) != nothing, @nearest(side).soonest >= min(top.soonest, made)
  claim @id_on(side) == top.id
    or pieces.tree(@id_on(side)) == edge_at(pieces, top.id, side.opposite(), made - 1)

  @make_room()
  entry = @entries[@top(side)]
  (parts, born, due) = (pieces.parts(entry.id), pieces.born(entry.id), Int(entry.due))
  @pop(pieces, side)
  spec outer = @id_on(side)
  if entry.copies > 1 {
    piece = Piece { id: entry.id, size: entry.size }
    proof trees.repeats_add_up(pieces.items(entry.id), entry.copies - 1, 1)
    @push(pieces, side, piece, entry.copies - 1, due)
    @push(pieces, side, piece, 1, round_after(born))
  } else if parts.is_pair() {
    (far, near) = parts.halves_from(side, entry.size)
    proof if due <= made {
      part_stands_in(pieces, side, outer, entry.id, far.id, due)
    } else {
      apart_sooner(pieces, side, outer, entry.id, due - 1, made)
      part_stays_apart(pieces, side, outer, entry.id, far.id)
    }

    // Up to the piece's birth, its neighbor sees the same coins as before.
    far_due = if due <= 2 * born { due } else { @due_beside(pieces, side, far.id, born) }
    @push(pieces, side, far, 1, far_due)
    @push(pieces, side, near, 1, 2 * born)
  } else {
    proof {
      edges.run_of_copies(pieces.seed, pieces.tree(entry.id))
      (left, right) = if side is :left { (outer, entry.id) } else { (entry.id, outer) }
      boundary.due_for_copies(pieces, left, right, due)
      part_stands_in(pieces, side, outer, entry.id, parts.left, min(due, made))
    }

    @push(pieces, side, parts.base(entry.size), parts.word, min(due, round_after(born)))
  }
}

// Other modules' claims are written in terms of these.

pub spec fn Row.is_empty(self) -> Bool { @left == 0 and @right == @entries.size - 1 }

// The piece that's beside the gap, or `nothing`.
pub spec fn Row.id_on(self, side: Side) -> Id { @nearest(side).id }

pub spec fn Row.items_on(self, pieces: Pieces, side: Side) -> [Int] {
  stack_items(pieces, side, @stack(side))
}

pub spec fn Row.items(self, pieces: Pieces) -> [Int] {
  @items_on(pieces, :left) + @items_on(pieces, :right)
}

// Each boundary on this side knows when it's due.
pub spec fn Row.is_ready(self, pieces: Pieces, side: Side) -> Bool {
  is_scheduled(pieces, side, @stack(side))
}

// The right side starts with a piece from before the first toss, so any piece may be put before it.
pub spec fn Row.is_open(self, pieces: Pieces) -> Bool {
  @is_ready(pieces, :left) and @is_ready(pieces, :right) and pieces.birth(@id_on(:right)) == 0
}

pub spec fn are_copies(pieces: Pieces, piece: Piece, copies: Int) -> Bool {
  pieces.has(piece.id)
    and pieces.fits(piece)
    and (copies == 1 or (copies > 1 and can_repeat(pieces.seed, pieces.tree(piece.id))))
}
