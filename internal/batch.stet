// Parses new items a few thousand at a time, one round after another. Nearly every round has many
// merges then, so a pass over the whole batch is quicker than scheduling each one in a Row.
//
// It also has the table pack each batch's items. trial.stet replays that, and has to pack alike.

part proofs/batch

import ./boundary { are_apart, can_meet, edge_at }
import ./packed { Place }
import ./pieces { Pieces, facts_are_right, same_parts_same_tree, same_tree_same_id }
import ./plain/trees { Tree, repeated, stay_apart }
import ./proofs/edges { can_repeat }
import ./row { Row, are_copies, empty_row, row_is_kept }
import ./shapes { Id, Parts, Piece, nothing }
import ./tosses { Toss, future, past }

// A batch this size stays in the processor's nearest caches.
pub const max_size = 4000

// A piece ends where the next one starts. `coins` has its coins from the next toss on, and then a 1
// that shows where they run out.
data Cell { id: Id, start: u16, coins: u16 }

// The cell before `end` is to be paired with `right`, which has been taken out of the batch.
// `guess` may be the pair's number.
data Merge { right: Id, right_start: u16, end: u16, guess: Id = 0 }

// The pieces are `cells[first..end]`, and one more cell marks where the last of them ends. `tail`
// has the ones that were taken off that end, with their numbers of copies. The items are packed at
// `place`, and the new pieces have numbers from `first_id` on.
pub type Batch {
  place: Place = Place { bits: 0 },
  first_id: Id = 0,
  cells: List<Cell> = [],
  first: Size = 0,
  end: Size = 0,
  merges: List<Merge> = [],
  tail: List<(Piece, Int)> = [],
  plans: ProofOnly<List<Plan>> = proof_only([]),
}

pub fn Batch.new() -> Batch { Batch {} }

// Returns the piece for a sequence that has just these items.
pub fn Batch.parse_alone(edit self, edit pieces: Pieces, edit row: Row, items: [Int]) -> Piece {
  proved require row.is_empty()
  claim row.is_empty(),
    pieces.extends(old pieces),
    pieces.fits(result),
    pieces.items(result.id) == items

  proof empty_row(pieces, row)

  if not 0 < items.size <= max_size {
    @add_to(edit pieces, edit row, items)
    return row.parse(edit pieces)
  }

  var toss = 0, may_repeat = @fill_cells(edit pieces, items)
  loop {
    invariant 0 <= toss < 1 << 16, pieces.extends(old pieces), pieces.last_list.items == items
    invariant @is_at(pieces, 2 * toss), may_repeat or @is_at(pieces, 2 * toss + 1)
    invariant 0 == @first, @first < @end, @cell(0).start == 0, @cell(@end).start == items.size

    if may_repeat { @collapse_runs(edit pieces, toss) }
    if @end == 1 { break }
    toss += 1
    may_repeat = @pair_neighbors(edit pieces, toss)
  }

  proof unfold occurs_at(items, pieces.tree(@cells[0].id), 0)
  pieces.review_packed(@place, @first_id)
  @piece(0)
}

// Parses the items as far as that doesn't depend on what's around them, and adds the pieces to the
// row on the left of its gap.
pub fn Batch.add_to(edit self, edit pieces: Pieces, edit row: Row, items: [Int]) {
  proved require row.is_open(pieces)
  claim pieces.extends(old pieces), has_gained(row, pieces, old row, old pieces, items)

  // So few would all be taken off the ends before the first toss.
  if items.size <= 3 {
    for at, item in items {
      invariant pieces.extends(old pieces),
        has_gained(row, pieces, old row, old pieces, items[..at])

      spec earlier = pieces
      piece = Piece { id: pieces.add_item(item), size: 1 }
      proof row_is_kept(earlier, pieces, row)
      row.add(pieces, :left, piece)
    }

    return
  }

  var done = 0
  while done < items.size {
    invariant 0 <= done <= items.size
    invariant pieces.extends(old pieces),
      has_gained(row, pieces, old row, old pieces, items[..done])

    end = min(done + max_size, items.size)
    @add_chunk_to(edit pieces, edit row, items[done..end])
    done = end
  }
}

// Does what `add_to` does with a text's code points, without making a list of them all.
pub fn Batch.add_text_to(edit self, edit pieces: Pieces, edit row: Row, text: Str) {
  proved require row.is_open(pieces)
  claim pieces.extends(old pieces), has_gained(row, pieces, old row, old pieces, utf8_chars(text))

  var rest = text, items = List<Int>()
  spec var added: [Int] = []
  while not rest.is_empty() {
    invariant added + utf8_chars(rest) == utf8_chars(text)
    invariant pieces.extends(old pieces), has_gained(row, pieces, old row, old pieces, added)

    chunk = rest.first_bytes(max_size)
    proof utf8_chars_cut(rest, chunk.size)
    decode(chunk, edit items)
    spec added = added + items
    @add_to(edit pieces, edit row, items)
    rest = rest[chunk.size..]
  }
}

inline fn decode(text: Str, edit items: List<Int>) {
  claim items == utf8_chars(text)

  items.clear()
  for char in text.chars {
    invariant items + utf8_chars(_rest) == utf8_chars(text)

    items.push(Int(char))
  }
}

inline fn Batch.add_chunk_to(edit self, edit pieces: Pieces, edit row: Row, items: [Int]) {
  spec all = (old row).items_on(old pieces, :left) + items
  spec after = (old row).items_on(old pieces, :right)
  proved require row.is_open(pieces), items.size > 0
  claim pieces.extends(old pieces), has_gained(row, pieces, old row, old pieces, items)

  var toss = 0, may_repeat = @fill_cells(edit pieces, items)
  proof row_is_kept(old pieces, pieces, row)
  loop {
    invariant 0 <= toss < 1 << 16,
      @is_between(pieces, row, 2 * toss),
      may_repeat or @is_at(pieces, 2 * toss + 1)
    invariant pieces.extends(old pieces),
      @items_with(pieces, row) == all,
      row.items_on(pieces, :right) == after

    @trim_runs(pieces, edit row, toss)
    if @first == @end { break }
    if may_repeat {
      spec (earlier, uncollapsed) = (pieces, self)
      @collapse_runs(edit pieces, toss)
      proof still_between(earlier, pieces, uncollapsed, self, row, 2 * toss)
    }

    toss += 1
    @trim_pairs(pieces, edit row, toss)
    if @first == @end { break }
    spec (earlier, unpaired) = (pieces, self)
    may_repeat = @pair_neighbors(edit pieces, toss)
    proof still_between(earlier, pieces, unpaired, self, row, 2 * toss - 1)
  }

  @hand_over_tail(pieces, edit row)
  spec unreviewed = pieces
  pieces.review_packed(@place, @first_id)
  proof row_is_kept(unreviewed, pieces, row)
}

// A run at either end may go on outside.
inline fn Batch.trim_runs(edit self, pieces: Pieces, edit row: Row, toss: Toss) {
  proved require @is_between(pieces, row, 2 * toss)
  claim @is_between(pieces, row, 2 * toss), @stays_clear(pieces, row, 2 * toss + 1)
  claim @is_part_of(old self), @items_with(pieces, row) == (old self).items_with(pieces, old row)
  claim row.items_on(pieces, :right) == (old row).items_on(pieces, :right)

  if @first < @end { @hand_over_first(pieces, edit row, 2 * toss) }
  if @first < @end { @set_last_aside(pieces, row, 2 * toss) }
  proof {
    same_tree_same_id(pieces, row.id_on(:left), @cell(@first).id)
    same_tree_same_id(pieces, @cell(@end - 1).id, nearest_in(@tail))
  }
}

// The first piece may be paired with one outside unless it leads, and the last if it does.
inline fn Batch.trim_pairs(edit self, pieces: Pieces, edit row: Row, toss: Toss) {
  proved require toss > 0, @is_between(pieces, row, 2 * toss - 1), @first < @end
  claim @is_between(pieces, row, 2 * toss - 1), @stays_clear(pieces, row, 2 * toss)
  claim @is_part_of(old self), @items_with(pieces, row) == (old self).items_with(pieces, old row)
  claim row.items_on(pieces, :right) == (old row).items_on(pieces, :right)

  if not @leads(pieces, @first, toss) { @hand_over_first(pieces, edit row, 2 * toss - 1) }
  if @first < @end and @leads(pieces, @end - 1, toss) { @set_last_aside(pieces, row, 2 * toss - 1) }
  proof {
    edges.one_more_round(
      pieces.seed,
      pieces.tree(row.id_on(:left)),
      pieces.tree(@cell(@first).id),
      2 * toss,
    )
    edges.one_more_round(
      pieces.seed,
      pieces.tree(@cell(@end - 1).id),
      pieces.tree(nearest_in(@tail)),
      2 * toss,
    )
  }
}

inline fn Batch.piece(self, at: Int) -> Piece {
  Piece { id: @cells[at].id, size: Int(@cells[at + 1].start) - @cells[at].start }
}

fn Batch.hand_over_first(edit self, pieces: Pieces, edit row: Row, _round: Size) {
  spec id = (old self).cell(old @first).id
  proved require @is_between(pieces, row, _round), @first < @end
  claim @is_between(pieces, row, _round),
    row.id_on(:left) == id,
    @first == @end or @cell(@first).id != id
  claim @is_part_of(old self), @items_with(pieces, row) == (old self).items_with(pieces, old row)
  claim row.items_on(pieces, :right) == (old row).items_on(pieces, :right)

  (piece, from) = (@piece(@first), @first)
  while @first < @end and @cells[@first].id == piece.id {
    invariant from <= @first <= @end, every i in from..@first { @cells[i].id == id }

    @first += 1
  }

  proof {
    equal_cells(pieces, @cells, from, @first, _round)
    boundary.meeting(pieces, row.id_on(:left), id, _round)
    boundary.meeting(pieces, id, nearest_in(@tail), _round)
  }

  prove (old self).items_from(pieces, from)
    == repeated(pieces.items(id), @first - from) + @items_from(pieces, @first)
  row.add(pieces, :left, piece, @first - from)
}

// The arguments are only there for the claims.
fn Batch.set_last_aside(edit self, _pieces: Pieces, _row: Row, _round: Size) {
  spec id = (old self).cell(old @end - 1).id
  proved require @is_between(_pieces, _row, _round), @first < @end
  claim @is_between(_pieces, _row, _round), @is_part_of(old self), @first == old @first
  claim nearest_in(@tail) == id, @first == @end or @cell(@end - 1).id != id

  (piece, to) = (@piece(@end - 1), @end)
  while @first < @end and @cells[@end - 1].id == piece.id {
    invariant @first <= @end <= to, every i in @end..to { @cells[i].id == id }

    @end -= 1
  }

  proof {
    equal_cells(_pieces, @cells, @end, to, _round)
    boundary.meeting(_pieces, _row.id_on(:left), id, _round)
    boundary.meeting(_pieces, id, nearest_in(@tail), _round)
  }

  prove @items_from(_pieces, @end)
    == repeated(_pieces.items(id), to - @end) + @items_from(_pieces, to)
  @tail.push((piece, to - @end))
  prove @tail[..@tail.size - 1] == old @tail
}

inline fn Batch.hand_over_tail(edit self, pieces: Pieces, edit row: Row) {
  spec items = tail_items(pieces, old @tail)
  proved require row.is_open(pieces),
    is_tail(pieces, @tail),
    can_meet(pieces, row.id_on(:left), nearest_in(@tail))
  claim has_gained(row, pieces, old row, pieces, items)

  while @tail.last() is some((piece, copies)) {
    invariant row.is_open(pieces),
      is_tail(pieces, @tail),
      can_meet(pieces, row.id_on(:left), nearest_in(@tail))
    invariant row.items_on(pieces, :left) + tail_items(pieces, @tail)
      == (old row).items_on(pieces, :left) + items
    invariant row.items_on(pieces, :right) == (old row).items_on(pieces, :right)

    row.add(pieces, :left, piece, copies)
    @tail.pop()
  }
}

fn Batch.leads(self, pieces: Pieces, at: Int, toss: Toss) -> Bool {
  proved require toss > 0, @cell(at).is_sound(pieces, 2 * toss - 1)
  claim result == leads_in(pieces, @cell(at), toss)

  coins_at(pieces, @cells[at], toss) & 1 == 1
}

inline fn coins_at(pieces: Pieces, cell: Cell, toss: Toss) -> u16 {
  spec tree = pieces.tree(cell.id)
  proved require toss > 0, cell.is_sound(pieces, 2 * toss - 1)
  claim (result & 1 == 1) == leads_in(pieces, cell, toss),
    are_coins_after(pieces.seed, tree, toss, result >> 1)

  var coins = cell.coins
  if coins == 1 {
    more = pieces.coins_after(cell.id, toss - 1)
    proof coins_with_end(pieces.seed, tree, toss - 1, more, 0)
    coins = with_end(more)
  }

  coins
}

inline fn with_end(coins: u64) -> u16 { u16(coins | (1 << future)) }

inline fn first_coins(pieces: Pieces, id: Id) -> u16 {
  proved require pieces.has(id)
  claim are_coins_after(pieces.seed, pieces.tree(id), pieces.birth(id), result)

  proof {
    (tree, marks) = (pieces.tree(id), pieces.facts[id].marks)
    facts_are_right(pieces, id)
    tosses.coins_end_track(marks, :left)
    edges.later_coins(
      pieces.seed,
      tree,
      :left,
      marks.born() - past,
      past + future,
      marks.track(:left),
      past,
    )
    edges.own_coins_show(pieces.seed, tree, :left, marks.born(), marks.coins())
    coins_with_end(pieces.seed, tree, marks.born(), marks.coins(), 0)
  }

  with_end(pieces.facts[id].marks.coins())
}

// Makes a cell for each item, and returns whether any two neighbors are equal.
inline fn Batch.fill_cells(edit self, edit pieces: Pieces, items: [Int]) -> Bool {
  proved require items.size > 0
  claim pieces.extends(old pieces), pieces.last_list.items == items, @tail.size == 0
  claim @is_at(pieces, 0), result or @is_at(pieces, 1)
  claim @first == 0, @end > 0, @cell(0).start == 0, @cell(@end).start == items.size

  @tail.clear()
  @cells.grow_to(items.size + 1, Cell { id: 0, start: 0, coins: 0 })
  @merges.grow_to(items.size / 2 + 1, Merge { right: 0, right_start: 0, end: 0 })
  (@first, @end) = (0, items.size)
  (@place, @first_id) = (pieces.pack_list(items), pieces.next_id())

  edit cells = @cells[..=items.size]
  var previous: Id = 0, has_run = false
  for at, item in items {
    invariant at == 0
      or (cells[0].start == 0 and cells[at - 1].end(pieces) == at and cells[at - 1].id == previous)
    invariant has_run or every i in 1..at { cells[i - 1].id != cells[i].id }

    spec earlier = pieces
    id = pieces.add_item(item)
    cell = Cell { id, start: u16(at), coins: first_coins(pieces, id) }
    proof one_more_cell(earlier, pieces, cells, 0, at, cell, 0)

    cells[at] = cell
    has_run |= id == previous
    previous = id
  }

  cells[items.size] = Cell { id: 0, start: u16(items.size), coins: 0 }
  proof if not has_run { no_runs(pieces, @cells, 0, @end, 0) }
  has_run
}

fn Batch.collapse_runs(edit self, edit pieces: Pieces, _toss: Toss) {
  spec round = 2 * _toss
  spec was = old @cells
  proved require @is_at(pieces, round), @first < @end
  claim pieces.adds_to(old pieces),
    @is_at(pieces, round + 1),
    @has_ends_of(pieces, old self, old pieces, round)

  edit cells = @cells[..=@end]
  var at = @first, kept = @first
  while at < cells.size - 1 {
    invariant @first <= kept <= at <= @end, every i in at..=@end { cells[i] == was[i] }
    invariant pieces.adds_to(old pieces), is_row(pieces, cells, @first, kept, round + 1)
    invariant if at > @first {
      kept > @first
        and cells[@first].start == was[@first].start
        and cells[kept - 1].end(pieces) == was[at].start
        and edge_at(pieces, cells[@first].id, :left, round) == (old pieces).tree(was[@first].id)
        and edge_at(pieces, cells[kept - 1].id, :right, round) == (old pieces).tree(was[at - 1].id)
        and (at == @end or was[at - 1].id != was[at].id)
    }

    var cell = cells[at]
    from = at
    at += 1
    while cells[at].id == cell.id and at < cells.size - 1 {
      invariant from < at <= @end, every i in from..at { was[i].id == cell.id }

      at += 1
    }

    spec earlier = pieces
    proof equal_cells(old pieces, was, from, at, round)
    if at - from > 1 {
      cell.id = pieces.add_run(cell.id, at - from)
      cell.coins = first_coins(pieces, cell.id)
      proof unfold occurs_at(pieces.last_list.items, pieces.tree(cell.id), cell.start)
    }

    prove cell.is_sound(pieces, round + 1), cell.end(pieces) == was[at].start
    prove edge_at(pieces, cell.id, :left, round) == (old pieces).tree(was[from].id)
    prove edge_at(pieces, cell.id, :right, round) == (old pieces).tree(was[at - 1].id)
    proof if from > @first {
      same_tree_same_id(old pieces, was[from - 1].id, was[from].id)
      prove are_neighbors(old pieces, was[from - 1], was[from], round)
      unfold stay_apart(
        pieces.seed,
        pieces.tree(cells[kept - 1].id),
        pieces.tree(cell.id),
        round + 1,
      )
    }

    proof one_more_cell(earlier, pieces, cells, @first, kept, cell, round + 1)
    cells[kept] = cell
    kept += 1
  }

  cells[kept] = cells[at]
  @end = kept
}

// Returns whether any two neighbors may now be equal.
simd fn Batch.pair_neighbors(edit self, edit pieces: Pieces, toss: Toss) -> Bool {
  proved require toss > 0, @is_at(pieces, 2 * toss - 1), @first < @end
  claim pieces.adds_to(old pieces), @has_ends_of(pieces, old self, old pieces, 2 * toss - 1)
  claim @is_at(pieces, 2 * toss), result or @is_at(pieces, 2 * toss + 1)

  count = @find_pairs(pieces, toss)
  @guess_pairs(pieces, count, toss)
  may_repeat = @make_pairs(edit pieces, count, toss)
  proof plans_are_met(pieces, @plans, @cells, @first, @merges, count, toss)
  may_repeat
}

// Takes the right half of each pair out of the cells and into `merges`, and returns how many there
// are.
inline fn Batch.find_pairs(edit self, pieces: Pieces, toss: Toss) -> Int {
  spec was = old @cells
  proved require toss > 0, @is_at(pieces, 2 * toss - 1), @first < @end
  claim @end == @first + @plans.size, @end < @cells.size, @cell(@end).start == was[old @end].start
  claim spans(pieces, @plans, was[@first], was[old @end - 1], toss),
    is_chain(pieces.seed, @plans, result, toss)
  claim is_on_course(pieces, @plans, @cells, @first, @merges, 0, result, toss)

  edit cells = @cells[..]
  edit merges = @merges[..]

  // The coins can't be predicted, so this writes every cell to both lists, and only keeps one.
  var kept = @first, count = 0, previous = 0
  spec var plans: [Plan] = []
  for at in @first..@end {
    invariant kept == @first + plans.size, kept <= at, every i in at..=@end { cells[i] == was[i] }

    // Each cell that's kept has a plan, and the merges so far will carry it out.
    invariant is_chain(pieces.seed, plans, count, toss),
      is_on_course(pieces, plans, cells, @first, merges, 0, count, toss)
    invariant at == @first or spans(pieces, plans, was[@first], was[at - 1], toss)
    invariant (previous & 1 == 1) == (at > @first and leads_in(pieces, was[at - 1], toss))

    spec (old_cells, old_merges) = (cells, merges)
    cell = cells[at]
    coins = coins_at(pieces, cell, toss)
    is_paired = pairing(previous, coins)
    cells[kept] = Cell { ..cell, coins: coins >> 1 }
    merges[count] = Merge { right: cell.id, right_start: cell.start, end: u16(kept) }
    proof {
      if at > @first {
        longer_chain(pieces, plans, was[@first], was[at - 1], cell, count, toss)
      }

      planning(
        pieces,
        plans,
        (old_cells, cells),
        @first,
        (old_merges, merges),
        count,
        cell,
        is_paired == 1,
        toss,
      )
    }

    spec plans = with_cell(pieces, plans, cell, is_paired == 1, count, toss)
    (kept, count, previous) = (kept + 1 - is_paired, count + is_paired, Int(coins))
  }

  cells[kept] = cells[@end]

  @end = kept
  @plans = proof_only(plans)
  count
}

inline fn pairing(left_coins: Int, right_coins: u16) -> Int {
  claim result == if left_coins & 1 == 1 and right_coins & 1 != 1 { 1 } else { 0 }

  left_coins & ~Int(right_coins) & 1
}

inline fn Batch.guess_pairs(edit self, pieces: Pieces, count: Int, _toss: Toss) {
  proved require is_on_course(pieces, @plans, @cells, @first, @merges, 0, count, _toss)
  claim is_on_course(pieces, @plans, @cells, @first, @merges, 0, count, _toss)

  for merge in @merges[..count] {
    pieces.expect_pair(@cells[Int(merge.end) - 1].id, merge.right)
  }

  // A guess has to wait for the hash table, which only pays if many can wait together.
  if count < 32 { return }
  edit merges = @merges[..]
  for at in 0..count {
    merges[at].guess = pieces.guess_pair(@cells[Int(merges[at].end) - 1].id, merges[at].right)
  }
}

// Returns whether any pair is the same as the one before it.
inline fn Batch.make_pairs(edit self, edit pieces: Pieces, count: Int, toss: Toss) -> Bool {
  proved require is_chain(pieces.seed, @plans, count, toss),
    is_on_course(pieces, @plans, @cells, @first, @merges, 0, count, toss)
  proved require @place == pieces.last_list.place, pieces.last_list.first_id <= pieces.known.size
  claim pieces.adds_to(old pieces), result or has_no_repeats(@plans, count, toss)
  claim is_on_course(pieces, @plans, @cells, @first, @merges, count, count, toss)
  claim @cells.size == old @cells.size,
    @cell(@first + @plans.size) == (old self).cell(@first + @plans.size)

  edit cells = @cells[..]
  var may_repeat = false, last: Id = 0
  for done, merge in @merges[..count] {
    invariant is_on_course(pieces, @plans, cells, @first, @merges, done, count, toss)
    invariant may_repeat or has_no_repeats(@plans, done, toss)
    invariant every plan in @plans {
      if plan.is_pair(toss) and plan.pairs_before == done - 1 {
        pieces.has(last) and pieces.tree(last) == plan.tree
      }
    }

    spec (earlier, unmerged) = (pieces, cells)
    at = Int(merge.end) - 1
    cell = paired(edit pieces, @place, cells[at], merge, toss, proof_only(@plans[at - @first]))
    cells[at] = cell
    proof {
      // This cell has met its plan, and the others are still on course.
      merging(earlier, pieces, @plans, unmerged, @first, @merges, done, count, cell, toss)
    }

    may_repeat |= cell.id == last
    last = cell.id
  }

  may_repeat
}

inline fn paired(
  edit pieces: Pieces,
  list: Place,
  cell: Cell,
  merge: Merge,
  toss: Toss,
  _plan: ProofOnly<Plan>,
) -> Cell {
  proved require _plan.awaits(pieces, cell, merge, toss)
  proved require list == pieces.last_list.place, pieces.last_list.first_id <= pieces.known.size
  claim pieces.adds_to(old pieces), _plan.is_met(pieces, result, toss)

  proof {
    unfold occurs_at(pieces.last_list.items, _plan.tree, _plan.start)
  }

  id = if pieces.shapes.has_parts(merge.guess, cell.id, merge.right) {
    proof same_parts_same_tree(
      pieces,
      merge.guess,
      Parts { left: cell.id, right: merge.right, word: 0 },
      _plan.tree,
    )
    merge.guess
  } else {
    unused = pieces.next_id()
    (found, _) = pieces.add_pair(cell.id, merge.right, Int(merge.right_start - cell.start), toss)
    if found == unused { pieces.pack(found, list, cell.start) }
    found
  }

  Cell { id, start: cell.start, coins: first_coins(pieces, id) }
}

// The row has these items more on the left of its gap, and is still open for others.
pub spec fn has_gained(
  row: Row,
  pieces: Pieces,
  older: Row,
  earlier: Pieces,
  items: [Int],
) -> Bool {
  row.is_open(pieces)
    and row.items_on(pieces, :left) == older.items_on(earlier, :left) + items
    and row.items_on(pieces, :right) == older.items_on(earlier, :right)
}
