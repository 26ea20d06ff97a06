// At the end of each round, the cells are what that round would have left of their items.

part of batch

// These are the tree's coins after this toss, as a cell keeps them.
spec fn are_coins_after(seed: u64, tree: Tree, toss: Int, coins: u16) -> Bool {
  opaque

  decreases coins

  if coins <= 1 { return coins == 1 }
  0 <= toss < 1 << 20
    and (coins & 1 == 1) == tree.leads(seed, 2 * toss + 2)
    and are_coins_after(seed, tree, toss + 1, coins >> 1)
}

spec fn occurs_at(list: [Int], tree: Tree, start: Int) -> Bool {
  opaque
  end = start + tree.items().size
  0 <= start and end <= list.size and list[start..end] == tree.items()
}

spec fn Cell.end(self, pieces: Pieces) -> Int { @start + pieces.tree(@id).items().size }

spec fn Cell.is_sound(self, pieces: Pieces, round: Size) -> Bool {
  tree = pieces.tree(@id)
  pieces.has(@id)
    and tree.round() <= round
    and occurs_at(pieces.last_list.items, tree, @start)
    and are_coins_after(pieces.seed, tree, round / 2, @coins)
}

spec fn are_neighbors(pieces: Pieces, left: Cell, right: Cell, round: Size) -> Bool {
  left.end(pieces) == right.start
    and stay_apart(pieces.seed, pieces.tree(left.id), pieces.tree(right.id), round)
}

spec fn is_row(pieces: Pieces, cells: [Cell], first: Int, end: Int, round: Size) -> Bool {
  0 <= first <= end <= cells.size
    and (every i in first..end { cells[i].is_sound(pieces, round) })
    and every i in first + 1..end { are_neighbors(pieces, cells[i - 1], cells[i], round) }
}

spec fn Batch.cell(self, at: Int) -> Cell {
  @cells.get(at) else Cell { id: nothing, start: 0, coins: 0 }
}

spec fn Batch.is_at(self, pieces: Pieces, round: Size) -> Bool {
  @place == pieces.last_list.place
    and @first_id == pieces.last_list.first_id
    and @first_id <= pieces.known.size
    and @end < @cells.size
    and is_row(pieces, @cells, @first, @end, round)
    and (@first == @end or @cells[@end - 1].end(pieces) == @cells[@end].start)
}

// The round after this one has only merged cells with each other.
spec fn Batch.has_ends_of(
  self,
  pieces: Pieces,
  older: Batch,
  earlier: Pieces,
  round: Size,
) -> Bool {
  @first == older.first
    and @first < @end
    and @tail == older.tail
    and @cell(@first).start == older.cell(older.first).start
    and @cell(@end).start == older.cell(older.end).start
    and edge_at(pieces, @cell(@first).id, :left, round) == earlier.tree(older.cell(older.first).id)
    and edge_at(pieces, @cell(@end - 1).id, :right, round)
      == earlier.tree(older.cell(older.end - 1).id)
}

spec fn nearest_in(tail: [(Piece, Int)]) -> Id {
  if tail.size == 0 { nothing } else { tail[tail.size - 1].0.id }
}

// The row can take these one by one, from the last.
spec fn is_tail(pieces: Pieces, tail: [(Piece, Int)]) -> Bool {
  (piece, copies) = tail.last() else return true
  rest = tail[..tail.size - 1]
  are_copies(pieces, piece, copies)
    and can_meet(pieces, piece.id, nearest_in(rest))
    and is_tail(pieces, rest)
}

spec fn tail_items(pieces: Pieces, tail: [(Piece, Int)]) -> [Int] {
  (piece, copies) = tail.last() else return []
  repeated(pieces.items(piece.id), copies) + tail_items(pieces, tail[..tail.size - 1])
}

spec fn Batch.items_from(self, pieces: Pieces, at: Int) -> [Int] {
  list = pieces.last_list.items
  list[min(Int(@cell(at).start), list.size)..]
}

// What the left of the row will have, once the whole batch is in it.
spec fn Batch.items_with(self, pieces: Pieces, row: Row) -> [Int] {
  row.items_on(pieces, :left) + @items_from(pieces, @first)
}

// Up to this round, no cell merges with the row or the tail.
spec fn Batch.stays_clear(self, pieces: Pieces, row: Row, round: Size) -> Bool {
  (before, after) = (row.id_on(:left), nearest_in(@tail))
  if @first == @end { return can_meet(pieces, before, after) }
  are_apart(pieces, before, @cell(@first).id, round)
    and are_apart(pieces, @cell(@end - 1).id, after, round)
}

spec fn Batch.is_between(self, pieces: Pieces, row: Row, round: Size) -> Bool {
  @is_at(pieces, round)
    and @stays_clear(pieces, row, round)
    and row.is_open(pieces)
    and is_tail(pieces, @tail)
    and tail_items(pieces, @tail) == @items_from(pieces, @end)
}

// Cells have only been taken off the ends.
spec fn Batch.is_part_of(self, older: Batch) -> Bool {
  @cells == older.cells and older.first <= @first <= @end <= older.end
}

// Plans for one cell of the next round. `pairs_before` counts the earlier cells that will be pairs.
spec data Plan { tree: Tree, start: Int, pairs_before: Int }

spec fn Plan.end(self) -> Int { @start + @tree.items().size }

spec fn Plan.is_pair(self, toss: Toss) -> Bool { @tree.round() == 2 * toss }

spec fn Plan.pairs_so_far(self, toss: Toss) -> Int {
  @pairs_before + if @is_pair(toss) { 1 } else { 0 }
}

spec fn Plan.can_follow(self, seed: u64, earlier: Plan, toss: Toss) -> Bool {
  @start == earlier.end()
    and @pairs_before == earlier.pairs_so_far(toss)
    and stay_apart(seed, earlier.tree, @tree, 2 * toss)
}

// The cell is already what's planned.
spec fn Plan.is_met(self, pieces: Pieces, cell: Cell, toss: Toss) -> Bool {
  cell.is_sound(pieces, 2 * toss) and pieces.tree(cell.id) == @tree and cell.start == @start
}

// This merge will make the cell what's planned.
spec fn Plan.awaits(self, pieces: Pieces, cell: Cell, merge: Merge, toss: Toss) -> Bool {
  (left, right) = (pieces.tree(cell.id), pieces.tree(merge.right))
  pieces.has(cell.id)
    and pieces.has(merge.right)
    and cell.start == @start
    and merge.right_start == cell.end(pieces)
    and is_pair_of(pieces.seed, @tree, left, right, toss)
    and occurs_at(pieces.last_list.items, @tree, @start)
}

spec fn is_pair_of(seed: u64, tree: Tree, left: Tree, right: Tree, toss: Toss) -> Bool {
  opaque
  tree == :pair(2 * toss, left, right) and trees.first_merge_in(seed, left, right, 2 * toss)
}

// The plans make a row that has `count` new pairs.
spec fn is_chain(seed: u64, plans: [Plan], count: Int, toss: Toss) -> Bool {
  if plans.size == 0 { return count == 0 }
  plans[plans.size - 1].pairs_so_far(toss) == count
    and every i in 1..plans.size { plans[i].can_follow(seed, plans[i - 1], toss) }
}

// The cells from `first` on meet their plans, except those that wait for the merges in done..count.
spec fn is_on_course(
  pieces: Pieces,
  plans: [Plan],
  cells: [Cell],
  first: Size,
  merges: [Merge],
  done: Int,
  count: Int,
  toss: Toss,
) -> Bool {
  opaque
  if not (0 <= done <= count <= merges.size and first + plans.size <= cells.size) { return false }
  (every i, plan in plans {
    at = plan.pairs_before
    0 <= at
      and plan.pairs_so_far(toss) <= count
      and if plan.is_pair(toss) and at >= done {
        merges[at].end == first + i + 1 and plan.awaits(pieces, cells[first + i], merges[at], toss)
      } else {
        plan.is_met(pieces, cells[first + i], toss)
      }
  })
    and every at in done..count {
      plans.get(merges[at].end - 1 - first) is some(plan)
        and plan.is_pair(toss)
        and plan.pairs_before == at
    }
}

// None of the first `done` pairs is the same as the cell before it.
spec fn has_no_repeats(plans: [Plan], done: Int, toss: Toss) -> Bool {
  every i in 1..plans.size {
    if plans[i].is_pair(toss) and plans[i].pairs_before < done {
      plans[i].tree != plans[i - 1].tree
    }
  }
}

// The plans once one more cell has been looked at.
spec fn with_cell(
  pieces: Pieces,
  plans: [Plan],
  cell: Cell,
  is_paired: Bool,
  count: Int,
  toss: Toss,
) -> [Plan] {
  tree = pieces.tree(cell.id)
  if not is_paired or plans.size == 0 {
    return plans + [Plan { tree, start: cell.start, pairs_before: count }]
  }

  last = plans[plans.size - 1]
  plans.with_item_at(plans.size - 1, Plan { ..last, tree: :pair(2 * toss, last.tree, tree) })
}

// The plans start with the first of these cells, and end with the last.
spec fn spans(pieces: Pieces, plans: [Plan], first: Cell, last: Cell, toss: Toss) -> Bool {
  if toss == 0 or plans.size == 0 { return false }
  (newest, tree) = (plans[plans.size - 1], pieces.tree(last.id))
  plans[0].start == first.start
    and plans[0].tree.edge(:forward, 2 * toss - 1) == pieces.tree(first.id)
    and newest.end() == last.end(pieces)
    and newest.tree.edge(:backward, 2 * toss - 1) == tree
    and (newest.tree == tree or not leads_in(pieces, last, toss))
}

spec fn leads_in(pieces: Pieces, cell: Cell, toss: Toss) -> Bool {
  pieces.tree(cell.id).leads(pieces.seed, 2 * toss)
}

proof fn longer_chain(
  pieces: Pieces,
  plans: [Plan],
  first: Cell,
  last: Cell,
  cell: Cell,
  count: Int,
  toss: Toss,
) {
  require spans(pieces, plans, first, last, toss), is_chain(pieces.seed, plans, count, toss)
  require last.is_sound(pieces, 2 * toss - 1), cell.is_sound(pieces, 2 * toss - 1)
  require are_neighbors(pieces, last, cell, 2 * toss - 1)

  spec is_paired = leads_in(pieces, last, toss) and not leads_in(pieces, cell, toss)
  spec longer = with_cell(pieces, plans, cell, is_paired, count, toss)
  claim spans(pieces, longer, first, cell, toss)
  claim is_chain(pieces.seed, longer, if is_paired { count + 1 } else { count }, toss)

  top = plans.size - 1
  if not is_paired {
    unfold stay_apart(pieces.seed, plans[top].tree, pieces.tree(cell.id), 2 * toss)
  } else if top > 0 {
    edges.edges_decide(pieces.seed, plans[top - 1].tree, longer[top].tree, 2 * toss - 1, 2 * toss)
  }
}

// The cell is kept or noted as a merge. Whatever is written past the lists' ends doesn't matter.
proof fn planning(
  pieces: Pieces,
  plans: [Plan],
  cells: ([Cell], [Cell]),
  first: Size,
  merges: ([Merge], [Merge]),
  count: Int,
  cell: Cell,
  is_paired: Bool,
  toss: Toss,
) {
  spec kept = first + plans.size

  require toss > 0, cell.is_sound(pieces, 2 * toss - 1), is_chain(pieces.seed, plans, count, toss)
  require is_on_course(pieces, plans, cells.0, first, merges.0, 0, count, toss)
  require kept < cells.1.size, kept <= cells.0.size, every i in 0..kept { cells.1[i] == cells.0[i] }
  require 0 <= count < merges.1.size,
    count <= merges.0.size,
    every i in 0..count { merges.1[i] == merges.0[i] }
  require cells.1[kept].id == cell.id, cells.1[kept].start == cell.start
  require are_coins_after(pieces.seed, pieces.tree(cell.id), toss, cells.1[kept].coins)
  require merges.1[count].right == cell.id,
    merges.1[count].right_start == cell.start,
    merges.1[count].end == kept
  require if is_paired {
    plans.last() is some(last)
      and last.end() == cell.start
      and trees.first_merge_in(pieces.seed, last.tree, pieces.tree(cell.id), 2 * toss)
  }

  spec longer = with_cell(pieces, plans, cell, is_paired, count, toss)
  spec pairs = if is_paired { count + 1 } else { count }
  claim is_on_course(pieces, longer, cells.1, first, merges.1, 0, pairs, toss)
}

proof fn merging(
  older: Pieces,
  newer: Pieces,
  plans: [Plan],
  cells: [Cell],
  first: Size,
  merges: [Merge],
  done: Int,
  count: Int,
  cell: Cell,
  toss: Toss,
) {
  require is_on_course(older, plans, cells, first, merges, done, count, toss),
    0 <= done < count <= merges.size

  spec at = merges[done].end - 1

  require newer.adds_to(older),
    at < cells.size,
    plans.get(at - first) is some(plan) and plan.is_met(newer, cell, toss)

  claim is_on_course(
    newer,
    plans,
    cells.with_item_at(at, cell),
    first,
    merges,
    done + 1,
    count,
    toss,
  )
}

proof fn plans_are_met(
  pieces: Pieces,
  plans: [Plan],
  cells: [Cell],
  first: Size,
  merges: [Merge],
  count: Int,
  toss: Toss,
) {
  spec end = first + plans.size

  require is_on_course(pieces, plans, cells, first, merges, count, count, toss),
    is_chain(pieces.seed, plans, count, toss)
  require first < end <= cells.size

  claim is_row(pieces, cells, first, end, 2 * toss)
  claim if has_no_repeats(plans, count, toss) { is_row(pieces, cells, first, end, 2 * toss + 1) }
  claim plans[0].is_met(pieces, cells[first], toss),
    plans[plans.size - 1].is_met(pieces, cells[end - 1], toss)

  prove every at in first..end { plans[at - first].is_met(pieces, cells[at], toss) }

  if has_no_repeats(plans, count, toss) {
    prove every at in first + 1..end { cells[at - 1].id != cells[at].id } by {
      edges.copies_are_newborn(pieces.seed, pieces.tree(cells[at].id), 2 * toss)
    }
  }
}

proof fn no_runs(pieces: Pieces, cells: [Cell], first: Int, end: Int, toss: Toss) {
  require is_row(pieces, cells, first, end, 2 * toss),
    every i in first + 1..end { cells[i - 1].id != cells[i].id }
  claim is_row(pieces, cells, first, end, 2 * toss + 1)
}

// Some equal cells in a row are copies of one piece.
proof fn equal_cells(pieces: Pieces, cells: [Cell], from: Int, to: Int, round: Size) {
  require from < to,
    is_row(pieces, cells, from, to, round),
    every i in from..to { cells[i].id == cells[from].id }
  decreases to - from

  spec tree = pieces.tree(cells[from].id)
  spec list = pieces.last_list.items
  spec end = cells[to - 1].end(pieces)
  claim cells[from].start <= end <= list.size
    and list[cells[from].start..end] == repeated(tree.items(), to - from)
  claim if to - from > 1 { tree.round() == round and can_repeat(pieces.seed, tree) }

  unfold occurs_at(list, tree, cells[from].start)
  if to - from > 1 {
    equal_cells(pieces, cells, from + 1, to, round)
    edges.copies_are_newborn(pieces.seed, tree, round)
  }
}

proof fn one_more_cell(
  older: Pieces,
  newer: Pieces,
  cells: [Cell],
  first: Int,
  end: Int,
  cell: Cell,
  round: Size,
) {
  require newer.adds_to(older),
    is_row(older, cells, first, end, round),
    end < cells.size,
    cell.is_sound(newer, round)
  require first == end or are_neighbors(newer, cells[end - 1], cell, round)
  claim is_row(newer, cells.with_item_at(end, cell), first, end + 1, round)
}

proof fn tail_is_kept(older: Pieces, newer: Pieces, tail: [(Piece, Int)]) {
  require newer.extends(older), is_tail(older, tail)
  decreases tail.size
  claim is_tail(newer, tail), tail_items(newer, tail) == tail_items(older, tail)

  if tail.size > 0 { tail_is_kept(older, newer, tail[..tail.size - 1]) }
}

// A round that stays clear of the row and the tail leaves the batch between them.
proof fn still_between(
  earlier: Pieces,
  pieces: Pieces,
  older: Batch,
  newer: Batch,
  row: Row,
  round: Size,
) {
  require round < 1 << 20,
    older.is_between(earlier, row, round),
    older.stays_clear(earlier, row, round + 1),
    older.first < older.end
  require pieces.adds_to(earlier),
    newer.is_at(pieces, round + 1),
    newer.has_ends_of(pieces, older, earlier, round)
  claim newer.is_between(pieces, row, round + 1),
    newer.items_with(pieces, row) == older.items_with(earlier, row)
  claim row.items_on(pieces, :right) == row.items_on(earlier, :right)

  row_is_kept(earlier, pieces, row)
  tail_is_kept(earlier, pieces, older.tail)
  (first, last) =
    (pieces.tree(newer.cell(newer.first).id), pieces.tree(newer.cell(newer.end - 1).id))
  edges.edges_decide(pieces.seed, pieces.tree(row.id_on(:left)), first, round, round + 1)
  edges.edges_decide(pieces.seed, last, pieces.tree(nearest_in(older.tail)), round, round + 1)
}

proof fn coins_with_end(seed: u64, tree: Tree, toss: Toss, coins: u64, used: Int) {
  require edges.are_own_coins(seed, tree, toss, coins), coins < 1 << future, 0 <= used <= future
  decreases future - used

  spec rest = u16.wrap(coins | (1 << future)) >> used
  claim are_coins_after(seed, tree, toss + used, rest)

  if used < future {
    coins_with_end(seed, tree, toss, coins, used + 1)
    prove (rest & 1 == 1) == tosses.bit(coins, used)
  }
}
