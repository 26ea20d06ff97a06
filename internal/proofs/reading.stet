// What each kind of read has done so far.

part of reading

spec fn Placed.covers(self, position: Int) -> Bool { @at <= position < @at + @piece.size }

// The piece overlaps the output, and has the wanted items where it does.
spec fn Placed.is_part_of(self, pieces: Pieces, wanted: [Int]) -> Bool {
  opaque
  pieces.has(@piece.id)
    and pieces.fits(@piece)
    and @at < wanted.size
    and @at + @piece.size > 0
    and every i in 0..wanted.size {
      if @covers(i) { wanted[i] == pieces.items(@piece.id)[i - @at] }
    }
}

// One of the pieces from `first` on covers this position.
spec fn is_pending(list: [Placed], first: Int, position: Int) -> Bool {
  opaque
  any i in max(first, 0)..list.size { list[i].covers(position) }
}

proof fn pending_after_take(list: [Placed], first: Int) {
  require 0 <= first < list.size
  claim every i: Int {
    is_pending(list, first, i) == (is_pending(list, first + 1, i) or list[first].covers(i))
  }
}

// The item at this index, if these were repeated without end.
spec fn cycled(items: [Int], index: Int) -> Int {
  opaque
  if items.size == 0 or index < 0 { 0 } else { items[index % items.size] }
}

proof fn run_is_cycled(items: [Int], count: Int) {
  spec run = repeated(items, count)
  claim every i in 0..run.size { run[i] == cycled(items, i) }
}

proof fn whole_periods(items: [Int], index: Int, periods: Int) {
  require index >= 0, periods >= 0
  claim cycled(items, index + periods * items.size) == cycled(items, index)
}

proof fn first_period(items: [Int], from: Int, i: Int) {
  require from >= 0, 0 <= i < items.size

  spec at = from % items.size + i
  claim cycled(items, from + i) == items[if at < items.size { at } else { at - items.size }]
}

spec fn stay_before(pieces: Pieces, row: [Piece], next: Tree, round: Size) -> Bool {
  if row.last() is some(last) { stay_apart(pieces.seed, pieces.tree(last.id), next, round) }
}

spec fn end_like(pieces: Pieces, row: [Piece], tree: Tree, round: Size) -> Bool {
  row.last() is some(last) and pieces.tree(last.id) == tree.edge(:backward, round)
}
