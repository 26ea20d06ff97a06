// Parses new items a few thousand at a time, one round after another. Nearly every round has many
// merges then, so a pass over the whole batch is quicker than scheduling each one in a Row.

import ./packed { Place }
import ./pieces { Pieces }
import ./row { Row }
import ./shapes { Id, Piece }
import ./tosses { Toss, future }

// A batch this size stays in the processor's nearest caches.
pub const max_size = 4000

// A piece ends where the next one starts. `coins` has its coins from the next toss on, and then a 1
// that shows where they run out.
data Cell { id: Id, start: u16, coins: u16 }

// The cell before `end` is to be paired with `right`, which has been taken out of the batch.
// `guess` may be the pair's number.
data Merge { right: Id, right_start: u16, end: u16, guess: Id = 0 }

// The pieces are `cells[first..end]`, and one more cell marks where the last of them ends. `tail`
// has the ones that were taken off that end, with their numbers of copies. The items are packed at
// `place`, and the new pieces have numbers from `first_id` on.
pub type Batch {
  place: Place = Place { bits: 0 },
  first_id: Id = 0,
  cells: List<Cell> = [],
  first: Size = 0,
  end: Size = 0,
  merges: List<Merge> = [],
  tail: List<(Piece, Int)> = [],
}

pub fn Batch.new() -> Batch { Batch {} }

// Returns the piece for a sequence that has just these items.
pub fn Batch.parse_alone(edit self, edit pieces: Pieces, edit row: Row, items: [Int]) -> Piece {
  if not 0 < items.size <= max_size {
    @add_to(edit pieces, edit row, items)
    return row.parse(edit pieces)
  }

  var toss = 0, may_repeat = @load(edit pieces, items)
  loop {
    if may_repeat { @collapse_runs(edit pieces) }
    if @end == 1 { break }
    toss += 1
    may_repeat = @pair_neighbors(edit pieces, toss)
  }

  pieces.review_packed(@place, @first_id)
  @piece(0)
}

// Parses the items as far as that doesn't depend on what's around them, and adds the pieces to the
// row on the left of its gap.
pub fn Batch.add_to(edit self, edit pieces: Pieces, edit row: Row, items: [Int]) {
  // So few would all be taken off the ends before the first toss.
  if items.size <= 3 {
    for item in items {
      piece = Piece { id: pieces.add_item(item), size: 1 }
      row.add(pieces, :left, piece)
    }

    return
  }

  for chunk in items.chunks(max_size) {
    var toss = 0, may_repeat = @load(edit pieces, chunk)
    loop {
      // A run at either end may go on outside.
      if @first < @end { @hand_over_first(pieces, edit row) }
      if @first < @end { @set_last_aside() }
      if @first == @end { break }
      if may_repeat { @collapse_runs(edit pieces) }

      // The first piece may be paired with one outside unless it leads, and the last if it does.
      toss += 1
      if not @leads(pieces, @first, toss) { @hand_over_first(pieces, edit row) }
      if @first < @end and @leads(pieces, @end - 1, toss) { @set_last_aside() }
      if @first == @end { break }
      may_repeat = @pair_neighbors(edit pieces, toss)
    }

    pieces.review_packed(@place, @first_id)
    while @tail.pop() is some((piece, copies)) { row.add(pieces, :left, piece, copies) }
  }
}

// Does the same with a text's code points, without making a list of them all.
pub fn Batch.add_text_to(edit self, edit pieces: Pieces, edit row: Row, text: Str) {
  var rest = text, items = List<Int>()
  while not rest.is_empty() {
    chunk = rest.first_bytes(max_size)
    items.clear()
    for char in chunk.chars { items.push(Int(char)) }
    @add_to(edit pieces, edit row, items)
    rest = rest[chunk.size..]
  }
}

inline fn Batch.piece(self, at: Int) -> Piece {
  Piece { id: @cells[at].id, size: Int(@cells[at + 1].start) - @cells[at].start }
}

fn Batch.hand_over_first(edit self, pieces: Pieces, edit row: Row) {
  (piece, from) = (@piece(@first), @first)
  while @first < @end and @cells[@first].id == piece.id { @first += 1 }
  row.add(pieces, :left, piece, @first - from)
}

fn Batch.set_last_aside(edit self) {
  (piece, to) = (@piece(@end - 1), @end)
  while @first < @end and @cells[@end - 1].id == piece.id { @end -= 1 }
  @tail.push((piece, to - @end))
}

fn Batch.leads(self, pieces: Pieces, at: Int, toss: Toss) -> Bool {
  coins_at(pieces, @cells[at], toss) & 1 == 1
}

inline fn coins_at(pieces: Pieces, cell: Cell, toss: Toss) -> u16 {
  if cell.coins != 1 { cell.coins } else { with_end(pieces.coins_after(cell.id, toss - 1)) }
}

inline fn with_end(coins: u64) -> u16 { u16(coins | (1 << future)) }

inline fn first_coins(pieces: Pieces, id: Id) -> u16 { with_end(pieces.facts[id].marks.coins()) }

// Makes a cell for each item, and returns whether any two neighbors are equal.
inline fn Batch.load(edit self, edit pieces: Pieces, items: [Int]) -> Bool {
  @cells.grow_to(items.size + 1, Cell { id: 0, start: 0, coins: 0 })
  @merges.grow_to(items.size / 2 + 1, Merge { right: 0, right_start: 0, end: 0 })
  (@first, @end) = (0, items.size)
  (@place, @first_id) = (pieces.pack_list(items), pieces.next_id())

  edit cells = @cells[..=items.size]
  var previous: Id = 0, has_run = false
  for at, item in items {
    id = pieces.add_item(item)
    cells[at] = Cell { id, start: u16(at), coins: first_coins(pieces, id) }
    has_run |= id == previous
    previous = id
  }

  cells[items.size] = Cell { id: 0, start: u16(items.size), coins: 0 }
  has_run
}

fn Batch.collapse_runs(edit self, edit pieces: Pieces) {
  edit cells = @cells[..=@end]
  var at = @first, kept = @first
  while at < cells.size - 1 {
    var cell = cells[at]
    from = at
    at += 1
    while cells[at].id == cell.id and at < cells.size - 1 { at += 1 }
    if at - from > 1 {
      cell.id = pieces.add_run(cell.id, at - from)
      cell.coins = first_coins(pieces, cell.id)
    }

    cells[kept] = cell
    kept += 1
  }

  cells[kept] = cells[at]
  @end = kept
}

// Returns whether any two neighbors may now be equal.
simd fn Batch.pair_neighbors(edit self, edit pieces: Pieces, toss: Toss) -> Bool {
  edit cells = @cells[..=@end]
  edit merges = @merges[..]

  // The coins can't be predicted, so this writes every cell to both lists, and only keeps one.
  var kept = @first, count = 0, previous = 0
  for at in @first..@end {
    cell = cells[at]
    coins = coins_at(pieces, cell, toss)
    is_paired = previous & ~Int(coins) & 1
    cells[kept] = Cell { ..cell, coins: coins >> 1 }
    merges[count] = Merge { right: cell.id, right_start: cell.start, end: u16(kept) }
    (kept, count, previous) = (kept + 1 - is_paired, count + is_paired, Int(coins))
  }

  cells[kept] = cells[@end]
  @end = kept
  for merge in merges[..count] {
    pieces.expect_pair(cells[Int(merge.end) - 1].id, merge.right)
  }

  // A guess has to wait for the hash table, which only pays if many can wait together.
  for edit merge in merges[..if count >= 32 { count } else { 0 }] {
    merge.guess = pieces.guess_pair(cells[Int(merge.end) - 1].id, merge.right)
  }

  var may_repeat = false, last: Id = 0
  for merge in merges[..count] {
    edit cell = cells[Int(merge.end) - 1]
    id = if pieces.shapes.has_parts(merge.guess, cell.id, merge.right) {
      merge.guess
    } else {
      unused = pieces.next_id()
      (found, _) = pieces.add_pair(cell.id, merge.right, Int(merge.right_start - cell.start), toss)
      if found == unused { pieces.pack(found, @place, cell.start) }
      found
    }

    (cell.id, cell.coins) = (id, first_coins(pieces, id))
    may_repeat |= id == last
    last = id
  }

  may_repeat
}
