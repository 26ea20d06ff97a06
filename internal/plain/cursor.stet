// Reads a sequence in either direction, in pieces that are as large as the reader wants.

part proofs/cursor

import ../direction { Direction }
import ./pieces { Id, Pieces }
import ../rule { Round }
import ./trees { Tree, repeated, stay_apart }

// Some copies of one piece, side by side.
pub data Span { id: Id, copies: Int = 1 }

// Up to the end of round `settled`, the span's copies are known not to merge with each other, or
// with what the cursor reads after them.
pub data Entry { span: Span, settled: Round }

// A whole sequence has nothing after it to merge with.
const last_round: Round = 1 << 56

// The stack has all that's left to read, with the nearest span last.
pub type Cursor { pub readonly direction: Direction, stack: List<Entry> }

// Starts after the first `skipped` items in this direction. A root of none has no items.
pub fn Cursor.new(pieces: Pieces, root: Id?, direction: Direction, skipped: Int = 0) -> Cursor {
  spec all = pieces.items(root)
  proved require root is none or (root is some(id) and pieces.has(id))
  proved require 0 <= skipped <= all.size
  claim result.direction == direction, result.is_sound(pieces)
  claim result.items(pieces) == direction.without_first(all, skipped)
  claim if skipped == 0 and not result.is_done() { result.next().settled == last_round }

  var cursor = Cursor { direction, stack: [] }, left = skipped
  if root is some(id) { cursor.push(pieces, Span { id }, last_round) }

  while left > 0 {
    invariant cursor.direction == direction, cursor.is_sound(pieces), 0 <= left <= skipped
    invariant cursor.items(pieces) == direction.without_first(all, skipped - left)

    span = cursor.next().span
    size = pieces.size(span.id)
    if left < size {
      cursor.open(pieces)
    } else {
      copies = min(span.copies, left / size)
      prove 0 < copies and copies * size <= left
      cursor.skip(copies)
      left -= copies * size
    }
  }

  cursor
}

pub fn Cursor.is_done(self) -> Bool { @stack.is_empty() }

pub fn Cursor.next(self) -> Entry {
  require not @is_done()

  @stack[@stack.size - 1]
}

// Moves past some copies of the next piece.
pub fn Cursor.skip(edit self, copies: Int) {
  require not @is_done()
  spec entry = (old self).next()
  proved require 0 < copies <= entry.span.copies
  claim @direction == old @direction
  claim every pieces: Pieces {
    if (old self).is_sound(pieces) {
      @is_sound(pieces)
        and @stays_clear(pieces, pieces.tree(entry.span.id), entry.settled)
        and (old self).items(pieces)
          == @direction.join(repeated(pieces.items(entry.span.id), copies), @items(pieces))
    }
  } by {
    skipping(pieces, @direction, old @stack, @stack, copies)
  }

  top = @stack.size - 1
  if copies < @stack[top].span.copies {
    @stack[top].span.copies -= copies
  } else {
    _ = @stack.pop()
  }
}

// Replaces the next piece by its parts. It mustn't be a single item.
pub fn Cursor.open(edit self, pieces: Pieces) {
  require not @is_done()
  spec whole = (old self).next_tree(pieces)
  proved require @is_sound(pieces), whole.round() > 0
  claim @direction == old @direction, @is_sound(pieces), @items(pieces) == (old self).items(pieces)
  claim not @is_done(), @next().settled == whole.round() - 1
  claim @next_tree(pieces) == whole.edge(@direction, whole.round() - 1)

  id = @next().span.id
  settled = pieces.round(id) - 1
  spec was_settled = @next().settled
  @skip(1)
  proof still_clear(pieces, self, whole, was_settled, settled)
  match pieces.shape(id) {
    :item(_) => panic("a single item has no parts")
    :pair(left, right) => {
      (near, far) = if @direction is :forward { (left, right) } else { (right, left) }
      @push(pieces, Span { id: far }, settled)
      @push(pieces, Span { id: near }, settled)
    }
    :run(base, copies) => @push(pieces, Span { id: base, copies }, settled)
  }
}

// The table is only here for the claims.
fn Cursor.push(edit self, _pieces: Pieces, span: Span, settled: Round) {
  proved require @is_sound(_pieces), span.is_settled(_pieces, settled)
  proved require @stays_clear(_pieces, _pieces.tree(span.id), settled)
  claim @direction == old @direction, @is_sound(_pieces)
  claim not @is_done(), @next() == Entry { span, settled }
  claim @items(_pieces) == @direction.join(span.items(_pieces), (old self).items(_pieces))

  @stack.push(Entry { span, settled })
}

// The next piece as it was at the end of this round. Unlike `open_to`, this leaves it whole.
pub fn Cursor.peek_at(self, pieces: Pieces, round: Round) -> Id {
  require not @is_done()
  spec edge = @next_tree(pieces).edge(@direction, round)
  proved require @is_sound(pieces)
  claim pieces.has(result), pieces.tree(result) == edge

  var id = @next().span.id
  while pieces.round(id) > round {
    invariant pieces.has(id), pieces.tree(id).edge(@direction, round) == edge

    id = match pieces.shape(id) {
      :item(_) => panic("a single item is from round 0")
      :pair(left, right) => if @direction is :forward { left } else { right }
      :run(base, _) => base
    }
  }

  id
}

// Opens the next piece until it's from this round or an earlier one, and returns its span.
pub fn Cursor.open_to(edit self, pieces: Pieces, round: Round) -> Span {
  require not @is_done()
  spec edge = (old self).next_tree(pieces).edge(old @direction, round)
  proved require @is_sound(pieces)
  claim @direction == old @direction, @is_sound(pieces), @items(pieces) == (old self).items(pieces)
  claim not @is_done(), result == @next().span, @next_tree(pieces) == edge
  claim @next().settled >= min(round, (old self).next().settled)

  while pieces.round(@next().span.id) > round {
    invariant @next_tree(pieces).edge(@direction, round) == edge

    @open(pieces)
  }

  @next().span
}

pub fn Cursor.read_item(edit self, pieces: Pieces) -> Int {
  require not @is_done()
  proved require @is_sound(pieces)
  claim @direction == old @direction, @is_sound(pieces)
  claim (old self).items(pieces) == @direction.join([result], @items(pieces))

  :item(item) = pieces.shape(@open_to(pieces, 0).id) else panic("round 0 has only single items")
  @skip(1)
  item
}

// The claims above are written in terms of these.

pub spec fn Span.items(self, pieces: Pieces) -> [Int] { repeated(pieces.items(@id), @copies) }

// The copies are whole pieces at the end of this round, and haven't merged with each other.
pub spec fn Span.is_settled(self, pieces: Pieces, round: Round) -> Bool {
  tree = pieces.tree(@id)
  pieces.has(@id)
    and tree.round() <= round
    and (@copies == 1 or (@copies > 1 and stay_apart(pieces.seed, tree, tree, round)))
}

// The items that are left to read, in the sequence's own order.
pub spec fn Cursor.items(self, pieces: Pieces) -> [Int] { stack_items(pieces, @direction, @stack) }

pub spec fn Cursor.is_sound(self, pieces: Pieces) -> Bool { is_sound(pieces, @direction, @stack) }

pub spec fn Cursor.next_tree(self, pieces: Pieces) -> Tree {
  require not @is_done()

  pieces.tree(@next().span.id)
}

// If `near` came just before the cursor, no round up to this one would merge the cursor's pieces
// with it, or with each other.
pub spec fn Cursor.stays_clear(self, pieces: Pieces, near: Tree, round: Round) -> Bool {
  stays_clear(pieces, @direction, @stack, near, round)
}
