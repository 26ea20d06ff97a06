// Reads a sequence in either direction, in pieces that are as large as the reader wants.

import ./direction { Direction }
import ./pieces { Id, Pieces }
import ./rule { Round }

// Some copies of one piece, side by side.
pub data Span { id: Id, copies: Int = 1 }

// Up to the end of round `settled`, the span's copies are known not to merge with each other, or
// with what the cursor reads after them.
pub data Entry { span: Span, settled: Round }

// The stack has all that's left to read, with the nearest span last.
pub type Cursor { pub readonly direction: Direction, stack: List<Entry> }

// Starts after the first `skipped` items in this direction. A root of none has no items.
pub fn Cursor.new(pieces: Pieces, root: Id?, direction: Direction, skipped: Int = 0) -> Cursor {
  var cursor = Cursor { direction, stack: [] }, left = skipped
  if root is some(id) {
    cursor.stack.push(Entry { span: Span { id }, settled: pieces.round(id) })
  }

  while left > 0 {
    span = cursor.next().span
    size = pieces.size(span.id)
    if left < size {
      cursor.open(pieces)
    } else {
      copies = min(span.copies, left / size)
      cursor.skip(copies)
      left -= copies * size
    }
  }

  cursor
}

pub fn Cursor.is_done(self) -> Bool { @stack.is_empty() }

pub fn Cursor.next(self) -> Entry {
  require not @is_done()

  @stack[@stack.size - 1]
}

// Moves past some copies of the next piece.
pub fn Cursor.skip(edit self, copies: Int) {
  require not @is_done()

  top = @stack.size - 1
  if copies < @stack[top].span.copies {
    @stack[top].span.copies -= copies
  } else {
    _ = @stack.pop()
  }
}

// Replaces the next piece by its parts. It mustn't be a single item.
pub fn Cursor.open(edit self, pieces: Pieces) {
  require not @is_done()

  id = @next().span.id
  settled = pieces.round(id) - 1
  @skip(1)
  match pieces.shape(id) {
    :item(_) => panic("a single item has no parts")
    :pair(left, right) => {
      (near, far) = if @direction is :forward { (left, right) } else { (right, left) }
      @stack.push(Entry { span: Span { id: far }, settled })
      @stack.push(Entry { span: Span { id: near }, settled })
    }
    :run(base, copies) => @stack.push(Entry { span: Span { id: base, copies }, settled })
  }
}

// The next piece as it was at the end of this round. Unlike `open_to`, this leaves it whole.
pub fn Cursor.peek_at(self, pieces: Pieces, round: Round) -> Id {
  require not @is_done()

  var id = @next().span.id
  while pieces.round(id) > round {
    id = match pieces.shape(id) {
      :item(_) => panic("a single item is from round 0")
      :pair(left, right) => if @direction is :forward { left } else { right }
      :run(base, _) => base
    }
  }

  id
}

// Opens the next piece until it's from this round or an earlier one, and returns its span.
pub fn Cursor.open_to(edit self, pieces: Pieces, round: Round) -> Span {
  require not @is_done()

  while pieces.round(@next().span.id) > round { @open(pieces) }
  @next().span
}

pub fn Cursor.read_item(edit self, pieces: Pieces) -> Int {
  require not @is_done()

  :item(item) = pieces.shape(@open_to(pieces, 0).id) else panic("round 0 has only single items")
  @skip(1)
  item
}
