// What each piece is made of, in 12 bytes. This is all that a query reads.
//
// A piece doesn't record its own size. A handle has the whole sequence's, and the sizes of the
// parts follow from that on the way down.

import hint
import ./packed { Place }
import ./tosses { Side }

pub type Id = u32

// This number stands for no piece at all.
pub const nothing: Id = 0

pub data Piece { id: Id, size: Int }

pub const no_piece: Piece = Piece { id: nothing, size: 0 }

// What a piece is made of. Two pieces are the same only if these are, which is why there are no
// false matches.
// - A pair has two different parts, and its word is the size of the left one. If its items are also
//   packed, the word is negative, and has their place too.
// - A run has its base as both parts, and its word is the number of copies.
// - An item has `nothing` as both parts, and its word is the item.
pub data Parts { left: Id, right: Id, word: Int }

pub inline fn Parts.is_pair(self) -> Bool { @left != @right }

// A packed pair's left part is smaller than this.
const packed_limit = 1 << 12

// This and the next are only for pairs.
pub inline fn Parts.is_packed(self) -> Bool { @word < 0 }

pub inline fn Parts.left_size(self) -> Int {
  @word & if @is_packed() { packed_limit - 1 } else { Int.max_value() }
}

// This and the next three are given the whole piece's size.
pub inline fn Parts.halves(self, size: Int) -> (Piece, Piece) {
  (Piece { id: @left, size: @left_size() }, Piece { id: @right, size: size - @left_size() })
}

// The half on this side, and then the other.
pub inline fn Parts.halves_from(self, side: Side, size: Int) -> (Piece, Piece) {
  (left, right) = @halves(size)
  if side is :left { (left, right) } else { (right, left) }
}

// The half that has this position, and the position in it. A branch here couldn't be predicted.
pub inline fn Parts.half_at(self, size: Int, at: Int) -> (Piece, Int) {
  (left, right) = @halves(size)
  is_right = at >= left.size
  id = if is_right { right.id } else { left.id }
  skipped = if is_right { left.size } else { 0 }
  (Piece { id, size: if is_right { right.size } else { left.size } }, at - skipped)
}

pub inline fn Parts.base(self, size: Int) -> Piece { Piece { id: @left, size: size / @word } }

// Parts as they're stored. The few words that don't fit are kept in `wide`.
data Node { left: Id, right: Id, word: i32 }

const is_wide = i32.min_value()

// A packed pair's place counts from the origin of its block of this many pieces.
const block_size = 1024

// A piece's number is its position in `nodes`.
pub type Shapes { nodes: List<Node>, wide: Map<Id, Int>, origins: List<Place> }

pub fn Shapes.new() -> Shapes {
  Shapes { nodes: [Node { left: nothing, right: nothing, word: 0 }], wide: Map(), origins: [] }
}

// The number that the next new piece will get.
pub inline fn Shapes.next_id(self) -> Id { Id(@nodes.size) }

pub inline fn Shapes.prefetch(self, id: Int) { @nodes.prefetch(id) }

pub inline fn Shapes.parts(self, id: Id) -> Parts {
  Node { left, right, word } = @nodes[id]
  Parts { left, right, word: if word != is_wide { Int(word) } else { @wide_word(id) } }
}

fn Shapes.wide_word(self, id: Id) -> Int {
  hint.no_inline()
  hint.cold_path()
  @wide.get(id) else panic("a wide word is stored with its node")
}

pub inline fn Shapes.part_on(self, id: Id, side: Side) -> Id {
  if side is :left { @nodes[id].left } else { @nodes[id].right }
}

pub inline fn Shapes.has_parts(self, id: Id, left: Id, right: Id) -> Bool {
  (@nodes[id].left == left) & (@nodes[id].right == right)
}

pub inline fn Shapes.is_run(self, id: Id) -> Bool {
  (@nodes[id].left == @nodes[id].right) & (@nodes[id].left != nothing)
}

pub inline fn Shapes.push(edit self, parts: Parts) {
  word = i32.of(parts.word) else is_wide
  if word == is_wide { @keep_wide(parts.word) }
  @nodes.push(Node { left: parts.left, right: parts.right, word })
}

fn Shapes.keep_wide(edit self, word: Int) {
  hint.no_inline()
  @wide[@next_id()] = word
}

// Where a packed pair's items are.
pub inline fn Shapes.place(self, id: Id) -> Place {
  offset = (Int(@nodes[id].word) & Int(i32.max_value())) / packed_limit
  Place { bits: @origins[id / block_size].bits + offset }
}

// Records that a new pair's items start at this index of the packed list. A pair that there's no
// room to say that of is just left as it was.
pub inline fn Shapes.pack(edit self, id: Id, list: Place, index: Int) {
  block = Int(id / block_size)
  if block >= @origins.size { @origins.grow_to(block + 1, list) }
  offset = list.after(index).bits - @origins[block].bits
  left_size = Int(@nodes[id].word)
  if 0 < left_size < packed_limit and 0 <= offset < (1 << 31) / packed_limit {
    @nodes[id].word = i32(Int(is_wide) + offset * packed_limit + left_size)
  }
}

pub fn Shapes.unpack_from(edit self, first: Id) {
  for id in first..@next_id() {
    parts = @parts(id)
    if parts.is_pair() and parts.is_packed() { @nodes[id].word = i32(parts.left_size()) }
  }
}

// Each of the older numbers still has the same parts.
pub spec fn Shapes.extends(self, older: Shapes) -> Bool {
  older.nodes.is_prefix_of(@nodes)
    and older.wide.entry_list().is_prefix_of(@wide.entry_list())
    and older.origins.is_prefix_of(@origins)
}
