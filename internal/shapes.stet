// What each piece is made of, in 12 bytes. This is all that a query reads.
//
// A piece doesn't record its own size. A handle has the whole sequence's, and the sizes of the
// parts follow from that on the way down.

import ./packed { Place }
import ./tosses { Side }

pub type Id = u32

// This number stands for no piece at all.
pub const nothing: Id = 0

pub data Piece { id: Id, size: Int }

pub const no_piece: Piece = Piece { id: nothing, size: 0 }

// What a piece is made of. Two pieces are the same only if these are, which is why there are no
// false matches.
// - A pair has two different parts, and its word is the size of the left one. If its items are also
//   packed, the word is negative, and has their place too.
// - A run has its base as both parts, and its word is the number of copies.
// - An item has `nothing` as both parts, and its word is the item.
pub data Parts { left: Id, right: Id, word: Int }

pub inline fn Parts.is_pair(self) -> Bool { @left != @right }

// A packed pair's left part is smaller than this.
const packed_limit = 1 << 12

// This and the next are only for pairs.
pub inline fn Parts.is_packed(self) -> Bool { @word < 0 }

pub inline fn Parts.left_size(self) -> Int {
  @word & if @is_packed() { packed_limit - 1 } else { Int.max_value() }
}

// This and the next three are given the whole piece's size.
pub inline fn Parts.halves(self, size: Int) -> (Piece, Piece) {
  (Piece { id: @left, size: @left_size() }, Piece { id: @right, size: size - @left_size() })
}

// The half on this side, and then the other.
pub inline fn Parts.halves_from(self, side: Side, size: Int) -> (Piece, Piece) {
  (left, right) = @halves(size)
  if side is :left { (left, right) } else { (right, left) }
}

// The half that has this position, and the position in it. A branch here couldn't be predicted.
pub inline fn Parts.half_at(self, size: Int, at: Int) -> (Piece, Int) {
  (left, right) = @halves(size)
  is_right = at >= left.size
  id = if is_right { right.id } else { left.id }
  skipped = if is_right { left.size } else { 0 }
  (Piece { id, size: if is_right { right.size } else { left.size } }, at - skipped)
}

pub inline fn Parts.base(self, size: Int) -> Piece { Piece { id: @left, size: size / @word } }

// Parts as they're stored. A word that doesn't fit is kept in `wide`. Its node then looks like a
// packed pair's with a left size of 0, and has its position there as the offset.
data Node { left: Id, right: Id, word: i32 }

// This many whole nodes of 12 bytes fit in the 64 that a processor fetches from memory at once.
pub const pieces_per_cache_line = 5

inline fn offset_word(offset: Int, left_size: Int) -> i32 {
  claim if 0 <= offset < (1 << 31) / packed_limit and 0 <= left_size < packed_limit {
    result < 0 and offset_in(result) == offset and Int(result) & (packed_limit - 1) == left_size
  }

  i32(Int(i32.min_value()) + offset * packed_limit + left_size)
}

inline fn offset_in(word: i32) -> Int { Int(word & i32.max_value()) / packed_limit }

inline fn is_wide(word: i32) -> Bool {
  claim result == (word < 0 and Int(word) & (packed_limit - 1) == 0)

  word & offset_word(0, packed_limit - 1) == offset_word(0, 0)
}

// An offset counts from the origin of its block of this many pieces.
const block_size = 1024

// A piece's number is its position in `nodes`. For proofs, `all` has the parts as they were pushed,
// and `places` says where the packed pairs are.
pub type Shapes {
  nodes: List<Node>,
  wide: List<Int> = [],
  wide_origins: List<Int> = [],
  packed_origins: List<Place> = [],
  pub readonly all: ProofOnly<List<Parts>>,
  pub readonly places: ProofOnly<List<Place?>>,
}
  claim @all.size == @nodes.size, @places.size == @nodes.size
  claim every id in 0..@nodes.size { @stores(id) }
  // A block has no more wide words than pieces, so their offsets fit.
  claim if @wide_origins.last() is some(origin) {
    0 <= @wide.size - origin <= @nodes.size - block_size * (@wide_origins.size - 1)
  }

pub fn Shapes.new() -> Shapes {
  claim result.all == [Parts { left: nothing, right: nothing, word: 0 }], result.places[0] is none

  Shapes {
    nodes: [Node { left: nothing, right: nothing, word: 0 }],
    all: proof_only([Parts { left: nothing, right: nothing, word: 0 }]),
    places: proof_only([none]),
  }
}

// The number that the next new piece will get.
pub inline fn Shapes.next_id(self) -> Id { Id(@nodes.size) }

pub inline fn Shapes.prefetch(self, id: Int) { @nodes.prefetch(id) }

pub inline fn Shapes.parts(self, id: Id) -> Parts {
  claim id < @all.size, result.left == @all[id].left, result.right == @all[id].right
  claim @all[id].word == if result.is_pair() { result.left_size() } else { result.word }
  claim (result.is_pair() and result.is_packed()) == (@places[id] is not none)

  Node { left, right, word } = @nodes[id]
  Parts { left, right, word: if is_wide(word) { @wide_word(id) } else { Int(word) } }
}

inline fn Shapes.wide_word(self, id: Id) -> Int {
  @wide[@wide_origins[id / block_size] + offset_in(@nodes[id].word)]
}

pub inline fn Shapes.part_on(self, id: Id, side: Side) -> Id {
  if side is :left { @nodes[id].left } else { @nodes[id].right }
}

pub inline fn Shapes.has_parts(self, id: Id, left: Id, right: Id) -> Bool {
  (@nodes[id].left == left) & (@nodes[id].right == right)
}

pub inline fn Shapes.matches(self, id: Id, parts: Parts) -> Bool {
  claim result == @is_made_of(id, parts)

  @has_parts(id, parts.left, parts.right) and (parts.is_pair() or @parts(id).word == parts.word)
}

pub inline fn Shapes.is_run(self, id: Id) -> Bool {
  (@nodes[id].left == @nodes[id].right) & (@nodes[id].left != nothing)
}

pub inline fn Shapes.push(edit self, parts: Parts) {
  proved require if parts.is_pair() { parts.word > 0 }
  claim @all == old @all + [parts], @places == old @places + [none]

  word = if i32.of(parts.word) is some(small) and not is_wide(small) {
    small
  } else {
    keep_wide(edit @wide, edit @wide_origins, @nodes.size / block_size, parts.word)
  }

  @nodes.push(Node { left: parts.left, right: parts.right, word })
  @all = proof_only(@all + [parts])
  @places = proof_only(@places + [none])
}

fn keep_wide(edit wide: List<Int>, edit origins: List<Int>, block: Size, word: Int) -> i32 {
  origins.grow_to(block + 1, wide.size)
  wide.push(word)
  offset_word(wide.size - 1 - origins[block], 0)
}

// Where a packed pair's items are.
pub inline fn Shapes.place(self, id: Id) -> Place {
  claim if @places.get(id) is some(some(place)) { result == place }

  Place { bits: @packed_origins[id / block_size].bits + offset_in(@nodes[id].word) }
}

// Records that a new pair's items start at this index of the packed list. A pair that there's no
// room to say that of is just left as it was.
pub inline fn Shapes.pack(edit self, id: Id, list: Place, index: Int) {
  proved require id < @all.size, @all[id].is_pair()
  claim @all == old @all, @places == (old @places).with_item_at(id, @places[id])
  claim @places[id] == (old @places)[id] or (@places[id] is some(at) and at.is_after(list, index))

  block = Int(id / block_size)
  if block >= @packed_origins.size { @packed_origins.grow_to(block + 1, list) }
  place = list.after(index)
  offset = place.bits - @packed_origins[block].bits
  left_size = Int(@nodes[id].word)
  if 0 < left_size < packed_limit and 0 <= offset < (1 << 31) / packed_limit {
    @nodes[id].word = offset_word(offset, left_size)
    @places = proof_only(@places.with_item_at(id, some(place)))
  }
}

pub fn Shapes.unpack_from(edit self, first: Id) {
  claim @all == old @all
  claim every id in 0..@all.size {
    @places[id] == if id < first { (old @places)[id] } else { none }
  }

  for id in first..@next_id() { @unpack(id) }
}

inline fn Shapes.unpack(edit self, id: Id) {
  claim id < @all.size, @all == old @all, @places == (old @places).with_item_at(id, none)

  parts = @parts(id)
  if parts.is_pair() and parts.is_packed() { @nodes[id].word = i32(parts.left_size()) }
  @places = proof_only(@places.with_item_at(id, none))
}

// A pair's word follows from its parts, so it isn't compared.
pub spec fn Shapes.is_made_of(self, id: Int, parts: Parts) -> Bool {
  own = @all.get(id) else return false
  own.left == parts.left
    and own.right == parts.right
    and (parts.is_pair() or own.word == parts.word)
}

// The node with this number says what `all` and `places` do.
spec fn Shapes.stores(self, id: Int) -> Bool {
  require 0 <= id < @nodes.size, id < @all.size, id < @places.size

  (node, parts) = (@nodes[id], @all[id])
  if node.left != parts.left or node.right != parts.right { return false }
  if parts.is_pair() and parts.word <= 0 { return false }
  if @places[id] is some(place) {
    origin = @packed_origins.get(id / block_size) else return false
    parts.is_pair()
      and node.word < 0
      and Int(node.word) & (packed_limit - 1) == parts.word
      and place.bits == origin.bits + offset_in(node.word)
  } else if is_wide(node.word) {
    origin = @wide_origins.get(id / block_size) else return false
    @wide.get(origin + offset_in(node.word)) == parts.word
  } else {
    node.word == parts.word
  }
}
