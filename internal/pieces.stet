// The table that gives each distinct piece one number. Pieces are only ever added to it.
//
// `add_item`, `add_run` and `add_pair` each look for a piece with the same parts, by `number` or
// `number_pair`. If there's none, that files it under the next number, and `push` then stores it.
//
// The table's other jobs are in pieces/:
// - tracks.stet works out the coins along a piece's edges.
// - eras.stet works out the fingerprints and coins of later eras.
// - packing.stet keeps the packed lists.
// - prefetching.stet has hints for the processor's cache.

part pieces/eras, pieces/packing, pieces/prefetching, pieces/tracks, proofs/pieces

import ./numbering { Numbering }
import ./packed { Packed, Place }
import ./plain/trees { Tree, first_merge_in }
import ./proofs/edges { are_coins, are_own_coins, can_repeat }
import ./rule { Salts }
import ./shapes { Id, Parts, Piece, Shapes, nothing, pieces_per_cache_line }
import ./tosses { Marks, Side, Toss, future, last_birth, max_link, past }

// What parsing needs to know about a piece. The fingerprint is the first era's.
pub data Facts { fingerprint: u64, marks: Marks }

// A piece's number is its position in `shapes` and in `facts`.
//
// Most pairs that an edit makes have a part that was only just made, and never need the hash table.
// A pair is filed under the newer of its two parts, and the first that's filed under a piece is
// found by that piece's link. Only the others are in `numbering`, with the runs and large items.
//
// For proofs, `known` has the tree that each number stands for.
pub type Pieces {
  pub readonly seed: u64,
  salts: Salts,
  pub readonly shapes: Shapes,
  pub readonly facts: List<Facts>,
  pub readonly packed: Packed,
  numbering: Numbering,
  byte_ids: [Id; 256],
  pub readonly known: ProofOnly<List<Tree>>,
  pub readonly last_list: ProofOnly<PackedList>,
}
  claim @salts == Salts.new(@seed, 0)
  claim 0 < @known.size <= 1 << 32, @facts.size == @known.size, @shapes.all.size == @known.size
  claim @shapes.all[0].left == nothing, @shapes.all[0].right == nothing
  claim @facts[0].fingerprint == 0, @facts[0].marks.born() == 0xffff
  claim are_sound(@seed, @shapes.all, @known)
  claim are_described(@seed, @facts, @known)
  claim are_findable(@facts, @numbering, @shapes.all)
  claim are_packed(@packed, @shapes.places, @known, @last_list)
  claim every byte, id in @byte_ids { id == nothing or @known.get(id) == some(Tree.item(byte)) }

pub fn Pieces.new(seed: u64) -> Pieces {
  claim result.seed == seed, result.count() == 0

  // `nothing` is born last, so that no track seems to cover it.
  facts = Facts { fingerprint: 0, marks: Marks.new(0xffff, 0, 0, 0) }
  Pieces {
    seed,
    salts: Salts.new(seed, 0),
    shapes: Shapes.new(),
    facts: [facts],
    packed: Packed.new(),
    numbering: Numbering.new(seed),
    byte_ids: [nothing; 256],
    known: proof_only([Tree.item(0)]),
    last_list: proof_only(PackedList { place: Place { bits: 0 }, first_id: nothing, items: [] }),
  }
}

pub fn Pieces.count(self) -> Size { @facts.size - 1 }

// The number that the next new piece will get.
pub inline fn Pieces.next_id(self) -> Id { @shapes.next_id() }

pub inline fn Pieces.add_item(edit self, item: Int) -> Id {
  claim @adds_to(old self), @has(result), @tree(result) == :item(item)
  claim @count() <= (old self).count() + 1

  if 0 <= item < 256 and @byte_ids[item] != nothing {
    @byte_ids[item]
  } else {
    @add_rare_item(item)
  }
}

fn Pieces.add_rare_item(edit self, item: Int) -> Id {
  claim @adds_to(old self), @has(result), @tree(result) == :item(item)
  claim @count() <= (old self).count() + 1

  parts = Parts { left: nothing, right: nothing, word: item }
  id = @number(parts)
  proof if @has(id) { same_parts_same_tree(self, id, parts, :item(item)) }
  if id == @next_id() {
    @push(parts, @salts.of_item(item), 0, 0, 0, proof_only(Tree.item(item)))
  }

  if 0 <= item < 256 { @byte_ids[item] = id }
  id
}

pub fn Pieces.add_run(edit self, base: Id, count: Int) -> Id {
  spec copied = (old self).tree(base)
  proved require @has(base), can_repeat(@seed, copied), count >= 2
  claim @adds_to(old self), @has(result)
  claim @count() <= (old self).count() + 1
  claim @tree(result) is :run(round, part, copies)
    and round == copied.round() + 1
    and part == copied
    and copies == count

  parts = Parts { left: base, right: base, word: count }
  id = @number(parts)
  proof facts_are_right(self, base)
  spec run = Tree.run(copied.round() + 1, copied, count)
  proof if @has(id) { same_parts_same_tree(self, id, parts, run) }
  if id == @next_id() {
    Facts { fingerprint, marks } = @facts[base]
    (left, right) = (marks.track(:left), marks.track(:right))
    @push(parts, @salts.of_run(fingerprint, count), marks.born(), left, right, proof_only(run))
  }

  id
}

// Returns the pair's number and marks. Only the parts are compared, because the same ones always
// merge in the same toss.
pub inline fn Pieces.add_pair(
  edit self,
  left: Id,
  right: Id,
  left_size: Int,
  toss: Toss,
) -> (Id, Marks) {
  spec pair = Tree.pair(2 * toss, (old self).tree(left), (old self).tree(right))
  proved require @has(left), @has(right), left_size == @items(left).size
  proved require first_merge_in(@seed, @tree(left), @tree(right), 2 * toss)
  claim @count() <= (old self).count() + 1
  claim @adds_to(old self),
    @has(result.0),
    @tree(result.0) == pair,
    are_marks_of(@seed, result.1, pair)

  parts = Parts { left, right, word: left_size }
  id = @number_pair(parts)
  proof if @has(id) {
    same_parts_same_tree(self, id, parts, pair)
    facts_are_right(self, id)
  }

  if id != @next_id() { return (id, @facts[id].marks) }

  proof {
    facts_are_right(self, left)
    facts_are_right(self, right)
  }

  fingerprint = @salts.of_pair(@facts[left].fingerprint, @facts[right].fingerprint)
  tracks = (@track_up_to(left, :left, toss), @track_up_to(right, :right, toss))
  (id, @push(parts, fingerprint, toss, tracks.0, tracks.1, proof_only(pair)))
}

// Finds a run or an item, or else files it under the next number.
fn Pieces.number(edit self, parts: Parts) -> Id {
  proved require not parts.is_pair()
  claim @has_table_of(old self), @is_number_for(parts, result)

  hash = @numbering.hash(parts)
  id = @numbering.find(@shapes, hash, parts)
  if id != nothing { return id }

  @numbering.add(@shapes, hash, @next_id())
  @next_id()
}

// Finds a pair, or else files it under the next number.
inline fn Pieces.number_pair(edit self, parts: Parts) -> Id {
  proved require parts.is_pair()
  claim @has_table_of(old self), @is_number_for(parts, result)

  (left, right) = (parts.left, parts.right)
  (newer, unused) = (max(left, right), @next_id())
  marks = @facts[newer].marks
  linked = newer + Id(marks.link())
  if linked != newer and @shapes.has_parts(linked, left, right) { return linked }

  if marks.has_unlinked_parents() {
    id = @numbering.find(@shapes, @numbering.pair_hash(left, right), parts)
    if id != nothing { return id }
  }

  proof unfold are_findable(@facts, @numbering, @shapes.all)
  prove every id: Id { id == nothing or not @shapes.is_made_of(id, parts) } by {
    entry_is_sound(self, id)
    unfold numbering.hash_of(@numbering.seed, @shapes.all[id])
  }

  @file_pair(parts, marks, unused)
  unused
}

// `marks` are the newer part's.
inline fn Pieces.file_pair(edit self, parts: Parts, marks: Marks, id: Id) {
  proved require parts.is_pair(), id == @known.size
  proved require @facts.get(max(parts.left, parts.right)) is some(facts)
    and identical(facts.marks, marks)
  claim @has_table_of(old self), is_findable(@facts, @numbering, parts, id)

  newer = max(parts.left, parts.right)
  if marks.link() == 0 and id - newer <= max_link {
    @facts[newer].marks.set_link(Int(id - newer))
  } else {
    @facts[newer].marks.note_unlinked_parent()
    @numbering.add(@shapes, @numbering.pair_hash(parts.left, parts.right), id)
  }

  proof {
    unfold numbering.hash_of(@numbering.seed, parts)
    filing_loses_nothing(old self, newer, @facts, @numbering)
  }
}

// Stores the piece that was just filed under the next number. `left` and `right` are the tracks of
// its edges up to its birth.
inline fn Pieces.push(
  edit self,
  parts: Parts,
  fingerprint: u64,
  born: Toss,
  left: u64,
  right: u64,
  tree: ProofOnly<Tree>,
) -> ignorable Marks {
  proved require @known.size < 1 << 32, @is_number_for(parts, Id(@known.size))
  proved require @builds(parts, tree), tree.follows_rule(@seed)
  proved require if parts.is_pair() { parts.word == @items(parts.left).size }
  proved require fingerprint == tree.fingerprint(@salts), born == tree.round() / 2
  proved require @are_tracks_up_to(parts, born, left, right)
  claim @adds_to(old self), @known == old @known + [tree], are_marks_of(@seed, result, tree)

  marks = @marks_at_birth(parts, fingerprint, born, left, right, tree)
  proof {
    still_sound(self, parts, tree)
    still_described(self, Facts { fingerprint, marks }, tree)
    still_findable(self, Facts { fingerprint, marks }, parts, Id(@known.size))
  }

  @shapes.push(parts)
  @facts.push(Facts { fingerprint, marks })
  @known = proof_only(@known + [tree])
  marks
}

// These read what a number stands for.

pub inline fn Pieces.parts(self, id: Id) -> Parts {
  claim if @has(id) {
    @builds(result, @tree(id)) and result.right < id
  } else {
    result.left == nothing and result.right == nothing
  }

  claim if result.is_pair() { result.left_size() == @items(result.left).size }
  claim (result.is_pair() and result.is_packed()) == @is_packed(id)

  proof entry_is_sound(self, id)

  @shapes.parts(id)
}

// The same, with a claim that's about items and sizes, which is all that a query needs.
pub inline fn Pieces.parts_of(self, piece: Piece) -> Parts {
  proved require @fits(piece)
  claim @are_parts_of(result, piece),
    (result.is_pair() and result.is_packed()) == @is_packed(piece.id)

  proof edges.run_of_copies(@seed, @tree(piece.id))

  @parts(piece.id)
}

// The item of a piece that has only one.
pub inline fn Pieces.item(self, id: Id) -> Int {
  proved require @has(id), @items(id).size == 1
  claim @items(id) == [result]

  @parts_of(Piece { id, size: 1 }).word
}

pub inline fn Pieces.born(self, id: Id) -> Toss {
  claim id < @known.size
  claim if @has(id) { result == @birth(id) and result <= last_birth } else { result == 0xffff }

  @facts[id].marks.born()
}

// The round that made the piece. Its parts were made in earlier rounds.
pub inline fn Pieces.round(self, id: Id) -> Int {
  claim if @has(id) { result == @tree(id).round() }

  2 * @born(id) + Int(@shapes.is_run(id))
}

pub inline fn Pieces.part_on(self, id: Id, side: Side) -> Id {
  proved require @has(id), @tree(id).round() > 0
  claim @has(result), @tree(result) == @tree(id).edge(edges.from_side(side), @tree(id).round() - 1)

  proof entry_is_sound(self, id)
  @shapes.part_on(id, side)
}

// Claims are written in terms of these.

pub spec fn Pieces.has(self, id: Id) -> Bool { 0 < id < @known.size }

// The tree that a number stands for. The result for a number that isn't in use means nothing.
pub spec fn Pieces.tree(self, id: Id) -> Tree {
  claim result.follows_rule(@seed), result.items().size > 0

  if not @has(id) { return :item(0) }
  entry_is_sound(self, id)
  trees.has_items(@seed, @known[id])
  @known[id]
}

pub spec fn Pieces.items(self, id: Id) -> [Int] {
  if id == nothing { [] } else { @tree(id).items() }
}

pub spec fn Pieces.birth(self, id: Id) -> Int { @tree(id).round() / 2 }

// The piece is in the table or is `no_piece`, and its size is right.
pub spec fn Pieces.fits(self, piece: Piece) -> Bool {
  piece.id < @known.size and piece.size == @items(piece.id).size
}

pub spec fn Pieces.builds(self, parts: Parts, tree: Tree) -> Bool { is_built(@known, parts, tree) }

pub spec fn Pieces.are_parts_of(self, parts: Parts, piece: Piece) -> Bool {
  (all, left) = (@items(piece.id), @items(parts.left))
  if piece.size <= 1 {
    return not parts.is_pair() and (piece.size == 0 or all == [parts.word])
  }

  @has(parts.left)
    and @has(parts.right)
    and if parts.is_pair() {
      all == left + @items(parts.right) and parts.left_size() == left.size
    } else {
      parts.word >= 2
        and all == trees.repeated(left, parts.word)
        and piece.size / parts.word == left.size
    }
}

// Each of the older table's numbers still stands for the same piece.
pub spec fn Pieces.extends(self, older: Pieces) -> Bool {
  @seed == older.seed and older.known.size <= @known.size and every id: Id {
    if id < older.known.size { @tree(id) == older.tree(id) }
  }
}

pub spec fn Pieces.adds_to(self, older: Pieces) -> Bool {
  @extends(older) and @last_list == older.last_list
}

pub spec fn are_marks_of(seed: u64, marks: Marks, tree: Tree) -> Bool {
  marks.born() == tree.round() / 2
    and marks.born() <= last_birth
    and are_coins(seed, tree, :left, marks.born() - past, past + future, marks.track(:left))
    and are_coins(seed, tree, :right, marks.born() - past, past + future, marks.track(:right))
}

pub proof fn same_items_same_id(pieces: Pieces, one: Id, other: Id) {
  require one < pieces.known.size, other < pieces.known.size
  claim if pieces.items(one) == pieces.items(other) { one == other }

  if pieces.tree(one).items() == pieces.tree(other).items() {
    trees.trees_are_unique(pieces.seed, pieces.tree(one), pieces.tree(other))
  }
}
