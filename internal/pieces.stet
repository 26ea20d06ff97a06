// The table that gives each distinct piece one number. Pieces are only ever added to it.
//
// A piece doesn't record its own size. A handle has the whole sequence's, and the sizes of the
// parts follow from that on the way down.

import hint
import splitmix { mix }
import ./numbering { Numbering }
import ./packed { Packed, Place }
import ./plain/trees { Tree }
import ./rule { Salts }
import ./tosses { Marks, Side, Toss, future, max_link, past }

pub type Id = u32

// This number stands for no piece at all.
pub const nothing: Id = 0

pub data Piece { id: Id, size: Int }

pub const no_piece: Piece = Piece { id: nothing, size: 0 }

// What a piece is made of. Two pieces are the same only if these are, which is why there are no
// false matches.
// - A pair has two different parts, and its word is the size of the left one. If its items are also
//   packed, the word is negative, and has their place too.
// - A run has its base as both parts, and its word is the number of copies.
// - An item has `nothing` as both parts, and its word is the item.
pub data Parts { left: Id, right: Id, word: Int }

pub inline fn Parts.is_pair(self) -> Bool { @left != @right }

// A packed pair's left part is smaller than this.
const packed_limit = 1 << 16

pub inline fn packed_word(left_size: u16, place: Place) -> Int {
  Int.min_value() + place.bits * packed_limit + left_size
}

// This and the next two are only for pairs.
pub inline fn Parts.is_packed(self) -> Bool { @word < 0 }

pub inline fn Parts.place(self) -> Place {
  Place { bits: (@word & Int.max_value()) / packed_limit }
}

pub inline fn Parts.left_size(self) -> Int {
  @word & if @is_packed() { packed_limit - 1 } else { Int.max_value() }
}

pub inline fn Parts.on(self, side: Side) -> Id {
  if side is :left { @left } else { @right }
}

// This and the next three are given the whole piece's size.
pub inline fn Parts.halves(self, size: Int) -> (Piece, Piece) {
  (Piece { id: @left, size: @left_size() }, Piece { id: @right, size: size - @left_size() })
}

// The half on this side, and then the other.
pub inline fn Parts.halves_from(self, side: Side, size: Int) -> (Piece, Piece) {
  (left, right) = @halves(size)
  if side is :left { (left, right) } else { (right, left) }
}

// The half that has this position, and the position in it. A branch here couldn't be predicted.
pub inline fn Parts.half_at(self, size: Int, at: Int) -> (Piece, Int) {
  (left, right) = @halves(size)
  is_right = at >= left.size
  id = if is_right { right.id } else { left.id }
  skipped = if is_right { left.size } else { 0 }
  (Piece { id, size: if is_right { right.size } else { left.size } }, at - skipped)
}

pub inline fn Parts.base(self, size: Int) -> Piece { Piece { id: @left, size: size / @word } }

// What parsing needs to know about a piece. The fingerprint is the first era's.
pub data Facts { fingerprint: u64, marks: Marks }

// A piece's number is its position in both lists. Queries only read `parts`.
//
// Most pairs that an edit makes have a part that was only just made, and never need the hash table.
// A pair is filed under the newer of its two parts, and the first that's filed under a piece is
// found by that piece's link. Only the others are in `numbering`, with the runs and large items.
pub type Pieces {
  pub readonly seed: u64,
  salts: Salts,
  pub readonly parts: List<Parts>,
  pub readonly facts: List<Facts>,
  pub packed: Packed,
  numbering: Numbering,
  byte_ids: [Id; 256],
}
  claim @salts == Salts.new(@seed, 0)

pub fn Pieces.new(seed: u64) -> Pieces {
  // `nothing` is born last, so that no track seems to cover it.
  facts = Facts { fingerprint: 0, marks: Marks.new(0xffff, 0, 0, 0) }
  Pieces {
    seed,
    salts: Salts.new(seed, 0),
    parts: [Parts { left: nothing, right: nothing, word: 0 }],
    facts: [facts],
    packed: Packed.new(),
    numbering: Numbering.new(),
    byte_ids: [nothing; 256],
  }
}

pub fn Pieces.count(self) -> Size { @parts.size - 1 }

// The number that the next new piece will get.
pub inline fn Pieces.next_id(self) -> Id { Id(@parts.size) }

pub inline fn Pieces.born(self, id: Id) -> Toss { @facts[id].marks.born() }

// Starts loading the pieces that were numbered just before this one. An edit numbers its pieces
// from the cut up, so a walk down from the last of them is likely to want those.
pub inline fn Pieces.expect_walk(self, root: Id) {
  for before in 0..32 by 4 { @parts.prefetch(Int(root) - before) }
}

// Starts loading a piece that's beside an edit's path, which may be paired or opened.
pub inline fn Pieces.expect_sibling(self, id: Id) {
  @facts.prefetch(id)
  @parts.prefetch(id)
}

// The round that made the piece. Its parts were made in earlier rounds.
pub inline fn Pieces.round(self, id: Id) -> Int {
  parts = @parts[id]
  2 * @born(id) + Int(not parts.is_pair() and parts.left != nothing)
}

pub inline fn Pieces.add_item(edit self, item: Int) -> Id {
  if 0 <= item < 256 and @byte_ids[item] != nothing {
    @byte_ids[item]
  } else {
    @add_rare_item(item)
  }
}

fn Pieces.add_rare_item(edit self, item: Int) -> Id {
  hint.no_inline()
  parts = Parts { left: nothing, right: nothing, word: item }
  id = @number(parts)
  if id == @parts.size { @push(parts, @salts.of_item(item), 0, 0, 0) }
  if 0 <= item < 256 { @byte_ids[item] = id }
  id
}

pub fn Pieces.add_run(edit self, base: Id, count: Int) -> Id {
  parts = Parts { left: base, right: base, word: count }
  id = @number(parts)
  if id == @parts.size {
    Facts { fingerprint, marks } = @facts[base]
    (left, right) = (marks.track(:left), marks.track(:right))
    @push(parts, @salts.of_run(fingerprint, count), marks.born(), left, right)
  }

  id
}

// Starts loading what `add_pair` may need.
pub inline fn Pieces.expect_pair(self, left: Id, right: Id) {
  @numbering.prefetch(@hash(left, right))
}

// Returns the pair's likeliest number, without a branch, and starts loading that piece.
pub inline fn Pieces.guess_pair(self, left: Id, right: Id) -> Id {
  newer = max(left, right)
  id = @numbering.guess(@hash(left, right), newer + Id(@facts[newer].marks.link()))
  @expect_sibling(id)
  id
}

// Only the parts are compared, because the same ones always merge in the same toss.
pub inline fn Pieces.add_pair(edit self, left: Id, right: Id, word: Int, toss: Toss) -> Id {
  (newer, unused) = (max(left, right), @next_id())
  marks = @facts[newer].marks
  if marks.link() != 0 and @has_parts(newer + Id(marks.link()), left, right) {
    return newer + Id(marks.link())
  }

  if marks.has_unlinked_parents() {
    id = @numbering.find(@hash(left, right), other => @has_parts(other, left, right))
    if id != nothing { return id }
  }

  if marks.link() == 0 and unused - newer <= max_link {
    @facts[newer].marks.set_link(Int(unused - newer))
  } else {
    @facts[newer].marks.note_unlinked_parent()
    @numbering.add(@hash(left, right), unused)
  }

  fingerprint = @salts.of_pair(@facts[left].fingerprint, @facts[right].fingerprint)
  tracks = (@track_up_to(left, :left, toss), @track_up_to(right, :right, toss))
  @push(Parts { left, right, word }, fingerprint, toss, tracks.0, tracks.1)
  unused
}

// A packed list is only worth its memory if there's a new piece for every so many of its bytes.
const max_bytes_per_piece = 32

// Takes back the last packed list, if the pieces from `first` on are too few to be worth it. So
// adding a list that the store already has, or one long run, takes no more memory than its pieces.
pub fn Pieces.review_packed(edit self, place: Place, first: Id) {
  if @packed.bytes_from(place) <= max_bytes_per_piece * (@parts.size - first) { return }
  @packed.remove_from(place)
  for edit parts in @parts[first..] {
    if parts.is_pair() { parts.word = parts.left_size() }
  }
}

pub inline fn Pieces.has_parts(self, id: Id, left: Id, right: Id) -> Bool {
  (@parts[id].left == left) & (@parts[id].right == right)
}

inline fn Pieces.hash(self, left: Id, right: Id) -> u64 {
  key = ((u64(left) << 32) | u64(right)) ^ @seed
  (key *% splitmix.increment) ^ key.mul_high(splitmix.increment).swap_bytes()
}

// Finds a run or an item, or else files it under the next number.
fn Pieces.number(edit self, parts: Parts) -> Id {
  hash = mix(@hash(parts.left, parts.right) ^ u64.wrap(parts.word))
  id = @numbering.find(hash, other => @parts[other] == parts)
  if id != nothing { return id }
  @numbering.add(hash, @next_id())
  @next_id()
}

inline fn Pieces.push(
  edit self,
  parts: Parts,
  fingerprint: u64,
  born: Toss,
  left: u64,
  right: u64,
) {
  id = @next_id()
  @parts.push(parts)
  coins = if tosses.are_in_first_era(born) {
    tosses.coins_after(fingerprint, born)
  } else {
    @late_coins(id, born)
  }

  @facts.push(Facts { fingerprint, marks: Marks.new(born, left, coins, right) })
}

// The piece's coins for the `future` tosses after this one.
pub simd fn Pieces.coins_after(self, id: Id, toss: Toss) -> u64 {
  hint.no_inline()
  if not tosses.are_in_first_era(toss) { return @late_coins(id, toss) }
  tosses.coins_after(@facts[id].fingerprint, toss)
}

// The piece's track on this side, moved along so that its past ends with this toss.
inline fn Pieces.track_up_to(self, id: Id, side: Side, toss: Toss) -> u64 {
  marks = @facts[id].marks
  age = toss - marks.born()
  if 0 <= age <= future { marks.track(side) >> age } else { @long_track_up_to(id, side, toss) }
}

fn Pieces.long_track_up_to(self, id: Id, side: Side, toss: Toss) -> u64 {
  hint.no_inline()
  var track = @facts[id].marks.track(side), end = @born(id)
  while toss - end > future {
    end += future
    track = (track >> future) | (@coins_after(id, end) << past)
  }

  track >> (toss - end)
}

// Only a fingerprint collision gets as far as needing this.
fn Pieces.late_coins(self, id: Id, toss: Toss) -> u64 {
  hint.no_inline()
  var coins: u64 = 0, fingerprint: u64 = 0
  for i in 0..future {
    round = 2 * (toss + 1 + i)
    if i == 0 or rule.era(round) != rule.era(round - 2) {
      var known = Map<Id, u64>()
      fingerprint = @fingerprint_with(Salts.new(@seed, rule.era(round)), id, edit known)
    }

    coins |= u64(Int(rule.leads(fingerprint, round))) << i
  }

  coins
}

// Works out a fingerprint for any era, visiting each distinct part of the piece once.
// allow(may-not-terminate): each part is from an earlier round, and there are only hundreds of those.
fn Pieces.fingerprint_with(self, salts: Salts, id: Id, edit known: Map<Id, u64>) -> u64 {
  parts = @parts[id]
  if parts.left == nothing { return salts.of_item(parts.word) }
  if known.get(id) is some(found) { return found }

  first = @fingerprint_with(salts, parts.left, edit known)
  fingerprint = if parts.is_pair() {
    salts.of_pair(first, @fingerprint_with(salts, parts.right, edit known))
  } else {
    salts.of_run(first, parts.word)
  }

  known[id] = fingerprint
  fingerprint
}

// The claims in sequences.stet are written in terms of these.

// The tree that a number stands for. The result for a number that isn't in use means nothing.
pub spec fn Pieces.tree(self, id: Id) -> Tree {
  decreases id

  if id >= @parts.size or id >= @facts.size { return :item(0) }
  Parts { left, right, word } = @parts[id]
  if left == nothing or left >= id or right >= id { return :item(word) }
  round = 2 * @born(id)
  if left != right {
    :pair(round, @tree(left), @tree(right))
  } else {
    :run(round + 1, @tree(left), word)
  }
}

pub spec fn Pieces.items(self, id: Id) -> [Int] {
  if id == nothing { [] } else { @tree(id).items() }
}
