// The table that gives each distinct piece one number. Pieces are only ever added to it.

import ./numbering { Numbering }
import ./packed { Packed, Place }
import ./plain/trees { Tree }
import ./rule { Salts }
import ./shapes { Id, Parts, Shapes, nothing }
import ./tosses { Marks, Side, Toss, future, max_link, past }

// What parsing needs to know about a piece. The fingerprint is the first era's.
pub data Facts { fingerprint: u64, marks: Marks }

// A piece's number is its position in `shapes` and in `facts`.
//
// Most pairs that an edit makes have a part that was only just made, and never need the hash table.
// A pair is filed under the newer of its two parts, and the first that's filed under a piece is
// found by that piece's link. Only the others are in `numbering`, with the runs and large items.
pub type Pieces {
  pub readonly seed: u64,
  salts: Salts,
  pub shapes: Shapes,
  pub readonly facts: List<Facts>,
  pub packed: Packed,
  numbering: Numbering,
  byte_ids: [Id; 256],
}
  claim @salts == Salts.new(@seed, 0)

pub fn Pieces.new(seed: u64) -> Pieces {
  // `nothing` is born last, so that no track seems to cover it.
  facts = Facts { fingerprint: 0, marks: Marks.new(0xffff, 0, 0, 0) }
  Pieces {
    seed,
    salts: Salts.new(seed, 0),
    shapes: Shapes.new(),
    facts: [facts],
    packed: Packed.new(),
    numbering: Numbering.new(seed),
    byte_ids: [nothing; 256],
  }
}

pub fn Pieces.count(self) -> Size { @facts.size - 1 }

// The number that the next new piece will get.
pub inline fn Pieces.next_id(self) -> Id { @shapes.next_id() }

pub inline fn Pieces.parts(self, id: Id) -> Parts { @shapes.parts(id) }

pub inline fn Pieces.born(self, id: Id) -> Toss { @facts[id].marks.born() }

// Starts loading the pieces that were numbered just before this one. An edit numbers its pieces
// from the cut up, so a walk down from the last of them is likely to want those.
pub inline fn Pieces.expect_walk(self, root: Id) {
  for before in 0..35 by 5 { @shapes.prefetch(Int(root) - before) }
}

// Starts loading a piece that's beside an edit's path, which may be paired or opened.
pub inline fn Pieces.expect_sibling(self, id: Id) {
  @facts.prefetch(id)
  @shapes.prefetch(id)
}

// The round that made the piece. Its parts were made in earlier rounds.
pub inline fn Pieces.round(self, id: Id) -> Int { 2 * @born(id) + Int(@shapes.is_run(id)) }

pub inline fn Pieces.add_item(edit self, item: Int) -> Id {
  if 0 <= item < 256 and @byte_ids[item] != nothing {
    @byte_ids[item]
  } else {
    @add_rare_item(item)
  }
}

fn Pieces.add_rare_item(edit self, item: Int) -> Id {
  parts = Parts { left: nothing, right: nothing, word: item }
  id = @number(parts)
  if id == @next_id() { @push(parts, @salts.of_item(item), 0, 0, 0) }
  if 0 <= item < 256 { @byte_ids[item] = id }
  id
}

pub fn Pieces.add_run(edit self, base: Id, count: Int) -> Id {
  parts = Parts { left: base, right: base, word: count }
  id = @number(parts)
  if id == @next_id() {
    Facts { fingerprint, marks } = @facts[base]
    (left, right) = (marks.track(:left), marks.track(:right))
    @push(parts, @salts.of_run(fingerprint, count), marks.born(), left, right)
  }

  id
}

// Starts loading what `add_pair` may need.
pub inline fn Pieces.expect_pair(self, left: Id, right: Id) {
  @numbering.prefetch(@numbering.pair_hash(left, right))
}

// Returns the pair's likeliest number, without a branch, and starts loading that piece.
pub inline fn Pieces.guess_pair(self, left: Id, right: Id) -> Id {
  newer = max(left, right)
  id = @numbering.guess(@numbering.pair_hash(left, right), newer + Id(@facts[newer].marks.link()))
  @expect_sibling(id)
  id
}

// Returns the pair's number and marks. Only the parts are compared, because the same ones always
// merge in the same toss.
pub inline fn Pieces.add_pair(
  edit self,
  left: Id,
  right: Id,
  left_size: Int,
  toss: Toss,
) -> (Id, Marks) {
  (newer, unused) = (max(left, right), @next_id())
  marks = @facts[newer].marks
  linked = newer + Id(marks.link())
  if linked != newer and @shapes.has_parts(linked, left, right) {
    return (linked, @facts[linked].marks)
  }

  if marks.has_unlinked_parents() {
    hash = @numbering.pair_hash(left, right)
    id = @numbering.find(hash, other => @shapes.has_parts(other, left, right))
    if id != nothing { return (id, @facts[id].marks) }
  }

  if marks.link() == 0 and unused - newer <= max_link {
    @facts[newer].marks.set_link(Int(unused - newer))
  } else {
    @facts[newer].marks.note_unlinked_parent()
    @numbering.add(@shapes, @numbering.pair_hash(left, right), unused)
  }

  fingerprint = @salts.of_pair(@facts[left].fingerprint, @facts[right].fingerprint)
  tracks = (@track_up_to(left, :left, toss), @track_up_to(right, :right, toss))
  (unused, @push(Parts { left, right, word: left_size }, fingerprint, toss, tracks.0, tracks.1))
}

// A packed list is only worth its memory if there's a new piece for every so many of its bytes.
const max_bytes_per_piece = 32

// Takes back the last packed list, if the pieces from `first` on are too few to be worth it. So
// adding a list that the store already has, or one long run, takes no more memory than its pieces.
pub fn Pieces.review_packed(edit self, place: Place, first: Id) {
  if @packed.bytes_from(place) <= max_bytes_per_piece * Int(@next_id() - first) { return }
  @packed.remove_from(place)
  @shapes.unpack_from(first)
}

// Finds a run or an item, or else files it under the next number.
fn Pieces.number(edit self, parts: Parts) -> Id {
  hash = @numbering.hash(parts)
  id = @numbering.find(hash, other => @parts(other) == parts)
  if id != nothing { return id }
  @numbering.add(@shapes, hash, @next_id())
  @next_id()
}

inline fn Pieces.push(
  edit self,
  parts: Parts,
  fingerprint: u64,
  born: Toss,
  left: u64,
  right: u64,
) -> ignorable Marks {
  id = @next_id()
  @shapes.push(parts)
  coins = if tosses.are_in_first_era(born) {
    tosses.coins_after(fingerprint, born)
  } else {
    @late_coins(id, born)
  }

  marks = Marks.new(born, left, coins, right)
  @facts.push(Facts { fingerprint, marks })
  marks
}

// The piece's coins for the `future` tosses after this one.
pub simd fn Pieces.coins_after(self, id: Id, toss: Toss) -> u64 {
  if not tosses.are_in_first_era(toss) { return @late_coins(id, toss) }
  tosses.coins_after(@facts[id].fingerprint, toss)
}

// The piece's track on this side, moved along so that its past ends with this toss.
inline fn Pieces.track_up_to(self, id: Id, side: Side, toss: Toss) -> u64 {
  marks = @facts[id].marks
  age = toss - marks.born()
  if 0 <= age <= future { marks.track(side) >> age } else { @long_track_up_to(id, side, toss) }
}

fn Pieces.long_track_up_to(self, id: Id, side: Side, toss: Toss) -> u64 {
  var track = @facts[id].marks.track(side), end = @born(id)
  while toss - end > future {
    end += future
    track = (track >> future) | (@coins_after(id, end) << past)
  }

  track >> (toss - end)
}

// Only a fingerprint collision gets as far as needing this.
fn Pieces.late_coins(self, id: Id, toss: Toss) -> u64 {
  var coins: u64 = 0, fingerprint: u64 = 0
  for i in 0..future {
    round = 2 * (toss + 1 + i)
    if i == 0 or rule.era(round) != rule.era(round - 2) {
      var known = Map<Id, u64>()
      fingerprint = @fingerprint_with(Salts.new(@seed, rule.era(round)), id, edit known)
    }

    coins |= u64(Int(rule.leads(fingerprint, round))) << i
  }

  coins
}

// Works out a fingerprint for any era, visiting each distinct part of the piece once.
// allow(may-not-terminate): each part is from an earlier round, and there are only hundreds of those.
fn Pieces.fingerprint_with(self, salts: Salts, id: Id, edit known: Map<Id, u64>) -> u64 {
  parts = @parts(id)
  if parts.left == nothing { return salts.of_item(parts.word) }
  if known.get(id) is some(found) { return found }

  first = @fingerprint_with(salts, parts.left, edit known)
  fingerprint = if parts.is_pair() {
    salts.of_pair(first, @fingerprint_with(salts, parts.right, edit known))
  } else {
    salts.of_run(first, parts.word)
  }

  known[id] = fingerprint
  fingerprint
}

// The claims in sequences.stet are written in terms of these.

// The tree that a number stands for. The result for a number that isn't in use means nothing.
pub spec fn Pieces.tree(self, id: Id) -> Tree {
  decreases id

  if id >= @facts.size { return :item(0) }
  Parts { left, right, word } = @shapes.parts_if_any(id) else return :item(0)
  if left == nothing or left >= id or right >= id { return :item(word) }
  round = 2 * @born(id)
  if left != right {
    :pair(round, @tree(left), @tree(right))
  } else {
    :run(round + 1, @tree(left), word)
  }
}

pub spec fn Pieces.items(self, id: Id) -> [Int] {
  if id == nothing { [] } else { @tree(id).items() }
}
