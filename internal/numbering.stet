// A hash table that finds a piece's number by its parts. It holds only the numbers.

import splitmix
import ./shapes { Id, Parts, Shapes }

// A slot has a number in its low bits, and in those that no number needs yet, part of its hash. An
// empty slot is 0, which is never a number.
//
// The newest number waits outside until the next one is added. By then its place in the table has
// been loaded, so adding doesn't wait for memory.
pub type Numbering {
  pub readonly seed: u64,
  slots: List<u32>,
  tag_mask: u32,
  shift: Shift,
  count: Size,
  newest: Id,
  newest_hash: u64,
}
  claim @slots.size == 1 << (64 - @shift)
  claim every slot in @slots { slot == 0 or slot & ~@tag_mask != 0 }

// A hash's first slot is the hash shifted right by this.
type Shift = Int where 0 < it < 64

pub fn Numbering.new(seed: u64) -> Numbering {
  slots = List.filled(64, u32(0))
  Numbering { seed, slots, tag_mask: 0xffff_ff00, shift: 58, count: 0, newest: 0, newest_hash: 0 }
}

pub inline fn Numbering.pair_hash(self, left: Id, right: Id) -> u64 { mixed(@seed, left, right) }

inline fn mixed(seed: u64, left: Id, right: Id) -> u64 {
  key = ((u64(left) << 32) | u64(right)) ^ seed
  (key *% splitmix.increment) ^ key.mul_high(splitmix.increment).swap_bytes()
}

pub inline fn Numbering.hash(self, parts: Parts) -> u64 {
  claim result == hash_of(@seed, parts)

  hash = @pair_hash(parts.left, parts.right)
  if parts.is_pair() { hash } else { splitmix.mix(hash ^ u64.wrap(parts.word)) }
}

inline fn Numbering.home(self, hash: u64) -> Int {
  claim 0 <= result < @slots.size

  Int(hash >> @shift)
}

inline fn Numbering.after(self, at: Int) -> Int {
  claim if 0 <= at < @slots.size {
    result == if at + 1 < @slots.size { at + 1 } else { 0 }
  }

  (at + 1) & (@slots.size - 1)
}

inline fn Numbering.has_tag(self, slot: u32, hash: u64) -> Bool {
  (slot ^ u32.wrap(hash)) & @tag_mask == 0
}

pub inline fn Numbering.prefetch(self, hash: u64) { @slots.prefetch(@home(hash)) }

// The number in one of this hash's first slots that has its tag, or else `otherwise`.
pub inline fn Numbering.guess(self, hash: u64, otherwise: Id) -> Id {
  var found = otherwise, at = @home(hash)
  for _ in 0..3 {
    slot = @slots[at]
    found ^= (found ^ slot) & u32.wrap(-Int(@has_tag(slot, hash)))
    at = @after(at)
  }

  if found == otherwise { found } else { found & ~@tag_mask }
}

// Returns the number that has this hash and these parts, or 0. A pair's word isn't compared.
pub inline fn Numbering.find(self, shapes: Shapes, hash: u64, parts: Parts) -> Id {
  claim result == 0 or shapes.is_made_of(result, parts)
  claim every id: Id {
    if @is_filed(hash, id) and shapes.is_made_of(id, parts) { result != 0 }
  }

  if hash == @newest_hash and @newest != 0 and shapes.matches(@newest, parts) { return @newest }

  var at = @home(hash)
  while @slots[at] != 0 {
    invariant every to in 0..@slots.size {
      id = @slots[to] & ~@tag_mask
      if @is_at(to, hash, id) and shapes.is_made_of(id, parts) { has_no_gap(@slots, at, to) }
    }

    slot = @slots[at]
    if @has_tag(slot, hash) and shapes.matches(slot & ~@tag_mask, parts) {
      return slot & ~@tag_mask
    }

    at = @after(at)
  }

  0
}

// Numbers have to be added in rising order, and `shapes` has to have all the earlier ones.
pub inline fn Numbering.add(edit self, shapes: Shapes, hash: u64, number: Id) {
  claim @seed == old @seed, number == 0 or @is_filed(hash, number)
  claim every id: Id {
    if (old self).has(shapes.all, id) { @has(shapes.all, id) }
  }

  @prefetch(hash)
  if @newest & @tag_mask != 0 { @shorten_tags() }
  if @newest != 0 { @place(@newest_hash, @newest) }
  if @count * 4 > @slots.size * 3 { @grow(shapes) }
  (@newest, @newest_hash, @count) = (number, hash, @count + 1)
}

inline fn Numbering.place(edit self, hash: u64, number: Id) {
  proved require number != 0, number & @tag_mask == 0
  claim identical(self, Numbering { ..old self, slots: @slots })
  claim @is_placed(hash, number)
  claim @keeps_places(old self)

  var at = @home(hash)
  while @slots[at] != 0 {
    invariant has_no_gap(@slots, @home(hash), at)

    at = @after(at)
  }

  @slots[at] = (u32.wrap(hash) & @tag_mask) | number
}

// Gives up as many of the tags' bits as the newest number needs.
fn Numbering.shorten_tags(edit self) {
  claim @newest & @tag_mask == 0, @keeps_places(old self)

  kept = @tag_mask & u32.wrap(~u64(0) <<% @newest.bit_width())
  dropped = @tag_mask & ~kept
  for edit slot in @slots { slot &= ~dropped }
  @tag_mask = kept
  prove every at in 0..@slots.size { @slots[at] == (old @slots)[at] & ~dropped }
  prove every at in 0..@slots.size { @slots[at] & ~kept == (old @slots)[at] & ~(old @tag_mask) }
  prove every hash: u64 {
    every id: Id {
      every at in 0..@slots.size {
        if (old self).is_at(at, hash, id) { @is_at(at, hash, id) }
      }
    }
  } by {
    shorter_tag((old @slots)[at], u32.wrap(hash), old @tag_mask, kept)
  }
}

fn Numbering.grow(edit self, shapes: Shapes) {
  claim every id: Id {
    if shapes.all.get(id) is some(parts) and (old self).is_placed(hash_of(@seed, parts), id) {
      @is_placed(hash_of(@seed, parts), id)
    }
  }

  var smaller = replace(edit @slots, List.filled(2 * @slots.size, 0))
  @shift -= 1

  // With the numbers side by side, their parts can be loaded ahead.
  var count = 0
  for at in 0..smaller.size {
    invariant 0 <= count <= at, smaller.size == old @slots.size, smaller[at..] == (old @slots)[at..]
    invariant every id in smaller[..count] { id != 0 and id & @tag_mask == 0 }
    invariant every i in 0..at {
      (old @slots)[i] == 0 or smaller[..count].has((old @slots)[i] & ~@tag_mask)
    }

    slot = smaller[at]
    smaller[count] = slot & ~@tag_mask
    count += Int(slot != 0)
  }

  for at in 0..count {
    invariant every id in smaller[..at] {
      if shapes.all.get(id) is some(parts) { @is_placed(hash_of(@seed, parts), id) }
    }

    if at + 32 < count { shapes.prefetch(smaller[at + 32]) }
    @place(@hash(shapes.parts(smaller[at])), smaller[at])
  }
}

// The rest is for proofs.

pub spec fn hash_of(seed: u64, parts: Parts) -> u64 {
  opaque
  hash = mixed(seed, parts.left, parts.right)
  if parts.is_pair() { hash } else { splitmix.mix(hash ^ u64.wrap(parts.word)) }
}

// `find` would find this number by its parts.
pub spec fn Numbering.has(self, all: [Parts], id: Id) -> Bool {
  all.get(id) is some(parts) and @is_filed(hash_of(@seed, parts), id)
}

pub spec fn Numbering.is_filed(self, hash: u64, id: Id) -> Bool {
  opaque
  (id != 0 and id == @newest and hash == @newest_hash) or @is_placed(hash, id)
}

spec fn Numbering.is_placed(self, hash: u64, id: Id) -> Bool {
  any at in 0..@slots.size { @is_at(at, hash, id) }
}

spec fn Numbering.is_at(self, at: Int, hash: u64, id: Id) -> Bool {
  require 0 <= at < @slots.size

  id != 0
    and @slots[at] & ~@tag_mask == id
    and @has_tag(@slots[at], hash)
    and has_no_gap(@slots, @home(hash), at)
}

// A search that starts at `from` meets no empty slot before `to`. It may wrap around.
spec fn has_no_gap(slots: [u32], from: Int, to: Int) -> Bool {
  every i in 0..slots.size {
    if from <= i < to or to < from <= i or i < to < from { slots[i] != 0 }
  }
}

spec fn Numbering.keeps_places(self, older: Numbering) -> Bool {
  every hash: u64 {
    every id: Id {
      if older.is_placed(hash, id) { @is_placed(hash, id) }
    }
  }
}

proof fn shorter_tag(slot: u32, tag: u32, mask: u32, kept: u32) {
  require kept & ~mask == 0
  claim if (slot ^ tag) & mask == 0 { ((slot & ~(mask & ~kept)) ^ tag) & kept == 0 }
}
