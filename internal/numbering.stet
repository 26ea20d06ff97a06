// A hash table that finds a piece's number by its parts. It holds only the numbers.

import splitmix
import ./shapes { Id, Parts, Shapes }

// A slot has a number in its low bits, and in those that no number needs yet, part of its hash. An
// empty slot is 0, which is never a number.
//
// The newest number waits outside until the next one is added. By then its place in the table has
// been loaded, so adding doesn't wait for memory.
pub type Numbering {
  seed: u64,
  slots: List<u32>,
  tag_mask: u32,
  shift: Shift,
  count: Size,
  newest: Id,
  newest_hash: u64,
}

// A hash's first slot is the hash shifted right by this.
type Shift = Int where 0 < it < 64

pub fn Numbering.new(seed: u64) -> Numbering {
  slots = List.filled(64, u32(0))
  Numbering { seed, slots, tag_mask: 0xffff_ff00, shift: 58, count: 0, newest: 0, newest_hash: 0 }
}

pub inline fn Numbering.pair_hash(self, left: Id, right: Id) -> u64 {
  key = ((u64(left) << 32) | u64(right)) ^ @seed
  (key *% splitmix.increment) ^ key.mul_high(splitmix.increment).swap_bytes()
}

pub inline fn Numbering.hash(self, parts: Parts) -> u64 {
  hash = @pair_hash(parts.left, parts.right)
  if parts.is_pair() { hash } else { splitmix.mix(hash ^ u64.wrap(parts.word)) }
}

inline fn Numbering.home(self, hash: u64) -> Int { Int(hash >> @shift) }

inline fn Numbering.after(self, at: Int) -> Int { (at + 1) & (@slots.size - 1) }

inline fn Numbering.has_tag(self, slot: u32, hash: u64) -> Bool {
  (slot ^ u32.wrap(hash)) & @tag_mask == 0
}

pub inline fn Numbering.prefetch(self, hash: u64) { @slots.prefetch(@home(hash)) }

// The number in one of this hash's first slots that has its tag, or else `otherwise`.
pub inline fn Numbering.guess(self, hash: u64, otherwise: Id) -> Id {
  var found = otherwise, at = @home(hash)
  for _ in 0..3 {
    slot = @slots[at]
    found ^= (found ^ slot) & u32.wrap(-Int(@has_tag(slot, hash)))
    at = @after(at)
  }

  if found == otherwise { found } else { found & ~@tag_mask }
}

// Returns the number that has this hash and matches, or 0.
pub inline fn Numbering.find(self, hash: u64, matches: fn(Id) -> Bool) -> Id {
  if hash == @newest_hash and @newest != 0 and matches(@newest) { return @newest }

  var at = @home(hash)
  while @slots[at] != 0 {
    slot = @slots[at]
    if @has_tag(slot, hash) and matches(slot & ~@tag_mask) { return slot & ~@tag_mask }
    at = @after(at)
  }

  0
}

// Numbers have to be added in rising order, and `shapes` has to have all the earlier ones.
pub inline fn Numbering.add(edit self, shapes: Shapes, hash: u64, number: Id) {
  @prefetch(hash)
  if @newest & @tag_mask != 0 { @shorten_tags() }
  if @newest != 0 { @place(@newest_hash, @newest) }
  if @count * 4 > @slots.size * 3 { @grow(shapes) }
  (@newest, @newest_hash, @count) = (number, hash, @count + 1)
}

inline fn Numbering.place(edit self, hash: u64, number: Id) {
  var at = @home(hash)
  while @slots[at] != 0 { at = @after(at) }
  @slots[at] = (u32.wrap(hash) & @tag_mask) | number
}

// Gives up as many of the tags' bits as the newest number needs.
fn Numbering.shorten_tags(edit self) {
  kept = u32.wrap(~u64(0) <<% @newest.bit_width())
  dropped = @tag_mask & ~kept
  for edit slot in @slots { slot &= ~dropped }
  @tag_mask = kept
}

fn Numbering.grow(edit self, shapes: Shapes) {
  var smaller = replace(edit @slots, List.filled(2 * @slots.size, 0))
  @shift -= 1

  // With the numbers side by side, their parts can be loaded ahead.
  var count = 0
  for at in 0..smaller.size {
    slot = smaller[at]
    smaller[count] = slot & ~@tag_mask
    count += Int(slot != 0)
  }

  for at in 0..count {
    if at + 32 < count { shapes.prefetch(smaller[at + 32]) }
    @place(@hash(shapes.parts(smaller[at])), smaller[at])
  }
}
