// A hash table of piece numbers. It doesn't hold the pieces, so the caller says which one matches.

import hint

// A slot has the top half of a hash, and then a number, which is never 0. An empty slot is 0.
//
// The newest slot waits outside until the next one is added. By then its place in the table has
// been loaded, so adding doesn't wait for memory.
pub type Numbering { slots: List<u64>, newest: u64, shift: Shift, count: Size }

// A hash's first slot is the hash shifted right by this.
type Shift = Int where 0 <= it < 64

const tag_mask: u64 = 0xffff_ffff_0000_0000

pub fn Numbering.new() -> Numbering {
  Numbering { slots: List.filled(64, 0), newest: 0, shift: 58, count: 0 }
}

inline fn Numbering.home(self, hash: u64) -> Int { Int.wrap((hash & tag_mask) >> @shift) }

pub inline fn Numbering.prefetch(self, hash: u64) { @slots.prefetch(@home(hash)) }

// The number in one of this hash's first slots that has its tag, or else `otherwise`.
pub inline fn Numbering.guess(self, hash: u64, otherwise: u32) -> u32 {
  var found = otherwise
  for step in 0..3 {
    slot = @slots[(@home(hash) + step) & (@slots.size - 1)]
    found ^= (found ^ u32.wrap(slot)) & u32.wrap(-Int((slot ^ hash) & tag_mask == 0))
  }

  found
}

// Returns the number that has this hash and matches, or 0.
pub inline fn Numbering.find(self, hash: u64, matches: fn(u32) -> Bool) -> u32 {
  if (@newest ^ hash) & tag_mask == 0 and matches(u32.wrap(@newest)) { return u32.wrap(@newest) }

  var at = @home(hash)
  while @slots[at] != 0 {
    slot = @slots[at]
    if (slot ^ hash) & tag_mask == 0 and matches(u32.wrap(slot)) { return u32.wrap(slot) }
    at = (at + 1) & (@slots.size - 1)
  }

  0
}

pub inline fn Numbering.add(edit self, hash: u64, number: u32) {
  @prefetch(hash)
  @place(replace(edit @newest, (hash & tag_mask) | u64(number)))
  @count += 1
  if @count * 4 > @slots.size * 3 { @grow() }
}

inline fn Numbering.place(edit self, slot: u64) {
  var at = @home(slot)
  while @slots[at] != 0 { at = (at + 1) & (@slots.size - 1) }
  @slots[at] = slot
}

// Slots are nearly in the order of their hashes, so this reads and writes memory in order.
fn Numbering.grow(edit self) {
  hint.no_inline()
  smaller = replace(edit @slots, List.filled(2 * @slots.size, 0))
  @shift -= 1
  for slot in smaller {
    if slot != 0 { @place(slot) }
  }
}
