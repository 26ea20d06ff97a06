// What a piece remembers about the coins, so that finding the round in which two pieces merge takes
// a few bit operations instead of a walk down both of them.
//
// Only even rounds toss coins, so toss k is round 2k. A pair is born in the toss that makes it, and
// an item in toss 0. A run counts as born with its base, since it's made in the very next round.

import masks
import ./rule

// A sequence takes a few hundred tosses at most, and 256 more for each era of colliding
// fingerprints.
pub type Toss = Int where 0 <= it < 1 << 16

// A track is a piece's coins as its neighbor on one side sees them, with a 1 where it leads. The
// low bits are for the tosses up to its birth, and come from whichever of its parts was on that
// edge. The rest are for the tosses after its birth, and are its own coins.
pub const past = 12
pub const future = 12

// No piece is born later than this, so no track reaches the birth of `nothing`, in the last toss.
pub const last_birth = 0xffff - past - 1

const past_mask: u64 = (1 << past) - 1
const future_mask: u64 = (1 << future) - 1

pub type Side = left | right

pub inline fn Side.opposite(self) -> Side {
  if self is :left { :right } else { :left }
}

// How far after a piece its first parent is in the table (see pieces.stet).
pub type Link = Int where 0 <= it <= max_link

pub const max_link = (1 << (47 - link_shift)) - 1

// From the lowest bit, these are the left edge's past, the future, the right edge's past, the link,
// whether there are unlinked parents, and the birth.
pub type Marks { bits: u64 }

const right_shift = past + future
const link_shift = right_shift + past
const unlinked_bit: u64 = 1 << 47
const birth_shift = 48

pub inline fn Marks.new(born: Toss, left_track: u64, coins: u64, right_track: u64) -> Marks {
  claim result.born() == born, result.link() == 0, not result.has_unlinked_parents()
  claim result.track(:left) == track_of(left_track, coins)
  claim result.track(:right) == track_of(right_track, coins)

  edges = (left_track & past_mask) | ((right_track & past_mask) << right_shift)
  Marks { bits: edges | ((coins & future_mask) << past) | (u64(born) << birth_shift) }
}

pub inline fn Marks.born(self) -> Toss { Int(@bits >> birth_shift) }

// The piece's own coins, starting with the toss after its birth.
pub inline fn Marks.coins(self) -> u64 { (@bits >> past) & future_mask }

pub inline fn Marks.track(self, side: Side) -> u64 {
  edge = if side is :left { @bits } else { @bits >> right_shift }
  (edge & past_mask) | (@bits & (future_mask << past))
}

pub inline fn Marks.link(self) -> Link { Int((@bits >> link_shift) & max_link) }

pub inline fn Marks.has_unlinked_parents(self) -> Bool { @bits & unlinked_bit != 0 }

pub inline fn Marks.note_unlinked_parent(edit self) {
  claim @has_coins_of(old self), @link() == (old self).link(), @has_unlinked_parents()

  @bits |= unlinked_bit
}

// The link starts as 0, and is set once.
pub inline fn Marks.set_link(edit self, link: Link) {
  proved require @link() == 0
  claim @has_coins_of(old self), @link() == link
  claim @has_unlinked_parents() == (old self).has_unlinked_parents()

  @bits |= u64(link) << link_shift
}

// The coins for the `future` tosses after this one. They all have to be in the fingerprint's era.
pub inline fn coins_after(fingerprint: u64, toss: Toss) -> u64 {
  claim result < 1 << future
  claim every i in 0..future {
    bit(result, i) == rule.leads(fingerprint, 2 * (toss + 1 + i))
  }

  u64(masks.bitmask_x16(i => rule.leads(fingerprint, 2 * (toss + 1 + i)))) & future_mask
}

pub inline fn are_in_first_era(toss: Toss) -> Bool { rule.era(2 * (toss + future)) == 0 }

// The rest is for proofs.

pub spec fn bit(bits: u64, i: Int) -> Bool {
  opaque
  0 <= i < 64 and (bits >> i) & 1 == 1
}

pub spec fn track_of(earlier: u64, coins: u64) -> u64 {
  (earlier & past_mask) | ((coins & future_mask) <<% past)
}

pub spec fn Marks.has_coins_of(self, other: Marks) -> Bool {
  @born() == other.born()
    and @track(:left) == other.track(:left)
    and @track(:right) == other.track(:right)
}

pub proof fn bit_of_difference(one: u64, other: u64, i: Int) {
  claim bit(one & ~other, i) == (bit(one, i) and not bit(other, i))
}

pub proof fn bits_of_track(earlier: u64, coins: u64) {
  claim every i in 0..past + future {
    bit(track_of(earlier, coins), i)
      == if i < past { bit(earlier, i) } else { bit(coins, i - past) }
  }
}

pub proof fn coins_end_track(marks: Marks, side: Side) {
  claim marks.coins() == marks.track(side) >> past, marks.track(side) < 1 << (past + future)
}

pub proof fn one_more_bit(bits: u64, count: Int, is_set: Bool) {
  require 0 <= count < future, bits < 1 << count

  spec more = bits | (u64(Int(is_set)) <<% count)
  claim more < 1 << (count + 1), bit(more, count) == is_set
  claim every i in 0..count { bit(more, i) == bit(bits, i) }
}

pub proof fn same_low_bits(one: u64, other: u64, count: Int) {
  require 0 <= count < 64, every i in 0..count { bit(one, i) == bit(other, i) }
  decreases count
  claim (one ^ other) & ((u64(1) <<% count) -% 1) == 0

  if count > 0 {
    same_low_bits(one, other, count - 1)
    unfold bit(one, count - 1)
  }
}
