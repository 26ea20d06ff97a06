// A number that's made from a sequence's first few items, and settles most comparisons by itself.

part proofs/sort_key

// No item after this many changes a key.
pub const max_items = 8

// If one list's key is less than another's, it comes first in dictionary order. Equal keys say
// nothing.
//
// A key is the first 8 bytes of a code that keeps the order. Small items take one byte, and other
// characters take three. Any other item fills the rest, and 0 is left for the end of the list.
pub fn of(items: [Int]) -> u64 {
  claim result == key_of(items)

  var key: u64 = 0, used = 0
  for at, item in items {
    invariant 0 <= used < 64, key | shifted(key_of(items[at..]), used) == key_of(items)

    proof one_more_code(key, used, item, key_of(items[at + 1..]))
    (code, bits) = code_of(item)
    key |= code >> used
    used += bits
    if used >= 64 { break }
  }

  key
}

// An item's code, in the highest bits, and how many bits it has.
inline fn code_of(item: Int) -> (u64, Int) {
  if 0 <= item < 0xde {
    (u64(item + 2) << 56, 8)
  } else if item < 0 {
    ((u64(1) << 56) | (u64.wrap(item) >> 8), 64)
  } else if item < 0x11_0000 {
    (u64(0xe0_0000 + item) << 40, 24)
  } else {
    ((u64(0xff) << 56) | (u64(item) >> 8), 64)
  }
}

// The key of a list of any size.
pub spec fn key_of(items: [Int]) -> u64 {
  if items.size == 0 { 0 } else { key_before(items[0], key_of(items[1..])) }
}

pub proof fn keys_keep_order(one: [Int], other: [Int]) {
  require every item in one { Int.min_value() <= item <= Int.max_value() }
  require every item in other { Int.min_value() <= item <= Int.max_value() }
  decreases one.size
  claim if key_of(one) < key_of(other) { one < other }

  if one.size > 0 and other.size > 0 {
    (one_rest, other_rest) = (key_of(one[1..]), key_of(other[1..]))
    keys_keep_order(one[1..], other[1..])
    rests_decide(one[0], other_rest, one_rest)
  }
}

pub proof fn later_items_are_ignored(one: [Int], other: [Int]) {
  spec start_alike =
    max_items <= min(one.size, other.size) and one[..max_items] == other[..max_items]
  claim if start_alike { key_of(one) == key_of(other) }

  if start_alike { same_first_bytes(one, other, max_items) }
}
