// A number that's made from a sequence's first few items, and settles most comparisons by itself.

// No item after this many changes a key.
pub const max_items = 8

// If one list's key is less than another's, it comes first in dictionary order. Equal keys say
// nothing.
//
// A key is the first 8 bytes of a code that keeps the order. Small items take one byte, and other
// characters take three. Any other item fills the rest, and 0 is left for the end of the list.
pub fn of(items: [Int]) -> u64 {
  var key: u64 = 0, used = 0
  for item in items {
    (code, bits) = if 0 <= item < 0xde {
      (u64(item + 2) << 56, 8)
    } else if item < 0 {
      ((u64(1) << 56) | (u64.wrap(item) >> 8), 64)
    } else if item < 0x11_0000 {
      (u64(0xe0_0000 + item) << 40, 24)
    } else {
      ((u64(0xff) << 56) | (u64(item) >> 8), 64)
    }

    key |= code >> used
    used += bits
    if used >= 64 { break }
  }

  key
}
