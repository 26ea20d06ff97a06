// Why a key keeps the order, and ignores the later items.

part of sort_key

// Moves bits down, and off the end if the count is 64 or more.
spec fn shifted(bits: u64, count: Int) -> u64 {
  if 0 <= count < 64 { bits >> count } else { 0 }
}

// The key of a list that has this item, and then a list whose key is `rest`.
spec fn key_before(item: Int, rest: u64) -> u64 {
  opaque
  if not Int.min_value() <= item <= Int.max_value() { return 0 }
  (code, bits) = code_of(item)
  code | shifted(rest, bits)
}

proof fn one_more_code(key: u64, used: Int, item: Int, rest: u64) {
  // `code_of` needs the item's range. The prover only infers that here, and not for an importer.
  require 0 <= used < 64, Int.min_value() <= item <= Int.max_value()

  spec code = code_of(item).0
  claim key | shifted(key_before(item, rest), used)
    == (key | (code >> used)) | shifted(rest, used + code_of(item).1)
}

proof fn rests_decide(item: Int, one: u64, other: u64) {
  claim if one <= other { key_before(item, one) <= key_before(item, other) }
}

// Each item takes at least a byte.
proof fn one_more_byte(item: Int, one: u64, other: u64, low: Int) {
  require 0 <= low <= 56, shifted(one, low + 8) == shifted(other, low + 8)
  claim shifted(key_before(item, one), low) == shifted(key_before(item, other), low)

  if Int.min_value() <= item <= Int.max_value() {
    (code, bits) = code_of(item)
    same_high_bits(code, bits, one, other, low)
  }
}

proof fn same_high_bits(code: u64, bits: Int, one: u64, other: u64, low: Int) {
  require bits == 8 or bits == 24 or bits == 64
  require 0 <= low <= 56, shifted(one, low + 8) == shifted(other, low + 8)
  claim shifted(code | shifted(one, bits), low) == shifted(code | shifted(other, bits), low) by bits
}

proof fn same_first_bytes(one: [Int], other: [Int], count: Int) {
  require 0 <= count <= max_items,
    count <= min(one.size, other.size),
    one[..count] == other[..count]
  decreases count
  claim shifted(key_of(one), 64 - 8 * count) == shifted(key_of(other), 64 - 8 * count)

  if count > 0 {
    same_first_bytes(one[1..], other[1..], count - 1)
    one_more_byte(one[0], key_of(one[1..]), key_of(other[1..]), 64 - 8 * count)
  }
}
