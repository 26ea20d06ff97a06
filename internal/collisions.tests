// Makes different pieces that share a fingerprint, as anyone who knows the seed can.

import ./rule { Salts }

// Returns two lists, of which the first has two items and the second has one. They have the same
// fingerprint, and the first one's items are paired in round 2, whatever is around them.
pub fn twins(seed: u64) -> (List<Int>, List<Int>) {
  salts = Salts.new(seed, 0)
  var left = 0, right = 0
  while not rule.leads(salts.of_item(left), 2) { left += 1 }
  while rule.leads(salts.of_item(right), 2) { right += 1 }

  target = salts.of_pair(salts.of_item(left), salts.of_item(right))
  ([left, right], [Int.wrap(unmix(target) ^ unmix(salts.of_item(0)))])
}

// Undoes splitmix.mix.
fn unmix(mixed: u64) -> u64 {
  var n = (mixed ^ (mixed >> 31) ^ (mixed >> 62)) *% 0x3196_42b2_d24d_8ec3
  n = (n ^ (n >> 27) ^ (n >> 54)) *% 0x96de_1b17_3f11_9089
  n ^ (n >> 30) ^ (n >> 60)
}
