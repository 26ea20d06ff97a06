// Makes up the numbers for bytes that no store would save.

import random { Rng }

// Numbers that nearly always describe some sequences, cut in any way.
pub fn any_numbers(edit rng: Rng) -> List<u64> {
  steps = rng.below(25)
  var numbers: List<u64> = [u64(steps), u64(steps + 1)]
  for at in 1..=steps {
    earlier = max(at - 1, 1)
    (back, other) = (u64(rng.between(1, min(earlier, 4))), u64(rng.between(1, earlier)))
    numbers.extend(match if at == 1 { 0 } else { rng.below(8) } {
      0 | 1 => [0, u64(rng.below(3))]
      2 => [2 * back + 1, u64(rng.between(2, 5))]
      3 => [2 * back + 1, 2 + (rng.next() >> rng.between(30, 63))]
      else => [2 * back, other]
    })
  }

  for at in 0..=steps { numbers.push(u64(at)) }
  if rng.below(4) == 0 {
    numbers[rng.below(numbers.size)] = rng.next() >> rng.below(64)
  }

  numbers
}
