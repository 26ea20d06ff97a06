// A sequence is read forward from its start, or backward from its end.

pub type Direction = forward | backward

// The sequence in which a reader meets `near`, and then `far`.
pub spec fn Direction.join(self, near: [Int], far: [Int]) -> [Int] {
  if self is :forward { near + far } else { far + near }
}

pub spec fn Direction.without_first(self, items: [Int], count: Int) -> [Int] {
  require 0 <= count <= items.size

  if self is :forward { items[count..] } else { items[..items.size - count] }
}

pub spec fn Direction.opposite(self) -> Direction {
  if self is :forward { :backward } else { :forward }
}

// The two agree for exactly this many items: after those, one of them ends or they differ.
pub spec fn Direction.agree_for(self, one: [Int], other: [Int], count: Int) -> Bool {
  if count < 0 or count > one.size or count > other.size { return false }
  is_at_end = count == one.size or count == other.size
  if self is :forward {
    one[..count] == other[..count] and (is_at_end or one[count] != other[count])
  } else {
    (i, j) = (one.size - count, other.size - count)
    one[i..] == other[j..] and (is_at_end or one[i - 1] != other[j - 1])
  }
}
