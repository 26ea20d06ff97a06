// A sequence is read forward from its start, or backward from its end.

pub type Direction = forward | backward

// The sequence in which a reader meets `near`, and then `far`.
pub spec fn Direction.join(self, near: [Int], far: [Int]) -> [Int] {
  if self is :forward { near + far } else { far + near }
}

pub spec fn Direction.without_first(self, items: [Int], count: Int) -> [Int] {
  require 0 <= count <= items.size

  if self is :forward { items[count..] } else { items[..items.size - count] }
}

pub spec fn Direction.opposite(self) -> Direction {
  if self is :forward { :backward } else { :forward }
}
