// A sequence is read forward from its start, or backward from its end.

pub type Direction = forward | backward

// The sequence in which a reader meets `near`, and then `far`.
pub spec fn Direction.join(self, near: [Int], far: [Int]) -> [Int] {
  if self is :forward { near + far } else { far + near }
}
