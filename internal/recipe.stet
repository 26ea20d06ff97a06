// A recipe is a list of numbers that says how to make some sequences, in any store. docs/format.md
// has the layout.
//
// Its steps count from 1, and each makes a piece from earlier ones. Step 0 stands for the empty
// sequence, and its two numbers are the counts of the other steps and of the entries. Each entry
// names the step that makes one of the sequences.

import leb128
import ./plain/trees { Tree, repeated }

// A pair has the positions of two steps, and a run has the position of one, and a count.
pub type Step = item(Int) | pair(Int, Int) | run(Int, Int)

// The two numbers for a step at this position. They count back to its parts, which are often near.
pub inline fn Step.numbers(self, at: Int) -> (u64, u64) {
  match self {
    :item(item) => (0, leb128.zigzag(item))
    :pair(left, right) => (2 * u64(at - left), u64(at - right))
    :run(base, count) => (2 * u64(at - base) + 1, u64(count))
  }
}

// Undoes that. Returns none unless the parts are earlier steps, and a run has at least two copies.
inline fn step_from(head: u64, value: u64, at: Int) -> Step? {
  if head == 0 { return :item(leb128.from_zigzag(value)) }
  (back, other) = (Int(head / 2), try Int.of(value))
  if not 0 < back < at { return none }
  if head % 2 == 1 {
    if other >= 2 { :run(at - back, other) } else { none }
  } else {
    if 0 < other < at { :pair(at - back, at - other) } else { none }
  }
}

// Numbers that have been checked, so that following them can't fail. `sizes` has how many items
// each step makes.
pub type Recipe { pub readonly numbers: List<u64>, sizes: List<Int> }
  claim is_recipe(@numbers), @sizes.size == @numbers[0] + 1
  claim every at, size in @sizes {
    size == items_of(@numbers, at).size and (size > 0 or at == 0)
  }

// Returns none unless the counts are right, each step and entry is in range, and no step makes more
// than `Int.max_value()` items.
pub fn Recipe.of(take numbers: List<u64>) -> Recipe? {
  claim never panics
  claim terminates
  claim (result is not none) == is_recipe(numbers)
  claim if result is some(recipe) { recipe.sequences() == sequences_of(numbers) }
  claim if result is some(recipe) { recipe.numbers == numbers }

  [steps, entries, ..] = numbers else return none
  if 2 + 2 * i128(steps) + i128(entries) != numbers.size { return none }
  if numbers[2 * Int(steps) + 2..].any(entry => entry > steps) { return none }

  var sizes: List<Int> = [0]
  for at in 1..Int(steps) + 1 {
    invariant sizes.size == at, sizes[0] == 0
    invariant every i in 1..at {
      is_step(numbers, i) and 0 < sizes[i] == items_of(numbers, i).size
    }

    sizes.push(match try step_from(numbers[2 * at], numbers[2 * at + 1], at) {
      :item(_) => 1
      :pair(left, right) => try sizes[left].checked_add(sizes[right])
      :run(base, count) => try sizes[base].checked_mul(count)
    })
  }

  Recipe { numbers, sizes }
}

pub fn Recipe.last_step(self) -> Int { @sizes.size - 1 }

pub inline fn Recipe.step(self, at: Int) -> Step {
  proved require 0 < at <= @last_step()
  claim result.makes(@numbers, at, @items(at))

  step_from(@numbers[2 * at], @numbers[2 * at + 1], at) else panic("every step was checked")
}

pub inline fn Recipe.size(self, at: Int) -> Int {
  claim result == @items(at).size, result > 0 or at == 0

  @sizes[at]
}

pub fn Recipe.entries(self) -> [u64] {
  claim result.size == @sequences().size
  claim every i, entry in result { entry <= @last_step() and @sequences()[i] == @items(entry) }

  @numbers[2 * @last_step() + 2..]
}

// Copies out a step's items. This doesn't recurse, since steps can be nested to any depth.
pub inline fn Recipe.copy_items(self, step: Int, edit out: List<Int>) {
  proved require 0 < step <= @last_step()
  claim out == @items(step)

  out.clear()
  var waiting: List<Int> = [step]
  while waiting.last() is some(at) {
    invariant every next in waiting { 0 < next <= @last_step() }
    invariant out + waiting_items(@numbers, waiting) == @items(step)

    waiting.pop()
    spec rest = waiting
    match @step(at) {
      :item(item) => out.push(item)
      :pair(left, right) => {
        waiting.extend([right, left])
        proof unfold waiting_items(@numbers, waiting) 3
      }
      :run(base, count) => {
        waiting.grow_by(count, base)
        proof waiting_copies(@numbers, rest, waiting, base)
      }
    }
  }
}

// The rest is for proofs. It says what a list of numbers means, as docs/format.md does.

pub spec fn is_step(numbers: [u64], at: Int) -> Bool {
  if not 0 < at < numbers.size / 2 { return false }
  (head, value) = (numbers[2 * at], numbers[2 * at + 1])
  head == 0 or (0 < head / 2 < at and if head % 2 == 0 { 0 < value < at } else { value >= 2 })
}

pub spec fn items_of(numbers: [u64], at: Int) -> [Int] {
  opaque

  decreases at
  claim if at == 0 { result == [] }

  if not is_step(numbers, at) { return [] }
  (head, value) = (numbers[2 * at], numbers[2 * at + 1])
  if head == 0 { return [leb128.from_zigzag(value)] }
  part = items_of(numbers, at - head / 2)
  if head % 2 == 0 { part + items_of(numbers, at - value) } else { repeated(part, value) }
}

pub spec fn are_steps(numbers: [u64], last: Int) -> Bool {
  every at in 1..last + 1 {
    is_step(numbers, at) and items_of(numbers, at).size <= Int.max_value()
  }
}

pub spec fn is_recipe(numbers: [u64]) -> Bool {
  numbers.size >= 2
    and numbers.size == 2 + 2 * numbers[0] + numbers[1]
    and are_steps(numbers, numbers[0])
    and every entry in entries_of(numbers) { entry <= numbers[0] }
}

pub spec fn entries_of(numbers: [u64]) -> [u64] {
  if numbers.size < 2 or numbers.size < 2 + 2 * numbers[0] {
    []
  } else {
    numbers[2 + 2 * numbers[0]..]
  }
}

pub spec fn sequences_of(numbers: [u64]) -> [[Int]] {
  entries_of(numbers).map(entry => items_of(numbers, entry))
}

// The step would make these items, if it were at this position.
pub spec fn Step.makes(self, numbers: [u64], at: Int, items: [Int]) -> Bool {
  match self {
    :item(item) => items == [item]
    :pair(left, right) => 0 < left < at
      and 0 < right < at
      and items == items_of(numbers, left) + items_of(numbers, right)
    :run(base, count) =>
      0 < base < at and count >= 2 and items == repeated(items_of(numbers, base), count)
  }
}

// Every step makes a piece that this seed's rule would make, and from the same parts.
pub spec fn is_cut_by(numbers: [u64], seed: u64) -> Bool {
  opaque
  any made: [Tree] { are_all_trees(numbers, seed, made) }
}

// `made` has the tree that each step makes.
pub spec fn are_all_trees(numbers: [u64], seed: u64, made: [Tree]) -> Bool {
  opaque
  numbers.size > 0 and made.size == numbers[0] + 1 and are_trees(numbers, seed, made)
}

// The same, for as many steps as it has.
pub spec fn are_trees(numbers: [u64], seed: u64, made: [Tree]) -> Bool {
  opaque
  every at in 1..made.size { is_tree(numbers, made, at) and made[at].follows_rule(seed) }
}

pub spec fn is_tree(numbers: [u64], made: [Tree], at: Int) -> Bool {
  opaque
  if not (is_step(numbers, at) and at < made.size) { return false }
  (head, value) = (numbers[2 * at], numbers[2 * at + 1])
  match made[at] {
    :item(item) => head == 0 and item == leb128.from_zigzag(value)
    :pair(_, left, right) =>
      head > 0 and head % 2 == 0 and left == made[at - head / 2] and right == made[at - value]
    :run(_, base, count) => head % 2 == 1 and base == made[at - head / 2] and count == value
  }
}

// The step would make this tree from those.
pub spec fn Step.builds(self, made: [Tree], tree: Tree) -> Bool {
  match self {
    :item(item) => tree == :item(item)
    :pair(left, right) =>
      tree is :pair(_, first, second) and made.get(left) == first and made.get(right) == second
    :run(base, count) =>
      tree is :run(_, part, copies) and made.get(base) == part and copies == count
  }
}

pub spec fn Recipe.items(self, at: Int) -> [Int] { items_of(@numbers, at) }

pub spec fn Recipe.sequences(self) -> [[Int]] { sequences_of(@numbers) }

// The items of these steps, from the last to the first.
spec fn waiting_items(numbers: [u64], waiting: [Int]) -> [Int] {
  last = waiting.last() else return []
  items_of(numbers, last) + waiting_items(numbers, waiting[..waiting.size - 1])
}

proof fn waiting_copies(numbers: [u64], rest: [Int], waiting: [Int], base: Int) {
  require rest.size <= waiting.size, waiting[..rest.size] == rest
  require every i in rest.size..waiting.size { waiting[i] == base }
  decreases waiting.size
  claim waiting_items(numbers, waiting)
    == repeated(items_of(numbers, base), waiting.size - rest.size) + waiting_items(numbers, rest)

  if waiting.size > rest.size {
    waiting_copies(numbers, rest, waiting[..waiting.size - 1], base)
  }
}
