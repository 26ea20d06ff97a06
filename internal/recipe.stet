// A recipe is a list of numbers that says how to make some sequences, in any store. README.md has
// the layout.
//
// Its steps count from 1, and each makes a piece from earlier ones. Step 0 stands for the empty
// sequence, and its two numbers are the counts of the other steps and of the entries. Each entry
// names the step that makes one of the sequences.

import leb128

// A pair has the positions of two steps, and a run has the position of one, and a count.
pub type Step = item(Int) | pair(Int, Int) | run(Int, Int)

// The two numbers for a step at this position. They count back to its parts, which are often near.
pub inline fn Step.numbers(self, at: Int) -> (u64, u64) {
  match self {
    :item(item) => (0, leb128.zigzag(item))
    :pair(left, right) => (2 * u64(at - left), u64(at - right))
    :run(base, count) => (2 * u64(at - base) + 1, u64(count))
  }
}

// Undoes that. Returns none unless the parts are earlier steps, and a run has at least two copies.
inline fn step_from(head: u64, value: u64, at: Int) -> Step? {
  if head == 0 { return :item(leb128.from_zigzag(value)) }
  (back, other) = (Int(head / 2), try Int.of(value))
  if not 0 < back < at { return none }
  if head % 2 == 1 {
    if other >= 2 { :run(at - back, other) } else { none }
  } else {
    if 0 < other < at { :pair(at - back, at - other) } else { none }
  }
}

// Numbers that have been checked, so that following them can't fail. `sizes` has how many items
// each step makes.
pub type Recipe { numbers: List<u64>, sizes: List<Int> }

// Returns none unless the counts are right, each step and entry is in range, and no step makes more
// than `Int.max_value()` items.
pub fn Recipe.of(take numbers: List<u64>) -> Recipe? {
  [steps, entries, ..] = numbers else return none
  if 2 + 2 * i128(steps) + i128(entries) != numbers.size { return none }
  if numbers[2 * Int(steps) + 2..].any(entry => entry > steps) { return none }

  var sizes: List<Int> = [0]
  for at in 1..Int(steps) + 1 {
    sizes.push(match try step_from(numbers[2 * at], numbers[2 * at + 1], at) {
      :item(_) => 1
      :pair(left, right) => try sizes[left].checked_add(sizes[right])
      :run(base, count) => try sizes[base].checked_mul(count)
    })
  }

  Recipe { numbers, sizes }
}

pub fn Recipe.last_step(self) -> Int { Int(@numbers[0]) }

pub inline fn Recipe.step(self, at: Int) -> Step {
  step_from(@numbers[2 * at], @numbers[2 * at + 1], at) else panic("every step was checked")
}

pub inline fn Recipe.size(self, at: Int) -> Int { @sizes[at] }

pub fn Recipe.entries(self) -> [u64] { @numbers[2 * @last_step() + 2..] }

// Copies out a step's items. This doesn't recurse, since steps can be nested to any depth.
pub fn Recipe.copy_items(self, step: Int, edit out: List<Int>) {
  out.clear()
  var waiting: List<Int> = [step]
  while waiting.pop() is some(at) {
    match @step(at) {
      :item(item) => out.push(item)
      :pair(left, right) => waiting.extend([right, left])
      :run(base, count) => waiting.grow_by(count, base)
    }
  }
}
