const most: u64 = 0xffff_ffff_ffff_ffff

fn is_accepted(numbers: [u64]) -> Bool { Recipe.of(numbers) is not none }

test "a recipe gives back its steps and entries" (item: Int) {
  steps: List<Step> = [:item(item), :run(1, 300), :item(-1), :pair(2, 3), :pair(4, 1)]
  var numbers: List<u64> = [5, 3]
  for i, step in steps {
    (head, value) = step.numbers(i + 1)
    numbers.extend([head, value])
  }

  recipe = Recipe.of(numbers + [5, 0, 5]) else panic("it's well formed")
  expect List.filled_by(recipe.last_step(), i => recipe.step(i + 1)) == steps
  expect recipe.entries() == [5, 0, 5]
}

test "the counts have to match the numbers that are there" {
  expect is_accepted([0, 0]) and is_accepted([1, 1, 0, 14, 1])
  expect not is_accepted([]) and not is_accepted([0]) and not is_accepted([0, 0, 0])
  count: u64 = each(1, 4_000_000_000, 1 << 63, most)
  expect not is_accepted([count, 0]) and not is_accepted([0, count])
}

test "a part has to be an earlier step, and an entry has to be a step" {
  expect is_accepted([2, 1, 0, 14, 2, 1, 2]) and not is_accepted([2, 1, 0, 14, 2, 1, 3])

  // These count back to the step itself, to the empty sequence, and past the start.
  back: u64 = each(0, 2, 3, most / 2)
  expect not is_accepted([2, 0, 0, 14, 2, back])
  expect not is_accepted([2, 0, 0, 14, 2 * back + 1, 2])
  if back > 0 { expect not is_accepted([2, 0, 0, 14, 2 * back, 1]) }
}

test "a run has at least two copies, and no step has more than 2^63 - 1 items" {
  longest: u64 = (1 << 63) - 1
  expect not is_accepted([2, 0, 0, 14, 3, each(0, 1, longest + 1, most)])
  expect is_accepted([2, 0, 0, 14, 3, longest])
  expect is_accepted([3, 0, 0, 14, 3, longest - 1, 2, 2])
  expect not is_accepted([3, 0, 0, 14, 3, longest, 2, 2])
  expect not is_accepted([3, 0, 0, 14, 3, 1 << 32, 3, 1 << 31])
}

test "a step's items are copied out in order" {
  recipe = Recipe.of([5, 0, 0, 2, 0, 4, 4, 1, 3, 3, 8, 1]) else panic("it's well formed")
  var items: List<Int> = [9]
  recipe.copy_items(5, edit items)
  expect items == [1, 1, 2, 1, 2, 1, 2] and recipe.size(5) == 7
}
