import random
import ./batch { Batch }
import ./pieces { Pieces }
import ./row { Row }
import ./saving

fn parsed_items(numbers: List<u64>) -> Int {
  recipe = Recipe.of(numbers) else panic("it's well formed")
  var total = 0
  for at, way in plan(recipe) {
    if way is :parse { total += recipe.size(at) }
  }

  total
}

test "nearly all of a list that doesn't repeat itself is parsed, and so packed" {
  var pieces = Pieces.new(each(0, 1)), parser = Batch.new(), row = Row.new(), rng = random.new(1)
  whole = parser.parse_alone(edit pieces, edit row, List.filled_by(30_000, _ => rng.below(26)))
  expect 29_900 <= parsed_items(saving.recipe_for(pieces, [whole])) <= 30_000
}

// Each step adds an item to the one before, and each is an entry.
test "steps that are inside each other aren't each parsed" {
  steps = 1000
  var numbers: List<u64> = [u64(steps), u64(steps), 0, 0]
  for at in 2..=steps { numbers.extend([2, u64(at - 1)]) }
  for at in 1..=steps { numbers.push(u64(at)) }
  expect parsed_items(numbers) <= max_items_per_step * steps
}
