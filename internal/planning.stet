// Chooses how a load makes each step of a recipe.
//
// A stretch is a step that's short and mostly new, and whose items are copied out and parsed, as
// `add` would. That keeps a packed copy of them, without which it would take several times as long
// to read. With another seed, it also saves making a piece for each of the steps inside it.

import ./batch
import ./recipe { Recipe }

pub type Way = skip | parse | from_parts

// No step is inside two stretches, so a load parses at most this many items for each.
const max_items_per_step = 16

// Returns the way for each step. Those that no entry needs are skipped.
pub fn plan(recipe: Recipe) -> List<Way> {
  claim result.size == recipe.last_step() + 1
  claim every entry in recipe.entries() { result[Int(entry)] is not :skip }
  claim every at in 1..result.size { has_its_parts(recipe, result, at) }

  var ways = List.filled(recipe.last_step() + 1, Way.skip)
  for entry in recipe.entries() { ways[Int(entry)] = :from_parts }

  spans = spans_of(recipe)
  var last_free = recipe.last_step()
  for at in reverse 1..ways.size {
    // Parts come before their step, so a step's way is settled by the time that it's reached.
    invariant every done in at..ways.size { has_its_parts(recipe, ways, done) }

    if ways[at] is :skip { continue }
    if at <= last_free and recipe.size(at) <= min(batch.max_size, max_items_per_step * spans[at]) {
      ways[at] = :parse
      last_free = at - spans[at]
      continue
    }

    match recipe.step(at) {
      :item(_) => {}
      :pair(left, right) => (ways[left], ways[right]) = (:from_parts, :from_parts)
      :run(base, _) => ways[base] = :from_parts
    }
  }

  ways
}

// A piece's span is its own step, and those just before it that were first written for it.
fn spans_of(recipe: Recipe) -> List<Int> {
  var spans: List<Int> = [0]
  for at in 1..recipe.last_step() + 1 {
    var span = 1
    match recipe.step(at) {
      :item(_) => {}
      :pair(left, right) => {
        if right == at - span { span += spans[right] }
        if left == at - span { span += spans[left] }
      }
      :run(base, _) => if base == at - span { span += spans[base] }
    }

    spans.push(span)
  }

  spans
}

// If this step is made from its parts, they aren't skipped.
pub spec fn has_its_parts(recipe: Recipe, ways: [Way], at: Int) -> Bool {
  if not 0 < at <= recipe.last_step() or ways.size != recipe.last_step() + 1 { return false }
  ways[at] is not :from_parts or match recipe.step(at) {
    :item(_) => true
    :pair(left, right) => ways[left] is not :skip and ways[right] is not :skip
    :run(base, _) => ways[base] is not :skip
  }
}
