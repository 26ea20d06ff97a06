import random
import ./saving

fn all_shapes(table: Pieces) -> List<(shapes.Parts, Place?)> {
  List.filled_by(table.count() + 1, id => {
    parts = table.parts(Id(id))
    (
      parts,
      if parts.is_pair() and parts.is_packed() { some(table.shapes.place(Id(id))) } else { none },
    )
  })
}

// That covers the pieces' numbers, and the packed items that make them quick to read.
test "copying a trial leaves a table just as a direct load does" (seeds: [u64; 2]) {
  var saver = Pieces.new(seeds[0]), direct = Pieces.new(seeds[each(0, 1)]), copied = copy direct
  var parser = Batch.new(), row = Row.new(), rng = random.new(seeds[0])
  kinds = [2, 3, 40, 1 << 40][rng.below(4)]
  var items = List<Int>(), versions = List<Piece>()
  for _ in 0..5 {
    period = List.filled_by(1 << rng.below(13), _ => rng.below(kinds))
    at = rng.between(0, items.size)
    items = items[..at] + period.repeat(1 + rng.below(100) / period.size) + items[at..]
    versions.push(parser.parse_alone(edit saver, edit row, items))
    recipe = Recipe.of(saving.recipe_for(saver, versions.last_items(rng.below(4))))
      else panic("it's well formed")

    loaded = loading.follow(edit direct, edit row, edit parser, recipe, _ => {})
    tried =
      Trial.of(recipe, copied.seed, Int.max_value()) else panic("no table has that many pieces")
    expect tried.copy_to(edit copied) == loaded.entries()
    expect copied.facts == direct.facts and copied.packed == direct.packed
    expect all_shapes(copied) == all_shapes(direct)
  }
}
