// Follows a recipe in a table of pieces, which is the work that both kinds of load share.
// `Store.load` does it in the store's own table. `Store.load_limited` does it in a new one, which
// it then either drops or copies to the store (see trial.stet).
//
// The recipe's cuts aren't trusted. A pair or a run only goes straight into the table if this
// store's rule would have made it, which holds for all that was saved with the same seed. Anything
// else is parsed again near its cut.

import ./batch { Batch }
import ./boundary
import ./pieces { Pieces }
import ./planning { Way }
import ./plain/trees { repeated }
import ./proofs/edges
import ./recipe { Recipe }
import ./row { Row }
import ./shapes { Id, Piece, nothing }

// A recipe that has been followed, with how each step was made, and the number of its piece.
pub type Loaded { recipe: Recipe, ways: List<Way>, ids: List<Id> }

// `after_step` is told how many pieces the table has, and can stop the load by failing. The table
// then keeps what was made so far.
pub fn follow<E>(
  edit pieces: Pieces,
  edit row: Row,
  edit batch: Batch,
  take recipe: Recipe,
  after_step: pure fn(Size) fails E,
) -> Loaded fails E {
  proved require row.is_empty(), after_step(pieces.count()) returns _
  claim row.is_empty(), pieces.extends(old pieces)
  claim succeeds == (after_step(pieces.count()) returns _)
  claim if succeeds {
    result.is_in(pieces) and result.sequences() == recipe.sequences()
  }

  ways = planning.plan(recipe)
  var ids = List.filled(ways.size, nothing), items = List<Int>()

  // The stretches come first, since a parse only packs the pieces that are new to the store.
  for at in 1..ways.size {
    invariant row.is_empty(), pieces.extends(old pieces), ids.size == ways.size, ids[0] == nothing
    invariant every i in 1..at {
      if ways[i] is :parse { is_made(pieces, recipe, ids[i], i) }
    }

    if ways[at] is not :parse { continue }
    recipe.copy_items(at, edit items)
    ids[at] = batch.parse_alone(edit pieces, edit row, items).id
    after_step(pieces.count())
  }

  for at in 1..ways.size {
    invariant row.is_empty(), pieces.extends(old pieces), ids.size == ways.size, ids[0] == nothing
    invariant every i in 1..ways.size {
      if ways[i] is :parse or (i < at and ways[i] is :from_parts) {
        is_made(pieces, recipe, ids[i], i)
      }
    }

    prove planning.has_its_parts(recipe, ways, at)
    if ways[at] is not :from_parts { continue }
    ids[at] = match recipe.step(at) {
      :item(item) => pieces.add_item(item)
      :pair(left, right) =>
        join(edit pieces, edit row, made(recipe, ids, left), made(recipe, ids, right)).id
      :run(base, count) => repeat(edit pieces, edit row, made(recipe, ids, base), count).id
    }

    after_step(pieces.count())
  }

  Loaded { recipe, ways, ids }
}

// The piece for each entry.
pub fn Loaded.entries(self) -> List<Piece> {
  @recipe.entries().map(entry => made(@recipe, @ids, Int(entry)))
}

// The piece for each stretch (see planning.stet). They were made first, and in this order.
pub fn Loaded.stretches(self) -> List<Piece> {
  var found = List<Piece>()
  for at, way in @ways {
    if way is :parse { found.push(made(@recipe, @ids, at)) }
  }

  found
}

inline fn made(recipe: Recipe, ids: [Id], at: Int) -> Piece {
  Piece { id: ids[at], size: recipe.size(at) }
}

fn join(edit pieces: Pieces, edit row: Row, left: Piece, right: Piece) -> Piece {
  spec joined = (old pieces).items(left.id) + (old pieces).items(right.id)
  proved require row.is_empty(),
    pieces.fits(left),
    pieces.fits(right),
    left.size > 0,
    right.size > 0
  claim row.is_empty(), pieces.extends(old pieces), holds(pieces, result, joined)

  if boundary.pairing_toss(pieces, left.id, right.id) is some(toss) {
    (id, _) = pieces.add_pair(left.id, right.id, left.size, toss)
    return Piece { id, size: left.size + right.size }
  }

  row.cut(pieces, left, left.size, right, 0)
  row.parse(edit pieces)
}

// Takes a few joins however large the count is, where doubling would take up to 124.
//
// If copies of a pair AB don't stay whole, it makes ABAB…AB as A, then copies of BA, and then B.
// The boundary between those copies lasts for more rounds, so after a few turns they do make a run.
// allow(may-not-terminate): each turn gains a round, and there are only hundreds of those.
fn repeat(edit pieces: Pieces, edit row: Row, base: Piece, count: Int) -> Piece {
  spec period = (old pieces).items(base.id)
  proved require row.is_empty(), pieces.fits(base), base.size > 0, count > 0
  decreases count
  claim row.is_empty(), pieces.extends(old pieces), holds(pieces, result, repeated(period, count))

  if count == 1 { return base }
  (parts, size) = (pieces.parts_of(base), base.size * count)
  if base.size > 1 and not parts.is_pair() {
    proof {
      edges.run_of_copies(pieces.seed, pieces.tree(base.id))
      repeats_of_repeats(pieces.items(parts.left), parts.word, count)
    }

    return Piece { id: pieces.add_run(parts.left, parts.word * count), size }
  }

  proof edges.single_item(pieces.seed, pieces.tree(base.id))
  if boundary.stay_whole(pieces, base.id, base.id) {
    return Piece { id: pieces.add_run(base.id, count), size }
  }

  (left, right) = parts.halves(base.size)
  proof turning(pieces.items(left.id), pieces.items(right.id), count)
  turned = join(edit pieces, edit row, right, left)
  middle = repeat(edit pieces, edit row, turned, count - 1)
  start = join(edit pieces, edit row, left, middle)
  join(edit pieces, edit row, start, right)
}

// The rest is for proofs.

pub spec fn holds(pieces: Pieces, piece: Piece, items: [Int]) -> Bool {
  pieces.fits(piece) and pieces.items(piece.id) == items
}

pub spec fn Loaded.is_in(self, pieces: Pieces) -> Bool {
  @ids.size == @recipe.last_step() + 1
    and @ways.size == @ids.size
    and @ids[0] == nothing
    and (every entry in @recipe.entries() { @ways[Int(entry)] is not :skip })
    and every at in 1..@ids.size { @ways[at] is :skip or is_made(pieces, @recipe, @ids[at], at) }
}

pub spec fn Loaded.sequences(self) -> [[Int]] { @recipe.sequences() }

spec fn is_made(pieces: Pieces, recipe: Recipe, id: Id, at: Int) -> Bool {
  pieces.has(id) and pieces.items(id) == recipe.items(at)
}

proof fn repeats_of_repeats(items: [Int], inner: Int, outer: Int) {
  require inner >= 0, outer >= 0
  decreases outer
  claim repeated(repeated(items, inner), outer) == repeated(items, inner * outer)

  if outer > 0 {
    repeats_of_repeats(items, inner, outer - 1)
    trees.repeats_add_up(items, inner, inner * (outer - 1))
  }
}

proof fn turning(left: [Int], right: [Int], count: Int) {
  require count > 0
  decreases count
  claim repeated(left + right, count) == left + repeated(right + left, count - 1) + right

  if count > 1 { turning(left, right, count - 1) }
}
