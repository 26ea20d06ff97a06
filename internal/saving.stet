// Writes the recipe for some of a store's sequences.
//
// The steps are in the order in which a walk from left to right finishes each piece. So nothing in
// a recipe depends on the pieces' numbers, which would show what else the store has done.

import ./pieces { Pieces }
import ./plain/trees { Tree }
import ./proofs/edges
import ./recipe { Step, are_steps, are_trees, is_step, is_tree, items_of }
import ./shapes { Id, Piece, nothing }

// `steps` has the position of each piece that's been written. It's a Map, and not a list as long as
// the table, so that saving a little of a large store is quick. For proofs, `made` has each step's
// tree.
type Writer { numbers: List<u64>, steps: Map<Id, u32>, made: ProofOnly<List<Tree>> }

pub fn recipe_for(pieces: Pieces, roots: [Piece]) -> List<u64> {
  proved require every root in roots { pieces.fits(root) }
  claim recipe.is_recipe(result), recipe.sequences_of(result).size == roots.size
  claim every i, root in roots { recipe.sequences_of(result)[i] == pieces.items(root.id) }
  claim recipe.is_cut_by(result, pieces.seed)

  var writer = Writer {
    numbers: [0, 0],
    steps: Map.of_pairs([(nothing, 0)]),
    made: proof_only([Tree.item(0)]),
  }

  var entries = List<u64>()
  for done, root in roots {
    invariant writer.is_sound(pieces), entries.size == done

    entries.push(u64(writer.step_for(pieces, root)))
  }

  spec written = writer.numbers
  spec made = writer.made
  var numbers = take writer.numbers
  (numbers[0], numbers[1]) = (u64(numbers.size / 2 - 1), u64(entries.size))
  numbers.extend(entries)
  proof same_steps(written, numbers, written.size / 2 - 1)
  proof same_trees(written, numbers, pieces.seed, made)

  // These are the trees that `is_cut_by` asks for.
  prove recipe.are_all_trees(numbers, pieces.seed, made)
  numbers
}

// Returns the position of the piece's step, and writes it first if it's not there yet.
// allow(may-not-terminate): each part is from an earlier round, and there are only hundreds of those.
fn Writer.step_for(edit self, pieces: Pieces, piece: Piece) -> Int {
  proved require @is_sound(pieces), pieces.fits(piece)
  claim @is_sound(pieces), @extends(old self), @makes(result, pieces.items(piece.id))
  claim @has_tree(result, pieces, piece.id)

  if @steps.get(piece.id) is some(at) { return at }

  parts = pieces.parts_of(piece)
  proof edges.single_item(pieces.seed, pieces.tree(piece.id))
  step: Step = if piece.size == 1 {
    :item(parts.word)
  } else if parts.is_pair() {
    (left, right) = parts.halves(piece.size)
    first = @step_for(pieces, left)
    :pair(first, @step_for(pieces, right))
  } else {
    :run(@step_for(pieces, parts.base(piece.size)), parts.word)
  }

  @write(pieces, piece, step)
}

// The table is only there for the claims.
inline fn Writer.write(edit self, _pieces: Pieces, piece: Piece, step: Step) -> Int {
  spec items = _pieces.items(piece.id)
  proved require @is_sound(_pieces), _pieces.fits(piece), piece.id != nothing
  proved require step.makes(@numbers, @numbers.size / 2, items),
    step.builds(@made, _pieces.tree(piece.id))
  claim @is_sound(_pieces), @extends(old self), @makes(result, items)
  claim @has_tree(result, _pieces, piece.id)

  at = @numbers.size / 2
  (head, value) = step.numbers(at)
  @numbers.extend([head, value])
  @steps[piece.id] = u32(at)
  @made = proof_only(@made + [_pieces.tree(piece.id)])
  proof {
    same_trees(old @numbers, @numbers, _pieces.seed, old @made)
    unfold is_tree(@numbers, @made, at)
    one_more_tree(@numbers, _pieces.seed, old @made, _pieces.tree(piece.id))
    same_steps(old @numbers, @numbers, at - 1)
    unfold items_of(@numbers, at)
  }

  at
}

// The rest is for proofs.

spec fn Writer.makes(self, at: Int, items: [Int]) -> Bool {
  0 <= at < @numbers.size / 2 and items_of(@numbers, at) == items
}

spec fn Writer.has_tree(self, at: Int, pieces: Pieces, id: Id) -> Bool {
  0 <= at < @made.size and (id == nothing or @made[at] == pieces.tree(id))
}

spec fn Writer.is_sound(self, pieces: Pieces) -> Bool {
  @numbers.size % 2 == 0
    and are_steps(@numbers, @numbers.size / 2 - 1)
    and @steps.has(nothing)
    and @made.size == @numbers.size / 2
    and are_trees(@numbers, pieces.seed, @made)
    and every id, at in @steps { @makes(at, pieces.items(id)) and @has_tree(at, pieces, id) }
}

spec fn Writer.extends(self, older: Writer) -> Bool {
  older.numbers.size <= @numbers.size
    and older.made.size <= @made.size
    and @made[..older.made.size] == older.made
    and every at in 0..older.numbers.size / 2 { @makes(at, items_of(older.numbers, at)) }
}

// A step's meaning depends only on the steps up to it.
proof fn same_steps(one: [u64], other: [u64], last: Int) {
  require 0 <= last < min(one.size, other.size) / 2
  require every i in 2..2 * last + 2 { one[i] == other[i] }
  decreases last
  claim every at in 0..last + 1 {
    items_of(one, at) == items_of(other, at) and is_step(one, at) == is_step(other, at)
  }

  if last > 0 { same_steps(one, other, last - 1) }
}

// So does its tree.
proof fn same_trees(one: [u64], other: [u64], seed: u64, made: [Tree]) {
  require are_trees(one, seed, made), 0 < 2 * made.size <= min(one.size, other.size)
  require every i in 2..2 * made.size { one[i] == other[i] }
  claim are_trees(other, seed, made)
}

proof fn one_more_tree(numbers: [u64], seed: u64, made: [Tree], tree: Tree) {
  require are_trees(numbers, seed, made), tree.follows_rule(seed)
  require is_tree(numbers, made + [tree], made.size)
  claim are_trees(numbers, seed, made + [tree])
}
