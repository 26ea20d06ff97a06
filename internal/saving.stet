// Writes the recipe for some of a store's sequences.
//
// The steps are in the order in which a walk from left to right finishes each piece. So nothing in
// a recipe depends on the pieces' numbers, which would show what else the store has done.

import ./pieces { Pieces }
import ./recipe { Step, are_steps, is_step, items_of }
import ./shapes { Id, Piece, nothing }

// `steps` has the position of each piece that's been written. It's a Map, and not a list as long as
// the table, so that saving a little of a large store is quick.
type Writer { numbers: List<u64>, steps: Map<Id, u32> }

pub fn recipe_for(pieces: Pieces, roots: [Piece]) -> List<u64> {
  proved require every root in roots { pieces.fits(root) }
  claim recipe.is_recipe(result), recipe.sequences_of(result).size == roots.size
  claim every i, root in roots { recipe.sequences_of(result)[i] == pieces.items(root.id) }

  var writer = Writer { numbers: [0, 0], steps: Map.of_pairs([(nothing, 0)]) }
  var entries = List<u64>()
  for done, root in roots {
    invariant writer.is_sound(pieces), entries.size == done

    entries.push(u64(writer.step_for(pieces, root)))
  }

  spec written = writer.numbers
  var numbers = take writer.numbers
  (numbers[0], numbers[1]) = (u64(numbers.size / 2 - 1), u64(entries.size))
  numbers.extend(entries)
  prove recipe.entries_of(numbers) == entries
  proof same_steps(written, numbers, written.size / 2 - 1)
  numbers
}

// Returns the position of the piece's step, and writes it first if it's not there yet.
// allow(may-not-terminate): each part is from an earlier round, and there are only hundreds of those.
fn Writer.step_for(edit self, pieces: Pieces, piece: Piece) -> Int {
  proved require @is_sound(pieces), pieces.fits(piece)
  claim @is_sound(pieces), @extends(old self), @makes(result, pieces.items(piece.id))

  if @steps.get(piece.id) is some(at) { return at }

  parts = pieces.parts_of(piece)
  step: Step = if piece.size == 1 {
    :item(parts.word)
  } else if parts.is_pair() {
    (left, right) = parts.halves(piece.size)
    first = @step_for(pieces, left)
    :pair(first, @step_for(pieces, right))
  } else {
    :run(@step_for(pieces, parts.base(piece.size)), parts.word)
  }

  @write(pieces, piece, step)
}

// The table is only there for the claims.
inline fn Writer.write(edit self, _pieces: Pieces, piece: Piece, step: Step) -> Int {
  spec items = _pieces.items(piece.id)
  proved require @is_sound(_pieces), _pieces.fits(piece), piece.id != nothing
  proved require step.makes(@numbers, @numbers.size / 2, items)
  claim @is_sound(_pieces), @extends(old self), @makes(result, items)

  at = @numbers.size / 2
  (head, value) = step.numbers(at)
  @numbers.extend([head, value])
  @steps[piece.id] = u32(at)
  proof {
    same_steps(old @numbers, @numbers, at - 1)
    unfold items_of(@numbers, at)
  }

  at
}

// The rest is for proofs.

spec fn Writer.makes(self, at: Int, items: [Int]) -> Bool {
  0 <= at < @numbers.size / 2 and items_of(@numbers, at) == items
}

spec fn Writer.is_sound(self, pieces: Pieces) -> Bool {
  @numbers.size % 2 == 0
    and are_steps(@numbers, @numbers.size / 2 - 1)
    and @steps.has(nothing)
    and every id, at in @steps { @makes(at, pieces.items(id)) }
}

spec fn Writer.extends(self, older: Writer) -> Bool {
  older.numbers.size <= @numbers.size
    and every at in 0..older.numbers.size / 2 { @makes(at, items_of(older.numbers, at)) }
}

// A step's meaning depends only on the steps up to it.
proof fn same_steps(one: [u64], other: [u64], last: Int) {
  require 0 <= last < min(one.size, other.size) / 2
  require every i in 2..2 * last + 2 { one[i] == other[i] }
  decreases last
  claim every at in 0..last + 1 {
    items_of(one, at) == items_of(other, at) and is_step(one, at) == is_step(other, at)
  }

  if last > 0 { same_steps(one, other, last - 1) }
}
