// Writes the recipe for some of a store's sequences.
//
// The steps are in the order in which a walk from left to right finishes each piece. So nothing in
// a recipe depends on the pieces' numbers, which would show what else the store has done.

import ./pieces { Pieces }
import ./recipe { Step }
import ./shapes { Id, Piece, nothing }

// `steps` has the position of each piece that's been written. It's a Map, and not a list as long as
// the table, so that saving a little of a large store is quick.
type Writer { numbers: List<u64>, steps: Map<Id, u32> }

pub fn recipe_for(pieces: Pieces, roots: [Piece]) -> List<u64> {
  var writer = Writer { numbers: [0, 0], steps: Map.of_pairs([(nothing, 0)]) }
  var entries = List<u64>()
  for root in roots { entries.push(u64(writer.step_for(pieces, root))) }

  var numbers = take writer.numbers
  (numbers[0], numbers[1]) = (u64(numbers.size / 2 - 1), u64(entries.size))
  numbers.extend(entries)
  numbers
}

// Returns the position of the piece's step, and writes it first if it's not there yet.
// allow(may-not-terminate): each part is from an earlier round, and there are only hundreds of those.
fn Writer.step_for(edit self, pieces: Pieces, piece: Piece) -> Int {
  if @steps.get(piece.id) is some(at) { return at }

  parts = pieces.parts_of(piece)
  step: Step = if piece.size == 1 {
    :item(parts.word)
  } else if parts.is_pair() {
    (left, right) = parts.halves(piece.size)
    first = @step_for(pieces, left)
    :pair(first, @step_for(pieces, right))
  } else {
    :run(@step_for(pieces, parts.base(piece.size)), parts.word)
  }

  at = @numbers.size / 2
  (head, value) = step.numbers(at)
  @numbers.extend([head, value])
  @steps[piece.id] = u32(at)
  at
}
