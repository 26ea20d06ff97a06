// A load into a table of its own, which can be dropped if it grows too large.
//
// Otherwise its pieces are copied to the store's table in the order that they were made, which
// leaves that just as a direct load would. Following the recipe a second time would too, but then a
// store that had most of the pieces would take three times as long as for a direct load.

import ./batch { Batch }
import ./loading { holds }
import ./packed { Place }
import ./pieces { Pieces }
import ./proofs/edges
import ./reading
import ./recipe { Recipe }
import ./row { Row }
import ./shapes { Id, Piece, nothing }

pub type Trial { pub readonly table: Pieces, stretches: List<Piece>, entries: List<Piece> }
  claim every piece in @stretches { @table.fits(piece) }
  claim every piece in @entries { @table.fits(piece) }

data OverLimit {}

// Returns none if the recipe takes more than this many pieces.
pub fn Trial.of(take recipe: Recipe, seed: u64, max_pieces: Int) -> Trial? {
  proved require max_pieces >= 0
  claim if result is some(trial) {
    trial.table.seed == seed
      and trial.table.count() <= max_pieces
      and trial.sequences() == recipe.sequences()
  }

  var table = Pieces.new(seed), row = Row.new(), batch = Batch.new()
  loaded = loading.follow(edit table, edit row, edit batch, recipe, piece_count => {
    if piece_count > max_pieces { fail OverLimit {} }
  }) catch OverLimit(_) {
    return none
  }

  Trial { table, stretches: loaded.stretches(), entries: loaded.entries() }
}

// Adds the trial's pieces to another table, and packs its stretches there as a direct load would.
// Returns that table's piece for each entry.
pub fn Trial.copy_to(self, edit pieces: Pieces) -> List<Piece> {
  proved require pieces.seed == @table.seed
  claim pieces.extends(old pieces), pieces.count() <= (old pieces).count() + @table.count()
  claim result.size == @sequences().size
  claim every i, piece in result { holds(pieces, piece, @sequences()[i]) }

  var copies: List<Id> = [nothing], items = List<Int>()
  copies.reserve(@table.count())
  for stretch in @stretches {
    // Each piece so far has its copy, which added at most one piece to the table.
    invariant pieces.extends(old pieces), are_copied(@table, pieces, copies)
    invariant pieces.count() < (old pieces).count() + copies.size

    items.grow_to(stretch.size, 0)
    reading.copy_depth_first(@table, stretch, 0, edit items[..stretch.size])
    copy_and_pack(@table, stretch, items[..stretch.size], edit pieces, edit copies)
  }

  // The rest were made from their parts, which packs nothing.
  copy_through(@table, Id(@table.count()), edit pieces, edit copies)
  @entries.map(entry => copy_of(entry, copies))
}

// Copies a stretch's pieces, and replays the packing that batch.stet does when it parses one. The
// trial's own packing is of no use, since what's packed depends on which pieces are new to a table.
// A change to batch.stet's packing needs one here too, and trial.tests checks that they agree.
inline fn copy_and_pack(
  table: Pieces,
  stretch: Piece,
  items: [Int],
  edit pieces: Pieces,
  edit copies: List<Id>,
) {
  proved require are_copied(table, pieces, copies), holds(table, stretch, items)
  claim are_copied(table, pieces, copies), pieces.extends(old pieces)
  claim pieces.count() - (old pieces).count() <= copies.size - old copies.size

  (list, first_new) = (pieces.pack_list(items), pieces.next_id())
  copy_through(table, stretch.id, edit pieces, edit copies)
  pack_new_pairs(edit pieces, copy_of(stretch, copies), first_new, list, 0)
  pieces.review_packed(list, first_new)
}

inline fn copy_of(piece: Piece, copies: [Id]) -> Piece { Piece { ..piece, id: copies[piece.id] } }

// Goes on copying as far as this piece. `copies` has the number that each has in `pieces`.
simd fn copy_through(table: Pieces, last: Id, edit pieces: Pieces, edit copies: List<Id>) {
  proved require are_copied(table, pieces, copies), last <= table.count()
  claim are_copied(table, pieces, copies), copies.size > last, pieces.adds_to(old pieces)
  claim pieces.count() - (old pieces).count() <= copies.size - old copies.size

  while copies.size <= last {
    id = Id(copies.size)
    parts = table.parts(id)
    (left, right) = (copies[parts.left], copies[parts.right])
    proof edges.run_of_copies(table.seed, table.tree(id))
    copies.push(
      if parts.is_pair() {
        pieces.add_pair(left, right, parts.left_size(), table.born(id)).0
      } else if parts.left == nothing {
        pieces.add_item(parts.word)
      } else {
        pieces.add_run(left, parts.word)
      }
    )
  }
}

// Points each new pair in the piece to its items. The piece's own start at this index of the list.
// allow(may-not-terminate): each part is from an earlier round, and there are only hundreds of those.
fn pack_new_pairs(edit pieces: Pieces, piece: Piece, first_new: Id, list: Place, index: Int) {
  spec all = (old pieces).last_list.items
  proved require pieces.fits(piece),
    first_new == pieces.last_list.first_id,
    list == pieces.last_list.place
  proved require 0 <= index,
    index + piece.size <= all.size,
    pieces.items(piece.id) == all[index..index + piece.size]
  claim pieces.adds_to(old pieces), pieces.count() == (old pieces).count()

  if piece.id < first_new or piece.size <= 1 { return }
  parts = pieces.parts_of(piece)
  if not parts.is_pair() {
    pack_new_pairs(edit pieces, parts.base(piece.size), first_new, list, index)
  } else if not parts.is_packed() {
    pieces.pack(piece.id, list, index)
    (left, right) = parts.halves(piece.size)
    pack_new_pairs(edit pieces, left, first_new, list, index)
    pack_new_pairs(edit pieces, right, first_new, list, index + left.size)
  }
}

// The rest is for proofs.

pub spec fn Trial.sequences(self) -> [[Int]] { @entries.map(entry => @table.items(entry.id)) }

spec fn are_copied(table: Pieces, pieces: Pieces, copies: [Id]) -> Bool {
  table.seed == pieces.seed
    and 0 < copies.size <= table.known.size
    and copies[0] == nothing
    and every id: Id {
      if 0 < id < copies.size {
        pieces.has(copies[id]) and pieces.tree(copies[id]) == table.tree(id)
      }
    }
}
