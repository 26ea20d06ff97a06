// Reads the items and the smaller pieces out of a piece.

part proofs/reading

import ./pieces { Pieces }
import ./plain/trees { Tree, repeated, stay_apart }
import ./proofs/edges
import ./shapes { Id, Piece, nothing, pieces_per_cache_line }

// Works out a piece's size, by going down its right edge.
pub fn measured(pieces: Pieces, root: Id) -> Piece {
  proved require pieces.has(root)
  claim result.id == root, pieces.fits(result)

  var id = root, copies = 1, others = 0
  loop {
    invariant pieces.has(id), others + copies * pieces.items(id).size == pieces.items(root).size
    decreases id

    parts = pieces.parts(id)
    if parts.right == nothing { return Piece { id: root, size: others + copies } }
    if parts.is_pair() { others += copies * parts.left_size() } else { copies *= parts.word }
    id = parts.right
  }
}

pub fn item_at(pieces: Pieces, root: Piece, index: Int) -> Int {
  require 0 <= index < root.size
  proved require pieces.fits(root)
  claim result == pieces.items(root.id)[index]

  var piece = root, at = index
  while piece.size > 1 {
    invariant pieces.fits(piece),
      0 <= at < piece.size,
      pieces.items(piece.id)[at] == pieces.items(root.id)[index]

    parts = pieces.parts_of(piece)
    if parts.is_pair() {
      if parts.is_packed() { return pieces.packed.item(pieces.place(piece.id, at)) }

      (piece, at) = parts.half_at(piece.size, at)

      // Its parts often come just before it.
      pieces.shapes.prefetch(Int(piece.id) - pieces_per_cache_line)
    } else {
      proof trees.item_of_repeat(pieces.items(parts.left), parts.word, at)
      piece = parts.base(piece.size)
      at %= piece.size
    }
  }

  pieces.parts_of(piece).word
}

// A piece whose first item belongs at this position of the output, which may be outside it.
data Placed { piece: Piece, at: Int }

// A range of up to this many items has too few pieces to pay for the lists that
// `copy_breadth_first` allocates. Any value gives the same answers.
pub const max_short_range = 64

// `copy_breadth_first` fills its output one window at a time, so that its lists stay small.
const window_size = 4096

// Does what `copy_depth_first` does, and is quicker for a long range. It goes down all the paths to
// a window together, so that they wait for memory at the same time.
pub simd fn copy_breadth_first(pieces: Pieces, root: Piece, from: Int, edit all: [Int]) {
  proved require pieces.fits(root), 0 <= from, from + all.size <= root.size
  claim every i in 0..all.size { all[i] == pieces.items(root.id)[from + i] }

  var queue = List<Placed>(), leaves = List<Placed>(), start = 0
  queue.reserve(min(all.size, window_size) / 2)
  leaves.reserve(min(all.size, window_size) / 4)
  while start < all.size {
    // The windows before this one are done.
    invariant 0 <= start <= all.size,
      every i in 0..start { all[i] == pieces.items(root.id)[from + i] }

    end = min(start + window_size, all.size)
    spec wanted = pieces.items(root.id)[from + start..from + end]
    whole = Placed { piece: root, at: -(from + start) }
    find_leaves(pieces, whole, edit queue, edit leaves, edit all[start..end], proof_only(wanted))
    copy_leaves(pieces, leaves, edit all[start..end], proof_only(wanted))
    start = end
  }
}

// Copies the single items that it comes to, and lists the runs and the packed pairs.
inline fn find_leaves(
  pieces: Pieces,
  root: Placed,
  edit queue: List<Placed>,
  edit leaves: List<Placed>,
  edit out: [Int],
  _wanted: ProofOnly<List<Int>>,
) {
  proved require out.size == _wanted.size, root.is_part_of(pieces, _wanted)
  proved require root.at <= 0, out.size <= root.at + root.piece.size
  claim every leaf in leaves { leaf.is_part_of(pieces, _wanted) }
  claim every i in 0..out.size { out[i] == _wanted[i] or is_pending(leaves, 0, i) }

  queue.clear()
  leaves.clear()
  enqueue(edit queue, root, 0)
  var done = 0
  while done < queue.size {
    invariant 0 <= done <= queue.size, every placed in queue { placed.is_part_of(pieces, _wanted) }
    invariant every i in 0..out.size {
      out[i] == _wanted[i] or is_pending(leaves, 0, i) or is_pending(queue, done, i)
    }

    Placed { piece, at } = queue[done]
    proof {
      pending_after_take(queue, done)
      unfold queue[done].is_part_of(pieces, _wanted)
    }

    done += 1
    parts = pieces.parts_of(piece)
    if parts.is_pair() & (not parts.is_packed()) {
      (left, right) = parts.halves(piece.size)
      pieces.shapes.prefetch(left.id)
      pieces.shapes.prefetch(right.id)
      (first, second) = (Placed { piece: left, at }, Placed { piece: right, at: at + left.size })
      if second.at > 0 { enqueue(edit queue, first, done) }
      if second.at < out.size { enqueue(edit queue, second, done) }
    } else if piece.size == 1 {
      out[at] = parts.word
    } else {
      if parts.is_pair() { pieces.packed.prefetch(pieces.place(piece.id, max(-at, 0))) }
      enqueue(edit leaves, Placed { piece, at }, 0)
    }
  }
}

inline fn enqueue(edit list: List<Placed>, placed: Placed, _first: Int) {
  proved require 0 <= _first <= list.size
  claim list == old list + [placed]
  claim every i: Int {
    is_pending(list, _first, i) == (is_pending(old list, _first, i) or placed.covers(i))
  }

  list.push(placed)
}

inline fn copy_leaves(
  pieces: Pieces,
  leaves: [Placed],
  edit out: [Int],
  _wanted: ProofOnly<List<Int>>,
) {
  proved require out.size == _wanted.size, every leaf in leaves { leaf.is_part_of(pieces, _wanted) }
  proved require every i in 0..out.size { out[i] == _wanted[i] or is_pending(leaves, 0, i) }
  claim every i in 0..out.size { out[i] == _wanted[i] }

  for done, Placed { piece, at } in leaves {
    invariant every i in 0..out.size { out[i] == _wanted[i] or is_pending(leaves, done, i) }

    proof {
      pending_after_take(leaves, done)
      unfold leaves[done].is_part_of(pieces, _wanted)
    }

    (first, end) = (max(at, 0), min(at + piece.size, out.size))
    parts = pieces.parts_of(piece)
    if parts.is_pair() and parts.is_packed() {
      pieces.packed.copy_items(pieces.place(piece.id, first - at), edit out[first..end])
    } else {
      copy_depth_first(pieces, piece, first - at, edit out[first..end])
    }
  }
}

// Fills `out` with the piece's items, starting at `from`. It goes down one path at a time, and
// allocates nothing.
// allow(may-not-terminate): each part is from an earlier round, and there are only hundreds of those.
pub simd fn copy_depth_first(pieces: Pieces, root: Piece, from: Int, edit out: [Int]) {
  proved require pieces.fits(root), 0 <= from, from + out.size <= root.size
  decreases (root.size, 0)
  claim every i in 0..out.size { out[i] == pieces.items(root.id)[from + i] }

  var piece = root, at = from, done = 0
  while done < out.size {
    decreases piece.size
    invariant piece.size <= root.size
    invariant pieces.fits(piece), 0 <= at, 0 <= done <= out.size, at + out.size - done <= piece.size
    invariant every i in 0..out.size {
      pieces.items(root.id)[from + i]
        == if i < done { out[i] } else { pieces.items(piece.id)[at + i - done] }
    }

    parts = pieces.parts_of(piece)
    if piece.size == 1 {
      out[done] = parts.word
      return
    } else if not parts.is_pair() {
      proof run_is_cycled(pieces.items(parts.left), parts.word)
      return copy_repeats(pieces, parts.base(piece.size), at, edit out[done..])
    } else if parts.is_packed() {
      return pieces.packed.copy_items(pieces.place(piece.id, at), edit out[done..])
    }

    (left, right) = parts.halves(piece.size)
    if at >= left.size {
      (piece, at) = (right, at - left.size)
    } else if out.size - done <= left.size - at {
      piece = left
    } else {
      pieces.shapes.prefetch(right.id)
      end = done + left.size - at
      copy_depth_first(pieces, left, at, edit out[done..end])
      (piece, at, done) = (right, 0, end)
    }
  }
}

// Reads one period, and then copies what it has read.
fn copy_repeats(pieces: Pieces, base: Piece, from: Int, edit out: [Int]) {
  spec period = pieces.items(base.id)
  proved require pieces.fits(base), from >= 0
  decreases (base.size, 1)
  claim every i in 0..out.size { out[i] == cycled(period, from + i) }

  at = from % base.size
  var done = min(base.size, out.size)
  first = min(base.size - at, done)
  copy_depth_first(pieces, base, at, edit out[..first])
  copy_depth_first(pieces, base, 0, edit out[first..done])
  prove every i in 0..done { out[i] == cycled(period, from + i) } by {
    first_period(period, from, i)
  }

  spec var periods = 1
  while done < out.size {
    invariant 0 <= done <= out.size, periods > 0, done == out.size or done == periods * period.size
    invariant every i in 0..done { out[i] == cycled(period, from + i) }

    count = min(done, out.size - done)
    out.copy_items(0, done, count)
    prove every i in done..done + count { out[i] == cycled(period, from + i) } by {
      whole_periods(period, from + i - done, periods)
    }

    spec periods *= 2
    done += count
  }
}

// Lists the pieces that this one was in at the end of a round, from first to last.
// allow(may-not-terminate): as above.
pub fn add_pieces_at(pieces: Pieces, piece: Piece, round: Size, edit found: List<Piece>) {
  spec tree = pieces.tree(piece.id)
  spec before = trees.items_of(trees_of(pieces, old found))
  proved require pieces.has(piece.id), pieces.fits(piece)
  proved require are_a_row(pieces, found, round), stay_before(pieces, found, tree, round)
  claim are_a_row(pieces, found, round), end_like(pieces, found, tree, round)
  claim trees.items_of(trees_of(pieces, found)) == before + tree.items()

  if pieces.round(piece.id) <= round {
    proof trees.one_more_piece(pieces.seed, trees_of(pieces, found), tree, round)
    prove trees_of(pieces, found + [piece]) == trees_of(pieces, found) + [tree]
    return found.push(piece)
  }

  parts = pieces.parts(piece.id)
  spec (first, second) = (pieces.tree(parts.left), pieces.tree(parts.right))
  proof if found.last() is some(last) {
    edges.edges_decide(pieces.seed, pieces.tree(last.id), tree, tree.round() - 1, round)
  }

  prove stay_apart(pieces.seed, first.edge(:backward, round), second, round) by {
    trees.apart_earlier(pieces.seed, first, second, tree.round() - 1, round)
    edges.edges_decide(pieces.seed, first, second, round, round)
  }

  if parts.is_pair() {
    (left, right) = parts.halves(piece.size)
    add_pieces_at(pieces, left, round, edit found)
    add_pieces_at(pieces, right, round, edit found)
  } else {
    proof edges.run_of_copies(pieces.seed, tree)
    for done in 0..parts.word {
      invariant are_a_row(pieces, found, round), stay_before(pieces, found, first, round)
      invariant done == 0 or end_like(pieces, found, first, round)
      invariant trees.items_of(trees_of(pieces, found)) == before + repeated(first.items(), done)

      proof trees.repeats_add_up(first.items(), done, 1)
      add_pieces_at(pieces, parts.base(piece.size), round, edit found)
    }
  }
}

pub spec fn trees_of(pieces: Pieces, row: [Piece]) -> [Tree] {
  row.map(piece => pieces.tree(piece.id))
}

pub spec fn are_a_row(pieces: Pieces, row: [Piece], round: Size) -> Bool {
  (every piece in row { pieces.has(piece.id) and pieces.fits(piece) })
    and trees.is_row(pieces.seed, trees_of(pieces, row), round)
}
