// Hints that bring parts of the table into the processor's cache before they're needed. They change
// no answer.

part of pieces

// About how many pieces an edit adds to a sequence of 20 million items, in bench/main.stet.
const pieces_per_edit = 35

// Starts fetching the pieces that were numbered just before this one. An edit numbers its pieces
// from the cut up, so a walk down from the last of them is likely to want those.
pub inline fn Pieces.expect_walk(self, root: Id) {
  for before in 0..pieces_per_edit by pieces_per_cache_line { @shapes.prefetch(Int(root) - before) }
}

// Starts fetching a piece that's beside an edit's path, which may be paired or opened.
pub inline fn Pieces.expect_sibling(self, id: Id) {
  @facts.prefetch(id)
  @shapes.prefetch(id)
}

// Starts fetching what `add_pair` may need.
pub inline fn Pieces.expect_pair(self, left: Id, right: Id) {
  @numbering.prefetch(@numbering.pair_hash(left, right))
}

// Returns the pair's likeliest number, without a branch, and starts fetching that piece.
pub inline fn Pieces.guess_pair(self, left: Id, right: Id) -> Id {
  newer = max(left, right)
  id = @numbering.guess(@numbering.pair_hash(left, right), newer + Id(@facts[newer].marks.link()))
  @expect_sibling(id)
  id
}
