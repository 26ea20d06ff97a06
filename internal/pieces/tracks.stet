// Works out a new piece's coins, and moves its parts' tracks along to its birth. tosses.stet says
// what a track is.

part of pieces

// The marks of a piece that's about to be pushed. `left` and `right` are the tracks of its edges up
// to its birth, and its own coins follow those.
inline fn Pieces.marks_at_birth(
  self,
  parts: Parts,
  fingerprint: u64,
  born: Toss,
  left: u64,
  right: u64,
  tree: ProofOnly<Tree>,
) -> Marks {
  proved require @builds(parts, tree), tree.follows_rule(@seed)
  proved require fingerprint == tree.fingerprint(@salts), born == tree.round() / 2
  proved require @are_tracks_up_to(parts, born, left, right)
  claim are_marks_of(@seed, result, tree)

  coins = if tosses.are_in_first_era(born) {
    tosses.coins_after(fingerprint, born)
  } else if born <= last_birth {
    @late_coins(parts, born, tree)
  } else {
    panic("a parse took too many rounds")
  }

  proof {
    if parts.left != nothing {
      edges.edge_coins_show(@seed, tree, :left, tree.round() - 1, born - past, past, left)
      edges.edge_coins_show(@seed, tree, :right, tree.round() - 1, born - past, past, right)
    } else {
      no_coins_yet(@seed, tree)
    }

    longer_track(@seed, tree, :left, born, left, coins)
    longer_track(@seed, tree, :right, born, right, coins)
  }

  Marks.new(born, left, coins, right)
}

// The piece's coins for the `future` tosses after this one.
pub simd fn Pieces.coins_after(self, id: Id, toss: Toss) -> u64 {
  proved require @has(id)
  claim result < 1 << future, are_own_coins(@seed, @tree(id), toss, result)

  if not tosses.are_in_first_era(toss) {
    return @late_coins(@parts(id), toss, proof_only(@tree(id)))
  }

  coins = tosses.coins_after(@facts[id].fingerprint, toss)
  proof facts_are_right(self, id)

  coins
}

// The piece's track on this side, moved along so that its past ends with this toss.
inline fn Pieces.track_up_to(self, id: Id, side: Side, toss: Toss) -> u64 {
  proved require @has(id), @birth(id) <= toss
  claim are_coins(@seed, @tree(id), side, toss - past, past, result)

  proof facts_are_right(self, id)

  marks = @facts[id].marks
  age = toss - marks.born()
  proof if age <= future {
    edges.later_coins(
      @seed,
      @tree(id),
      side,
      marks.born() - past,
      past + future,
      marks.track(side),
      age,
    )
  }

  if 0 <= age <= future { marks.track(side) >> age } else { @long_track_up_to(id, side, toss) }
}

fn Pieces.long_track_up_to(self, id: Id, side: Side, toss: Toss) -> u64 {
  proved require @has(id), @birth(id) <= toss
  claim are_coins(@seed, @tree(id), side, toss - past, past, result)

  var track = @facts[id].marks.track(side), end = @born(id)
  while toss - end > future {
    invariant @birth(id) <= end <= toss, track < 1 << (past + future)

    // The track is the one that the piece would have if it were born in toss `end`.
    invariant are_coins(@seed, @tree(id), side, end - past, past + future, track)

    proof edges.later_coins(@seed, @tree(id), side, end - past, past + future, track, future)
    end += future
    coins = @coins_after(id, end)
    proof longer_track(@seed, @tree(id), side, end, track >> future, coins)
    prove (track >> future) | (coins <<% past) == tosses.track_of(track >> future, coins) by bits
    track = (track >> future) | (coins << past)
  }

  proof edges.later_coins(@seed, @tree(id), side, end - past, past + future, track, toss - end)

  track >> (toss - end)
}

// These are the coins on the edges of a piece with these parts, up to its birth. An item has none.
spec fn Pieces.are_tracks_up_to(self, parts: Parts, born: Toss, left: u64, right: u64) -> Bool {
  if parts.left == nothing { return left == 0 and right == 0 }
  are_coins(@seed, @tree(parts.left), :left, born - past, past, left)
    and are_coins(@seed, @tree(parts.right), :right, born - past, past, right)
}
