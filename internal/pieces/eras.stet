// Works out fingerprints and coins for the eras after the first (see rule.stet). Only a collision
// of fingerprints gets that far, so the table doesn't keep them.

part of pieces

// The coins of the piece with these parts, for the `future` tosses after this one, in any era.
fn Pieces.late_coins(self, parts: Parts, toss: Toss, tree: ProofOnly<Tree>) -> u64 {
  proved require @builds(parts, tree)
  claim result < 1 << future, are_own_coins(@seed, tree, toss, result)

  var coins: u64 = 0, fingerprint: u64 = 0
  for i in 0..future {
    invariant every k in 0..i {
      tosses.bit(coins, k) == tree.leads(@seed, 2 * (toss + 1 + k))
    }

    invariant i == 0 or fingerprint == tree.fingerprint(Salts.new(@seed, rule.era(2 * (toss + i))))

    round = 2 * (toss + 1 + i)
    if i == 0 or rule.era(round) != rule.era(round - 2) {
      var seen = Map<Id, u64>()
      fingerprint = @fingerprint_of(Salts.new(@seed, rule.era(round)), parts, edit seen, tree)
    }

    leads = rule.leads(fingerprint, round)
    proof tosses.one_more_bit(coins, i, leads)
    coins |= u64(Int(leads)) << i
  }

  coins
}

// Works out a fingerprint for any era, visiting each distinct part of the piece once.
// allow(may-not-terminate): each part is from an earlier round, and there are only hundreds of those.
fn Pieces.fingerprint_with(self, salts: Salts, id: Id, edit seen: Map<Id, u64>) -> u64 {
  proved require @has(id), @are_fingerprints(salts, seen)
  claim result == @tree(id).fingerprint(salts), @are_fingerprints(salts, seen)

  if seen.get(id) is some(found) { return found }
  fingerprint = @fingerprint_of(salts, @parts(id), edit seen, proof_only(@tree(id)))
  seen[id] = fingerprint
  fingerprint
}

fn Pieces.fingerprint_of(
  self,
  salts: Salts,
  parts: Parts,
  edit seen: Map<Id, u64>,
  _tree: ProofOnly<Tree>,
) -> u64 {
  proved require @builds(parts, _tree), @are_fingerprints(salts, seen)
  claim result == _tree.fingerprint(salts), @are_fingerprints(salts, seen)

  if parts.left == nothing { return salts.of_item(parts.word) }
  first = @fingerprint_with(salts, parts.left, edit seen)
  if not parts.is_pair() { return salts.of_run(first, parts.word) }
  salts.of_pair(first, @fingerprint_with(salts, parts.right, edit seen))
}
