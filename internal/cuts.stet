// Says whether a recipe's pieces end where a seed would end them, without making any.
//
// A seed leaves no other trace in saved bytes. Runs are collapsed whatever the seed is, so only the
// coins can tell two seeds apart: another seed's would pair something across a cut, before the
// parts on its two sides were whole.

part proofs/cuts

import masks
import ./plain/trees { Tree, first_merge_in }
import ./proofs/edges { coin }
import ./recipe { Recipe, Step, are_all_trees, is_cut_by, is_tree }
import ./rule { Round, Salts }
import ./tosses { bit }

// The last three have a bit for each of the first 64 tosses, which make pieces of about 100 million
// items. Later tosses aren't checked, so every step takes the same time, and no later era is
// needed.
//
// `early` marks the tosses up to the piece's birth. `left` and `right` mark those in which the
// piece that's on that edge leads.
type Coins { fingerprint: u64, early: u64, left: u64, right: u64 }

pub simd fn suit_seed(recipe: Recipe, seed: u64) -> Bool {
  claim if is_cut_by(recipe.numbers, seed) { result }

  salts = Salts.new(seed, 0)
  var all = List.filled(recipe.last_step() + 1, Coins.new(0, 0, 0, 0))
  for at in 1..all.size {
    invariant every made: [Tree] {
      if are_all_trees(recipe.numbers, seed, made) {
        every i in 1..at { all[i].are_of(seed, made[i]) }
      }
    }

    step = recipe.step(at)
    coins: Coins? = match step {
      :item(item) => Coins.new(salts.of_item(item), 0, 0, 0)
      :pair(left, right) => pair(salts, all[left], all[right])
      :run(base, count) => run(salts, all[base], count)
    }

    prove every made: [Tree] {
      if are_all_trees(recipe.numbers, seed, made) {
        coins is some(found) and found.are_of(seed, made[at])
      }
    } by {
      unfold is_tree(recipe.numbers, made, at)
      prove step.builds(made, made[at])
      match step {
        :item(item) => item_passes(seed, item)
        :pair(left, right) => pair_passes(seed, made[at], all[left], all[right])
        :run(base, count) => run_passes(seed, made[at], all[base], count)
      }
    }

    all[at] = coins else return false
  }

  true
}

// Returns none if a toss would pair the edges that touch before both parts were born.
inline fn pair(salts: Salts, first: Coins, second: Coins) -> Coins? {
  pairings = first.right & ~second.left
  if pairings & (first.early | second.early) != 0 { return none }

  up_to_first_pairing = pairings ^ (pairings -% 1)
  fingerprint = salts.of_pair(first.fingerprint, second.fingerprint)
  Coins.new(fingerprint, up_to_first_pairing, first.left, second.right)
}

// The same for copies of one part. A run is born with its base.
inline fn run(salts: Salts, base: Coins, count: Int) -> Coins? {
  if base.right & ~base.left & base.early != 0 { return none }
  Coins.new(salts.of_run(base.fingerprint, count), base.early, base.left, base.right)
}

// A piece shows its parts' coins up to its birth, and then its own.
inline fn Coins.new(fingerprint: u64, early: u64, left: u64, right: u64) -> Coins {
  claim result.are_from(fingerprint, early, left, right)

  own = masks.bitmask_x64(i => rule.leads(fingerprint, 2 * (i + 1))) & ~early
  Coins { fingerprint, early, left: (left & early) | own, right: (right & early) | own }
}
