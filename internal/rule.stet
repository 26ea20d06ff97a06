// The seeded rule that says which neighbors merge in each round. It only sees fingerprints, which
// come from the seed and the contents, and never a piece's number, which depends on what the store
// has done before.
//
// A fingerprint only decides where pieces end. Nothing is taken to be equal because of one.

import splitmix { mix }

// Single items are the pieces of round 0. Odd rounds collapse runs, and even rounds make pairs.
pub type Round = Size

pub fn collapses_runs(round: Round) -> Bool { round % 2 == 1 }

// Two neighbors that share a fingerprint toss the same coins, and so would never be paired. So
// every era of this many rounds has fingerprints of its own. The longest possible sequence takes
// about 310 rounds, so in practice only a collision gets past the first era.
const rounds_per_era = 512

pub fn era(round: Round) -> Size { round / rounds_per_era }

// In a pairing round each piece tosses a coin. A piece that leads is paired with its right neighbor
// if that one doesn't lead, so no piece can be in two pairs.
pub fn leads(fingerprint: u64, round: Round) -> Bool { scramble(fingerprint, round) >> 63 == 1 }

// What a seed adds to each kind of piece's fingerprint. The three have to be unrelated, or small
// seeds and small items would give different pieces the same fingerprint.
pub type Salts { item: u64, pair: u64, run: u64 }

pub fn Salts.new(seed: u64, era_number: Size) -> Salts {
  at = 3 * era_number
  Salts { item: scramble(seed, at + 1), pair: scramble(seed, at + 2), run: scramble(seed, at + 3) }
}

pub fn Salts.of_item(self, item: Int) -> u64 { mix(@item ^ u64.wrap(item)) }

pub fn Salts.of_pair(self, left: u64, right: u64) -> u64 { mix(mix(@pair ^ left) ^ right) }

pub fn Salts.of_run(self, base: u64, count: Int) -> u64 { mix(mix(@run ^ base) ^ u64.wrap(count)) }

// The number at this position in SplitMix64's stream for this state.
fn scramble(state: u64, position: Int) -> u64 { mix(state +% u64(position) *% splitmix.increment) }
