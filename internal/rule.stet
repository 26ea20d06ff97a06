// The seeded rule that says which neighbors merge in each round. It only sees fingerprints, which
// come from the seed and the contents, and never a piece's number, which depends on what the store
// has done before.
//
// A fingerprint only decides where pieces end. Nothing is taken to be equal because of one.

import splitmix { mix }

// Single items are the pieces of round 0. Odd rounds collapse runs, and even rounds make pairs.
pub type Round = u32

pub fn collapses_runs(round: Round) -> Bool { round % 2 == 1 }

// In a pairing round each piece tosses a coin. A piece that leads is paired with its right neighbor
// if that one doesn't lead, so no piece can be in two pairs.
pub fn leads(fingerprint: u64, round: Round) -> Bool { scramble(fingerprint, round) >> 63 == 1 }

// What a seed adds to each kind of piece's fingerprint. The three have to be unrelated, or small
// seeds and small items would give different pieces the same fingerprint.
pub type Salts { item: u64, pair: u64, run: u64 }

pub fn Salts.new(seed: u64) -> Salts {
  Salts { item: scramble(seed, 1), pair: scramble(seed, 2), run: scramble(seed, 3) }
}

pub fn Salts.of_item(self, item: Int) -> u64 { mix(@item ^ u64.wrap(item)) }

pub fn Salts.of_pair(self, left: u64, right: u64) -> u64 { mix(mix(@pair ^ left) ^ right) }

pub fn Salts.of_run(self, base: u64, count: Int) -> u64 { mix(mix(@run ^ base) ^ u64.wrap(count)) }

// The number at this position in SplitMix64's stream for this state.
fn scramble(state: u64, position: u64) -> u64 { mix(state +% position *% splitmix.increment) }
