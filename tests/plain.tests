// Makes the same calls on the package and on its plain version, and expects the same answers. That
// includes where the pieces end, and how many each store holds, so a piece that's made twice or
// made for nothing is caught.

import random { Rng }
import sequences { Handle, Store }
import ../internal/collisions
import ../internal/format
import ../internal/plain/store as plain
import ./handwritten { any_numbers }
import ./samples { counting, doubled }

// One sequence's handles in the two stores.
data Twin { fast: Handle, plain: plain.Handle }

type Both { fast: Store, plain: plain.Store, versions: List<Twin> }

fn Both.new(seed: u64) -> Both {
  versions: List<Twin> = [Twin { fast: sequences.empty, plain: plain.empty }]
  Both { fast: Store.new(seed), plain: plain.Store.new(seed), versions }
}

fn Both.size(self, twin: Twin) -> Int { @plain.size(twin.plain) }

fn Both.keep(edit self, twin: Twin) -> ignorable Twin {
  expect @fast.piece_count() == @plain.piece_count()
  expect @fast.size(twin.fast) == @size(twin)
  @versions.push(twin)
  twin
}

fn Both.add(edit self, items: [Int]) -> ignorable Twin {
  @keep(Twin { fast: @fast.add(items), plain: @plain.add(items) })
}

fn Both.join(edit self, first: Twin, second: Twin) -> ignorable Twin {
  fast = @fast.join(first.fast, second.fast)
  @keep(Twin { fast, plain: @plain.join(first.plain, second.plain) })
}

fn Both.split(edit self, twin: Twin, at: Int) {
  (fast, slow) = (@fast.split(twin.fast, at), @plain.split(twin.plain, at))
  @keep(Twin { fast: fast.0, plain: slow.0 })
  @keep(Twin { fast: fast.1, plain: slow.1 })
}

fn Both.slice(edit self, twin: Twin, from: Int, to: Int) {
  fast = @fast.slice(twin.fast, from, to)
  @keep(Twin { fast, plain: @plain.slice(twin.plain, from, to) })
}

fn Both.replace(edit self, twin: Twin, from: Int, to: Int, items: [Int]) {
  fast = @fast.replace(twin.fast, from, to, items)
  @keep(Twin { fast, plain: @plain.replace(twin.plain, from, to, items) })
}

// Favors the last few versions, so that edits build on each other.
fn Both.pick(self, edit rng: Rng) -> Twin {
  choices = @versions.last_items(if rng.below(3) == 0 { @versions.size } else { 3 })
  choices[rng.below(choices.size)]
}

// Favors the ends of the sequence.
fn any_position(edit rng: Rng, size: Int) -> Int {
  match rng.below(6) {
    0 => rng.between(0, min(size, 10))
    1 => size - rng.between(0, min(size, 10))
    else => rng.between(0, size)
  }
}

// Makes one edit of any kind, with `fresh` as its new items if it needs some.
fn Both.edit_at_random(edit self, edit rng: Rng, fresh: [Int]) {
  (twin, other) = (@pick(edit rng), @pick(edit rng))
  size = @size(twin)
  from = any_position(edit rng, size)
  to = from + any_position(edit rng, size - from)
  match rng.below(8) {
    0 => @add(fresh)
    1 => @split(twin, from)
    2 => @slice(twin, from, to)
    3 => @replace(twin, from, to, fresh)
    4 => @replace(twin, from, min(to, from + rng.below(3)), fresh.first_items(rng.below(3)))
    else => @join(twin, other)
  }
}

fn Both.check_queries(self, edit rng: Rng, twin: Twin) {
  for other in [@pick(edit rng), @pick(edit rng)] {
    (a, b, c, d) = (twin.fast, other.fast, twin.plain, other.plain)
    expect (a == b) == (c == d)
    expect @fast.compare(a, b).name == @plain.compare(c, d).name
    expect @fast.shared_prefix(a, b) == @plain.shared_prefix(c, d)
    expect @fast.shared_suffix(a, b) == @plain.shared_suffix(c, d)
  }

  from = any_position(edit rng, @size(twin))
  to = from + rng.between(0, min(@size(twin) - from, 300))
  expect @fast.get(twin.fast, from) == @plain.get(twin.plain, from)
  expect @fast.items_in(twin.fast, from, to) == @plain.items_in(twin.plain, from, to)
}

fn Both.check_pieces(self, twin: Twin, round: Size) {
  fast = @fast.pieces_at(twin.fast, round).map(piece => @fast.items(piece))
  expect fast == @plain.pieces_at(twin.plain, round).map(piece => @plain.items(piece))
}

// Expects the same bytes from both stores, and the same again from one that has loaded them, even
// by way of another seed.
fn Both.check_saving(self, edit rng: Rng) {
  twins = List.filled_by(rng.below(8), _ => @pick(edit rng))
  handles = twins.map(twin => twin.fast)
  bytes = @fast.save(handles)
  expect bytes == @plain.save(twins.map(twin => twin.plain))
  expect @fast.matches_seed(bytes)

  var other = Store.new(rng.next()), original = copy @fast
  loaded = other.load(bytes)
  expect original.load(bytes) == handles and original.load(other.save(loaded)) == handles
}

// Makes this many edits, and checks each new version. `fresh` chooses the new items for each.
fn Both.explore(edit self, edit rng: Rng, edits: Int, fresh: fn(edit Rng) -> List<Int>) {
  for _ in 0..edits {
    items = fresh(edit rng)
    @edit_at_random(edit rng, items)
    newest = @versions[@versions.size - 1]
    @check_queries(edit rng, newest)
    if @size(newest) <= 500 { @check_pieces(newest, rng.below(40)) }
  }

  @check_saving(edit rng)
}

// Few kinds of item make runs and repeats, and many make new pieces.
test "edits of small items agree with the plain version" (seed: u64) {
  var both = Both.new(seed), rng = random.new(seed)
  kinds = [1, 2, 3, 40, 256][rng.below(5)]
  both.explore(edit rng, 60, (edit source) => {
    List.filled_by(source.below(70), _ => source.below(kinds))
  })
}

test "edits of items of every width agree with the plain version" (seed: u64) {
  var both = Both.new(seed), rng = random.new(seed)
  both.explore(edit rng, 60, (edit source) => {
    List.filled_by(source.below(30), _ => {
      if source.below(3) > 0 { return source.below(2) }
      (Int.wrap(u64(1) << source.below(64)) -% source.below(2)) ^ -source.below(2)
    })
  })
}

test "edits of enormous repeats agree with the plain version" (seed: u64) {
  var both = Both.new(seed), rng = random.new(seed)
  var shorter = both.add([1])
  var longer = both.add(List.filled_by(1 + rng.below(4), _ => rng.below(2)))
  for _ in 0..45 {
    (shorter, longer) =
      (longer, both.join(longer, if rng.below(2) == 0 { shorter } else { longer }))
  }

  both.explore(edit rng, 12, (edit source) => List.filled_by(source.below(4), _ => source.below(2)))
}

test "edits of pieces that share a fingerprint agree with the plain version" (seed: u64) {
  var both = Both.new(seed), rng = random.new(seed)
  (first, second) = collisions.twins(seed)
  both.explore(edit rng, 12, (edit source) => {
    List
      .filled_by(source.below(5), _ => if source.below(2) == 0 { first } else { second })
      .flatten()
  })
}

const prose: [u8] = embed "../SPEC.md"
const source_text: [u8] = embed "../internal/plain/parser.stet"

test "edits of real text agree with the plain version" {
  var both = Both.new(each(0, 1)), rng = random.new(1)
  items = sequences.code_points(concat([prose, source_text, "“Olé”, 世界 🌍", prose]).utf8_lossy())
  document = both.add(items)
  for round in [0, 1, 2, 9, 20, 41, 100] { both.check_pieces(document, round) }
  both.explore(edit rng, 200, (edit source) => {
    copy items[source.below(items.size)..].first_items(source.below(100))
  })
}

// New items are parsed in batches of a few thousand, and runs and repeats may cross their ends.
test "long lists agree with the plain version" (seed: u64) {
  var both = Both.new(seed), rng = random.new(seed)
  kinds = [2, 3, 40, 100_000][rng.below(4)]
  both.explore(edit rng, 6, (edit source) => {
    var items = List<Int>()
    for _ in 0..source.below(5) {
      period = List.filled_by(1 << source.below(13), _ => source.below(kinds))
      items.extend(period.repeat(1 + source.below(5000) / period.size))
    }

    items
  })
}

// Two seeds often cut a few items alike, or differ in just one cut.
test "another seed's bytes get the plain version's answer" (seeds: [u64; 2]) {
  var saver = Store.new(seeds[0]), rng = random.new(seeds[0])
  both = Both.new(seeds[1])
  for _ in 0..20 {
    kinds = [2, 3, 40][rng.below(3)]
    period = saver.add(List.filled_by(rng.below(10), _ => rng.below(kinds)))
    handle = doubled(edit saver, period, [0, 1, 3, 20][rng.below(4)])
    bytes = saver.save([handle])
    expect both.fast.matches_seed(bytes) == both.plain.matches_seed(bytes)
  }
}

// The two leave different spare pieces. With the saver's seed and no runs, neither leaves any.
test "a limit refuses the loads that it does in the plain version" (seed: u64, size: u8) {
  var saver = Store.new(seed), both = Both.new(seed)
  bytes = saver.save([saver.add(counting(size))])
  both.add([0, 1, 2])
  if size > 0 {
    expect both.fast.load_limited(bytes, saver.piece_count() - 1) fails sequences.TooManyPieces {
      ..,
    }

    expect both.plain.load_limited(bytes, saver.piece_count() - 1) fails plain.TooManyPieces {}
  }

  fast = both.fast.load_limited(bytes, saver.piece_count())
  both.keep(Twin { fast: fast[0], plain: both.plain.load_limited(bytes, saver.piece_count())[0] })
}

// Equal bytes show that the two have cut the same contents in the same places.
test "any numbers with the right check value load as in the plain version" (seed: u64) {
  var both = Both.new(seed), rng = random.new(seed)
  for _ in 0..3 {
    bytes = format.write(any_numbers(edit rng))
    piece_count = both.fast.piece_count()
    slow = both.plain.load(bytes) catch plain.CantLoad(_) {
      expect both.fast.load(bytes) fails sequences.CantLoad {}
      expect both.fast.matches_seed(bytes) fails sequences.CantLoad {}
      expect both.fast.piece_count() == piece_count
      continue
    }

    _ = both.fast.matches_seed(bytes)  // It may give either answer, but mustn't fail.
    fast = both.fast.load(bytes)
    expect both.fast.save(fast) == both.plain.save(slow)
    for i, handle in fast {
      both.versions.push(Twin { fast: handle, plain: slow[i] })
      both.check_queries(edit rng, Twin { fast: handle, plain: slow[i] })
    }
  }
}
