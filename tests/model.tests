// Compares the package with plain lists, using only what its users can call.

import random
import sequences { Handle, Order, Store }

// With few values, runs and equal sequences come up often.
type Item = Int where -1 <= it <= 1

// A step's first numbers pick earlier sequences, and the others pick positions in them.
type Step =
  | add(List<Item>)
  | join(u8, u8)
  | split(u8, u16)
  | slice(u8, u16, u16)
  | replace(u8, u16, u16, List<Item>)

// Joins can double a size at each step, and the lists have to hold every item.
const max_list_size = 2000

data Version { handle: Handle, items: List<Int> }

type World { store: Store, versions: List<Version> }

fn World.new(seed: u64) -> World {
  World { store: Store.new(seed), versions: [Version { handle: sequences.empty, items: [] }] }
}

fn World.pick(self, number: u8) -> Version {
  @versions[@versions.size - 1 - Int(number) % @versions.size]
}

fn Version.range(self, one: u16, other: u16) -> (Int, Int) {
  (a, b) = (Int(one) % (@items.size + 1), Int(other) % (@items.size + 1))
  (min(a, b), max(a, b))
}

fn World.take_step(edit self, step: Step) {
  match step {
    :add(small) => {
      items = small.map(item => Int(item))
      @record(@store.add(items), items)
    }
    :join(one, other) => {
      (first, second) = (@pick(one), @pick(other))
      if first.items.size + second.items.size > max_list_size { return }
      @record(@store.join(first.handle, second.handle), first.items + second.items)
    }
    :split(number, position) => {
      version = @pick(number)
      at = version.range(position, position).0
      (prefix, suffix) = @store.split(version.handle, at)
      @record(prefix, version.items[..at])
      @record(suffix, version.items[at..])
    }
    :slice(number, one, other) => {
      version = @pick(number)
      (from, to) = version.range(one, other)
      expect @store.items_in(version.handle, from, to) == version.items[from..to]
      @record(@store.slice(version.handle, from, to), version.items[from..to])
    }
    :replace(number, one, other, small) => {
      version = @pick(number)
      (from, to) = version.range(one, other)
      items = small.map(item => Int(item))
      edited = @store.replace(version.handle, from, to, items)
      @record(edited, version.items[..from] + items + version.items[to..])
    }
  }
}

fn World.record(edit self, handle: Handle, items: [Int]) {
  expect @store.add(items) == handle
  @versions.push(Version { handle, items })
  for other in @versions {
    expect (handle == other.handle) == (items == other.items)
    expect @store.compare(handle, other.handle) == plain_order(items, other.items)
    expect @store.compare(other.handle, handle) == plain_order(other.items, items)
    expect @store.shared_prefix(handle, other.handle) == plain_prefix(items, other.items)
    expect @store.shared_suffix(handle, other.handle)
      == plain_prefix(items.reversed(), other.items.reversed())
  }
}

fn plain_order(first: [Int], second: [Int]) -> Order {
  if first < second { :less } else if first == second { :equal } else { :greater }
}

fn plain_prefix(first: [Int], second: [Int]) -> Int {
  var size = 0
  while size < first.size and size < second.size and first[size] == second[size] { size += 1 }
  size
}

// This runs after the last edit, so it also shows that no edit changed an older handle.
fn World.check_contents(self) {
  for version in @versions {
    expect @store.items(version.handle) == version.items
    expect @store.size(version.handle) == version.items.size
    for index in -1..=version.items.size {
      expect @store.get(version.handle, index) == version.items.get(index)
    }
  }
}

test "any edits agree with plain lists" (seed: u64, steps: List<Step>) {
  var world = World.new(seed)
  for step in steps { world.take_step(step) }
  world.check_contents()
}

// Generated steps seldom build anything long, so these favor joins of recent sequences.
test "edits of long and repetitive sequences agree with plain lists" (seed: u64) {
  var world = World.new(seed), rng = random.new(seed)
  for _ in 0..40 {
    (recent, another) = (u8(rng.below(3)), u8(rng.below(8)))
    (one, other) = (u16.wrap(rng.next()), u16.wrap(rng.next()))
    items = List.filled_by(rng.below(6), _ => Item(rng.between(-1, 1)))
    world.take_step(match rng.below(8) {
      0 => :split(recent, one)
      1 => :slice(recent, one, other)
      2 => :replace(recent, one, other, items)
      3 => :replace(recent, one, one, items)
      else => :join(recent, another)
    })
  }

  world.check_contents()
}
