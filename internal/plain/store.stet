// The plain version of sequences.stet, with the same calls. It parses one round at a time, and its
// claims are proved. Only tests use it, to check that the tuned version gives the same answers.
// saving.stet has `save`, `load`, `load_limited` and `matches_seed`, which are only tested.

part saving

import crc
import leb128
import ./cursor { Cursor }
import ../direction { Direction }
import ./matching
import ./parser
import ./pieces { Id, Pieces, same_items_same_id }
import ./trees { Tree }

// Stands for a sequence of Ints. Two handles from one store are == exactly when their items are,
// and a handle can be the key of a Map or a Set.
pub type Handle { root: Root? }
pub Handle is Equal

// The stamp is part of the piece's fingerprint. It's only there to catch another store's handle.
type Root { id: Id, stamp: u32 }
Root is Equal

// The sequence that has no items, in every store.
pub const empty: Handle = Handle { root: none }

pub type Order = less | equal | greater

// A position is from 0 to the sequence's size, and a range can't end before it starts. For a single
// position, `from` and `to` are the same.
pub data OutOfRange { from: Int, to: Int, size: Int }

OutOfRange is Shown {
  fn text(self) -> Text {
    place = if @from == @to { "position {@from}" } else { "range {@from}..{@to}" }
    "a sequence of {@size.with_noun("item", "items")} has no {place}"
  }
}

// A sequence has at most `Int.max_value()` items, which repeated joins can reach.
pub data TooLong {}

TooLong is Shown {
  fn text(self) -> Text { "a sequence can't have more than {Int.max_value()} items" }
}

pub type Store { pieces: Pieces }
  // An old handle never changes its contents.
  claim every method { @keeps(old self) }

// The items that stand for a text, as in `store.replace(handle, 0, 5, code_points("Howdy"))`.
pub fn code_points(text: Str) -> List<Int> { text.char_list().map(char => Int(char)) }

// The seed decides where pieces end. It changes no answer about a sequence's items.
pub fn Store.new(seed: u64) -> Store {
  claim result.seed() == seed

  Store { pieces: Pieces.new(seed) }
}

// Whether the handle is one of this store's. Every method that takes a handle requires that.
// Another store's handle gets past this test about once in 2^32 times.
pub fn Store.has(self, handle: Handle) -> Bool {
  root = handle.root else return true
  root.id < @pieces.count() and root == @root(root.id)
}

// The number of distinct pieces in the store, which is what its memory grows with.
pub fn Store.piece_count(self) -> Size { @pieces.count() }

// Returns the handle of the sequence that has these items.
pub fn Store.add(edit self, items: [Int]) -> Handle {
  claim @holds(result, items)

  @splice(empty, 0, items, empty, 0)
}

// Returns the sequence that has an item for each of the text's code points.
pub fn Store.add_text(edit self, text: Str) -> Handle {
  claim @holds(result, code_points(text))

  @add(code_points(text))
}

// Returns the sequence that has the first one's items and then the second's.
pub fn Store.join(edit self, first: Handle, second: Handle) -> Handle fails TooLong {
  require @has(first), @has(second)
  spec joined = (old self).contents(first) + (old self).contents(second)
  claim fails == (joined.size > Int.max_value())
  claim if succeeds { @holds(result, joined) } else { identical(self, old self) }

  if @size(first) > Int.max_value() - @size(second) { fail TooLong {} }
  @splice(first, @size(first), [], second, 0)
}

// Returns the items before this position, and the rest.
pub fn Store.split(edit self, handle: Handle, at: Int) -> (Handle, Handle) fails OutOfRange {
  require @has(handle)
  spec all = (old self).contents(handle)
  claim succeeds == (0 <= at <= all.size)
  claim if succeeds { @holds(result.0, all[..at]) and @holds(result.1, all[at..]) }
  claim if fails { identical(self, old self) }

  check_range(at, at, @size(handle))
  prefix = @splice(handle, at, [], empty, 0)
  (prefix, @splice(empty, 0, [], handle, at))
}

// Returns the items in from..to.
pub fn Store.slice(edit self, handle: Handle, from: Int, to: Int) -> Handle fails OutOfRange {
  require @has(handle)
  spec all = (old self).contents(handle)
  claim succeeds == (0 <= from <= to <= all.size)
  claim if succeeds { @holds(result, all[from..to]) } else { identical(self, old self) }

  check_range(from, to, @size(handle))
  prefix = @splice(handle, to, [], empty, 0)
  @splice(empty, 0, [], prefix, from)
}

// Returns the sequence that has `items` in place of those in from..to. An empty range inserts, and
// an empty list deletes. It's quicker than splitting and joining, and adds fewer pieces.
pub fn Store.replace(edit self, handle: Handle, from: Int, to: Int, items: [Int]) -> Handle
    fails OutOfRange | TooLong {
  require @has(handle)
  spec all = (old self).contents(handle)
  spec size = all.size - (to - from) + items.size
  claim if 0 <= from <= to <= all.size {
    if size <= Int.max_value() { succeeds } else { fails TooLong }
  } else {
    fails OutOfRange
  }

  claim if succeeds { @holds(result, all[..from] + items + all[to..]) }
  claim if fails { identical(self, old self) }

  check_range(from, to, @size(handle))
  if @size(handle) - (to - from) > Int.max_value() - items.size { fail TooLong {} }
  @splice(handle, from, items, handle, to)
}

pub fn Store.size(self, handle: Handle) -> Int {
  require @has(handle)
  claim result == @contents(handle).size

  root = handle.root else return 0
  @pieces.size(root.id)
}

// Returns the item at this index, or none if the index is out of range.
pub fn Store.get(self, handle: Handle, index: Int) -> Int? {
  require @has(handle)
  claim result == @contents(handle).get(index)

  root = try handle.root
  if 0 <= index < @pieces.size(root.id) { @pieces.item_at(root.id, index) } else { none }
}

// Copies out all the items. Joins can make a sequence that's far too long for that.
pub fn Store.items(self, handle: Handle) -> List<Int> {
  require @has(handle)
  claim result == @contents(handle)

  @read(handle, 0, @size(handle))
}

// Copies out the items in from..to. Unlike `slice`, this adds nothing to the store.
pub fn Store.items_in(self, handle: Handle, from: Int, to: Int) -> List<Int> fails OutOfRange {
  require @has(handle)
  claim succeeds == (0 <= from <= to <= @contents(handle).size)
  claim if succeeds { result == @contents(handle)[from..to] }

  check_range(from, to, @size(handle))
  @read(handle, from, to)
}

// Returns the text that has these code points, or none if an item isn't a character's.
pub fn Store.text(self, handle: Handle) -> Text? {
  require @has(handle)

  var text = ""
  for item in @items(handle) { text.push_char(try Char.of(try u32.of(item))) }
  text
}

// Returns the pieces that the sequence was in at the end of this round, from first to last. Round 0
// has single items, and the pieces grow by about a third in every two rounds after that. Any store
// that has the same seed cuts the same items in the same places.
pub fn Store.pieces_at(self, handle: Handle, round: Size) -> List<Handle> {
  require @has(handle)
  claim @is_parse(result, @contents(handle), round)

  var reader = Cursor.new(@pieces, handle.root?.id, :forward), found = List<Handle>()
  while not reader.is_done() {
    invariant reader.is_sound(@pieces), reader.direction is :forward
    invariant every piece in found { piece != empty and @has(piece) }
    invariant trees.is_row(@seed(), @trees(found), round)
    invariant trees.items_of(@trees(found)) + reader.items(@pieces) == @contents(handle)
    invariant reader.is_done() or reader.next().settled >= round
    invariant if @trees(found).last() is some(last) { reader.stays_clear(@pieces, last, round) }

    spec whole = reader.next_tree(@pieces)
    id = reader.open_to(@pieces, round).id
    piece = Handle { root: @root(id) }
    spec settled = reader.next().settled
    proof trees.one_more_piece(@seed(), @trees(found), whole, round)
    prove @trees(found + [piece]) == @trees(found) + [@pieces.tree(id)]
    found.push(piece)
    reader.skip(1)
    proof cursor.still_clear(@pieces, reader, @pieces.tree(id), settled, round)
  }

  found
}

// The length of the longest prefix that the two have in common.
pub fn Store.shared_prefix(self, first: Handle, second: Handle) -> Int {
  require @has(first), @has(second)
  claim Direction.forward.agree_for(@contents(first), @contents(second), result)

  @shared_size(first, second, :forward)
}

// The length of the longest suffix that the two have in common.
pub fn Store.shared_suffix(self, first: Handle, second: Handle) -> Int {
  require @has(first), @has(second)
  claim Direction.backward.agree_for(@contents(first), @contents(second), result)

  @shared_size(first, second, :backward)
}

// Says where the first comes in dictionary order, in which the first item that differs decides, and
// a prefix comes before anything longer.
pub fn Store.compare(self, first: Handle, second: Handle) -> Order {
  require @has(first), @has(second)
  claim (result is :less) == (@contents(first) < @contents(second))
  claim (result is :equal) == (@contents(first) == @contents(second))

  proof equal_exactly_when_contents_are(self, first, second)
  if first == second { return :equal }
  at = @shared_prefix(first, second)
  item = @get(first, at) else return :less
  other = @get(second, at) else return :greater
  if item < other { :less } else { :greater }
}

fn Store.read(self, handle: Handle, from: Int, to: Int) -> List<Int> {
  proved require @has(handle), 0 <= from <= to <= @contents(handle).size
  claim result == @contents(handle)[from..to]

  var reader = Cursor.new(@pieces, handle.root?.id, :forward, from), items = List<Int>()
  while items.size < to - from {
    invariant items + reader.items(@pieces) == @contents(handle)[from..]

    items.push(reader.read_item(@pieces))
  }

  items
}

fn Store.shared_size(self, first: Handle, second: Handle, direction: Direction) -> Int {
  proved require @has(first), @has(second)
  claim direction.agree_for(@contents(first), @contents(second), result)

  one = Cursor.new(@pieces, first.root?.id, direction)
  other = Cursor.new(@pieces, second.root?.id, direction)
  matching.shared_size(@pieces, one, other)
}

// Every edit is this one: the items of `first` before `end`, then `items`, and then the items of
// `second` from `start` on.
fn Store.splice(
  edit self,
  first: Handle,
  end: Int,
  items: [Int],
  second: Handle,
  start: Int,
) -> Handle {
  spec head = (old self).contents(first)
  spec tail = (old self).contents(second)
  proved require @has(first), @has(second), 0 <= end <= head.size, 0 <= start <= tail.size
  claim @holds(result, head[..end] + items + tail[start..])

  before = Cursor.new(@pieces, first.root?.id, :backward, @size(first) - end)
  after = Cursor.new(@pieces, second.root?.id, :forward, start)
  id = parser.parse(edit @pieces, before, items, after) else return empty
  Handle { root: @root(id) }
}

fn Store.root(self, id: Id) -> Root {
  proved require @pieces.has(id)

  Root { id, stamp: u32.wrap(@pieces.fingerprint(id)) }
}

fn check_range(from: Int, to: Int, size: Int) {
  if not 0 <= from <= to <= size { fail OutOfRange { from, to, size } }
}

// The claims above are written in terms of these, which are never compiled.

// A handle's items, however many there are.
pub spec fn Store.contents(self, handle: Handle) -> [Int] { @pieces.items(handle.root?.id) }

pub spec fn Store.seed(self) -> u64 { @pieces.seed }

pub spec fn Store.holds(self, handle: Handle, items: [Int]) -> Bool {
  @has(handle) and @contents(handle) == items
}

pub spec fn Store.keeps(self, older: Store) -> Bool {
  @seed() == older.seed() and every handle: Handle {
    if older.has(handle) { @holds(handle, older.contents(handle)) }
  }
}

spec fn Store.trees(self, handles: [Handle]) -> [Tree] {
  handles.map(handle => @pieces.tree(handle.root?.id else 0))
}

// These pieces are what the rule makes of these items by the end of this round.
pub spec fn Store.is_parse(self, found: [Handle], items: [Int], round: Size) -> Bool {
  (every piece in found { piece != empty and @has(piece) })
    and trees.is_row(@seed(), @trees(found), round)
    and trees.items_of(@trees(found)) == items
}

// Two handles from one store are equal exactly when their contents are.
pub proof fn equal_exactly_when_contents_are(store: Store, first: Handle, second: Handle) {
  require store.has(first), store.has(second)
  claim (first == second) == (store.contents(first) == store.contents(second))

  // No piece is empty, so only `empty` has no items.
  if first.root is some(root) { trees.has_items(store.seed(), store.pieces.tree(root.id)) }
  if second.root is some(root) { trees.has_items(store.seed(), store.pieces.tree(root.id)) }
  if first.root is some(one) and second.root is some(other) {
    same_items_same_id(store.pieces, one.id, other.id)
  }
}

// Piece boundaries depend on the contents and the seed alone.
pub proof fn boundaries_ignore_history(
  one: Store,
  first: Handle,
  other: Store,
  second: Handle,
  round: Size,
) {
  require one.has(first), other.has(second)
  require one.seed() == other.seed(), one.contents(first) == other.contents(second)

  spec ours = one.pieces_at(first, round)
  spec theirs = other.pieces_at(second, round)
  claim ours.size == theirs.size
    and every i in 0..ours.size { one.contents(ours[i]) == other.contents(theirs[i]) }

  trees.rows_are_unique(one.seed(), one.trees(ours), other.trees(theirs), round)
}
