// Sequences that can be split and joined, while equal contents always get the same handle.
//
// A store parses each sequence in rounds, which collapse runs and pair neighbors by turns, and
// gives each distinct piece one number. A handle names the one piece that's left after the last
// round.
//
// Code that's marked as a shortcut gives the same answer as the general case, and is only there for
// speed.

pub module

import ./internal/batch { Batch }
import ./internal/cuts
import ./internal/direction { Direction }
import ./internal/format
import ./internal/loading
import ./internal/matching
import ./internal/pieces { Pieces, facts_are_right, same_items_same_id }
import ./internal/plain/trees { Tree }
import ./internal/proofs/edges
import ./internal/ranks { Ranks }
import ./internal/reading
import ./internal/recipe { Recipe }
import ./internal/row { Row, empty_row }
import ./internal/rule { Salts }
import ./internal/saving
import ./internal/shapes { Id, Piece, nothing }
import ./internal/sort_key
import ./internal/trial { Trial }

// Stands for a sequence of Ints. Two handles from one store are == exactly when their items are,
// and a handle can be the key of a Map or a Set.
//
// The stamp is part of the piece's fingerprint. It's only there to catch another store's handle.
// The size and the key follow from the items, so equal items still give equal handles.
pub type Handle { id: Id, stamp: u32, size: Int, key: u64 }
pub Handle is Equal

// The sequence that has no items, in every store.
pub const empty: Handle = Handle { id: nothing, stamp: 0, size: 0, key: 0 }

inline fn Handle.piece(self) -> Piece { Piece { id: @id, size: @size } }

pub type Order = less | equal | greater

// A position is from 0 to the sequence's size, and a range can't end before it starts. For a single
// position, `from` and `to` are the same.
pub data OutOfRange { from: Int, to: Int, size: Int }

OutOfRange is Shown {
  fn text(self) -> Text {
    place = if @from == @to { "position {@from}" } else { "range {@from}..{@to}" }
    "a sequence of {@size.with_noun("item", "items")} has no {place}"
  }
}

// A sequence has at most `Int.max_value()` items, which repeated joins can reach.
pub data TooLong {}

TooLong is Shown {
  fn text(self) -> Text { "a sequence can't have more than {Int.max_value()} items" }
}

// The bytes are damaged, are in a later version of the format, or describe too long a sequence.
pub data CantLoad {}

CantLoad is Shown {
  fn text(self) -> Text {
    "these bytes can't be loaded: they're damaged, or in an unknown format"
  }
}

// Loading the bytes into a new store with the same seed would make more pieces than the limit.
pub data TooManyPieces { max_new_pieces: Int }

TooManyPieces is Shown {
  fn text(self) -> Text {
    "these bytes need more pieces than the limit of {@max_new_pieces}"
  }
}

// `issued` has the handles that edits and loads have returned for new pieces, in the order of their
// numbers, and `ranks` finds one there. They only make `has` quick.
pub type Store { pieces: Pieces, row: Row, batch: Batch, issued: List<Handle>, ranks: Ranks }
  // An old handle never changes its contents.
  claim every method { @keeps(old self) }
  claim @row.is_empty(), every handle in @issued { handle.is_from(@pieces) }

// The items that stand for a text, as in `store.replace(handle, 0, 5, code_points("Howdy"))`.
pub fn code_points(text: Str) -> List<Int> {
  claim result == utf8_chars(text)

  text.char_list().map(char => Int(char))
}

// The seed decides where pieces end. It changes no answer about a sequence's items. If other people
// choose those, keep it secret, since someone who knows it can make calls very slow. See "Keep the
// seed random and secret" in README.md.
pub fn Store.new(seed: u64) -> Store {
  claim result.seed() == seed

  Store {
    pieces: Pieces.new(seed),
    row: Row.new(),
    batch: Batch.new(),
    issued: [],
    ranks: Ranks.new(),
  }
}

// Whether the handle is one of this store's. Every method that takes a handle requires that.
// Another store's handle only passes if it's equal to one of this store's in every part.
//
// It's one lookup for nearly every handle that an edit returns. Any other costs about as much as
// two calls of `get`.
pub inline fn Store.has(self, handle: Handle) -> Bool {
  claim result == @owns(handle)

  @issued.get(@ranks.of(handle.id)) == handle or @would_make(handle)
}

fn Store.would_make(self, handle: Handle) -> Bool {
  claim result == @owns(handle)

  if handle.id == nothing { return handle == empty }
  handle.id <= @piece_count() and handle == @handle(reading.measured(@pieces, handle.id))
}

// The number of distinct pieces in the store, which is what its memory grows with.
pub fn Store.piece_count(self) -> Size { @pieces.count() }

// Returns the handle of the sequence that has these items.
pub fn Store.add(edit self, items: [Int]) -> Handle {
  claim @holds(result, items)

  @splice(empty, 0, items, empty, 0)
}

// Returns the sequence that has an item for each of the text's code points.
pub fn Store.add_text(edit self, text: Str) -> Handle {
  claim @holds(result, code_points(text))

  // A text that fits in one batch is quickest as a list, since `splice` has a shortcut for that.
  if text.size <= batch.max_size { return @add(code_points(text)) }

  // Shortcut: a longer one is decoded a batch at a time, because a list of all its code points
  // would take up to eight times the text's memory.
  proof empty_row(@pieces, @row)
  @batch.add_text_to(edit @pieces, edit @row, text)
  piece = @row.parse(edit @pieces)
  @issue(@handle(piece))
}

// Returns the sequence that has the first one's items and then the second's.
// allow(slow-guard): see `has`.
pub fn Store.join(edit self, first: Handle, second: Handle) -> Handle fails TooLong {
  require @has(first), @has(second)
  spec joined = (old self).contents(first) + (old self).contents(second)
  claim fails == (joined.size > Int.max_value())
  claim if fails { identical(self, old self) }
  claim if succeeds { @holds(result, joined) }

  if @size(first) > Int.max_value() - @size(second) { fail TooLong {} }
  @splice(first, @size(first), [], second, 0)
}

// Returns the items before this position, and the rest.
// allow(slow-guard): see `has`.
pub fn Store.split(edit self, handle: Handle, at: Int) -> (Handle, Handle) fails OutOfRange {
  require @has(handle)
  spec all = (old self).contents(handle)
  claim succeeds == (0 <= at <= all.size)
  claim if fails { identical(self, old self) }
  claim if succeeds { @holds(result.0, all[..at]) and @holds(result.1, all[at..]) }

  check_range(at, at, @size(handle))
  prefix = @splice(handle, at, [], empty, 0)
  (prefix, @splice(empty, 0, [], handle, at))
}

// Returns the items in from..to.
// allow(slow-guard): see `has`.
pub fn Store.slice(edit self, handle: Handle, from: Int, to: Int) -> Handle fails OutOfRange {
  require @has(handle)
  spec all = (old self).contents(handle)
  claim succeeds == (0 <= from <= to <= all.size)
  claim if fails { identical(self, old self) }
  claim if succeeds { @holds(result, all[from..to]) }

  check_range(from, to, @size(handle))
  prefix = @splice(handle, to, [], empty, 0)
  @splice(empty, 0, [], prefix, from)
}

// Returns the sequence that has `items` in place of those in from..to. An empty range inserts, and
// an empty list deletes. It's quicker than splitting and joining, and adds fewer pieces.
// allow(slow-guard): see `has`.
pub fn Store.replace(edit self, handle: Handle, from: Int, to: Int, items: [Int]) -> Handle
    fails OutOfRange | TooLong {
  require @has(handle)
  spec all = (old self).contents(handle)
  spec size = all.size - (to - from) + items.size
  claim if 0 <= from <= to <= all.size {
    if size <= Int.max_value() { succeeds } else { fails TooLong }
  } else {
    fails OutOfRange
  }

  claim if fails { identical(self, old self) }
  claim if succeeds { @holds(result, all[..from] + items + all[to..]) }

  check_range(from, to, @size(handle))
  if @size(handle) - (to - from) > Int.max_value() - items.size { fail TooLong {} }
  @splice(handle, from, items, handle, to)
}

// allow(slow-guard): see `has`.
pub fn Store.size(self, handle: Handle) -> Int {
  require @has(handle)
  claim result == @contents(handle).size

  handle.size
}

// Returns the item at this index, or none if the index is out of range.
// allow(slow-guard): see `has`.
pub fn Store.get(self, handle: Handle, index: Int) -> Int? {
  require @has(handle)
  claim result == @contents(handle).get(index)

  if 0 <= index < handle.size { reading.item_at(@pieces, handle.piece(), index) } else { none }
}

// Copies out all the items. Joins can make a sequence that's far too long for that.
// allow(slow-guard): see `has`.
pub fn Store.items(self, handle: Handle) -> List<Int> {
  require @has(handle)
  claim result == @contents(handle)

  @read(handle, 0, @size(handle))
}

// Copies out the items in from..to. Unlike `slice`, this adds nothing to the store.
// allow(slow-guard): see `has`.
pub fn Store.items_in(self, handle: Handle, from: Int, to: Int) -> List<Int> fails OutOfRange {
  require @has(handle)
  claim succeeds == (0 <= from <= to <= @contents(handle).size)
  claim if succeeds { result == @contents(handle)[from..to] }

  check_range(from, to, @size(handle))
  @read(handle, from, to)
}

// Returns the text that has these code points, or none if an item isn't a character's.
// allow(slow-guard): see `has`.
pub fn Store.text(self, handle: Handle) -> Text? {
  require @has(handle)
  claim (result is not none) == every item in @contents(handle) { is_character(item) }
  claim if result is some(found) { utf8_chars(found) == @contents(handle) }

  var text = ""
  items = @items(handle)
  for at, item in items {
    invariant utf8_chars(text) == items[..at], every i in 0..at { is_character(items[i]) }

    text.push_char(try Char.of(try u32.of(item)))
  }

  text
}

// Returns the pieces that the sequence was in at the end of this round, from first to last. Round 0
// has single items, and the pieces grow by about a third in every two rounds after that. Any store
// that has the same seed cuts the same items in the same places.
// allow(slow-guard): see `has`.
pub fn Store.pieces_at(self, handle: Handle, round: Size) -> List<Handle> {
  require @has(handle)
  claim @is_parse(result, @contents(handle), round)

  var found = List<Piece>()
  if handle != empty {
    reading.add_pieces_at(@pieces, handle.piece(), round, edit found)
  }

  handles = found.map(piece => @handle(piece))
  prove @trees(handles) == reading.trees_of(@pieces, found)
  handles
}

// The length of the longest prefix that the two have in common.
// allow(slow-guard): see `has`.
pub fn Store.shared_prefix(self, first: Handle, second: Handle) -> Int {
  require @has(first), @has(second)
  claim Direction.forward.agree_for(@contents(first), @contents(second), result)

  matching.from_start(@pieces, first.piece(), second.piece()).size
}

// The length of the longest suffix that the two have in common.
// allow(slow-guard): see `has`.
pub fn Store.shared_suffix(self, first: Handle, second: Handle) -> Int {
  require @has(first), @has(second)
  claim Direction.backward.agree_for(@contents(first), @contents(second), result)

  matching.from_end(@pieces, first.piece(), second.piece()).size
}

// Says where the first comes in dictionary order, in which the first item that differs decides, and
// a prefix comes before anything longer.
// allow(slow-guard): see `has`.
pub fn Store.compare(self, first: Handle, second: Handle) -> Order {
  require @has(first), @has(second)
  claim (result is :less) == (@contents(first) < @contents(second))

  claim (result is :equal) == (@contents(first) == @contents(second))

  proof {
    sort_key.keys_keep_order(@contents(second), @contents(first))
    same_items_same_id(@pieces, first.id, second.id)
  }

  // Shortcut: the keys settle most comparisons without reading the store.
  if first.key != second.key {
    return if first.key < second.key { :less } else { :greater }
  }

  if first.id == second.id { :equal } else { @compare_pieces(first.piece(), second.piece()) }
}

// Returns bytes from which any store can load these sequences. What they share is written once. The
// bytes depend only on the seed and the contents, and don't have the seed in them.
// allow(slow-guard): see `has`.
pub fn Store.save(self, handles: [Handle]) -> List<u8> {
  require every handle in handles { @has(handle) }
  claim can_load(result), @holds_each(handles, saved_in(result))
  claim is_cut_by(result, @seed())

  format.write(saving.recipe_for(@pieces, handles.map(handle => handle.piece())))
}

// Adds the sequences that were saved in these bytes, and returns their handles in the saved order.
// It's quickest, and adds the fewest pieces, with the seed that saved them. Other people's bytes
// can take hundreds of times their size in memory, so use `load_limited` for those.
pub fn Store.load(edit self, bytes: [u8]) -> List<Handle> fails CantLoad {
  claim succeeds == can_load(bytes)
  claim if fails { identical(self, old self) }
  claim if succeeds { @holds_each(result, saved_in(bytes)) }

  // Nothing can stop this load once the bytes are checked, so it works in the store's own table.
  loaded = loading.follow(edit @pieces, edit @row, edit @batch, recipe_in(bytes), _ => {})
  @issue_each(loaded.entries())
}

// Loads as `load` does, but adds at most this many pieces. It fails with TooManyPieces if a new
// store with this seed would need more, even if this one already has them. Other people's bytes
// also need a random, secret seed (see `Store.new`), or they can stall it, whatever the limit.
pub fn Store.load_limited(edit self, bytes: [u8], max_new_pieces: Int) -> List<Handle>
    fails CantLoad | TooManyPieces {
  require max_new_pieces >= 0
  claim if can_load(bytes) { succeeds or fails TooManyPieces } else { fails CantLoad }
  claim if fails { identical(self, old self) }
  claim if succeeds { @holds_each(result, saved_in(bytes)) }
  claim @piece_count() <= (old self).piece_count() + max_new_pieces

  // The limit may stop this load partway, so it follows the recipe in a table of its own first.
  tried = Trial.of(recipe_in(bytes), @pieces.seed, max_new_pieces)
    else fail TooManyPieces { max_new_pieces }
  entries = tried.copy_to(edit @pieces)
  @issue_each(entries)
}

// Whether these bytes were saved with this store's seed. It goes by where their pieces end, so it
// also says yes if another seed cut them just as this one would, which is common for a few items. A
// no is only advice: the bytes still load, at a higher cost.
pub fn Store.matches_seed(self, bytes: [u8]) -> Bool fails CantLoad {
  claim succeeds == can_load(bytes)
  claim if succeeds and is_cut_by(bytes, @seed()) { result }

  cuts.suit_seed(recipe_in(bytes), @pieces.seed)
}

fn recipe_in(bytes: [u8]) -> Recipe {
  numbers = format.read(bytes) else fail CantLoad {}
  Recipe.of(numbers) else fail CantLoad {}
}

fn Store.compare_pieces(self, first: Piece, second: Piece) -> Order {
  proved require @pieces.fits(first),
    @pieces.fits(second),
    @pieces.items(first.id) != @pieces.items(second.id)
  claim result == if @pieces.items(first.id) < @pieces.items(second.id) { :less } else { :greater }

  next = matching.from_start(@pieces, first, second)
  if next.one == nothing { return :less }
  if next.other == nothing { return :greater }
  if @pieces.item(next.one) < @pieces.item(next.other) { :less } else { :greater }
}

fn Store.read(self, handle: Handle, from: Int, to: Int) -> List<Int> {
  proved require @owns(handle), 0 <= from <= to <= handle.size
  claim result == @contents(handle)[from..to]

  var items = List.filled(to - from, 0)
  if items.size <= reading.max_short_range {
    reading.copy_depth_first(@pieces, handle.piece(), from, edit items)
  } else {
    // Shortcut: a long range has many pieces, and this way they wait for memory together.
    reading.copy_breadth_first(@pieces, handle.piece(), from, edit items)
  }

  items
}

// Every edit is this one: the items of `first` before `end`, then `items`, and then the items of
// `second` from `start` on. In general it cuts the two open in the row, adds the items in the gap,
// parses the row into one piece, and reads that piece's sort key.
fn Store.splice(
  edit self,
  first: Handle,
  end: Int,
  items: [Int],
  second: Handle,
  start: Int,
) -> Handle {
  spec head = (old self).contents(first)
  spec tail = (old self).contents(second)
  proved require @owns(first), @owns(second), 0 <= end <= head.size, 0 <= start <= tail.size
  claim @holds(result, head[..end] + items + tail[start..])

  piece = if end == 0 and start == second.size {
    // Shortcut: with no neighbors to merge with, items that fit in one batch don't need the row.
    @batch.parse_alone(edit @pieces, edit @row, items)
  } else {
    @row.cut(@pieces, first.piece(), end, second.piece(), start)
    @batch.add_to(edit @pieces, edit @row, items)
    @row.parse(edit @pieces)
  }

  proof {
    sort_key.later_items_are_ignored(@pieces.items(piece.id), head)
    sort_key.later_items_are_ignored(@pieces.items(piece.id), items)
  }

  // Shortcut: a sort key only depends on the first few items, so an edit after those keeps it.
  if end >= sort_key.max_items { return @issue(@handle_with(piece, first.key)) }

  // Shortcut: if those few are all in `items`, there's no need to read them back.
  if end == 0 and items.size >= sort_key.max_items {
    return @issue(@handle_with(piece, sort_key.of(items)))
  }

  @issue(@handle(piece))
}

fn Store.issue_each(edit self, found: [Piece]) -> List<Handle> {
  proved require every piece in found { @pieces.fits(piece) }
  claim identical(@pieces, old @pieces), result.size == found.size
  claim every i, handle in result { @owns(handle) and handle.id == found[i].id }

  handles = found.map(piece => @handle(piece))

  // `issue` only keeps handles that come in the order of their numbers.
  var by_number = copy handles
  by_number.sort_by_int(handle => handle.id)
  for handle in by_number { _ = @issue(handle) }
  handles
}

fn Store.issue(edit self, handle: Handle) -> Handle {
  proved require @owns(handle)
  claim result == handle

  if handle.id > (@issued.last()?.id else nothing) {
    @ranks.add(handle.id)
    @issued.push(handle)
  }

  handle
}

// Makes a piece's handle, walking down to its first few items for the sort key.
fn Store.handle(self, piece: Piece) -> Handle {
  proved require @pieces.fits(piece)
  claim @owns(result), result.id == piece.id

  // Shortcut: a single item needs no walk, and `pieces_at` may make a handle for millions of them.
  if piece.size == 1 {
    return @handle_with(piece, sort_key.of([@pieces.item(piece.id)]))
  }

  var start = [0; sort_key.max_items]
  count = min(piece.size, start.size)
  reading.copy_depth_first(@pieces, piece, 0, edit start[..count])
  proof sort_key.later_items_are_ignored(@pieces.items(piece.id), start[..count])
  @handle_with(piece, sort_key.of(start[..count]))
}

inline fn Store.handle_with(self, piece: Piece, key: u64) -> Handle {
  proved require @pieces.fits(piece), key == sort_key.key_of(@pieces.items(piece.id))
  claim @owns(result), result.id == piece.id

  proof facts_are_right(@pieces, piece.id)

  Handle { id: piece.id, stamp: @stamp(piece.id), size: piece.size, key }
}

inline fn Store.stamp(self, id: Id) -> u32 { u32.wrap(@pieces.facts[id].fingerprint) }

fn check_range(from: Int, to: Int, size: Int) {
  if not 0 <= from <= to <= size { fail OutOfRange { from, to, size } }
}

// The claims above are written in terms of these, which are never compiled.

// A handle's items, however many there are.
pub spec fn Store.contents(self, handle: Handle) -> [Int] { @pieces.items(handle.id) }

// Unicode's code points, without the surrogates.
pub spec fn is_character(item: Int) -> Bool { 0 <= item < 0xd800 or 0xe000 <= item < 0x11_0000 }

pub spec fn Store.seed(self) -> u64 { @pieces.seed }

// What `has` tests. It's true of every handle that this store has returned.
pub spec fn Store.owns(self, handle: Handle) -> Bool { handle.is_from(@pieces) }

// The number is in the table, and the rest of the handle follows from its piece.
spec fn Handle.is_from(self, pieces: Pieces) -> Bool {
  if @id == nothing { return self == empty }
  pieces.fits(@piece())
    and @stamp == u32.wrap(pieces.tree(@id).fingerprint(Salts.new(pieces.seed, 0)))
    and @key == sort_key.key_of(pieces.items(@id))
}

pub spec fn Store.holds(self, handle: Handle, items: [Int]) -> Bool {
  @owns(handle) and @contents(handle) == items
}

pub spec fn Store.holds_each(self, handles: [Handle], lists: [[Int]]) -> Bool {
  handles.size == lists.size and every i, handle in handles { @holds(handle, lists[i]) }
}

// The bytes are in the format that docs/format.md describes, and no piece in them is too long.
pub spec fn can_load(bytes: [u8]) -> Bool {
  format.is_intact(bytes) and recipe.is_recipe(format.numbers_in(bytes))
}

// The items of each sequence that such bytes describe, which no seed or store has a part in.
pub spec fn saved_in(bytes: [u8]) -> [[Int]] { recipe.sequences_of(format.numbers_in(bytes)) }

// Each piece in such bytes is one that this seed makes, as in all that's saved with it.
pub spec fn is_cut_by(bytes: [u8], seed: u64) -> Bool {
  recipe.is_cut_by(format.numbers_in(bytes), seed)
}

pub spec fn Store.keeps(self, older: Store) -> Bool {
  @seed() == older.seed() and every handle: Handle {
    if older.owns(handle) { @holds(handle, older.contents(handle)) }
  }
}

spec fn Store.trees(self, handles: [Handle]) -> [Tree] {
  handles.map(handle => @pieces.tree(handle.id))
}

// These pieces are what the rule makes of these items by the end of this round.
pub spec fn Store.is_parse(self, found: [Handle], items: [Int], round: Size) -> Bool {
  (every piece in found { piece != empty and @owns(piece) })
    and trees.is_row(@seed(), @trees(found), round)
    and trees.items_of(@trees(found)) == items
}

// Two handles from one store are equal exactly when their contents are.
pub proof fn equal_exactly_when_contents_are(store: Store, first: Handle, second: Handle) {
  require store.owns(first), store.owns(second)
  claim (first == second) == (store.contents(first) == store.contents(second))

  same_items_same_id(store.pieces, first.id, second.id)
}

// Piece boundaries depend on the contents and the seed alone.
pub proof fn boundaries_ignore_history(
  one: Store,
  first: Handle,
  other: Store,
  second: Handle,
  round: Size,
) {
  require one.has(first), other.has(second)
  require one.seed() == other.seed(), one.contents(first) == other.contents(second)

  claim if one.pieces_at(first, round) returns ours
      and other.pieces_at(second, round) returns theirs {
    ours.size == theirs.size
      and every i in 0..ours.size { one.contents(ours[i]) == other.contents(theirs[i]) }
  }

  if one.pieces_at(first, round) returns ours and other.pieces_at(second, round) returns theirs {
    trees.rows_are_unique(one.seed(), one.trees(ours), other.trees(theirs), round)
  }
}
