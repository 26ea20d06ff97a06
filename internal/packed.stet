// Copies of the lists that were added, so that reading a piece of one doesn't have to walk down to
// each item. Each list is packed in as few bytes an item as its items allow.

// Where some items start, and whether each takes 1, 2, 4 or 8 bytes, which is the low two bits.
pub data Place { bits: Int }

inline fn Place.byte(self) -> Int { @bits >> 2 }

inline fn Place.width(self) -> Int { 1 << (@bits & 3) }

pub inline fn Place.after(self, items: Int) -> Place {
  claim result.is_after(self, items)

  Place { bits: @bits + 4 * @width() * items }
}

pub type Packed { bytes: List<u8> = [] }

pub fn Packed.new() -> Packed { Packed {} }

pub fn Packed.bytes_from(self, place: Place) -> Int { @bytes.size - place.byte() }

pub simd fn Packed.add(edit self, items: [Int]) -> Place {
  claim @holds(result, items),
    result.start() == (old self).size(),
    @extends(old self, result.start())

  var bits: u64 = 0
  for at, item in items {
    invariant every i in 0..at { u64.wrap(items[i]) <= bits }

    bits |= u64.wrap(item)
  }

  start = 4 * @bytes.size
  if bits < 1 << 8 {
    for item in items { @bytes.push(u8.wrap(item)) }
    Place { bits: start }
  } else if bits < 1 << 16 {
    @bytes.put_le16s(items, item => u16.wrap(item))
    Place { bits: start + 1 }
  } else if bits < 1 << 32 {
    @bytes.put_le32s(items, item => u32.wrap(item))
    Place { bits: start + 2 }
  } else {
    @bytes.put_le64s(items, item => u64.wrap(item))
    Place { bits: start + 3 }
  }
}

// Takes back the last list that was added.
pub fn Packed.remove_from(edit self, place: Place) {
  proved require 0 <= place.start() <= @size()
  claim @extends(old self, place.start())

  @bytes.truncate(place.byte())
}

pub inline fn Packed.item(self, place: Place) -> Int {
  claim result == @item_after(place, 0)

  at = place.byte()
  if place.width() == 1 { return Int(@bytes[at]) }
  match place.width() {
    2 => Int(@bytes.load_le16(at))
    4 => Int(@bytes.load_le32(at))
    else => Int.wrap(@bytes.load_le64(at))
  }
}

pub inline fn Packed.prefetch(self, place: Place) { @bytes.prefetch(place.byte()) }

pub inline fn Packed.copy_items(self, place: Place, edit out: [Int]) {
  claim out.size == old out.size, every i in 0..out.size { out[i] == @item_after(place, i) }

  if place.width() == 1 {
    bytes = @bytes[place.byte()..][..out.size]
    for i in 0..out.size { out[i] = Int(bytes[i]) }
  } else {
    for i in 0..out.size { out[i] = @item(place.after(i)) }
  }
}

// The rest is for proofs.

pub spec fn Packed.size(self) -> Int { @bytes.size }

pub spec fn Place.start(self) -> Int { @byte() }

// The byte at which this many items end.
pub spec fn Place.end(self, items: Int) -> Int { @byte() + @width() * items }

pub spec fn Place.is_after(self, list: Place, items: Int) -> Bool {
  @width() == list.width() and @start() == list.end(items)
}

// The item at this index of a list. The result for one that's out of range means nothing.
pub spec fn Packed.item_after(self, list: Place, index: Int) -> Int {
  item_at(@bytes, list.end(index), list.width())
}

spec fn item_at(bytes: [u8], at: Int, width: Int) -> Int {
  opaque
  if width == 1 and 0 <= at < bytes.size { return Int(bytes[at]) }
  if width == 2 and 0 <= at <= bytes.size - 2 { return Int(bytes.load_le16(at)) }
  if width == 4 and 0 <= at <= bytes.size - 4 { return Int(bytes.load_le32(at)) }
  if width == 8 and 0 <= at <= bytes.size - 8 { Int.wrap(bytes.load_le64(at)) } else { 0 }
}

pub spec fn Packed.holds(self, place: Place, items: [Int]) -> Bool {
  0 <= place.start()
    and place.end(items.size) <= @size()
    and every i in 0..items.size { items[i] == @item_after(place, i) }
}

// The bytes before `end` are as they were.
pub spec fn Packed.extends(self, older: Packed, end: Int) -> Bool {
  0 <= end <= min(@size(), older.size()) and @bytes[..end] == older.bytes[..end]
}

pub proof fn still_holds(older: Packed, newer: Packed, end: Int, place: Place, items: [Int]) {
  require newer.extends(older, end), older.holds(place, items), place.end(items.size) <= end
  claim newer.holds(place, items)
}

pub proof fn holds_part(
  packed: Packed,
  list: Place,
  items: [Int],
  place: Place,
  from: Int,
  to: Int,
) {
  require packed.holds(list, items), place.is_after(list, from), 0 <= from <= to <= items.size
  claim packed.holds(place, items[from..to])
}
