// Copies of the lists that were added, so that reading a piece of one doesn't have to walk down to
// each item. Each list is packed in as few bytes an item as its items allow.

// Where some items start, and whether each takes 1, 2, 4 or 8 bytes, which is the low two bits.
pub data Place { bits: Int }

inline fn Place.byte(self) -> Int { @bits >> 2 }

inline fn Place.width(self) -> Int { 1 << (@bits & 3) }

pub inline fn Place.after(self, items: Int) -> Place {
  Place { bits: @bits + 4 * @width() * items }
}

pub type Packed { bytes: List<u8> = [] }

pub fn Packed.new() -> Packed { Packed {} }

pub fn Packed.bytes_from(self, place: Place) -> Int { @bytes.size - place.byte() }

pub simd fn Packed.add(edit self, items: [Int]) -> Place {
  var bits: u64 = 0
  for item in items { bits |= u64.wrap(item) }

  start = 4 * @bytes.size
  if bits < 1 << 8 {
    for item in items { @bytes.push(u8.wrap(item)) }
    Place { bits: start }
  } else if bits < 1 << 16 {
    @bytes.put_le16s(items, item => u16.wrap(item))
    Place { bits: start + 1 }
  } else if bits < 1 << 32 {
    @bytes.put_le32s(items, item => u32.wrap(item))
    Place { bits: start + 2 }
  } else {
    @bytes.put_le64s(items, item => u64.wrap(item))
    Place { bits: start + 3 }
  }
}

// Takes back the last list that was added.
pub fn Packed.remove_from(edit self, place: Place) { @bytes.truncate(place.byte()) }

pub inline fn Packed.item(self, place: Place) -> Int {
  at = place.byte()
  if place.width() == 1 { return Int(@bytes[at]) }
  match place.width() {
    2 => Int(@bytes.load_le16(at))
    4 => Int(@bytes.load_le32(at))
    else => Int.wrap(@bytes.load_le64(at))
  }
}

pub inline fn Packed.prefetch(self, place: Place) { @bytes.prefetch(place.byte()) }

pub inline fn Packed.copy_items(self, place: Place, edit out: [Int]) {
  if place.width() == 1 {
    bytes = @bytes[place.byte()..][..out.size]
    for i in 0..out.size { out[i] = Int(bytes[i]) }
  } else {
    for i in 0..out.size { out[i] = @item(place.after(i)) }
  }
}
