// Saves and loads as docs/format.md describes, and shares no code with the package's own format. A
// load makes every piece by joining.

part of store

pub data CantLoad {}
pub data TooManyPieces {}

pub fn Store.save(self, handles: [Handle]) -> List<u8> {
  require every handle in handles { @has(handle) }

  var order = Map<Id, Int>()
  entries = handles.map(handle => {
    if handle.root is some(root) { @number(root.id, edit order) } else { 0 }
  })

  var bytes = concat(["SEQS", [1]])
  for count in [order.size, entries.size] { leb128.put(edit bytes, u64(count)) }
  for id, at in order {
    (first, second) = match @shape(id) {
      :item(item) => (0, leb128.zigzag(item))
      :pair(left, right) => (2 * (at - order[left]), u64(at - order[right]))
      :run(base, count) => (2 * (at - order[base]) + 1, u64(count))
    }

    for number in [u64(first), second] { leb128.put(edit bytes, number) }
  }

  for entry in entries { leb128.put(edit bytes, u64(entry)) }
  concat([bytes, crc.crc32(0, bytes).le_bytes()])
}

// Gives the piece the next number after its parts', unless it has one.
// allow(may-not-terminate): each part is from an earlier round, and there are only hundreds of those.
fn Store.number(self, id: Id, edit order: Map<Id, Int>) -> ignorable Int {
  if order.get(id) is some(number) { return number }
  match @shape(id) {
    :item(_) => {}
    :pair(left, right) => for part in [left, right] { @number(part, edit order) }
    :run(base, _) => @number(base, edit order)
  }

  order[id] = order.size + 1
  order.size
}

fn Store.shape(self, id: Id) -> pieces.Shape {
  require id < @pieces.count()

  @pieces.shape(id)
}

pub fn Store.load(edit self, bytes: [u8]) -> List<Handle> fails CantLoad {
  if bytes.size < 9 or not bytes.starts_with(concat(["SEQS", [1]])) { fail CantLoad {} }
  (body, check) = (bytes[..bytes.size - 4], bytes[bytes.size - 4..])
  if check != crc.crc32(0, body).le_bytes() { fail CantLoad {} }

  var scratch = copy self, at = 5, made: List<Handle> = [empty], handles = List<Handle>()
  piece_count = next_number(body, edit at)
  entry_count = next_number(body, edit at)
  for _ in 0..piece_count {
    first = next_number(body, edit at)
    second = next_number(body, edit at)
    made.push(scratch.make(made, first, second) catch _ { fail CantLoad {} })
  }

  for _ in 0..entry_count {
    entry = next_number(body, edit at)
    if entry > piece_count { fail CantLoad {} }
    handles.push(made[Int(entry)])
  }

  if at != body.size { fail CantLoad {} }
  self = scratch
  handles
}

pub fn Store.load_limited(edit self, bytes: [u8], max_new_pieces: Int) -> List<Handle>
    fails CantLoad | TooManyPieces {
  var scratch = Store.new(@pieces.seed)
  _ = scratch.load(bytes)
  if scratch.piece_count() > max_new_pieces { fail TooManyPieces {} }
  @load(bytes)
}

// Whether this seed would save the same sequences as the same bytes.
pub fn Store.matches_seed(self, bytes: [u8]) -> Bool fails CantLoad {
  var scratch = Store.new(@pieces.seed)
  handles = scratch.load(bytes)
  scratch.save(handles) == bytes
}

fn next_number(bytes: [u8], edit at: Int) -> u64 {
  leb128.read(bytes, edit at) else fail CantLoad {}
}

fn Store.make(edit self, made: [Handle], first: u64, second: u64) -> Handle {
  if first == 0 { return @add([leb128.from_zigzag(second)]) }
  part = earlier(made, first / 2)
  if first % 2 == 0 { return @join(part, earlier(made, second)) }
  if second < 2 { fail CantLoad {} }

  var copies = empty
  for bit in reverse 0..64 {
    copies = @join(copies, copies)
    if (second >> bit) & 1 == 1 { copies = @join(copies, part) }
  }

  copies
}

fn earlier(made: [Handle], back: u64) -> Handle {
  if back == 0 or back >= made.size { fail CantLoad {} }
  made[made.size - Int(back)]
}
