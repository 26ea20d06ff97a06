// Keeps a packed copy of each list that's parsed, so that a query can read a pair's items without
// walking down to them. None of this changes a piece's number.
//
// A caller starts with `pack_list`, calls `pack` for each new pair that it makes of the list, and
// ends with `review_packed`.

part of pieces

// Keeps a packed copy of a list that's about to be parsed.
pub inline fn Pieces.pack_list(edit self, items: [Int]) -> Place {
  claim @seed == old @seed, @known == old @known
  claim @last_list.place == result, @last_list.first_id == @known.size, @last_list.items == items

  _first_id = @next_id()
  place = @packed.add(items)
  @last_list = proof_only(PackedList { place, first_id: _first_id, items })
  proof repacking(old self, @packed, @shapes.places, @last_list)
  place
}

// Records that a new pair's items start at this index of the last packed list.
pub inline fn Pieces.pack(edit self, id: Id, list: Place, index: Int) {
  spec end = index + (old self).items(id).size
  proved require @has(id),
    @tree(id) is :pair(_, _, _),
    id >= @last_list.first_id,
    list == @last_list.place
  proved require 0 <= index,
    end <= @last_list.items.size,
    @items(id) == @last_list.items[index..end]
  claim @adds_to(old self), @known == old @known

  proof entry_is_sound(self, id)
  @shapes.pack(id, list, index)
  proof packing(old self, @shapes.places, id, index)
}

// A packed list is only worth its memory if there's a new piece for every so many of its bytes.
const max_bytes_per_piece = 32

// Takes back the last packed list, if the pieces from `first` on are too few to be worth it. So
// adding a list that the store already has, or one long run, takes no more memory than its pieces.
pub fn Pieces.review_packed(edit self, place: Place, first: Id) {
  proved require place == @last_list.place, first == @last_list.first_id
  claim @extends(old self), @known == old @known

  if @packed.bytes_from(place) <= max_bytes_per_piece * Int(@next_id() - first) { return }
  @packed.remove_from(place)
  @shapes.unpack_from(first)
  @last_list = proof_only(PackedList { place, first_id: first, items: [] })
  proof repacking(old self, @packed, @shapes.places, @last_list)
}

// Where a packed pair's items are, from this index on.
pub inline fn Pieces.place(self, id: Id, from: Int) -> Place {
  proved require @has(id), @is_packed(id), 0 <= from <= @items(id).size
  claim @packed.holds(result, @items(id)[from..])

  start = @shapes.place(id)
  place = start.after(from)
  proof {
    packed.holds_part(@packed, start, @items(id), place, from, @items(id).size)
  }

  place
}

// The rest is for proofs.

// The last list that was packed. Only pieces from `first_id` on can point into it.
pub spec data PackedList { place: Place, first_id: Id, items: List<Int> }

pub spec fn Pieces.is_packed(self, id: Id) -> Bool { @shapes.places.get(id) is some(some(_)) }
