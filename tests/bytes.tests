// Loads and asks about bytes that this release didn't save: old ones, damaged ones, and ones
// written by hand as docs/format.md describes them.

import codec
import crc
import leb128
import sequences { CantLoad, Store, TooManyPieces, empty }

fn by_hand(numbers: [u64], version: u8 = 1) -> List<u8> {
  var bytes = concat(["SEQS", [version]])
  for number in numbers { leb128.put(edit bytes, number) }
  concat([bytes, crc.crc32(0, bytes).le_bytes()])
}

// Every later release has to load these, so never change them.
const version_1 = """
  5345515301180400c20100c401040103020058004004010f0300d0010401080100d2030c010601009acc0f04011a0100
  ffffffffffffffffff0100feffffffffffffffff0100000401000104010c011100181102a06070
  """

test "bytes that version 1 saved still load" {
  var store = Store.new(each(1, 2))
  bytes = codec.from_hex(version_1.replace("\n", "")) else panic("it's hex")
  [text, nothing, extremes, again] = store.load(bytes) else panic("four were saved")
  expect store.text(text) == "abab, aaah, é🌍" and nothing == empty and again == text
  expect store.items(extremes) == [Int.min_value(), Int.max_value(), 0, -1]
}

test "bytes that version 1 saved match their seed, and not another" {
  bytes = codec.from_hex(version_1.replace("\n", "")) else panic("it's hex")
  expect Store.new(1).matches_seed(bytes) and not Store.new(2).matches_seed(bytes)
}

test "bytes that are cut short, longer or changed fail, and change nothing" {
  var saver = Store.new(1), store = Store.new(each(1, 2))
  (brown, red) = (saver.add_text("the quick brown fox"), saver.add_text("the quick red fox"))
  bytes = saver.save([brown, empty, red, brown])
  kept = store.join(store.add_text("the quick "), store.add_text("red fox"))
  piece_count = store.piece_count()

  var damaged = List.filled_by(bytes.size, size => copy bytes[..size])
  damaged.push(bytes + [0])
  for at in 0..bytes.size {
    for difference in 1..=255 {
      var changed = copy bytes
      changed[at] ^= u8(difference)
      damaged.push(changed)
    }
  }

  for each_one in damaged {
    expect store.load(each_one) fails CantLoad {}
    expect store.matches_seed(each_one) fails CantLoad {}
    expect store.piece_count() == piece_count and store.text(kept) == "the quick red fox"
  }
}

test "the failure says that the bytes can't be loaded" {
  expect "{CantLoad {}}".contains("can't be loaded")
}

test "an unknown version fails" {
  var store = Store.new(1)
  expect store.load(by_hand([0, 0])).is_empty()
  bytes = by_hand([0, 0], each(0, 2, 255))
  expect store.load(bytes) fails CantLoad {}
  expect store.matches_seed(bytes) fails CantLoad {}
}

test "however bytes cut a sequence, it gets the handle that adding it gives" (seed: u64) {
  var store = Store.new(seed)
  (a, b, c): (u64, u64, u64) = (2 * 'a', 2 * 'b', 2 * 'c')
  ab_then_c = store.load(by_hand([5, 1, 0, a, 0, b, 4, 1, 0, c, 4, 1, 5]))
  a_then_bc = store.load(by_hand([5, 1, 0, a, 0, b, 0, c, 4, 1, 8, 1, 5]))
  expect ab_then_c == [store.add_text("abc")] and a_then_bc == ab_then_c

  // This has one item twice, a pair of equal parts, and a run of a run.
  repeats = store.load(by_hand([5, 1, 0, a, 0, a, 4, 1, 3, 10, 3, 50, 5]))
  expect repeats == [store.add_text("a".repeat(1000))]
}

test "bytes that describe what can't be fail, and add none of their good pieces" {
  impossible: List<List<u64>> = [
    [2, 1, 0, 14, 3, 1 << 63, 2],                 // A run of 2^63 items.
    [3, 1, 0, 14, 3, 1 << 62, 2, 1, 3],           // A pair of 2^63 items.
    [3, 2, 0, 14, 3, 1 << 32, 3, 1 << 32, 1, 3],  // A good entry, and then 2^64 items.
    [2, 1, 0, 14, 2, 0, 2],                       // A pair that contains itself.
    [2, 1, 0, 14, 1, 2, 2],                       // A run of itself.
    [4_000_000_000, 0],                           // Pieces that aren't there.
    [0, 4_000_000_000],                           // Entries that aren't there.
    [1, 2, 0, 14, 1, 2],                          // An entry for a piece that isn't there.
  ]

  var store = Store.new(1)
  for numbers in impossible {
    expect store.load(by_hand(numbers)) fails CantLoad {}
    expect store.matches_seed(by_hand(numbers)) fails CantLoad {}
    expect store.piece_count() == 0
  }
}

// These have a padded number for "a", then "b", and then the one entry's "aaa".
test "a padded number is read, and a piece that no entry needs isn't added or counted" (seed: u64) {
  bytes = codec.from_hex("5345515301030100c2810000c401050303133fad9a") else panic("it's hex")
  var store = Store.new(seed)
  expect store.load_limited(bytes, 1) fails TooManyPieces { max_new_pieces: 1 }

  loaded = if each(false, true) { store.load_limited(bytes, 2) } else { store.load(bytes) }
  expect loaded.size == 1 and store.text(loaded[0]) == "aaa" and store.piece_count() == 2
  expect codec.hex(store.save(loaded)) == "5345515301020100c20103030290aac2e7"
}

// These have the one entry's "a", and then a run of one copy.
test "a malformed piece fails, even if no entry needs it" {
  bytes = codec.from_hex("5345515301020100c201030101a899fd4c") else panic("it's hex")
  expect bytes == by_hand([2, 1, 0, 2 * 'a', 3, 1, 1])  // So the check value is right.

  var store = Store.new(1)
  expect store.load(bytes) fails CantLoad {}
  expect store.matches_seed(bytes) fails CantLoad {}
  expect store.load_limited(bytes, 9) fails CantLoad {}
}

test "pieces may be nested to any depth" {
  depth = 50_000
  var numbers: List<u64> = [u64(depth), 1, 0, 0], store = Store.new(1)
  for at in 2..=depth { numbers.extend([2, u64(at - 1)]) }
  expect store.load(by_hand(numbers + [u64(depth)])) == [store.add(List.filled(depth, 0))]
}
