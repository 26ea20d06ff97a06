// Times saving and loading an editor's history. Each command is a run of its own, so that its
// memory can be measured.
//
//     history save FOLDER        types into a text, and saves FOLDER/all and FOLDER/last
//     history load FILE SEED     loads one of those into a new store, and reads its last version
//     history load FILE SEED N   does the same, with a limit of N new pieces
//     history ask FILE SEED      says whether one of those was saved with this seed
//
// The answers go to standard output, and the times go to the log.

import io
import random { Rng }
import sequences { Handle, Store }
import ./timing { time }

const seed = 2027
const text_size = 5_000_000
const keystrokes = 100_000
const burst_size = 20

fn main() -> u8 {
  match Env.args() {
    [command, folder] if "{command}" == "save" => save("{folder}")
    [command, file, number] if "{command}" == "load" and number.to_u64() is some(new_seed) =>
      load("{file}", new_seed, none)
    [command, file, number, count]
      if "{command}" == "load"
        and number.to_u64() is some(new_seed)
        and count.to_int() is some(limit)
        and limit >= 0 => load("{file}", new_seed, limit)
    [command, file, number] if "{command}" == "ask" and number.to_u64() is some(new_seed) =>
      ask("{file}", new_seed)
    else => {
      Log.line("usage: history save FOLDER, history load FILE SEED [N], or history ask FILE SEED")
      return 2
    }
  }

  0
}

// Words from a vocabulary that follows Zipf's law.
fn prose(edit rng: Rng) -> List<Int> {
  words = List.filled_by(5000, _ => List.filled_by(rng.between(2, 9), _ => any_letter(edit rng)))
  var text = List<Int>()
  while text.size < text_size {
    text.extend(words[F64(words.size).pow(rng.float()).to_int_clamped(1, words.size) - 1])
    text.push(' ')
  }

  text.truncate(text_size)
  text
}

fn any_letter(edit rng: Rng) -> Int { 'a' + rng.below(26) }

// allow(slow-guard): each call checks its handles, as most callers' do.
fn save(folder: Path) {
  var store = Store.new(seed), rng = random.new(1)
  var document = store.add(prose(edit rng))
  var versions: List<Handle> = [document]
  for _ in 0..keystrokes / burst_size {
    start = rng.below(store.size(document))
    for at in start..start + burst_size {
      document = store.replace(document, at, at, [any_letter(edit rng)])
      versions.push(document)
    }
  }

  Log.line("{store.piece_count()} pieces")
  io.save("{folder}/last", time("save the last", () => store.save([document])))
  io.save("{folder}/all", time("save all", () => store.save(versions)))
  read(store, document)
}

fn load(file: Path, new_seed: u64, limit: Int?) {
  var store = Store.new(new_seed)
  bytes = io.read(file)
  versions = time("load", () => {
    if limit is some(most) { store.load_limited(bytes, most) } else { store.load(bytes) }
  })

  Log.line("{bytes.size} bytes, {versions.size} versions, {store.piece_count()} pieces")
  read(store, versions[versions.size - 1])
}

fn ask(file: Path, new_seed: u64) {
  (store, bytes) = (Store.new(new_seed), io.read(file))
  answer = time("ask", () => store.matches_seed(bytes))
  Console.print("{answer}")
}

// allow(slow-guard): as above.
fn read(store: Store, document: Handle) {
  var rng = random.new(2)
  size = store.size(document)
  ranges = time("read 10,000 ranges", () => {
    var total = 0
    for _ in 0..10_000 {
      from = rng.below(size - 2000)
      total += store.items_in(document, from, from + 2000).sum()
    }

    total
  })

  items = time("get a million items", () => {
    var total = 0
    for _ in 0..1_000_000 {
      total += store.get(document, rng.below(size)) else panic("it's in range")
    }

    total
  })

  Console.print("{size} {ranges} {items}")
}
