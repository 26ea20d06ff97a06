// Times a workload in which an editor and a symbolic tool share one store and keep every handle.
// The editor's text is made-up prose, or else the start of the file that's the one argument.

import io
import random { Rng }
import sequences { Handle, Store, code_points }
import ./timing { time_and_print }

const text_size = 5_000_000
const keystrokes = 200_000
const moves = 20_000
const reads = 10_000
const read_size = 2000
const lookups = 1_000_000
const terms_added = 100_000
const terms_derived = 100_000
const symbols = 40

fn main() {
  var rng = random.new(1)
  text = if Env.args() is [path] { first_characters("{path}") } else { prose(edit rng) }

  var store = Store.new(2027), versions = List<Handle>(), terms = List<Handle>()
  start = Clock.monotonic()
  time_and_print("add", () => {
    versions.push(store.add_text(text))
    store.piece_count()
  })

  time_and_print("type", () => type_bursts(edit store, edit versions, edit rng))
  time_and_print("move", () => move_blocks(edit store, edit versions, edit rng))
  time_and_print("prefix and suffix", () => match_neighbors(store, versions))
  time_and_print("compare", () => compare_with_earlier(store, versions, edit rng))

  document = versions[versions.size - 1]
  time_and_print("read", () => read_ranges(store, document, edit rng))
  time_and_print("get", () => look_up(store, document, edit rng))

  time_and_print("add terms", () => add_terms(edit store, edit terms, edit rng))
  time_and_print("derive terms", () => derive_terms(edit store, edit terms, edit rng))
  time_and_print("sort terms", () => sort_distinct(store, terms))
  Log.line("total: {(Clock.monotonic() - start).ms()} ms")
}

fn first_characters(path: Path) -> Text {
  var text = ""
  for char in io.read(path).utf8_lossy().char_list().first_items(text_size) { text.push_char(char) }
  text
}

// Letters, about as often as English has them.
const letters = "eeeeeeeeeeeetttttttttaaaaaaaaooooooooiiiiiiinnnnnnnsssssshhhhhhrrrrrrddddllllcccuuummwwffggyyppbvkjxqz"

fn any_letter(edit rng: Rng) -> u8 { letters[rng.below(letters.size)] }

// Sentences of words from a vocabulary that follows Zipf's law, in which common words are short.
fn prose(edit rng: Rng) -> Text {
  vocabulary = 30_000
  words = List.filled_by(vocabulary, rank => {
    List.filled_by(2 + rng.below(2 + u64(rank).bit_width() * 2 / 3), _ => any_letter(edit rng))
  })

  var text = List<u8>()
  while text.size < text_size {
    rank = F64(vocabulary).pow(rng.float()).to_int_clamped(1, vocabulary) - 1
    text.extend(words[rank])
    text.extend(match rng.below(100) {
      0 => ".\n\n    "
      1..=5 => ". "
      6..=12 => ", "
      else => " "
    })
  }

  text[..text_size].utf8_lossy()
}

// One burst in five deletes. The others type, and correct about one character in ten.
fn type_bursts(edit store: Store, edit versions: List<Handle>, edit rng: Rng) -> Int {
  var document = versions[0], left = keystrokes
  while left > 0 {
    burst = min(rng.between(10, 30), left)
    is_deleting = rng.below(5) == 0
    var at = rng.between(burst, store.size(document))
    for _ in 0..burst {
      if is_deleting or rng.below(10) == 0 {
        document = store.replace(document, at - 1, at, [])
        at -= 1
      } else {
        key: u8 = if rng.below(6) == 0 { ' ' } else { any_letter(edit rng) }
        document = store.replace(document, at, at, [Int(key)])
        at += 1
      }

      versions.push(document)
    }

    left -= burst
  }

  store.piece_count()
}

// Two splits cut a block out, and two joins put it at the start or the end.
fn move_blocks(edit store: Store, edit versions: List<Handle>, edit rng: Rng) -> Int {
  var document = versions[versions.size - 1]
  for _ in 0..moves {
    size = rng.between(1, 2000)
    (head, rest) = store.split(document, rng.below(store.size(document) - size))
    (block, tail) = store.split(rest, size)
    closed = store.join(head, tail)
    document = if rng.below(2) == 0 { store.join(closed, block) } else { store.join(block, closed) }
    versions.push(document)
  }

  store.piece_count()
}

fn match_neighbors(store: Store, versions: [Handle]) -> Int {
  var total = 0
  for i in 1..versions.size {
    total += store.shared_prefix(versions[i - 1], versions[i])
    total += 2 * store.shared_suffix(versions[i - 1], versions[i])
  }

  total
}

fn compare_with_earlier(store: Store, versions: [Handle], edit rng: Rng) -> Int {
  var total = 0
  for i in 1..versions.size {
    total += i * Int(store.compare(versions[i], versions[rng.below(i)]))
  }

  total
}

fn read_ranges(store: Store, document: Handle, edit rng: Rng) -> Int {
  var total = 0
  for _ in 0..reads {
    from = rng.below(store.size(document) - read_size)
    total += store.items_in(document, from, from + read_size).sum()
  }

  total
}

fn look_up(store: Store, document: Handle, edit rng: Rng) -> Int {
  var total = 0
  size = store.size(document)
  for _ in 0..lookups {
    total += store.get(document, rng.below(size)) else panic("it's in range")
  }

  total
}

fn add_terms(edit store: Store, edit terms: List<Handle>, edit rng: Rng) -> Int {
  for _ in 0..terms_added {
    terms.push(store.add(List.filled_by(rng.between(5, 64), _ => rng.below(symbols))))
  }

  store.piece_count()
}

// About one in fifty is a long repeat, of up to a million copies of a term.
fn derive_terms(edit store: Store, edit terms: List<Handle>, edit rng: Rng) -> Int {
  for _ in 0..terms_derived {
    var term = terms[rng.below(terms.size)]
    match rng.below(50) {
      0 => {
        term = terms[rng.below(terms_added)]
        for _ in 0..rng.between(5, 20) { term = store.join(term, term) }
      }
      1..=25 => term = store.join(term, terms[rng.below(terms.size)])
      else => {
        (one, other) = (rng.between(0, store.size(term)), rng.between(0, store.size(term)))
        term = store.slice(term, min(one, other), max(one, other))
      }
    }

    terms.push(term)
  }

  store.piece_count()
}

fn sort_distinct(store: Store, terms: [Handle]) -> Int {
  var distinct_terms = Set.of(terms).keys()
  distinct_terms.sort_with((a, b) => store.compare(a, b) is :less)

  var total = 0
  for i, term in distinct_terms { total += i * (store.size(term) % 1000) }
  total
}
