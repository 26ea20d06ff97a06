// Times each call on a sequence of random bytes, which has no repeats for the store to share.
// Its one argument is the number of items, which is a million by default.

import random
import sequences { Handle, Store }

const calls = 20_000

fn main() -> u8 {
  size = if Env.args() is [argument] { argument.to_int() else 0 } else { 1_000_000 }
  if size < 1 {
    Log.line("the size has to be a positive number")
    return 2
  }

  var rng = random.new(1), store = Store.new(1)
  items = List.filled_by(size, _ => rng.below(256))
  var start = Clock.monotonic()
  base = store.add(items)
  Console.print("add: {Clock.monotonic() - start}, and {store.piece_count()} pieces")

  start = Clock.monotonic()
  copied = store.items(base)
  Console.print("items: {Clock.monotonic() - start}")
  if copied != items { panic("the items didn't read back") }

  positions = List.filled_by(calls, _ => rng.below(size))
  var edited = List<Handle>(), halves = List<(Handle, Handle)>(), total = 0
  print_mean_time("get", i => total += store.get(base, positions[i]) else 0)

  var piece_count = store.piece_count()
  print_mean_time("replace", i => edited.push(store.replace(base, positions[i], positions[i] + 1, [
    256,
  ])))
  report_growth(store, edit piece_count)
  print_mean_time("split", i => halves.push(store.split(base, positions[i])))
  report_growth(store, edit piece_count)
  print_mean_time("join", i => _ = store.join(halves[i].0, halves[(i + 1) % calls].1))
  report_growth(store, edit piece_count)

  print_mean_time("shared_prefix", i => total += store.shared_prefix(base, edited[i]))
  print_mean_time("shared_suffix", i => total += store.shared_suffix(base, edited[i]))
  print_mean_time("compare", i => total += Int(store.compare(base, edited[i])))

  // Printing the total keeps the compiler from dropping the calls that only read.
  Console.print("checksum: {total}")
  0
}

fn print_mean_time<E>(name: Str, call: fn(Int) fails E) fails E {
  start = Clock.monotonic()
  for i in 0..calls { call(i) }
  micros = (Clock.monotonic() - start).float_seconds() * 1e6 / F64(calls)
  Console.print("{name}: {micros.to_fixed(1)}us")
}

fn report_growth(store: Store, edit piece_count: Size) {
  Console.print("  {(store.piece_count() - piece_count) / calls} new pieces for each call")
  piece_count = store.piece_count()
}
