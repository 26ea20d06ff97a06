// Times the parts of a benchmark. The times go to the log and the answers to standard output, so
// that two builds' answers can be compared.

// Logs how long the part takes, and returns its answer.
pub fn time<T, E>(name: LogLine, part: fn() -> T fails E) -> T fails E {
  start = Clock.monotonic()
  answer = part()
  Log.line("{name}: {(Clock.monotonic() - start).ms()} ms")
  answer
}

// Times a part that returns a checksum of its answers, and prints that.
pub fn time_and_print<E>(name: LogLine, part: fn() -> Int fails E) fails E {
  checksum = time(name, part)
  Console.print("{name}: {checksum}")
}
