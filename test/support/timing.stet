// Prints how long the work took, and returns that.
pub fn timed<E>(title: Str, work: fn() fails E) -> ignorable Duration fails E {
  start = Clock.monotonic()
  work()
  elapsed = Clock.monotonic() - start
  Console.print("{title}: {elapsed.ms()} ms")
  elapsed
}
