// Does the work, and prints how long it took after the label. Returns its answer and that time.
pub fn timed<T, E>(label: Str, work: fn() -> T fails E) -> (T, Duration) fails E {
  start = Clock.monotonic()
  answer = work()
  took = Clock.monotonic() - start
  Console.print("{label} in {took.float_seconds().to_fixed(3)} s")
  (answer, took)
}
