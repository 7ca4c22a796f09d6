// Times large drawings whose answers are known, for the programs in test/ and bench/.

pub data WrongAnswer { drawing: Text, found: Text }
pub data TooSlow { elapsed: Duration, limit: Duration }

// Prints and returns how long it takes to get the answer. Fails unless that's the expected one.
pub fn timed<T: Equal + Shown>(drawing: Str, expected: T, answer: fn() -> T) -> Duration {
  start = Clock.monotonic()
  found = answer()
  elapsed = Clock.monotonic() - start
  Console.print("{drawing}: {elapsed.ms()} ms")
  if found != expected { fail WrongAnswer { drawing, found: "{found}" } }
  elapsed
}

pub fn check_time(elapsed: Duration, limit: Duration) {
  if elapsed > limit { fail TooSlow { elapsed, limit } }
}
