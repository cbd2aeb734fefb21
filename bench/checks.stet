// How each benchmark times a call, and says that something was wrong or slow.

pub data Failure { name: Text, problem: Text }

// Returns what the call returned, and how long it took.
pub fn timed<R: Owned, E>(call: fn() -> R fails E) -> (R, Duration) fails E {
  start = Clock.monotonic()
  answer = call()
  (answer, Clock.monotonic() - start)
}

// Returns what the call returned. It prints the time, and fails if that's over the limit.
pub fn in_time<R: Owned, E>(name: Str, limit: Duration, call: fn() -> R fails E) -> R
    fails Failure | E {
  (answer, time) = timed(call)
  Console.print("{name}: {time}")
  if time > limit { fail Failure { name, problem: "slow" } }
  answer
}
