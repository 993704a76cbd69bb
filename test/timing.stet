// Times work, for the scripts in this folder.

// A busy machine can spoil a timing, so a check only fails if every try is too slow.
const tries = 3

// `measure` returns how long some comparable work took, and then how long the work in question did.
pub fn expect_within<E>(name: Str, times: Int, measure: fn() -> (Duration, Duration) fails E)
    fails E {
  for try_number in 1..=tries {
    (usual, took) = measure()
    limit = usual * times
    if took <= limit { return }
    if try_number == tries { panic("{name} took {took}, and the limit was {limit}") }
  }
}

pub fn timed<E>(work: fn() fails E) -> Duration fails E {
  start = Clock.monotonic()
  work()
  Clock.monotonic() - start
}

// Returns the answer of a call that has to take under ten seconds.
pub fn promptly<R: Owned, E>(name: Str, call: fn() -> R fails E) -> R fails E {
  start = Clock.monotonic()
  answer = call()
  took = Clock.monotonic() - start
  if took >= 10s { panic("{name} took {took}") }
  answer
}
