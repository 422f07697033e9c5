// Helpers for tests that count the steps of a long run of requests.

import sieve { Machine, Outcome, Test }

// Serves 60,000 requests, and returns the mean steps of the last 20,000, samples included.
pub fn settled_steps<T: Test, Request: Owned>(
  edit machine: Machine<T>,
  draw: fn() -> Request,
  run: fn(T, Request) -> Outcome,
) -> F64 {
  var steps = 0
  for at in 0..60_000 {
    request = draw()
    _ = machine.find_matches(test => {
      outcome = run(test, request)
      if at >= 40_000 { steps += outcome.steps }
      outcome
    })
  }

  F64(steps) / 20_000.0
}
