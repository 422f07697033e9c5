// Says how some tests did on a request that has just been matched.
//
// A report has a walker of its own, which is then dropped. So the tests that it runs leave nothing
// behind in the machine, and can't count as samples.

import ../sieve { Test }
import ./history { Outcome }
import ./walker { Scene, Walker }

pub data Line<T: Test> { test: T, passed: Bool }

// Tries those of the tests that the request hasn't yet answered, and returns a line for each.
internal fn lines_for<T: Test>(
  tests: [T],
  edit walker: Walker<T>,
  scene: Scene<T>,
  run: fn(T) -> Outcome,
) -> List<Line<T>> {
  var lines = List<Line<T>>()
  for test in tests {
    lines.push(Line { test, passed: walker.meets(scene.source.tests[test], scene, run) })
  }

  lines
}
