// Says how some tests did on a request that has just been matched.
//
// A report has a walker of its own, which is then dropped. So the tests that it runs leave nothing
// behind in the machine, and can't count as samples.

import ../sieve { Test }
import ./history { Outcome }
import ./labeled_graph { are_safe, could_pass, runs_in }
import ./walker { Scene, Walker }

pub data Line<T: Test> { test: T, passed: Bool }

// The runs are the whole request's, with the report's own at the end.
pub data Report<T: Test> { lines: List<Line<T>>, runs: ProofOnly<List<(T, Bool)>> }

// Each line is right about a request on which just these tests pass.
pub spec fn agree<T: Test>(lines: [Line<T>], passing: [T]) -> Bool {
  every line in lines { line.passed == passing.has(line.test) }
}

// It has these tests' answers, and safely carried on a request that had made these runs.
pub spec fn Report.is_right(self, tests: [T], earlier: [(T, Bool)]) -> Bool {
  @lines.map(line => line.test) == tests
    and are_safe(@runs)
    and (any passing: List<T> { could_pass(@runs, passing) })
    and every passing: List<T> {
      if could_pass(@runs, passing) { could_pass(earlier, passing) and agree(@lines, passing) }
    }
}

// Tries those of the tests that the request hasn't yet answered, and makes a line for each.
internal fn Report.new(
  tests: [T],
  take walker: Walker<T>,
  scene: Scene<T>,
  run: fn(T) -> Outcome,
) -> Report<T> {
  proved require walker.is_sound(scene)
  claim result.is_right(tests, runs_in(walker.history))

  spec earlier = walker.history
  var lines = List<Line<T>>()
  for at, test in tests {
    invariant walker.is_sound(scene) and walker.history.follows(earlier)
    invariant lines.map(line => line.test) == tests[..at]
    invariant every passing: List<T> {
      if walker.history.allows(scene.source.truths(passing)) { agree(lines, passing) }
    }

    lines.push(Line { test, passed: walker.meets(scene.source.tests[test], scene, run) })
  }

  proof labeled_graph.runs_are_safe(scene.source, walker.history)
  proof labeled_graph.some_tests_could_pass(scene.source, walker.history)
  prove runs_in(earlier).is_prefix_of(runs_in(walker.history))
  prove every passing: List<T> {
    if could_pass(runs_in(walker.history), passing) { agree(lines, passing) }
  } by {
    labeled_graph.slots_stand_for_tests(scene.source, walker.history, passing)
  }

  Report { lines, runs: proof_only(runs_in(walker.history)) }
}
