// Keeps a graph together with the caller's tests, which the graph only knows by their numbers.

import ../sieve { Test, no_test_runs_twice, protectors_come_first }
import ./condition { Condition }
import ./graph { Graph, holds, is_test }
import ./history { History }
import ./need { Truths }

part proofs/labeled_graph, proofs/runs

pub type LabeledGraph<T: Test> {
  pub readonly tests: Map<T, Condition> = Map(),  // These are in the same order as the graph's.
  pub readonly graph: Graph = Graph.new(),
}
  claim names_tests(@tests, @graph.protectors.all)

// Whether a condition is true of a request on which just these tests pass.
pub spec fn LabeledGraph.is_true(self, wanted: Condition, passing: [T]) -> Bool {
  holds(@graph.groups.all, wanted, @truths(passing))
}

pub fn LabeledGraph.new() -> LabeledGraph<T> { LabeledGraph {} }

pub fn LabeledGraph.test(self, index: Size) -> read T { @tests.key_at(index) }

pub fn LabeledGraph.passes(edit self, test: T) -> Condition {
  claim @graph.has(result) and @extends(old self)
  claim every passing: List<T> { @is_true(result, passing) == passing.has(test) }

  added = @add_test(test)
  proof growing_keeps_meanings(old self, self)
  added
}

pub fn LabeledGraph.all_of(edit self, parts: [Condition]) -> Condition {
  claim @graph.has(result) and @extends(old self)
  claim every passing: List<T> {
    @is_true(result, passing) == every part in parts { (old self).is_true(part, passing) }
  }

  joined = @graph.all_of(parts)
  joined
}

pub fn LabeledGraph.any_of(edit self, parts: [Condition]) -> Condition {
  claim @graph.has(result) and @extends(old self)
  claim every passing: List<T> {
    @is_true(result, passing) == any part in parts { (old self).is_true(part, passing) }
  }

  joined = @graph.any_of(parts)
  joined
}

fn LabeledGraph.add_test(edit self, test: T) -> Condition {
  claim @tests.get(test) == result and @has_more_tests(old self)

  if @tests.get(test) is some(known) { return known }

  wanted = test.protectors()
  var protectors = List<Condition>()
  for at, protector in wanted {
    invariant @has_more_tests(old self) and are_named(wanted[..at], protectors, @tests)

    // allow(may-not-terminate): Test asks that no protector leads back to itself.
    protectors.push(@add_test(protector))
  }

  if @tests.has(test) { panic("a test's protectors lead back to it") }

  // allow(slow-guard): it only looks at this test's own protectors.
  added = @graph.add_test(protectors)
  @tests[test] = added
  added
}
