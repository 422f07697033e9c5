// Ties the caller's tests to the numbers that the graph knows them by.

part of labeled_graph

pub spec fn LabeledGraph.truths(self, passing: [T]) -> Truths {
  Truths { slots: @tests.entry_list().map(entry => passing.has(entry.key)) }
}

pub spec fn LabeledGraph.all_tests(self) -> [T] { @tests.entry_list().map(entry => entry.key) }

// The graph has the same tests as the Map, in the same order, each with its own protectors.
spec fn names_tests<T: Test>(tests: Map<T, Condition>, protectors: [List<Condition>]) -> Bool {
  tests.size == protectors.size
    and (every at, entry in tests.entry_list() { is_test(entry.value, at) })
    and every at, entry in tests.entry_list() {
      protectors_of(entry.key) is some(wanted) and are_named(wanted, protectors[at], tests)
    }
}

// To a proof, this is none if the call doesn't return.
pub fn protectors_of<T: Test>(test: T) -> List<T>? { test.protectors() }

pub spec fn are_named<T: Test>(
  wanted: [T],
  conditions: [Condition],
  tests: Map<T, Condition>,
) -> Bool {
  wanted.size == conditions.size and every at, test in wanted { tests.get(test) == conditions[at] }
}

spec fn LabeledGraph.has_more_tests(self, before: LabeledGraph<T>) -> Bool {
  @graph.groups.all == before.graph.groups.all
    and before.graph.protectors.all.is_prefix_of(@graph.protectors.all)
    and before.tests.entry_list().is_prefix_of(@tests.entry_list())
    and every test: T {
      if before.tests.has(test) { @tests.get(test) == before.tests.get(test) }
    }
}

// Tests and groups may have been added, and the old ones mean what they did.
pub spec fn LabeledGraph.extends(self, before: LabeledGraph<T>) -> Bool {
  @graph.extends(before.graph)
    and before.tests.entry_list().is_prefix_of(@tests.entry_list())
    and every known: Condition {
      every passing: List<T> {
        if before.graph.has(known) { @is_true(known, passing) == before.is_true(known, passing) }
      }
    }
}

proof fn growing_keeps_meanings<T: Test>(before: LabeledGraph<T>, after: LabeledGraph<T>) {
  require after.graph.extends(before.graph)
  require before.tests.entry_list().is_prefix_of(after.tests.entry_list())
  claim after.extends(before)

  prove every known: Condition {
    every passing: List<T> {
      if before.graph.has(known) {
        holds(before.graph.groups.all, known, after.truths(passing))
          == holds(before.graph.groups.all, known, before.truths(passing))
      }
    }
  } by {
    graph.later_tests_change_nothing(
      before.graph,
      known,
      after.truths(passing),
      before.truths(passing),
    )
  }
}
