// Ties the caller's tests to the numbers that the engine knows them by.

part of sieve

spec fn truths_of<T: Test>(tests: Map<T, condition.Condition>, passing: [T]) -> Truths {
  Truths { slots: tests.entry_list().map(entry => passing.has(entry.key)) }
}

// The graph has the same tests as the Map, in the same order, each with its own protectors.
spec fn names_tests<T: Test>(
  tests: Map<T, condition.Condition>,
  protectors: [List<condition.Condition>],
) -> Bool {
  tests.size == protectors.size
    and (every at, entry in tests.entry_list() { is_test(entry.value, at) })
    and every at, entry in tests.entry_list() {
      protectors_of(entry.key) is some(wanted) and are_named(wanted, protectors[at], tests)
    }
}

// To a proof, this is none if the call doesn't return.
fn protectors_of<T: Test>(test: T) -> List<T>? { test.protectors() }

spec fn are_named<T: Test>(
  wanted: [T],
  conditions: [condition.Condition],
  tests: Map<T, condition.Condition>,
) -> Bool {
  wanted.size == conditions.size and every at, test in wanted { tests.get(test) == conditions[at] }
}

spec fn Builder.has_more_tests(self, before: Builder<T>) -> Bool {
  @graph.groups.all == before.graph.groups.all
    and @campaigns == before.campaigns
    and before.tests.entry_list().is_prefix_of(@tests.entry_list())
    and every test: T {
      if before.tests.has(test) { @tests.get(test) == before.tests.get(test) }
    }
}

proof fn growing_keeps_meanings<T: Test>(before: Builder<T>, after: Builder<T>) {
  require before.graph.groups.all.is_prefix_of(after.graph.groups.all)
  require before.tests.entry_list().is_prefix_of(after.tests.entry_list())
  require before.campaigns == after.campaigns
  claim after.keeps_meanings(before)

  graph.later_groups_change_nothing(before.graph.groups.all, after.graph.groups.all)
  prove every known: condition.Condition {
    every passing: List<T> {
      if before.graph.has_all([known]) {
        holds(before.graph.groups.all, known, truths_of(after.tests, passing))
          == holds(before.graph.groups.all, known, truths_of(before.tests, passing))
      }
    }
  } by {
    graph.later_tests_change_nothing(
      before.graph,
      known,
      truths_of(after.tests, passing),
      truths_of(before.tests, passing),
    )
  }
}
