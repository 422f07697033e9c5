// Restates a request's history in terms of the caller's tests.

part of labeled_graph

pub spec fn runs_in<T: Test>(known: History<T>) -> [(T, Bool)] {
  known.runs.map(each => (known.tests[each.slot], each.passed))
}

// These are the two rules that sieve.stet states.
pub spec fn are_safe<T: Test>(runs: [(T, Bool)]) -> Bool {
  no_test_runs_twice(runs) and protectors_come_first(runs)
}

// These agree with the tests that were run, and none passes unless its protectors do.
pub spec fn could_pass<T: Test>(runs: [(T, Bool)], passing: [T]) -> Bool {
  (every each in runs { passing.has(each.0) == each.1 }) and every test in passing {
    if protectors_of(test) is some(protectors) {
      every each in protectors { passing.has(each) }
    }
  }
}

// The history is of these tests, each with its own protectors.
pub spec fn LabeledGraph.are_tests_of(self, known: History<T>) -> Bool {
  identical(known.tests, @all_tests()) and known.has_protectors(@graph.protectors.all)
}

// The history is of the first of these tests.
pub spec fn LabeledGraph.start_with(self, known: History<T>) -> Bool {
  known.tests.is_prefix_of(@all_tests())
    and known.tests.size <= @graph.protectors.all.size
    and known.has_protectors(@graph.protectors.all[..known.tests.size])
}

// A test's protectors are the tests in its protectors' slots.
proof fn protectors_have_slots<T: Test>(source: LabeledGraph<T>, known: History<T>, slot: Int) {
  require source.are_tests_of(known), 0 <= slot < known.tests.size

  claim protectors_of(known.tests[slot]) is some(protectors)
    and protectors.size == known.protectors[slot].size
    and every at in 0..protectors.size {
      need = known.protectors[slot][at]
      not need.is_negated() and need.slot() < slot and known.tests[need.slot()] == protectors[at]
    }

  if protectors_of(known.tests[slot]) is some(wanted) {
    named = source.graph.protectors.all[slot]
    prove are_named(wanted, named, source.tests)
  }
}

pub proof fn runs_are_safe<T: Test>(source: LabeledGraph<T>, known: History<T>) {
  require source.are_tests_of(known)
  claim are_safe(runs_in(known))

  runs = runs_in(known)
  prove every at, each in runs {
    protectors_of(each.0) is some(protectors)
      and every protector in protectors { runs[..at].has((protector, true)) }
  } by {
    protectors_have_slots(source, known, known.runs[at].slot)
  }
}

pub proof fn slots_stand_for_tests<T: Test>(
  source: LabeledGraph<T>,
  known: History<T>,
  passing: [T],
) {
  require source.are_tests_of(known), could_pass(runs_in(known), passing)
  claim known.allows(source.truths(passing))

  tests = source.truths(passing)
  prove every slot in 0..known.tests.size {
    if tests.is_true(slot) { tests.meets_all(known.protectors[slot]) }
  } by {
    protectors_have_slots(source, known, slot)
  }
}

pub proof fn passed_are_listed<T: Test>(runs: [(T, Bool)]) {
  spec passed = runs.filter(each => each.1).map(each => each.0)
  claim every each in runs {
    if each.1 { passed.has(each.0) }
  }

  claim every test in passed { runs.has((test, true)) }
}

pub proof fn some_tests_could_pass<T: Test>(source: LabeledGraph<T>, known: History<T>) {
  require source.are_tests_of(known)
  claim any passing: List<T> { could_pass(runs_in(known), passing) }

  runs = runs_in(known)
  runs_are_safe(source, known)
  passed = source.tests.keys().filter(test => runs.has((test, true)))
  prove every each in runs {
    if each.1 { passed.has(each.0) }
  }

  prove could_pass(runs, passed)
}
