// Ties the caller's tests to the numbers that the engine knows them by.

part of sieve

spec fn truths_of<T: Test>(tests: Map<T, condition.Condition>, passing: [T]) -> Truths {
  Truths { slots: tests.entry_list().map(entry => passing.has(entry.key)) }
}

// The graph has the same tests as the Map, in the same order, each with its own protectors.
spec fn names_tests<T: Test>(
  tests: Map<T, condition.Condition>,
  protectors: [List<condition.Condition>],
) -> Bool {
  tests.size == protectors.size
    and (every at, entry in tests.entry_list() { is_test(entry.value, at) })
    and every at, entry in tests.entry_list() {
      protectors_of(entry.key) is some(wanted) and are_named(wanted, protectors[at], tests)
    }
}

// To a proof, this is none if the call doesn't return.
fn protectors_of<T: Test>(test: T) -> List<T>? { test.protectors() }

spec fn are_named<T: Test>(
  wanted: [T],
  conditions: [condition.Condition],
  tests: Map<T, condition.Condition>,
) -> Bool {
  wanted.size == conditions.size and every at, test in wanted { tests.get(test) == conditions[at] }
}

spec fn Builder.has_more_tests(self, before: Builder<T>) -> Bool {
  @graph.groups.all == before.graph.groups.all
    and @campaigns == before.campaigns
    and before.tests.entry_list().is_prefix_of(@tests.entry_list())
    and every test: T {
      if before.tests.has(test) { @tests.get(test) == before.tests.get(test) }
    }
}

proof fn growing_keeps_meanings<T: Test>(before: Builder<T>, after: Builder<T>) {
  require before.graph.groups.all.is_prefix_of(after.graph.groups.all)
  require before.tests.entry_list().is_prefix_of(after.tests.entry_list())
  require before.campaigns == after.campaigns
  claim after.keeps_meanings(before)

  graph.later_groups_change_nothing(before.graph.groups.all, after.graph.groups.all)
  prove every known: condition.Condition {
    every passing: List<T> {
      if before.graph.has_all([known]) {
        holds(before.graph.groups.all, known, truths_of(after.tests, passing))
          == holds(before.graph.groups.all, known, truths_of(before.tests, passing))
      }
    }
  } by {
    graph.later_tests_change_nothing(
      before.graph,
      known,
      truths_of(after.tests, passing),
      truths_of(before.tests, passing),
    )
  }
}

spec fn tests_in<T: Test>(tests: Map<T, condition.Condition>) -> [T] {
  tests.entry_list().map(entry => entry.key)
}

// A test's protectors are the tests in its protectors' slots.
proof fn protectors_have_slots<T: Test>(machine: Machine<T>, slot: Int) {
  spec known = machine.matcher.history()

  require 0 <= slot < known.tests.size

  claim protectors_of(known.tests[slot]) is some(protectors)
    and protectors.size == known.protectors[slot].size
    and every at in 0..protectors.size {
      need = known.protectors[slot][at]
      not need.is_negated() and need.slot() < slot and known.tests[need.slot()] == protectors[at]
    }

  if protectors_of(known.tests[slot]) is some(wanted) {
    named = machine.source.graph.protectors.all[slot]
    prove are_named(wanted, named, machine.source.tests)
    prove every at in 0..wanted.size {
      known.tests.get(known.protectors[slot][at].slot()) == wanted[at]
    } by {
      test_is_at_its_index(machine.source, wanted[at], named[at])
    }
  }
}

proof fn test_is_at_its_index<T: Test>(builder: Builder<T>, test: T, named: condition.Condition) {
  require builder.tests.get(test) == named
  claim any slot, each in tests_in(builder.tests) { each == test and is_test(named, slot) }
}

proof fn protectors_ran_first<T: Test>(machine: Machine<T>, at: Int) {
  require 0 <= at < machine.runs().size
  claim protectors_of(machine.runs()[at].0) is some(protectors)
    and every protector in protectors { machine.runs()[..at].has((protector, true)) }

  protectors_have_slots(machine, machine.matcher.history().runs[at].slot)
}

proof fn slots_stand_for_tests<T: Test>(machine: Machine<T>, passing: [T]) {
  require machine.could_pass(passing)
  claim any truths: Truths {
    machine.matcher.interpreter.answers.allow(truths, machine.matcher.catalog)
      and every campaign: Campaign {
        machine.matcher.catalog.suits(campaign, truths) == machine.suits(campaign, passing)
      }
  }

  known = machine.matcher.history()
  tests = truths_of(machine.source.tests, passing)
  prove every slot, test in known.tests { tests.is_true(slot) == passing.has(test) }
  prove every at, each in known.runs { tests.is_true(each.slot) == machine.runs()[at].1 }
  prove every slot in 0..known.tests.size {
    if tests.is_true(slot) { tests.meets_all(known.protectors[slot]) }
  } by {
    protectors_have_slots(machine, slot)
  }
}

proof fn passed_are_listed<T: Test>(runs: [(T, Bool)]) {
  spec passed = runs.filter(each => each.1).map(each => each.0)
  claim every each in runs {
    if each.1 { passed.has(each.0) }
  }

  claim every test in passed { runs.has((test, true)) }
}
