// Ties the caller's tests to the numbers that the engine knows them by.

part of sieve

// A test's protectors are the tests in its protectors' slots.
proof fn protectors_have_slots<T: Test>(machine: Machine<T>, slot: Int) {
  spec known = machine.matcher.history()

  require 0 <= slot < known.tests.size

  claim protectors_of(known.tests[slot]) is some(protectors)
    and protectors.size == known.protectors[slot].size
    and every at in 0..protectors.size {
      need = known.protectors[slot][at]
      not need.is_negated() and need.slot() < slot and known.tests[need.slot()] == protectors[at]
    }

  if protectors_of(known.tests[slot]) is some(wanted) {
    named = machine.source.conditions.graph.protectors.all[slot]
    prove conditions.are_named(wanted, named, machine.source.conditions.tests)
    prove every at in 0..wanted.size {
      known.tests.get(known.protectors[slot][at].slot()) == wanted[at]
    } by {
      conditions.test_is_at_its_index(machine.source.conditions, wanted[at], named[at])
    }
  }
}

proof fn protectors_ran_first<T: Test>(machine: Machine<T>, at: Int) {
  require 0 <= at < machine.runs().size
  claim protectors_of(machine.runs()[at].0) is some(protectors)
    and every protector in protectors { machine.runs()[..at].has((protector, true)) }

  protectors_have_slots(machine, machine.matcher.history().runs[at].slot)
}

proof fn slots_stand_for_tests<T: Test>(machine: Machine<T>, passing: [T]) {
  require machine.could_pass(passing)
  claim any truths: Truths {
    machine.matcher.interpreter.answers.allow(truths, machine.matcher.catalog)
      and every campaign: Campaign {
        machine.matcher.catalog.suits(campaign, truths) == machine.suits(campaign, passing)
      }
  }

  known = machine.matcher.history()
  tests = machine.source.conditions.truths(passing)
  prove every slot, test in known.tests { tests.is_true(slot) == passing.has(test) }
  prove every at, each in known.runs { tests.is_true(each.slot) == machine.runs()[at].1 }
  prove every slot in 0..known.tests.size {
    if tests.is_true(slot) { tests.meets_all(known.protectors[slot]) }
  } by {
    protectors_have_slots(machine, slot)
  }
}

proof fn passed_are_listed<T: Test>(runs: [(T, Bool)]) {
  spec passed = runs.filter(each => each.1).map(each => each.0)
  claim every each in runs {
    if each.1 { passed.has(each.0) }
  }

  claim every test in passed { runs.has((test, true)) }
}
