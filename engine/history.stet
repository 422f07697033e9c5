// The one place where a caller's test is run.
//
// For the proofs, it remembers what has been run for the current request. None of that is built.

import ./condition { Condition }
import ./need { Need, Truths }

pub data Outcome { passed: Bool, steps: u32 = 1 }

pub data Run { slot: Size, passed: Bool }

pub type History<T: Owned + Copy> {
  pub readonly tests: ProofOnly<List<T>>,  // Each is at its slot, and so are its protectors.
  pub readonly protectors: ProofOnly<List<List<Need>>>,
  pub readonly runs: ProofOnly<List<Run>> = proof_only([]),
}
  claim @protectors.size == @tests.size
  claim every each in @runs { each.slot < @tests.size }

  // No test has run twice.
  claim every at, each in @runs { not has_run(@runs[..at], each.slot) }

  // No test has run before its protectors had passed.
  claim every at, each in @runs { have_passed(@runs[..at], @protectors.get(each.slot) else []) }

internal fn History.new(
  tests: ProofOnly<List<T>>,
  protectors: ProofOnly<List<List<Need>>>,
) -> History<T> {
  proved require protectors.size == tests.size

  History { tests, protectors }
}

// Carries on the same request, with more tests to choose from.
internal inline fn History.with_more_tests(
  self,
  tests: ProofOnly<List<T>>,
  protectors: ProofOnly<List<List<Condition>>>,
) -> History<T> {
  proved require protectors.size == tests.size, @tests.size <= tests.size
  proved require @has_protectors(protectors[..@tests.size])
  claim identical(result.tests, tests) and result.has_protectors(protectors)
  claim result.runs == @runs and result.follows(self)

  History {
    tests,
    protectors: proof_only(
      protectors.map(own => own.map(each => Need { number: u32(each.index() * 2) }))
    ),
    runs: @runs,
  }
}

// Empties the record. Doing that partway through a request would let its tests run again.
pub inline fn History.start_request(edit self) {
  claim @runs.size == 0

  @runs = proof_only([])
}

internal inline fn History.run(
  edit self,
  slot: ProofOnly<Size>,
  test: T,
  run: fn(T) -> Outcome,
) -> Outcome {
  proved require slot < @tests.size and identical(test, @tests[slot])
  proved require not has_run(@runs, slot) and have_passed(@runs, @protectors[slot])
  claim @runs == old @runs + [Run { slot, passed: result.passed }]
  claim result == run(test)

  outcome = run(test)
  @runs = proof_only(@runs + [Run { slot, passed: outcome.passed }])
  outcome
}

pub spec fn has_run(runs: [Run], slot: Int) -> Bool {
  any each in runs { each.slot == slot }
}

pub spec fn has_passed(runs: [Run], slot: Int) -> Bool {
  any each in runs { each.slot == slot and each.passed }
}

pub spec fn have_passed(runs: [Run], tests: [Need]) -> Bool {
  every test in tests { has_passed(runs, test.slot()) }
}

// A test that has run is true if it passed, and no test is true unless its protectors are.
pub spec fn History.allows(self, truths: Truths) -> Bool {
  (every each in @runs { truths.is_true(each.slot) == each.passed })
    and every test, protectors in @protectors {
      if truths.is_true(test) { truths.meets_all(protectors) }
    }
}

// Its tests have the protectors that a graph's do.
pub spec fn History.has_protectors(self, protectors: [List<Condition>]) -> Bool {
  @protectors.size == protectors.size and every test, conditions in protectors {
    @protectors[test].size == conditions.size and every at, need in @protectors[test] {
      need.slot() == conditions[at].index() and not need.is_negated()
    }
  }
}

// It's the same request, though more of its tests may have been run.
pub spec fn History.follows(self, before: History<T>) -> Bool {
  before.runs.is_prefix_of(@runs) and every truths: Truths {
    if @allows(truths) { before.allows(truths) }
  }
}
