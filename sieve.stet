// Finds which of many campaigns' conditions are true of a request.
//
// Describe the conditions to a Builder, and it compiles them into a Machine. The machine runs each
// test at most once for a request, however many campaigns share it.

pub module

import ./engine/bytecode { Program }
import ./engine/compiler { compile }
import ./engine/condition
import ./engine/graph { Graph }
import ./engine/interpreter { Interpreter }
import ./engine/sampler { Sampler }

// A small question about a request. Two values that are equal are the same test, and are shared.
pub trait Test: Owned + Copy + Key {
  // The tests that have to pass before this one may run, in the order to try them. If one of them
  // fails, so does this test. They may have protectors too, as long as none leads back to itself.
  protectors(self) -> List<Self> uses nothing
}

// What a test reports when it has run: `Outcome { passed: Bool, steps: u32 = 1 }`. Count about one
// step for each comparison, such as each item or byte that the test looked at. Counting time
// instead would make the orders unrepeatable.
pub type Outcome = interpreter.Outcome

// A number of requests, which is at least 1.
pub type Period = sampler.Period

pub data Options {
  // Each test is sampled once in this many requests, even if no campaign needs its answer.
  sample_every: Period = 64,
}

// A handle that only means something to the Builder that made it. `negated()` gives its opposite.
pub type Condition = condition.Condition

// Campaigns are numbered from 0, in the order that they were added.
pub type Campaign = bytecode.Campaign

pub type Builder<T: Test> {
  tests: Map<T, Condition> = Map(),  // These are in the same order as the graph's.
  graph: Graph = Graph.new(),
  campaigns: List<Condition> = [],
}

pub fn Builder.new() -> Builder<T> { Builder {} }

// Returns a condition that's true if the test's protectors pass, and then the test does.
pub fn Builder.passes(edit self, test: T) -> Condition {
  if @tests.get(test) is some(known) { return known }

  protectors = test.protectors().map(protector => @passes(protector))
  added = @graph.add_test(protectors)
  @tests[test] = added
  added
}

// Joins conditions with "and". With no parts, the result is always true.
pub fn Builder.all_of(edit self, parts: [Condition]) -> Condition { @graph.all_of(parts) }

// Joins conditions with "or". With no parts, the result is never true.
pub fn Builder.any_of(edit self, parts: [Condition]) -> Condition { @graph.any_of(parts) }

pub fn Builder.add_campaign(edit self, wanted: Condition) -> ignorable Campaign {
  require @graph.has(wanted)

  @campaigns.push(wanted)
  Campaign(@campaigns.size - 1)
}

pub fn Builder.build(take self, options: Options = Options {}) -> Machine<T> {
  Machine {
    tests: @tests.keys(),
    program: compile(@graph, @campaigns),
    interpreter: Interpreter.new(@graph),
    sampler: Sampler.new(@tests.size, options.sample_every),
    graph: @graph,
  }
}

pub type Machine<T: Test> {
  tests: List<T>,
  graph: Graph,
  program: Program,
  interpreter: Interpreter,
  sampler: Sampler,
}

// Returns the campaigns that suit one request, in ascending order. `run` tries a test on that
// request. It's called at most once for each test, and only after the test's protectors have
// passed.
pub fn Machine.find_matches(edit self, run: fn(T) -> Outcome) -> List<Campaign> {
  matches = @interpreter.run(@program, @graph, index => run(@tests[index]))

  (start, end) = @sampler.next_batch()
  for sampled in start..end {
    outcome = @interpreter.outcome(sampled, @graph, index => run(@tests[index]))
    @sampler.record(sampled, outcome.passed, outcome.steps)
  }

  matches
}
