import random
import ./compiler { compile }
import ./condition { Condition }
import ./graph { Graph }
import ./sampler { Tally }

data Trace { matches: List<Campaign>, tests_run: List<Size> }

// Runs one request, in which just the tests with the given indexes pass.
fn trace_of(graph: Graph, campaigns: [Condition], passing: [Size]) -> Trace {
  catalog = Catalog.new(graph, campaigns)
  program = compile(catalog, List.filled(graph.test_count(), Tally.new())).program
  tests = List.filled_by(catalog.test_count, test => test)
  var interpreter = Interpreter.new(tests, catalog), tests_run = List<Size>()
  interpreter.prepare_for(program)
  matches = interpreter.run(Context { catalog, program }, Batch { start: 0, end: 0 }, test => {
    tests_run.push(test)
    Outcome { passed: passing.has(test) }
  })

  Trace { matches, tests_run }
}

test "a group stops at the first part that decides it" {
  var graph = Graph.new()
  tests = List.filled_by(3, _ => graph.add_test())
  all = graph.all_of(tests)
  any = graph.any_of(tests)
  expect trace_of(graph, [all], [0, 2]) == Trace { matches: [], tests_run: [0, 1] }
  expect trace_of(graph, [any], [1, 2]) == Trace { matches: [0], tests_run: [0, 1] }
}

test "a test that campaigns share runs once" {
  var graph = Graph.new()
  (a, b) = (graph.add_test(), graph.add_test())
  campaigns = [a, a.negated(), graph.all_of([a, b]), graph.any_of([a, b]), b.negated()]
  expect trace_of(graph, campaigns, [0]) == Trace { matches: [0, 3, 4], tests_run: [0, 1] }
}

test "a test only runs after its protectors have passed, and otherwise fails" {
  var graph = Graph.new()
  (first, second) = (graph.add_test(), graph.add_test())
  inner = graph.add_test([first, second])
  innermost = graph.add_test([inner])
  campaigns = [innermost, innermost.negated()]
  expect trace_of(graph, campaigns, [0, 1, 2, 3]) == Trace { matches: [0], tests_run: [0, 1, 2, 3] }
  expect trace_of(graph, campaigns, [0, 2, 3]) == Trace { matches: [1], tests_run: [0, 1] }
}

test "a path of any length stops at its first false branch, and the next path still runs" {
  size = each(2..30)
  failing = each(0..=size)
  var graph = Graph.new()
  tests = List.filled_by(size + 1, _ => graph.add_test())
  campaigns = [graph.all_of(tests[..size]), graph.all_of([tests[0], tests[size]])]
  passing = List.filled_by(size + 1, test => Size(test)).filter(test => test != failing)
  trace = trace_of(graph, campaigns, passing)
  expect trace.matches == if failing == 0 { [] } else if failing == size { [0] } else { [1] }
  expect trace.tests_run.filter(test => test < size)
    == List.filled_by(min(failing + 1, size), test => Size(test))
}

// Some tests lead and are scanned, some are protected, and no campaign asks about the rest.
test "each sample has its own request's outcome and steps" (seed: u32) {
  var rng = random.new(seed), graph = Graph.new(), tests = List<Condition>()
  protectors = List.filled_by(rng.between(1, 40), test => {
    List.filled_by(
      if test > 0 and rng.chance(0.3) { rng.between(1, 2) } else { 0 },
      _ => rng.below(test),
    )
  })

  for own in protectors {
    tests.push(graph.add_test(own.map(protector => tests[protector])))
  }

  catalog = Catalog.new(graph, tests.filter(_ => rng.chance(0.7)))
  program = compile(catalog, List.filled(tests.size, Tally.new())).program
  context = Context { catalog, program }
  var interpreter = Interpreter.new(List.filled_by(tests.size, test => test), catalog)
  interpreter.prepare_for(program)
  for _ in 0..10 {
    outcomes = tests.map(_ => Outcome { passed: rng.chance(0.5), steps: u32(rng.between(1, 1000)) })
    var expected = List<(Size, Outcome)>(), samples = List<(Size, Outcome)>()
    for test, own in protectors {
      may_run = own.all(protector => expected[protector].1.passed)
      expected.push(
        (test, if may_run { outcomes[test] } else { Outcome { passed: false, steps: 0 } })
      )
    }

    start = rng.between(0, tests.size)
    batch = Batch { start, end: rng.between(start, tests.size) }
    _ = interpreter.run(context, batch, test => outcomes[test])
    interpreter.sample(
      batch,
      context,
      test => outcomes[test],
      (test, outcome) => { samples.push((test, outcome)) },
    )

    expect samples == expected[batch.start..batch.end]
  }
}
