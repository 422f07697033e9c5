import ./compiler { compile }
import ./condition { Condition }
import ./graph { Graph }
import ./sampler { Tally }

data Trace { matches: List<Campaign>, tests_run: List<Size> }

// Runs one request, in which just the tests with the given indexes pass.
fn trace_of(graph: Graph, campaigns: [Condition], passing: [Size]) -> Trace {
  catalog = Catalog.new(graph, campaigns)
  program = compile(catalog, List.filled(graph.test_count(), Tally.new())).program
  tests = List.filled_by(catalog.test_count, test => test)
  var interpreter = Interpreter.new(tests, catalog), tests_run = List<Size>()
  interpreter.prepare_for(program)
  matches = interpreter.run(Context { catalog, program }, Batch { start: 0, end: 0 }, test => {
    tests_run.push(test)
    Outcome { passed: passing.has(test) }
  })

  Trace { matches, tests_run }
}

test "a group stops at the first part that decides it" {
  var graph = Graph.new()
  tests = List.filled_by(3, _ => graph.add_test())
  all = graph.all_of(tests)
  any = graph.any_of(tests)
  expect trace_of(graph, [all], [0, 2]) == Trace { matches: [], tests_run: [0, 1] }
  expect trace_of(graph, [any], [1, 2]) == Trace { matches: [0], tests_run: [0, 1] }
}

test "a test that campaigns share runs once" {
  var graph = Graph.new()
  (a, b) = (graph.add_test(), graph.add_test())
  campaigns = [a, a.negated(), graph.all_of([a, b]), graph.any_of([a, b]), b.negated()]
  expect trace_of(graph, campaigns, [0]) == Trace { matches: [0, 3, 4], tests_run: [0, 1] }
}

test "a test only runs after its protectors have passed, and otherwise fails" {
  var graph = Graph.new()
  (first, second) = (graph.add_test(), graph.add_test())
  inner = graph.add_test([first, second])
  innermost = graph.add_test([inner])
  campaigns = [innermost, innermost.negated()]
  expect trace_of(graph, campaigns, [0, 1, 2, 3]) == Trace { matches: [0], tests_run: [0, 1, 2, 3] }
  expect trace_of(graph, campaigns, [0, 2, 3]) == Trace { matches: [1], tests_run: [0, 1] }
}

test "a path of any length stops at its first false branch, and the next path still runs" {
  size = each(2..30)
  failing = each(0..=size)
  var graph = Graph.new()
  tests = List.filled_by(size + 1, _ => graph.add_test())
  campaigns = [graph.all_of(tests[..size]), graph.all_of([tests[0], tests[size]])]
  passing = List.filled_by(size + 1, test => Size(test)).filter(test => test != failing)
  trace = trace_of(graph, campaigns, passing)
  expect trace.matches == if failing == 0 { [] } else if failing == size { [0] } else { [1] }
  expect trace.tests_run.filter(test => test < size)
    == List.filled_by(min(failing + 1, size), test => Size(test))
}
