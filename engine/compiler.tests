import ./condition { Condition }
import ./graph { Graph }

// Shows the main code, with "3(…)" for a branch on slot 3 and what it skips, and "#0" for a
// campaign. Every test has passed the given number of 100 samples.
fn main_code(graph: Graph, campaigns: [Condition], passes: Int = 50) -> Text {
  var tally = Tally.new()
  for sample in 0..100 { tally.record(sample < passes, 1) }
  catalog = Catalog.new(graph, campaigns)
  program = compile(catalog, List.filled(graph.test_count(), tally)).program
  leaders = (program.scanned + program.other_leaders).map(leader => {
    paths = program.rows[leader.start..leader.end].map(row => {
      if row.bits % 2 == 1 { "#{row.bits / 2}" } else { outline(program, row.bits / 2) }
    })

    "{leader.need.slot()}({paths.join(" ")})"
  })

  leaders.join(" ")
}

fn outline(program: Program, address: Int) -> Text {
  instruction = program.code[address]
  if instruction.is_accept() { return "#{instruction.campaign()}" }
  "{instruction.need().slot()}({outline(program, address + 1)})"
}

test "campaigns start with the test that most of them have, and share its branch" {
  var graph = Graph.new()
  (a, b, c) = (graph.add_test(), graph.add_test(), graph.add_test())
  campaigns = [
    graph.all_of([a, b, c]),
    graph.all_of([b, c]),
    graph.all_of([a, c]),
    graph.all_of([a, b, c]),
  ]
  expect main_code(graph, campaigns) == "2(0(1(#0)) 1(#1) 0(#2) 0(1(#3)))"
}

test "a huge group is called and not copied, but only after a part that often fails" {
  var graph = Graph.new()
  tests = List.filled_by(100, _ => graph.add_test())
  huge = graph.all_of(tests)
  expect main_code(graph, [huge, huge], passes: 100) == "100(#0 #1)"
  expect main_code(graph, [huge, huge]) == "0(100(#0) 100(#1))"
}

test "an or at the front forks only if it's unlikely" {
  var graph = Graph.new()
  (a, b, c) = (graph.add_test(), graph.add_test(), graph.add_test())
  campaigns = [graph.all_of([graph.any_of([a, b]), c.negated()]), graph.any_of([b, c])]
  expect main_code(graph, campaigns, passes: 1) == "0(2(#0)) 1(2(#0) #1) 2(#1)"
  expect main_code(graph, campaigns[1..], passes: 30) == "3(#0)"
}

test "a long or forks, unless so many campaigns share it that the code would be huge" {
  var graph = Graph.new()
  long = graph.any_of(List.filled_by(20, _ => graph.add_test()))
  expect main_code(graph, [long], passes: 0) == List.filled_by(20, test => "{test}(#0)").join(" ")
  expect main_code(graph, List.filled(4000, long), passes: 0)
    == "20({List.filled_by(4000, campaign => "#{campaign}").join(" ")})"
}

test "a list forks in each of a campaign's alternatives, unless that would multiply the code" {
  var graph = Graph.new()
  list = graph.any_of(List.filled_by(64, _ => graph.add_test()))
  count = each(20, 30)
  alternatives = List.filled_by(count, _ => graph.all_of([list, graph.add_test().negated()]))
  campaign = graph.any_of(alternatives)
  rows = main_code(graph, [campaign], passes: 0).count("#0")
  expect rows == if count == 20 { 20 * 64 } else { 30 }
}

test "a costlier part leads if its alternatives are widely shared" {
  var graph = Graph.new(), campaigns = List<Condition>()
  topics = List.filled_by(4, _ => graph.add_test())
  for (first, second) in [(0, 1), (0, 2), (0, 3), (1, 2), (1, 3), (2, 3)] {
    own_test = graph.add_test()
    campaigns.push(graph.all_of([own_test, graph.any_of([topics[first], topics[second]])]))
  }

  expect main_code(graph, campaigns, passes: 1)
    == "0(4(#0) 5(#1) 6(#2)) 1(4(#0) 7(#3) 8(#4)) 2(5(#1) 7(#3) 9(#5)) 3(6(#2) 8(#4) 9(#5))"
}

test "a test that many open rows need is a gate, and has no branch" {
  var graph = Graph.new()
  (a, b) = (graph.add_test(), graph.add_test())
  both = graph.all_of([a, b])
  expect main_code(graph, [both, both]) == "0(1(#0) 1(#1))"
  expect main_code(graph, List.filled(6, both)) == "0(#0 #1 #2 #3 #4 #5)"
}

test "a likely or of groups forks, since that saves calling them" {
  var graph = Graph.new()
  tests = List.filled_by(4, _ => graph.add_test())
  either = graph.any_of([graph.all_of(tests[..2]), graph.all_of(tests[2..])])
  expect main_code(graph, [either], passes: 60) == "0(1(#0)) 2(3(#0))"
}

test "a path has no branches on gates, even if they don't fit in its row" {
  var graph = Graph.new()
  all = graph.all_of(List.filled_by(10, _ => graph.add_test()))
  expect main_code(graph, List.filled(6, all))[1..] == "(#0 #1 #2 #3 #4 #5)"  // Any may lead.
}
