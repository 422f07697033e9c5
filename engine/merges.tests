import ./long_lists { max_independent_parts }

// Returns 40 tests, and then the "and" of each run of them from the first, joined one at a time.
fn add_chain(edit graph: Graph) -> (List<Condition>, List<Condition>) {
  tests = List.filled_by(40, _ => graph.add_test())
  var links: List<Condition> = [tests[0]]
  for at, test in tests[1..] { links.push(graph.all_of([links[at], test])) }
  (tests, links)
}

fn first_parts(graph: Graph, campaigns: [Condition]) -> List<Condition> {
  merges = Merges.new(graph, campaigns)
  merges.parts_of(campaigns[0].index(), graph)
}

test "a chain becomes one list with no repeats, however many campaigns have the whole of it" {
  var graph = Graph.new()
  (tests, links) = add_chain(edit graph)
  whole = graph.all_of([links[39], tests[0]])
  expect first_parts(graph, List.filled(each(1, 3), whole)) == tests
}

test "a link isn't merged if another campaign or group uses it" {
  var graph = Graph.new()
  (tests, links) = add_chain(edit graph)
  other =
    each(links[16], graph.all_of([links[16], tests[39]]), graph.any_of([links[16], tests[39]]))
  expect Set.of(first_parts(graph, [links[39], other])) == Set.of(tests[17..].list() + [links[16]])
}

test "nor is a long list, or a group of the other kind" {
  var graph = Graph.new()
  tests = List.filled_by(max_independent_parts + 1, _ => graph.add_test())
  parts: List<Condition> = [graph.all_of(tests), graph.any_of(tests[..2])]
  whole = graph.all_of(parts)
  expect first_parts(graph, [whole]) == parts
}
