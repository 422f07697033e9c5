test "groups are shared whatever the order, nesting and repeats of their parts" {
  var graph = Graph.new()
  (a, b, c) = (graph.add_test(), graph.add_test(), graph.add_test())
  all = graph.all_of([a, b, c])
  any = graph.any_of([a, b, c])
  expect all != any
  expect graph.all_of([c, graph.all_of([b, a]), a]) == all
  expect graph.any_of([graph.any_of([c, a]), b]) == any
}

test "a group of one part is just that part" {
  var graph = Graph.new()
  only = graph.add_test()
  expect graph.all_of([only]) == only and graph.any_of([only, only]) == only
}

test "a large group isn't copied into the groups that use it" {
  var graph = Graph.new()
  tests = List.filled_by(max_merged_parts + 2, _ => graph.add_test())
  large = graph.all_of(tests[1..])
  outer = graph.all_of([tests[0], large])
  expect graph.parts_of(outer.index()) == [tests[0], large]
}

test "groups are shared exactly when their parts are the same, however many there are" {
  var graph = Graph.new()
  tests = List.filled_by(40, _ => graph.add_test())
  for _ in 0..2 {
    var index = 0
    for at, first in tests {
      for second in tests[..at] {
        expect graph.all_of([first, second]) == Condition.of_group(index)
        index += 1
      }
    }
  }
}
