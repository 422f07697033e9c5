part of graph

pub proof fn group_needs_its_parts(graph: Graph, condition: Condition) {
  claim if condition.is_group() and condition.index() < graph.groups.all.size {
    every tests: Truths {
      (holds(graph.groups.all, condition, tests) != condition.is_negated())
        == all_hold(graph.groups.all, graph.groups.all[condition.index()], tests)
    }
  }
}

pub proof fn later_groups_change_nothing(before: [List<Condition>], after: [List<Condition>]) {
  require before.is_prefix_of(after)
  claim every condition: Condition {
    every tests: Truths {
      if not condition.is_group() or condition.index() < before.size {
        holds(after, condition, tests) == holds(before, condition, tests)
      }
    }
  }
}

pub proof fn later_tests_change_nothing(graph: Graph, condition: Condition, a: Truths, b: Truths) {
  require is_among(condition, graph.protectors.all.size, graph.groups.all.size)
  require every test in 0..graph.protectors.all.size { a.is_true(test) == b.is_true(test) }
  decreases if condition.is_group() { condition.index() + 1 } else { 0 }
  claim holds(graph.groups.all, condition, a) == holds(graph.groups.all, condition, b)

  if condition.is_group() {
    prove every part in graph.groups.all[condition.index()] {
      holds(graph.groups.all, part, a) == holds(graph.groups.all, part, b)
    } by {
      later_tests_change_nothing(graph, part, a, b)
    }
  }
}
