// Says in which order to try the parts of conditions that haven't been compiled.

import ./catalog { is_taken_apart }
import ./condition { Condition }
import ./graph { Graph }

// Returns conditions that are all true just when this one is, in the order to try them.
pub fn needs_of(condition: Condition, graph: Graph) -> List<Condition> {
  if is_taken_apart(condition, graph) { graph.parts_of(condition.index()) } else { [condition] }
}

// Returns the tests of these needs and their protectors, each once, in the order that they're
// tried.
pub fn tests_of(needs: [Condition], graph: Graph) -> Set<Size> {
  var tests = Set<Size>(), seen_groups = Set<Size>(), stack = needs.reversed()
  while stack.pop() is some(need) {
    if not need.is_group() {
      add_with_protectors(edit tests, need.index(), graph)
    } else if seen_groups.add(need.index()) {
      stack.extend(graph.parts_of(need.index()).reversed())
    }
  }

  tests
}

fn add_with_protectors(edit tests: Set<Size>, test: Size, graph: Graph) {
  if tests.has(test) { return }
  for protector in graph.protectors_of(test) {
    // allow(may-not-terminate): a protector comes before the test that it protects.
    add_with_protectors(edit tests, protector.index(), graph)
  }

  tests.add(test)
}
