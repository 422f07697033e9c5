// Copies conditions from one graph to another, which shares any tests and groups that it has
// already.

import ../sieve { Test }
import ./condition { Condition }
import ./graph
import ./labeled_graph { LabeledGraph }

// These are for one pair of graphs, so that what several conditions share is only copied once.
pub type Copies {
  pub readonly nodes: Map<Condition, Condition> = Map(),  // Each node has its copy.

  stack: List<Condition> = [],   // The nodes still to copy, since groups may nest deeply.
  inputs: List<Condition> = [],  // The copies of the inputs of the one on top.
}

// Each copy means what its original does.
pub spec fn Copies.are_right<T: Test>(
  self,
  source: LabeledGraph<T>,
  target: LabeledGraph<T>,
) -> Bool {
  every node, made in @nodes { is_copy(made, target, node, source) }
}

pub spec fn is_copy<T: Test>(
  made: Condition,
  target: LabeledGraph<T>,
  original: Condition,
  source: LabeledGraph<T>,
) -> Bool {
  source.graph.has(original) and target.graph.has(made) and every passing: List<T> {
    target.is_true(made, passing) == source.is_true(original, passing)
  }
}

// `inputs` has a copy of each of these, from the last to the first.
spec fn Copies.has_copied(self, originals: [Condition]) -> Bool {
  @inputs.size == originals.size
    and every at, made in @inputs { @copy_of(originals[originals.size - 1 - at]) == made }
}

proof fn inputs_are_copies<T: Test>(
  made: Copies,
  node: Condition,
  source: LabeledGraph<T>,
  target: LabeledGraph<T>,
) {
  require made.are_right(source, target), source.graph.has(node), not node.is_negated()
  require if node.is_group() { made.has_copied(source.graph.groups.all[node.index()]) }
  claim if node.is_group() {
    every passing: List<T> {
      source.is_true(node, passing) == every part in made.inputs { target.is_true(part, passing) }
    }
  }

  if node.is_group() {
    parts = source.graph.groups.all[node.index()]
    graph.group_needs_its_parts(source.graph, node)
    prove every at, part in parts {
      is_copy(made.inputs[parts.size - 1 - at], target, part, source)
    }

    prove every at, part in made.inputs {
      is_copy(part, target, parts[parts.size - 1 - at], source)
    }
  }
}

pub fn Copies.new() -> Copies {
  claim result.nodes.size == 0

  Copies {}
}

// Returns the target's condition that means what one of the source's does.
internal fn Copies.make<T: Test>(
  edit self,
  wanted: Condition,
  source: LabeledGraph<T>,
  edit target: LabeledGraph<T>,
) -> Condition {
  proved require @are_right(source, target)
  claim @are_right(source, target) and target.extends(old target)
  claim is_copy(result, target, wanted, source)

  @stack.clear()
  @stack.push(wanted.node())
  while @stack.last() is some(node) {
    invariant @are_right(source, target) and target.extends(old target)
    invariant every each in @stack { not each.is_negated() }

    if @nodes.has(node) {
      @stack.pop()
    } else if @find_inputs(source.graph.inputs_of(node)) {
      proof inputs_are_copies(self, node, source, target)
      @stack.pop()
      @nodes[node] = if node.is_group() {
        target.all_of(@inputs)
      } else {
        target.passes(source.test(node.index()))
      }
    }
  }

  @copy_of(wanted) else panic("it has just been copied")
}

// Returns whether these have all been copied, and puts any that haven't on the stack. The first
// goes on top, so that tests keep their order.
inline fn Copies.find_inputs(edit self, inputs: [Condition]) -> Bool {
  claim if result { @has_copied(inputs) and @stack == old @stack }
  claim every each in @stack { (old @stack).has(each) or not each.is_negated() }

  @inputs.clear()
  for at, input in reverse inputs {
    invariant if @inputs.size == inputs.size - at {
      @has_copied(inputs[at..]) and @stack == old @stack
    }

    if @copy_of(input) is some(made) { @inputs.push(made) } else { @stack.push(input.node()) }
  }

  @inputs.size == inputs.size
}

inline fn Copies.copy_of(self, condition: Condition) -> Condition? {
  made = try @nodes.get(condition.node())
  if condition.is_negated() { made.negated() } else { made }
}
