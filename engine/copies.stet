// Copies conditions from one graph to another, which shares any tests and groups that it has
// already.

import ../sieve { Test }
import ./condition { Condition }
import ./conditions { Conditions }

// These are for one pair of graphs, so that what several conditions share is only copied once.
pub type Copies {
  pub readonly nodes: Map<Condition, Condition> = Map(),  // Each has its copy, in the order made.

  stack: List<Condition> = [],   // The nodes still to copy, since groups may nest deeply.
  inputs: List<Condition> = [],  // The copies of the inputs of the one on top.
}

// Each copy means what its original does.
pub spec fn Copies.are_right<T: Test>(self, source: Conditions<T>, target: Conditions<T>) -> Bool {
  every node, made in @nodes { is_copy(made, target, node, source) }
}

pub spec fn is_copy<T: Test>(
  made: Condition,
  target: Conditions<T>,
  original: Condition,
  source: Conditions<T>,
) -> Bool {
  source.graph.has(original) and target.graph.has(made) and every passing: List<T> {
    target.is_true(made, passing) == source.is_true(original, passing)
  }
}

pub fn Copies.new() -> Copies { Copies {} }

// Returns the target's condition that means what one of the source's does.
internal fn Copies.make<T: Test>(
  edit self,
  wanted: Condition,
  source: Conditions<T>,
  edit target: Conditions<T>,
) -> Condition {
  proved require @are_right(source, target)
  claim @are_right(source, target) and target.extends(old target)
  claim is_copy(result, target, wanted, source)

  @stack.clear()
  @stack.push(wanted.node())
  while @stack.last() is some(node) {
    invariant @are_right(source, target) and target.extends(old target)

    if @nodes.has(node) {
      @stack.pop()
    } else if @find_inputs(source.graph.inputs_of(node)) {
      @stack.pop()
      @nodes[node] = if node.is_group() {
        target.all_of(@inputs)
      } else {
        target.passes(source.test(node.index()))
      }
    }
  }

  @copy_of(wanted) else panic("it has just been copied")
}

// Returns whether these have all been copied, and puts any that haven't on the stack. The first
// goes on top, so that tests keep their order.
inline fn Copies.find_inputs(edit self, inputs: [Condition]) -> Bool {
  @inputs.clear()
  for _, input in reverse inputs {
    if @copy_of(input) is some(made) { @inputs.push(made) } else { @stack.push(input.node()) }
  }

  @inputs.size == inputs.size
}

inline fn Copies.copy_of(self, condition: Condition) -> Condition? {
  made = try @nodes.get(condition.node())
  if condition.is_negated() { made.negated() } else { made }
}
