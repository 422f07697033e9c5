// Keeps what's known of each of a graph's tests and long lists, whether or not it has a slot.

import ./catalog { Catalog }
import ./condition { Condition }
import ./graph { Graph }
import ./history { Outcome }
import ./long_lists { is_long_list }
import ./sampler { Period, Sampler, Tally }

pub type NodeTallies {
  pub sampler: Sampler,  // This has the tallies of those that do.
  others: Map<Condition, Tally> = Map(),
}

pub fn NodeTallies.new(catalog: Catalog, period: Period) -> NodeTallies {
  NodeTallies { sampler: Sampler.new(catalog.test_count, period) }
}

// Returns samples for another catalog, which has none yet.
pub fn NodeTallies.successor(self, catalog: Catalog) -> NodeTallies {
  NodeTallies { sampler: @sampler.successor(catalog.test_count) }
}

pub fn is_sampled(node: Condition, graph: Graph) -> Bool {
  not node.is_group() or is_long_list(graph.parts_of(node.index()).size)
}

pub fn NodeTallies.tally_of(self, node: Condition, catalog: Catalog) -> Tally {
  if catalog.slot_of(node) is some(slot) { return @sampler.tallies.get(slot) else Tally.new() }
  @others.get(node) else Tally.new()
}

pub fn NodeTallies.set_tally(edit self, node: Condition, tally: Tally, catalog: Catalog) {
  if catalog.slot_of(node) is some(slot) {
    @sampler.set_tally(slot, tally)
  } else {
    @others[node] = tally
  }
}

// Records a sample of a node that has no slot.
pub fn NodeTallies.record(edit self, node: Condition, outcome: Outcome) {
  @others.get_or_insert(node, Tally.new()).record(outcome.passed, outcome.steps)
}
