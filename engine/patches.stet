// Matches the active campaigns that the program doesn't have, or has with an earlier condition.

import ../sieve { Test }
import ./answers { Answer }
import ./bytecode { Campaign }
import ./catalog { Catalog }
import ./condition { Condition }
import ./conditions { Conditions }
import ./graph { Graph }
import ./history { History, Outcome }
import ./orders { Orders }
import ./samples { Samples, is_sampled }
import ./walker { Scene, Walker }

// The needs are what the condition comes to, in the order to try them.
pub data Patch { condition: Condition, needs: List<Condition> }

pub type Patches<T: Test> {
  pub readonly all: Map<Campaign, Patch> = Map(),
  orders: Orders = Orders.new(),

  // The tests and long lists that the program can't sample, and how many patches use each.
  watched: Map<Condition, Int> = Map(),

  pub readonly walker: Walker<T>,
}

pub fn Patches.new() -> Patches<T> { Patches { walker: Walker<T>.new() } }

pub fn Patches.add(
  edit self,
  campaign: Campaign,
  condition: Condition,
  graph: Graph,
  catalog: Catalog,
  known: Samples,
) {
  nodes = graph.nodes_of(condition)
  @orders.arrange(nodes, graph, node => known.tally_of(node, catalog))
  @all[campaign] = Patch { condition, needs: @orders.needs_of(condition, graph) }
  for node in nodes {
    if is_sampled(node, graph) and catalog.slot_of(node) is none { @watched.increment(node) }
  }
}

pub fn Patches.remove(edit self, campaign: Campaign, graph: Graph) {
  patch = @all.swap_remove(campaign) else return
  for node in graph.nodes_of(patch.condition) {
    users = @watched.get(node) else continue
    if users == 1 { @watched.swap_remove(node) } else { @watched[node] = users - 1 }
  }
}

// Adds the campaigns that suit a request, given the program's history and answers for it. Then it
// takes the next samples.
internal fn Patches.run(
  edit self,
  edit matches: List<Campaign>,
  edit known: Samples,
  source: Conditions<T>,
  so_far: History<T>,
  earlier: [Answer],
  run: fn(T) -> Outcome,
) {
  scene = Scene { source, orders: @orders, earlier }
  @walker.take_over(so_far, scene)
  for campaign, patch in @all {
    if @walker.meets_all(patch.needs, scene, run) { matches.push(campaign) }
  }

  (start, end) = known.sampler.batch_among(@watched.size)
  for at in start..end {
    node = @watched.key_at(at)
    known.record(node, @walker.outcome(node, scene, run))
  }
}

// Returns the indexes of a campaign's tests, in the order that they're tried, or would be if it
// got a patch now.
pub fn Patches.test_order(
  self,
  campaign: Campaign,
  condition: Condition,
  graph: Graph,
  catalog: Catalog,
  known: Samples,
) -> Set<Size> {
  if @all.get(campaign) is some(patch) { return @orders.tests_of(patch.needs, graph) }

  var own = Orders.new()
  own.arrange(graph.nodes_of(condition), graph, node => known.tally_of(node, catalog))
  own.tests_of([condition], graph)
}
