// Matches the active campaigns that the program doesn't have, or has with an earlier condition.

import ../sieve { Test }
import ./answers { Answer, are_answers }
import ./bytecode { Campaign }
import ./catalog { Catalog }
import ./condition { Condition }
import ./graph { Graph, group_needs_its_parts, holds }
import ./history { History, Outcome }
import ./labeled_graph { LabeledGraph }
import ./need { Truths }
import ./node_tallies { NodeTallies, is_sampled }
import ./patch_order { PatchOrder, are_needs_of, is_decided_by }
import ./walker { Scene, Walker }

// The needs are what the condition comes to, in the order to try them.
pub data Patch { condition: Condition, needs: List<Condition> }

pub type Patches<T: Test> {
  pub readonly all: Map<Campaign, Patch> = Map(),
  pub readonly orders: PatchOrder = PatchOrder.new(),

  // The tests and long lists that the program can't sample, and how many patches use each.
  watched: Map<Condition, Int> = Map(),

  pub readonly walker: Walker<T>,
}

pub spec fn Patches.are_right(self, source: Graph) -> Bool {
  @orders.are_right(source)
    and every _, patch in @all { are_needs_of(patch.needs, patch.condition, source) }
}

pub fn Patches.new() -> Patches<T> {
  claim result.all.size == 0 and every source: Graph { result.are_right(source) }

  Patches { walker: Walker<T>.new() }
}

pub fn Patches.add(
  edit self,
  campaign: Campaign,
  condition: Condition,
  graph: Graph,
  catalog: Catalog,
  known: NodeTallies,
) {
  claim if (old self).are_right(graph) { @are_right(graph) }
  claim @all.get(campaign) is some(patch) and patch.condition == condition
  claim every other: Campaign {
    other == campaign or @all.get(other) == (old @all).get(other)
  }

  nodes = graph.nodes_of(condition)
  @orders.arrange(nodes, graph, node => known.tally_of(node, catalog))
  @all[campaign] = Patch { condition, needs: @orders.needs_of(condition, graph) }
  for node in nodes {
    if is_sampled(node, graph) and catalog.slot_of(node) is none { @watched.increment(node) }
  }
}

pub fn Patches.remove(edit self, campaign: Campaign, graph: Graph) {
  claim if (old self).are_right(graph) { @are_right(graph) }
  claim not @all.has(campaign)
  claim every other: Campaign {
    other == campaign or @all.get(other) == (old @all).get(other)
  }

  patch = @all.swap_remove(campaign) else return
  for node in graph.nodes_of(patch.condition) {
    users = @watched.get(node) else continue
    if users == 1 { @watched.swap_remove(node) } else { @watched[node] = users - 1 }
  }
}

// Adds the campaigns that suit a request, given the program's history and answers for it. Then it
// takes the next samples.
internal fn Patches.run(
  edit self,
  edit matches: List<Campaign>,
  edit known: NodeTallies,
  source: LabeledGraph<T>,
  so_far: History<T>,
  earlier: [Answer],
  run: fn(T) -> Outcome,
) {
  proved require source.start_with(so_far), are_answers(earlier, so_far), @are_right(source.graph)
  claim source.are_tests_of(@walker.history) and @walker.history.follows(so_far)
  claim @walker.is_sound(Scene { source, orders: @orders, earlier })
  claim every tests: Truths {
    every campaign: Campaign {
      if @walker.history.allows(tests) {
        matches.has(campaign)
          == ((old matches).has(campaign)
            or (@all.get(campaign) is some(patch)
              and holds(source.graph.groups.all, patch.condition, tests)))
      }
    }
  }

  scene = Scene { source, orders: @orders, earlier }
  @walker.take_over(so_far, scene)
  for campaign, patch in @all {
    invariant every tests: Truths {
      every each: Campaign {
        if @walker.history.allows(tests) {
          matches.has(each)
            == ((old matches).has(each)
              or (not _rest.has(each)
                and @all.get(each) is some(own)
                and holds(source.graph.groups.all, own.condition, tests)))
        }
      }
    }

    proof patch_order.needs_make_the_condition(patch.needs, patch.condition, source.graph)
    if @walker.meets_all(patch.needs, scene, run) { matches.push(campaign) }
  }

  (start, end) = known.sampler.batch_among(@watched.size)
  for at in start..end {
    node = @watched.key_at(at)
    known.record(node, @walker.outcome(node, scene, run))
  }
}

// Returns the indexes of a campaign's tests, in the order that they're tried, or would be if it
// got a patch now.
pub fn Patches.test_order(
  self,
  campaign: Campaign,
  condition: Condition,
  graph: Graph,
  catalog: Catalog,
  known: NodeTallies,
) -> Set<Size> {
  claim if @are_right(graph) {
    is_decided_by(@all.get(campaign)?.condition else condition, result, graph)
  }

  if @all.get(campaign) is some(patch) {
    proof group_needs_its_parts(graph, patch.condition)
    return @orders.tests_of(patch.needs, graph)
  }

  var own = PatchOrder.new()
  own.arrange(graph.nodes_of(condition), graph, node => known.tally_of(node, catalog))
  own.tests_of([condition], graph)
}
