// Matches the active campaigns that the program doesn't have, or has with an earlier condition.

import ../sieve { Test }
import ./answers { Answer }
import ./bytecode { Campaign }
import ./condition { Condition }
import ./conditions { Conditions }
import ./graph { Graph }
import ./history { History, Outcome }
import ./orders
import ./walker { Scene, Walker }

pub type Patches<T: Test> {
  // These are in the order to try them.
  pub readonly needs: Map<Campaign, List<Condition>> = Map(),
  pub readonly walker: Walker<T>,
}

pub fn Patches.new() -> Patches<T> { Patches { walker: Walker<T>.new() } }

pub fn Patches.add(edit self, campaign: Campaign, condition: Condition, graph: Graph) {
  @needs[campaign] = orders.needs_of(condition, graph)
}

pub fn Patches.remove(edit self, campaign: Campaign) { @needs.swap_remove(campaign) }

// Adds the campaigns that suit a request, given the program's history and answers for it.
internal fn Patches.run(
  edit self,
  edit matches: List<Campaign>,
  source: Conditions<T>,
  so_far: History<T>,
  earlier: [Answer],
  run: fn(T) -> Outcome,
) {
  scene = Scene { source, earlier }
  @walker.take_over(so_far, scene)
  for campaign, needs in @needs {
    if @walker.meets_all(needs, scene, run) { matches.push(campaign) }
  }
}

// Returns the indexes of a campaign's tests, in the order that they're tried, or would be if it
// were active.
pub fn Patches.test_order(
  self,
  campaign: Campaign,
  condition: Condition,
  graph: Graph,
) -> Set<Size> {
  if @needs.get(campaign) is some(needs) { return orders.tests_of(needs, graph) }
  orders.tests_of(orders.needs_of(condition, graph), graph)
}
