// Says in which order to try the parts of conditions that haven't been compiled.
//
// Each condition is ordered as if it shared nothing, so that a change takes no longer among many
// campaigns than among few. That's why it uses the compiler's arithmetic (forecast.stet), but not
// its estimates, which divide costs among sharers and need a slot for every node.

import ./catalog { fits_in_path }
import ./condition { Condition }
import ./forecast { Forecast, branch_steps, call_steps, rank_of }
import ./graph { Graph, all_hold, group_needs_its_parts, holds }
import ./listing { Listing, OrderedGroups, are_alike }
import ./lists { Lists }
import ./long_lists
import ./need { Truths }
import ./sampler { Tally }

pub type PatchOrder {
  // Where each group's parts are among the lists, unless they're in the order that the graph has.
  places: List<u32?> = [],
  lists: Lists<Condition> = Lists.new(),
}

// There's one for each of a condition's nodes, with the branch on it.
type Forecasts = Map<Condition, Forecast>

pub spec fn PatchOrder.parts(self, group: Int, graph: Graph) -> [Condition] {
  if 0 <= group < @places.size and @places[group] is some(place) {
    return @lists.all.get(place) else []
  }

  graph.groups.all.get(group) else []
}

// Putting a group's parts in order never loses or adds one.
pub spec fn PatchOrder.are_right(self, graph: Graph) -> Bool {
  every group, found in @places {
    if found is some(place) {
      group < graph.groups.all.size
        and place < @lists.all.size
        and are_the_same(@lists.all[place], graph.groups.all[group])
    }
  }
}

// They may be in any order.
pub spec fn are_the_same(some_parts: [Condition], others: [Condition]) -> Bool {
  (every part in some_parts { others.has(part) }) and every part in others { some_parts.has(part) }
}

// The needs are the condition itself, or else the parts of its group.
pub spec fn are_needs_of(needs: [Condition], condition: Condition, graph: Graph) -> Bool {
  needs == [condition]
    or (condition.is_group()
      and not condition.is_negated()
      and condition.index() < graph.groups.all.size
      and are_the_same(needs, graph.groups.all[condition.index()]))
}

pub proof fn needs_make_the_condition(needs: [Condition], condition: Condition, source: Graph) {
  require are_needs_of(needs, condition, source)
  claim every tests: Truths {
    all_hold(source.groups.all, needs, tests) == holds(source.groups.all, condition, tests)
  }
}

pub fn PatchOrder.new() -> PatchOrder {
  claim every graph: Graph { result.are_right(graph) }

  PatchOrder {}
}

// PatchOrder the parts of each group among these nodes, which each come after their inputs.
pub fn PatchOrder.arrange(
  edit self,
  nodes: [Condition],
  graph: Graph,
  tally_of: fn(Condition) -> Tally,
) {
  claim if (old self).are_right(graph) { @are_right(graph) }

  var forecasts = Forecasts()
  for node in nodes {
    tally = tally_of(node)
    forecasts[node] = if node.is_group() {
      parts = graph.parts_of(node.index()).sorted_by(part => {
        opposite = forecast_of(part.negated(), forecasts)
        rank_of(opposite.steps, opposite.chance)
      })

      if parts != @parts_of(node.index(), graph) { @set_parts(node.index(), parts) }
      forecast_group(parts, tally, forecasts)
    } else {
      forecast_test(graph.protectors_of(node.index()), tally, forecasts)
    }
  }
}

fn PatchOrder.set_parts(edit self, group: Size, parts: [Condition]) {
  @places.grow_to(group + 1, none)
  @places[group] = u32(@lists.count())
  @lists.push(parts)
}

fn forecast_test(protectors: [Condition], tally: Tally, known: Forecasts) -> Forecast {
  own = Forecast.of_test(tally, () => 0.5)
  Forecast { ..own, steps: branch_steps + in_sequence(protectors, known).steps + own.steps }
}

// Only a long list has samples.
fn forecast_group(parts: [Condition], tally: Tally, known: Forecasts) -> Forecast {
  var all = in_sequence(parts, known)
  if not tally.is_empty() {
    all = long_lists.corrected(all, tally, () => parts.sum(part => known[part.node()].steps))
  }

  Forecast { ..all, steps: branch_steps + call_steps + all.steps }
}

fn forecast_of(need: Condition, known: Forecasts) -> Forecast {
  known[need.node()].negated_if(need.is_negated())
}

fn in_sequence(needs: [Condition], known: Forecasts) -> Forecast {
  Forecast.of_sequence(needs, need => forecast_of(need, known))
}

pub inline fn PatchOrder.parts_of(self, group: Size, graph: Graph) -> [Condition] {
  claim result == @parts(group, graph)
  claim if @are_right(graph) {
    group < graph.groups.all.size and are_the_same(result, graph.groups.all[group])
  }

  if group < @places.size and @places[group] is some(place) { return @lists.get(place) }
  graph.parts_of(group)
}

// Returns conditions that are all true just when this one is, in the order to try them.
pub fn PatchOrder.needs_of(self, condition: Condition, graph: Graph) -> List<Condition> {
  claim if @are_right(graph) { are_needs_of(result, condition, graph) }

  is_taken_apart = condition.is_and() and fits_in_path(graph.parts_of(condition.index()).size)
  if is_taken_apart { @parts_of(condition.index(), graph) } else { [condition] }
}

// Returns the tests of these needs and their protectors, each once, in the order that they're
// tried.
pub fn PatchOrder.tests_of(self, needs: [Condition], graph: Graph) -> Set<Size> {
  claim if @are_right(graph) {
    every need in needs { is_decided_by(need, result, graph) }
  }

  source = PatchGroups { order: self, graph }
  found = Listing.new(needs.reversed(), source)
  prove every need in needs {
    if @are_right(graph) { is_decided_by(need, found.tests, graph) }
  } by {
    tests_decide_need(source, found, need)
  }

  found.tests
}

data PatchGroups { order: read PatchOrder, graph: read Graph }

PatchGroups is OrderedGroups {
  Part = Condition

  fn is_group(self, part: Condition) -> Bool { part.is_group() }
  fn index_of(self, part: Condition) -> Size { part.index() }
  fn test_count(self) -> Size { @graph.test_count() }
  fn protectors_of(self, test: Size) -> [Condition] { @graph.protectors_of(test) }

  fn push_parts(self, edit stack: List<Condition>, group: Size) {
    stack.extend(@order.parts_of(group, @graph).reversed())
  }

  spec fn has_group(self, group: Int) -> Bool { group < @graph.groups.all.size }
  spec fn parts(self, group: Int) -> [Condition] { @graph.groups.all.get(group) else [] }
  spec fn is_right(self) -> Bool { @order.are_right(@graph) }
}

// The condition depends on no other tests.
pub spec fn is_decided_by(condition: Condition, tests: Set<Size>, source: Graph) -> Bool {
  every a: Truths {
    every b: Truths {
      if are_alike(a, b, tests) {
        holds(source.groups.all, condition, a) == holds(source.groups.all, condition, b)
      }
    }
  }
}

proof fn tests_decide_need(source: PatchGroups, found: Listing, need: Condition) {
  require found.has_followed_groups([], source), found.has_reached([need], [], source)
  decreases if need.is_group() { need.index() + 1 } else { 0 }
  claim is_decided_by(need, found.tests, source.graph)

  if need.is_group() {
    group_needs_its_parts(source.graph, need)
    prove every part in source.parts(need.index()) {
      is_decided_by(part, found.tests, source.graph)
    } by {
      tests_decide_need(source, found, part)
    }
  }
}
