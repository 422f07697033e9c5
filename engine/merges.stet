// Merges a group into the one that contains it, if nothing else uses it. So "((a or b) or c) or d"
// is compiled just as one list would be.
//
// A graph only does that for small groups, since it can't tell who else will use one. Here all the
// campaigns are known, so parts are moved and never multiplied.

import ./condition { Condition }
import ./graph { Graph, all_hold, group_needs_its_parts, is_among }
import ./long_lists { is_long_list }
import ./need { Truths }

// This has the new parts of each group that others were merged into.
pub type Merges { groups: Map<Size, List<Condition>> = Map() }

type Fate = unused | merged | kept

pub spec fn Merges.parts(self, group: Int, graph: Graph) -> [Condition] {
  if Size.of(group) is some(index) and @groups.get(index) is some(parts) { return parts }
  graph.groups.all.get(group) else []
}

// Merging never changes what a group means.
pub spec fn Merges.are_right(self, graph: Graph) -> Bool {
  every group in 0..graph.groups.all.size { make_up(@parts(group, graph), group, graph) }
}

// These come before the group, and are all true just when it is.
spec fn make_up(parts: [Condition], group: Int, graph: Graph) -> Bool {
  0 <= group < graph.groups.all.size
    and (every part in parts { is_among(part, graph.protectors.all.size, group) })
    and every tests: Truths {
      all_hold(graph.groups.all, parts, tests)
        == all_hold(graph.groups.all, graph.groups.all[group], tests)
    }
}

pub fn Merges.new(graph: Graph, campaigns: [Condition]) -> Merges {
  claim result.are_right(graph)

  fates = fates_of(graph, campaigns)
  var merges = Merges {}
  if not fates.has(:merged) { return merges }  // That's usual, and saves reading every group again.

  for group, fate in fates {
    if fate is :kept and graph.parts_of(group).any(part => is_merged(part, fates)) {
      merges.groups[group] = merged_parts(group, fates, graph)
    }
  }

  merges
}

pub inline fn Merges.parts_of(self, group: Size, graph: Graph) -> [Condition] {
  claim result == @parts(group, graph)

  if not @groups.is_empty() and @groups.get(group) is some(parts) { return parts }
  graph.parts_of(group)
}

// There's one for each of the graph's groups. A long list is kept, so that it can be sampled.
fn fates_of(graph: Graph, campaigns: [Condition]) -> List<Fate> {
  var fates = List.filled(graph.group_count(), Fate.unused)
  for condition in campaigns {
    if condition.is_group() { fates[condition.index()] = :kept }
  }

  for group in reverse 0..graph.group_count() {
    if fates[group] is :unused { continue }
    parts = graph.parts_of(group)
    if is_long_list(parts.size) { fates[group] = :kept }
    for part in parts {
      if not part.is_group() { continue }
      can_merge = fates[part.index()] is :unused and not part.is_negated()
      fates[part.index()] = if can_merge { :merged } else { :kept }
    }
  }

  fates
}

inline fn is_merged(part: Condition, fates: [Fate]) -> Bool {
  part.is_and() and fates[part.index()] is :merged
}

fn merged_parts(group: Size, fates: [Fate], graph: Graph) -> List<Condition> {
  claim make_up(result, group, graph)

  var parts = List<Condition>(), stack = graph.parts_of(group).list()
  while stack.pop() is some(part) {
    invariant make_up(parts + stack, group, graph)

    proof group_needs_its_parts(graph, part)
    if is_merged(part, fates) {
      stack.extend(graph.parts_of(part.index()))
    } else {
      parts.push(part)
    }
  }

  parts.sort_by_int(part => part.sort_key())
  parts.dedup()
  parts
}
