// Holds every campaign's condition in one graph, where equal groups are stored once.
//
// There's only one kind of group, which is true if all of its parts are. "a or b" is stored as
// "not (not a and not b)". A test comes after its protectors and a group after its parts, so one
// forward pass can visit the graph from the bottom up.

import ./condition { Condition }

// A group of up to this many parts is merged into a group of the same kind that contains it, so
// that all their parts can be reordered together. A larger one, such as a shared block list, would
// take too much memory to copy into every condition that uses it.
const max_merged_parts = 8

pub type Graph {
  protectors: List<List<Condition>> = [],  // There's a list for each test.
  groups: List<List<Condition>> = [],
  known_groups: Map<List<Condition>, Condition> = Map(),
}

pub fn Graph.new() -> Graph { Graph {} }

pub fn Graph.test_count(self) -> Size { @protectors.size }

pub fn Graph.has(self, condition: Condition) -> Bool {
  condition.index() < if condition.is_group() { @groups.size } else { @test_count() }
}

pub fn Graph.group_count(self) -> Size { @groups.size }
pub fn Graph.protectors_of(self, test: Size) -> [Condition] { @protectors[test] }
pub fn Graph.parts_of(self, group: Size) -> [Condition] { @groups[group] }

pub fn Graph.add_test(edit self, take protectors: List<Condition> = []) -> Condition {
  @protectors.push(protectors)
  Condition.of_test(@protectors.size - 1)
}

pub fn Graph.all_of(edit self, conditions: [Condition]) -> Condition {
  require conditions.all(condition => @has(condition))

  var parts = List<Condition>()
  for condition in conditions {
    if @can_merge(condition) {
      parts.extend(@groups[condition.index()])
    } else {
      parts.push(condition)
    }
  }

  // Sorting lets groups be shared even if their parts were written in different orders.
  parts.sort_by_int(part => part.sort_key())
  parts.dedup()
  if parts is [only] { return only }
  if @known_groups.get(parts) is some(known) { return known }

  group = Condition.of_group(@groups.size)
  @groups.push(parts)
  @known_groups[parts] = group
  group
}

pub fn Graph.any_of(edit self, conditions: [Condition]) -> Condition {
  @all_of(conditions.map(condition => condition.negated())).negated()
}

fn Graph.can_merge(self, condition: Condition) -> Bool {
  condition.is_group()
    and not condition.is_negated()
    and @groups[condition.index()].size <= max_merged_parts
}
