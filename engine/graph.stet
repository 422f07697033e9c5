// Holds every campaign's condition in one graph, where equal groups are stored once.
//
// There's only one kind of group, which is true if all of its parts are. "a or b" is stored as
// "not (not a and not b)". A test comes after its protectors and a group after its parts, so one
// forward pass can visit the graph from the bottom up.

import ./condition { Condition }

// A group of up to this many parts is merged into a group of the same kind that contains it, so
// that all their parts can be reordered together. A larger one, such as a shared block list, would
// take too much memory to copy into every condition that uses it.
const max_merged_parts = 8

pub type Graph {
  pub readonly protectors: List<List<Condition>> = [],  // There's a list for each test.
  pub readonly groups: List<List<Condition>> = [],
  known_groups: Map<List<Condition>, Condition> = Map(),
}

pub fn Graph.new() -> Graph { Graph {} }

pub fn Graph.test_count(self) -> Size { @protectors.size }

pub fn Graph.has(self, condition: Condition) -> Bool {
  condition.index() < if condition.is_group() { @groups.size } else { @test_count() }
}

// A test has no parts, and a group's opposite has the group's.
pub fn Graph.parts_of(self, condition: Condition) -> [Condition] {
  if condition.is_group() { @groups[condition.index()] } else { [] }
}

pub fn Graph.add_test(edit self, take protectors: List<Condition> = []) -> Condition {
  @protectors.push(protectors)
  Condition.of_test(@protectors.size - 1)
}

pub fn Graph.all_of(edit self, conditions: [Condition]) -> Condition {
  require conditions.all(condition => @has(condition))

  var parts = List<Condition>()
  for condition in conditions {
    if @can_merge(condition) {
      parts.extend(@groups[condition.index()])
    } else {
      parts.push(condition)
    }
  }

  // Sorting lets groups be shared even if their parts were written in different orders.
  parts.sort_by_int(part => part.sort_key())
  parts.dedup()
  if parts is [only] { return only }
  if @known_groups.get(parts) is some(known) { return known }

  group = Condition.of_group(@groups.size)
  @groups.push(parts)
  @known_groups[parts] = group
  group
}

pub fn Graph.any_of(edit self, conditions: [Condition]) -> Condition {
  @all_of(conditions.map(condition => condition.negated())).negated()
}

// Puts a group's parts in ascending order of rank. Ties go by the parts' keys, so that all groups
// agree on which of two parts comes first.
pub fn Graph.sort_group(edit self, group: Size, rank: fn(Condition) -> F64) {
  claim @has_same_parts_as(old self)

  @groups[group].sort_by(part => (rank(part), part.sort_key()))
}

// Moves one of a group's parts to the front, and keeps the rest in order.
pub fn Graph.move_to_front(edit self, group: Size, position: Size) {
  claim @has_same_parts_as(old self)

  for at in reverse 0..position { @groups[group].swap(at, at + 1) }
}

// No group has lost or gained a part, and every test has the same protectors.
spec fn Graph.has_same_parts_as(self, before: Graph) -> Bool {
  identical(@protectors, before.protectors)
    and @groups.size == before.groups.size
    and every at, parts in @groups { is_permutation(parts, before.groups[at]) }
}

// Adds a test's protectors to the set, and then the test.
pub fn Graph.add_with_protectors(self, test: Size, edit tests: Set<Size>) {
  if tests.has(test) { return }

  // allow(may-not-terminate): a protector has a smaller index than the test that it protects.
  for protector in @protectors[test] { @add_with_protectors(protector.index(), edit tests) }
  tests.add(test)
}

fn Graph.can_merge(self, condition: Condition) -> Bool {
  condition.is_group()
    and not condition.is_negated()
    and @groups[condition.index()].size <= max_merged_parts
}
