// Holds every campaign's condition in one graph, where equal groups are stored once.
//
// There's only one kind of group, which is true if all of its parts are. "a or b" is stored as
// "not (not a and not b)". A test comes after its protectors and a group after its parts, so one
// forward pass can visit the graph from the bottom up.

import ./condition { Condition }
import ./lists { Lists }
import ./need { Truths }

part proofs/graph

// A group of up to this many parts is merged into a group of the same kind that contains it, so
// that all their parts can be reordered together. A larger one, such as a shared block list, would
// take too much memory to copy into every condition that uses it.
const max_merged_parts = 8

pub type Graph {
  pub readonly protectors: Lists<Condition> = Lists.new(),  // There's a list for each test.
  pub readonly groups: Lists<Condition> = Lists.new(),

  // A hash table of the groups' indexes, which is at most half full. A Map would need a second copy
  // of each group's parts.
  known_groups: List<u32> = List.filled(16, vacant),

  // The table that will replace it, and how many of the groups that has so far.
  larger_table: List<u32> = [],
  groups_moved: Size = 0,

  parts: List<Condition> = [],  // The group that's being put together.
}
  claim every test, protectors in @protectors.all { are_tests_below(protectors, test) }
  claim every group, parts in @groups.all {
    every part in parts { is_among(part, @protectors.all.size, group) }
  }

const vacant: u32 = 0xffff_ffff

// The table starts to grow when it's three eighths full, and this is enough to finish in time.
const groups_moved_at_once = 64

pub fn Graph.new() -> Graph { Graph {} }

pub fn Graph.test_count(self) -> Size { @protectors.count() }

pub fn Graph.has(self, condition: Condition) -> Bool {
  condition.index() < if condition.is_group() { @groups.count() } else { @test_count() }
}

pub fn Graph.group_count(self) -> Size { @groups.count() }
pub fn Graph.protectors_of(self, test: Size) -> [Condition] { @protectors.get(test) }
pub fn Graph.parts_of(self, group: Size) -> [Condition] { @groups.get(group) }

// Returns a test's protectors, or a group's parts.
pub inline fn Graph.inputs_of(self, node: Condition) -> [Condition] {
  if node.is_group() { @parts_of(node.index()) } else { @protectors_of(node.index()) }
}

// Returns the tests, protectors and groups that a condition is made of, each after its inputs.
pub fn Graph.nodes_of(self, condition: Condition) -> List<Condition> {
  var found = Set.of([condition.node()]), at = 0
  while at < found.size {
    for input in @inputs_of(found.key_at(at)) { found.add(input.node()) }
    at += 1
  }

  found.into_list().sorted_by(node => (node.is_group(), node.index()))
}

pub fn Graph.add_test(edit self, protectors: [Condition] = []) -> Condition {
  require protectors.all(each => @has(each) and not each.is_group() and not each.is_negated())
  claim @protectors.all == old @protectors.all + [protectors] and @groups.all == old @groups.all
  claim is_test(result, old @protectors.all.size)

  @protectors.push(protectors)
  Condition.of_test(@protectors.count() - 1)
}

pub fn Graph.all_of(edit self, conditions: [Condition]) -> Condition {
  require conditions.all(condition => @has(condition))
  claim @has(result) and @has_more_groups(old self)
  claim every tests: Truths {
    holds(@groups.all, result, tests) == all_hold(old @groups.all, conditions, tests)
  }

  @parts.clear()
  for at, condition in conditions {
    invariant every tests: Truths {
      all_hold(@groups.all, @parts, tests) == all_hold(@groups.all, conditions[..at], tests)
    }

    @add_part(condition)
  }

  @group_of_parts()
}

pub fn Graph.any_of(edit self, conditions: [Condition]) -> Condition {
  require conditions.all(condition => @has(condition))
  claim @has(result) and @has_more_groups(old self)
  claim every tests: Truths {
    holds(@groups.all, result, tests)
      == any condition in conditions { holds(old @groups.all, condition, tests) }
  }

  @parts.clear()
  for at, condition in conditions {
    invariant every tests: Truths {
      all_hold(@groups.all, @parts, tests)
        == every each in conditions[..at] { not holds(@groups.all, each, tests) }
    }

    @add_part(condition.negated())
  }

  @group_of_parts().negated()
}

fn Graph.add_part(edit self, condition: Condition) {
  proved require @has(condition), @has_all(@parts)
  claim @has_all(@parts)
  claim every tests: Truths {
    all_hold(@groups.all, @parts, tests)
      == (all_hold(@groups.all, old @parts, tests) and holds(@groups.all, condition, tests))
  }

  if @can_merge(condition) {
    @parts.extend(@groups.get(condition.index()))
  } else {
    @parts.push(condition)
  }
}

fn Graph.group_of_parts(edit self) -> Condition {
  proved require @has_all(@parts)
  claim @has(result) and @has_more_groups(old self)
  claim every tests: Truths {
    holds(@groups.all, result, tests) == all_hold(old @groups.all, old @parts, tests)
  } by {
    group_needs_its_parts(old self, result)
  }

  // Sorting lets groups be shared even if their parts were written in different orders.
  @parts.sort_by_int(part => part.sort_key())
  @parts.dedup()
  if @parts is [only] { return only }

  place = @place_for(@parts, @known_groups)
  if @known_groups[place] != vacant { return Condition.of_group(@known_groups[place]) }

  group = @groups.count()
  @groups.push(@parts)
  @known_groups[place] = u32(group)
  if @groups.count() * 8 > @known_groups.size * 3 { @grow_table() }
  Condition.of_group(group)
}

// Returns where a table has the group with these parts, or else where it should go.
fn Graph.place_for(self, parts: [Condition], known: [u32]) -> Size {
  claim result < known.size
  claim known[result] == vacant or @groups.all.get(known[result]) == parts

  var hash: u64 = 0
  for part in parts {
    hash = (hash.rotate_left(26) ^ u64(part.sort_key() + 1)) *% 0x9e37_79b9_7f4a_7c15
  }

  var place = Int(hash.mul_high(u64(known.size)))
  while known[place] != vacant and @groups.get(known[place]) != parts {
    place = if place + 1 == known.size { 0 } else { place + 1 }
  }

  place
}

// Moves a few groups to the larger table, so that no change to a machine has to wait for them all.
fn Graph.grow_table(edit self) {
  @larger_table.grow_to(@known_groups.size * 2, vacant)
  end = min(@groups_moved + groups_moved_at_once, @groups.count())
  for group in @groups_moved..end {
    @larger_table[@place_for(@groups.get(group), @larger_table)] = u32(group)
  }

  @groups_moved = end
  if end == @groups.count() {
    @known_groups = @larger_table.take()
    @groups_moved = 0
  }
}

fn Graph.can_merge(self, condition: Condition) -> Bool {
  condition.is_and() and @groups.get(condition.index()).size <= max_merged_parts
}

// What a condition means, given a graph's groups and which of its tests are true.
pub spec fn holds(groups: [List<Condition>], condition: Condition, tests: Truths) -> Bool {
  decreases groups.size

  index = condition.index()
  is_true = if condition.is_group() {
    index < groups.size and every part in groups[index] { holds(groups[..index], part, tests) }
  } else {
    tests.is_true(index)
  }

  is_true != condition.is_negated()
}

pub spec fn all_hold(groups: [List<Condition>], conditions: [Condition], tests: Truths) -> Bool {
  every condition in conditions { holds(groups, condition, tests) }
}

pub spec fn is_test(condition: Condition, index: Int) -> Bool {
  not condition.is_group() and not condition.is_negated() and condition.index() == index
}

pub spec fn are_tests_below(conditions: [Condition], limit: Int) -> Bool {
  every each in conditions { is_test(each, each.index()) and each.index() < limit }
}

pub spec fn is_among(condition: Condition, test_count: Int, group_count: Int) -> Bool {
  condition.index() < if condition.is_group() { group_count } else { test_count }
}

pub spec fn Graph.has_all(self, conditions: [Condition]) -> Bool {
  every condition in conditions { is_among(condition, @protectors.all.size, @groups.all.size) }
}

// All that has changed is that groups may have been added.
pub spec fn Graph.has_more_groups(self, before: Graph) -> Bool {
  @protectors.all == before.protectors.all and before.groups.all.is_prefix_of(@groups.all)
}

// The same, for tests too.
pub spec fn Graph.extends(self, before: Graph) -> Bool {
  before.protectors.all.is_prefix_of(@protectors.all)
    and before.groups.all.is_prefix_of(@groups.all)
}
