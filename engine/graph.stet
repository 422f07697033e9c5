// Holds every campaign's condition in one graph, where equal groups are stored once.
//
// There's only one kind of group, which is true if all of its parts are. "a or b" is stored as
// "not (not a and not b)". A test comes after its protectors and a group after its parts, so one
// forward pass can visit the graph from the bottom up.

import ./condition { Condition }
import ./lists { Lists }

// A group of up to this many parts is merged into a group of the same kind that contains it, so
// that all their parts can be reordered together. A larger one, such as a shared block list, would
// take too much memory to copy into every condition that uses it.
const max_merged_parts = 8

pub type Graph {
  protectors: Lists<Condition> = Lists.new(),  // There's a list for each test.
  groups: Lists<Condition> = Lists.new(),

  // A hash table of the groups' indexes, which is at most half full. A Map would need a second copy
  // of each group's parts.
  known_groups: List<u32> = List.filled(16, vacant),

  parts: List<Condition> = [],  // The group that's being put together.
}

const vacant: u32 = 0xffff_ffff

pub fn Graph.new() -> Graph { Graph {} }

pub fn Graph.test_count(self) -> Size { @protectors.count() }

pub fn Graph.has(self, condition: Condition) -> Bool {
  condition.index() < if condition.is_group() { @groups.count() } else { @test_count() }
}

pub fn Graph.group_count(self) -> Size { @groups.count() }
pub fn Graph.protectors_of(self, test: Size) -> [Condition] { @protectors.get(test) }
pub fn Graph.parts_of(self, group: Size) -> [Condition] { @groups.get(group) }

pub fn Graph.add_test(edit self, protectors: [Condition] = []) -> Condition {
  @protectors.push(protectors)
  Condition.of_test(@protectors.count() - 1)
}

pub fn Graph.all_of(edit self, conditions: [Condition]) -> Condition {
  require conditions.all(condition => @has(condition))

  @parts.clear()
  for condition in conditions { @add_part(condition) }
  @group_of_parts()
}

pub fn Graph.any_of(edit self, conditions: [Condition]) -> Condition {
  require conditions.all(condition => @has(condition))

  @parts.clear()
  for condition in conditions { @add_part(condition.negated()) }
  @group_of_parts().negated()
}

fn Graph.add_part(edit self, condition: Condition) {
  if @can_merge(condition) {
    @parts.extend(@groups.get(condition.index()))
  } else {
    @parts.push(condition)
  }
}

fn Graph.group_of_parts(edit self) -> Condition {
  // Sorting lets groups be shared even if their parts were written in different orders.
  @parts.sort_by_int(part => part.sort_key())
  @parts.dedup()
  if @parts is [only] { return only }

  place = @place_for(@parts)
  if @known_groups[place] != vacant { return Condition.of_group(@known_groups[place]) }

  group = @groups.count()
  @groups.push(@parts)
  @known_groups[place] = u32(group)
  if @groups.count() * 2 > @known_groups.size { @grow_table() }
  Condition.of_group(group)
}

// Returns where the table has the group with these parts, or else where it should go.
fn Graph.place_for(self, parts: [Condition]) -> Size {
  var hash: u64 = 0
  for part in parts {
    hash = (hash.rotate_left(26) ^ u64(part.sort_key() + 1)) *% 0x9e37_79b9_7f4a_7c15
  }

  var place = Int(hash.mul_high(u64(@known_groups.size)))
  while @known_groups[place] != vacant and @groups.get(@known_groups[place]) != parts {
    place = if place + 1 == @known_groups.size { 0 } else { place + 1 }
  }

  place
}

fn Graph.grow_table(edit self) {
  @known_groups = List.filled(@known_groups.size * 2, vacant)
  for group in 0..@groups.count() { @known_groups[@place_for(@groups.get(group))] = u32(group) }
}

fn Graph.can_merge(self, condition: Condition) -> Bool {
  condition.is_group()
    and not condition.is_negated()
    and @groups.get(condition.index()).size <= max_merged_parts
}
