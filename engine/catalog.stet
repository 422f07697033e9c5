// What a machine keeps of its builder's graph. It never changes once it's made.
//
// Each campaign has a list of needs, which is usually the parts of its outermost group. So only the
// groups inside those get a slot. As in the graph, a slot comes after all the slots that it uses.

import ./condition { Condition }
import ./graph { Graph }
import ./lists { Lists }
import ./need { Need, Slot }

// A group that would make a path longer than this is called instead of being copied into the path.
// That keeps the code small if many campaigns share a huge group.
pub const max_path_size = 64

pub type Catalog {
  pub readonly test_count: Size,
  inputs: Lists<Need> = Lists.new(),  // For each slot, a test's protectors or a group's parts.
  campaigns: Lists<Need> = Lists.new(),

  // How many campaigns, groups and protected tests use each slot directly.
  pub readonly users: List<u32> = [],

  // Whether each slot is a group that's the whole of one of a campaign's alternatives.
  pub readonly is_alternative: List<Bool> = [],

  // Roughly what share of the campaigns use each test, directly or through groups.
  pub readonly popularity: List<F32> = [],
}

pub fn Catalog.new(graph: Graph, campaigns: [Condition]) -> Catalog {
  var catalog = Catalog { test_count: graph.test_count() }
  var group_slots = List.filled(graph.group_count(), Slot(0))
  for test in 0..graph.test_count() {
    catalog.inputs.push_mapped(graph.protectors_of(test), each => need_for(each, group_slots))
  }

  for group, is_used in used_groups(graph, campaigns) {
    if not is_used { continue }
    group_slots[group] = Slot(catalog.slot_count())
    catalog.inputs.push_mapped(graph.parts_of(group), part => need_for(part, group_slots))
  }

  for condition in campaigns {
    if is_taken_apart(condition, graph) {
      parts = graph.parts_of(condition.index())
      catalog.campaigns.push_mapped(parts, part => need_for(part, group_slots))
    } else {
      catalog.campaigns.push([need_for(condition, group_slots)])
    }
  }

  catalog.inputs.shrink_to_fit()
  catalog.campaigns.shrink_to_fit()
  catalog.count_users()
  catalog.find_alternatives()
  catalog.find_popularity()
  catalog
}

pub fn Catalog.slot_count(self) -> Size { @inputs.count() }
pub fn Catalog.campaign_count(self) -> Size { @campaigns.count() }
pub fn Catalog.campaign_need_count(self) -> Size { @campaigns.items.size }
pub fn Catalog.is_group(self, slot: Size) -> Bool { slot >= @test_count }

// Returns a test's protectors, or a group's parts.
pub inline fn Catalog.inputs_of(self, slot: Size) -> [Need] { @inputs.get(slot) }

// A test has no parts.
pub inline fn Catalog.parts_of(self, slot: Size) -> [Need] {
  if @is_group(slot) { @inputs.get(slot) } else { [] }
}

// A group's parts aren't in order, so this looks at them all.
pub fn Catalog.has_only_tests(self, group: Size) -> Bool {
  @inputs_of(group).all(part => not @is_group(part.slot()))
}

pub inline fn Catalog.needs_of(self, campaign: Size) -> [Need] { @campaigns.get(campaign) }

fn is_taken_apart(condition: Condition, graph: Graph) -> Bool {
  condition.is_group()
    and not condition.is_negated()
    and 1 < graph.parts_of(condition.index()).size <= max_path_size
}

fn need_for(condition: Condition, group_slots: [Slot]) -> Need {
  slot = if condition.is_group() { group_slots[condition.index()] } else { condition.index() }
  Need.of(slot, condition.is_negated())
}

// Returns whether each of the graph's groups needs a slot.
fn used_groups(graph: Graph, campaigns: [Condition]) -> List<Bool> {
  var is_used = List.filled(graph.group_count(), false)
  for condition in campaigns {
    if is_taken_apart(condition, graph) {
      mark_groups(graph.parts_of(condition.index()), edit is_used)
    } else {
      mark_groups([condition], edit is_used)
    }
  }

  for group in reverse 0..graph.group_count() {
    if is_used[group] { mark_groups(graph.parts_of(group), edit is_used) }
  }

  is_used
}

fn mark_groups(conditions: [Condition], edit is_used: [Bool]) {
  for condition in conditions {
    if condition.is_group() { is_used[condition.index()] = true }
  }
}

fn Catalog.count_users(edit self) {
  @users = List.filled(@slot_count(), u32(0))
  for need in @inputs.items { @users[need.slot()] += 1 }
  for need in @campaigns.items { @users[need.slot()] += 1 }
}

fn Catalog.find_alternatives(edit self) {
  var is_alternative = List.filled(@slot_count(), false)
  for campaign in 0..@campaign_count() {
    if @needs_of(campaign) is [only] and only.is_negated() {
      for part in @parts_of(only.slot()) {
        if part.is_negated() and @is_group(part.slot()) { is_alternative[part.slot()] = true }
      }
    }
  }

  @is_alternative = is_alternative
}

fn Catalog.find_popularity(edit self) {
  var shares = List.filled(@slot_count(), F32(0))
  each_share = 1.0 / F32(@campaign_count())
  for need in @campaigns.items { shares[need.slot()] += each_share }
  for slot in reverse 0..@slot_count() {
    share = min(shares[slot], 1.0)
    shares[slot] = share
    for input in @inputs_of(slot) { shares[input.slot()] += share }
  }

  @popularity = shares[..@test_count].list()
}
