// What a machine keeps of its builder's graph. It never changes once it's made.
//
// Each campaign has a list of needs, which is usually the parts of its outermost group. So only the
// groups inside those get a slot, unless they're merged. As in the graph, a slot comes after all
// the slots that it uses.

import ./condition { Condition }
import ./graph { Graph, all_hold, holds }
import ./lists { Lists }
import ./merges { Merges }
import ./need { Need, Slot, Truths }

part proofs/catalog

// A group that would make a path longer than this is called instead of being copied into the path.
// That keeps the code small if many campaigns share a huge group.
pub const max_path_size = 64

const no_slot: Slot = 0xffff_ffff

pub type Catalog {
  pub readonly test_count: Size,
  pub readonly inputs: Lists<Need>,  // For each slot, a test's protectors or a group's parts.
  pub readonly campaigns: Lists<Need>,
  group_slots: List<Slot>,  // There's one for each of the graph's groups, which may be `no_slot`.

  // How many campaigns, groups and protected tests use each slot directly.
  pub readonly users: List<u32> = [],

  // How often each need would appear if every campaign's condition were written out in full, with
  // "not" only on its tests. That can be far too many for an integer.
  mentions: List<F32> = [],

  is_flat: List<Bool> = [],  // Whether each slot has only tests as its inputs.
}
  claim is_bottom_up(@inputs.all, @test_count)
  claim every slot, is_flat in @is_flat {
    if is_flat {
      slot < @inputs.all.size and are_tests(@inputs.all[slot], @test_count)
    }
  }

// Each group is true just when all of its parts are.
pub spec fn Catalog.allows(self, truths: Truths) -> Bool {
  every group in @test_count..@inputs.all.size {
    truths.is_true(group) == truths.meets_all(@inputs.all[group])
  }
}

pub spec fn Catalog.suits(self, campaign: Int, truths: Truths) -> Bool {
  0 <= campaign < @campaigns.all.size and truths.meets_all(@campaigns.all[campaign])
}

// The catalog has the graph's tests and protectors, and its campaigns mean what these conditions
// do.
pub spec fn Catalog.stands_for(self, graph: Graph, campaigns: [Condition]) -> Bool {
  @test_count == graph.protectors.all.size
    and @campaigns.all.size == campaigns.size
    and has_protectors(@inputs.all, graph.protectors.all)
    and every tests: Truths {
      any truths: Truths {
        @allows(truths)
          and (every test in 0..@test_count { truths.is_true(test) == tests.is_true(test) })
          and every campaign, condition in campaigns {
            @suits(campaign, truths) == holds(graph.groups.all, condition, tests)
          }
      }
    }
}

// Makes a whole catalog at once.
pub fn Catalog.new(graph: Graph, campaigns: [Condition]) -> Catalog {
  require campaigns.all(condition => graph.has(condition))
  claim result.stands_for(graph, campaigns)

  var outline = Outline.start
  loop {
    match take outline {
      :done(catalog) => return catalog
      partial => outline = partial.after_pass(graph, campaigns)
    }
  }
}

// A catalog that's partly made. It's made in passes, so that no request has to wait for them all.
pub type Outline =
  | start
  | merged(Merges)
  | marked(Merges, is_used: List<Bool>)
  | numbered(Numbering, inputs: Lists<Need>)
  | listed(Catalog)
  | counted(Catalog)
  | done(Catalog)

internal fn Outline.after_pass(take self, graph: Graph, campaigns: [Condition]) -> Outline {
  proved require @is_right(graph, campaigns)
  claim result.is_right(graph, campaigns)

  match take self {
    :start => :merged(Merges.new(graph, campaigns))
    :merged(merged) => {
      is_used = used_groups(graph, merged, campaigns)
      :marked(merged, is_used)
    }
    :marked(merged, is_used) => {
      var numbering = Numbering { merged, group_slots: List.filled(graph.group_count(), no_slot) }
      inputs = numbering.give_slots(graph, is_used)
      :numbered(numbering, inputs)
    }
    :numbered(numbering, inputs) => {
      spec numbered = numbering
      needs = numbering.needs_of_campaigns(campaigns, graph)
      catalog = Catalog {
        test_count: graph.test_count(),
        inputs,
        campaigns: needs,
        group_slots: numbering.group_slots,
      }

      proof numbering_keeps_meanings(numbered, catalog, graph, campaigns)
      :listed(catalog)
    }
    :listed(listed) => {
      var catalog = listed
      catalog.count_users()
      catalog.find_flat_slots()
      :counted(catalog)
    }
    :counted(counted) => {
      var catalog = counted
      catalog.count_mentions()
      :done(catalog)
    }
    :done(catalog) => :done(catalog)
  }
}

pub fn Catalog.slot_count(self) -> Size { @inputs.count() }
pub fn Catalog.campaign_count(self) -> Size { @campaigns.count() }
pub fn Catalog.campaign_need_count(self) -> Size { @campaigns.items.size }
pub fn Catalog.is_group(self, slot: Size) -> Bool { slot >= @test_count }

// The graph may have grown since the catalog was made, and its later nodes have no slots.
pub fn Catalog.slot_of(self, node: Condition) -> Slot? {
  if not node.is_group() {
    return if node.index() < @test_count { Slot(node.index()) } else { none }
  }

  slot = try @group_slots.get(node.index())
  if slot == no_slot { none } else { slot }
}

// Returns a test's protectors, or a group's parts.
pub inline fn Catalog.inputs_of(self, slot: Size) -> [Need] { @inputs.get(slot) }

// A test has no parts.
pub inline fn Catalog.parts_of(self, slot: Size) -> [Need] {
  if @is_group(slot) { @inputs.get(slot) } else { [] }
}

pub fn Catalog.has_only_tests(self, group: Size) -> Bool { @is_flat[group] }

pub fn Catalog.mentions_of(self, slot: Size) -> F32 {
  @mentions[Need.of(slot).number] + @mentions[Need.of(slot, true).number]
}

// Whether some campaign wants a group to be true, so that one of its parts may start a path.
pub fn Catalog.is_wanted(self, group: Size) -> Bool { @mentions[Need.of(group).number] > 0.0 }

pub inline fn Catalog.needs_of(self, campaign: Size) -> [Need] { @campaigns.get(campaign) }

pub fn fits_in_path(part_count: Size) -> Bool { 1 < part_count <= max_path_size }

fn is_taken_apart(condition: Condition, graph: Graph, merged: Merges) -> Bool {
  condition.is_and() and fits_in_path(merged.parts_of(condition.index(), graph).size)
}

pub type Numbering {
  merged: Merges,
  group_slots: List<Slot>,  // The slot of each of the graph's groups, if it has one.
  groups: ProofOnly<List<Size>> = proof_only([]),  // The groups that do, in order.
}

// Gives a slot to each test and each group that's used, and returns their inputs.
fn Numbering.give_slots(edit self, graph: Graph, is_used: [Bool]) -> Lists<Need> {
  proved require @groups.size == 0, @merged.are_right(graph)
  proved require has_parts_marked(graph, @merged, is_used, 0)
  claim @describes(result.all, graph)
  claim every group in 0..is_used.size {
    if is_used[group] { @has_slot(group, graph) }
  }

  var inputs = Lists<Need>.new()
  for test in 0..graph.test_count() {
    invariant inputs.all.size == test and has_protectors(inputs.all, graph.protectors.all[..test])

    @push_needs(edit inputs, graph.protectors_of(test))
  }

  for group, has_user in is_used {
    invariant @describes(inputs.all, graph) and every earlier in @groups { earlier < group }
    invariant every earlier in 0..group {
      if is_used[earlier] { @has_slot(earlier, graph) }
    }

    if not has_user { continue }
    slot = Slot(inputs.count())
    @push_needs(edit inputs, @merged.parts_of(group, graph))
    prove @names_all(inputs.all[slot], @merged.parts(group, graph), graph)
    @group_slots[group] = slot
    @groups = proof_only(@groups + [group])
  }

  inputs.shrink_to_fit()
  inputs
}

fn Numbering.needs_of_campaigns(self, campaigns: [Condition], graph: Graph) -> Lists<Need> {
  proved require every condition in campaigns {
    @has_slots(parts_needed(condition, graph, @merged), graph)
  }

  claim @names_campaigns(result.all, campaigns, graph)

  var needs = Lists<Need>.new()
  for at, condition in campaigns {
    invariant @names_campaigns(needs.all, campaigns[..at], graph)

    if is_taken_apart(condition, graph, @merged) {
      @push_needs(edit needs, @merged.parts_of(condition.index(), graph))
    } else {
      @push_needs(edit needs, [condition])
    }
  }

  needs.shrink_to_fit()
  needs
}

fn Numbering.push_needs(self, edit lists: Lists<Need>, conditions: [Condition]) {
  claim lists.all.size == old lists.all.size + 1 and (old lists.all).is_prefix_of(lists.all)
  claim lists.all[old lists.all.size].size == conditions.size
  claim every at, need in lists.all[old lists.all.size] {
    need.slot() == @slot_of(conditions[at]) and need.is_negated() == conditions[at].is_negated()
  }

  lists.push_mapped(conditions, condition => {
    slot = if condition.is_group() { @group_slots[condition.index()] } else { condition.index() }
    Need.of(slot, condition.is_negated())
  })
}

// Returns whether each of the graph's groups needs a slot.
fn used_groups(graph: Graph, merged: Merges, campaigns: [Condition]) -> List<Bool> {
  proved require merged.are_right(graph)
  claim has_parts_marked(graph, merged, result, 0)
  claim every condition in campaigns { are_marked(parts_needed(condition, graph, merged), result) }

  var is_used = List.filled(graph.group_count(), false)
  for at, condition in campaigns {
    invariant every done in 0..at {
      are_marked(parts_needed(campaigns[done], graph, merged), is_used)
    }

    if is_taken_apart(condition, graph, merged) {
      mark_groups(merged.parts_of(condition.index(), graph), edit is_used)
    } else {
      mark_groups([condition], edit is_used)
    }
  }

  for group in reverse 0..graph.group_count() {
    invariant has_parts_marked(graph, merged, is_used, group)

    if is_used[group] { mark_groups(merged.parts_of(group, graph), edit is_used) }
  }

  is_used
}

fn mark_groups(conditions: [Condition], edit is_used: [Bool]) {
  claim are_marked(conditions, is_used)
  claim every group in 0..is_used.size {
    is_used[group]
      == ((old is_used)[group]
        or any each in conditions { each.is_group() and each.index() == group })
  }

  for condition in conditions {
    if condition.is_group() { is_used[condition.index()] = true }
  }
}

fn Catalog.count_users(edit self) {
  @users = List.filled(@slot_count(), u32(0))
  for need in @inputs.items { @users[need.slot()] += 1 }
  for need in @campaigns.items { @users[need.slot()] += 1 }
}

fn Catalog.find_flat_slots(edit self) {
  @is_flat = List.filled_by(@slot_count(), slot => {
    @inputs_of(slot).all(input => not @is_group(input.slot()))
  })
}

fn Catalog.count_mentions(edit self) {
  var mentions = List.filled(@slot_count() * 2, F32(0))
  for need in @campaigns.items { mentions[need.number] += 1.0 }
  for slot in reverse 0..@slot_count() {
    (as_itself, as_opposite) =
      (mentions[Need.of(slot).number], mentions[Need.of(slot, true).number])
    for input in @inputs_of(slot) {
      mentions[input.number] += as_itself
      mentions[input.negated().number] += as_opposite
    }
  }

  @mentions = mentions
}
