// Shows that giving slots to a graph's tests and groups doesn't change what they mean.

part of catalog

// A slot comes after its inputs, and a protector is never negated.
spec fn is_bottom_up(inputs: [List<Need>], test_count: Int) -> Bool {
  test_count <= inputs.size and every slot, needs in inputs {
    every need in needs {
      need.slot() < slot and (slot >= test_count or not need.is_negated())
    }
  }
}

spec fn are_tests(needs: [Need], test_count: Int) -> Bool {
  every need in needs { need.slot() < test_count }
}

spec fn has_protectors(inputs: [List<Need>], protectors: [List<Condition>]) -> Bool {
  protectors.size <= inputs.size and every test, conditions in protectors {
    inputs[test].size == conditions.size and every at, need in inputs[test] {
      need.slot() == conditions[at].index() and not need.is_negated()
    }
  }
}

// The conditions that become a campaign's needs.
spec fn parts_needed(condition: Condition, graph: Graph, merged: Merges) -> [Condition] {
  parts = merged.parts(condition.index(), graph)
  if condition.is_and() and 1 < parts.size <= max_path_size { parts } else { [condition] }
}

spec fn are_marked(conditions: [Condition], is_used: [Bool]) -> Bool {
  every each in conditions {
    if each.is_group() { each.index() < is_used.size and is_used[each.index()] }
  }
}

spec fn has_parts_marked(graph: Graph, merged: Merges, is_used: [Bool], first: Int) -> Bool {
  is_used.size == graph.groups.all.size and every group in 0..is_used.size {
    if group >= first and is_used[group] { are_marked(merged.parts(group, graph), is_used) }
  }
}

spec fn Numbering.slot_of(self, condition: Condition) -> Int {
  if condition.is_group() { @group_slots.get(condition.index()) else 0 } else { condition.index() }
}

spec fn Numbering.is_slot_of(self, slot: Int, group: Int, graph: Graph) -> Bool {
  place = slot - graph.protectors.all.size
  0 <= place < @groups.size and @groups[place] == group
}

spec fn Numbering.has_slot(self, group: Int, graph: Graph) -> Bool {
  0 <= group < @group_slots.size and @is_slot_of(@group_slots[group], group, graph)
}

spec fn Numbering.has_slots(self, conditions: [Condition], graph: Graph) -> Bool {
  graph.has_all(conditions) and every each in conditions {
    if each.is_group() { @has_slot(each.index(), graph) }
  }
}

spec fn Numbering.names(self, need: Need, condition: Condition, graph: Graph) -> Bool {
  need.is_negated() == condition.is_negated()
    and if condition.is_group() {
      @is_slot_of(need.slot(), condition.index(), graph)
    } else {
      need.slot() == condition.index() and need.slot() < graph.protectors.all.size
    }
}

spec fn Numbering.names_all(self, needs: [Need], conditions: [Condition], graph: Graph) -> Bool {
  needs.size == conditions.size
    and every at in 0..needs.size { @names(needs[at], conditions[at], graph) }
}

spec fn Numbering.describes(self, inputs: [List<Need>], graph: Graph) -> Bool {
  test_count = graph.protectors.all.size
  inputs.size == test_count + @groups.size
    and is_bottom_up(inputs, test_count)
    and has_protectors(inputs, graph.protectors.all)
    and every slot in test_count..inputs.size {
      @groups[slot - test_count] < graph.groups.all.size
        and @names_all(inputs[slot], @merged.parts(@groups[slot - test_count], graph), graph)
    }
}

spec fn Numbering.names_campaigns(
  self,
  needs: [List<Need>],
  campaigns: [Condition],
  graph: Graph,
) -> Bool {
  needs.size == campaigns.size and every at in 0..needs.size {
    @names_all(needs[at], parts_needed(campaigns[at], graph, @merged), graph)
  }
}

spec fn Numbering.is_true(self, slot: Int, graph: Graph, tests: Truths) -> Bool {
  group = @groups.get(slot - graph.protectors.all.size) else return tests.is_true(slot)
  group < graph.groups.all.size and all_hold(graph.groups.all, graph.groups.all[group], tests)
}

spec fn Numbering.truths(self, graph: Graph, tests: Truths) -> Truths {
  opaque

  claim every slot in 0..graph.protectors.all.size + @groups.size {
    result.is_true(slot) == @is_true(slot, graph, tests)
  }

  slots = range_list(0, graph.protectors.all.size + @groups.size)
  Truths { slots: slots.map(slot => @is_true(slot, graph, tests)) }
}

proof fn needs_keep_meaning(
  numbering: Numbering,
  needs: [Need],
  conditions: [Condition],
  source: Graph,
  tests: Truths,
) {
  require numbering.names_all(needs, conditions, source)
  claim numbering.truths(source, tests).meets_all(needs)
    == all_hold(source.groups.all, conditions, tests)

  prove every at in 0..needs.size {
    numbering.truths(source, tests).meets(needs[at])
      == holds(source.groups.all, conditions[at], tests)
  }
}

proof fn numbering_keeps_meanings(
  numbering: Numbering,
  catalog: Catalog,
  source: Graph,
  campaigns: [Condition],
) {
  require catalog.test_count == source.protectors.all.size
  require numbering.merged.are_right(source), source.has_all(campaigns)
  require numbering.describes(catalog.inputs.all, source)
  require numbering.names_campaigns(catalog.campaigns.all, campaigns, source)
  claim catalog.stands_for(source, campaigns)

  prove every tests: Truths {
    every slot in catalog.test_count..catalog.inputs.all.size {
      numbering.truths(source, tests).is_true(slot)
        == numbering.truths(source, tests).meets_all(catalog.inputs.all[slot])
    }
  } by {
    parts = numbering.merged.parts(numbering.groups[slot - catalog.test_count], source)
    needs_keep_meaning(numbering, catalog.inputs.all[slot], parts, source, tests)
  }

  prove every tests: Truths {
    every at in 0..campaigns.size {
      catalog.suits(at, numbering.truths(source, tests))
        == holds(source.groups.all, campaigns[at], tests)
    }
  } by {
    graph.group_needs_its_parts(source, campaigns[at])
  }
}

// The passes so far are right.
pub spec fn Outline.is_right(self, source: Graph, campaigns: [Condition]) -> Bool {
  source.has_all(campaigns) and match self {
    :start => true
    :merged(merged) => merged.are_right(source)
    :marked(merged, is_used) => merged.are_right(source)
      and has_parts_marked(source, merged, is_used, 0)
      and every condition in campaigns {
        are_marked(parts_needed(condition, source, merged), is_used)
      }
    :numbered(numbering, inputs) => numbering.merged.are_right(source)
      and numbering.describes(inputs.all, source)
      and every condition in campaigns {
        numbering.has_slots(parts_needed(condition, source, numbering.merged), source)
      }
    :listed(catalog) | :counted(catalog) | :done(catalog) => catalog.stands_for(source, campaigns)
  }
}
