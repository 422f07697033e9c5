// Says in which order a compiled campaign's needs and a group's parts are tried.

import ./catalog { Catalog }
import ./estimates { Estimates }
import ./listing { Listing, OrderedGroups, are_alike }
import ./need { Need, Truths }
import ./sorting

// Pushes a campaign's needs on a stack, so that the first to try is on top.
pub fn push_needs(edit stack: List<Need>, campaign: Size, catalog: Catalog, estimates: Estimates) {
  claim campaign < catalog.campaigns.all.size
  claim also_needs(stack, old stack, catalog.campaigns.all[campaign])
  claim every need in catalog.campaigns.all[campaign] { stack.has(need) }

  sorting.push_in_order(edit stack, catalog.needs_of(campaign), true, estimates)
}

// Pushes a group's parts on a stack, so that the first to try is on top.
pub fn push_parts(edit stack: List<Need>, group: Size, catalog: Catalog, estimates: Estimates) {
  claim group < catalog.inputs.all.size and also_needs(stack, old stack, catalog.inputs.all[group])
  claim every part in catalog.inputs.all[group] { stack.has(part) }

  is_path = estimates.is_ordered_as_path(group)
  sorting.push_in_order(edit stack, catalog.inputs_of(group), is_path, estimates)
}

// Returns a campaign's tests and their protectors, each once, in the order that they're tried.
pub fn tests_of(campaign: Size, catalog: Catalog, estimates: Estimates) -> Set<Size> {
  claim every test in result { test < catalog.test_count }
  claim is_decided_by(campaign, result, catalog)

  var stack = List<Need>()
  push_needs(edit stack, campaign, catalog, estimates)
  source = CompiledGroups { catalog, estimates }
  found = Listing.new(stack, source)
  prove every a: Truths {
    every b: Truths {
      every need in catalog.campaigns.all[campaign] {
        if catalog.allows(a) and catalog.allows(b) and are_alike(a, b, found.tests) {
          a.meets(need) == b.meets(need)
        }
      }
    }
  } by {
    tests_decide_need(source, found, need, a, b)
  }

  found.tests
}

data CompiledGroups { catalog: read Catalog, estimates: read Estimates }

CompiledGroups is OrderedGroups {
  Part = Need

  fn is_group(self, part: Need) -> Bool { @catalog.is_group(part.slot()) }
  fn index_of(self, part: Need) -> Size { part.slot() }
  fn test_count(self) -> Size { @catalog.test_count }
  fn protectors_of(self, test: Size) -> [Need] { @catalog.inputs_of(test) }

  fn push_parts(self, edit stack: List<Need>, group: Size) {
    push_parts(edit stack, group, @catalog, @estimates)
  }

  spec fn has_group(self, group: Int) -> Bool { group < @catalog.inputs.all.size }
  spec fn parts(self, group: Int) -> [Need] { @catalog.inputs.all.get(group) else [] }
  spec fn is_right(self) -> Bool { true }
}

// The campaign depends on no other tests.
pub spec fn is_decided_by(campaign: Int, tests: Set<Size>, catalog: Catalog) -> Bool {
  every a: Truths {
    every b: Truths {
      if catalog.allows(a) and catalog.allows(b) and are_alike(a, b, tests) {
        catalog.suits(campaign, a) == catalog.suits(campaign, b)
      }
    }
  }
}

// patch_order.stet has a lemma like this one. They can't be the same, since a group with a slot has
// an answer of its own, and one in a graph only has its parts'.
proof fn tests_decide_need(
  source: CompiledGroups,
  found: Listing,
  need: Need,
  a: Truths,
  b: Truths,
) {
  require found.has_followed_groups([], source), found.has_reached([need], [], source)
  require source.catalog.allows(a), source.catalog.allows(b), are_alike(a, b, found.tests)
  decreases need.slot()
  claim a.meets(need) == b.meets(need)

  if source.is_group(need) {
    prove every part in source.parts(need.slot()) { a.meets(part) == b.meets(part) } by {
      tests_decide_need(source, found, part, a, b)
    }
  }
}

// The stack has these needs on top of what it had before.
pub spec fn also_needs(stack: [Need], before: [Need], needs: [Need]) -> Bool {
  stack.size == before.size + needs.size
    and before.is_prefix_of(stack)
    and (every at in before.size..stack.size { needs.has(stack[at]) })
    and every truths: Truths {
      truths.meets_all(stack) == (truths.meets_all(before) and truths.meets_all(needs))
    }
}
