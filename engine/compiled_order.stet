// Says in which order a compiled campaign's needs and a group's parts are tried.

import ./catalog { Catalog }
import ./estimates { Estimates }
import ./need { Need, Slot, Truths }
import ./sorting

part proofs/compiled_order

// Pushes a campaign's needs on a stack, so that the first to try is on top.
pub fn push_needs(edit stack: List<Need>, campaign: Size, catalog: Catalog, estimates: Estimates) {
  claim campaign < catalog.campaigns.all.size
  claim also_needs(stack, old stack, catalog.campaigns.all[campaign])
  claim every need in catalog.campaigns.all[campaign] { stack.has(need) }

  sorting.push_in_order(edit stack, catalog.needs_of(campaign), true, estimates)
}

// Pushes a group's parts on a stack, so that the first to try is on top.
pub fn push_parts(edit stack: List<Need>, group: Size, catalog: Catalog, estimates: Estimates) {
  claim group < catalog.inputs.all.size and also_needs(stack, old stack, catalog.inputs.all[group])
  claim every part in catalog.inputs.all[group] { stack.has(part) }

  is_path = estimates.is_ordered_as_path(group)
  sorting.push_in_order(edit stack, catalog.inputs_of(group), is_path, estimates)
}

// Returns a campaign's tests and their protectors, each once, in the order that they're tried.
pub fn tests_of(campaign: Size, catalog: Catalog, estimates: Estimates) -> Set<Slot> {
  claim every test in result { test < catalog.test_count }
  claim every a: Truths {
    every b: Truths {
      if are_alike(a, b, result, catalog) {
        catalog.suits(campaign, a) == catalog.suits(campaign, b)
      }
    }
  }

  var tests = Set<Slot>(), seen_groups = Set<Slot>(), stack = List<Need>()
  push_needs(edit stack, campaign, catalog, estimates)
  while stack.pop() is some(need) {
    invariant are_found(catalog.campaigns.all[campaign], tests, seen_groups, stack)
    invariant every test in tests { test < catalog.test_count }
    invariant parts_are_found(catalog, tests, seen_groups, stack)

    if not catalog.is_group(need.slot()) {
      add_with_protectors(edit tests, need.slot(), catalog)
    } else if seen_groups.add(need.slot()) {
      push_parts(edit stack, need.slot(), catalog, estimates)
    }
  }

  prove every a: Truths {
    every b: Truths {
      every group in seen_groups {
        if are_alike(a, b, tests, catalog) { a.is_true(group) == b.is_true(group) }
      }
    }
  } by {
    tests_decide_group(catalog, tests, seen_groups, group, a, b)
  }

  tests
}

fn add_with_protectors(edit tests: Set<Slot>, test: Slot, catalog: Catalog) {
  claim tests.has(test) and tests.has_all(old tests)
  claim every each in tests { each <= test or (old tests).has(each) }

  if tests.has(test) { return }
  for protector in catalog.inputs_of(test) {
    // allow(may-not-terminate): a protector has a smaller slot than the test that it protects.
    add_with_protectors(edit tests, protector.slot(), catalog)
  }

  tests.add(test)
}

// The stack has these needs on top of what it had before.
pub spec fn also_needs(stack: [Need], before: [Need], needs: [Need]) -> Bool {
  stack.size == before.size + needs.size
    and before.is_prefix_of(stack)
    and (every at in before.size..stack.size { needs.has(stack[at]) })
    and every truths: Truths {
      truths.meets_all(stack) == (truths.meets_all(before) and truths.meets_all(needs))
    }
}
