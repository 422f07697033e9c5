// Says in which order a campaign's needs and a group's parts are tried, given the estimates.

import ./catalog { Catalog }
import ./estimates { Estimates }
import ./need { Need, Slot }

// Pushes a campaign's needs on a stack, so that the first to try is on top.
pub fn push_needs(edit stack: List<Need>, campaign: Size, catalog: Catalog, estimates: Estimates) {
  estimates.push_in_order(edit stack, catalog.needs_of(campaign), true)
}

// Pushes a group's parts on a stack, so that the first to try is on top.
pub fn push_parts(edit stack: List<Need>, group: Size, catalog: Catalog, estimates: Estimates) {
  estimates.push_in_order(edit stack, catalog.inputs_of(group), catalog.is_alternative[group])
}

// Returns a campaign's tests and their protectors, each once, in the order that they're tried.
pub fn tests_of(campaign: Size, catalog: Catalog, estimates: Estimates) -> Set<Slot> {
  var tests = Set<Slot>(), seen_groups = Set<Slot>(), stack = List<Need>()
  push_needs(edit stack, campaign, catalog, estimates)
  while stack.pop() is some(need) {
    if not catalog.is_group(need.slot()) {
      add_with_protectors(edit tests, need.slot(), catalog)
    } else if seen_groups.add(need.slot()) {
      push_parts(edit stack, need.slot(), catalog, estimates)
    }
  }

  tests
}

fn add_with_protectors(edit tests: Set<Slot>, test: Slot, catalog: Catalog) {
  if tests.has(test) { return }
  for protector in catalog.inputs_of(test) {
    // allow(may-not-terminate): a protector has a smaller slot than the test that it protects.
    add_with_protectors(edit tests, protector.slot(), catalog)
  }

  tests.add(test)
}
