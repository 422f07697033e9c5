// Shows that a campaign's order leaves out no test that the campaign depends on.

part of compiled_order

// Each of these needs has been visited, or is still on the stack.
spec fn are_found(needs: [Need], tests: Set<Slot>, groups: Set<Slot>, stack: [Need]) -> Bool {
  every need in needs {
    tests.has(need.slot()) or groups.has(need.slot()) or stack.has(need)
  }
}

spec fn parts_are_found(
  catalog: Catalog,
  tests: Set<Slot>,
  groups: Set<Slot>,
  stack: [Need],
) -> Bool {
  every group in groups {
    catalog.test_count <= group < catalog.inputs.all.size
      and are_found(catalog.inputs.all[group], tests, groups, stack)
  }
}

// These could be two requests on which the tests have the same answers.
pub spec fn are_alike(a: Truths, b: Truths, tests: Set<Slot>, catalog: Catalog) -> Bool {
  catalog.allows(a)
    and catalog.allows(b)
    and every test in tests { a.is_true(test) == b.is_true(test) }
}

proof fn tests_decide_group(
  catalog: Catalog,
  tests: Set<Slot>,
  groups: Set<Slot>,
  group: Slot,
  a: Truths,
  b: Truths,
) {
  require parts_are_found(catalog, tests, groups, []),
    groups.has(group),
    are_alike(a, b, tests, catalog)
  decreases group
  claim a.is_true(group) == b.is_true(group)

  prove every part in catalog.inputs.all[group] {
    if groups.has(part.slot()) { a.meets(part) == b.meets(part) }
  } by {
    tests_decide_group(catalog, tests, groups, part.slot(), a, b)
  }
}
