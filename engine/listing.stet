// Lists the tests that some needs depend on, in the order that they're tried.
//
// This serves compiled campaigns and patches alike. They keep their groups in different forms,
// since only a compiled one has slots, so each shows its own through a trait.

import ./need { Truths }

pub trait OrderedGroups {
  type Part: Plain + Copy + Equal

  is_group(self, part: Self.Part) -> Bool
  index_of(self, part: Self.Part) -> Size
  test_count(self) -> Size
  protectors_of(self, test: Size) -> [Self.Part]

  // Pushes a group's parts on a stack, so that the first to try is on top.
  push_parts(self, edit stack: List<Self.Part>, group: Size)

  // For claims: what `push_parts` has to push, in any order, and whether it's known to.
  spec has_group(self, group: Int) -> Bool
  spec parts(self, group: Int) -> [Self.Part]
  spec is_right(self) -> Bool
}

// The indexes of the tests and groups that have been reached, in that order.
pub data Listing { tests: Set<Size> = Set(), groups: Set<Size> = Set() }

// Follows the needs on a stack, from the top down. Each test comes after its protectors.
pub fn Listing.new<G: OrderedGroups>(take stack: List<G.Part>, source: G) -> Listing {
  claim every test in result.tests { test < source.test_count() }
  claim result.has_reached(old stack, [], source)
  claim if source.is_right() { result.has_followed_groups([], source) }

  spec needs = stack
  var found = Listing {}
  while stack.pop() is some(need) {
    invariant every test in found.tests { test < source.test_count() }
    invariant found.has_reached(needs, stack, source)
    invariant if source.is_right() { found.has_followed_groups(stack, source) }

    if not source.is_group(need) {
      add_with_protectors(edit found.tests, source.index_of(need), source)
    } else if found.groups.add(source.index_of(need)) {
      source.push_parts(edit stack, source.index_of(need))
    }
  }

  found
}

fn add_with_protectors<G: OrderedGroups>(edit tests: Set<Size>, test: Size, source: G) {
  require test < source.test_count()
  claim tests.has(test) and tests.has_all(old tests)
  claim every each in tests { each < source.test_count() or (old tests).has(each) }

  if tests.has(test) { return }
  for protector in source.protectors_of(test) {
    // allow(may-not-terminate): a protector comes before the test that it protects.
    add_with_protectors(edit tests, source.index_of(protector), source)
  }

  tests.add(test)
}

// Each of these needs has been reached, or is still on the stack.
pub spec fn Listing.has_reached<G: OrderedGroups>(
  self,
  needs: [G.Part],
  stack: [G.Part],
  source: G,
) -> Bool {
  every need in needs {
    index = source.index_of(need)
    stack.has(need) or if source.is_group(need) { @groups.has(index) } else { @tests.has(index) }
  }
}

// So have the parts of each group that has been reached.
pub spec fn Listing.has_followed_groups<G: OrderedGroups>(
  self,
  stack: [G.Part],
  source: G,
) -> Bool {
  every group in @groups {
    source.has_group(group) and @has_reached(source.parts(group), stack, source)
  }
}

// On these two requests, the tests have the same answers.
pub spec fn are_alike(a: Truths, b: Truths, tests: Set<Size>) -> Bool {
  every test in tests { a.is_true(test) == b.is_true(test) }
}
