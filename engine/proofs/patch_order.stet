// Shows that a condition's order leaves out no test that the condition depends on.

part of patch_order

// Each of these needs has been visited, or is still on the stack.
spec fn are_found(
  needs: [Condition],
  tests: Set<Size>,
  groups: Set<Size>,
  stack: [Condition],
) -> Bool {
  every need in needs {
    stack.has(need)
      or if need.is_group() { groups.has(need.index()) } else { tests.has(need.index()) }
  }
}

spec fn parts_are_found(
  source: Graph,
  tests: Set<Size>,
  groups: Set<Size>,
  stack: [Condition],
) -> Bool {
  every group in groups {
    group < source.groups.all.size and are_found(source.groups.all[group], tests, groups, stack)
  }
}

// On these two requests, the tests have the same answers.
pub spec fn are_alike(a: Truths, b: Truths, tests: Set<Size>) -> Bool {
  every test in tests { a.is_true(test) == b.is_true(test) }
}

// The condition depends on no other tests.
pub spec fn is_decided_by(condition: Condition, tests: Set<Size>, source: Graph) -> Bool {
  every a: Truths {
    every b: Truths {
      if are_alike(a, b, tests) {
        holds(source.groups.all, condition, a) == holds(source.groups.all, condition, b)
      }
    }
  }
}

proof fn tests_decide_need(source: Graph, tests: Set<Size>, groups: Set<Size>, need: Condition) {
  require parts_are_found(source, tests, groups, []), are_found([need], tests, groups, [])
  decreases if need.is_group() { need.index() + 1 } else { 0 }
  claim is_decided_by(need, tests, source)

  if need.is_group() {
    group_needs_its_parts(source, need)
    prove every part in source.groups.all[need.index()] { is_decided_by(part, tests, source) } by {
      tests_decide_need(source, tests, groups, part)
    }
  }
}
