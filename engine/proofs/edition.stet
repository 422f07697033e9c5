// How an edition's program and patches cover its roster between them.

part of edition

// The matcher was made for these conditions, from a graph that may have grown since.
pub spec fn is_made_for<T: Test>(
  running: Matcher<T>,
  compiled: [Condition],
  from: Graph,
  source: LabeledGraph<T>,
) -> Bool {
  running.catalog.stands_for(from, compiled)
    and from.has_all(compiled)
    and source.graph.extends(from)
    and running.history().tests.is_prefix_of(source.all_tests())
}

// Only an active campaign has a patch, and it does have one unless it was compiled as it now is.
spec fn are_covered(
  entries: Map<Campaign, Entry>,
  compiled: [Condition],
  patched: Map<Campaign, Patch>,
) -> Bool {
  compiled.size <= entries.size
    and (every campaign, patch in patched {
      entries.get(campaign) == Entry { condition: patch.condition }
    })
    and every place, entry in entries.entry_list() {
      if entry.value.state == :active {
        patched.has(entry.key)
          or (place < compiled.size and compiled[place] == entry.value.condition)
      }
    }
}

// These are the places whose compiled conditions are true of the request.
spec fn are_accepted<T: Test>(
  places: [u32],
  compiled: [Condition],
  source: Graph,
  known: History<T>,
) -> Bool {
  every tests: Truths {
    every place: u32 {
      if known.allows(tests) {
        places.has(place)
          == (place < compiled.size and holds(source.groups.all, compiled[place], tests))
      }
    }
  }
}

// These are the active campaigns whose present conditions are true of the request.
spec fn are_matches<T: Test>(matches: [Campaign], present: Roster<T>, known: History<T>) -> Bool {
  every tests: Truths {
    every campaign: Campaign {
      if known.allows(tests) {
        matches.has(campaign)
          == (present.entries.get(campaign) is some(entry)
            and entry.state == :active
            and holds(present.conditions.graph.groups.all, entry.condition, tests))
      }
    }
  }
}

// The program's claims are about its own slots. This restates them for the graph's tests.
proof fn program_answers_for_graph<T: Test>(running: Edition<T>, places: [u32]) {
  spec found = running.matcher.interpreter.answers
  spec slots = running.matcher.catalog

  require found.are_right(slots),
    every truths: Truths {
      every place: u32 {
        if found.allow(truths, slots) { places.has(place) == slots.suits(place, truths) }
      }
    }

  claim are_answers(found.of_tests(), found.history)
  claim are_accepted(places, running.compiled, running.roster.conditions.graph, found.history)

  graph.later_groups_change_nothing(
    running.compiled_from.groups.all, running.roster.conditions.graph.groups.all,
  )
  prove every tests: Truths {
    if found.history.allows(tests) {
      (every test, answer in found.of_tests() {
        answer == unknown or (answer == passed) == tests.is_true(test)
      })
        and every place: u32 {
          places.has(place)
            == (place < running.compiled.size
              and holds(running.compiled_from.groups.all, running.compiled[place], tests))
        }
    }
  } by {
    tests_have_slots(running, tests)
  }
}

proof fn tests_have_slots<T: Test>(running: Edition<T>, tests: Truths) {
  spec found = running.matcher.interpreter.answers
  spec slots = running.matcher.catalog

  require found.history.allows(tests)

  claim any truths: Truths {
    found.allow(truths, slots)
      and (every test in 0..slots.test_count { truths.is_true(test) == tests.is_true(test) })
      and every place, condition in running.compiled {
        slots.suits(place, truths) == holds(running.compiled_from.groups.all, condition, tests)
      }
  }

  prove every truths: Truths {
    if every test in 0..slots.test_count { truths.is_true(test) == tests.is_true(test) } {
      found.history.allows(truths)
    }
  }
}

// The walker finishes a request, and so has its whole history, unless the second pass is skipped.
spec fn Edition.history(self) -> History<T> {
  if @is_as_built { @matcher.history() } else { @patches.walker.history }
}

// The latest request's answers still stand, so more of its tests can be tried.
pub spec fn Edition.can_carry_on(self) -> Bool {
  earlier = @matcher.interpreter.answers.of_tests()
  if @is_as_built { return are_answers(earlier, @matcher.history()) }
  @patches.walker.is_sound(Scene { source: @roster.conditions, orders: @patches.orders, earlier })
}

// This restates a request's claims for the caller's tests.
proof fn matches_are_the_callers<T: Test>(running: Edition<T>, matches: [Campaign]) {
  spec source = running.roster.conditions

  require is_ascending(matches), source.are_tests_of(running.history())
  require are_matches(matches, running.roster, running.history())

  claim running.has_matched(matches)

  labeled_graph.runs_are_safe(source, running.history())
  prove every passing: List<T> {
    if could_pass(running.runs(), passing) {
      every campaign: Campaign {
        matches.has(campaign) == running.roster.suits(campaign, passing)
      }
    }
  } by {
    labeled_graph.slots_stand_for_tests(source, running.history(), passing)
  }
}

// These two restate what an order claims, for the caller's tests.
proof fn slots_decide_campaign<T: Test>(
  running: Edition<T>,
  campaign: Campaign,
  place: Size,
  slots: Set<Size>,
  tests: [T],
) {
  spec source = running.roster.conditions
  spec listed = running.matcher.catalog

  require compiled_place(campaign, running.roster.entries, running.compiled) == place
  require every slot in slots {
    slot < listed.test_count and tests.has(source.all_tests()[slot])
  }

  require compiled_order.is_decided_by(place, slots, listed)

  claim running.roster.is_decided_by(campaign, tests)

  groups = running.compiled_from.groups.all
  wanted = running.compiled[place]
  prove every a: Truths {
    every b: Truths {
      if every slot in slots { a.is_true(slot) == b.is_true(slot) } {
        holds(groups, wanted, a) == holds(groups, wanted, b)
      }
    }
  }

  prove every passing: List<T> {
    running.roster.is_true(campaign, passing) == holds(groups, wanted, source.truths(passing))
  }

  prove every passing: List<T> {
    every slot in slots {
      source.truths(passing).is_true(slot) == passing.has(source.all_tests()[slot])
    }
  }
}

proof fn indexes_decide_campaign<T: Test>(
  present: Roster<T>,
  campaign: Campaign,
  indexes: Set<Size>,
  tests: [T],
) {
  spec source = present.conditions

  require present.entries.get(campaign) is some(entry)
    and patch_order.is_decided_by(entry.condition, indexes, source.graph)
  require every index in indexes {
    index < source.tests.size and tests.has(source.all_tests()[index])
  }

  claim present.is_decided_by(campaign, tests)
}

// A report that has all of a campaign's tests is enough to say whether the campaign matched.
pub proof fn report_agrees<T: Test>(
  running: Edition<T>,
  matches: [Campaign],
  made: Report<T>,
  campaign: Campaign,
  tests: [T],
) {
  require running.has_matched(matches), made.is_right(tests, running.runs())
  require running.roster.state(campaign) != :active or running.roster.is_decided_by(campaign, tests)
  claim every passing: List<T> {
    if report.agree(made.lines, passing) {
      matches.has(campaign) == running.roster.suits(campaign, passing)
    }
  }

  prove every actual: List<T> {
    every passing: List<T> {
      if could_pass(made.runs, actual) and report.agree(made.lines, passing) {
        every test in tests { actual.has(test) == passing.has(test) }
      }
    }
  }
}
