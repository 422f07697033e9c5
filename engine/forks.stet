// Decides whether an "or" at the start of a path forks.
//
// "(a or b) and c" can fork into the paths "a, c" and "b, c". Few campaigns have the same list of
// topics, but many have each topic, so this lets them share far more. It also takes more code. So
// an "or" only forks if it passes all three of these checks, and otherwise it's called.
//
// 1. Forking it saves time. `steps_if_worthwhile` decides that once, for all of its users.
// 2. Its campaign has room for the paths. `choose` decides that as each path is planned.
// 3. Its campaign doesn't repeat it too often. `call_repeated_lists` decides that last, since the
//    repeats can only be counted once all of the campaign's paths are known.

import ./catalog { Catalog }
import ./estimates { Estimates }
import ./forecast { Forecast, call_steps, is_usual }
import ./need { Need }
import ./path { Path, differ_only_in_forks }

// A campaign has at most this many paths, unless they come from an "or" that takes few rows in all.
const max_paths = 16

// Forking an "or" takes a row for each alternative, each time that it's mentioned. A long one that
// would take more than this is called instead, and that one call serves all of its users.
const max_forked_rows: F32 = 65_536.0

// An "or" that the campaigns mention this seldom can fork wherever it is, and add little code.
const max_rare_mentions: F32 = 4.0

// In one campaign, a list may take this many rows for each of its tests and each path that it
// leads.
const max_rows_each = 16

// Returns what the opposite of a group would pay as a leader if it forked, or none if that isn't
// worth doing. `all_parts` forecasts trying the group's parts in order.
pub inline fn steps_if_worthwhile(
  group: Size,
  all_parts: Forecast,
  catalog: Catalog,
  estimates: Estimates,
) -> F32? {
  parts = catalog.inputs_of(group)
  if parts.size > max_paths and not takes_few_rows(group, catalog) { return none }

  // A fork tries every alternative, even after one has passed. That costs little if the "or" is
  // unlikely to be true, since they would usually all be tried anyway.
  steps = parts.sum(part => estimates.steps_as_leader(part.negated()))
  is_worthwhile = is_usual(all_parts.chance)
    or saves_calls(parts, all_parts, catalog, estimates)
    or steps + extra_rows(parts, all_parts, estimates) * F32(catalog.users[group]) < all_parts.steps

  // An estimate can overflow, if conditions that share their parts nest deeply enough.
  if is_worthwhile and steps.is_finite() { steps } else { none }
}

// A likely "or" that has a group in it still forks if the alternatives that it would have skipped
// cost less than calling it does.
fn saves_calls(parts: [Need], all_parts: Forecast, catalog: Catalog, estimates: Estimates) -> Bool {
  parts.any(part => catalog.is_group(part.slot()))
    and estimates.steps_of_all(parts) - all_parts.steps <= call_steps
}

// A fork opens a row for each alternative that's true. Returns how many that is, after the first.
fn extra_rows(parts: [Need], all_parts: Forecast, estimates: Estimates) -> F32 {
  parts.sum(part => estimates.chance_of(part.negated())) - (1.0 - all_parts.chance)
}

fn takes_few_rows(group: Size, catalog: Catalog) -> Bool {
  catalog.mentions_of(group) * F32(catalog.inputs_of(group).size) <= max_forked_rows
}

// How many paths one path may still become, and whether it came from a fork itself.
pub type Allowance { paths: Int, has_forked: Bool }

pub fn Allowance.for_campaign() -> Allowance { Allowance { paths: max_paths, has_forked: false } }

pub fn Allowance.divided_among(self, alternatives: Size) -> Allowance {
  Allowance { paths: @paths / alternatives, has_forked: true }
}

// What becomes of a path's leader.
pub type Choice =
  | keep_whole
  | fork_into_rows   // It's an "or" of tests. It stays one path, and each test has a row for that.
  | fork_into_paths  // Each alternative starts a path of its own.

// `can_go_deeper` says whether the planner has any levels of nesting left.
pub inline fn choose(
  leader: Need,
  allowance: Allowance,
  can_go_deeper: Bool,
  catalog: Catalog,
  estimates: Estimates,
) -> Choice {
  slot = leader.slot()
  if not (estimates.is_worth_forking(leader)
      and has_room(slot, allowance, can_go_deeper, catalog)) {
    return :keep_whole
  }

  if catalog.has_only_tests(slot) { :fork_into_rows } else { :fork_into_paths }
}

// An "or" of tests adds no paths, however long it is. Any other may only outgrow the allowance if
// it's the campaign's first fork or is seldom mentioned, or else the paths would multiply.
inline fn has_room(
  slot: Size,
  allowance: Allowance,
  can_go_deeper: Bool,
  catalog: Catalog,
) -> Bool {
  size = catalog.parts_of(slot).size
  if size <= max(allowance.paths, 1) { return size > 1 }
  if not takes_few_rows(slot, catalog) { return false }

  catalog.has_only_tests(slot)
    or not allowance.has_forked
    or (can_go_deeper and catalog.mentions_of(slot) <= max_rare_mentions)
}

// Stops a list from forking if it's long and leads many of one campaign's paths, which are those
// from `start` on. It would take a row for each of its tests in each of those paths.
pub inline fn call_repeated_lists(edit paths: [Path], start: Size, catalog: Catalog) {
  claim differ_only_in_forks(paths, old paths) and paths[..start] == (old paths)[..start]
  claim every at, path in paths {
    if path.is_forked { (old paths)[at].is_forked }
  }

  if paths[start..].size <= max_rows_each { return }  // That's usual, and too few to matter.

  var repeats = Map<Need, Int>()
  for path in paths[start..] {
    if path.is_forked { repeats.increment(path.leader) }
  }

  for at in start..paths.size {
    count = repeats.get(paths[at].leader) else continue
    size = catalog.parts_of(paths[at].leader.slot()).size
    if count * size > max_rows_each * (count + size) { paths[at].is_forked = false }
  }
}
