// Works out from the samples what each condition is likely to cost and how likely it is to be true,
// and so which should be tried first. It supposes that tests pass independently of each other,
// except in a long list, which is sampled as a whole.

import ./catalog { Catalog, fits_in_path }
import ./forecast { Forecast, branch_steps, call_steps, is_usual }
import ./forks
import ./leaders
import ./long_lists { Shortlist, is_long_list }
import ./need { Need, Slot }
import ./sampler { Rota, Tally }
import ./sorting

// A machine of up to this many campaigns and groups has too few paths for opening them to matter.
const max_small_machine = 128

// A slot that takes more steps than this is costly. All of a cheaper one's users share it.
const max_cheap_steps: F32 = 16.0

// A condition is only worked out once for a request, so its sharers divide that cost between them.
// They're the users that reach it on the same request.
data Estimate {
  chance: F32,
  steps: F32,  // What one user pays, with a branch of its own.
  leading_steps: F32,  // What it pays at the start of a path, where the branch is shared too.
  split_steps: F32 = F32.infinity(),  // What a group pays there if its first part leads for it.

  // What its opposite pays there, if that's an "or" that forks.
  forked_steps: F32 = F32.infinity(),
}

// What a slot costs before its users divide that. Sorting doesn't read this, so it's kept apart.
data Cost {
  work: F32,
  full_steps: F32,      // What it would cost if it tried all its inputs, and shared none of them.
  is_discounted: Bool,  // It's costly and has several users, or the same goes for an input.
  start: Start = Start {},
}

// How a group's order starts.
data Start {
  is_path: Bool = false,  // Its first part is chosen as a path's leader would be.
  first: u32? = none,     // Where that part is among its inputs, if it may lead for the group.
}

pub type Estimates {
  // These have an item for each slot, and are filled in from the first.
  slots: List<Estimate> = [],
  costs: List<Cost> = [],

  sharers: Map<Slot, F32>,  // For the slots that aren't shared by all of their users.
  lists_to_sample: Shortlist = Shortlist.new(),
  all_tests_steps: F32 = 0.0,
  pub readonly share_guessed: F32 = 0.0,  // The share of the tests that have no samples yet.
  pub readonly is_small: Bool,
  scratch: List<Need> = [],
}

pub fn Estimates.new(catalog: Catalog) -> Estimates {
  size = catalog.campaign_count() + catalog.slot_count() - catalog.test_count
  var estimates = Estimates { sharers: Map(), is_small: size <= max_small_machine }
  estimates.slots.reserve_exact(catalog.slot_count())
  estimates.costs.reserve_exact(catalog.slot_count())
  estimates
}

// Forgets everything but the slots' sharers.
pub fn Estimates.start_again(edit self, catalog: Catalog) {
  self = Estimates { ..Estimates.new(catalog), sharers: replace(edit @sharers, Map()) }
}

// This has no effect on the slot's price until the estimates are made again.
pub fn Estimates.set_sharers(edit self, slot: Size, count: F32) { @sharers[Slot(slot)] = count }

pub inline fn Estimates.sharers_of(self, slot: Size, catalog: Catalog) -> F32 {
  if @is_discounted(slot) and @sharers.get(Slot(slot)) is some(known) { return known }
  F32(max(catalog.users[slot], 1))
}

pub inline fn Estimates.is_costly(self, slot: Size) -> Bool {
  @costs[slot].full_steps > max_cheap_steps
}

pub inline fn Estimates.is_discounted(self, slot: Size) -> Bool { @costs[slot].is_discounted }

pub fn Estimates.add_test(edit self, tally: Tally, catalog: Catalog) {
  test = @slots.size
  own = Forecast.of_test(tally, () => guessed_chance(test, catalog))
  @all_tests_steps += branch_steps + own.steps
  if tally.is_empty() { @share_guessed += 1.0 / F32(catalog.test_count) }
  @add_slot(own.chance, @in_sequence(catalog.inputs_of(test)).steps + own.steps, own.steps, catalog)
}

// Until a test has been sampled, the best clue is that campaigns tend to ask about what's common.
// That means little if there are only a few campaigns, so then the guess stays at a half.
fn guessed_chance(test: Size, catalog: Catalog) -> F32 {
  share = catalog.mentions_of(test) / F32(max(catalog.campaign_count(), 1))
  min(share + 8.0 / F32(catalog.campaign_count() + 1), 0.5)
}

pub fn Estimates.add_group(edit self, tallies: [Tally], catalog: Catalog) {
  group = @slots.size
  parts = catalog.inputs_of(group)
  var (forecast, start) = @in_best_order(parts, catalog.is_wanted(group))
  if is_long_list(parts.size) {
    @lists_to_sample.consider(group, forecast, @share_guessed > 0.0)
    if tallies.get(group) is some(tally) {
      forecast = long_lists.corrected(forecast, tally, () => @steps_of_all(parts))
    }
  }

  (chance, work) = (forecast.chance, forecast.steps)
  @add_slot(chance, call_steps + work, 0.0, catalog)
  if parts.size <= 1 { return }

  @costs[group].start = start
  if catalog.is_wanted(group) {
    @slots[group].split_steps = @steps_if_split(group, work, catalog)
  }

  if forks.steps_if_worthwhile(group, forecast, catalog, self) is some(steps) {
    @slots[group].forked_steps = steps
  }
}

// Forecasts a group's parts, and says how they start.
inline fn Estimates.in_best_order(edit self, parts: [Need], is_wanted: Bool) -> (Forecast, Start) {
  as_listed = @in_sequence(parts)
  chance = as_listed.chance
  is_short = not is_long_list(parts.size)

  // If the parts are usually all tried, their order makes little difference to the cost.
  if is_usual(chance) {
    return (as_listed, Start { is_path: is_wanted and is_short })
  }

  // A long list whose parts are all likely, such as a block list, has none that would lead well.
  is_path = is_wanted and (is_short or parts.any(part => not is_usual(@chance_of(part))))

  // A long list needn't be sorted if its parts are usually all tried once the best is met.
  if is_path and not is_short and sorting.find_best(parts, self) is some(best) {
    (before, after) = (@in_sequence(parts[..best]), @in_sequence(parts[best + 1..]))
    if is_usual(before.chance * after.chance) {
      first = @forecast_of(parts[best])
      steps = first.steps + first.chance * (before.steps + after.steps)
      return (Forecast { chance, steps }, Start { first: u32(best) })
    }
  }

  var sorted = @scratch.take()
  sorted.clear()
  sorting.push_in_order(edit sorted, parts, is_path, self)
  sorted.reverse()
  first = if is_path { parts.find(sorted[0]).map(at => u32(at)) } else { none }
  @scratch = sorted
  (Forecast { chance, steps: @in_sequence(@scratch).steps }, Start { is_path, first })
}

// Returns what it costs to start a path with a group's first part. The others are then copied into
// the path if they fit, and otherwise the group is called.
inline fn Estimates.steps_if_split(self, group: Size, work: F32, catalog: Catalog) -> F32 {
  parts = catalog.inputs_of(group)
  fits = fits_in_path(parts.size)
  first = @costs[group].start.first else return if fits { work } else { F32.infinity() }
  leader = parts[first]
  chance = @chance_of(leader)
  sharers = @sharers_of(group, catalog)
  var rest = work - @slots[leader.slot()].steps
  if not fits {
    rest = chance * branch_steps + (chance * call_steps + rest) / sharers
  }

  in_vain = leaders.steps_to_open(max(chance - @slots[group].chance, 0.0), self)
  @steps_as_leader(leader) / sharers + rest + in_vain
}

inline fn Estimates.add_slot(edit self, chance: F32, work: F32, test_steps: F32, catalog: Catalog) {
  slot = @slots.size
  var full_steps = branch_steps + test_steps, is_discounted = false
  for input in catalog.inputs_of(slot) {
    full_steps += @costs[input.slot()].full_steps
    is_discounted = is_discounted | @is_discounted(input.slot())
  }

  @costs.push(Cost {
    work,

    // An input may be counted many times over, but nothing costs more than the whole catalog.
    full_steps: min(full_steps, @all_tests_steps + F32(catalog.inputs.items.size + 1)),
    is_discounted: is_discounted or (full_steps > max_cheap_steps and catalog.users[slot] > 1),
  })

  sharers = @sharers_of(slot, catalog)
  @slots.push(Estimate {
    chance,
    steps: branch_steps + work / sharers,
    leading_steps: (branch_steps + work) / sharers,
  })
}

pub fn Estimates.rota(self) -> Rota {
  @lists_to_sample.rota(@all_tests_steps, list => @costs[list].full_steps)
}

pub inline fn Estimates.forecast_of(self, need: Need) -> Forecast {
  estimate = @slots[need.slot()]
  Forecast { chance: estimate.chance, steps: estimate.steps }.negated_if(need.is_negated())
}

pub inline fn Estimates.chance_of(self, need: Need) -> F32 { @forecast_of(need).chance }

// Returns what a branch on a slot costs if it's the only one.
pub fn Estimates.unshared_steps(self, slot: Size) -> F32 { branch_steps + @costs[slot].work }

pub fn Estimates.is_worth_forking(self, need: Need) -> Bool {
  need.is_negated() & @slots[need.slot()].forked_steps.is_finite()
}

// Returns the position of a part that's a better leader than its whole "and", if it has one.
pub fn Estimates.leading_part(self, need: Need) -> u32? {
  estimate = @slots[need.slot()]
  if need.is_negated() or estimate.split_steps >= estimate.leading_steps { return none }
  @costs[need.slot()].start.first
}

pub fn Estimates.is_ordered_as_path(self, group: Size) -> Bool { @costs[group].start.is_path }

pub inline fn Estimates.steps_as_leader(self, need: Need) -> F32 {
  estimate = @slots[need.slot()]
  min(
    estimate.leading_steps,
    if need.is_negated() { estimate.forked_steps } else { estimate.split_steps },
  )
}

pub fn Estimates.steps_of_all(self, needs: [Need]) -> F32 {
  needs.sum(need => @slots[need.slot()].steps)
}

inline fn Estimates.in_sequence(self, needs: [Need]) -> Forecast {
  Forecast.of_sequence(needs, need => @forecast_of(need))
}
