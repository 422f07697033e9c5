// Works out from the samples what each condition is likely to cost and how likely it is to be true,
// and so which should be tried first. It supposes that tests pass independently of each other,
// except in a long list, which is sampled as a whole.

import ./catalog { Catalog, fits_in_path }
import ./forecast { Forecast, branch_steps, call_steps, is_usual, rank_of }
import ./long_lists { Shortlist, is_long_list }
import ./need { Need, Slot }
import ./sampler { Rota, Tally }

// Opening a path, once its leader is met, takes a little longer. Without that, a size that opens
// thousands of paths on every request would seem a better leader than their rare topics.
const opening_steps: F32 = 40.0

// A leader is charged at most this much for the times that it opens a path, so that only cheap
// tests move ahead to save them.
const max_opening_charge: F32 = 8.0

// Guesses can tell a common leader from a rare one, but not two rare ones apart. So this much of a
// guessed chance isn't charged for.
const guessing_error: F32 = 0.1

// A machine of up to this many campaigns and groups has too few paths for opening them to matter.
const max_small_machine = 128

// "(a or b) and c" can fork into the paths "a, c" and "b, c". Few campaigns have the same list of
// topics, but many have each topic, so this lets them share far more. To keep the code small, a
// campaign has at most this many paths, unless they come from an "or" that takes few rows in all.
pub const max_paths = 16

// A list of up to this many needs is sorted without a branch that depends on their ranks.
const max_short_list = 16

// A slot that takes more steps than this is costly. All of a cheaper one's users share it.
const max_cheap_steps: F32 = 16.0

// A condition is only worked out once for a request, so its sharers divide that cost between them.
// They're the users that reach it on the same request.
data Estimate {
  chance: F32,
  steps: F32,  // What one user pays, with a branch of its own.
  leading_steps: F32,  // What it pays at the start of a path, where the branch is shared too.
  split_steps: F32 = F32.infinity(),  // What a group pays there if its first part leads for it.

  // What its opposite pays there, if that's an "or" that forks.
  forked_steps: F32 = F32.infinity(),
}

// What a slot costs before its users divide that. Sorting doesn't read this, so it's kept apart.
data Cost {
  work: F32,
  full_steps: F32,      // What it would cost if it tried all its inputs, and shared none of them.
  is_discounted: Bool,  // It's costly and has several users, or the same goes for an input.
  start: Start = Start {},
}

// How a group's order starts.
data Start {
  is_path: Bool = false,  // Its first part is chosen as a path's leader would be.
  first: u32? = none,     // Where that part is among its inputs, if it may lead for the group.
}

pub type Estimates {
  // These have an item for each slot, and are filled in from the first.
  slots: List<Estimate> = [],
  costs: List<Cost> = [],

  sharers: Map<Slot, F32>,  // For the slots that aren't shared by all of their users.
  lists_to_sample: Shortlist = Shortlist.new(),
  all_tests_steps: F32 = 0.0,
  share_guessed: F32 = 0.0,  // The share of the tests that have no samples yet.
  is_small: Bool,
  scratch: List<Need> = [],
}

pub fn Estimates.new(catalog: Catalog) -> Estimates {
  size = catalog.campaign_count() + catalog.slot_count() - catalog.test_count
  var estimates = Estimates { sharers: Map(), is_small: size <= max_small_machine }
  estimates.slots.reserve_exact(catalog.slot_count())
  estimates.costs.reserve_exact(catalog.slot_count())
  estimates
}

// Forgets everything but the slots' sharers.
pub fn Estimates.start_again(edit self, catalog: Catalog) {
  self = Estimates { ..Estimates.new(catalog), sharers: replace(edit @sharers, Map()) }
}

// This has no effect on the slot's price until the estimates are made again.
pub fn Estimates.set_sharers(edit self, slot: Size, count: F32) { @sharers[Slot(slot)] = count }

pub inline fn Estimates.sharers_of(self, slot: Size, catalog: Catalog) -> F32 {
  if @is_discounted(slot) and @sharers.get(Slot(slot)) is some(known) { return known }
  F32(max(catalog.users[slot], 1))
}

pub inline fn Estimates.is_costly(self, slot: Size) -> Bool {
  @costs[slot].full_steps > max_cheap_steps
}

pub inline fn Estimates.is_discounted(self, slot: Size) -> Bool { @costs[slot].is_discounted }

pub fn Estimates.add_test(edit self, tally: Tally, catalog: Catalog) {
  test = @slots.size
  own = Forecast.of_test(tally, () => guessed_chance(test, catalog))
  @all_tests_steps += branch_steps + own.steps
  if tally.is_empty() { @share_guessed += 1.0 / F32(catalog.test_count) }
  @add_slot(own.chance, @in_sequence(catalog.inputs_of(test)).steps + own.steps, own.steps, catalog)
}

// Until a test has been sampled, the best clue is that campaigns tend to ask about what's common.
// That means little if there are only a few campaigns, so then the guess stays at a half.
fn guessed_chance(test: Size, catalog: Catalog) -> F32 {
  share = catalog.mentions_of(test) / F32(max(catalog.campaign_count(), 1))
  min(share + 8.0 / F32(catalog.campaign_count() + 1), 0.5)
}

pub fn Estimates.add_group(edit self, tallies: [Tally], catalog: Catalog) {
  group = @slots.size
  parts = catalog.inputs_of(group)
  var (forecast, start) = @in_best_order(parts, catalog.is_wanted(group))
  if is_long_list(parts.size) {
    @lists_to_sample.consider(group, forecast, @share_guessed > 0.0)
    if tallies.get(group) is some(tally) {
      forecast = long_lists.corrected(forecast, tally, () => @steps_of_all(parts))
    }
  }

  (chance, work) = (forecast.chance, forecast.steps)
  @add_slot(chance, call_steps + work, 0.0, catalog)
  if parts.size <= 1 { return }

  @costs[group].start = start
  if catalog.is_wanted(group) {
    @slots[group].split_steps = @steps_if_split(group, work, catalog)
  }

  if parts.size <= max_paths or catalog.forks_into_few_rows(group) {
    forked_steps = parts.sum(part => @steps_as_leader(part.negated()))
    if is_usual(chance)
        or @saves_calls(parts, work, catalog)
        or forked_steps + @repeats(parts, chance) * F32(catalog.users[group]) < work {
      @slots[group].forked_steps = forked_steps
    }
  }
}

// Forecasts a group's parts, and says how they start.
inline fn Estimates.in_best_order(edit self, parts: [Need], is_wanted: Bool) -> (Forecast, Start) {
  as_listed = @in_sequence(parts)
  chance = as_listed.chance
  is_short = not is_long_list(parts.size)

  // If the parts are usually all tried, their order makes little difference to the cost.
  if is_usual(chance) {
    return (as_listed, Start { is_path: is_wanted and is_short })
  }

  // A long list whose parts are all likely, such as a block list, has none that would lead well.
  is_path = is_wanted and (is_short or parts.any(part => not is_usual(@chance_of(part))))

  // A long list needn't be sorted if its parts are usually all tried once the best is met.
  if is_path and not is_short and parts.find_min_by(part => @sort_key(part)) is some(best) {
    (before, after) = (@in_sequence(parts[..best]), @in_sequence(parts[best + 1..]))
    if is_usual(before.chance * after.chance) {
      first = @forecast_of(parts[best])
      steps = first.steps + first.chance * (before.steps + after.steps)
      return (Forecast { chance, steps }, Start { first: u32(best) })
    }
  }

  var sorted = @scratch.take()
  sorted.clear()
  @push_in_order(edit sorted, parts, is_path)
  sorted.reverse()
  first = if is_path { parts.find(sorted[0]).map(at => u32(at)) } else { none }
  @scratch = sorted
  (Forecast { chance, steps: @in_sequence(@scratch).steps }, Start { is_path, first })
}

// Returns what it costs to start a path with a group's first part. The others are then copied into
// the path if they fit, and otherwise the group is called.
inline fn Estimates.steps_if_split(self, group: Size, work: F32, catalog: Catalog) -> F32 {
  parts = catalog.inputs_of(group)
  fits = fits_in_path(parts.size)
  first = @costs[group].start.first else return if fits { work } else { F32.infinity() }
  leader = parts[first]
  chance = @chance_of(leader)
  sharers = @sharers_of(group, catalog)
  var rest = work - @slots[leader.slot()].steps
  if not fits {
    rest = chance * branch_steps + (chance * call_steps + rest) / sharers
  }

  in_vain = @steps_to_open(max(chance - @slots[group].chance, 0.0))
  @steps_as_leader(leader) / sharers + rest + in_vain
}

inline fn Estimates.add_slot(edit self, chance: F32, work: F32, test_steps: F32, catalog: Catalog) {
  slot = @slots.size
  var full_steps = branch_steps + test_steps, is_discounted = false
  for input in catalog.inputs_of(slot) {
    full_steps += @costs[input.slot()].full_steps
    is_discounted = is_discounted | @is_discounted(input.slot())
  }

  @costs.push(Cost {
    work,

    // An input may be counted many times over, but nothing costs more than the whole catalog.
    full_steps: min(full_steps, @all_tests_steps + F32(catalog.inputs.items.size + 1)),
    is_discounted: is_discounted or (full_steps > max_cheap_steps and catalog.users[slot] > 1),
  })

  sharers = @sharers_of(slot, catalog)
  @slots.push(Estimate {
    chance,
    steps: branch_steps + work / sharers,
    leading_steps: (branch_steps + work) / sharers,
  })
}

pub fn Estimates.rota(self) -> Rota {
  @lists_to_sample.rota(@all_tests_steps, list => @costs[list].full_steps)
}

inline fn Estimates.forecast_of(self, need: Need) -> Forecast {
  estimate = @slots[need.slot()]
  Forecast { chance: estimate.chance, steps: estimate.steps }.negated_if(need.is_negated())
}

pub inline fn Estimates.chance_of(self, need: Need) -> F32 { @forecast_of(need).chance }

// Returns what a branch on a slot costs if it's the only one.
pub fn Estimates.unshared_steps(self, slot: Size) -> F32 { branch_steps + @costs[slot].work }

pub fn Estimates.is_worth_forking(self, need: Need) -> Bool {
  need.is_negated() & @slots[need.slot()].forked_steps.is_finite()
}

// Returns the position of a part that's a better leader than its whole "and", if it has one.
pub fn Estimates.leading_part(self, need: Need) -> u32? {
  estimate = @slots[need.slot()]
  if need.is_negated() or estimate.split_steps >= estimate.leading_steps { return none }
  @costs[need.slot()].start.first
}

pub fn Estimates.is_ordered_as_path(self, group: Size) -> Bool { @costs[group].start.is_path }

// Returns what a path is charged for being opened this often.
inline fn Estimates.steps_to_open(self, chance: F32) -> F32 {
  if @is_small { return 0.0 }
  ((chance - @share_guessed * guessing_error) * opening_steps).clamp(0.0, max_opening_charge)
}

inline fn Estimates.steps_as_leader(self, need: Need) -> F32 {
  estimate = @slots[need.slot()]
  min(
    estimate.leading_steps,
    if need.is_negated() { estimate.forked_steps } else { estimate.split_steps },
  )
}

fn Estimates.steps_of_all(self, needs: [Need]) -> F32 {
  needs.sum(need => @slots[need.slot()].steps)
}

// A fork opens a row for each alternative that's true. Returns how many that is, after the first.
fn Estimates.repeats(self, parts: [Need], chance_of_none: F32) -> F32 {
  parts.sum(part => @chance_of(part.negated())) - (1.0 - chance_of_none)
}

// A likely "or" that has a group in it still forks if the alternatives that it would have skipped
// cost less than calling it does.
fn Estimates.saves_calls(self, parts: [Need], work: F32, catalog: Catalog) -> Bool {
  parts.any(part => catalog.is_group(part.slot())) and @steps_of_all(parts) - work <= call_steps
}

// Pushes needs that must all be met on a stack, so that the first to try is on top. `is_path` says
// that they start a path.
pub inline fn Estimates.push_in_order(self, edit stack: List<Need>, needs: [Need], is_path: Bool) {
  // Reordering never loses or adds a part.
  claim is_pushed(stack, old stack, needs)

  if needs.size > max_short_list {
    var sorted = needs.map(need => @sort_key(need))
    spec unsorted = sorted
    prove needs_in(unsorted) == needs
    sorted.sort()
    return @push_sorted(edit stack, sorted, is_path)
  }

  var keys = [u64(0); max_short_list]
  for count, need in needs {
    invariant is_permutation(needs_in(keys[..count]), needs[..count])

    insert_key(edit keys, count, @sort_key(need))
  }

  @push_sorted(edit stack, keys[..needs.size], is_path)
}

// The stack has just these needs, in some order, on top of what it had before.
pub spec fn is_pushed(stack: [Need], before: [Need], needs: [Need]) -> Bool {
  stack.size == before.size + needs.size
    and stack[..before.size] == before
    and is_permutation(stack[before.size..], needs)
}

inline fn insert_key(edit keys: [u64; max_short_list], count: Size, new_key: u64) {
  require count < max_short_list
  claim is_permutation(
    needs_in(keys[..count + 1]),
    needs_in(old keys[..count]) + [need_in(new_key)],
  )

  spec all = keys[..count] + [new_key]
  var key = new_key
  for at in 0..count {
    invariant is_permutation(keys[..count] + [key], all)

    (keys[at], key) = (min(keys[at], key), max(keys[at], key))
  }

  keys[count] = key
  prove is_permutation(keys[..count + 1], all)
  proof permutation_map(keys[..count + 1], all, each => need_in(each))
}

inline fn Estimates.push_sorted(self, edit stack: List<Need>, keys: [u64], is_path: Bool) {
  claim is_pushed(stack, old stack, needs_in(keys))

  if keys.is_empty() { return }
  spec before = stack
  spec needs = needs_in(keys)
  leader = if is_path { @best_leader(keys) } else { 0 }
  for at in reverse 1..keys.size {
    invariant is_pushed(stack, before, needs.without(leader)[at - 1..])

    stack.push(need_in(keys[at - Int(at <= leader)]))
  }

  stack.push(need_in(keys[leader]))
}

fn need_in(key: u64) -> Need { Need { number: u32.wrap(key) } }
spec fn needs_in(keys: [u64]) -> [Need] { keys.map(key => need_in(key)) }

// Ties go by the needs' numbers, so that all groups agree on which of two parts comes first.
inline fn Estimates.sort_key(self, need: Need) -> u64 {
  claim need_in(result) == need

  rank = rank_of(@slots[need.slot()].steps, @chance_of(need.negated()))
  (u64(rank.bits()) << 32) | u64(need.number)  // Positive floats sort as their bits do.
}

// Returns the position of the need that saves the most steps by moving to the start of a path.
// There it's cheaper, and whenever it fails it skips the needs that it overtook.
inline fn Estimates.best_leader(self, keys: [u64]) -> Size {
  claim result == 0 or result < keys.size

  var best: Size = 0, best_saving = -F32.infinity()
  var chance_of_reaching = F32(1), steps_before = F32(0)
  for at, key in keys {
    need = need_in(key)
    chance = @chance_of(need)
    steps_here = chance_of_reaching * @slots[need.slot()].steps
    steps_there = @steps_as_leader(need) + @steps_to_open(chance)
    saving = steps_here + (1.0 - chance) * steps_before - steps_there
    if saving > best_saving { (best, best_saving) = (at, saving) }
    steps_before += steps_here
    chance_of_reaching *= chance
  }

  best
}

inline fn Estimates.in_sequence(self, needs: [Need]) -> Forecast {
  Forecast.of_sequence(needs, need => @forecast_of(need))
}
