// Keeps what each slot is likely to cost, and how likely it is to be true.
//
// A slot is only worked out once for a request, so its sharers divide that cost between them.
// They're the users that reach it on the same request.

import ./catalog { Catalog }
import ./forecast { Forecast, branch_steps, call_steps }
import ./need { Need, Slot }
import ./sampler { Tally }

// A machine of up to this many campaigns and groups has too few paths for opening them to matter.
const max_small_machine = 128

// A slot that takes more steps than this is costly. All of a cheaper one's users share it.
const max_cheap_steps: F32 = 16.0

// What a slot costs before its users divide that.
pub data Cost {
  work: F32,
  full_steps: F32,      // What it would cost if it tried all its inputs, and shared none of them.
  is_discounted: Bool,  // It's costly and has several users, or the same goes for an input.
}

pub data Price { cost: Cost, sharers: F32 }

// What one user pays at the start of a path, where the branch is shared too.
pub fn Price.leading_steps(self) -> F32 { (branch_steps + @cost.work) / @sharers }

// How best to start a path with a slot, or with its opposite.
pub data Lead {
  steps: F32,
  opposite_steps: F32,
  leading_part: u32? = none,         // Where a part is that leads better than its whole "and".
  is_worth_forking: Bool = false,    // Its opposite is an "or" that saves time by forking.
  is_ordered_as_path: Bool = false,  // Its first part is chosen as a path's leader would be.
}

// The slot leads as a whole, whichever way it's needed.
pub fn Lead.whole(price: Price) -> Lead {
  Lead { steps: price.leading_steps(), opposite_steps: price.leading_steps() }
}

pub type Estimates {
  // These have an item for each slot, and are filled in from the first.
  forecasts: List<Forecast> = [],  // The steps are what one user pays, with a branch of its own.
  costs: List<Cost> = [],
  leads: List<Lead> = [],

  sharers: Map<Slot, F32>,  // For the slots that aren't shared by all of their users.
  pub readonly all_tests_steps: F32 = 0.0,
  pub readonly share_guessed: F32 = 0.0,  // The share of the tests that have no samples yet.
  pub readonly is_small: Bool,
}

pub fn Estimates.new(catalog: Catalog) -> Estimates {
  size = catalog.campaign_count() + catalog.slot_count() - catalog.test_count
  var estimates = Estimates { sharers: Map(), is_small: size <= max_small_machine }
  estimates.forecasts.reserve_exact(catalog.slot_count())
  estimates.costs.reserve_exact(catalog.slot_count())
  estimates.leads.reserve_exact(catalog.slot_count())
  estimates
}

// Forgets everything but the slots' sharers.
pub fn Estimates.start_again(edit self, catalog: Catalog) {
  self = Estimates { ..Estimates.new(catalog), sharers: replace(edit @sharers, Map()) }
}

// This has no effect on the slot's price until the estimates are made again.
pub fn Estimates.set_sharers(edit self, slot: Size, count: F32) { @sharers[Slot(slot)] = count }

pub fn Estimates.next_slot(self) -> Size { @forecasts.size }

pub fn Estimates.add_test(edit self, tally: Tally, catalog: Catalog) {
  test = @next_slot()
  own = Forecast.of_test(tally, () => guessed_chance(test, catalog))
  @all_tests_steps += branch_steps + own.steps
  if tally.is_empty() { @share_guessed += 1.0 / F32(catalog.test_count) }

  work = @in_sequence(catalog.inputs_of(test)).steps + own.steps
  price = @price_next_slot(work, own.steps, catalog)
  @add(own.chance, price, Lead.whole(price))
}

// Until a test has been sampled, the best clue is that campaigns tend to ask about what's common.
// That means little if there are only a few campaigns, so then the guess stays at a half.
fn guessed_chance(test: Size, catalog: Catalog) -> F32 {
  share = catalog.mentions_of(test) / F32(max(catalog.campaign_count(), 1))
  min(share + 8.0 / F32(catalog.campaign_count() + 1), 0.5)
}

// Prices the next slot, which is a group, given a forecast of trying its parts.
pub inline fn Estimates.price_next_group(self, all_parts: Forecast, catalog: Catalog) -> Price {
  @price_next_slot(call_steps + all_parts.steps, 0.0, catalog)
}

inline fn Estimates.price_next_slot(self, work: F32, test_steps: F32, catalog: Catalog) -> Price {
  slot = @next_slot()
  var full_steps = branch_steps + test_steps, is_discounted = false
  for input in catalog.inputs_of(slot) {
    full_steps += @full_steps(input.slot())
    is_discounted = is_discounted | @is_discounted(input.slot())
  }

  cost = Cost {
    work,

    // An input may be counted many times over, but nothing costs more than the whole catalog.
    full_steps: min(full_steps, @all_tests_steps + F32(catalog.inputs.items.size + 1)),
    is_discounted: is_discounted or (full_steps > max_cheap_steps and catalog.users[slot] > 1),
  }

  Price { cost, sharers: @sharers_given(cost, slot, catalog) }
}

pub inline fn Estimates.add(edit self, chance: F32, price: Price, lead: Lead) {
  @forecasts.push(Forecast { chance, steps: branch_steps + price.cost.work / price.sharers })
  @costs.push(price.cost)
  @leads.push(lead)
}

pub inline fn Estimates.sharers_of(self, slot: Size, catalog: Catalog) -> F32 {
  @sharers_given(@costs[slot], slot, catalog)
}

inline fn Estimates.sharers_given(self, cost: Cost, slot: Size, catalog: Catalog) -> F32 {
  if cost.is_discounted and @sharers.get(Slot(slot)) is some(known) { return known }
  F32(max(catalog.users[slot], 1))
}

pub inline fn Estimates.forecast_of(self, need: Need) -> Forecast {
  @forecasts[need.slot()].negated_if(need.is_negated())
}

pub inline fn Estimates.chance_of(self, need: Need) -> F32 { @forecast_of(need).chance }

pub inline fn Estimates.in_sequence(self, needs: [Need]) -> Forecast {
  Forecast.of_sequence(needs, need => @forecast_of(need))
}

pub fn Estimates.steps_of_all(self, needs: [Need]) -> F32 {
  needs.sum(need => @forecasts[need.slot()].steps)
}

// Returns what a branch on a slot costs if it's the only one.
pub fn Estimates.unshared_steps(self, slot: Size) -> F32 { branch_steps + @costs[slot].work }

pub inline fn Estimates.full_steps(self, slot: Size) -> F32 { @costs[slot].full_steps }
pub inline fn Estimates.is_costly(self, slot: Size) -> Bool { @full_steps(slot) > max_cheap_steps }
pub inline fn Estimates.is_discounted(self, slot: Size) -> Bool { @costs[slot].is_discounted }

pub inline fn Estimates.steps_as_leader(self, need: Need) -> F32 {
  lead = @leads[need.slot()]
  if need.is_negated() { lead.opposite_steps } else { lead.steps }
}

// Returns the position of a part that's a better leader than its whole "and", if it has one.
pub fn Estimates.leading_part(self, need: Need) -> u32? {
  if need.is_negated() { none } else { @leads[need.slot()].leading_part }
}

pub fn Estimates.is_worth_forking(self, need: Need) -> Bool {
  need.is_negated() & @leads[need.slot()].is_worth_forking
}

pub fn Estimates.is_ordered_as_path(self, group: Size) -> Bool { @leads[group].is_ordered_as_path }
