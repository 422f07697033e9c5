// A long list is sampled as a whole, since its parts may well pass together. This says which lists
// are sampled, and what their samples change.

import ./forecast { Forecast }
import ./need { Slot }
import ./sampler { Rota, Tally }

// A group with more parts than this is a long list.
pub const max_independent_parts = 16

// Parts that go together can't decide a list more often than their chances add up to. So one that
// seems to be decided this seldom can't be far misjudged, and isn't sampled.
const max_chance_to_trust: F32 = 0.1

// In each round, the lists' samples may take this many more steps than the tests' samples do.
const extra_sample_steps: F32 = 8192.0

pub inline fn is_long_list(part_count: Size) -> Bool { part_count > max_independent_parts }

// Corrects what a list's parts suggest by its own samples. `steps_of_all` is what it costs to try
// every part, which happens whenever the list is true.
pub inline fn corrected(by_parts: Forecast, tally: Tally, steps_of_all: fn() -> F32) -> Forecast {
  if not is_in_doubt(by_parts) { return by_parts }
  chance = F32(tally.chance_with(by_parts.chance))
  Forecast { chance, steps: max(by_parts.steps, chance * steps_of_all()) }
}

inline fn is_in_doubt(by_parts: Forecast) -> Bool { 1.0 - by_parts.chance > max_chance_to_trust }

// The long lists that a program is to sample.
pub type Shortlist { lists: List<Slot> = [] }

pub fn Shortlist.new() -> Shortlist { Shortlist {} }

// While any test's chance is only a guess, no list's parts can be trusted.
pub fn Shortlist.consider(edit self, list: Size, by_parts: Forecast, has_guesses: Bool) {
  if is_in_doubt(by_parts) or has_guesses { @lists.push(Slot(list)) }
}

// A costly test may be in many lists, and sampling them all in each round would run it on every
// request. So they take turns.
pub fn Shortlist.rota(self, all_tests_steps: F32, steps_to_sample: fn(Slot) -> F32) -> Rota {
  steps = @lists.sum(steps_to_sample)
  rounds = (steps / (all_tests_steps + extra_sample_steps)).to_int() else panic("steps are finite")
  Rota { groups: @lists, rounds: rounds + 1 }
}
