// The arithmetic of chances and costs, which orders compiled campaigns and patches alike.

import ./sampler { Tally }

pub const branch_steps: F32 = 1.0

// Calling a group's routine takes about as long as this many branches.
pub const call_steps: F32 = 30.0

// A part is ranked as if it decided its group at least this often, which is about as seldom as the
// samples can show. So parts that have never decided it still go in order of cost.
const min_chance_to_decide: F32 = 0.002

// Something is usual if it's false at most this often.
const max_chance_of_exception: F32 = 0.25

// How likely something is to be true, and the steps that it's expected to take to find out.
pub data Forecast { chance: F32, steps: F32 }

// This leaves out the test's protectors. `guess` gives its chance if it has no samples.
pub inline fn Forecast.of_test(tally: Tally, guess: fn() -> F32) -> Forecast {
  if tally.is_empty() { return Forecast { chance: guess(), steps: 1.0 } }
  Forecast { chance: F32(tally.chance()), steps: F32(tally.mean_steps()) }
}

// Forecasts trying some needs until one isn't met. It supposes that they're independent.
pub inline fn Forecast.of_sequence<T: Copy>(
  needs: [T],
  forecast_of: fn(T) -> Forecast,
) -> Forecast {
  var all = Forecast { chance: 1.0, steps: 0.0 }
  for need in needs {
    next = forecast_of(need)
    all.steps += all.chance * next.steps
    all.chance *= next.chance
  }

  all
}

// This has no branch, since sorting asks it of needs that may be negated or not.
pub inline fn Forecast.negated_if(self, is_negated: Bool) -> Forecast {
  Forecast { ..self, chance: (F32(Int(is_negated)) - @chance).abs() }
}

// If a group is usually true, its parts are usually all tried.
pub inline fn is_usual(chance: F32) -> Bool { 1.0 - chance <= max_chance_of_exception }

// A group ends at its first false part, so a part's rank is what it costs for each time that it
// settles the matter. Trying the parts in ascending order of rank gives the lowest expected cost.
pub inline fn rank_of(steps: F32, chance_to_decide: F32) -> F32 {
  steps / max(chance_to_decide, min_chance_to_decide)
}
