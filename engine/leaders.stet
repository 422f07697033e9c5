// Picks the need that starts a path, which is called its leader.
//
// All the paths with the same leader share that branch, so the best isn't always the first by rank.

import ./catalog { Catalog, fits_in_path }
import ./estimates { Estimates, Price }
import ./forecast { Forecast, branch_steps, call_steps }
import ./need { Need }

// Opening a path, once its leader is met, takes a little longer. Without that, a size that opens
// thousands of paths on every request would seem a better leader than their rare topics.
const opening_steps: F32 = 40.0

// A leader is charged at most this much for the times that it opens a path, so that only cheap
// tests move ahead to save them.
const max_opening_charge: F32 = 8.0

// Guesses can tell a common leader from a rare one, but not two rare ones apart. So this much of a
// guessed chance isn't charged for.
const guessing_error: F32 = 0.1

// Returns the position of the need that saves the most steps by moving to the start of a path.
// There it's cheaper, and whenever it fails it skips the needs that it overtook. `need_at` gives
// them in order of rank.
pub inline fn find_best(count: Size, need_at: fn(Size) -> Need, estimates: Estimates) -> Size {
  claim result == 0 or result < count

  var best: Size = 0, best_saving = -F32.infinity()
  var chance_of_reaching = F32(1), steps_before = F32(0)
  for at in 0..count {
    need = need_at(at)
    own = estimates.forecast_of(need)
    steps_here = chance_of_reaching * own.steps
    steps_there = estimates.steps_as_leader(need) + steps_to_open(own.chance, estimates)
    saving = steps_here + (1.0 - own.chance) * steps_before - steps_there
    if saving > best_saving { (best, best_saving) = (at, saving) }
    steps_before += steps_here
    chance_of_reaching *= own.chance
  }

  best
}

// What an "and" pays at the start of a path, and where the part is that leads for it, if one does.
pub data Start { steps: F32, leading_part: u32? = none }

// An "and" can lead as a whole, or let its first part lead. The others are then copied into the
// path if they fit, and otherwise the group is called. `first` is that part's position, if it's
// known.
pub inline fn best_start(
  group: Size,
  all_parts: Forecast,
  first: u32?,
  price: Price,
  catalog: Catalog,
  estimates: Estimates,
) -> Start {
  whole = Start { steps: price.leading_steps() }
  if not catalog.is_wanted(group) { return whole }

  parts = catalog.inputs_of(group)
  fits = fits_in_path(parts.size)
  at = first else {
    return if fits { Start { steps: min(whole.steps, all_parts.steps) } } else { whole }
  }

  leader = estimates.forecast_of(parts[at])
  var rest = all_parts.steps - leader.steps
  if not fits {
    rest = leader.chance * branch_steps + (leader.chance * call_steps + rest) / price.sharers
  }

  in_vain = steps_to_open(max(leader.chance - all_parts.chance, 0.0), estimates)
  steps = estimates.steps_as_leader(parts[at]) / price.sharers + rest + in_vain
  if steps >= whole.steps { whole } else { Start { steps, leading_part: at } }
}

// Returns what a path is charged for being opened this often.
inline fn steps_to_open(chance: F32, estimates: Estimates) -> F32 {
  if estimates.is_small { return 0.0 }
  charged = chance - estimates.share_guessed * guessing_error
  (charged * opening_steps).clamp(0.0, max_opening_charge)
}
