// Estimates each group from its parts. It puts them in order, allows for a long list's own samples,
// and then weighs the ways that the group could start a path.

import ./catalog { Catalog }
import ./estimates { Estimates, Lead }
import ./forecast { Forecast, is_usual }
import ./forks
import ./leaders
import ./long_lists { Shortlist, is_long_list }
import ./need { Need }
import ./sampler { Rota, Tally }
import ./sorting

pub type GroupEstimator { to_sample: Shortlist = Shortlist.new(), stack: List<Need> = [] }

// What comes of trying a group's parts in their best order.
type Arrangement {
  all_parts: Forecast,
  is_path: Bool,       // Its first part is chosen as a path's leader would be.
  first: u32? = none,  // Where that part is among its inputs, if it may lead for the group.
}

pub fn GroupEstimator.new() -> GroupEstimator { GroupEstimator {} }

// Adds the estimates' next slot, which has to be a group.
pub fn GroupEstimator.add_next(
  edit self,
  tallies: [Tally],
  catalog: Catalog,
  edit estimates: Estimates,
) {
  group = estimates.next_slot()
  parts = catalog.inputs_of(group)
  arranged = @arrange(parts, catalog.is_wanted(group), estimates)
  all_parts = @allow_for_samples(group, parts, arranged.all_parts, tallies, estimates)
  price = estimates.price_next_group(all_parts, catalog)
  if parts.size <= 1 {
    return estimates.add(all_parts.chance, price, Lead.whole(price))
  }

  as_and = leaders.best_start(group, all_parts, arranged.first, price, catalog, estimates)
  forked = forks.steps_if_worthwhile(group, all_parts, catalog, estimates)
  whole = price.leading_steps()
  estimates.add(all_parts.chance, price, Lead {
    steps: as_and.steps,
    opposite_steps: if forked is some(steps) { min(whole, steps) } else { whole },
    leading_part: as_and.leading_part,
    is_worth_forking: forked is not none,
    is_ordered_as_path: arranged.is_path,
  })
}

// Returns the long lists to sample, once all the groups have been added.
pub fn GroupEstimator.rota(self, estimates: Estimates) -> Rota {
  @to_sample.rota(estimates.all_tests_steps, list => estimates.full_steps(list))
}

// Sorting is most of the work, so it's skipped where the order makes little difference to the cost.
inline fn GroupEstimator.arrange(
  edit self,
  parts: [Need],
  is_wanted: Bool,
  estimates: Estimates,
) -> Arrangement {
  as_listed = estimates.in_sequence(parts)
  is_long = is_long_list(parts.size)
  if is_usual(as_listed.chance) {
    return Arrangement { all_parts: as_listed, is_path: is_wanted and not is_long }
  }

  // A long list whose parts are all likely, such as a block list, has none that would lead well.
  is_path =
    is_wanted and (not is_long or parts.any(part => not is_usual(estimates.chance_of(part))))
  unsorted = if is_path and is_long { best_then_rest(parts, as_listed, estimates) } else { none }
  unsorted else @sorted(parts, as_listed, is_path, estimates)
}

// Moves just the best part to the front. Returns none unless the rest are then usually all tried.
inline fn best_then_rest(parts: [Need], as_listed: Forecast, estimates: Estimates) -> Arrangement? {
  at = try sorting.find_best(parts, estimates)
  (before, after) = (estimates.in_sequence(parts[..at]), estimates.in_sequence(parts[at + 1..]))
  if not is_usual(before.chance * after.chance) { return none }

  best = estimates.forecast_of(parts[at])
  steps = best.steps + best.chance * (before.steps + after.steps)
  Arrangement { all_parts: Forecast { ..as_listed, steps }, is_path: false, first: u32(at) }
}

inline fn GroupEstimator.sorted(
  edit self,
  parts: [Need],
  as_listed: Forecast,
  is_path: Bool,
  estimates: Estimates,
) -> Arrangement {
  @stack.clear()
  sorting.push_in_order(edit @stack, parts, is_path, estimates)
  @stack.reverse()
  Arrangement {
    all_parts: Forecast { ..as_listed, steps: estimates.in_sequence(@stack).steps },
    is_path,
    first: if is_path { parts.find(@stack[0]).map(at => u32(at)) } else { none },
  }
}

// Corrects a long list's forecast by its samples, and sees that it gets more if it needs them.
inline fn GroupEstimator.allow_for_samples(
  edit self,
  group: Size,
  parts: [Need],
  by_parts: Forecast,
  tallies: [Tally],
  estimates: Estimates,
) -> Forecast {
  if not is_long_list(parts.size) { return by_parts }

  @to_sample.consider(group, by_parts, estimates.share_guessed > 0.0)
  tally = tallies.get(group) else return by_parts
  long_lists.corrected(by_parts, tally, () => estimates.steps_of_all(parts))
}
