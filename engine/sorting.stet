// Sorts compiled needs by their ranks, so that the cheap, decisive ones are tried first.

import ./estimates { Estimates }
import ./forecast { rank_of }
import ./leaders
import ./need { Need }

// Up to this many needs are sorted by insertion, without a branch that depends on their ranks.
const max_inserted_keys = 16

// Pushes needs that must all be met on a stack, so that the first to try is on top. `is_path` says
// that they start a path.
pub inline fn push_in_order(
  edit stack: List<Need>,
  needs: [Need],
  is_path: Bool,
  estimates: Estimates,
) {
  // Reordering never loses or adds a part.
  claim is_pushed(stack, old stack, needs)

  if needs.size > max_inserted_keys {
    var sorted = needs.map(need => sort_key(need, estimates))
    spec unsorted = sorted
    prove needs_in(unsorted) == needs
    sorted.sort()
    return push_sorted(edit stack, sorted, is_path, estimates)
  }

  var keys = [u64(0); max_inserted_keys]
  for count, need in needs {
    invariant is_permutation(needs_in(keys[..count]), needs[..count])

    insert_key(edit keys, count, sort_key(need, estimates))
  }

  push_sorted(edit stack, keys[..needs.size], is_path, estimates)
}

// Returns the position of the need that has the lowest rank, without sorting the others.
pub inline fn find_best(needs: [Need], estimates: Estimates) -> Size? {
  needs.find_min_by(need => sort_key(need, estimates))
}

// The stack has just these needs, in some order, on top of what it had before.
pub spec fn is_pushed(stack: [Need], before: [Need], needs: [Need]) -> Bool {
  stack.size == before.size + needs.size
    and stack[..before.size] == before
    and is_permutation(stack[before.size..], needs)
}

inline fn insert_key(edit keys: [u64; max_inserted_keys], count: Size, new_key: u64) {
  require count < max_inserted_keys
  claim is_permutation(
    needs_in(keys[..count + 1]),
    needs_in(old keys[..count]) + [need_in(new_key)],
  )

  spec all = keys[..count] + [new_key]
  var key = new_key
  for at in 0..count {
    invariant is_permutation(keys[..count] + [key], all)

    (keys[at], key) = (min(keys[at], key), max(keys[at], key))
  }

  keys[count] = key
  prove is_permutation(keys[..count + 1], all)
  proof permutation_map(keys[..count + 1], all, each => need_in(each))
}

inline fn push_sorted(edit stack: List<Need>, keys: [u64], is_path: Bool, estimates: Estimates) {
  claim is_pushed(stack, old stack, needs_in(keys))

  if keys.is_empty() { return }
  spec before = stack
  spec needs = needs_in(keys)
  leader = if is_path {
    leaders.find_best(keys.size, at => need_in(keys[at]), estimates)
  } else {
    0
  }

  for at in reverse 1..keys.size {
    invariant is_pushed(stack, before, needs.without(leader)[at - 1..])

    stack.push(need_in(keys[at - Int(at <= leader)]))
  }

  stack.push(need_in(keys[leader]))
}

fn need_in(key: u64) -> Need { Need { number: u32.wrap(key) } }
spec fn needs_in(keys: [u64]) -> [Need] { keys.map(key => need_in(key)) }

// Ties go by the needs' numbers, so that all groups agree on which of two parts comes first.
inline fn sort_key(need: Need, estimates: Estimates) -> u64 {
  claim need_in(result) == need

  opposite = estimates.forecast_of(need.negated())
  rank = rank_of(opposite.steps, opposite.chance)
  (u64(rank.bits()) << 32) | u64(need.number)  // Positive floats sort as their bits do.
}
