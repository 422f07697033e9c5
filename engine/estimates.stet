// Works out from the samples what each condition is likely to cost and how likely it is to be true,
// and so which should be tried first. It supposes that tests pass independently of each other.

import ./condition { Condition }
import ./sampler { Tally }

const branch_steps = 1.0

// A part that's shared within a condition is counted each time that it's used, so a cost can double
// at every level of nesting. This keeps it finite, since infinity times 0 can't be sorted.
const max_steps = 1.0e100

pub data Estimate { chance: F64, steps: F64 }

// These are filled in from the bottom of the graph up: first the tests, and then the groups.
pub type Estimates { tests: List<Estimate> = [], groups: List<Estimate> = [] }

pub fn Estimates.new() -> Estimates { Estimates {} }

pub fn Estimates.add_test(edit self, tally: Tally, protectors: [Condition]) {
  steps = @in_sequence(protectors).steps + tally.mean_steps()
  @tests.push(Estimate { chance: tally.chance(), steps })
}

pub fn Estimates.add_group(edit self, parts: [Condition]) { @groups.push(@in_sequence(parts)) }

pub fn Estimates.of(self, condition: Condition) -> Estimate {
  plain = if condition.is_group() { @groups[condition.index()] } else { @tests[condition.index()] }
  if condition.is_negated() { Estimate { ..plain, chance: 1.0 - plain.chance } } else { plain }
}

// A group ends at its first false part, so this is what a part costs for each time that it settles
// the matter. Trying the parts in ascending order of it gives the lowest expected cost.
pub fn Estimates.steps_per_decision(self, part: Condition) -> F64 {
  estimate = @of(part)
  estimate.steps / (1.0 - estimate.chance)
}

// The estimate for a branch that tries these conditions in order, until one is false.
fn Estimates.in_sequence(self, conditions: [Condition]) -> Estimate {
  var chance = 1.0, steps = branch_steps
  for condition in conditions {
    estimate = @of(condition)
    steps += chance * estimate.steps
    chance *= estimate.chance
  }

  Estimate { chance, steps: min(steps, max_steps) }
}
