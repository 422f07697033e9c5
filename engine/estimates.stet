// Works out from the samples what each condition is likely to cost and how likely it is to be true,
// and so which should be tried first. It supposes that tests pass independently of each other.

import ./condition { Condition }
import ./graph { Graph }
import ./sampler { Tally }

const branch_steps = 1.0

// "(a or b) and c" can fork into the paths "a, c" and "b, c". Few campaigns have the same list of
// topics, but many have each topic, so this lets them share far more. To keep the code small, a
// campaign has at most this many paths.
pub const max_paths = 16

// A fork tries every alternative, even after one has passed. So an "or" only forks if it's this
// unlikely to be true, which means that they would usually all be tried anyway.
const max_chance_to_fork = 0.25

// A condition is only worked out once for a request, so its users divide that cost between them.
data Estimate {
  chance: F64,
  steps: F64,          // What one user pays, with a branch of its own.
  leading_steps: F64,  // What it pays at the start of a path, where the branch is shared too.
}

fn Estimate.new(chance: F64, work: F64, users: Size) -> Estimate {
  share = if users == 0 { 0.0 } else { 1.0 / F64(users) }
  Estimate {
    chance,
    steps: branch_steps + work * share,
    leading_steps: (branch_steps + work) * share,
  }
}

// These are filled in from the bottom of the graph up: first the tests, and then the groups.
pub type Estimates { tests: List<Estimate> = [], groups: List<Estimate> = [] }

pub fn Estimates.new() -> Estimates { Estimates {} }

pub fn Estimates.add_test(edit self, tally: Tally, protectors: [Condition], users: Size) {
  (_, protectors_steps) = @in_sequence(protectors)
  @tests.push(Estimate.new(tally.chance(), protectors_steps + tally.mean_steps(), users))
}

pub fn Estimates.add_group(edit self, parts: [Condition], users: Size) {
  (chance, steps) = @in_sequence(parts)
  @groups.push(Estimate.new(chance, steps, users))
}

// A group ends at its first false part, so this is what a part costs for each time that it settles
// the matter. Trying the parts in ascending order of it gives the lowest expected cost.
pub fn Estimates.steps_per_decision(self, part: Condition) -> F64 {
  estimate = @of(part)
  estimate.steps / (1.0 - estimate.chance)
}

// Returns the position of the part that saves the most steps by moving to the start of a path, or 0
// if none saves any. There it's cheaper, and whenever it fails it skips the parts that it overtook.
pub fn Estimates.best_leader(self, parts: [Condition], graph: Graph) -> Size {
  var best: Size = 0, best_saving = 0.0, chance_of_reaching = 1.0, steps_before = 0.0
  for at, part in parts {
    estimate = @of(part)
    steps_here = chance_of_reaching * estimate.steps
    saving = steps_here + (1.0 - estimate.chance) * steps_before - @leading_steps(part, graph)
    if saving > best_saving { (best, best_saving) = (at, saving) }
    steps_before += steps_here
    chance_of_reaching *= estimate.chance
  }

  best
}

pub fn Estimates.is_worth_forking(self, condition: Condition, graph: Graph) -> Bool {
  condition.is_negated()
    and 1 < graph.parts_of(condition).size <= max_paths
    and @of(condition).chance <= max_chance_to_fork
}

fn Estimates.leading_steps(self, condition: Condition, graph: Graph) -> F64 {
  unforked = @of(condition).leading_steps
  if not @is_worth_forking(condition, graph) { return unforked }
  min(unforked, graph.parts_of(condition).sum(part => @of(part).leading_steps))
}

// Returns the chance that these conditions are all true, and the steps to try them until one isn't.
fn Estimates.in_sequence(self, conditions: [Condition]) -> (F64, F64) {
  var chance = 1.0, steps = 0.0
  for condition in conditions {
    estimate = @of(condition)
    steps += chance * estimate.steps
    chance *= estimate.chance
  }

  (chance, steps)
}

fn Estimates.of(self, condition: Condition) -> Estimate {
  plain = if condition.is_group() { @groups[condition.index()] } else { @tests[condition.index()] }
  if condition.is_negated() { Estimate { ..plain, chance: 1.0 - plain.chance } } else { plain }
}
