// Helpers for tests that measure some work, by running it under limits.

import sim
import tasks

// These are in microseconds and bytes. A test's CPU time is counted in steps, so it's the same on
// any computer.
pub type Resource = time | memory

pub fn is_done_within(amount: Int, resource: Resource, work: fn()) -> Bool {
  limits = match resource {
    :time => tasks.Limits { cpu: :total(1us * amount) }
    :memory => tasks.Limits { memory: amount }
  }

  sim.allow_panics(1000)
  tasks.isolated(limits: limits, () => { work() }) catch tasks.StopReport(report) {
    expect if resource is :time { report.reason is :cpu } else { report.reason is :memory }
    return false
  }

  true
}

// Returns an amount that the work is done within, which is at most an eighth too much.
pub fn amount_used(resource: Resource, work: fn()) -> Int {
  // A limit on memory doesn't notice the first 32 KB or so.
  var amount = if resource is :memory { 64 << 10 } else { 64 }
  while not is_done_within(amount, resource, work) { amount *= 2 }
  for cut in [amount / 4, amount / 8, amount / 16] {
    if is_done_within(amount - cut, resource, work) { amount -= cut }
  }

  amount
}
