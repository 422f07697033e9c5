// Checks that protectors run first, whatever protects what.

import random
import sieve { Builder, Campaign, Options, Outcome, Test }
import sim
import tasks
import ./world { random_requests, random_world, trace_of }

test "whatever protects what, matches are right, protectors lead and no test runs twice" (
  seed: u32,
) {
  var rng = random.new(seed)
  world = random_world(edit rng)
  var machine = world.machine()
  for request in random_requests(edit rng, world) + random_requests(edit rng, world) {
    if rng.chance(0.03) { machine.reorder() }
    traced = trace_of(edit machine, request)
    expect traced.matches == world.plain_matches(request)
    world.expect_safe_order(traced.tests_run, number => request[number].passed)
  }

  for campaign in 0..machine.campaign_count() {
    order = machine.test_order(Campaign(campaign)).map(probe => probe.number)
    world.expect_safe_order(order, _ => true)
  }
}

test "two machines that get the same requests run the same tests in the same order" (seed: u32) {
  var rng = random.new(seed)
  world = random_world(edit rng)
  var first = world.machine(), second = world.machine()
  for request in random_requests(edit rng, world) + random_requests(edit rng, world) {
    expect trace_of(edit first, request) == trace_of(edit second, request)
  }

  for campaign in 0..first.campaign_count() {
    expect first.test_order(Campaign(campaign)) == second.test_order(Campaign(campaign))
  }
}

// Each link is protected by the one before it, and the first by `last`, if there is one.
data Link { number: Size, last: Size? = none }

Link is Test {
  fn protectors(self) -> List<Link> {
    if @number > 0 { return [Link { ..self, number: @number - 1 }] }
    if @last is some(number) { [Link { ..self, number }] } else { [] }
  }
}

test "a chain of 5,000 protectors runs in order, up to the first that fails" {
  var builder = Builder<Link>.new(), run_count = 0
  last = builder.passes(Link { number: 5000 })
  is_added_later = each(false, true)
  if not is_added_later { builder.add_campaign(last) }
  options = Options { sample_every: 1, reorder_every: 1 }
  var machine = if is_added_later {
    Builder<Link>.new().build(options)
  } else {
    builder.build(options)
  }

  if is_added_later { machine.add_campaign(last, builder) }
  failing = each(0, 1, 4999, 5000, 5001)
  matches = machine.find_matches(link => {
    expect link.number == run_count
    run_count += 1
    Outcome { passed: link.number != failing }
  })

  expect run_count == min(failing + 1, 5001) and matches == if failing > 5000 { [0] } else { [] }
}

test "a report follows a chain of 5,000 protectors, up to the first that fails" {
  var builder = Builder<Link>.new(), run_count = 0
  never_true = builder.any_of([])
  builder.add_campaign(builder.all_of([never_true, builder.passes(Link { number: 5000 })]))
  var machine = builder.build()
  failing = each(0, 4999, 5001)
  (matches, report) = machine.find_matches_with_report(0, link => {
    expect link.number == run_count
    run_count += 1
    Outcome { passed: link.number != failing }
  })

  expect matches.is_empty() and run_count == min(failing + 1, 5001)
  expect report.map(line => (Int(line.test.number), line.passed))
    == List.filled_by(5001, number => (number, number < failing))
}

test "protectors that lead back to themselves are refused" {
  sim.allow_panics(1)
  link = Link { number: 0, last: each(0, 3) }
  expect tasks.isolated(() => {
    var builder = Builder<Link>.new()
    _ = builder.passes(link)
  }) fails _
}
