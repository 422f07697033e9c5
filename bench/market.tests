import sieve { Outcome }
import tasks
import ../tests/limits { amount_used, is_done_within }

fn some_orders(machine: Machine<PageTest>) -> List<List<PageTest>> {
  List.filled_by(100, campaign => machine.test_order(Campaign(campaign)))
}

test "20,000 campaigns match as their rules say, before, during and after a reordering" {
  set_time_limit(120s)
  var rng = random.new(2)
  rules = List.filled_by(20_000, _ => random_rule(edit rng))
  var machine = machine_for(rules, Options { sample_every: 1, reorder_every: 30 })
  first_orders = some_orders(machine)

  // A reordering of this many campaigns is spread over more than a thousand requests.
  for _ in 0..2000 {
    page = random_page(edit rng)
    expect machine.find_matches(test => test.run(page)) == plain_matches(rules, page)
  }

  expect some_orders(machine) != first_orders
}

// Returns the tests that each of 600 requests runs, in order, on a new machine.
fn tests_run_in_small_market() -> List<List<PageTest>> {
  var rng = random.new(3)
  rules = List.filled_by(1000, _ => random_rule(edit rng))
  var machine = machine_for(rules, Options { sample_every: 16, reorder_every: 100 })
  List.filled_by(600, _ => {
    page = random_page(edit rng)
    var tests = List<PageTest>()
    _ = machine.find_matches(test => {
      tests.push(test)
      test.run(page)
    })

    tests
  })
}

test "the same requests run the same tests in the same order, through several reorderings" {
  expect tests_run_in_small_market() == tests_run_in_small_market()
}

fn steps_for(edit machine: Machine<PageTest>, requests: [Page]) -> Int {
  var steps = 0
  for page in requests {
    _ = machine.find_matches(test => {
      outcome = test.run(page)
      steps += outcome.steps
      outcome
    })
  }

  steps
}

test "reordering halves the steps that a market's tests take" {
  var rng = random.new(4)
  rules = List.filled_by(5000, _ => random_rule(edit rng))
  requests = List.filled_by(1000, _ => random_page(edit rng))
  var machine = machine_for(rules, Options { reorder_every: none })

  // A new machine's guesses suit this market, so it's first misled by a round of samples.
  for _ in 0..64 { _ = machine.find_matches(_ => Outcome { passed: true }) }
  machine.reorder()

  before = steps_for(edit machine, requests)
  machine.reorder()
  expect steps_for(edit machine, requests) < before / 2
}

// A plain walk is too slow for all the requests, so it checks the one after each change.
test "20,000 campaigns match as their present rules say, with a change every 100 requests" {
  set_time_limit(480s)
  var rng = random.new(5)
  rules = List.filled_by(20_000, _ => random_rule(edit rng))
  var machine = machine_for(rules, Options {}), desk = Desk.new(rules)
  for request in 0..200_000 {
    if request % 100 == 0 { desk.next_change().apply(edit machine) }
    page = random_page(edit rng, request / 50_000)
    matches = machine.find_matches(test => test.run(page))
    if request % 100 == 0 { expect matches == desk.plain_matches(page) }
  }
}

test "a change takes under a hundredth of a build, and nothing stalls for a tenth of one" {
  set_time_limit(120s)
  var rng = random.new(6)
  rules = List.filled_by(20_000, _ => random_rule(edit rng))
  var desk = Desk.new(rules)
  changes = List.filled_by(2000, _ => desk.next_change())
  requests = List.filled_by(100, _ => random_page(edit rng))
  built = machine_for(rules, Options {})

  // This is under two thirds of the build's time, so the bounds below are stricter than the rule's.
  build_time = amount_used(:time, () => { _ = machine_for(rules, Options {}) }) * 7 / 12

  expect is_done_within(build_time * changes.size / 100, :time, () => {
    var machine = copy built
    for change in changes { change.apply(edit machine) }
  })

  // These requests are enough for two reorderings.
  tasks.isolated(limits: tasks.Limits { cpu: :per_slice(1us * build_time / 10) }, () => {
    var machine = copy built
    for request in 0..20_000 {
      if request % 10 == 0 { changes[request / 10].apply(edit machine) }
      _ = machine.find_matches(test => test.run(requests[request % 100]))
      _ = tasks.sleep(1ms)
    }
  })
}

test "20,000 campaigns match as before, with a report every 100 requests" {
  set_time_limit(480s)
  var rng = random.new(7)
  rules = List.filled_by(20_000, _ => random_rule(edit rng))
  var plain = machine_for(rules, Options {}), asked = machine_for(rules, Options {})
  for request in 0..200_000 {
    page = random_page(edit rng, request / 50_000)
    matches = if request % 100 == 0 {
      asked.find_matches_with_report(Campaign(rng.below(20_000)), test => test.run(page)).0
    } else {
      asked.find_matches(test => test.run(page))
    }

    expect matches == plain.find_matches(test => test.run(page))
  }

  expect some_orders(asked) == some_orders(plain)
}

test "2,000 requests with reports take under a quarter as long as 200,000 without" {
  set_time_limit(120s)
  var rng = random.new(8)
  built = machine_for(List.filled_by(20_000, _ => random_rule(edit rng)), Options {})
  requests = List.filled_by(2000, _ => (random_page(edit rng), Campaign(rng.below(20_000))))
  with_reports = amount_used(:time, () => {
    var machine = copy built
    for (page, campaign) in requests {
      _ = machine.find_matches_with_report(campaign, test => test.run(page))
    }
  })

  // This asks for a sixth, which is stricter than the rule.
  expect not is_done_within(with_reports * 6, :time, () => {
    var machine = copy built
    for at in 0..200_000 {
      _ = machine.find_matches(test => test.run(requests[at % 2000].0))
    }
  })
}
