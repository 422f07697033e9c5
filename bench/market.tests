fn some_orders(machine: Machine<PageTest>) -> List<List<PageTest>> {
  List.filled_by(100, campaign => machine.test_order(Campaign(campaign)))
}

test "20,000 campaigns match as their rules say, before, during and after a reordering" {
  set_time_limit(120s)
  var rng = random.new(2)
  rules = List.filled_by(20_000, _ => random_rule(edit rng))
  var machine = machine_for(rules, Options { sample_every: 1, reorder_every: 30 })
  first_orders = some_orders(machine)

  // A reordering of this many campaigns is spread over more than a thousand requests.
  for _ in 0..2000 {
    page = random_page(edit rng)
    expect machine.find_matches(test => test.run(page)) == plain_matches(rules, page)
  }

  expect some_orders(machine) != first_orders
}
