test "20,000 campaigns match as their rules say, before and after they're reordered" {
  set_time_limit(120s)
  var rng = random.new(2)
  rules = List.filled_by(20_000, _ => random_rule(edit rng))
  var machine = machine_for(rules, Options { sample_every: 1, reorder_every: 30 })
  for _ in 0..200 {
    page = random_page(edit rng)
    expect machine.find_matches(test => test.run(page)) == plain_matches(rules, page)
  }
}
