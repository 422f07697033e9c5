test "each round samples every test once, in even batches" (test_count: u8, extra: u8) {
  period = Int(extra) + 1
  var sampler = Sampler.new(test_count, period), counts = List.filled(test_count, 0)
  for round in 1..=3 {
    for _ in 0..period {
      (start, end) = sampler.next_batch()
      expect end - start <= Int(test_count).ceil_div(period)
      for test in start..end { counts[test] += 1 }
    }

    expect counts.all(count => count == round)
  }
}

test "a test is sampled on both kinds of request when they alternate" {
  var sampler = Sampler.new(1, 2)
  for request in 0..400 {
    if sampler.next_batch() == (0, 1) { sampler.record(0, request % 2 == 0, 1) }
  }

  expect 0.4 < sampler.tallies[0].chance() < 0.6
}

test "the longest period doesn't overflow" {
  var sampler = Sampler.new(1000, Int.max_value())
  (start, end) = sampler.next_batch()
  expect start == end
}

test "a tally forgets old traffic" {
  var tally = Tally.new()
  for _ in 0..10_000 { tally.record(true, 100) }
  expect tally.chance() > 0.99 and tally.mean_steps() == 100.0

  for _ in 0..1000 { tally.record(false, 2) }
  expect tally.chance() < 0.01 and tally.mean_steps() < 3.0
}

test "a rota samples each of its groups once in its rounds" (count: u8, period: u8, rounds: u8) {
  rota = Rota { groups: List.filled(count, Slot(0)), rounds: Int(rounds) % 20 + 1 }
  var sampler = Sampler.new(1, Int(period) + 1), counts = List.filled(count, 0)
  for _ in 0..rota.rounds * (Int(period) + 1) {
    _ = sampler.next_batch()
    (start, end) = sampler.groups_in_batch(rota)
    for at in start..end { counts[at] += 1 }
  }

  expect counts.all(samples => samples == 1)
}

test "a group that's seldom sampled forgets old traffic in fewer samples" {
  var sampler = Sampler.new(0, 1)
  for sample in 0..1040 { sampler.record_group(0, sample < 1000, Rota { rounds: 100 }) }
  expect sampler.tallies[0].chance() < 0.05
}
