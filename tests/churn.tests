// Checks that a machine keeps up when changes never stop coming.

import random { Rng }
import sieve { Builder, Campaign, Condition, Machine, Options, Outcome, Test }
import sim
import ../pages { Page, PageTest, Topic }
import ./limits { amount_used }

type Check = a | b | shut | own(Int)

Check is Test {
  fn protectors(self) -> List<Check> { [] }
}

fn all_of<T: Test>(edit maker: Builder<T>, tests: [T]) -> Condition<T> {
  maker.all_of(tests.map(test => maker.passes(test)))
}

type Server { machine: Machine<Check>, own_count: Size, rng: Rng = random.new(1) }

// Campaign 0 is "a and b", and each of the others is "shut and a test of its own".
fn Server.new(others: Size, options: Options) -> Server {
  var builder = Builder<Check>.new()
  builder.add_campaign(all_of(edit builder, [Check.a, :b]))
  for number in 0..others {
    builder.add_campaign(all_of(edit builder, [Check.shut, :own(number)]))
  }

  Server { machine: builder.build(options), own_count: others }
}

// The new condition has a test that has never been seen.
fn Server.change(edit self, is_added: Bool) {
  var maker = Builder<Check>.new()
  wanted = all_of(edit maker, [Check.shut, :own(@own_count)])
  @own_count += 1
  if is_added {
    @machine.add_campaign(wanted, maker)
  } else {
    @machine.replace_condition(
      Campaign(@rng.between(1, @machine.campaign_count() - 1)),
      wanted,
      maker,
    )
  }
}

fn Server.serve(edit self, decisive: Check) {
  (is_rare, is_common) = (@rng.chance(0.02), @rng.chance(0.9))
  matches = @machine.find_matches(check => match check {
    :a | :b => Outcome { passed: if check == decisive { is_rare } else { is_common }, steps: 1000 }
    :shut => Outcome { passed: false }
    :own(_) => Outcome { passed: true }
  })

  expect matches == if is_rare and is_common { [0] } else { [] }
}

test "the order follows the traffic, with a change before every request" {
  set_time_limit(300s)
  var server = Server.new(20_000, Options {})
  for decisive in [Check.a, :b] {
    for _ in 0..60_000 {
      server.change(false)
      server.serve(decisive)
    }

    expect server.machine.test_order(0)[0] == decisive
  }
}

test "reorderings finish, even if changes come faster than requests could copy them" {
  set_time_limit(120s)
  var server = Server.new(1000, Options { sample_every: 1, reorder_every: 10 })
  is_added = each(false, true)
  for (decisive, requests) in [(Check.b, 300), (Check.a, 900)] {
    for _ in 0..requests {
      for _ in 0..20 { server.change(is_added) }
      server.serve(decisive)
    }

    expect server.machine.test_order(0)[0] == decisive
  }
}

fn memory_of<T: Test>(machine: Machine<T>) -> Int {
  sim.bytes_allocated(() => {
    var own = copy machine
    own.pause(Campaign(own.campaign_count() - 1)) catch _ {}
  })
}

test "the machine's own reorderings keep its memory from growing with the changes" {
  var server = Server.new(100, Options { reorder_every: 100 })
  sizes = [1000, 20_000].map(requests => {
    for _ in 0..requests {
      server.change(false)
      server.serve(:a)
    }

    memory_of(server.machine)
  })

  expect sizes[1] <= sizes[0] * 2
}

fn box_on(topic: Int) -> Page {
  Page { topics: [Topic(topic)], width: 300, height: 250, placement: :sidebar }
}

fn topic_and_box(edit maker: Builder<PageTest>, topic: Int) -> Condition<PageTest> {
  all_of(edit maker, [PageTest.topic(Topic(topic)), :size(300, 250)])
}

// Returns how long 1,000 requests for a topic take.
fn time_of(machine: Machine<PageTest>, topic: Int) -> Int {
  page = box_on(topic)
  amount_used(:time, () => {
    var own = copy machine
    for _ in 0..1000 { _ = own.find_matches(test => test.run(page)) }
  })
}

// Each campaign either has its condition replaced, or gives way to a new campaign.
test "after a reordering, memory and time don't depend on what has gone" {
  set_time_limit(120s)
  var builder = Builder<PageTest>.new(), costs = List<(Int, Int)>()
  for topic in 0..1000 { builder.add_campaign(topic_and_box(edit builder, topic)) }
  var machine = builder.build()
  is_replaced = each(true, false)
  for topic in 1000..201_000 {
    var maker = Builder<PageTest>.new()
    wanted = topic_and_box(edit maker, topic)
    if is_replaced {
      machine.replace_condition(Campaign(topic % 1000), wanted, maker)
    } else {
      machine.remove(machine.add_campaign(wanted, maker) - 1000)
    }

    if topic % 10_000 == 999 { machine.reorder() }
    if topic == 10_999 or topic == 200_999 {
      costs.push((memory_of(machine), time_of(machine, topic)))
    }
  }

  expect costs[1].0 <= costs[0].0 * 2 and costs[1].1 <= costs[0].1 * 3 / 2
  for topic in 0..201_000 by 37 {
    latest = Campaign(if is_replaced { topic % 1000 } else { topic })
    page = box_on(topic)
    expect machine.find_matches(test => test.run(page))
      == if topic >= 200_000 { [latest] } else { [] }
  }
}
