// Checks that a request's time grows no faster than the campaigns' lists of topics, and that each
// way of writing a condition costs about what its fast counterpart does.

import tasks
import ../tests/limits { amount_used, is_done_within }

// Serves enough requests for the machine to reorder itself, and checks some of their matches.
fn Market.settled_machine(self) -> Machine<PageTest> {
  var machine = @machine()
  wishes = @wishes()
  for at, page in @requests(2 * (@options.reorder_every else 1000)) {
    matches = machine.find_matches(test => test.run(page))
    if at % 100 == 0 { expect matches == @plain_matches(wishes, page) }
  }

  // This leaves no reordering under way.
  if @options.reorder_every is not none { machine.reorder() }
  machine
}

fn serve_copy(machine: Machine<PageTest>, requests: [Page]) {
  var own = copy machine
  serve(edit own, requests)
}

// Returns how long a settled machine takes for 200 requests.
fn Market.time_taken(self) -> Int {
  (machine, requests) = (@settled_machine(), @requests(200))
  amount_used(:time, () => serve_copy(machine, requests))
}

test "a request's time grows in proportion to the campaigns' topics" {
  set_time_limit(240s)
  shape = each(Shape.any_topic, Shape.any_topic_in_one_size)
  times = [16, 17, 32, 64].map(length => Market { shape, length }.time_taken())
  expect times[1] <= times[0] * 3 / 2 and times[2] <= times[0] * 3 and times[3] <= times[0] * 6
}

const shapes_with_lists: List<Shape> = [
  :any_topic,
  :any_topic_in_one_size,
  :first_in_its_size_or_any_other,
  :either_half_in_one_size,
  :each_half_in_one_size,
]

// Among few topics, a long list is nearly always true. Some campaigns may have the same list.
test "no length of list makes the time jump, however likely it is and wherever it stands" (
  seed: u32,
) {
  set_time_limit(240s)
  var rng = random.new(seed)
  short = Market {
    shape: shapes_with_lists[rng.below(shapes_with_lists.size)],
    length: 4,
    topic_count: 200 << rng.below(3),
    campaign_count: 1000,
    sharers: rng.between(1, 2),
    seed,
  }

  length = rng.between(5, 100)
  expect Market { ..short, length }.time_taken() <= short.time_taken() * length / 4 * 11 / 10
}

test "a campaign is listed once, however many of its topics a page has" {
  market = Market { shape: :any_topic_in_one_size, length: 64, campaign_count: 200 }
  var machine = market.settled_machine()
  wishes = market.wishes()[0]
  has_its_size = each(true, false)
  page = Page {
    ..page_on(wishes[..3].map(wish => Int(wish.topic))),
    width: wishes[0].width + if has_its_size { 0 } else { 1 },
  }

  matches = machine.find_matches(test => test.run(page))
  expect matches.count(campaign => campaign == 0) == Int(has_its_size)
}

fn expect_as_fast(markets: [Market], counterpart: Market) {
  requests = counterpart.requests(200)
  limit = counterpart.time_taken() * 2
  for market in markets {
    machine = market.settled_machine()
    expect is_done_within(limit, :time, () => serve_copy(machine, requests))
  }
}

const never_reordered = Options { reorder_every: none }

// This makes the drawn tests cheaper.
const soon_settled = Options { sample_every: 16, reorder_every: 500 }

test "reordering doesn't slow down alternatives that each have a topic and a size" {
  set_time_limit(240s)
  (length, topic_count) = (each(2, 4), each(700, 2000, 5000))
  market = Market { shape: :any_topic_in_its_size, length, topic_count }
  expect_as_fast([market], Market { ..market, options: never_reordered })
}

test "one topic and a size is as fast as two topics and a size" {
  set_time_limit(240s)
  market = Market { shape: :any_topic_in_one_size, length: 1, topic_count: each(700, 2000, 5000) }
  expect_as_fast([market], Market { ..market, length: 2 })
}

// Few pages have a campaign's topics, so its sizes and placements should cost next to nothing.
test "common tests add little to the cost of rare ones, wherever they are" (seed: u32) {
  set_time_limit(240s)
  var rng = random.new(seed)
  market = Market {
    shape: [Shape.any_topic_in_one_size, :any_topic_in_its_size][rng.below(2)],
    length: rng.between(1, 1 << rng.below(4)),
    setting: Setting.all[rng.below(3)],
    topic_count: 250 << rng.below(6),
    campaign_count: rng.between(500, 4000),
    options: soon_settled,
  }

  expect_as_fast([market], Market { ..market, shape: :any_topic, setting: :alone })
}

test "an or that's built one topic at a time is as fast as one list" {
  set_time_limit(240s)
  list = Market { shape: :any_topic, length: each(17, 18, 64, 256), campaign_count: 2000 }
  joinings = [Joining.appending(1), :prepending(1)]
  expect_as_fast(joinings.map(joining => Market { ..list, joining }), list)
}

fn random_joining(edit rng: Rng) -> Joining {
  size = rng.between(1, 1 << rng.below(6))
  [Joining.at_once, :in_lists_of(size), :appending(size), :prepending(size)][rng.below(4)]
}

fn random_market(edit rng: Rng, choices: [Shape]) -> Market {
  Market {
    shape: choices[rng.below(choices.size)],
    length: rng.between(2, 20 << rng.below(4)),
    setting: Setting.all[rng.below(3)],
    topic_count: 175 << rng.below(5),
    campaign_count: 500,
    options: soon_settled,
  }
}

test "an or is as fast as one list, however it's put together and wherever it is" (seed: u32) {
  set_time_limit(240s)
  var rng = random.new(seed)
  list = random_market(edit rng, [:any_topic, :any_topic_in_one_size, :any_topic_in_its_size])
  expect_as_fast([Market { ..list, joining: random_joining(edit rng) }], list)
}

// Written out as lists, these campaigns would have 12 million topics. The limits are twice what
// they take if nothing is merged.
test "campaigns that each extend the one before still share it" {
  set_time_limit(240s)
  page = page_on([4997])
  tasks.isolated(limits: tasks.Limits { cpu: :total(2400ms), memory: 12 << 20 }, () => {
    var machine = ladder(5000)
    for request in 0..=10_000 {
      if request == 10_000 { machine.reorder() }
      expect machine.find_matches(test => test.run(page)) == [4997, 4998, 4999]
    }
  })
}

test "excluding topics one by one is as fast as excluding a list of them" {
  set_time_limit(240s)
  length = 1 + each(16, 63, 64, 256)
  list = Market { shape: :first_and_not_any, length, campaign_count: 400_000 / length }
  joinings = [Joining.at_once, :appending(1), :in_lists_of(8)]
  markets = joinings.map(joining => Market { ..list, shape: :first_and_not_each, joining })
  expect_as_fast(markets, list)
}

test "an and costs little if one part is rare, however long it is and wherever it is" (seed: u32) {
  set_time_limit(240s)
  var rng = random.new(seed)
  market = random_market(edit rng, [:first_and_not_each, :first_and_not_any])
  list = Market { ..market, shape: :first_and_not_any }
  expect_as_fast([Market { ..market, joining: random_joining(edit rng) }], list)
}

// It has sampled every test.
fn Sites.sampled_machine(self) -> Machine<PageTest> {
  var machine = @machine()
  serve(edit machine, site_requests(Options {}.sample_every))
  machine
}

fn reordered(take machine: Machine<PageTest>) -> Machine<PageTest> {
  machine.reorder()
  machine
}

// Allows twice what the counterparts take between them. A request does at most one reordering, so
// this limits the slowest request too.
fn expect_as_small(sites: Sites, counterparts: [Sites]) {
  var memory = 0, time = 0
  for counterpart in counterparts {
    small = counterpart.sampled_machine()
    memory += amount_used(:memory, () => { _ = reordered(counterpart.sampled_machine()) })
    time += amount_used(:time, () => { _ = reordered(small) })
  }

  expect is_done_within(memory * 2, :memory, () => { _ = reordered(sites.sampled_machine()) })
  machine = sites.sampled_machine()
  expect is_done_within(time * 2, :time, () => { _ = reordered(machine) })
}

test "a list in thousands of alternatives takes no more memory or reordering than a longer one" {
  set_time_limit(240s)
  sites = Sites { length: 6500, alternatives: each(1000, 3000) }
  expect_as_small(sites, [Sites { ..sites, length: 6600 }])

  var machine = sites.machine()
  for at, page in site_requests(6000) {
    expect machine.find_matches(test => test.run(page)) == sites.plain_matches(page)
    if at % 100 != 0 { continue }
    (last_site, next) = (page_on([3000, 1_006_499]), page_on([3000, 1_006_500]))
    expect machine.find_matches(test => test.run(last_site)) == [1]
    expect machine.find_matches(test => test.run(next)) == []
  }
}

// The lists and the alternatives each cost something, and together they should cost about the sum.
test "using a list in many alternatives doesn't multiply what it costs" (seed: u32) {
  set_time_limit(240s)
  var rng = random.new(seed)
  campaign_count = rng.between(1, 8)
  sites = Sites {
    length: rng.between(2, 20 << rng.below(7)),
    alternatives: rng.between(17, 20 << rng.below(6)),
    campaign_count,
    list_count: rng.between(1, campaign_count),
  }

  halves = [Sites { ..sites, length: 1 }, Sites { ..sites, alternatives: 1 }]
  expect_as_small(sites, halves)
}
