// Checks how long requests take when each campaign has its own list of topics.

import random { Rng }
import sieve { Builder, Condition, Machine }
import ../pages { Page, PageTest, Topic }
import ./limits { amount_used }

const size_count = 4

// How a campaign's condition is made from its topics.
type Shape = alone | and_a_size | or_a_pair | in_two_lists | in_two_audiences

type Market { topic_count: Size = 5000, shape: Shape }

fn Market.random_topics(self, edit rng: Rng, count: Size) -> List<Topic> {
  var topics = Set<Topic>()
  while topics.size < count { topics.add(Topic(rng.below(@topic_count))) }
  topics.keys()
}

fn Market.random_pages(self, edit rng: Rng, count: Size) -> List<Page> {
  List.filled_by(count, _ => {
    topics = @random_topics(edit rng, 3)
    Page { topics, width: u32(rng.below(size_count)), height: 250, placement: :sidebar }
  })
}

fn Shape.condition(
  self,
  edit builder: Builder<PageTest>,
  topics: [Topic],
  size: Condition<PageTest>,
) -> Condition<PageTest> {
  tests = topics.map(topic => builder.passes(:topic(topic)))
  halves = [tests[..tests.size / 2], tests[tests.size / 2..]]
  match self {
    :alone => builder.any_of(tests)
    :and_a_size => builder.all_of([builder.any_of(tests), size])
    :or_a_pair => builder.any_of(tests[1..].list() + [builder.all_of([tests[0], size])])
    :in_two_lists => {
      builder.all_of([builder.any_of(halves.map(half => builder.any_of(half))), size])
    }
    :in_two_audiences => {
      builder.any_of(halves.map(half => builder.all_of([builder.any_of(half), size])))
    }
  }
}

// Makes a campaign of each list, and reorders the machine after some requests.
fn Market.machine_for(self, lists: [List<Topic>], requests: Size) -> Machine<PageTest> {
  var builder = Builder<PageTest>.new(), rng = random.new(1)
  for campaign, topics in lists {
    size = builder.passes(:size(u32(campaign % size_count), 250))
    builder.add_campaign(@shape.condition(edit builder, topics, size))
  }

  var machine = builder.build()
  serve(edit machine, @random_pages(edit rng, requests))
  machine.reorder()
  machine
}

fn serve(edit machine: Machine<PageTest>, requests: [Page]) {
  for page in requests { _ = machine.find_matches(test => test.run(page)) }
}

// Returns how long 200 requests take.
fn Market.time_of(self, machine: Machine<PageTest>) -> Int {
  var rng = random.new(3)
  requests = @random_pages(edit rng, 200)
  amount_used(:time, () => {
    var own = copy machine
    serve(edit own, requests)
  })
}

test "a request's time grows in proportion to the campaigns' topics" {
  set_time_limit(120s)
  market = Market { shape: each(Shape.alone, Shape.and_a_size) }
  var rng = random.new(2)
  times = [16, 17, 32, 64].map(list_size => {
    lists = List.filled_by(20_000, _ => market.random_topics(edit rng, list_size))
    market.time_of(market.machine_for(lists, 8000))
  })

  expect times[1] <= times[0] * 3 / 2 and times[2] <= times[0] * 3 and times[3] <= times[0] * 6
}

// Among few topics, a long list is nearly always true. Some campaigns may have the same list.
test "no length of list makes the time jump, however likely it is and wherever it stands" (
  seed: u32,
) {
  set_time_limit(120s)
  var rng = random.new(seed)
  shape = Shape.all[rng.below(Shape.all.size)]
  market = Market { topic_count: 200 << rng.below(3), shape }
  (long, sharers) = (rng.between(5, 100), rng.between(1, 2))
  times = [4, long].map(list_size => {
    lists = List.filled_by(1000 / sharers, _ => market.random_topics(edit rng, list_size))
    market.time_of(market.machine_for(List.filled_by(1000, at => lists[at / sharers]), 8000))
  })

  expect times[1] <= times[0] * long / 4 * 11 / 10
}

test "a campaign is listed once, however many of its topics a page has" {
  var rng = random.new(2)
  market = Market { shape: :and_a_size }
  lists = List.filled_by(200, _ => market.random_topics(edit rng, 64))
  var machine = market.machine_for(lists, 640)
  width = each(u32(0), u32(1))
  page = Page { topics: lists[0][..3].list(), width, height: 250, placement: :sidebar }
  matches = machine.find_matches(test => test.run(page))
  expect matches.count(campaign => campaign == 0) == if width == 0 { 1 } else { 0 }
}
