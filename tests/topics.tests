// Checks how long requests take when each campaign has its own list of topics.

import random { Rng }
import sieve { Builder, Condition, Machine }
import sim
import tasks
import ../pages { Page, PageTest, Topic }

const size_count = 4

// What a campaign asks for, besides one of its topics.
type Shape = nothing | a_size

type Market { campaign_count: Size = 20_000, topic_count: Size = 5000, shape: Shape }

fn Market.random_topics(self, edit rng: Rng, count: Size) -> List<Topic> {
  var topics = Set<Topic>()
  while topics.size < count { topics.add(Topic(rng.below(@topic_count))) }
  topics.keys()
}

fn Market.random_pages(self, edit rng: Rng, count: Size) -> List<Page> {
  List.filled_by(count, _ => {
    topics = @random_topics(edit rng, 3)
    Page { topics, width: u32(rng.below(size_count)), height: 250, placement: :sidebar }
  })
}

fn any_topic(edit builder: Builder<PageTest>, topics: [Topic]) -> Condition<PageTest> {
  builder.any_of(topics.map(topic => builder.passes(:topic(topic))))
}

// Makes a campaign of each list, and reorders the machine after some requests.
fn Market.machine_for(self, lists: [List<Topic>], requests: Size) -> Machine<PageTest> {
  var builder = Builder<PageTest>.new(), rng = random.new(1)
  for campaign, topics in lists {
    list = any_topic(edit builder, topics)
    size = builder.passes(:size(u32(campaign % size_count), 250))
    builder.add_campaign(match @shape {
      :nothing => list
      :a_size => builder.all_of([list, size])
    })
  }

  var machine = builder.build()
  serve(edit machine, @random_pages(edit rng, requests))
  machine.reorder()
  machine
}

fn Market.random_machine(self, list_size: Size, requests: Size) -> Machine<PageTest> {
  var rng = random.new(2)
  @machine_for(List.filled_by(@campaign_count, _ => @random_topics(edit rng, list_size)), requests)
}

fn serve(edit machine: Machine<PageTest>, requests: [Page]) {
  for page in requests { _ = machine.find_matches(test => test.run(page)) }
}

// Returns how long 200 requests take, to within a fifth. A test's CPU time is counted in steps, so
// it's the same on any computer.
fn Market.time_of(self, machine: Machine<PageTest>) -> Duration {
  var rng = random.new(3), limit = 100us
  requests = @random_pages(edit rng, 200)
  sim.allow_panics(1000)
  loop {
    tasks.isolated(limits: tasks.Limits { cpu: :total(limit) }, () => {
      var own = copy machine
      serve(edit own, requests)
    }) catch tasks.StopReport(report) {
      expect report.reason is :cpu
      limit += limit / 5
      continue
    }

    return limit
  }
}

test "a request's time grows in proportion to the campaigns' topics" {
  set_time_limit(120s)
  market = Market { shape: each(Shape.nothing, Shape.a_size) }
  base = market.time_of(market.random_machine(16, 8000))
  for (list_size, factor) in [(17, 2), (32, 4), (64, 8)] {
    expect market.time_of(market.random_machine(list_size, 8000)) <= base * factor
  }
}

test "a campaign is listed once, however many of its topics a page has" {
  var rng = random.new(2)
  market = Market { shape: :a_size }
  lists = List.filled_by(200, _ => market.random_topics(edit rng, 64))
  var machine = market.machine_for(lists, 640)
  width = each(u32(0), u32(1))
  page = Page { topics: lists[0][..3].list(), width, height: 250, placement: :sidebar }
  matches = machine.find_matches(test => test.run(page))
  expect matches.count(campaign => campaign == 0) == if width == 0 { 1 } else { 0 }
}
