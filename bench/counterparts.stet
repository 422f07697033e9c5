// Times some ways of writing a condition beside their fast counterparts, and marks any that takes
// over twice as long and over 5 us longer.

import sieve { Options }
import ./shapes { Joining, Market, Sites, serve }

// Returns each market's mean time for requests 12,001 to 20,000, in microseconds. They take turns,
// so that a busy computer slows them alike.
fn times_of(markets: [Market]) -> List<F64> {
  var machines = markets.map(market => market.machine()), spent = markets.map(_ => 0s)
  wishes = markets.map(market => market.wishes())
  requests = markets[0].requests(20_000)
  for first in 0..requests.size by 500 {
    for at, market in markets {
      start = Clock.monotonic()
      matches = machines[at].find_matches(test => test.run(requests[first]))
      serve(edit machines[at], requests[first + 1..first + 500])
      if first >= 12_000 { spent[at] += Clock.monotonic() - start }
      if matches != market.plain_matches(wishes[at], requests[first]) {
        panic("the matches differ")
      }
    }
  }

  spent.map(time => F64(time.micros()) / 8000.0)
}

fn compare(markets: [Market], counterpart: Market) {
  times = times_of(markets.list() + [counterpart])
  fast = times[markets.size]
  for at, market in markets {
    title = "{market.shape}, {market.length} of {market.topic_count}, {market.joining}"
    verdict = if times[at] > max(fast * 2.0, fast + 5.0) { ", which is too slow" } else { "" }
    Console.print("{title}: {times[at].to_fixed(1)} us, against {fast.to_fixed(1)}{verdict}")
  }
}

fn time_sites(sites: Sites) {
  var machine = sites.machine(), worst = 0s
  for page in shapes.site_requests(20_000) {
    start = Clock.monotonic()
    matches = machine.find_matches(test => test.run(page))
    worst = max(worst, Clock.monotonic() - start)
    if matches != sites.plain_matches(page) { panic("the matches differ") }
  }

  start = Clock.monotonic()
  machine.reorder()
  reorder = Clock.monotonic() - start
  title = "{sites.length} sites in {sites.alternatives} alternatives"
  Console.print("{title}: at worst {worst.micros()} us, and reorder() {reorder.micros()} us")
}

fn main() {
  for topic_count in [700, 2000, 5000] {
    for length in [2, 4] {
      pairs = Market { shape: :any_topic_in_its_size, length, topic_count }
      compare([pairs], Market { ..pairs, options: Options { reorder_every: none } })
    }

    one = Market { shape: :any_topic_in_one_size, length: 1, topic_count }
    compare([one], Market { ..one, length: 2 })
  }

  for length in [17, 18, 64, 256] {
    list = Market { shape: :any_topic, length }
    compare([Joining.appending(1), :prepending(1)].map(joining => Market { ..list, joining }), list)
  }

  for excluded in [16, 63, 64, 256] {
    list = Market { shape: :first_and_not_any, length: 1 + excluded }
    joinings = [Joining.at_once, :appending(1), :in_lists_of(8)]
    compare(joinings.map(joining => Market { ..list, shape: :first_and_not_each, joining }), list)
  }

  for alternatives in [1000, 3000] {
    for length in [6500, 6600] { time_sites(Sites { length, alternatives }) }
  }
}
