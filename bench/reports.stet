// Times bench/load.stet's day on two machines, and asks one of them for a report on a drawn
// campaign with every 100th request. They take turns, so that noise falls on both alike.

import random
import sieve { Campaign, Options }
import ./market

const campaign_count = 20_000
const request_count = 200_000
const report_every = 100
const batch_size = 500

fn main() {
  var rng = random.new(1), campaign_rng = random.new(2)
  rules = List.filled_by(campaign_count, _ => market.random_rule(edit rng))
  var plain = market.machine_for(rules, Options {}), asked = market.machine_for(rules, Options {})
  var plain_time = 0s, asked_time = 0s, report_time = 0s

  for first in 0..request_count by batch_size {
    pages = List.filled_by(batch_size, _ => market.random_page(edit rng, first / 50_000))
    expected = pages.map(page => {
      start = Clock.monotonic()
      matches = plain.find_matches(test => test.run(page))
      plain_time += Clock.monotonic() - start
      matches
    })

    for at, page in pages {
      has_report = at % report_every == 0
      start = Clock.monotonic()
      matches = if has_report {
        campaign = Campaign(campaign_rng.below(campaign_count))
        asked.find_matches_with_report(campaign, test => test.run(page)).0
      } else {
        asked.find_matches(test => test.run(page))
      }

      time = Clock.monotonic() - start
      asked_time += time
      if has_report { report_time += time }
      if matches != expected[at] { panic("the matches differ") }
    }
  }

  Console.print("No reports: {plain_time.ms()} ms")
  Console.print("A report with every {report_every}th request: {asked_time.ms()} ms")
  Console.print("  such a request: {(report_time / (request_count / report_every)).micros()} us")
}
