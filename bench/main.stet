// Times 20,000 campaigns in three ways, and checks that they all find the same matches.

import random
import sieve { Campaign, Options }
import ../pages { Page }
import ./market

const campaign_count = 20_000
const page_count = 50_000

// This is enough for the first reordering to finish.
const warm_up_page_count = 10_000

// The slow ways only get this many of the pages.
const slow_page_count = 2000

// Prints how long the requests took, and returns their matches.
fn time_requests(
  title: Str,
  requests: [Page],
  find_matches: fn(Page) -> List<Campaign>,
) -> List<List<Campaign>> {
  var micros = List<Int>(), matches = List<List<Campaign>>()
  for page in requests {
    start = Clock.monotonic()
    found = find_matches(page)
    micros.push((Clock.monotonic() - start).micros())
    matches.push(found)
  }

  micros.sort()
  times = [
    micros.sum() / micros.size,
    micros[micros.size / 2],
    micros[micros.size * 99 / 100],
    micros[micros.size - 1],
  ]
  print_row(title, times.map(time => "{time} us"))
  matches
}

fn print_row(title: Str, cells: [Text]) {
  Console.print(title.pad_end(24) + cells.map(cell => cell.pad_start(10)).join(""))
}

fn main() {
  var rng = random.new(1)
  rules = List.filled_by(campaign_count, _ => market.random_rule(edit rng))
  warm_up = List.filled_by(warm_up_page_count, _ => market.random_page(edit rng))
  requests = List.filled_by(page_count, _ => market.random_page(edit rng))

  start = Clock.monotonic()
  var adaptive = market.machine_for(rules, Options {})
  Console.print("Built {campaign_count} campaigns in {(Clock.monotonic() - start).ms()} ms.")

  var fixed = market.machine_for(rules, Options { reorder_every: none })
  for page in warm_up { _ = adaptive.find_matches(test => test.run(page)) }

  print_row("", ["mean", "median", "99%", "worst"])
  few = requests[..slow_page_count]
  expected = time_requests("plain tree walk", few, page => market.plain_matches(rules, page))
  from_fixed =
    time_requests("never reordered", few, page => fixed.find_matches(test => test.run(page)))
  from_adaptive =
    time_requests("reordering", requests, page => adaptive.find_matches(test => test.run(page)))

  if from_fixed != expected or from_adaptive[..few.size] != expected { panic("the matches differ") }
  Console.print(
    "All three agree, on {expected.sum(found => found.size) / few.size} matches for an average page."
  )
}
