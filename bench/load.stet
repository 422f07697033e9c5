// Times a bidding server's day: it builds 20,000 campaigns, and answers 200,000 requests from a
// cold start while the traffic shifts. The checksum shows whether two builds gave the same answers.

import random
import sieve { Options }
import ./market

const campaign_count = 20_000
const season_count = 4
const season_size = 50_000

// Pages are made this many at a time and off the clock, so that they don't hide the machine's
// memory.
const batch_size = 500

fn main() {
  var rng = random.new(1)
  rules = List.filled_by(campaign_count, _ => market.random_rule(edit rng))

  build_start = Clock.monotonic()
  var machine = market.machine_for(rules, Options {})
  var total = Clock.monotonic() - build_start
  Log.line("build: {total.micros()} us")

  var match_count = 0, checksum: u64 = 0
  for season in 0..season_count {
    var spent = 0s
    for _ in 0..season_size / batch_size {
      pages = List.filled_by(batch_size, _ => market.random_page(edit rng, season))
      start = Clock.monotonic()
      for page in pages {
        matches = machine.find_matches(test => test.run(page))
        match_count += matches.size

        var sum: u32 = 0
        for campaign in matches { sum = sum +% campaign }
        checksum = checksum *% 31 +% u64(sum)
      }

      spent += Clock.monotonic() - start
    }

    Log.line("season {season}: {spent.ms()} ms")
    total += spent
  }

  Log.line("total: {total.ms()} ms")
  Console.print("{match_count / (season_count * season_size)} matches a page, checksum {checksum}")
}
