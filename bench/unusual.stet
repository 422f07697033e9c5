// Times loads that are unlike the usual market's, so that tuning for that one doesn't hurt them.

import random { Rng }
import sieve { Options }
import ../pages { Page, Topic }
import ./market { Rule }

fn time(title: Str, rules: [Rule], pages: [Page], requests: Int, options: Options = Options {}) {
  start = Clock.monotonic()
  var machine = market.machine_for(rules, options), match_count = 0
  for request in 0..requests {
    page = pages[request % pages.size]
    match_count += machine.find_matches(test => test.run(page)).size
  }

  nanos = (Clock.monotonic() - start).micros() * 1000 / requests
  Console.print("{title.pad_end(36)}{"{nanos}".pad_start(8)} ns, {match_count} matches in all")
}

fn topic(number: Int) -> Rule { :passes(:topic(Topic(number))) }

fn nested_rule(edit rng: Rng, depth: Int) -> Rule {
  if depth == 0 {
    return if rng.chance(0.5) { topic(rng.below(40)) } else { :opposite(topic(rng.below(40))) }
  }

  // allow(may-not-terminate): the depth falls to 0.
  parts = List.filled_by(rng.between(2, 3), _ => nested_rule(edit rng, depth - 1))
  if depth % 2 == 0 { :any_of(parts) } else { :all_of(parts) }
}

fn main() {
  var rng = random.new(1)
  rules = List.filled_by(200_000, _ => market.random_rule(edit rng))
  pages = List.filled_by(1000, _ => market.random_page(edit rng))
  time("3 campaigns", rules[..3], pages, 2_000_000)
  time("3, reordered after each request", rules[..3], pages, 200_000, Options { reorder_every: 1 })
  time("300 campaigns", rules[..300], pages, 200_000)
  time("200,000 campaigns", rules, pages, 10_000)

  long_pages = pages.map(page => Page {
    ..page,
    topics: page.topics + List.filled_by(12, at => Topic(1000 + at)),
    url: page.url.map(url => url.repeat(4)),
  })

  time("long URLs and lists of topics", rules[..20_000], long_pages, 40_000)

  words = List.filled_by(5000, number => Rule.passes(:url_contains("-{number}")))
  time("only protected tests", words, pages, 20_000)

  busy_pages =
    pages.map(page => Page { ..page, topics: List.filled_by(28, _ => Topic(rng.below(40))) })
  nested = List.filled_by(2000, _ => nested_rule(edit rng, 3))
  time("deep conditions, often true", nested, busy_pages, 10_000)

  unwanted = List.filled_by(30, number => Rule.opposite(topic(1000 + number)))
  alike = List.filled_by(5000, number => Rule.all_of(unwanted + [topic(number % 10)]))
  time("long conditions, nearly the same", alike, pages, 100_000)

  topical_pages =
    pages.map(page => Page { ..page, topics: List.filled_by(3, _ => Topic(rng.below(5000))) })
  for (size, sharers) in [(16, 1), (17, 1), (32, 1), (64, 1), (256, 1), (256, 250), (256, 260)] {
    lists = List.filled_by(20_000 / sharers, _ => {
      Rule.any_of(List.filled_by(size, _ => topic(rng.below(5000))))
    })

    shared = List.filled_by(20_000, campaign => lists[campaign % lists.size])
    time("{lists.size} lists of {size} topics", shared, topical_pages, 100_000)
  }
}
