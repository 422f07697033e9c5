// Three campaigns bid on pages, and one of them is shown reordering its tests as the traffic
// changes.

import sieve { Builder, Campaign, Machine }
import ../pages { Page, PageTest, Topic }

const sports: Topic = 1
const travel: Topic = 2
const cooking: Topic = 3

// These are in the order that the campaigns are added.
const names: List<Text> = ["skis", "flights", "pans"]
const skis: Campaign = 0

fn build_machine() -> Machine<PageTest> {
  var builder = Builder<PageTest>.new()
  is_safe = builder.passes(:url_contains("crash")).negated()
  is_sports = builder.passes(:topic(sports))
  is_travel = builder.passes(:topic(travel))
  is_cooking = builder.passes(:topic(cooking))
  is_box = builder.passes(:size(300, 250))
  is_header = builder.passes(:placement(:header))

  builder.add_campaign(builder.all_of([is_safe, is_sports, is_box]))
  builder.add_campaign(builder.all_of([is_safe, builder.any_of([is_travel, is_sports])]))
  builder.add_campaign(builder.all_of([is_cooking, builder.any_of([is_box, is_header])]))
  builder.build()
}

// Sends the same page many times, and shows what the machine makes of it.
fn show_traffic(edit machine: Machine<PageTest>, title: Str, page: Page) {
  var matches = List<Campaign>()
  for _ in 0..50_000 { matches = machine.find_matches(test => test.run(page)) }
  suited = matches.map(campaign => names[campaign]).join(" and ")
  Console.print("{title}, which suit {if suited.is_empty() { "no campaign" } else { suited }}")
  show_order(machine)
}

fn show_order(machine: Machine<PageTest>) {
  Console.print("  skis tries {machine.test_order(skis).map(test => "{test}").join(", ")}")
}

fn main() {
  var machine = build_machine()
  Console.print("Before any traffic")
  show_order(machine)

  recipe = Page {
    topics: [cooking],
    width: 300,
    height: 250,
    placement: :sidebar,
    url: "food.example/soup",
  }

  show_traffic(edit machine, "After boxes beside recipes", recipe)

  report = Page {
    topics: [sports],
    width: 728,
    height: 90,
    placement: :header,
    url: "news.example/slalom",
  }

  show_traffic(edit machine, "After banners above sports reports", report)

  accident = Page { ..recipe, topics: [sports], url: "news.example/downhill-crash" }
  show_traffic(edit machine, "After boxes beside a skiing accident", accident)
}
