import random
import ./sieve { Builder, Options }

const bare = Page { topics: [7, 8, 9], width: 300, height: 250, placement: :sidebar }
const full = Page { ..bare, url: "news.example/ski", viewability: 70 }

fn outcome_of(page_test: PageTest, page: Page = full) -> (Bool, u32) {
  outcome = page_test.run(page)
  (outcome.passed, outcome.steps)
}

test "a comparison takes one step" {
  expect outcome_of(:size(300, 250)) == (true, 1)
  expect outcome_of(:size(300, 600)) == (false, 1) and outcome_of(:size(970, 250)) == (false, 1)
  expect outcome_of(:placement(:sidebar)) == (true, 1)
  expect outcome_of(:placement(:header)) == (false, 1)
  expect outcome_of(:viewability_at_least(70)) == (true, 1)
  expect outcome_of(:viewability_at_least(71)) == (false, 1)

  has_field = each(PageTest.has_url, PageTest.has_viewability)
  expect outcome_of(has_field) == (true, 1) and outcome_of(has_field, bare) == (false, 1)
}

test "a search takes a step for each item that it looks at" {
  expect outcome_of(:topic(8)) == (true, 2) and outcome_of(:topic(1)) == (false, 3)
  expect outcome_of(:url_contains("news")) == (true, 4)
  expect outcome_of(:url_contains("Ski")) == (false, 16)
}

fn plain_search<T: Equal>(items: [T], sought: [T]) -> (Bool, u32) {
  for end in sought.size..=items.size {
    if items[..end].ends_with(sought) { return (true, u32(end)) }
  }

  (false, u32(items.size))
}

fn random_letters(edit rng: random.Rng, max_size: Int) -> Text {
  List.filled_by(rng.between(0, max_size), _ => "{rng.below(4)}").join("")
}

test "searches give a plain search's answers and steps" (seed: u32) {
  var rng = random.new(seed)
  topics = List.filled_by(rng.below(7), _ => Topic(rng.below(8)))
  url = random_letters(edit rng, 80)
  page = Page { ..bare, topics, url }
  for topic in 0..8 {
    expect outcome_of(:topic(Topic(topic)), page) == plain_search(topics, [Topic(topic)])
    word = random_letters(edit rng, 6)
    expect outcome_of(:url_contains(word), page) == plain_search(url.bytes, word.bytes)
  }
}

test "a test of a missing field fails, and its opposite passes" {
  var builder = Builder<PageTest>.new()
  wanted = builder.passes(each(PageTest.url_contains(""), PageTest.viewability_at_least(0)))
  builder.add_campaign(wanted)
  builder.add_campaign(wanted.negated())

  var machine = builder.build(Options { sample_every: 1, reorder_every: 1 })
  expect machine.find_matches(page_test => page_test.run(full)) == [0]
  expect machine.find_matches(page_test => page_test.run(bare)) == [1]
}

test "a block list keeps out pages with no URL if it also asks for one" {
  var builder = Builder<PageTest>.new()
  blocked = ["crash", "fraud"].map(word => builder.passes(:url_contains(word)))
  is_safe = builder.all_of([builder.passes(:has_url), builder.any_of(blocked).negated()])
  builder.add_campaign(is_safe)

  var machine = builder.build()
  page = each(full, bare, Page { ..full, url: "news.example/crash" })
  expect machine.find_matches(page_test => page_test.run(page)).has(0) == (page == full)
}

test "different tests print differently" (first: PageTest, second: PageTest) {
  expect ("{first}" == "{second}") == (first == second)
}
