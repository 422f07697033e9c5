// Makes up campaigns and pages that resemble a real market's, where a few topics, sizes and blocked
// words are far commoner than the rest. It also has the plain way to match them.

import random { Rng }
import sieve { Builder, Campaign, Condition, Machine, Options }
import ../pages { Page, PageTest, Percent, Placement, Topic }

const topic_count = 700
const word_count = 3000

const sizes: List<(u32, u32)> = [
  (300, 250),
  (728, 90),
  (320, 50),
  (160, 600),
  (300, 600),
  (970, 250),
  (336, 280),
  (320, 480),
]

pub type Rule = passes(PageTest) | all_of(List<Rule>) | any_of(List<Rule>) | opposite(Rule)

pub fn random_rule(edit rng: Rng) -> Rule {
  if rng.chance(0.05) {
    :any_of([random_audience(edit rng), random_audience(edit rng)])
  } else {
    random_audience(edit rng)
  }
}

// Each season has its own popular topics and sizes. In season 0 they're the campaigns' favorites.
pub fn random_page(edit rng: Rng, season: Int = 0) -> Page {
  (width, height) = sizes[rotated(skewed(edit rng, sizes.size), 3, season)]
  path = List.filled_by(5, _ => random_word(edit rng)).join("-")
  Page {
    topics: List.filled_by(rng.between(1, 4), _ => {
      Topic(rotated(random_topic(edit rng), 100, season * 25))
    }),
    width,
    height,
    placement: random_placement(edit rng),
    url: if rng.chance(0.9) { "news.example/{path}" } else { none },
    viewability: if rng.chance(0.7) { Percent(rng.between(0, 100)) } else { none },
  }
}

pub fn machine_for(rules: [Rule], options: Options) -> Machine<PageTest> {
  var builder = Builder<PageTest>.new()
  for rule in rules { builder.add_campaign(rule.add_to(edit builder)) }
  builder.build(options)
}

// Walks each campaign's rule as it was written, and shares nothing.
pub fn plain_matches(rules: [Rule], page: Page) -> List<Campaign> {
  var matches = List<Campaign>()
  for campaign, rule in rules {
    if rule.is_true_of(page) { matches.push(Campaign(campaign)) }
  }

  matches
}

// Makes the changes of a busy day, and keeps a plain record of the campaigns.
pub type Desk {
  rules: List<Rule>,
  is_active: List<Bool>,
  rng: Rng,
  turn: Int = 0,
  paused: Campaign = 0,
}

pub type Change =
  | add(Rule)
  | pause(Campaign)
  | resume(Campaign)
  | replace(Campaign, Rule)
  | remove(Campaign)

pub fn Desk.new(take rules: List<Rule>) -> Desk {
  Desk { is_active: rules.map(_ => true), rules, rng: random.new(7) }
}

// The kinds of change take turns, and a paused campaign is resumed by the next.
pub fn Desk.next_change(edit self) -> Change {
  @turn += 1
  match @turn % 5 {
    1 => {
      rule = random_rule(edit @rng)
      @rules.push(rule)
      @is_active.push(true)
      :add(rule)
    }
    2 => {
      @paused = @stop_one()
      :pause(@paused)
    }
    3 => {
      @is_active[@paused] = true
      :resume(@paused)
    }
    4 => {
      campaign = @random_active()
      @rules[campaign] = random_rule(edit @rng)
      :replace(campaign, @rules[campaign])
    }
    else => :remove(@stop_one())
  }
}

pub fn Desk.plain_matches(self, page: Page) -> List<Campaign> {
  plain_matches(@rules, page).filter(campaign => @is_active[campaign])
}

fn Desk.random_active(edit self) -> Campaign {
  loop {
    campaign = @rng.below(@rules.size)
    if @is_active[campaign] { return Campaign(campaign) }
  }
}

fn Desk.stop_one(edit self) -> Campaign {
  campaign = @random_active()
  @is_active[campaign] = false
  campaign
}

pub fn Change.apply(self, edit machine: Machine<PageTest>) {
  var maker = Builder<PageTest>.new()
  match self {
    :add(rule) => { _ = machine.add_campaign(rule.add_to(edit maker), maker) }
    :pause(campaign) => machine.pause(campaign)
    :resume(campaign) => machine.resume(campaign)
    :replace(campaign, rule) => machine.replace_condition(campaign, rule.add_to(edit maker), maker)
    :remove(campaign) => machine.remove(campaign)
  }
}

fn Rule.is_true_of(self, page: Page) -> Bool {
  match self {
    :passes(:url_contains(_)) if page.url is none => false
    :passes(:viewability_at_least(_)) if page.viewability is none => false
    :passes(test) => test.run(page).passed
    :all_of(parts) => parts.all(part => part.is_true_of(page))
    :any_of(parts) => parts.any(part => part.is_true_of(page))
    :opposite(rule) => not rule.is_true_of(page)
  }
}

fn Rule.add_to(self, edit builder: Builder<PageTest>) -> Condition<PageTest> {
  match self {
    :passes(test) => builder.passes(test)
    :all_of(parts) => builder.all_of(parts.map(part => part.add_to(edit builder)))
    :any_of(parts) => builder.any_of(parts.map(part => part.add_to(edit builder)))
    :opposite(rule) => rule.add_to(edit builder).negated()
  }
}

// The parts come in any order, as they would from people who don't think about their cost.
fn random_audience(edit rng: Rng) -> Rule {
  var parts = List<Rule>()
  parts.push(one_of(rng.between(1, 3), () => random_size(edit rng)))
  if rng.chance(0.97) {
    parts.push(one_of(rng.between(1, 5), () => :topic(random_topic(edit rng))))
  }

  if rng.chance(0.6) {
    parts.push(one_of(rng.between(1, 3), () => :placement(random_placement(edit rng))))
  }

  if rng.chance(0.4) {
    parts.push(:opposite(one_of(rng.between(1, 6), () => :url_contains(random_word(edit rng)))))
  }

  if rng.chance(0.3) {
    parts.push(:passes(:viewability_at_least(Percent(5 * rng.between(6, 16)))))
  }

  rng.shuffle(edit parts)
  :all_of(parts)
}

fn one_of(count: Size, make: fn() -> PageTest) -> Rule {
  :any_of(List.filled_by(count, _ => Rule.passes(make())))
}

fn random_size(edit rng: Rng) -> PageTest {
  (width, height) = sizes[skewed(edit rng, sizes.size)]
  :size(width, height)
}

fn random_topic(edit rng: Rng) -> Topic { Topic(skewed(edit rng, topic_count)) }

fn random_placement(edit rng: Rng) -> Placement {
  Placement.all[skewed(edit rng, Placement.all.size)]
}

fn random_word(edit rng: Rng) -> Text { (skewed(edit rng, word_count) * 7919).to_radix(36, 5) }

// Returns a number below the limit, and favors the small ones.
fn skewed(edit rng: Rng, limit: Int) -> Int { rng.below(rng.between(1, limit)) }

// Moves each of the `top` commonest numbers along by some places, and leaves the rest alone.
fn rotated(number: Int, top: Int, places: Int) -> Int {
  if number < top { (number + places) % top } else { number }
}
