// Makes markets whose campaigns all have one shape of condition, which can be written in many ways.

import random { Rng }
import sieve { Builder, Campaign, Condition, Machine, Options }
import ../pages { Page, PageTest, Topic }

const size_count = 4

// What a campaign asks of its own topics.
pub type Shape =
  | any_topic
  | any_topic_in_one_size
  | any_topic_in_its_size  // This topic in one size, or that topic in another.
  | first_and_not_each     // The first topic, and not the second, and not the third.
  | first_and_not_any      // The first topic, and not any of the others.
  | first_in_its_size_or_any_other
  | either_half_in_one_size  // A size, and either of two lists.
  | each_half_in_one_size    // This list in a size, or that list in the same size.

// How the parts of an "and" or an "or" are put together.
pub type Joining =
  | at_once
  | in_lists_of(Size)
  | appending(Size)  // This many at a time are joined to all that came before.
  | prepending(Size)

// What's put around the shape. Half of all pages have a sidebar.
pub type Setting = alone | in_a_sidebar | in_a_sidebar_or_a_footer

pub data Market {
  shape: Shape,
  length: Size,  // How many topics each campaign has.
  joining: Joining = :at_once,
  setting: Setting = :alone,
  topic_count: Size = 5000,
  campaign_count: Size = 20_000,
  sharers: Size = 1,  // How many campaigns have each list of topics.
  seed: Int = 1,
  options: Options = Options {},
}

// One of a campaign's topics, and the size that goes with it.
pub data Wish { topic: Topic, width: u32 }

// Returns a list for each campaign.
pub fn Market.wishes(self) -> List<List<Wish>> {
  var rng = random.new(@seed), topics = List<Topic>()
  List.filled_by(@campaign_count, campaign => {
    if campaign % @sharers == 0 { topics = @random_topics(edit rng, @length) }
    topics.map(topic => Wish { topic, width: u32(rng.below(size_count)) })
  })
}

pub fn Market.requests(self, count: Size) -> List<Page> {
  var rng = random.new(@seed + 1)
  List.filled_by(count, _ => Page {
    topics: @random_topics(edit rng, 3),
    width: u32(rng.below(size_count)),
    height: 250,
    placement: if rng.chance(0.5) { :sidebar } else { :header },
  })
}

pub fn Market.machine(self) -> Machine<PageTest> {
  var builder = Builder<PageTest>.new()
  for wishes in @wishes() {
    builder.add_campaign(@setting.around(@condition(wishes, edit builder), edit builder))
  }

  builder.build(@options)
}

pub fn Market.plain_matches(self, wishes: [List<Wish>], page: Page) -> List<Campaign> {
  var matches = List<Campaign>()
  if @setting is not :alone and page.placement != :sidebar { return matches }
  for campaign, own in wishes {
    if @shape.is_true_of(own, page) { matches.push(Campaign(campaign)) }
  }

  matches
}

fn Shape.is_true_of(self, wishes: [Wish], page: Page) -> Bool {
  match self {
    :any_topic => has_any(page, wishes)
    :any_topic_in_one_size | :either_half_in_one_size | :each_half_in_one_size => {
      wishes[0].width == page.width and has_any(page, wishes)
    }
    :any_topic_in_its_size => {
      wishes.any(wish => wish.width == page.width and page.topics.has(wish.topic))
    }
    :first_and_not_each | :first_and_not_any => {
      has_any(page, wishes[..1]) and not has_any(page, wishes[1..])
    }
    :first_in_its_size_or_any_other => {
      (wishes[0].width == page.width and has_any(page, wishes[..1])) or has_any(page, wishes[1..])
    }
  }
}

fn has_any(page: Page, wishes: [Wish]) -> Bool { wishes.any(wish => page.topics.has(wish.topic)) }

fn Market.random_topics(self, edit rng: Rng, count: Size) -> List<Topic> {
  var topics = Set<Topic>()
  while topics.size < count { topics.add(Topic(rng.below(@topic_count))) }
  topics.keys()
}

fn Market.condition(self, wishes: [Wish], edit builder: Builder<PageTest>) -> Condition<PageTest> {
  topics = wishes.map(wish => builder.passes(:topic(wish.topic)))
  halves = [topics[..topics.size / 2], topics[topics.size / 2..]]
  first_size = PageTest.size(wishes[0].width, 250)
  match @shape {
    :any_topic => @joining.join(topics, parts => builder.any_of(parts))
    :any_topic_in_one_size => {
      wanted = @joining.join(topics, parts => builder.any_of(parts))
      builder.all_of([wanted, builder.passes(first_size)])
    }
    :any_topic_in_its_size => {
      pairs = wishes.map(wish => {
        builder.all_of([builder.passes(:topic(wish.topic)), builder.passes(:size(wish.width, 250))])
      })

      @joining.join(pairs, parts => builder.any_of(parts))
    }
    :first_and_not_each => {
      needs = topics[..1].list() + topics[1..].map(topic => topic.negated())
      @joining.join(needs, parts => builder.all_of(parts))
    }
    :first_and_not_any => {
      excluded = @joining.join(topics[1..], parts => builder.any_of(parts))
      builder.all_of([topics[0], excluded.negated()])
    }
    :first_in_its_size_or_any_other => {
      builder.any_of(topics[1..].list() + [builder.all_of([topics[0], builder.passes(first_size)])])
    }
    :either_half_in_one_size => {
      wanted = builder.any_of(halves.map(half => builder.any_of(half)))
      builder.all_of([wanted, builder.passes(first_size)])
    }
    :each_half_in_one_size => {
      size = builder.passes(first_size)
      builder.any_of(halves.map(half => builder.all_of([builder.any_of(half), size])))
    }
  }
}

fn Joining.join(
  self,
  parts: [Condition<PageTest>],
  group: fn([Condition<PageTest>]) -> Condition<PageTest>,
) -> Condition<PageTest> {
  var joined: List<Condition<PageTest>> = [parts[0]]
  match self {
    :at_once => joined.extend(parts[1..])
    :in_lists_of(size) => {
      for list in parts[1..].chunks(size) { joined.push(group(list)) }
    }
    :appending(size) => {
      for list in parts[1..].chunks(size) { joined = [group(joined + list)] }
    }
    :prepending(size) => {
      for list in parts[1..].chunks(size) { joined = [group(list.list() + joined)] }
    }
  }

  group(joined)
}

fn Setting.around(
  self,
  wanted: Condition<PageTest>,
  edit builder: Builder<PageTest>,
) -> Condition<PageTest> {
  if self is :alone { return wanted }
  both = builder.all_of([wanted, builder.passes(:placement(:sidebar))])
  if self is :in_a_sidebar { return both }
  builder.any_of([both, builder.passes(:placement(:footer))])
}

const first_site = 1_000_000

// Each campaign is an "or" of alternatives that all need one list of sites, and a topic of their
// own.
pub data Sites {
  length: Size,
  alternatives: Size,
  campaign_count: Size = 10,
  list_count: Size = 1,  // The campaigns take turns to use these.
}

pub fn Sites.machine(self) -> Machine<PageTest> {
  var builder = Builder<PageTest>.new()
  lists = List.filled_by(@list_count, list => {
    first = first_site + list * @length
    builder.any_of(List.filled_by(@length, at => builder.passes(:topic(Topic(first + at)))))
  })

  for campaign in 0..@campaign_count {
    alternatives = List.filled_by(@alternatives, at => {
      own = builder.passes(:topic(Topic(3000 * campaign + at)))
      builder.all_of([lists[campaign % @list_count], own])
    })

    builder.add_campaign(builder.any_of(alternatives))
  }

  builder.build()
}

// The page has a campaign's own topic, and then a site.
pub fn Sites.plain_matches(self, page: Page) -> List<Campaign> {
  (campaign, alternative) = (Int(page.topics[0]) / 3000, page.topics[0] % 3000)
  site = Int(page.topics[1]) - first_site - campaign % @list_count * @length
  is_match = campaign < @campaign_count and alternative < @alternatives and 0 <= site < @length
  if is_match { [Campaign(campaign)] } else { [] }
}

pub fn site_requests(count: Size) -> List<Page> {
  var rng = random.new(2)
  List.filled_by(count, _ => page_on([rng.below(60_000), first_site + rng.below(650_000)]))
}

// Campaign 0 is topic 0, and each later one is the one before or its own topic.
pub fn ladder(campaign_count: Size) -> Machine<PageTest> {
  var builder = Builder<PageTest>.new(), wanted = builder.any_of([])
  for topic in 0..campaign_count {
    wanted = builder.any_of([wanted, builder.passes(:topic(Topic(topic)))])
    builder.add_campaign(wanted)
  }

  builder.build()
}

pub fn page_on(topics: [Int]) -> Page {
  Page { topics: topics.map(topic => Topic(topic)), width: 0, height: 250, placement: :sidebar }
}

pub fn serve(edit machine: Machine<PageTest>, requests: [Page]) {
  for page in requests { _ = machine.find_matches(test => test.run(page)) }
}
