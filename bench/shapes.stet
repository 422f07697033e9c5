// Makes markets whose campaigns all have one shape of condition, which can be written in many ways.

import random { Rng }
import sieve { Builder, Campaign, Condition, Machine, Options }
import ../pages { Page, PageTest, Topic }

const size_count = 4

// What a campaign asks of its own topics.
pub type Shape =
  | any_topic
  | any_topic_in_one_size
  | any_topic_in_its_size  // This topic in one size, or that topic in another.

// What's put around the shape. Half of all pages have a sidebar.
pub type Setting = alone | in_a_sidebar | in_a_sidebar_or_a_footer

pub data Market {
  shape: Shape,
  length: Size,  // How many topics each campaign has.
  setting: Setting = :alone,
  topic_count: Size = 5000,
  campaign_count: Size = 20_000,
  options: Options = Options {},
}

// One of a campaign's topics, and the size that goes with it.
pub data Wish { topic: Topic, width: u32 }

// Returns a list for each campaign.
pub fn Market.wishes(self) -> List<List<Wish>> {
  var rng = random.new(1)
  List.filled_by(@campaign_count, _ => {
    topics = @random_topics(edit rng, @length)
    topics.map(topic => Wish { topic, width: u32(rng.below(size_count)) })
  })
}

pub fn Market.requests(self, count: Size) -> List<Page> {
  var rng = random.new(2)
  List.filled_by(count, _ => Page {
    topics: @random_topics(edit rng, 3),
    width: u32(rng.below(size_count)),
    height: 250,
    placement: if rng.chance(0.5) { :sidebar } else { :header },
  })
}

pub fn Market.machine(self) -> Machine<PageTest> {
  var builder = Builder<PageTest>.new()
  for wishes in @wishes() {
    builder.add_campaign(@setting.around(@condition(wishes, edit builder), edit builder))
  }

  builder.build(@options)
}

pub fn Market.plain_matches(self, wishes: [List<Wish>], page: Page) -> List<Campaign> {
  var matches = List<Campaign>()
  if @setting is not :alone and page.placement != :sidebar { return matches }
  for campaign, own in wishes {
    if @shape.is_true_of(own, page) { matches.push(Campaign(campaign)) }
  }

  matches
}

fn Shape.is_true_of(self, wishes: [Wish], page: Page) -> Bool {
  match self {
    :any_topic => has_any(page, wishes)
    :any_topic_in_one_size => wishes[0].width == page.width and has_any(page, wishes)
    :any_topic_in_its_size => {
      wishes.any(wish => wish.width == page.width and page.topics.has(wish.topic))
    }
  }
}

fn has_any(page: Page, wishes: [Wish]) -> Bool { wishes.any(wish => page.topics.has(wish.topic)) }

fn Market.random_topics(self, edit rng: Rng, count: Size) -> List<Topic> {
  var topics = Set<Topic>()
  while topics.size < count { topics.add(Topic(rng.below(@topic_count))) }
  topics.keys()
}

fn Market.condition(self, wishes: [Wish], edit builder: Builder<PageTest>) -> Condition<PageTest> {
  topics = wishes.map(wish => builder.passes(:topic(wish.topic)))
  match @shape {
    :any_topic => builder.any_of(topics)
    :any_topic_in_one_size => {
      wanted = builder.any_of(topics)
      builder.all_of([wanted, builder.passes(:size(wishes[0].width, 250))])
    }
    :any_topic_in_its_size => {
      pairs = wishes.map(wish => {
        builder.all_of([builder.passes(:topic(wish.topic)), builder.passes(:size(wish.width, 250))])
      })

      builder.any_of(pairs)
    }
  }
}

fn Setting.around(
  self,
  wanted: Condition<PageTest>,
  edit builder: Builder<PageTest>,
) -> Condition<PageTest> {
  if self is :alone { return wanted }
  both = builder.all_of([wanted, builder.passes(:placement(:sidebar))])
  if self is :in_a_sidebar { return both }
  builder.any_of([both, builder.passes(:placement(:footer))])
}

pub fn serve(edit machine: Machine<PageTest>, requests: [Page]) {
  for page in requests { _ = machine.find_matches(test => test.run(page)) }
}
