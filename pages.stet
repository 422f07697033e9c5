// Ready-made tests of a web page that has room for an ad.
//
// If your requests have other fields, write a type like PageTest for them.

pub module

import ./engine/search
import ./sieve { Outcome, Test }

// A topic's number, in whichever taxonomy you use.
pub type Topic = u32
pub type Percent = u8 where it <= 100
pub type Placement = header | article | sidebar | footer | full_screen

pub data Page {
  topics: List<Topic>,
  width: u32,  // The size of the space for the ad, in pixels.
  height: u32,
  placement: Placement,
  url: Text? = none,
  viewability: Percent? = none,  // How often an ad in this space is seen.
}

pub type PageTest =
  | topic(Topic)
  | size(width: u32, height: u32)
  | placement(Placement)
  | has_url
  | url_contains(Text)
  | has_viewability
  | viewability_at_least(Percent)

pub PageTest is Test {
  fn protectors(self) -> List<PageTest> {
    match self {
      :url_contains(_) => [:has_url]
      :viewability_at_least(_) => [:has_viewability]
      :topic(_) | :size(_, _) | :placement(_) | :has_url | :has_viewability => []
    }
  }
}

// Without this line, other packages couldn't print a PageTest, and so couldn't use it as a Test.
pub PageTest is Shown {
  fn text(self) -> Text {
    match self {
      :topic(topic) => "topic({topic})"
      :size(width, height) => "size({width}, {height})"
      :placement(placement) => "placement({placement})"
      :has_url => "has_url"
      :url_contains(word) => "url_contains(\"{word}\")"
      :has_viewability => "has_viewability"
      :viewability_at_least(least) => "viewability_at_least({least})"
    }
  }
}

// What each test asks of a page.
pub spec fn PageTest.is_true_of(self, page: Page) -> Bool {
  match self {
    :topic(topic) => page.topics.has(topic)
    :size(width, height) => (page.width, page.height) == (width, height)
    :placement(placement) => page.placement == placement
    :has_url => page.url is not none
    :url_contains(word) => page.url is some(url)
      and any at in 0..url.size + 1 { appears_at(url, word, at) }
    :has_viewability => page.viewability is not none
    :viewability_at_least(least) => page.viewability is some(share) and share >= least
  }
}

// Tries a test on a page. Its protectors must have passed, which a Machine sees to.
pub inline fn PageTest.run(self, page: Page) -> Outcome {
  claim result.passed == @is_true_of(page)

  // Most of the tests that a request runs are searches, so those don't wait for the jump table.
  if self is :topic(topic) { return topic_outcome(page.topics, topic) }
  if self is :url_contains(word) { return url_outcome(page.url, word) }

  match self {
    :topic(topic) => topic_outcome(page.topics, topic)
    :size(width, height) => Outcome { passed: page.width == width and page.height == height }
    :placement(placement) => Outcome { passed: page.placement == placement }
    :has_url => Outcome { passed: page.url is not none }
    :url_contains(word) => url_outcome(page.url, word)
    :has_viewability => Outcome { passed: page.viewability is not none }
    :viewability_at_least(least) => {
      viewability = page.viewability else panic("has_viewability protects this test")
      Outcome { passed: viewability >= least }
    }
  }
}

inline fn topic_outcome(topics: [Topic], topic: Topic) -> Outcome {
  if search.rules_out_number(topics, topic) { return not_found(u32(topics.size)) }
  search_topics(topics, topic)
}

inline fn url_outcome(page_url: Text?, word: Str) -> Outcome {
  url = page_url else panic("has_url protects this test")
  if search.rules_out_word(url, word) { return not_found(u32(url.size)) }
  search_url(url, word)
}

// The full searches are kept apart, since they would crowd the loops that `run` is copied into.
fn search_topics(topics: [Topic], topic: Topic) -> Outcome {
  search_outcome(topics.find(topic).map(at => at + 1), topics.size)
}

fn search_url(url: Str, word: Str) -> Outcome {
  search_outcome(url.find_bytes(word).map(at => at + word.size), url.size)
}

inline fn not_found(size: u32) -> Outcome { Outcome { passed: false, steps: size } }

// A search takes a step for each item up to the end of what it finds, or else for all of them.
fn search_outcome(end_of_match: Int?, size: Size) -> Outcome {
  Outcome { passed: end_of_match is not none, steps: u32(end_of_match else size) }
}
