// The campaigns of README.md's first example, for the tests that start from them.

import sieve { Builder }
import ../pages { PageTest }

pub const sports = PageTest.topic(1)
pub const travel = PageTest.topic(2)
pub const box = PageTest.size(300, 250)
pub const crash = PageTest.url_contains("crash")

pub fn three_campaigns() -> Builder<PageTest> {
  var builder = Builder<PageTest>.new()
  (is_sports, is_travel, is_box) =
    (builder.passes(sports), builder.passes(travel), builder.passes(box))
  is_safe = builder.passes(crash).negated()
  builder.add_campaign(builder.all_of([is_safe, builder.any_of([is_sports, is_travel])]))
  builder.add_campaign(builder.all_of([is_travel, is_box]))
  builder.add_campaign(is_box)
  builder
}
