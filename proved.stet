// Rules that are about several calls of a machine. Nothing calls these, but a release proves them.

import ./pages { Page, PageTest }
import ./sieve { Builder, Campaign, Machine, Options }

pub type Event = request(Page) | reorder

// Two machines that are built alike and then used alike end with the same order for every campaign.
pub fn same_requests_give_same_orders(
  builder: Builder<PageTest>,
  options: Options,
  events: [Event],
  campaign: Campaign,
) -> Bool uses nothing {
  claim result

  var first = builder.build(options), second = builder.build(options)
  for event in events {
    invariant identical(first, second)

    apply(edit first, event)
    apply(edit second, event)
  }

  first.test_order(campaign) == second.test_order(campaign)
}

fn apply(edit machine: Machine<PageTest>, event: Event) {
  match event {
    :request(page) => { _ = machine.find_matches(test => test.run(page)) }
    :reorder => machine.reorder()
  }
}
