// Rules that are about several calls. Nothing calls these, but a release proves them.

import ./pages { Page, PageTest }
import ./sieve { Builder, Campaign, Condition, Machine, Options, Outcome }

// A new condition comes with the builder that made it.
pub type Event =
  | request(Page)
  | report(Campaign, Page)
  | reorder
  | add(Condition<PageTest>, Builder<PageTest>)
  | replace(Campaign, Condition<PageTest>, Builder<PageTest>)
  | pause(Campaign)
  | resume(Campaign)
  | remove(Campaign)

// Two machines that are built alike and then used alike end with the same order for every campaign.
pub fn same_requests_give_same_orders(
  builder: Builder<PageTest>,
  options: Options,
  events: [Event],
  campaign: Campaign,
) -> Bool uses nothing {
  claim result

  var first = builder.build(options), second = builder.build(options)
  for event in events {
    invariant identical(first, second)

    apply(edit first, event)
    apply(edit second, event)
  }

  first.test_order(campaign) == second.test_order(campaign)
}

// A request with a report has the matches that a plain one would, and leaves the machine just as
// that would. So no later match or order can differ either.
pub fn a_report_changes_nothing(
  machine: Machine<PageTest>,
  campaign: Campaign,
  page: Page,
) -> ProofOnly<Bool> uses nothing {
  claim result

  ends_alike(machine, campaign, test => test.run(page))
}

// The prover can only compare the two calls if they're given the same closure.
fn ends_alike(
  machine: Machine<PageTest>,
  campaign: Campaign,
  run: fn(PageTest) -> Outcome,
) -> ProofOnly<Bool> {
  claim result

  var asked = copy machine, plain = copy machine
  (matches, _) = asked.find_matches_with_report(campaign, run)
  plain_matches = plain.find_matches(run)
  proof_only(matches == plain_matches and asked.is_same_as(plain))
}

// Once a page test's protectors have passed, the field that it reads is there. And they never hold
// back a test that's true.
pub proof fn page_protectors_are_right(test: PageTest, page: Page) {
  spec may_run = test.protectors().all(protector => protector.is_true_of(page))
  claim if may_run and test is :url_contains(_) { page.url is not none }
  claim if may_run and test is :viewability_at_least(_) { page.viewability is not none }
  claim if test.is_true_of(page) { may_run }
}

fn apply(edit machine: Machine<PageTest>, event: Event) {
  match event {
    :request(page) => { _ = machine.find_matches(test => test.run(page)) }
    :report(campaign, page) => {
      _ = machine.find_matches_with_report(campaign, test => test.run(page))
    }
    :reorder => machine.reorder()
    :add(wanted, maker) => { _ = machine.add_campaign(wanted, maker) }
    :replace(campaign, wanted, maker) => machine.replace_condition(campaign, wanted, maker)
    :pause(campaign) => machine.pause(campaign)
    :resume(campaign) => machine.resume(campaign)
    :remove(campaign) => machine.remove(campaign)
  } catch _ {}  // Both machines go on after a change that's refused.
}
