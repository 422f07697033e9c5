// Checks what a report says about a campaign.

import random
import sieve { Builder, Campaign, Machine, Options, Status }
import ../pages { Page, PageTest }
import ./example { box, crash, sports, three_campaigns, travel }
import ./ledger { Ledger }
import ./world { Request, Trace, random_requests, random_world, trace_of }

const sidebar = PageTest.placement(:sidebar)

const ski_page = Page {
  topics: [1],
  width: 300,
  height: 250,
  placement: :sidebar,
  url: "news.example/ski",
}

// Sampling either runs every test before a report can, or few.
fn example_machine() -> Machine<PageTest> {
  three_campaigns().build(Options { sample_every: each(1, 64), reorder_every: each(1, 4096) })
}

// The lines may be given in any order, but the report has to be in the campaign's.
fn expect_report(
  edit machine: Machine<PageTest>,
  page: Page,
  campaign: Campaign,
  matches: [Campaign],
  lines: [(PageTest, Bool)],
) {
  order = if machine.status(campaign) == :active { machine.test_order(campaign) } else { [] }
  var tests_run = Set<PageTest>()
  (found, report) = machine.find_matches_with_report(campaign, test => {
    expect tests_run.add(test)
    test.run(page)
  })

  expect found == matches
  expect report.map(line => line.test) == order and report.size == lines.size
  expect Set.of(report.map(line => (line.test, line.passed))) == Set.of(lines)
}

test "a report shows why a campaign missed" {
  var machine = example_machine()
  expect_report(edit machine, ski_page, 1, [0, 2], [(travel, false), (box, true)])
}

test "a campaign that matched gets a full report, of its tests' own answers" {
  var machine = example_machine()
  lines = [(PageTest.has_url, true), (crash, false), (sports, true), (travel, false)]
  expect_report(edit machine, ski_page, 0, [0, 2], lines)
}

test "a report shows all that's wrong at once" {
  var machine = example_machine()
  page = Page { ..ski_page, topics: [3], width: 728, height: 90, url: "news.example/crash" }
  lines = [(PageTest.has_url, true), (crash, true), (sports, false), (travel, false)]
  expect_report(edit machine, page, 0, [], lines)
  expect_report(edit machine, page, 1, [], [(travel, false), (box, false)])
}

// Running `crash` on this page would panic.
test "a test whose protector fails is reported as failed, without being run" {
  var machine = example_machine()
  lines = [(PageTest.has_url, false), (crash, false), (sports, true), (travel, false)]
  expect_report(edit machine, Page { ..ski_page, url: none }, 0, [0, 2], lines)
}

fn machine_after_changes(reorders: Bool) -> Machine<PageTest> {
  var machine = example_machine(), maker = Builder<PageTest>.new()
  wanted = maker.all_of([maker.passes(:topic(9)), maker.passes(sidebar)])
  expect machine.add_campaign(wanted, maker) == 3
  if reorders { machine.reorder() }
  expect_report(edit machine, ski_page, 3, [0, 2], [(:topic(9), false), (sidebar, true)])

  machine.replace_condition(1, maker.passes(sports), maker)
  if reorders { machine.reorder() }
  expect_report(edit machine, ski_page, 1, [0, 1, 2], [(sports, true)])
  machine
}

test "an added or replaced campaign is reported by its present condition" {
  _ = machine_after_changes(each(false, true))
}

test "a report is empty unless its campaign is active, and has tests" {
  reorders = each(false, true)
  var machine = machine_after_changes(reorders), maker = Builder<PageTest>.new()
  machine.pause(2)
  machine.remove(0)
  if reorders { machine.reorder() }
  for campaign in [Campaign(2), 0, 4, 0xffff_ffff] {
    expect_report(edit machine, ski_page, campaign, [1], [])
  }

  machine.resume(2)
  expect_report(edit machine, ski_page, 2, [1, 2], [(box, true)])

  expect machine.add_campaign(maker.all_of([]), maker) == 4
  if reorders { machine.reorder() }
  expect_report(edit machine, ski_page, 4, [1, 2, 4], [])
}

test "a condition that's built one part at a time has a line for each, even once it's merged" {
  var machine = Builder<PageTest>.new().build(), maker = Builder<PageTest>.new()
  unwanted = List.filled_by(64, at => PageTest.topic(u32(at + 1))) + [crash]
  var wanted = maker.passes(:topic(0))
  for test in unwanted {
    wanted = maker.all_of([wanted, maker.passes(test).negated()])
  }

  machine.add_campaign(wanted, maker)

  tests = unwanted + [:topic(0), :has_url]
  expect tests.size == 67
  for _ in 0..2 {
    page = Page { ..ski_page, topics: [0, 65], url: none }
    expect_report(edit machine, page, 0, [0], tests.map(test => (test, test is :topic(0))))
    lines = tests.map(test => (test, test is :topic(0) | :topic(64)))
    expect_report(edit machine, Page { ..page, topics: [0, 64] }, 0, [], lines)
    machine.reorder()
  }
}

// Runs a request with a report, and compares that with the plain record.
fn trace_with_report(edit ledger: Ledger, campaign: Campaign, request: Request) -> Trace {
  is_active = ledger.statuses.get(campaign) == Status.active
  order = if is_active { ledger.machine.test_order(campaign) } else { [] }
  var tests_run = List<Size>()
  (matches, report) = ledger.machine.find_matches_with_report(campaign, probe => {
    tests_run.push(probe.number)
    request[probe.number]
  })

  answers = ledger.world.plain_answers(request)
  expect report.map(line => line.test) == order
  expect report.all(line => line.passed == answers[line.test.number])
  ledger.world.expect_safe_order(tests_run, number => request[number].passed)

  if is_active {
    // A test that the report left out would keep the wrong answer.
    var reported = answers.map(answer => not answer)
    for line in report { reported[line.test.number] = line.passed }
    expect matches.has(campaign) == ledger.world.rules[campaign].is_true(reported)
  }

  Trace { matches, tests_run }
}

test "after any changes, reports are right and safe, and alter no match or order" (seed: u32) {
  var rng = random.new(seed)
  world = random_world(edit rng)
  var plain = Ledger.new(world), asked = Ledger.new(world)
  most_changes = [0, 1, 1, 4][rng.below(4)]
  for request in random_requests(edit rng, world) + random_requests(edit rng, world) {
    for _ in 0..rng.between(0, most_changes) {
      var same_rng = copy rng
      plain.make_random_change(edit same_rng)
      asked.make_random_change(edit rng)
    }

    expected = trace_of(edit plain.machine, request)
    if rng.chance(0.3) {
      expect trace_of(edit asked.machine, request) == expected
      continue
    }

    campaign = Campaign(rng.below(if rng.chance(0.5) { 8 } else { asked.statuses.size + 1 }))
    is_active = asked.statuses.get(campaign) == Status.active
    traced = trace_with_report(edit asked, campaign, request)
    expect traced.matches == expected.matches

    // It runs what any request would, and then only the campaign's own tests.
    own_tests = if is_active { asked.world.tests_of(campaign) } else { Set() }
    expect traced.tests_run[..expected.tests_run.size] == expected.tests_run
    expect traced.tests_run[expected.tests_run.size..].all(number => own_tests.has(number))
  }

  for at in 0..plain.statuses.size {
    expect asked.machine.test_order(Campaign(at)) == plain.machine.test_order(Campaign(at))
  }
}
