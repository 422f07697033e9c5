// Checks what each kind of change does to a machine's answers.

import random { Rng }
import sieve { Builder, Campaign, ChangeError, Condition, Machine, Options }
import sim
import tasks
import ../pages { Page, PageTest }
import ./example { box, sports, three_campaigns, travel }
import ./ledger { Ledger }
import ./world { Trace, random_requests, random_world, trace_of }

// When the machine is reordered.
type Habit = by_itself | not_at_all | after_each_change

type Server { machine: Machine<PageTest>, habit: Habit }

fn Server.new(take builder: Builder<PageTest>) -> Server {
  habit = each(Habit.all)
  options = if habit is :not_at_all { Options { reorder_every: none } } else { Options {} }
  Server { machine: builder.build(options), habit }
}

// Makes a change, and returns what a box on sports with no URL then matches.
fn Server.after(edit self, change: fn(edit Machine<PageTest>) fails ChangeError) -> List<Campaign> {
  change(edit @machine)
  if @habit is :after_each_change { @machine.reorder() }
  @matches(none)
}

// Returns the condition that these tests all pass, and the new builder that made it.
fn all_of(tests: [PageTest]) -> (Condition<PageTest>, Builder<PageTest>) {
  var maker = Builder<PageTest>.new()
  (maker.all_of(tests.map(test => maker.passes(test))), maker)
}

fn Server.after_adding(edit self, tests: [PageTest], number: Campaign) -> List<Campaign> {
  (wanted, maker) = all_of(tests)
  @after(machine => { expect machine.add_campaign(wanted, maker) == number })
}

fn Server.after_replacing(edit self, campaign: Campaign, tests: [PageTest]) -> List<Campaign> {
  (wanted, maker) = all_of(tests)
  @after(machine => machine.replace_condition(campaign, wanted, maker))
}

fn Server.matches(edit self, url: Text?) -> List<Campaign> {
  page = Page { topics: [1], width: 300, height: 250, placement: :sidebar, url }
  @machine.find_matches(test => test.run(page))
}

fn expect_refused(edit machine: Machine<PageTest>, campaign: Campaign, reason: ChangeError) {
  (is_sports, maker) = all_of([sports])
  expect machine.replace_condition(campaign, is_sports, maker) fails reason
  expect machine.pause(campaign) fails reason
  expect machine.resume(campaign) fails reason
  expect machine.remove(campaign) fails reason
}

test "a paused campaign doesn't match until it's resumed, however often either is asked for" {
  var server = Server.new(three_campaigns())
  expect server.after(machine => machine.resume(2)) == [0, 2]
  for _ in 0..2 { expect server.after(machine => machine.pause(2)) == [0] }
  expect server.machine.status(2) == :paused and server.machine.test_order(2) == [box]
  expect server.after(machine => machine.resume(2)) == [0, 2]
  expect server.machine.status(2) == :active
}

test "an active or paused campaign is removed for good, and the others keep their numbers" {
  var server = Server.new(three_campaigns())
  if each(false, true) { server.machine.pause(0) }
  expect server.after(machine => machine.remove(0)) == [2]
  expect server.machine.status(0) == :removed and server.machine.status(3) == :never_given
  expect_refused(edit server.machine, 0, :removed)
  expect_refused(edit server.machine, 3, :never_given)
  expect server.matches(none) == [2] and server.machine.campaign_count() == 3
}

fn server_after_each_kind_of_change() -> Server {
  var server = Server.new(three_campaigns())
  expect server.matches(none) == [0, 2]
  expect server.after(machine => machine.pause(2)) == [0]
  expect server.after_adding([sports, box], 3) == [0, 3]
  expect server.after(machine => machine.remove(0)) == [3]
  expect server.after(machine => machine.resume(2)) == [2, 3]
  expect server.after_replacing(1, [sports]) == [1, 2, 3]
  expect server.after_adding([box], 4) == [1, 2, 3, 4]
  server
}

test "each kind of change holds from the next request" { _ = server_after_each_kind_of_change() }

test "a new condition leaves a campaign paused, and a number is never given twice" {
  var server = server_after_each_kind_of_change()
  for _ in 0..2 { _ = server.after(machine => machine.pause(1)) }
  expect server.after_replacing(1, [box]) == [2, 3, 4]
  expect server.machine.status(1) == :paused and server.machine.test_order(1) == [box]
  expect server.after(machine => machine.resume(1)) == [1, 2, 3, 4]

  expect_refused(edit server.machine, 0, :removed)
  expect_refused(edit server.machine, 5, :never_given)
  expect server.matches(none) == [1, 2, 3, 4]
  expect server.machine.campaign_count() == 5 and server.machine.test_order(0).is_empty()

  _ = server.after(machine => machine.remove(4))
  expect server.after_adding([travel], 5) == [1, 2, 3]
}

// Returns what a page matches, and the tests that it runs.
fn Server.trace(edit self, url: Text?) -> (List<Campaign>, List<PageTest>) {
  page = Page { topics: [], width: 300, height: 250, placement: :sidebar, url }
  var tests = List<PageTest>()
  matches = @machine.find_matches(test => {
    tests.push(test)
    test.run(page)
  })

  (matches, tests)
}

test "a protector goes on protecting after its own campaign is removed" {
  var server = Server.new(Builder<PageTest>.new())
  ski = PageTest.url_contains("ski")
  _ = server.after_adding([ski], 0)
  _ = server.after_adding([:has_url], 1)
  (has_ski, maker) = all_of([ski])
  _ = server.after(machine => { expect machine.add_campaign(has_ski.negated(), maker) == 2 })
  _ = server.after(machine => machine.remove(1))
  expect server.trace(none) == ([2], [:has_url])
  expect server.trace("ski.example") == ([0], [:has_url, ski])
}

fn machine_on(topics: [u32]) -> Machine<PageTest> {
  var builder = Builder<PageTest>.new()
  for topic in topics { builder.add_campaign(builder.passes(:topic(topic))) }
  builder.build()
}

test "a change is refused before its condition is checked against its maker" {
  var machine = machine_on([1])
  machine.remove(0)
  (wanted, _) = all_of([sports])
  other = Builder<PageTest>.new()
  expect machine.replace_condition(0, wanted, other) fails :removed
  expect machine.replace_condition(1, wanted, other) fails :never_given
}

test "a machine and its copy change independently" {
  var original = machine_on([1, 2]), twin = copy original, maker = Builder<PageTest>.new()
  twin.remove(0)
  expect twin.add_campaign(maker.passes(:topic(1)), maker) == 2
  expect original.add_campaign(maker.passes(:topic(3)), maker) == 2

  page = Page { topics: [1, 2], width: 300, height: 250, placement: :sidebar }
  for _ in 0..2 {
    expect original.find_matches(test => test.run(page)) == [0, 1]
    expect twin.find_matches(test => test.run(page)) == [1, 2]
    original.reorder()
    twin.reorder()
  }
}

test "a number that was never given has a status, but asking for its order panics" {
  machine = machine_on([1])
  expect machine.status(1) == :never_given
  sim.allow_panics(1)
  expect tasks.isolated(() => { _ = machine.test_order(1) }) fails _
}

// Makes changes and requests in a drawn sequence, and returns what each request did.
fn serve_with_changes(edit ledger: Ledger, edit rng: Rng) -> List<Trace> {
  most_changes = [1, 1, 4, 20][rng.below(4)]
  (random_requests(edit rng, ledger.world) + random_requests(edit rng, ledger.world)).map(
    request => {
      for _ in 0..rng.between(0, most_changes) { ledger.make_random_change(edit rng) }
      if rng.chance(0.03) { ledger.machine.reorder() }
      traced = trace_of(edit ledger.machine, request)
      expect traced.matches
        == ledger.world.plain_matches(request).filter(at => ledger.statuses[at] == :active)
      ledger.world.expect_safe_order(traced.tests_run, number => request[number].passed)
      traced
    }
  )
}

test "after any changes, matches are right, protectors lead and no test runs twice" (seed: u32) {
  var rng = random.new(seed)
  var ledger = Ledger.new(random_world(edit rng))
  _ = serve_with_changes(edit ledger, edit rng)
  expect ledger.machine.campaign_count() == ledger.statuses.size
  for campaign, status in ledger.statuses {
    expect ledger.machine.status(Campaign(campaign)) == status
    order = ledger.machine.test_order(Campaign(campaign)).map(probe => probe.number)
    ledger.world.expect_safe_order(order, _ => true)
    expect Set.of(order) == if status is :removed { Set() } else { ledger.world.tests_of(campaign) }
  }
}

test "the same changes and requests run the same tests in the same order" (seed: u32) {
  var rng = random.new(seed)
  world = random_world(edit rng)
  var first = Ledger.new(world), second = Ledger.new(world), same_rng = copy rng
  expect serve_with_changes(edit first, edit rng) == serve_with_changes(edit second, edit same_rng)
}
