// Checks what each kind of change does to a machine's answers.

import sieve { Builder, Campaign, ChangeError, Condition, Machine, Options }
import ../pages { Page, PageTest }

const sports = PageTest.topic(1)
const travel = PageTest.topic(2)
const box = PageTest.size(300, 250)

// When the machine is reordered.
type Habit = by_itself | not_at_all | after_each_change

type Server { machine: Machine<PageTest>, habit: Habit }

fn Server.new(take builder: Builder<PageTest>) -> Server {
  habit = each(Habit.all)
  options = if habit is :not_at_all { Options { reorder_every: none } } else { Options {} }
  Server { machine: builder.build(options), habit }
}

// Makes a change, and returns what a box on sports with no URL then matches.
fn Server.after(edit self, change: fn(edit Machine<PageTest>) fails ChangeError) -> List<Campaign> {
  change(edit @machine)
  if @habit is :after_each_change { @machine.reorder() }
  @matches(none)
}

fn Server.matches(edit self, url: Text?) -> List<Campaign> {
  page = Page { topics: [1], width: 300, height: 250, placement: :sidebar, url }
  @machine.find_matches(test => test.run(page))
}

// These are README.md's campaigns.
fn three_campaigns() -> Server {
  var builder = Builder<PageTest>.new()
  (is_sports, is_travel, is_box) =
    (builder.passes(sports), builder.passes(travel), builder.passes(box))
  is_safe = builder.passes(:url_contains("crash")).negated()
  builder.add_campaign(builder.all_of([is_safe, builder.any_of([is_sports, is_travel])]))
  builder.add_campaign(builder.all_of([is_travel, is_box]))
  builder.add_campaign(is_box)
  Server.new(builder)
}

fn expect_refused(edit machine: Machine<PageTest>, campaign: Campaign, reason: ChangeError) {
  expect machine.pause(campaign) fails reason
  expect machine.resume(campaign) fails reason
  expect machine.remove(campaign) fails reason
}

test "a paused campaign doesn't match until it's resumed, however often either is asked for" {
  var server = three_campaigns()
  expect server.after(machine => machine.resume(2)) == [0, 2]
  for _ in 0..2 { expect server.after(machine => machine.pause(2)) == [0] }
  expect server.machine.status(2) == :paused and server.machine.test_order(2) == [box]
  expect server.after(machine => machine.resume(2)) == [0, 2]
  expect server.machine.status(2) == :active
}

test "an active or paused campaign is removed for good, and the others keep their numbers" {
  var server = three_campaigns()
  if each(false, true) { server.machine.pause(0) }
  expect server.after(machine => machine.remove(0)) == [2]
  expect server.machine.status(0) == :removed and server.machine.status(3) == :never_given
  expect_refused(edit server.machine, 0, :removed)
  expect_refused(edit server.machine, 3, :never_given)
  expect server.matches(none) == [2] and server.machine.campaign_count() == 3
}
