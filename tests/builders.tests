// Checks that a builder never takes another's condition to mean something else.

import sieve { Builder, Campaign, Condition }
import sim
import tasks
import ../pages { Page, PageTest, Topic }

type Use = campaign | all_of | any_of | new_campaign | replacement

fn is_refused(builder: Builder<PageTest>, condition: Condition<PageTest>) -> Bool {
  use = each(Use.all)
  given = if each(false, true) { condition.negated() } else { condition }
  tasks.isolated(() => {
    var own = copy builder
    match use {
      :campaign => { _ = own.add_campaign(given) }
      :all_of => { _ = own.all_of([given]) }
      :any_of => { _ = own.any_of([given]) }
      :new_campaign => {
        var machine = Builder<PageTest>.new().build()
        _ = machine.add_campaign(given, own)
      }
      :replacement => {
        var machine = Builder<PageTest>.new().build()
        machine.replace_condition(machine.add_campaign(own.all_of([]), own), given, own)
      }
    }
  }) catch _ {
    return true
  }

  false
}

fn matches_of(take builder: Builder<PageTest>, topics: [Topic]) -> List<Campaign> {
  page = Page { topics, width: 300, height: 250, placement: :sidebar }
  var machine = builder.build()
  machine.find_matches(test => test.run(page))
}

test "another builder's test is refused, whether or not its index is in range" {
  var first = Builder<PageTest>.new(), second = Builder<PageTest>.new()
  foreign = first.passes(:topic(1))
  if each(false, true) { _ = second.passes(:topic(2)) }
  sim.allow_panics(1)
  expect is_refused(second, foreign)
}

test "a builder takes its own conditions" {
  var builder = Builder<PageTest>.new()
  (a, b) = (builder.passes(:topic(1)), builder.passes(:url_contains("ski")))
  own = [a, b, builder.all_of([a, b]), builder.any_of([a, b]), builder.all_of([])]
  expect not is_refused(builder, own[each(0..5)])
}

test "a copy of a builder refuses a group that the original made later" {
  var first = Builder<PageTest>.new()
  (a, b, c) = (first.passes(:topic(1)), first.passes(:topic(2)), first.passes(:topic(3)))
  var second = copy first
  foreign = first.all_of([a, b])
  _ = second.all_of([a, [c, b.negated()][each(0, 1)]])
  sim.allow_panics(1)
  expect is_refused(second, foreign)
}

test "a group is refused if it has the same shape, but other tests" {
  var first = Builder<PageTest>.new(), second = Builder<PageTest>.new()
  foreign = first.all_of([first.passes(:topic(1)), first.passes(:topic(2))])
  _ = second.all_of([second.passes(:topic(1)), second.passes(:topic(3))])
  sim.allow_panics(1)
  expect is_refused(second, foreign)
}

test "a copy of a builder takes the conditions from before it was made" {
  var first = Builder<PageTest>.new()
  both = first.all_of([first.passes(:topic(1)), first.passes(:topic(2))])
  var second = copy first
  second.add_campaign(both)
  expect matches_of(second, [1, 2]) == [0] and matches_of(second, [2]).is_empty()
}

test "a machine takes a condition to mean what its maker does, whatever its own builder had" {
  var builder = Builder<PageTest>.new(), maker = Builder<PageTest>.new()
  builder.add_campaign(builder.all_of([builder.passes(:topic(1)), builder.passes(:topic(2))]))
  var machine = builder.build()
  machine.add_campaign(maker.all_of([maker.passes(:topic(3)), maker.passes(:topic(1))]), maker)

  (topic, expected) = each((Topic(2), Campaign(0)), (Topic(3), Campaign(1)))
  page = Page { topics: [1, topic], width: 300, height: 250, placement: :sidebar }
  expect machine.find_matches(test => test.run(page)) == [expected]
}
