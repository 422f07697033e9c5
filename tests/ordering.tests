// Checks which orders the machine chooses.

import random
import sieve { Builder, Campaign, Machine, Options, Outcome, Test }
import ./traffic { settled_steps }

// A test is named by a path, and "user.age" is protected by "user".
data Named { name: Text }

Named is Test {
  fn protectors(self) -> List<Named> {
    (parent, child) = @name.cut_last('.')
    if child is none { [] } else { [Named { name: parent }] }
  }
}

// A test's name, its chance of passing and its steps.
type Behavior = (Str, F64, u32)
type Shape = all_of | any_of | none_of

const eager = Options { sample_every: 2, reorder_every: 100 }

// Makes a machine with one campaign, which has a test for each word.
fn machine_for(shape: Shape, names: Str, options: Options = eager) -> Machine<Named> {
  var builder = Builder<Named>.new()
  parts = names.words().map(name => builder.passes(Named { name }))
  builder.add_campaign(match shape {
    :all_of => builder.all_of(parts)
    :any_of => builder.any_of(parts)
    :none_of => builder.any_of(parts).negated()
  })

  builder.build(options)
}

// Runs random requests, and returns the names of the tests that each one ran, in order.
fn serve(
  edit machine: Machine<Named>,
  traffic: [Behavior],
  requests: Size = 1000,
) -> ignorable List<List<Text>> {
  var rng = random.new(1), log = List<List<Text>>()
  for _ in 0..requests {
    outcomes = traffic.map(((_, chance, steps)) => Outcome { passed: rng.chance(chance), steps })
    var names = List<Text>()
    _ = machine.find_matches(named => {
      names.push(named.name)
      outcomes[traffic.find_where(each => each.0 == named.name) else panic("an unknown test")]
    })

    log.push(names)
  }

  log
}

fn order_of(machine: Machine<Named>) -> Text {
  machine.test_order(0).map(named => named.name).join(" ")
}

fn learned_order(shape: Shape, traffic: [Behavior]) -> Text {
  var machine = machine_for(shape, traffic.map(each => each.0).join(" "))
  serve(edit machine, traffic)
  order_of(machine)
}

test "of equally likely tests, the cheapest comes first" {
  expect learned_order(each(Shape.all), [("a", 0.5, 90), ("b", 0.5, 1), ("c", 0.5, 9)]) == "b c a"
}

test "of tests that have never decided anything, the cheapest comes first" {
  (shape, chance) = each((Shape.all_of, 1.0), (Shape.none_of, 0.0))
  expect learned_order(shape, [("a", chance, 90), ("b", chance, 1), ("c", chance, 9)]) == "b c a"
}

// Short and long lists are sorted in different ways.
test "any number of equally likely tests are put in order of cost" (seed: u32) {
  var rng = random.new(seed), costs = List.filled_by(rng.between(2, 80), cost => cost)
  sorted = costs.map(cost => "{cost}").join(" ")
  rng.shuffle(edit costs)
  shape = Shape.all[rng.below(3)]
  names = costs.map(cost => "{cost}").join(" ")
  var machine = machine_for(shape, names, Options { sample_every: 1, reorder_every: none })
  for passed in [false, true] {
    _ = machine.find_matches(named => {
      Outcome { passed, steps: u32(named.name.to_int() else panic("it's named by its cost")) }
    })
  }

  machine.reorder()
  expect order_of(machine) == sorted
}

test "of equally cheap tests, the most decisive comes first" {
  traffic: List<Behavior> = [("a", 0.5, 1), ("b", 0.9, 1), ("c", 0.1, 1)]
  expect learned_order(:all_of, traffic) == "c a b"
  expect learned_order(:any_of, traffic) == "b a c"
  expect learned_order(:none_of, traffic) == "b a c"
}

test "cost is weighed against likelihood" {
  expect learned_order(:all_of, [("cheap", 0.99, 1), ("decisive", 0.1, 10)]) == "decisive cheap"
  expect learned_order(:all_of, [("decisive", 0.1, 100), ("cheap", 0.8, 1)]) == "cheap decisive"
}

test "a group moves as a whole, and is reordered inside" {
  var builder = Builder<Named>.new()
  tests = ["a", "b", "c"].map(name => builder.passes(Named { name }))
  either = builder.any_of(tests[1..])
  builder.add_campaign(builder.all_of([tests[0], either]))
  var machine = builder.build(eager)
  expect order_of(machine) == "a b c"

  serve(edit machine, [("a", 0.5, 100), ("b", 0.1, 9), ("c", 0.2, 1)])
  expect order_of(machine) == "c b a"
}

// Each campaign needs a test of its own, and a costlier one that they all share.
fn order_with_sharers(campaign_count: Size) -> Text {
  var builder = Builder<Named>.new()
  for campaign in 0..campaign_count {
    own = builder.passes(Named { name: "own{campaign}" })
    builder.add_campaign(builder.all_of([own, builder.passes(Named { name: "shared" })]))
  }

  var machine = builder.build(eager), rng = random.new(1)
  for _ in 0..500 {
    _ = machine.find_matches(named => {
      if named.name == "shared" {
        Outcome { passed: rng.chance(0.5), steps: 10 }
      } else {
        Outcome { passed: rng.chance(0.1) }
      }
    })
  }

  order_of(machine)
}

test "a test counts as cheap if many campaigns share its cost" {
  expect order_with_sharers(1) == "own0 shared"
  expect order_with_sharers(20) == "shared own0"
}

test "before any samples, a test that few campaigns ask about is taken to be decisive" {
  var builder = Builder<Named>.new()
  common = ["small", "large"].map(name => builder.passes(Named { name }))
  for campaign in 0..1000 {
    numbers = [campaign, campaign + 1 + campaign / 200]
    topics = numbers.map(number => builder.passes(Named { name: "topic{number % 200}" }))
    builder.add_campaign(builder.all_of([common[campaign % 2], builder.any_of(topics)]))
  }

  expect order_of(builder.build()) == "topic0 topic1 small"
}

test "a protector stays ahead, however costly and indecisive it is" {
  traffic: List<Behavior> = [("user.age", 0.0, 1), ("user", 1.0, 500), ("size", 0.5, 20)]
  var machine = machine_for(:all_of, "user.age user size")
  log = serve(edit machine, traffic)
  expect order_of(machine) == "size user user.age"
  for names in log {
    if names.find("user.age") is some(at) { expect names[..at].has("user") }
  }
}

test "a better test is found even if the branches never reach it" {
  traffic: List<Behavior> = [("slow", 0.0, 50), ("quick", 0.0, 1)]
  var machine = machine_for(:all_of, "slow quick", Options { ..eager, sample_every: 10 })
  expect serve(edit machine, traffic, 100).count(names => names.has("slow")) == 100

  // Now the slow test only runs when it's sampled.
  expect serve(edit machine, traffic, 100).count(names => names.has("slow")) == 10
}

test "the order follows the traffic" {
  var machine = machine_for(:all_of, "a b")
  serve(edit machine, [("a", 0.9, 1), ("b", 0.1, 1)], 5000)
  expect order_of(machine) == "b a"

  serve(edit machine, [("a", 0.1, 1), ("b", 0.9, 1)])
  expect order_of(machine) == "a b"
}

test "reordering can be left to the caller" {
  var machine = machine_for(:all_of, "a b", Options { reorder_every: none })
  serve(edit machine, [("a", 0.9, 1), ("b", 0.1, 1)], 5000)
  expect order_of(machine) == "a b"

  machine.reorder()
  expect order_of(machine) == "b a"
}

test "a large reordering is spread over several requests, unless the caller asks for it at once" {
  names = List.filled_by(1000, number => "{number}")
  var machine = machine_for(:all_of, names.join(" "), Options { sample_every: 1, reorder_every: 1 })
  serve_where_only_fails(edit machine, "999")
  expect order_of(machine).starts_with("0 1 ")

  is_asked = each(false, true)
  if is_asked {
    machine.reorder()
  } else {
    for _ in 0..3 { serve_where_only_fails(edit machine, "999") }
  }

  expect order_of(machine).starts_with("999 0 1 ")
}

fn serve_where_only_fails(edit machine: Machine<Named>, name: Str) {
  expect machine.find_matches(named => Outcome { passed: named.name != name }).is_empty()
}

// The tests are all alike, so the orders depend on exactly which requests were sampled.
test "the same requests give the same orders" {
  traffic: List<Behavior> = ["a", "b", "c", "d", "e"].map(name => (name, 0.7, u32(3)))
  var first = machine_for(:all_of, "a b c d e"), second = machine_for(:all_of, "a b c d e")
  expect serve(edit first, traffic) == serve(edit second, traffic)
  expect order_of(first) == order_of(second) and order_of(first) != "a b c d e"
}

type Check = scan(Int) | size(Int)

Check is Test {
  fn protectors(self) -> List<Check> { [] }
}

test "a costly test waits for a common one, however many paths it would keep shut" {
  set_time_limit(120s)
  var builder = Builder<Check>.new(), rng = random.new(1), steps = 0
  for number in 0..2000 {
    parts = [Check.scan(number), :size(number % 4)].map(check => builder.passes(check))
    builder.add_campaign(builder.all_of(parts))
  }

  var machine = builder.build()
  for request in 0..30_000 {
    if request == 20_000 { expect machine.test_order(0) == [:size(0), :scan(0)] }
    passing = [Check.scan(rng.below(2000)), :size(rng.below(4))]
    _ = machine.find_matches(check => {
      cost: u32 = if check is :scan(_) { 10_000 } else { 1 }
      if request >= 20_000 { steps += cost }
      Outcome { passed: passing.has(check), steps: cost }
    })
  }

  expect steps / 10_000 < 5_500_000
}

test "an and of nothing is true, an or of nothing is false, and neither has any tests" {
  var builder = Builder<Named>.new()
  (all, any) = (builder.all_of([]), builder.any_of([]))
  for wanted in [all, any, all.negated(), any.negated()] { builder.add_campaign(wanted) }
  var machine = builder.build()
  for _ in 0..2 {
    expect machine.find_matches(_ => panic("there are no tests to run")) == [0, 3]
    for campaign in 0..4 { expect machine.test_order(Campaign(campaign)).is_empty() }
    machine.reorder()
  }
}

// Each group has a costly test, then a decisive one, and then some that always pass.
data Member { group: Size, place: Size }

Member is Test {
  fn protectors(self) -> List<Member> { [] }
}

fn random_member_outcome(edit rng: random.Rng, place: Size) -> Outcome {
  match place {
    0 => Outcome { passed: rng.chance(0.95), steps: 10_000 }
    1 => Outcome { passed: rng.chance(0.3) }
    else => Outcome { passed: true }
  }
}

test "decisive tests move out of the inner ands that nothing else uses" {
  set_time_limit(120s)
  var builder = Builder<Member>.new(), rng = random.new(1)
  groups = List.filled_by(5, group => {
    builder.all_of(List.filled_by(9, place => builder.passes(Member { group, place })))
  })

  builder.add_campaign(builder.all_of(groups))
  var machine = builder.build()
  steps = settled_steps(
    edit machine,
    () => List.filled_by(5 * 9, at => random_member_outcome(edit rng, at % 9)),
    (member, outcomes) => outcomes[member.group * 9 + member.place],
  )

  expect machine.test_order(0)[..5].all(member => member.place == 1) and steps < 1200.0
}
