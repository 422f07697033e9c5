// Checks what long lists of tests cost, such as blocked words or wanted postcodes.

import random
import sieve { Builder, Condition, Machine, Options, Outcome, Test }
import tasks
import ./traffic { settled_steps }

data Numbered { number: Int }

Numbered is Test {
  fn protectors(self) -> List<Numbered> { [] }
}

// A test that's in no list.
const other = Numbered { number: -1 }

// A campaign may want one of a list's tests to pass, or none of them.
type Kind = wanted | blocked

fn add_list(
  edit builder: Builder<Numbered>,
  kind: Kind,
  size: Size,
  first: Size = 0,
) -> Condition<Numbered> {
  any = builder.any_of(List.filled_by(size, at => builder.passes(Numbered { number: first + at })))
  if kind is :wanted { any } else { any.negated() }
}

// Makes a machine whose one campaign needs a list and the other test, and that samples everything.
fn list_and_other(kind: Kind, size: Size) -> Machine<Numbered> {
  var builder = Builder<Numbered>.new()
  builder.add_campaign(builder.all_of([add_list(edit builder, kind, size), builder.passes(other)]))
  builder.build(Options { sample_every: 1, reorder_every: none })
}

test "a long list whose tests never pass is decisive if it's wanted, and not if it's blocked" {
  (kind, other_steps) = each((Kind.wanted, u32(90_000)), (Kind.blocked, u32(750)))
  var machine = list_and_other(kind, 3000)
  for request in 0..200 {
    _ = machine.find_matches(numbered => {
      if numbered != other { return Outcome { passed: false } }
      Outcome { passed: request % 2 == 0, steps: other_steps }
    })
  }

  machine.reorder()
  expect (machine.test_order(0)[0] == other) == (kind is :blocked)
}

// The other test passes half the time, and its steps make it three times as good a start as the
// list, or a third as good.
test "a list is weighed by what it costs and how often it's true, however long it is" (seed: u32) {
  var rng = random.new(seed)
  (kind, size) = (Kind.all[rng.below(2)], rng.between(20, 25 << rng.below(7)))
  (requests, hit_every) = (rng.between(40, 300), rng.between(3, 20))
  hit_rate = F64(requests.ceil_div(hit_every)) / F64(requests)
  list_steps = F64(size * 10) * (1.0 - hit_rate / 2.0)
  even_steps = 0.5 * list_steps / if kind is :wanted { 1.0 - hit_rate } else { hit_rate }
  is_other_better = rng.chance(0.5)
  other_steps = if is_other_better { even_steps / 3.0 } else { even_steps * 3.0 }

  var machine = list_and_other(kind, size)
  for request in 0..requests {
    hit = if request % hit_every == 0 { rng.below(size) } else { size }
    _ = machine.find_matches(numbered => {
      if numbered != other { return Outcome { passed: numbered.number == hit, steps: 10 } }
      Outcome { passed: request % 2 == 0, steps: u32(other_steps.to_int_clamped(0, 0xffff_ffff)) }
    })
  }

  machine.reorder()
  expect (machine.test_order(0)[0] == other) == is_other_better
}

// Either way, each word passes on 2% of requests.
type Words = together | in_turn

test "a list of words that pass together goes first, but only while they do" {
  var builder = Builder<Numbered>.new(), rng = random.new(1)
  scan = builder.passes(other)
  builder.add_campaign(builder.all_of([scan, add_list(edit builder, :wanted, 300)]))
  var machine = builder.build()
  for words in [Words.together, :in_turn, :together] {
    steps = settled_steps(
      edit machine,
      () => (rng.chance(0.5), rng.below(50)),
      (word, request) => {
        (is_safe, drawn) = request
        if word == other { return Outcome { passed: is_safe, steps: 10_000 } }
        Outcome { passed: drawn == if words is :together { 0 } else { word.number % 50 } }
      },
    )

    expect steps < if words is :together { 1000.0 } else { 10_100.0 }
    if words is :together { expect machine.test_order(0)[0] != other }
  }
}

// When the list is true, one in each `stride` of its words passes. It may have a phrase among them,
// and other campaigns may have long lists too. The other test is a rival, as it is above.
test "a long list is weighed rightly, however its tests go together" (seed: u32) {
  var rng = random.new(seed), builder = Builder<Numbered>.new()
  (kind, size) = (Kind.all[rng.below(2)], rng.between(17, 17 << rng.below(6)))
  (stride, hits_in_20) = ([1, 2, 5, size][rng.below(4)], [1, 2, 5, 10, 19][rng.below(5)])
  hit_rate = F64(hits_in_20) / 20.0
  list_steps = 100.0 * (F64(size) * (1.0 - hit_rate) + F64(stride + 1) / 2.0 * hit_rate)
  even_steps = 0.5 * list_steps / if kind is :wanted { 1.0 - hit_rate } else { hit_rate }
  is_other_better = rng.chance(0.5)
  other_steps = if is_other_better { even_steps / 2.0 } else { even_steps * 2.0 }

  var words = List.filled_by(size, number => builder.passes(Numbered { number }))
  if rng.chance(0.5) {
    words[0] = builder.all_of([words[0], builder.passes(Numbered { number: size * stride })])
  }

  list = if kind is :wanted { builder.any_of(words) } else { builder.any_of(words).negated() }
  builder.add_campaign(builder.all_of([list, builder.passes(other)]))
  for at in 0..[0, 300][rng.below(2)] {
    builder.add_campaign(add_list(edit builder, :wanted, 100, size * stride + 1 + at))
  }

  var machine = builder.build(Options { sample_every: 1, reorder_every: 20 })
  for request in 0..200 {
    (is_hit, drawn) = (request % 20 < hits_in_20, rng.below(stride))
    _ = machine.find_matches(word => {
      if word == other {
        return Outcome {
          passed: request % 2 == 0,
          steps: u32(other_steps.to_int_clamped(0, 1 << 30)),
        }
      }

      passed = is_hit and word.number <= size * stride and word.number % stride == drawn
      Outcome { passed, steps: 100 }
    })
  }

  machine.reorder()
  expect (machine.test_order(0)[0] == other) == is_other_better
}

test "sampling many lists seldom runs a costly test that's in them all" {
  var builder = Builder<Numbered>.new(), rng = random.new(1)
  for campaign in 0..100 {
    words = List.filled_by(20, at => builder.passes(Numbered { number: 1 + campaign + at }))
    list = builder.any_of(words + [builder.passes(other)])
    builder.add_campaign(builder.all_of([builder.passes(Numbered { number: 0 }), list]))
  }

  var machine = builder.build()
  steps = settled_steps(
    edit machine,
    () => rng.chance(0.5),
    (word, passed) => {
      if word == other { Outcome { passed, steps: 10_000 } } else { Outcome { passed: false } }
    },
  )

  expect steps < 500.0
}

// A machine with the default options samples each test once in this many requests.
const round = Options {}.sample_every

// Lets a machine learn what each test reports, and returns the steps that a request then takes,
// apart from the samples'.
fn learned_steps(take builder: Builder<Numbered>, outcomes: [Outcome]) -> Int {
  var machine = builder.build(), steps = 0
  for _ in 0..round {
    _ = machine.find_matches(numbered => outcomes[numbered.number])
  }

  machine.reorder()
  for _ in 0..round {
    _ = machine.find_matches(numbered => {
      steps += outcomes[numbered.number].steps
      outcomes[numbered.number]
    })
  }

  (steps - outcomes.sum(outcome => Int(outcome.steps))) / round
}

test "a list stops at the cheap test that decides it, even if many campaigns share it" {
  var outcomes = List.filled(1001, Outcome { passed: false, steps: 40 })
  outcomes[500] = Outcome { passed: true }
  outcomes[1000] = Outcome { passed: true }

  var builder = Builder<Numbered>.new()
  list = add_list(edit builder, :wanted, 1000)
  both = builder.all_of([list, builder.passes(Numbered { number: 1000 })])
  for _ in 0..each(1, 100, 2000) { builder.add_campaign(both) }
  expect learned_steps(builder, outcomes) <= 2
}

// The fewest steps that could show whether any of a list's tests passes.
fn fewest_steps(outcomes: [Outcome]) -> Int {
  passing = outcomes.filter(outcome => outcome.passed).map(outcome => Int(outcome.steps))
  passing.min() else outcomes.sum(outcome => Int(outcome.steps))
}

// Every campaign needs all the lists. A test that isn't needed may be run if that saves a branch
// for each of its steps, and a campaign has at most eight branches for a list.
test "however many campaigns share some lists, few more steps are taken than are needed" (
  seed: u32,
) {
  var rng = random.new(seed), builder = Builder<Numbered>.new(), outcomes = List<Outcome>()
  var lists = List<Condition<Numbered>>(), steps_to_accept = 0, ways_to_refuse = List<Int>()
  for _ in 0..rng.between(1, 4) {
    (size, max_steps) = (rng.between(1, 1 << rng.below(10)), 1 << rng.below(10))
    (first, chance) = (outcomes.size, [0.0, 0.05, 0.5][rng.below(3)])
    for _ in 0..size {
      outcomes.push(Outcome { passed: rng.chance(chance), steps: u32(rng.between(1, max_steps)) })
    }

    any = add_list(edit builder, :wanted, size, first)
    has_pass = outcomes[first..].any(outcome => outcome.passed)
    is_met = rng.chance(0.8)
    lists.push(if is_met == has_pass { any } else { any.negated() })
    steps = fewest_steps(outcomes[first..])
    if is_met { steps_to_accept += steps } else { ways_to_refuse.push(steps) }
  }

  (all, campaign_count) = (builder.all_of(lists), 1 << rng.below(12))
  for _ in 0..campaign_count { builder.add_campaign(all) }
  needed = ways_to_refuse.min() else steps_to_accept
  expect learned_steps(builder, outcomes) <= 2 * needed + campaign_count * lists.size * 8
}

// This is ample for reading a list and the campaigns, but not for reading the list once for each.
const build_limits = tasks.Limits { cpu: :total(500ms) }

fn expect_quick_build(builder: Builder<Numbered>) {
  expect tasks.isolated(limits: build_limits, () => builder.build().campaign_count()) == 20_000
}

test "many campaigns that are just one long list are built quickly" {
  var builder = Builder<Numbered>.new()
  list = add_list(edit builder, :wanted, 50_000)
  for _ in 0..20_000 { builder.add_campaign(list) }
  expect_quick_build(builder)
}

// What's put around a list to make a campaign's condition.
type Wrapper = nothing | opposite | and_a_test | or_a_test

test "a long list is built quickly, wherever it is in the campaigns that share it" {
  wrappers = [each(Wrapper.all), each(Wrapper.all)]
  var builder = Builder<Numbered>.new()
  list = add_list(edit builder, :wanted, 50_000)
  for campaign in 0..20_000 {
    var condition = list
    for at, wrapper in wrappers {
      own = builder.passes(Numbered { number: -(campaign * 2 + at + 1) })
      condition = match wrapper {
        :nothing => condition
        :opposite => condition.negated()
        :and_a_test => builder.all_of([condition, own])
        :or_a_test => builder.any_of([condition, own])
      }
    }

    builder.add_campaign(condition)
  }

  expect_quick_build(builder)
}
