// Checks when a costly test counts as cheap because campaigns share it.

import random
import sieve { Builder, Condition, Options, Outcome, Test }
import ./traffic { settled_steps }

type Check = scan | rare | own(Int)

Check is Test {
  fn protectors(self) -> List<Check> { [] }
}

type Request { is_safe: Bool, is_rare: Bool, passing_own: Int? }

fn Check.run(self, request: Request) -> Outcome {
  match self {
    :scan => Outcome { passed: request.is_safe, steps: 10_000 }
    :rare => Outcome { passed: request.is_rare, steps: 40 }
    :own(number) => Outcome { passed: request.passing_own == number }
  }
}

test "a scan goes last if its sharers seldom reach it, even after a time when they always did" {
  set_time_limit(120s)
  var builder = Builder<Check>.new(), rng = random.new(1)
  scan = builder.passes(:scan)
  builder.add_campaign(builder.all_of([scan, builder.passes(:rare)]))
  for number in 0..1000 {
    builder.add_campaign(builder.all_of([builder.passes(:own(number)), scan]))
  }

  var machine = builder.build()
  for reach in [0.01, 1.0, 0.01] {
    steps = settled_steps(
      edit machine,
      () => Request {
        is_safe: rng.chance(0.5),
        is_rare: rng.chance(0.02),
        passing_own: if rng.chance(reach) { rng.below(1000) } else { none },
      },
      (check, request) => check.run(request),
    )

    if reach == 1.0 {
      expect steps <= 11_040.0
    } else {
      expect steps < 2000.0 and machine.test_order(0)[0] == :rare
    }
  }
}

type Part = costly(Int) | protected(Int) | decisive(Int) | guard(Int) | filler(Int) | likely

Part is Test {
  fn protectors(self) -> List<Part> {
    if self is :protected(_) { [:costly(0)] } else { [] }
  }
}

// Where the cost that campaigns share is, and how many tests it's divided among.
table Form  | test_count: Int {
  one_test  | 1
  protector | 1
  one_list  | 20
  own_lists | 20
}

fn Form.add_to(self, edit builder: Builder<Part>, campaign: Int) -> Condition<Part> {
  tests = List.filled_by(@test_count, number => builder.passes(:costly(number)))
  match self {
    :one_test | :one_list => builder.any_of(tests)
    :protector => builder.passes(:protected(campaign))
    :own_lists => builder.any_of(tests + [builder.passes(:filler(campaign))])
  }
}

// What keeps most of the campaigns from reaching the cost, on all but one request in 20.
type Guards = in_turn | together | shared

// A few campaigns have a decisive test in place of a guard, and mustn't count on each other either.
fn expect_seldom_paid(seed: u32) {
  var rng = random.new(seed), builder = Builder<Part>.new()
  (form, guards, cost) = (Form.all[rng.below(4)], Guards.all[rng.below(3)], 1000 << rng.below(5))
  (few, many) =
    (rng.between(1, 4), rng.between(10, if guards is :shared { 3000 } else { cost / 8 }))
  decisive_steps = rng.between(1, cost / 10 / few)
  (is_negated, has_likely) = (rng.chance(0.3), rng.chance(0.5))
  for campaign in 0..few + many {
    first: Part = if campaign < few {
      :decisive(campaign)
    } else {
      :guard(if guards is :shared { 0 } else { campaign - few })
    }

    var parts: List<Condition<Part>> = [form.add_to(edit builder, campaign), builder.passes(first)]
    if has_likely { parts.push(builder.passes(:likely)) }
    all = builder.all_of(parts)
    builder.add_campaign(if is_negated { all.negated() } else { all })
  }

  var machine = builder.build(Options { sample_every: 16, reorder_every: none }), paid = 0
  for request in 0..2400 {
    if request == 2000 { machine.reorder() }
    (is_safe, is_rare, is_likely) = (rng.chance(0.5), rng.chance(0.02), rng.chance(0.6))
    (is_reached, turn, hit) = (request % 20 == 0, rng.below(many), rng.below(form.test_count))
    _ = machine.find_matches(part => match part {
      :costly(number) => {
        if request >= 2000 { paid += cost / form.test_count }
        Outcome { passed: is_safe and number == hit, steps: u32(cost / form.test_count) }
      }
      :protected(_) => Outcome { passed: true }
      :decisive(_) => Outcome { passed: is_rare, steps: u32(decisive_steps) }
      :guard(number) => Outcome {
        passed: is_reached and (guards is not :in_turn or number == turn),
      }
      :filler(_) => Outcome { passed: false }
      :likely => Outcome { passed: is_likely }
    })
  }

  // The cost may be paid early if that saves as much in calls. An "or" with a list in it would be
  // called on every request, and a campaign's own list on one in 20, with a branch for each test.
  var saved_calls = if is_negated and form.test_count > 1 { 30 * (few + many) } else { 0 }
  if form is :own_lists { saved_calls += (30 + form.test_count) * many / 20 }
  first = machine.test_order(0).first_where(part => part is :costly(_) | :decisive(_))
  expect first == :decisive(0) or saved_calls > cost / 2

  // The samples of so many protected tests run their protector on nearly every request.
  if form is :protector { return }

  // The cost is needed on 7% of requests, and sampled on 6%. Many lists take more samples.
  list_samples = if form is :own_lists { 1000 } else { 0 }
  expect paid / 400 <= cost / 4 + list_samples + saved_calls
}

test "a shared cost is only paid about as often as it's needed, wherever it is" (seed: u32) {
  set_time_limit(120s)
  expect_seldom_paid(seed)
}

// In these, a thousand or so guards pass together, and the cost isn't at the start of a path.
test "a campaign doesn't count on rare sharers, which may all come on the same requests" {
  expect_seldom_paid(each(9397, 9662, 10_422))
}

// In this, 2,903 campaigns have their own lists, and calling them would cost more than the tests.
test "a cost that's paid early saves as much in calls" { expect_seldom_paid(65_539) }

test "a shared scan goes ahead of the campaigns' own tests just while that saves them more" {
  var builder = Builder<Check>.new(), rng = random.new(1)
  for number in 0..200 {
    parts = [Check.own(number), :scan, :rare].map(check => builder.passes(check))
    builder.add_campaign(builder.all_of(parts))
  }

  reach = each(0.05, 1.0)
  var machine = builder.build(Options { sample_every: 2, reorder_every: 100 })
  for safe_chance in [0.99, 0.1, 0.99] {
    for _ in 0..2000 {
      _ = machine.find_matches(check => match check {
        :scan => Outcome { passed: rng.chance(safe_chance), steps: 10_000 }
        :rare => Outcome { passed: rng.chance(reach) }
        :own(_) => Outcome { passed: false, steps: 100 }
      })
    }

    order = machine.test_order(0).filter(check => check != :rare)
    expect (order[0] == :scan) == (safe_chance < 0.5)
  }
}
