// Watches machines whose tests and protectors are generated, as well as their conditions.

import random { Rng }
import sieve { Builder, Campaign, Condition, Machine, Options, Outcome, Status, Test }
import sim
import tasks

// A test's protectors follow from its value. They have smaller numbers, so none leads back to it.
data Probe { number: Size, seed: u32 }

Probe is Test {
  // The seed decides whether none, some or all of the tests are protected. A protector may be the
  // test just before, which makes chains, or one that many share, and may be listed twice.
  fn protectors(self) -> List<Probe> {
    var rng = random.new(Int(@seed) * 1024 + @number)
    if @number == 0 or rng.below(4) >= @seed % 5 { return [] }
    List.filled_by(if rng.chance(0.6) { 1 } else { rng.between(2, 5) }, _ => {
      choices = [@number - 1, rng.below(min(@number, 3)), rng.below(@number)]
      Probe { ..self, number: choices[rng.below(3)] }
    })
  }
}

type Rule = passes(Size) | all_of(List<Rule>) | any_of(List<Rule>) | opposite(Rule)

type World {
  probes: List<Probe>,
  protectors: List<List<Size>>,
  rules: List<Rule>,
  options: Options,
}

// What each test would report, if it were run.
type Request = List<Outcome>

type Trace { matches: List<Campaign>, tests_run: List<Size> }

fn random_rule(edit rng: Rng, test_count: Size, depth: Int) -> Rule {
  if depth == 0 or rng.chance(0.2) { return :passes(rng.below(rng.between(1, test_count))) }

  // allow(may-not-terminate): the depth falls to 0.
  if rng.chance(0.2) {
    return :opposite(random_rule(edit rng, test_count, depth - 1))
  }

  size = if depth == 1 and rng.chance(0.02) { rng.below(80) } else { rng.between(1, 4) }
  parts = List.filled_by(size, _ => random_rule(edit rng, test_count, depth - 1))
  if rng.chance(0.6) { :all_of(parts) } else { :any_of(parts) }
}

fn random_world(edit rng: Rng) -> World {
  seed = u32.wrap(rng.next())
  probes = List.filled_by(rng.between(1, 2 << rng.below(10)), number => Probe { number, seed })
  World {
    probes,
    protectors: probes.map(probe => probe.protectors().map(protector => protector.number)),
    rules: List.filled_by(rng.below(200), _ => random_rule(edit rng, probes.size, 3)),
    options: Options { sample_every: rng.between(1, 12), reorder_every: rng.between(1, 12) },
  }
}

// In some traffic most tests pass, so that long chains of protectors do, and in some few do.
fn random_requests(edit rng: Rng, world: World) -> List<Request> {
  rarity = [0.02, 0.3, 1.0, 6.0][rng.below(4)]
  chances = world.probes.map(_ => rng.float().pow(rarity))
  steps = world.probes.map(_ => u32([0, 1, 1, 1, 2, 40, 0xffff_ffff][rng.below(7)]))
  List.filled_by(25, _ => {
    List.filled_by(chances.size, at => Outcome {
      passed: rng.chance(chances[at]),
      steps: steps[at],
    })
  })
}

fn Rule.add_to(self, edit builder: Builder<Probe>, probes: [Probe]) -> Condition<Probe> {
  match self {
    :passes(number) => builder.passes(probes[number])
    :all_of(parts) => builder.all_of(parts.map(part => part.add_to(edit builder, probes)))
    :any_of(parts) => builder.any_of(parts.map(part => part.add_to(edit builder, probes)))
    :opposite(rule) => rule.add_to(edit builder, probes).negated()
  }
}

fn Rule.is_true(self, passes: [Bool]) -> Bool {
  match self {
    :passes(number) => passes[number]
    :all_of(parts) => parts.all(part => part.is_true(passes))
    :any_of(parts) => parts.any(part => part.is_true(passes))
    :opposite(rule) => not rule.is_true(passes)
  }
}

fn World.machine(self) -> Machine<Probe> {
  var builder = Builder<Probe>.new()
  for rule in @rules { builder.add_campaign(rule.add_to(edit builder, @probes)) }
  builder.build(@options)
}

// Returns whether each test passes.
fn World.plain_answers(self, request: Request) -> List<Bool> {
  var passes = List<Bool>()
  for number, protectors in @protectors {
    passes.push(request[number].passed and protectors.all(protector => passes[protector]))
  }

  passes
}

fn World.plain_matches(self, request: Request) -> List<Campaign> {
  passes = @plain_answers(request)
  List.filled_by(@rules.size, at => Campaign(at)).filter(at => @rules[at].is_true(passes))
}

fn trace_of(edit machine: Machine<Probe>, request: Request) -> Trace {
  var tests_run = List<Size>()
  matches = machine.find_matches(probe => {
    tests_run.push(probe.number)
    request[probe.number]
  })

  Trace { matches, tests_run }
}

// Expects that no test is listed twice, or before its protectors have been listed and have passed.
fn World.expect_safe_order(self, tests: [Size], passes: fn(Size) -> Bool) {
  var is_listed = List.filled(@probes.size, false)
  for number in tests {
    expect not is_listed[number]
    expect @protectors[number].all(protector => is_listed[protector] and passes(protector))
    is_listed[number] = true
  }
}

test "whatever protects what, matches are right, protectors lead and no test runs twice" (
  seed: u32,
) {
  var rng = random.new(seed)
  world = random_world(edit rng)
  var machine = world.machine()
  for request in random_requests(edit rng, world) + random_requests(edit rng, world) {
    if rng.chance(0.03) { machine.reorder() }
    traced = trace_of(edit machine, request)
    expect traced.matches == world.plain_matches(request)
    world.expect_safe_order(traced.tests_run, number => request[number].passed)
  }

  for campaign in 0..machine.campaign_count() {
    order = machine.test_order(Campaign(campaign)).map(probe => probe.number)
    world.expect_safe_order(order, _ => true)
  }
}

test "two machines that get the same requests run the same tests in the same order" (seed: u32) {
  var rng = random.new(seed)
  world = random_world(edit rng)
  var first = world.machine(), second = world.machine()
  for request in random_requests(edit rng, world) + random_requests(edit rng, world) {
    expect trace_of(edit first, request) == trace_of(edit second, request)
  }

  for campaign in 0..first.campaign_count() {
    expect first.test_order(Campaign(campaign)) == second.test_order(Campaign(campaign))
  }
}

// A plain record of the campaigns, beside a machine that gets the same changes.
type Ledger { world: World, statuses: List<Status>, machine: Machine<Probe>, maker: Builder<Probe> }

fn Ledger.new(world: World) -> Ledger {
  statuses = world.rules.map(_ => Status.active)
  Ledger { world, statuses, machine: world.machine(), maker: Builder<Probe>.new() }
}

// A few campaigns get most of the changes, and a new rule is often one that some campaign has.
fn Ledger.make_random_change(edit self, edit rng: Rng) {
  if rng.chance(0.3) { @maker = Builder<Probe>.new() }
  known = if rng.chance(0.3) { rng.choice(@world.rules) } else { none }
  rule = known else random_rule(edit rng, @world.probes.size, 3)
  wanted = rule.add_to(edit @maker, @world.probes)
  kind = rng.below(6)
  if kind == 0 {
    expect @machine.add_campaign(wanted, @maker) == @statuses.size
    @world.rules.push(rule)
    return @statuses.push(:active)
  }

  campaign = Campaign(rng.below(if rng.chance(0.5) { 8 } else { @statuses.size + 1 }))
  before = @statuses.get(campaign) else :never_given
  after: Status = [before, before, :paused, :active, :removed][kind - 1]
  match kind {
    3 => @machine.pause(campaign)
    4 => @machine.resume(campaign)
    5 => @machine.remove(campaign)
    else => @machine.replace_condition(campaign, wanted, @maker)
  } catch reason {
    expect reason.name == before.name
    return
  }

  expect before is :active | :paused
  @statuses[campaign] = after
  if kind <= 2 { @world.rules[campaign] = rule }
}

fn Rule.add_tests(self, edit numbers: List<Size>) {
  match self {
    :passes(number) => numbers.push(number)
    :all_of(parts) | :any_of(parts) => {
      for part in parts { part.add_tests(edit numbers) }
    }
    :opposite(rule) => rule.add_tests(edit numbers)
  }
}

// Returns the tests that a campaign needs, even as protectors.
fn World.tests_of(self, campaign: Size) -> Set<Size> {
  var found = Set<Size>(), waiting = List<Size>()
  @rules[campaign].add_tests(edit waiting)
  while waiting.pop() is some(number) {
    if found.add(number) { waiting.extend(@protectors[number]) }
  }

  found
}

// Makes changes and requests in a drawn sequence, and returns what each request did.
fn Ledger.serve(edit self, edit rng: Rng) -> List<Trace> {
  most_changes = [1, 1, 4, 20][rng.below(4)]
  (random_requests(edit rng, @world) + random_requests(edit rng, @world)).map(request => {
    for _ in 0..rng.between(0, most_changes) { @make_random_change(edit rng) }
    if rng.chance(0.03) { @machine.reorder() }
    traced = trace_of(edit @machine, request)
    expect traced.matches == @world.plain_matches(request).filter(at => @statuses[at] == :active)
    @world.expect_safe_order(traced.tests_run, number => request[number].passed)
    traced
  })
}

test "after any changes, matches are right, protectors lead and no test runs twice" (seed: u32) {
  var rng = random.new(seed)
  var ledger = Ledger.new(random_world(edit rng))
  _ = ledger.serve(edit rng)
  expect ledger.machine.campaign_count() == ledger.statuses.size
  for campaign, status in ledger.statuses {
    expect ledger.machine.status(Campaign(campaign)) == status
    order = ledger.machine.test_order(Campaign(campaign)).map(probe => probe.number)
    ledger.world.expect_safe_order(order, _ => true)
    expect Set.of(order) == if status is :removed { Set() } else { ledger.world.tests_of(campaign) }
  }
}

test "the same changes and requests run the same tests in the same order" (seed: u32) {
  var rng = random.new(seed)
  world = random_world(edit rng)
  var first = Ledger.new(world), second = Ledger.new(world), same_rng = copy rng
  expect first.serve(edit rng) == second.serve(edit same_rng)
}

// Runs a request with a report, and compares that with the plain record.
fn Ledger.trace_with_report(edit self, campaign: Campaign, request: Request) -> Trace {
  is_active = @statuses.get(campaign) == Status.active
  order = if is_active { @machine.test_order(campaign) } else { [] }
  var tests_run = List<Size>()
  (matches, report) = @machine.find_matches_with_report(campaign, probe => {
    tests_run.push(probe.number)
    request[probe.number]
  })

  answers = @world.plain_answers(request)
  expect report.map(line => line.test) == order
  expect report.all(line => line.passed == answers[line.test.number])
  @world.expect_safe_order(tests_run, number => request[number].passed)

  if is_active {
    // A test that the report left out would keep the wrong answer.
    var reported = answers.map(answer => not answer)
    for line in report { reported[line.test.number] = line.passed }
    expect matches.has(campaign) == @world.rules[campaign].is_true(reported)
  }

  Trace { matches, tests_run }
}

test "after any changes, reports are right and safe, and alter no match or order" (seed: u32) {
  var rng = random.new(seed)
  world = random_world(edit rng)
  var plain = Ledger.new(world), asked = Ledger.new(world)
  most_changes = [0, 1, 1, 4][rng.below(4)]
  for request in random_requests(edit rng, world) + random_requests(edit rng, world) {
    for _ in 0..rng.between(0, most_changes) {
      var same_rng = copy rng
      plain.make_random_change(edit same_rng)
      asked.make_random_change(edit rng)
    }

    expected = trace_of(edit plain.machine, request)
    if rng.chance(0.3) {
      expect trace_of(edit asked.machine, request) == expected
      continue
    }

    campaign = Campaign(rng.below(if rng.chance(0.5) { 8 } else { asked.statuses.size + 1 }))
    is_active = asked.statuses.get(campaign) == Status.active
    traced = asked.trace_with_report(campaign, request)
    expect traced.matches == expected.matches

    // It runs what any request would, and then only the campaign's own tests.
    own_tests = if is_active { asked.world.tests_of(campaign) } else { Set() }
    expect traced.tests_run[..expected.tests_run.size] == expected.tests_run
    expect traced.tests_run[expected.tests_run.size..].all(number => own_tests.has(number))
  }

  for at in 0..plain.statuses.size {
    expect asked.machine.test_order(Campaign(at)) == plain.machine.test_order(Campaign(at))
  }
}

// Each link is protected by the one before it, and the first by `last`, if there is one.
data Link { number: Size, last: Size? = none }

Link is Test {
  fn protectors(self) -> List<Link> {
    if @number > 0 { return [Link { ..self, number: @number - 1 }] }
    if @last is some(number) { [Link { ..self, number }] } else { [] }
  }
}

test "a chain of 5,000 protectors runs in order, up to the first that fails" {
  var builder = Builder<Link>.new(), run_count = 0
  last = builder.passes(Link { number: 5000 })
  is_added_later = each(false, true)
  if not is_added_later { builder.add_campaign(last) }
  options = Options { sample_every: 1, reorder_every: 1 }
  var machine = if is_added_later {
    Builder<Link>.new().build(options)
  } else {
    builder.build(options)
  }

  if is_added_later { machine.add_campaign(last, builder) }
  failing = each(0, 1, 4999, 5000, 5001)
  matches = machine.find_matches(link => {
    expect link.number == run_count
    run_count += 1
    Outcome { passed: link.number != failing }
  })

  expect run_count == min(failing + 1, 5001) and matches == if failing > 5000 { [0] } else { [] }
}

test "a report follows a chain of 5,000 protectors, up to the first that fails" {
  var builder = Builder<Link>.new(), run_count = 0
  never_true = builder.any_of([])
  builder.add_campaign(builder.all_of([never_true, builder.passes(Link { number: 5000 })]))
  var machine = builder.build()
  failing = each(0, 4999, 5001)
  (matches, report) = machine.find_matches_with_report(0, link => {
    expect link.number == run_count
    run_count += 1
    Outcome { passed: link.number != failing }
  })

  expect matches.is_empty() and run_count == min(failing + 1, 5001)
  expect report.map(line => (Int(line.test.number), line.passed))
    == List.filled_by(5001, number => (number, number < failing))
}

test "protectors that lead back to themselves are refused" {
  sim.allow_panics(1)
  link = Link { number: 0, last: each(0, 3) }
  expect tasks.isolated(() => {
    var builder = Builder<Link>.new()
    _ = builder.passes(link)
  }) fails _
}
