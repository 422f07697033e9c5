// Helpers that draw tests, protectors, conditions and traffic, and say plainly what should match.

import random { Rng }
import sieve { Builder, Campaign, Condition, Machine, Options, Outcome, Test }

// A test's protectors follow from its value. They have smaller numbers, so none leads back to it.
pub data Probe { number: Size, seed: u32 }

pub Probe is Test {
  // The seed decides whether none, some or all of the tests are protected. A protector may be the
  // test just before, which makes chains, or one that many share, and may be listed twice.
  fn protectors(self) -> List<Probe> {
    var rng = random.new(Int(@seed) * 1024 + @number)
    if @number == 0 or rng.below(4) >= @seed % 5 { return [] }
    List.filled_by(if rng.chance(0.6) { 1 } else { rng.between(2, 5) }, _ => {
      choices = [@number - 1, rng.below(min(@number, 3)), rng.below(@number)]
      Probe { ..self, number: choices[rng.below(3)] }
    })
  }
}

pub type Rule = passes(Size) | all_of(List<Rule>) | any_of(List<Rule>) | opposite(Rule)

pub data World {
  probes: List<Probe>,
  protectors: List<List<Size>>,
  rules: List<Rule>,
  options: Options,
}

// What each test would report, if it were run.
pub type Request = List<Outcome>

pub data Trace { matches: List<Campaign>, tests_run: List<Size> }

pub fn random_rule(edit rng: Rng, test_count: Size, depth: Int) -> Rule {
  if depth == 0 or rng.chance(0.2) { return :passes(rng.below(rng.between(1, test_count))) }

  // allow(may-not-terminate): the depth falls to 0.
  if rng.chance(0.2) {
    return :opposite(random_rule(edit rng, test_count, depth - 1))
  }

  size = if depth == 1 and rng.chance(0.02) { rng.below(80) } else { rng.between(1, 4) }
  parts = List.filled_by(size, _ => random_rule(edit rng, test_count, depth - 1))
  if rng.chance(0.6) { :all_of(parts) } else { :any_of(parts) }
}

pub fn random_world(edit rng: Rng) -> World {
  seed = u32.wrap(rng.next())
  probes = List.filled_by(rng.between(1, 2 << rng.below(10)), number => Probe { number, seed })
  World {
    probes,
    protectors: probes.map(probe => probe.protectors().map(protector => protector.number)),
    rules: List.filled_by(rng.below(200), _ => random_rule(edit rng, probes.size, 3)),
    options: Options { sample_every: rng.between(1, 12), reorder_every: rng.between(1, 12) },
  }
}

// In some traffic most tests pass, so that long chains of protectors do, and in some few do.
pub fn random_requests(edit rng: Rng, world: World) -> List<Request> {
  rarity = [0.02, 0.3, 1.0, 6.0][rng.below(4)]
  chances = world.probes.map(_ => rng.float().pow(rarity))
  steps = world.probes.map(_ => u32([0, 1, 1, 1, 2, 40, 0xffff_ffff][rng.below(7)]))
  List.filled_by(25, _ => {
    List.filled_by(chances.size, at => Outcome {
      passed: rng.chance(chances[at]),
      steps: steps[at],
    })
  })
}

pub fn Rule.add_to(self, edit builder: Builder<Probe>, probes: [Probe]) -> Condition<Probe> {
  match self {
    :passes(number) => builder.passes(probes[number])
    :all_of(parts) => builder.all_of(parts.map(part => part.add_to(edit builder, probes)))
    :any_of(parts) => builder.any_of(parts.map(part => part.add_to(edit builder, probes)))
    :opposite(rule) => rule.add_to(edit builder, probes).negated()
  }
}

pub fn Rule.is_true(self, passes: [Bool]) -> Bool {
  match self {
    :passes(number) => passes[number]
    :all_of(parts) => parts.all(part => part.is_true(passes))
    :any_of(parts) => parts.any(part => part.is_true(passes))
    :opposite(rule) => not rule.is_true(passes)
  }
}

pub fn World.machine(self) -> Machine<Probe> {
  var builder = Builder<Probe>.new()
  for rule in @rules { builder.add_campaign(rule.add_to(edit builder, @probes)) }
  builder.build(@options)
}

// Returns whether each test passes.
pub fn World.plain_answers(self, request: Request) -> List<Bool> {
  var passes = List<Bool>()
  for number, protectors in @protectors {
    passes.push(request[number].passed and protectors.all(protector => passes[protector]))
  }

  passes
}

pub fn World.plain_matches(self, request: Request) -> List<Campaign> {
  passes = @plain_answers(request)
  List.filled_by(@rules.size, at => Campaign(at)).filter(at => @rules[at].is_true(passes))
}

pub fn trace_of(edit machine: Machine<Probe>, request: Request) -> Trace {
  var tests_run = List<Size>()
  matches = machine.find_matches(probe => {
    tests_run.push(probe.number)
    request[probe.number]
  })

  Trace { matches, tests_run }
}

// Expects that no test is listed twice, or before its protectors have been listed and have passed.
pub fn World.expect_safe_order(self, tests: [Size], passes: fn(Size) -> Bool) {
  var is_listed = List.filled(@probes.size, false)
  for number in tests {
    expect not is_listed[number]
    expect @protectors[number].all(protector => is_listed[protector] and passes(protector))
    is_listed[number] = true
  }
}

fn Rule.add_tests(self, edit numbers: List<Size>) {
  match self {
    :passes(number) => numbers.push(number)
    :all_of(parts) | :any_of(parts) => {
      for part in parts { part.add_tests(edit numbers) }
    }
    :opposite(rule) => rule.add_tests(edit numbers)
  }
}

// Returns the tests that a campaign needs, even as protectors.
pub fn World.tests_of(self, campaign: Size) -> Set<Size> {
  var found = Set<Size>(), waiting = List<Size>()
  @rules[campaign].add_tests(edit waiting)
  while waiting.pop() is some(number) {
    if found.add(number) { waiting.extend(@protectors[number]) }
  }

  found
}
