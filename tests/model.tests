// Compares the machine with a plain reading of the conditions, and watches each test that it runs.

import random { Rng }
import sieve { Builder, Campaign, Condition, Machine, Options, Outcome, Test }

const bit_count = 24

type Position = Int where 0 <= it < bit_count
type Request { bits: u32 }

// A test of one bit in the request.
data Bit { position: Position }

// This has a chain of protectors, and two that share a protector of their own.
table protectors_of(position: Position) -> List<Position> {
  1 or 2 => [0]
  3      => [2, 1]
  4 or 5 => [23]
  else   => []
}

Bit is Test {
  fn protectors(self) -> List<Bit> { protectors_of(@position).map(position => Bit { position }) }
}

fn Request.has(self, position: Position) -> Bool { ((@bits >> position) & 1) == 1 }

// There's a campaign for each bit, and then one for each formula. A formula's numbers pick earlier
// campaigns by counting back, so conditions nest and share their parts.
type Formula = all_of(List<u16>) | any_of(List<u16>) | opposite(u16)

fn picked<T: Copy>(earlier: [T], pick: u16) -> T {
  earlier[earlier.size - 1 - Int(pick) % earlier.size]
}

fn plain_passes(position: Position, request: Request) -> Bool {
  protectors_of(position).all(protector => plain_passes(protector, request))
    and request.has(position)
}

fn plain_matches(formulas: [Formula], request: Request) -> List<Campaign> {
  var truths = List.filled_by(bit_count, position => plain_passes(position, request))
  for formula in formulas {
    truths.push(match formula {
      :all_of(picks) => picks.all(pick => picked(truths, pick))
      :any_of(picks) => picks.any(pick => picked(truths, pick))
      :opposite(pick) => not picked(truths, pick)
    })
  }

  var matches = List<Campaign>()
  for campaign, is_true in truths {
    if is_true { matches.push(Campaign(campaign)) }
  }

  matches
}

// These are short, so that a few requests are enough to make things happen.
type ShortPeriod = Int where 1 <= it <= 12
type Periods { sample_every: ShortPeriod, reorder_every: ShortPeriod }

fn conditions_for(formulas: [Formula], edit builder: Builder<Bit>) -> List<Condition<Bit>> {
  var conditions = List.filled_by(bit_count, position => builder.passes(Bit { position }))
  for formula in formulas {
    conditions.push(match formula {
      :all_of(picks) => builder.all_of(picks.map(pick => picked(conditions, pick)))
      :any_of(picks) => builder.any_of(picks.map(pick => picked(conditions, pick)))
      :opposite(pick) => picked(conditions, pick).negated()
    })
  }

  conditions
}

fn machine_for(formulas: [Formula], periods: Periods) -> Machine<Bit> {
  var builder = Builder<Bit>.new()
  for condition in conditions_for(formulas, edit builder) { builder.add_campaign(condition) }
  builder.build(Options {
    sample_every: periods.sample_every,
    reorder_every: periods.reorder_every,
  })
}

// Runs a request, and expects that no test runs twice or ahead of its protectors.
fn watched_matches(edit machine: Machine<Bit>, request: Request) -> List<Campaign> {
  var has_run = [false; bit_count]
  machine.find_matches(bit => {
    expect not has_run[bit.position]
    expect protectors_of(bit.position)
      .all(protector => has_run[protector] and request.has(protector))
    has_run[bit.position] = true
    Outcome { passed: request.has(bit.position), steps: u32(bit.position * 7 % 10) }
  })
}

fn expect_plain_matches(formulas: [Formula], requests: [Request], periods: Periods) {
  var machine = machine_for(formulas, periods)
  for request in requests {
    expect watched_matches(edit machine, request) == plain_matches(formulas, request)
  }
}

test "the machine matches what the conditions say" (
  formulas: List<Formula>,
  requests: List<Request>,
  periods: Periods,
) {
  expect_plain_matches(formulas, requests, periods)
}

// Most groups are small, and a few have dozens of parts.
fn random_formula(edit rng: Rng) -> Formula {
  size = if rng.chance(0.1) { rng.below(100) } else { rng.between(2, 4) }
  reach = if rng.chance(0.3) { 5 } else { 1000 }
  picks = List.filled_by(size, _ => u16(rng.below(reach)))
  match rng.below(7) {
    0..=2 => :all_of(picks)
    3..=5 => :any_of(picks)
    else => :opposite(u16(rng.below(reach)))
  }
}

// Each bit has its own chance of being set, and most are rare.
fn random_requests(edit rng: Rng, count: Size) -> List<Request> {
  chances = List.filled_by(bit_count, _ => rng.float().powi(4))
  List.filled_by(count, _ => {
    var bits: u32 = 0
    for chance in chances { bits = bits * 2 + u32(Int(rng.chance(chance))) }
    Request { bits }
  })
}

test "it still does with many campaigns, and traffic that changes" (seed: u32, periods: Periods) {
  var rng = random.new(seed)
  formulas = List.filled_by(100, _ => random_formula(edit rng))
  requests = random_requests(edit rng, 50) + random_requests(edit rng, 50)
  expect_plain_matches(formulas, requests, periods)
}

// Hundreds of small groups are each used by many campaigns, so there are more of them than can be
// gates, and some campaigns have more than fit in a row.
test "it still does when many campaigns share small groups" (seed: u32, periods: Periods) {
  var rng = random.new(seed), formulas = List<Formula>()
  group_count = rng.between(1, 300)
  for earlier in 0..group_count {
    bits = List.filled_by(rng.between(1, 3), _ => u16(earlier + rng.below(bit_count)))
    formulas.push(if rng.chance(0.8) { :any_of(bits) } else { :all_of(bits) })
  }

  for earlier in 0..400 {
    picks = List.filled_by(rng.between(1, 7), _ => u16(earlier + rng.below(group_count)))
    formulas.push(:all_of(picks))
  }

  requests = List.filled_by(40, _ => Request { bits: u32(rng.below(1 << bit_count)) })
  expect_plain_matches(formulas, requests, periods)
}

test "the caller may reorder at any time, even partway through a reordering" (
  seed: u32,
  periods: Periods,
) {
  var rng = random.new(seed)
  formulas = List.filled_by(200, _ => random_formula(edit rng))
  var machine = machine_for(formulas, periods)
  for request in random_requests(edit rng, 50) {
    if rng.chance(0.1) { machine.reorder() }
    expect watched_matches(edit machine, request) == plain_matches(formulas, request)
  }
}

test "conditions may nest deeply, and share parts that would make a huge tree" {
  formulas = List.filled_by(100_000, at => if at % 2 == 0 {
    Formula.all_of([0, 2])
  } else {
    :any_of([0, 2])
  })

  requests = [0, 0xff_ffff, 0xa5_5a5a, 0x7f_ffff].map(bits => Request { bits: u32(bits) })
  expect_plain_matches(formulas, requests, Periods { sample_every: 2, reorder_every: 2 })
}

test "so may one that's added to a machine, even if its tests have never passed" {
  formulas = List.filled_by(100_000, at => if at % 2 == 0 {
    Formula.all_of([0, 2])
  } else {
    :any_of([0, 2])
  })

  var machine = machine_for([], Periods { sample_every: 1, reorder_every: 2 })
  var maker = Builder<Bit>.new()
  _ = watched_matches(edit machine, Request { bits: 0 })
  conditions = conditions_for(formulas, edit maker)
  added = machine.add_campaign(conditions[conditions.size - 1], maker)
  for at, bits in [0, 0xff_ffff, 0xa5_5a5a, 0x7f_ffff, 0, 0xff_ffff] {
    if at == 4 { machine.reorder() }
    request = Request { bits: u32(bits) }
    expect watched_matches(edit machine, request).has(added)
      == plain_matches(formulas, request).has(Campaign(conditions.size - 1))
    expect not machine.test_order(added).is_empty()
  }
}

test "a machine with no campaigns matches nothing" {
  var machine = Builder<Bit>.new().build()
  expect watched_matches(edit machine, Request { bits: 1 }).is_empty()
}
