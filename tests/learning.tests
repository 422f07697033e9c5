// Checks what a machine keeps, learns and forgets as its campaigns change.

import random { Rng }
import sieve { Builder, Campaign, Condition, Machine, Options, Outcome, Test }
import ../pages { Page, PageTest }

// A detail is protected by the scan.
type Check = scan | rare | detail | word(Int)

Check is Test {
  fn protectors(self) -> List<Check> {
    if self is :detail { [:scan] } else { [] }
  }
}

type Request { is_safe: Bool, is_rare: Bool, has_words: Bool }

fn random_request(edit rng: Rng) -> Request {
  Request { is_safe: rng.chance(0.5), is_rare: rng.chance(0.02), has_words: rng.chance(0.02) }
}

fn Check.run(self, request: Request) -> Outcome {
  match self {
    :scan => Outcome { passed: request.is_safe, steps: 10_000 }
    :rare => Outcome { passed: request.is_rare, steps: 40 }
    :detail => Outcome { passed: request.has_words }
    :word(_) => Outcome { passed: request.has_words }
  }
}

// Returns the steps that each of some requests takes.
fn serve(edit machine: Machine<Check>, count: Size, seed: Int = 1) -> ignorable List<Int> {
  var rng = random.new(seed)
  List.filled_by(count, _ => {
    request = random_request(edit rng)
    var steps = 0
    _ = machine.find_matches(check => {
      outcome = check.run(request)
      steps += outcome.steps
      outcome
    })

    steps
  })
}

fn all_of(edit maker: Builder<Check>, checks: [Check]) -> Condition<Check> {
  maker.all_of(checks.map(check => maker.passes(check)))
}

// Makes a campaign of each list, which needs all of its tests.
fn machine_for(lists: [List<Check>], options: Options = Options {}) -> Machine<Check> {
  var builder = Builder<Check>.new()
  for checks in lists { builder.add_campaign(all_of(edit builder, checks)) }
  builder.build(options)
}

fn add(edit machine: Machine<Check>, checks: [Check]) -> ignorable Campaign {
  var maker = Builder<Check>.new()
  machine.add_campaign(all_of(edit maker, checks), maker)
}

test "a new condition is at once ordered by what's known of its tests" {
  var machine = machine_for([[:scan, :rare]]), maker = Builder<Check>.new()
  serve(edit machine, 60_000)
  wanted = maker.all_of([maker.passes(:scan).negated(), maker.passes(:rare)])
  campaign = each(Campaign(0), Campaign(1))
  if campaign == 0 {
    machine.replace_condition(0, wanted, maker)
  } else {
    machine.add_campaign(wanted, maker)
  }

  expect machine.test_order(campaign) == [:rare, :scan]
  expect serve(edit machine, 4000, seed: 2).sum() < 4000 * 600
}

test "a new test is sampled before any reordering, no more often for having many users" {
  var machine = machine_for([], Options { reorder_every: none })
  add(edit machine, [:scan, :rare])
  serve(edit machine, 6400)
  for _ in 0..100 {
    expect machine.test_order(add(edit machine, [:scan, :rare])) == [:rare, :scan]
  }

  machine.remove(0)
  expect serve(edit machine, 6400).sum() < 6400 * 600
}

test "a new test stops being sampled with its last active campaign" {
  var machine = machine_for([[:rare]], Options { reorder_every: none })
  for _ in 0..2 { add(edit machine, [:scan]) }
  machine.pause(1)
  machine.remove(2)
  expect serve(edit machine, 200).all(steps => steps == 40)
}

test "a new condition's order allows for what a test's protectors cost" {
  var machine = machine_for([[:detail], [:rare]])
  serve(edit machine, 6400)
  expect machine.test_order(add(edit machine, [:detail, :rare])) == [:rare, :scan, :detail]
}

// If its 3,000 words were independent, the list would nearly always be true.
fn add_scan_and_list(edit machine: Machine<Check>) -> ignorable Campaign {
  var maker = Builder<Check>.new()
  scan = maker.passes(:scan)
  list = maker.any_of(List.filled_by(3000, number => maker.passes(:word(number))))
  machine.add_campaign(maker.all_of([scan, list]), maker)
}

test "a new list of words that pass together is sampled as a whole" {
  var machine = machine_for([], Options { sample_every: 4, reorder_every: none })
  add_scan_and_list(edit machine)
  serve(edit machine, 1000)
  expect machine.test_order(add_scan_and_list(edit machine))[0] != :scan
}

test "a list keeps its samples through reorderings, even while it's paused" {
  var machine = machine_for([[:rare]], Options { sample_every: 4, reorder_every: none })
  add_scan_and_list(edit machine)
  if each(false, true) { machine.reorder() }
  serve(edit machine, 1000)
  machine.pause(1)
  machine.reorder()
  expect machine.test_order(1)[0] != :scan

  machine.resume(1)
  machine.reorder()
  expect machine.test_order(1)[0] != :scan
}

test "so does one that's built a word at a time, while other campaigns change" {
  var builder = Builder<Check>.new(), list = builder.any_of([])
  for number in 0..3000 { list = builder.any_of([list, builder.passes(:word(number))]) }
  builder.add_campaign(builder.all_of([builder.passes(:scan), list]))
  var machine = builder.build(Options { sample_every: 4, reorder_every: none })
  serve(edit machine, 1000)
  add(edit machine, [:rare])
  machine.reorder()
  expect machine.test_order(0)[0] != :scan
}

test "after a reordering, a paused or removed campaign's test isn't run at all" {
  var machine = machine_for([[:scan], [:rare]]), rng = random.new(1)
  machine.pause(0)
  machine.reorder()
  expect serve(edit machine, 1000).all(steps => steps == 40)

  machine.resume(0)
  for _ in 0..1000 {
    request = random_request(edit rng)
    expect machine.find_matches(check => check.run(request)).has(0) == request.is_safe
  }

  machine.remove(0)
  machine.reorder()
  expect serve(edit machine, 1000).all(steps => steps == 40)
}

// The other campaigns make each reordering take many requests, so the change may come at any point
// of one.
test "a reordering that the machine starts by itself drops a paused or removed campaign's test" {
  lists = List.filled_by(300, at => if at == 0 { [Check.scan].list() } else { [:rare, :word(at)] })
  var machine = machine_for(lists, Options { sample_every: 1, reorder_every: 10 })
  if each(false, true) { machine.remove(299) }
  serve(edit machine, each(0..100))
  if each(false, true) { machine.pause(0) } else { machine.remove(0) }
  serve(edit machine, 200)
  expect serve(edit machine, 100).all(steps => steps < 10_000)
}

test "a test keeps its samples while only a paused campaign uses it" {
  var machine = machine_for([[:scan], [:rare]])
  serve(edit machine, 6400)
  machine.pause(0)
  for number in 0..3 {
    add(edit machine, [:word(number)])
    machine.reorder()
    serve(edit machine, 100)
  }

  expect machine.test_order(add(edit machine, [:scan, :rare])) == [:rare, :scan]
}

test "paused and removed campaigns don't count as sharers" {
  var machine =
    machine_for(List.filled_by(1001, at => if at == 0 { [:scan, :rare] } else { [:scan] }))
  serve(edit machine, 6400)
  expect machine.test_order(0) == [:scan, :rare]

  for campaign in 1..=1000 {
    if campaign % 2 == 0 {
      machine.pause(Campaign(campaign))
    } else {
      machine.remove(Campaign(campaign))
    }
  }

  machine.reorder()
  expect machine.test_order(0) == [:rare, :scan]
}

test "every test is still sampled if each request has a change and a reordering" {
  var machine = machine_for([[:scan, :rare]]), counts = [0, 0]
  for _ in 0..6400 {
    machine.remove(add(edit machine, []))
    machine.reorder()
    _ = machine.find_matches(check => {
      counts[Int(check == :rare)] += 1
      check.run(Request { is_safe: true, is_rare: false, has_words: false })
    })
  }

  expect machine.test_order(0) == [:rare, :scan] and 99 <= counts[0] < 200
}

test "reports teach a machine nothing, and have the costly test even where it wasn't needed" {
  var plain = machine_for([[:scan, :rare]]), asked = machine_for([[:scan, :rare]])
  var rng = random.new(1), last_reported = List<Check>()
  for at in 1..=60_000 {
    request = random_request(edit rng)
    expected = plain.find_matches(check => check.run(request))
    if at % 10 == 0 {
      order = asked.test_order(0)
      (matches, report) = asked.find_matches_with_report(0, check => check.run(request))
      last_reported = report.map(line => line.test)
      expect matches == expected and last_reported == order
      expect Set.of(report.map(line => (line.test, line.passed)))
        == Set.of([(Check.scan, request.is_safe), (:rare, request.is_rare)])
    } else {
      expect asked.find_matches(check => check.run(request)) == expected
    }

    expect asked.test_order(0) == plain.test_order(0)
  }

  expect last_reported == [:rare, :scan]
}

fn runs_in_640_requests(edit machine: Machine<PageTest>, watched: PageTest) -> Int {
  page = Page { topics: [1], width: 300, height: 250, placement: :sidebar }
  var count = 0
  for _ in 0..640 {
    _ = machine.find_matches(test => {
      if test == watched { count += 1 }
      test.run(page)
    })
  }

  count
}

test "a test that no campaign uses is sampled until the first reordering after a change" {
  var builder = Builder<PageTest>.new()
  builder.add_campaign(builder.passes(:topic(1)))
  _ = builder.passes(:topic(2))
  var machine = builder.build()
  expect runs_in_640_requests(edit machine, :topic(2)) == 10

  machine.reorder()
  expect runs_in_640_requests(edit machine, :topic(2)) == 10

  machine.pause(0)
  machine.resume(0)
  machine.reorder()
  expect runs_in_640_requests(edit machine, :topic(2)) == 0
}
