// Finds which of many campaigns' conditions are true of a request.
//
// Describe the conditions to a Builder, and it compiles them into a Machine. The machine runs each
// test at most once for a request, however many campaigns share it. It also samples the tests, and
// from time to time moves the cheap, decisive ones to the front.

pub module

import ./engine/bytecode
import ./engine/condition
import ./engine/edition { Edition }
import ./engine/handle { Fingerprints, named_by }
import ./engine/history { History }
import ./engine/labeled_graph { LabeledGraph, protectors_of }
import ./engine/ranking { is_ascending }
import ./engine/report
import ./engine/roster { Entry, State }
import ./engine/sampler
import ./engine/succession { Succession }

// A small question about a request. Two values that are equal are the same test, and are shared.
// Different tests should print differently, since that's how a builder knows its own conditions.
pub trait Test: Owned + Copy + Key + Shown {
  // The tests that have to pass before this one may run, in the order to try them. If one of them
  // fails, so does this test. They may have protectors too, as long as none leads back to itself.
  protectors(self) -> List<Self> uses nothing
}

// What a test reports when it has run: `Outcome { passed: Bool, steps: u32 = 1 }`. Count about one
// step for each comparison, such as each item or byte that the test looked at. Counting time
// instead would make the orders unrepeatable.
pub type Outcome = history.Outcome

// A number of requests, which is at least 1.
pub type Period = sampler.Period

pub data Options {
  // Each test is sampled once in this many requests, even if no campaign needs its answer. A long
  // list is sampled at most that often.
  sample_every: Period = 64,

  // How many requests to wait between one reordering and the next. The work is then spread over the
  // requests that follow, which use the old order until it's done. With none, only `reorder`
  // changes the order.
  reorder_every: Period? = 4096,
}

// A handle for use with the Builder that made it. Another builder of the same type panics if it's
// given one that would mean something else there. `negated()` gives its opposite.
pub type Condition<T: Test> = handle.Handle<T>

// Campaigns are numbered from 0, in the order that they were added. A number never shifts, and is
// never given twice.
pub type Campaign = bytecode.Campaign

// Only an active campaign can match.
pub type Status = active | paused | removed | never_given

// How a test did on a request: `ReportLine { test: T, passed: Bool }`. That's the test's own
// answer, even where a condition asks for its opposite.
pub type ReportLine<T: Test> = report.Line<T>

// Why a change to a campaign was refused.
pub type ChangeError = removed | never_given

pub ChangeError is Shown {
  fn text(self) -> Text {
    match self {
      :removed => "that campaign has been removed"
      :never_given => "no campaign has been given that number"
    }
  }
}

pub type Builder<T: Test> {
  conditions: LabeledGraph<T> = LabeledGraph.new(),
  fingerprints: Fingerprints = Fingerprints.new(),
  campaigns: List<condition.Condition> = [],
}
  claim @conditions.graph.has_all(@campaigns)

  // Nothing that's added later changes what a condition or a campaign means.
  claim every pub method { @keeps_meanings(old self) }

// For claims: whether a condition is true of a request on which just these tests pass.
pub spec fn Builder.is_true(self, wanted: Condition<T>, passing: [T]) -> Bool {
  @conditions.is_true(named_by(wanted), passing)
}

// The same, for a campaign's condition.
pub spec fn Builder.suits(self, campaign: Int, passing: [T]) -> Bool {
  0 <= campaign < @campaigns.size and @conditions.is_true(@campaigns[campaign], passing)
}

spec fn Builder.keeps_meanings(self, before: Builder<T>) -> Bool {
  before.campaigns.is_prefix_of(@campaigns) and @conditions.extends(before.conditions)
}

pub proof fn negated_is_the_opposite<T: Test>(
  builder: Builder<T>,
  wanted: Condition<T>,
  passing: [T],
) {
  claim builder.is_true(wanted.negated(), passing) != builder.is_true(wanted, passing)
}

pub fn Builder.new() -> Builder<T> uses nothing {
  claim result.campaigns.size == 0

  Builder {}
}

// Returns a condition that's true if the test's protectors pass, and then the test does.
pub fn Builder.passes(edit self, test: T) -> Condition<T> uses nothing {
  claim every passing: List<T> { @is_true(result, passing) == passing.has(test) }
  claim @conditions.graph.has(named_by(result)) and @campaigns == old @campaigns

  @handle_of(@conditions.passes(test))
}

// Joins conditions with "and". With no parts, the result is always true.
pub fn Builder.all_of(edit self, parts: [Condition<T>]) -> Condition<T> uses nothing {
  claim every passing: List<T> {
    @is_true(result, passing) == every part in parts { (old self).is_true(part, passing) }
  }

  claim @conditions.graph.has(named_by(result)) and @campaigns == old @campaigns

  @handle_of(@conditions.all_of(@conditions_of(parts)))
}

// Joins conditions with "or". With no parts, the result is never true.
pub fn Builder.any_of(edit self, parts: [Condition<T>]) -> Condition<T> uses nothing {
  claim every passing: List<T> {
    @is_true(result, passing) == any part in parts { (old self).is_true(part, passing) }
  }

  claim @conditions.graph.has(named_by(result)) and @campaigns == old @campaigns

  @handle_of(@conditions.any_of(@conditions_of(parts)))
}

pub fn Builder.add_campaign(edit self, wanted: Condition<T>) -> ignorable Campaign uses nothing {
  claim result == old @campaigns.size and @campaigns.size == result + 1
  claim every passing: List<T> { @suits(result, passing) == @is_true(wanted, passing) }

  @campaigns.push(@fingerprints.condition_of(wanted, @conditions.graph))
  Campaign(@campaigns.size - 1)
}

pub fn Builder.build(take self, options: Options = Options {}) -> Machine<T> uses nothing {
  claim result.campaign_count() == @campaigns.size
  claim every campaign: Campaign {
    result.status(campaign) == if campaign < @campaigns.size { :active } else { :never_given }
  }

  claim every campaign: Campaign {
    every passing: List<T> {
      result.is_true(campaign, passing) == @suits(campaign, passing)
    }
  }

  // This memory is given up as soon as it can be, for the compiler to use.
  @fingerprints = Fingerprints.new()
  numbers_given = @campaigns.size
  first = Edition.new(
    replace(edit @conditions, LabeledGraph.new()),
    @campaigns.take(),
    options.sample_every,
  )
  Machine { succession: Succession.new(first), numbers_given, reorder_every: options.reorder_every }
}

fn Builder.handle_of(edit self, made: condition.Condition) -> Condition<T> {
  @fingerprints.add_new(@conditions)
  @fingerprints.handle_of(made)
}

fn Builder.conditions_of(self, handles: [Condition<T>]) -> List<condition.Condition> {
  claim result == handles.map(each => named_by(each))

  handles.map(each => @fingerprints.condition_of(each, @conditions.graph))
}

// A machine learns from each request, so give each thread its own. It has no clock or other outside
// input, so the same changes and requests always lead to the same orders.
pub type Machine<T: Test> {
  succession: Succession<T>,
  numbers_given: Size,
  reorder_every: Period?,
  requests_since_reorder: Int = 0,
  latest_runs: ProofOnly<List<(T, Bool)>> = proof_only([]),
}
  claim no_test_runs_twice(@latest_runs) and protectors_come_first(@latest_runs)
  claim every campaign: Campaign {
    campaign < @numbers_given or @succession.current.roster.state(campaign) == :removed
  }

// For claims: whether an active or paused campaign's present condition is true of a request on
// which just these tests pass.
pub spec fn Machine.is_true(self, campaign: Campaign, passing: [T]) -> Bool {
  @succession.current.roster.is_true(campaign, passing)
}

pub spec fn Machine.suits(self, campaign: Int, passing: [T]) -> Bool {
  Campaign.of(campaign) is some(number) and @status(number) == :active and @is_true(number, passing)
}

// The campaign's condition means what it did before.
pub spec fn Machine.keeps_condition(self, campaign: Campaign, before: Machine<T>) -> Bool {
  every passing: List<T> {
    @is_true(campaign, passing) == before.is_true(campaign, passing)
  }
}

// Every campaign has the status and the condition that it had before, unless it's `changed`.
pub spec fn Machine.keeps_others(self, changed: Campaign?, before: Machine<T>) -> Bool {
  every campaign: Campaign {
    campaign == changed
      or (@status(campaign) == before.status(campaign) and @keeps_condition(campaign, before))
  }
}

// They differ at most in `runs`, which only proofs can see.
pub spec fn Machine.is_same_as(self, other: Machine<T>) -> Bool {
  identical(Machine { ..self, latest_runs: other.latest_runs }, other)
}

// The error that a change to this campaign fails with, if it does.
pub spec fn Machine.refusal(self, campaign: Campaign) -> ChangeError? {
  match @status(campaign) {
    :active | :paused => none
    :removed => :removed
    :never_given => :never_given
  }
}

// The tests that the latest request ran, in order, and whether each passed.
//
// This is a record that the engine keeps. `History.run` runs a test and adds it to the record, and
// `History.start_request` empties the record. A rule about the record would say nothing of a run
// that had been wiped from it. So each call that answers a request also claims that it empties the
// record exactly once, and before it runs any test.
pub spec fn Machine.runs(self) -> [(T, Bool)] { @latest_runs }

pub spec fn no_test_runs_twice<T: Test>(runs: [(T, Bool)]) -> Bool {
  every at, each in runs {
    every earlier in 0..at { runs[earlier].0 != each.0 }
  }
}

// A test only runs once its protectors have run and passed.
pub spec fn protectors_come_first<T: Test>(runs: [(T, Bool)]) -> Bool {
  every at, each in runs {
    protectors_of(each.0) is some(protectors)
      and every protector in protectors { runs[..at].has((protector, true)) }
  }
}

// These could be all the tests that pass on the latest request. They agree with those that were
// run, and none passes unless its protectors do.
pub spec fn Machine.could_pass(self, passing: [T]) -> Bool {
  (every each in @runs() { passing.has(each.0) == each.1 }) and every test in passing {
    if protectors_of(test) is some(protectors) {
      every each in protectors { passing.has(each) }
    }
  }
}

// There's always such a list, so the claim on `find_matches` never holds for want of one.
pub proof fn those_that_passed_could_pass<T: Test>(machine: Machine<T>) {
  claim machine.could_pass(machine.runs().filter(each => each.1).map(each => each.0))

  labeled_graph.passed_are_listed(machine.runs())
}

// Returns the active campaigns that suit one request, in ascending order. `run` tries a test on
// that request. It's called at most once for each test, and only after the test's protectors have
// passed.
pub fn Machine.find_matches(edit self, run: fn(T) -> Outcome) -> List<Campaign> uses nothing {
  // The matches depend only on the conditions and the request, and not on the order or the samples.
  claim is_ascending(result)
  claim every passing: List<T> {
    if @could_pass(passing) {
      every campaign: Campaign { result.has(campaign) == @suits(campaign, passing) }
    }
  }

  claim @keeps_others(none, old self) and @campaign_count() == old @campaign_count()
  claim no_test_runs_twice(@runs()) and protectors_come_first(@runs())

  // No run is wiped from that record, and none is left over from an earlier request.
  claim History.start_request.calls.size == 1 except [run]
  claim before History.run { History.start_request called } except [run]

  matches = @succession.run(run)
  @latest_runs = proof_only(@succession.current.runs())
  @count_request()
  matches
}

// Answers one request as `find_matches` does, and also returns a report on one campaign. That has a
// line for each test in its `test_order` from just before the request, even those that weren't
// needed to settle it. A test whose protector fails has failed too, without being run. The report
// is empty unless the campaign is active.
pub fn Machine.find_matches_with_report(
  edit self,
  campaign: Campaign,
  run: fn(T) -> Outcome,
) -> (List<Campaign>, List<ReportLine<T>>) uses nothing {
  claim is_ascending(result.0)
  claim every passing: List<T> {
    if @could_pass(passing) {
      (every other: Campaign { result.0.has(other) == @suits(other, passing) })
        and every line in result.1 { line.passed == passing.has(line.test) }
    }
  }

  // A report agrees with its request, whatever the tests that it leaves out would have said.
  claim every passing: List<T> {
    if every line in result.1 { line.passed == passing.has(line.test) } {
      result.0.has(campaign) == @suits(campaign, passing)
    }
  }

  claim if (old self).status(campaign) == :active {
    result.1.map(line => line.test) == (old self).test_order(campaign)
  } else {
    result.1.size == 0
  }

  claim @keeps_others(none, old self) and @campaign_count() == old @campaign_count()
  claim no_test_runs_twice(@runs()) and protectors_come_first(@runs())

  // No run is wiped from that record, and none is left over from an earlier request.
  claim History.start_request.calls.size == 1 except [run]
  claim before History.run { History.start_request called } except [run]

  tests = if @status(campaign) == :active { @test_order(campaign) } else { [] }
  (matches, made) = @succession.run_with_report(tests, run)
  proof edition.report_agrees(@succession.current, matches, made, campaign, tests)
  @latest_runs = made.runs
  @count_request()
  (matches, made.lines)
}

// Adds an active campaign, and returns the next number. The condition is copied from `maker`, which
// has to be the builder that made it, and which the machine has no more need of.
pub fn Machine.add_campaign(
  edit self,
  wanted: Condition<T>,
  maker: Builder<T>,
) -> ignorable Campaign uses nothing {
  claim result == old @campaign_count() and @campaign_count() == result + 1
  claim @status(result) == :active and @keeps_others(result, old self)
  claim every passing: List<T> { @is_true(result, passing) == maker.is_true(wanted, passing) }

  campaign = Campaign(@numbers_given)
  entry = Entry { condition: @adopt(wanted, maker) }
  @numbers_given += 1
  @succession.set(campaign, entry)
  campaign
}

// Gives a campaign another condition, which is copied as for `add_campaign`. It stays paused if it
// was.
pub fn Machine.replace_condition(
  edit self,
  campaign: Campaign,
  wanted: Condition<T>,
  maker: Builder<T>,
) fails ChangeError uses nothing {
  claim if succeeds {
    every passing: List<T> {
      @is_true(campaign, passing) == maker.is_true(wanted, passing)
    }
  }

  claim @status(campaign) == (old self).status(campaign)
  claim @keeps_others(campaign, old self) and @campaign_count() == old @campaign_count()
  claim if (old self).refusal(campaign) is some(reason) {
    fails reason and identical(self, old self)
  } else {
    succeeds
  }

  state = @entry_to_change(campaign).state
  entry = Entry { condition: @adopt(wanted, maker), state }
  @succession.set(campaign, entry)
}

// Stops a campaign from matching until it's resumed. Pausing a paused one does nothing.
pub fn Machine.pause(edit self, campaign: Campaign) fails ChangeError uses nothing {
  claim if succeeds {
    @status(campaign) == :paused and @keeps_condition(campaign, old self)
  }

  claim @keeps_others(campaign, old self) and @campaign_count() == old @campaign_count()
  claim if (old self).refusal(campaign) is some(reason) {
    fails reason and identical(self, old self)
  } else {
    succeeds
  }

  @set_state(campaign, :paused)
}

// Resuming an active campaign does nothing.
pub fn Machine.resume(edit self, campaign: Campaign) fails ChangeError uses nothing {
  claim if succeeds {
    @status(campaign) == :active and @keeps_condition(campaign, old self)
  }

  claim @keeps_others(campaign, old self) and @campaign_count() == old @campaign_count()
  claim if (old self).refusal(campaign) is some(reason) {
    fails reason and identical(self, old self)
  } else {
    succeeds
  }

  @set_state(campaign, :active)
}

// Removes an active or paused campaign for good.
pub fn Machine.remove(edit self, campaign: Campaign) fails ChangeError uses nothing {
  claim if succeeds { @status(campaign) == :removed }
  claim @keeps_others(campaign, old self) and @campaign_count() == old @campaign_count()
  claim if (old self).refusal(campaign) is some(reason) {
    fails reason and identical(self, old self)
  } else {
    succeeds
  }

  @set_state(campaign, :removed)
}

// Rewires all the branches now, by the samples so far. That takes as long as hundreds of requests.
// After a change it can take as long as a build, and gives up what no campaign needs any more.
pub fn Machine.reorder(edit self) uses nothing {
  claim @keeps_others(none, old self) and @campaign_count() == old @campaign_count()

  @succession.reorder()
  @requests_since_reorder = 0
}

// Returns a campaign's tests and their protectors, each once, in the order that they're now tried.
// A shared test may run sooner than this says, if another campaign needs it first. The alternatives
// of a leading "or" may all be started, in no particular order. A removed campaign has no tests.
pub fn Machine.test_order(self, campaign: Campaign) -> List<T> uses nothing {
  require campaign < @campaign_count()

  @succession.current.test_order(campaign)
}

pub fn Machine.status(self, campaign: Campaign) -> Status uses nothing {
  if campaign >= @numbers_given { return :never_given }
  match @succession.current.roster.state(campaign) {
    :active => :active
    :paused => :paused
    :removed => :removed
  }
}

// Returns how many numbers have been given, which counts the campaigns that have been removed.
pub fn Machine.campaign_count(self) -> Size { @numbers_given }

// This ends a request. It may finish a reordering, which can drop the request's answers.
inline fn Machine.count_request(edit self) {
  if @reorder_every is some(period) {
    @requests_since_reorder += 1
    if @requests_since_reorder >= period and @succession.continue_reordering() {
      @requests_since_reorder = 0
    }
  }
}

fn Machine.entry_to_change(self, campaign: Campaign) -> Entry {
  match @status(campaign) {
    :active | :paused => @succession.current.roster.entries[campaign]
    :removed => fail ChangeError.removed
    :never_given => fail ChangeError.never_given
  }
}

fn Machine.adopt(edit self, wanted: Condition<T>, maker: Builder<T>) -> condition.Condition {
  @succession.adopt(
    maker.fingerprints.condition_of(wanted, maker.conditions.graph),
    maker.conditions,
  )
}

fn Machine.set_state(edit self, campaign: Campaign, state: State) {
  entry = @entry_to_change(campaign)
  if entry.state != state { @succession.set(campaign, Entry { ..entry, state }) }
}
