// Matches the campaigns as they are now, with a program that was compiled for them as they were.
//
// A change leaves that program alone. What it accepts is passed over if the campaign has changed,
// and a patch matches the campaign instead.
//
// That second pass takes time, and a machine that has never changed doesn't need it. Its program
// has every campaign and every test, and a campaign's place is its number. So `run` returns the
// program's matches as they are, for as long as `is_as_built` is true.

import ../sieve { Test }
import ./answers { are_answers, passed, unknown }
import ./bytecode { Campaign }
import ./catalog { Catalog }
import ./compiled_order
import ./condition { Condition }
import ./copies { Copies, is_copy }
import ./graph { Graph, holds }
import ./history { History, Outcome }
import ./labeled_graph { LabeledGraph, are_safe, could_pass, runs_in }
import ./matcher { Matcher }
import ./need { Truths }
import ./node_tallies { NodeTallies }
import ./patch_order
import ./patches { Patch, Patches }
import ./ranking { is_ascending }
import ./report { Report }
import ./roster { Entry, Roster, are_numbered }
import ./sampler { Period }
import ./walker { Scene }

part proofs/edition

pub type Edition<T: Test> {
  pub readonly roster: Roster<T>,

  // The program knows a campaign by its place in the roster. This has the condition that it was
  // compiled with, for each of the first places.
  compiled: List<Condition>,
  compiled_from: ProofOnly<Graph>,
  matcher: Matcher<T>,
  samples: NodeTallies,
  patches: Patches<T>,

  // Editing the roster ends this for good, so that's only done by `adopt_with` and `set`. A renewed
  // edition never has it, since leaving campaigns out moves the others from their numbered places.
  is_as_built: Bool,
}
  claim is_made_for(@matcher, @compiled, @compiled_from, @roster.conditions)
  claim @patches.are_right(@roster.conditions.graph)
  claim are_covered(@roster.entries, @compiled, @patches.all)

  // This is why the second pass can be skipped.
  claim if @is_as_built {
    are_numbered(@roster.entries, @compiled)
      and @matcher.catalog.test_count == @roster.conditions.tests.size
  }

// The tests that the latest request ran, in order, and whether each passed.
pub spec fn Edition.runs(self) -> [(T, Bool)] { runs_in(@history()) }

// These are the latest request's matches, and its tests ran as they should.
pub spec fn Edition.has_matched(self, matches: [Campaign]) -> Bool {
  is_ascending(matches) and are_safe(@runs()) and every passing: List<T> {
    if could_pass(@runs(), passing) {
      every campaign: Campaign { matches.has(campaign) == @roster.suits(campaign, passing) }
    }
  }
}

pub fn Edition.new(
  take conditions: LabeledGraph<T>,
  take campaigns: List<Condition>,
  sample_every: Period,
) -> Edition<T> {
  claim identical(result.roster.conditions, conditions)
    and are_numbered(result.roster.entries, campaigns)

  catalog = Catalog.new(conditions.graph, campaigns)
  known = NodeTallies.new(catalog, sample_every)
  Edition {
    matcher: Matcher.new(conditions.tests.keys(), catalog, known.sampler.tallies),
    samples: known,
    patches: Patches<T>.new(),
    compiled_from: proof_only(conditions.graph),
    roster: Roster.new(conditions, campaigns),
    compiled: campaigns,
    is_as_built: true,
  }
}

// The matcher is for these conditions, which are those of the roster's campaigns.
internal fn Edition.renewed(
  take next: Roster<T>,
  take compiled: List<Condition>,
  take running: Matcher<T>,
  take known: NodeTallies,
) -> Edition<T> {
  proved require next.are_all_active(compiled),
    is_made_for(running, compiled, next.conditions.graph, next.conditions)
  claim identical(result.roster, next)

  Edition {
    compiled_from: proof_only(next.conditions.graph),
    roster: next,
    compiled,
    matcher: running,
    samples: known,
    patches: Patches<T>.new(),
    is_as_built: false,
  }
}

// Returns the campaigns that suit one request, and takes the next samples on it.
pub inline fn Edition.run(edit self, run: fn(T) -> Outcome) -> List<Campaign> {
  claim @has_matched(result) and identical(@roster, old @roster)
  claim @can_carry_on()

  places = @matcher.run(edit @samples.sampler, run)
  proof program_answers_for_graph(self, places)
  matches = if @is_as_built { places } else { @bring_up_to_date(places, run) }
  proof matches_are_the_callers(self, matches)
  matches
}

// Says how these tests did on the request that has just been run, and tries any that it didn't
// need.
internal fn Edition.report(self, tests: [T], run: fn(T) -> Outcome) -> Report<T> {
  proved require @can_carry_on()
  claim result.is_right(tests, @runs())

  known = @matcher.interpreter.answers
  scene = Scene { source: @roster.conditions, orders: @patches.orders, earlier: known.of_tests() }
  var own = copy @patches.walker

  // The second pass has the walker take over the request. If that was skipped, it's done now.
  if @is_as_built { own.take_over(known.history, scene) }
  Report.new(tests, own, scene, run)
}

// Returns the edition's own condition that means what one of the source's does.
pub fn Edition.adopt(edit self, wanted: Condition, source: LabeledGraph<T>) -> Condition {
  claim @roster.has_grown(old @roster) and is_copy(result, @roster.conditions, wanted, source)

  var made = Copies.new()
  @adopt_with(wanted, source, edit made)
}

// The same, but it reuses the copies that have been made from this source.
fn Edition.adopt_with(
  edit self,
  wanted: Condition,
  source: LabeledGraph<T>,
  edit made: Copies,
) -> Condition {
  proved require made.are_right(source, @roster.conditions)
  claim made.are_right(source, @roster.conditions)
  claim @roster.has_grown(old @roster) and is_copy(result, @roster.conditions, wanted, source)

  @is_as_built = false
  @roster.adopt(wanted, source, edit made)
}

pub fn Edition.set(edit self, campaign: Campaign, entry: Entry) {
  claim @roster.has_set(campaign, entry, old @roster)

  @is_as_built = false
  @patches.remove(campaign, @roster.conditions.graph)
  @roster.set(campaign, entry)
  if entry.state == :active and compiled_place(campaign, @roster.entries, @compiled) is none {
    @patches.add(campaign, entry.condition, @roster.conditions.graph, @matcher.catalog, @samples)
  }
}

// Makes a campaign what it is in the edition that this one is to replace.
internal fn Edition.catch_up(
  edit self,
  campaign: Campaign,
  current: Edition<T>,
  edit made: Copies,
) {
  proved require made.are_right(current.roster.conditions, @roster.conditions)
  claim made.are_right(current.roster.conditions, @roster.conditions)
  claim @roster.agrees_on(campaign, current.roster)
  claim every other: Campaign { other == campaign or @roster.agrees_on(other, old @roster) }

  state = current.roster.state(campaign)
  if state == :removed {
    if @roster.entries.get(campaign) is some(own) { @set(campaign, Entry { ..own, state }) }
    return
  }

  wanted = current.roster.entries[campaign].condition
  own = @adopt_with(wanted, current.roster.conditions, edit made)

  // Its patch is ordered by the latest samples.
  if state == :active {
    for node in current.roster.conditions.graph.nodes_of(wanted) {
      current.pass_on_tally(node, made.nodes[node], edit @samples, @matcher.catalog)
    }
  }

  @set(campaign, Entry { condition: own, state })
}

// Returns what's known of the nodes that have been copied, for the next edition's catalog.
pub fn Edition.samples_for(self, catalog: Catalog, made: Copies) -> NodeTallies {
  var known = @samples.successor(catalog)
  for node, its_copy in made.nodes { @pass_on_tally(node, its_copy, edit known, catalog) }
  known
}

pub fn Edition.take_samples(edit self, current: Edition<T>, made: Copies) {
  @samples = current.samples_for(@matcher.catalog, made)
}

inline fn Edition.pass_on_tally(
  self,
  node: Condition,
  its_copy: Condition,
  edit known: NodeTallies,
  catalog: Catalog,
) {
  tally = @samples.tally_of(node, @matcher.catalog)
  if not tally.is_empty() { known.set_tally(its_copy, tally, catalog) }
}

pub fn Edition.reorder(edit self) { @matcher.reorder(@samples.sampler.tallies) }

// Does some of a reordering, and returns true if that finished it.
pub fn Edition.continue_reordering(edit self, effort: Int) -> Bool {
  @matcher.continue_reordering(@samples.sampler.tallies, effort)
}

pub fn Edition.is_reordering(self) -> Bool { @matcher.is_reordering() }
pub fn Edition.patch_count(self) -> Size { @patches.all.size }

pub fn Edition.test_order(self, campaign: Campaign) -> List<T> {
  claim @roster.is_decided_by(campaign, result)

  if @roster.state(campaign) == :removed { return [] }

  source = @roster.conditions
  if compiled_place(campaign, @roster.entries, @compiled) is some(place) {
    slots = compiled_order.tests_of(place, @matcher.catalog, @matcher.current.estimates)
    tests: List<T> = slots.map(slot => source.test(slot))
    proof slots_decide_campaign(self, campaign, place, slots, tests)
    return tests
  }

  indexes = @patches.test_order(
    campaign,
    @roster.entries[campaign].condition,
    source.graph,
    @matcher.catalog,
    @samples,
  )
  tests: List<T> = indexes.map(index => source.test(index))
  proof indexes_decide_campaign(@roster, campaign, indexes, tests)
  tests
}

// This is the second pass. It returns a request's matches, given the places that the program
// accepted.
fn Edition.bring_up_to_date(edit self, places: [u32], run: fn(T) -> Outcome) -> List<Campaign> {
  spec found = old @matcher.interpreter.answers
  proved require are_answers(found.of_tests(), found.history)
  proved require are_accepted(places, @compiled, @roster.conditions.graph, found.history)
  claim is_ascending(result) and @roster.conditions.are_tests_of(@patches.walker.history)
  claim are_matches(result, @roster, @patches.walker.history)
  claim @is_as_built or @can_carry_on()

  var matches = List<Campaign>()
  matches.reserve(places.size)
  for at, place in places {
    invariant every campaign: Campaign {
      matches.has(campaign)
        == (compiled_place(campaign, @roster.entries, @compiled) is some(own)
          and any done in 0..at { places[done] == own })
    }

    if is_compiled(place, @roster.entries, @compiled) {
      matches.push(@roster.entries.key_at(place))
    }
  }

  known = @matcher.interpreter.answers
  @patches.run(
    edit matches,
    edit @samples,
    @roster.conditions,
    known.history,
    known.of_tests(),
    run,
  )
  matches.sort()
  matches.dedup()
  matches
}

fn compiled_place(
  campaign: Campaign,
  entries: Map<Campaign, Entry>,
  compiled: [Condition],
) -> Size? {
  place = try entries.position(campaign)
  if is_compiled(place, entries, compiled) { place } else { none }
}

// The campaign at this place is active, and has the condition that it was compiled with.
inline fn is_compiled(place: Size, entries: Map<Campaign, Entry>, compiled: [Condition]) -> Bool {
  place < compiled.size and entries.value_at(place) == Entry { condition: compiled[place] }
}
