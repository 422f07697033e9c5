// Matches the campaigns as they are now, with a program that was compiled for them as they were.
//
// A change leaves that program alone. What it accepts is passed over if the campaign has changed,
// and a patch matches the campaign instead.

import ../sieve { Test }
import ./bytecode { Campaign }
import ./catalog { Catalog }
import ./condition { Condition }
import ./conditions { Conditions, are_safe, could_pass, runs_in }
import ./copies { Copies }
import ./graph { Graph }
import ./history { Outcome }
import ./matcher { Matcher }
import ./order
import ./patches { Patches }
import ./ranking { is_ascending }
import ./roster { Entry, Roster }
import ./sampler { Period }
import ./samples { Samples, is_sampled }

pub type Edition<T: Test> {
  pub readonly roster: Roster<T>,

  // The program knows a campaign by its place in the roster. This has the condition that it was
  // compiled with, for each of the first places.
  compiled: List<Condition>,
  compiled_from: ProofOnly<Graph>,
  matcher: Matcher<T>,
  samples: Samples,
  patches: Patches<T>,

  is_as_built: Bool = true,  // Nothing has changed, and each campaign's place is its number.
}
  claim @matcher.catalog.stands_for(@compiled_from, @compiled)
  claim if @is_as_built { @roster.is_numbered(@compiled) }

// The tests that the latest request ran, in order, and whether each passed.
pub spec fn Edition.runs(self) -> [(T, Bool)] {
  runs_in(if @is_as_built { @matcher.history() } else { @patches.walker.history })
}

pub fn Edition.new(
  take conditions: Conditions<T>,
  take campaigns: List<Condition>,
  sample_every: Period,
) -> Edition<T> {
  claim identical(result.roster.conditions, conditions) and result.roster.is_numbered(campaigns)

  catalog = Catalog.new(conditions.graph, campaigns)
  known = Samples.new(catalog, sample_every)
  Edition {
    matcher: Matcher.new(conditions.tests.keys(), catalog, known.sampler.tallies),
    samples: known,
    patches: Patches<T>.new(),
    compiled_from: proof_only(conditions.graph),
    roster: Roster.new(conditions, campaigns),
    compiled: campaigns,
  }
}

// The matcher is for these conditions, which are those of the roster's campaigns.
internal fn Edition.renewed(
  take next: Roster<T>,
  take compiled: List<Condition>,
  take running: Matcher<T>,
  take known: Samples,
) -> Edition<T> {
  Edition {
    compiled_from: proof_only(next.conditions.graph),
    roster: next,
    compiled,
    matcher: running,
    samples: known,
    patches: Patches<T>.new(),
    is_as_built: false,
  }
}

// Returns the campaigns that suit one request, and takes the next samples on it.
pub inline fn Edition.run(edit self, run: fn(T) -> Outcome) -> List<Campaign> {
  claim is_ascending(result) and are_safe(@runs())
  claim every passing: List<T> {
    if could_pass(@runs(), passing) {
      every campaign: Campaign { result.has(campaign) == @roster.suits(campaign, passing) }
    }
  }

  places = @matcher.run(edit @samples.sampler, run)
  if @is_as_built { places } else { @bring_up_to_date(places, run) }
}

// Returns the edition's own condition that means what one of the source's does.
pub fn Edition.adopt(edit self, wanted: Condition, source: Conditions<T>) -> Condition {
  var made = Copies.new()
  @is_as_built = false
  @roster.adopt(wanted, source, edit made)
}

pub fn Edition.set(edit self, campaign: Campaign, entry: Entry) {
  @is_as_built = false
  @patches.remove(campaign, @roster.conditions.graph)
  @roster.set(campaign, entry)
  if entry.state == :active and compiled_place(campaign, @roster.entries, @compiled) is none {
    @patches.add(campaign, entry.condition, @roster.conditions.graph, @matcher.catalog, @samples)
  }
}

// Makes a campaign what it is in the edition that this one is to replace.
internal fn Edition.catch_up(
  edit self,
  campaign: Campaign,
  current: Edition<T>,
  edit made: Copies,
) {
  state = current.roster.state(campaign)
  if state == :removed {
    if @roster.entries.get(campaign) is some(own) { @set(campaign, Entry { ..own, state }) }
    return
  }

  wanted = current.roster.entries[campaign].condition
  own = @roster.adopt(wanted, current.roster.conditions, edit made)

  // Its patch is ordered by the latest samples.
  if state == :active {
    for node in current.roster.conditions.graph.nodes_of(wanted) {
      current.pass_on_tally(node, made.nodes[node], edit @samples, @matcher.catalog)
    }
  }

  @set(campaign, Entry { condition: own, state })
}

// Returns what's known of the nodes that have been copied, for the next edition's catalog.
pub fn Edition.samples_for(self, catalog: Catalog, made: Copies) -> Samples {
  var known = @samples.successor(catalog)
  for node, its_copy in made.nodes { @pass_on_tally(node, its_copy, edit known, catalog) }
  known
}

pub fn Edition.take_samples(edit self, current: Edition<T>, made: Copies) {
  @samples = current.samples_for(@matcher.catalog, made)
}

inline fn Edition.pass_on_tally(
  self,
  node: Condition,
  its_copy: Condition,
  edit known: Samples,
  catalog: Catalog,
) {
  if not is_sampled(node, @roster.conditions.graph) { return }
  tally = @samples.tally_of(node, @matcher.catalog)
  if not tally.is_empty() { known.set_tally(its_copy, tally, catalog) }
}

pub fn Edition.reorder(edit self) { @matcher.reorder(@samples.sampler.tallies) }

// Does some of a reordering, and returns true if that finished it.
pub fn Edition.continue_reordering(edit self, effort: Int) -> Bool {
  @matcher.continue_reordering(@samples.sampler.tallies, effort)
}

pub fn Edition.is_reordering(self) -> Bool { @matcher.is_reordering() }
pub fn Edition.patch_count(self) -> Size { @patches.all.size }

pub fn Edition.test_order(self, campaign: Campaign) -> List<T> {
  if @roster.state(campaign) == :removed { return [] }

  source = @roster.conditions
  if compiled_place(campaign, @roster.entries, @compiled) is some(place) {
    slots = order.tests_of(place, @matcher.catalog, @matcher.current.estimates)
    return slots.map(slot => source.test(slot))
  }

  tests = @patches.test_order(
    campaign,
    @roster.entries[campaign].condition,
    source.graph,
    @matcher.catalog,
    @samples,
  )
  tests.map(index => source.test(index))
}

// Returns a request's matches, given the places that the program accepted.
fn Edition.bring_up_to_date(edit self, places: [u32], run: fn(T) -> Outcome) -> List<Campaign> {
  var matches = List<Campaign>()
  matches.reserve(places.size)
  for place in places {
    if is_compiled(place, @roster.entries, @compiled) {
      matches.push(@roster.entries.key_at(place))
    }
  }

  known = @matcher.interpreter.answers
  @patches.run(
    edit matches,
    edit @samples,
    @roster.conditions,
    known.history,
    known.of_tests(),
    run,
  )
  matches.sort()
  matches.dedup()
  matches
}

fn compiled_place(
  campaign: Campaign,
  entries: Map<Campaign, Entry>,
  compiled: [Condition],
) -> Size? {
  place = try entries.position(campaign)
  if is_compiled(place, entries, compiled) { place } else { none }
}

// The campaign at this place is active, and has the condition that it was compiled with.
inline fn is_compiled(place: Size, entries: Map<Campaign, Entry>, compiled: [Condition]) -> Bool {
  place < compiled.size and entries.value_at(place) == Entry { condition: compiled[place] }
}
