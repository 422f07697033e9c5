// Matches the campaigns as they are now, with a program that was compiled for them as they were.
//
// A change leaves that program alone. What it accepts is passed over if the campaign has changed,
// and a patch matches the campaign instead.

import ../sieve { Test }
import ./bytecode { Campaign }
import ./catalog { Catalog }
import ./condition { Condition }
import ./conditions { Conditions, are_safe, could_pass, runs_in }
import ./copies { Copies }
import ./graph { Graph }
import ./history { Outcome }
import ./matcher { Matcher }
import ./order
import ./patches { Patches }
import ./ranking { is_ascending }
import ./roster { Entry, Roster }
import ./sampler { Period }
import ./samples { Samples }

pub type Edition<T: Test> {
  pub readonly roster: Roster<T>,

  // The program knows a campaign by its place in the roster. This has the condition that it was
  // compiled with, for each of the first places.
  compiled: List<Condition>,
  compiled_from: ProofOnly<Graph>,
  matcher: Matcher<T>,
  samples: Samples,
  patches: Patches<T>,

  is_as_built: Bool = true,  // Nothing has changed, and each campaign's place is its number.
}
  claim @matcher.catalog.stands_for(@compiled_from, @compiled)
  claim if @is_as_built { @roster.is_numbered(@compiled) }

// The tests that the latest request ran, in order, and whether each passed.
pub spec fn Edition.runs(self) -> [(T, Bool)] {
  runs_in(if @is_as_built { @matcher.history() } else { @patches.walker.history })
}

pub fn Edition.new(
  take conditions: Conditions<T>,
  take campaigns: List<Condition>,
  sample_every: Period,
) -> Edition<T> {
  claim identical(result.roster.conditions, conditions) and result.roster.is_numbered(campaigns)

  catalog = Catalog.new(conditions.graph, campaigns)
  known = Samples.new(catalog, sample_every)
  Edition {
    matcher: Matcher.new(conditions.tests.keys(), catalog, known.sampler.tallies),
    samples: known,
    patches: Patches<T>.new(),
    compiled_from: proof_only(conditions.graph),
    roster: Roster.new(conditions, campaigns),
    compiled: campaigns,
  }
}

// Returns the campaigns that suit one request, and takes the next samples on it.
pub inline fn Edition.run(edit self, run: fn(T) -> Outcome) -> List<Campaign> {
  claim is_ascending(result) and are_safe(@runs())
  claim every passing: List<T> {
    if could_pass(@runs(), passing) {
      every campaign: Campaign { result.has(campaign) == @roster.suits(campaign, passing) }
    }
  }

  places = @matcher.run(edit @samples.sampler, run)
  if @is_as_built { places } else { @bring_up_to_date(places, run) }
}

// Returns the edition's own condition that means what one of the source's does.
pub fn Edition.adopt(edit self, wanted: Condition, source: Conditions<T>) -> Condition {
  var made = Copies.new()
  @is_as_built = false
  @roster.adopt(wanted, source, edit made)
}

pub fn Edition.set(edit self, campaign: Campaign, entry: Entry) {
  @is_as_built = false
  @patches.remove(campaign, @roster.conditions.graph)
  @roster.set(campaign, entry)
  if entry.state == :active and compiled_place(campaign, @roster.entries, @compiled) is none {
    @patches.add(campaign, entry.condition, @roster.conditions.graph, @matcher.catalog, @samples)
  }
}

pub fn Edition.reorder(edit self) { @matcher.reorder(@samples.sampler.tallies) }

// Does some of a reordering, and returns true if that finished it.
pub fn Edition.continue_reordering(edit self, effort: Int) -> Bool {
  @matcher.continue_reordering(@samples.sampler.tallies, effort)
}

pub fn Edition.test_order(self, campaign: Campaign) -> List<T> {
  if @roster.state(campaign) == :removed { return [] }

  source = @roster.conditions
  if compiled_place(campaign, @roster.entries, @compiled) is some(place) {
    slots = order.tests_of(place, @matcher.catalog, @matcher.current.estimates)
    return slots.map(slot => source.test(slot))
  }

  tests = @patches.test_order(
    campaign,
    @roster.entries[campaign].condition,
    source.graph,
    @matcher.catalog,
    @samples,
  )
  tests.map(index => source.test(index))
}

// Returns a request's matches, given the places that the program accepted.
fn Edition.bring_up_to_date(edit self, places: [u32], run: fn(T) -> Outcome) -> List<Campaign> {
  var matches = List<Campaign>()
  matches.reserve(places.size)
  for place in places {
    if is_compiled(place, @roster.entries, @compiled) {
      matches.push(@roster.entries.key_at(place))
    }
  }

  known = @matcher.interpreter.answers
  @patches.run(
    edit matches,
    edit @samples,
    @roster.conditions,
    known.history,
    known.of_tests(),
    run,
  )
  matches.sort()
  matches.dedup()
  matches
}

fn compiled_place(
  campaign: Campaign,
  entries: Map<Campaign, Entry>,
  compiled: [Condition],
) -> Size? {
  place = try entries.position(campaign)
  if is_compiled(place, entries, compiled) { place } else { none }
}

// The campaign at this place is active, and has the condition that it was compiled with.
inline fn is_compiled(place: Size, entries: Map<Campaign, Entry>, compiled: [Condition]) -> Bool {
  place < compiled.size and entries.value_at(place) == Entry { condition: compiled[place] }
}
