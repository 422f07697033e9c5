// Matches the campaigns as they are now, with a program that was compiled for them as they were.
//
// A change leaves that program alone. What it accepts is passed over if the campaign has changed.

import ../sieve { Test }
import ./bytecode { Campaign }
import ./catalog { Catalog }
import ./condition { Condition }
import ./conditions { Conditions, are_safe, could_pass, runs_in }
import ./graph { Graph }
import ./history { Outcome }
import ./matcher { Matcher }
import ./order
import ./ranking { is_ascending }
import ./roster { Entry, Roster }
import ./sampler { Period, Sampler }

pub type Edition<T: Test> {
  pub readonly roster: Roster<T>,

  // The program knows a campaign by its place in the roster. This has the condition that it was
  // compiled with, for each of the first places.
  compiled: List<Condition>,
  compiled_from: ProofOnly<Graph>,
  matcher: Matcher<T>,
  sampler: Sampler,

  is_as_built: Bool = true,  // Nothing has changed, and each campaign's place is its number.
}
  claim @matcher.catalog.stands_for(@compiled_from, @compiled)
  claim if @is_as_built { @roster.is_numbered(@compiled) }

// The tests that the latest request ran, in order, and whether each passed.
pub spec fn Edition.runs(self) -> [(T, Bool)] { runs_in(@matcher.history()) }

pub fn Edition.new(
  take conditions: Conditions<T>,
  take campaigns: List<Condition>,
  sample_every: Period,
) -> Edition<T> {
  claim identical(result.roster.conditions, conditions) and result.roster.is_numbered(campaigns)

  catalog = Catalog.new(conditions.graph, campaigns)
  samples = Sampler.new(catalog.test_count, sample_every)
  Edition {
    matcher: Matcher.new(conditions.tests.keys(), catalog, samples.tallies),
    sampler: samples,
    compiled_from: proof_only(conditions.graph),
    roster: Roster.new(conditions, campaigns),
    compiled: campaigns,
  }
}

// Returns the campaigns that suit one request, and takes the next samples on it.
pub inline fn Edition.run(edit self, run: fn(T) -> Outcome) -> List<Campaign> {
  claim is_ascending(result) and are_safe(@runs())
  claim every passing: List<T> {
    if could_pass(@runs(), passing) {
      every campaign: Campaign { result.has(campaign) == @roster.suits(campaign, passing) }
    }
  }

  places = @matcher.run(edit @sampler, run)
  if @is_as_built { places } else { @current_campaigns(places) }
}

pub fn Edition.set(edit self, campaign: Campaign, entry: Entry) {
  @is_as_built = false
  @roster.set(campaign, entry)
}

pub fn Edition.reorder(edit self) { @matcher.reorder(@sampler.tallies) }

// Does some of a reordering, and returns true if that finished it.
pub fn Edition.continue_reordering(edit self, effort: Int) -> Bool {
  @matcher.continue_reordering(@sampler.tallies, effort)
}

pub fn Edition.test_order(self, campaign: Campaign) -> List<T> {
  place = @roster.entries.position(campaign) else return []
  if @roster.state(campaign) == :removed { return [] }

  slots = order.tests_of(place, @matcher.catalog, @matcher.current.estimates)
  slots.map(slot => @roster.conditions.test(slot))
}

// Returns the campaigns at these places, apart from those that the program is out of date for.
fn Edition.current_campaigns(self, places: [u32]) -> List<Campaign> {
  var campaigns = List<Campaign>()
  campaigns.reserve(places.size)
  for place in places {
    if is_compiled(place, @roster.entries, @compiled) {
      campaigns.push(@roster.entries.key_at(place))
    }
  }

  campaigns
}

// The campaign at this place is active, and has the condition that it was compiled with.
inline fn is_compiled(place: Size, entries: Map<Campaign, Entry>, compiled: [Condition]) -> Bool {
  place < compiled.size and entries.value_at(place) == Entry { condition: compiled[place] }
}
