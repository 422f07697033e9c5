// Says what each campaign's condition now is, and whether it's active.

import ../sieve { Test }
import ./bytecode { Campaign }
import ./condition { Condition }
import ./copies { Copies, is_copy }
import ./labeled_graph { LabeledGraph }

pub type State = active | paused | removed
pub data Entry { condition: Condition, state: State = :active }

// An entry keeps its place, even if its campaign is removed. A number with no entry counts as
// removed too.
pub type Roster<T: Test> {
  pub readonly conditions: LabeledGraph<T>,
  pub readonly entries: Map<Campaign, Entry>,
}
  claim every _, entry in @entries { @conditions.graph.has(entry.condition) }

// Whether a campaign's condition is true of a request on which just these tests pass.
pub spec fn Roster.is_true(self, campaign: Campaign, passing: [T]) -> Bool {
  @entries.get(campaign) is some(entry)
    and entry.state != :removed
    and @conditions.is_true(entry.condition, passing)
}

pub spec fn Roster.suits(self, campaign: Campaign, passing: [T]) -> Bool {
  @state(campaign) == :active and @is_true(campaign, passing)
}

// The campaign's condition depends on no other tests.
pub spec fn Roster.is_decided_by(self, campaign: Campaign, tests: [T]) -> Bool {
  every a: List<T> {
    every b: List<T> {
      if every test in tests { a.has(test) == b.has(test) } {
        @is_true(campaign, a) == @is_true(campaign, b)
      }
    }
  }
}

// The campaign has the same state in both, and its condition means the same.
pub spec fn Roster.agrees_on(self, campaign: Campaign, other: Roster<T>) -> Bool {
  @state(campaign) == other.state(campaign) and every passing: List<T> {
    @is_true(campaign, passing) == other.is_true(campaign, passing)
  }
}

pub spec fn Roster.agrees_with(self, other: Roster<T>) -> Bool {
  every campaign: Campaign { @agrees_on(campaign, other) }
}

// Each campaign is active, and has the condition at its place.
pub spec fn Roster.are_all_active(self, compiled: [Condition]) -> Bool {
  @entries.size == compiled.size and every place, entry in @entries.entry_list() {
    entry.value == Entry { condition: compiled[place] }
  }
}

// All that has changed is that tests and groups may have been added.
pub spec fn Roster.has_grown(self, before: Roster<T>) -> Bool {
  @conditions.extends(before.conditions)
    and identical(@entries, before.entries)
    and @agrees_with(before)
}

// All that has changed is this campaign's entry.
pub spec fn Roster.has_set(self, campaign: Campaign, entry: Entry, before: Roster<T>) -> Bool {
  identical(@conditions, before.conditions)
    and @entries.get(campaign) == entry
    and every other: Campaign {
      other == campaign or @entries.get(other) == before.entries.get(other)
    }
}

pub fn Roster.empty() -> Roster<T> { Roster { conditions: LabeledGraph<T>.new(), entries: Map() } }

// Makes an active campaign of each condition, and numbers them from 0.
pub fn Roster.new(take conditions: LabeledGraph<T>, campaigns: [Condition]) -> Roster<T> {
  require campaigns.all(condition => conditions.graph.has(condition))
  claim identical(result.conditions, conditions) and are_numbered(result.entries, campaigns)

  var entries = Map<Campaign, Entry>()
  entries.reserve(campaigns.size)
  for campaign, condition in campaigns { entries[Campaign(campaign)] = Entry { condition } }

  Roster { conditions, entries }
}

pub spec fn are_numbered(entries: Map<Campaign, Entry>, campaigns: [Condition]) -> Bool {
  entries.size == campaigns.size and every at, entry in entries.entry_list() {
    entry.key == at and entry.value == Entry { condition: campaigns[at] }
  }
}

pub fn Roster.state(self, campaign: Campaign) -> State {
  @entries.get(campaign)?.state else :removed
}

// Returns the active and paused campaigns.
pub fn Roster.remaining(self) -> List<Campaign> {
  claim every campaign: Campaign { result.has(campaign) or @state(campaign) == :removed }

  @entries.filter_map((campaign, entry) => if entry.state == :removed { none } else { campaign })
}

pub fn Roster.set(edit self, campaign: Campaign, entry: Entry) {
  require @conditions.graph.has(entry.condition)
  claim @has_set(campaign, entry, old self)

  @entries[campaign] = entry
}

// Returns the roster's own condition that means what one of the source's does.
internal fn Roster.adopt(
  edit self,
  wanted: Condition,
  source: LabeledGraph<T>,
  edit made: Copies,
) -> Condition {
  proved require made.are_right(source, @conditions)
  claim made.are_right(source, @conditions) and is_copy(result, @conditions, wanted, source)
  claim @has_grown(old self)

  made.make(wanted, source, edit @conditions)
}
