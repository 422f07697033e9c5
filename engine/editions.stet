// Keeps the current edition, and replaces it when a reordering follows a change.

import ../sieve { Test }
import ./bytecode { Campaign }
import ./condition { Condition }
import ./conditions { Conditions }
import ./edition { Edition }
import ./history { Outcome }
import ./renewal { Renewal }
import ./roster { Entry }

pub type Editions<T: Test> {
  pub readonly current: Edition<T>,
  has_changed: Bool = false,  // Whether a campaign has, since the latest renewal began.
}

pub fn Editions.new(take first: Edition<T>) -> Editions<T> { Editions { current: first } }

pub inline fn Editions.run(edit self, run: fn(T) -> Outcome) -> List<Campaign> { @current.run(run) }

pub fn Editions.adopt(edit self, wanted: Condition, source: Conditions<T>) -> Condition {
  @current.adopt(wanted, source)
}

pub fn Editions.set(edit self, campaign: Campaign, entry: Entry) {
  @current.set(campaign, entry)
  @has_changed = true
}

pub fn Editions.reorder(edit self) {
  if not @has_changed { return @current.reorder() }

  @has_changed = false
  @current = Renewal.new(@current).after(Int.max_value(), @current).finish(@current)
}

// Does some of a reordering, and returns true if that finished it.
pub fn Editions.continue_reordering(edit self, effort: Int) -> Bool {
  @current.continue_reordering(effort)
}
