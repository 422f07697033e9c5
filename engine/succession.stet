// Keeps the current edition, and replaces it when a reordering follows a change.

import ../sieve { Test }
import ./bytecode { Campaign }
import ./condition { Condition }
import ./copies { is_copy }
import ./edition { Edition }
import ./history { History, Outcome }
import ./labeled_graph { LabeledGraph }
import ./renewal { Renewal }
import ./report { Report }
import ./roster { Entry }

pub type Succession<T: Test> {
  pub readonly current: Edition<T>,
  renewal: Renewal<T>? = none,
  has_changed: Bool = false,  // Whether a campaign has, since the latest renewal began.
}
  claim if @renewal is some(renewal) { renewal.is_right(@current.roster, none) }

pub fn Succession.new(take first: Edition<T>) -> Succession<T> { Succession { current: first } }

pub inline fn Succession.run(edit self, run: fn(T) -> Outcome) -> List<Campaign> {
  claim @current.has_matched(result) and identical(@current.roster, old @current.roster)

  // `Machine.runs` says why this matters. It's repeated here and below so that the same claims in
  // sieve.stet are quick to prove.
  claim History.start_request.calls.size == 1 except [run]

  @current.run(run)
}

// Runs a request, and also says how each of these tests did on it.
pub fn Succession.run_with_report(
  edit self,
  tests: [T],
  run: fn(T) -> Outcome,
) -> (List<Campaign>, Report<T>) {
  claim @current.has_matched(result.0) and identical(@current.roster, old @current.roster)
  claim result.1.is_right(tests, @current.runs())
  claim History.start_request.calls.size == 1 except [run]

  matches = @current.run(run)
  (matches, @current.report(tests, run))
}

pub fn Succession.adopt(edit self, wanted: Condition, source: LabeledGraph<T>) -> Condition {
  claim @current.roster.has_grown(old @current.roster)
  claim is_copy(result, @current.roster.conditions, wanted, source)

  @current.adopt(wanted, source)
}

pub fn Succession.set(edit self, campaign: Campaign, entry: Entry) {
  claim @current.roster.has_set(campaign, entry, old @current.roster)

  @current.set(campaign, entry)
  @has_changed = true
  if edit @renewal is some(renewal) { renewal.follow_change(campaign, @current) }
}

pub fn Succession.reorder(edit self) {
  claim @current.roster.agrees_with(old @current.roster)

  if not @has_changed and @renewal is none { return @current.reorder() }

  // One that's under way may be out of date, so it starts again.
  @renewal = none
  _ = @continue_renewal(Int.max_value())
}

// Does one request's share of a reordering, and returns true if that finished it.
pub fn Succession.continue_reordering(edit self) -> Bool {
  claim @current.roster.agrees_with(old @current.roster)

  effort = @effort_per_request()
  if @renewal is not none or (@has_changed and not @current.is_reordering()) {
    @continue_renewal(effort)
  } else {
    @current.continue_reordering(effort)
  }
}

// Returns true if that finished it.
fn Succession.continue_renewal(edit self, effort: Int) -> Bool {
  claim @current.roster.agrees_with(old @current.roster)

  if @renewal is none { @has_changed = false }
  renewal = (@renewal.take() else Renewal.new(@current)).after(effort, @current)
  is_done = renewal.is_done()
  if is_done { @current = renewal.finish(@current) } else { @renewal = renewal }
  is_done
}

// This grows with the campaigns and the patches, as the request's own cost does. So a larger
// machine takes no more requests to reorder, and one that has had many changes takes fewer.
fn Succession.effort_per_request(self) -> Int {
  max(320, @current.roster.entries.size / 64) + @current.patch_count()
}
