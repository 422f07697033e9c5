// Makes the next edition, from just the campaigns that remain. That's how a reordering goes once
// something has changed, and it's cut into pieces as compiling is.
//
// The active campaigns are copied into a new graph and compiled, so the program has only the tests
// that they need. Then the new edition catches up with the paused ones, and with any that have
// changed since. So a change never makes the work start again.

import ../sieve { Test }
import ./bytecode { Campaign }
import ./catalog { Catalog, Outline }
import ./compiler { Draft }
import ./condition { Condition }
import ./copies { Copies }
import ./edition { Edition }
import ./matcher { Matcher }
import ./node_tallies { NodeTallies }
import ./roster { Entry, Roster }

part proofs/renewal

// Roughly how long it takes to copy a campaign or one of its nodes, and to make a patch. These are
// in the compiler's units.
const copy_effort = 10
const patch_effort = 200

pub type Renewal<T: Test> {
  copies: Copies,                 // These are from the current edition's graph to the next one's.
  behind: Set<Campaign> = Set(),  // The campaigns to bring up to date once it's compiled.
  stage: Stage<T>,
}

// The stages of the work, in the order that they're done.
type Stage<T: Test> =
  | copying(Roster<T>, uncopied: List<Campaign>)
  | cataloging(Roster<T>, compiled: List<Condition>, Outline)
  | compiling(Roster<T>, compiled: List<Condition>, Catalog, NodeTallies, Draft)
  | catching_up(Edition<T>)

pub fn Renewal.new(current: Edition<T>) -> Renewal<T> {
  claim result.is_right(current.roster, none)

  var uncopied = current.roster.remaining()
  uncopied.sort()
  uncopied.reverse()
  Renewal { copies: Copies.new(), stage: :copying(Roster<T>.empty(), uncopied) }
}

// Does pieces of the work until it has spent this much effort.
internal fn Renewal.after(take self, effort: Int, current: Edition<T>) -> Renewal<T> {
  proved require @is_right(current.roster, none)
  claim result.is_right(current.roster, none)

  var renewal = self, left = effort
  while left > 0 and not renewal.is_done() {
    renewal.stage =
      (take renewal.stage).after(edit left, current, edit renewal.copies, edit renewal.behind)
  }

  renewal
}

// This has to be called after each change. Once the next edition is catching up, it takes a change
// at once, since it could otherwise fall behind faster than it caught up.
internal fn Renewal.follow_change(edit self, campaign: Campaign, current: Edition<T>) {
  proved require @is_right(current.roster, campaign)
  claim @is_right(current.roster, none)

  if edit @stage is :catching_up(next) {
    next.catch_up(campaign, current, edit @copies)
  } else {
    @behind.add(campaign)
  }
}

pub fn Renewal.is_done(self) -> Bool { @stage is :catching_up(_) and @behind.is_empty() }

internal fn Renewal.finish(take self, current: Edition<T>) -> Edition<T> {
  proved require @is_right(current.roster, none), @is_done()
  claim result.roster.agrees_with(current.roster)

  :catching_up(made) = take @stage else panic("it's done")
  var next = made
  next.take_samples(current, @copies)
  next
}

// Works on one stage until that's over, or there's no effort left.
fn Stage.after(
  take self,
  edit left: Int,
  current: Edition<T>,
  edit made: Copies,
  edit behind: Set<Campaign>,
) -> Stage<T> {
  proved require @is_right(current.roster, made, behind, none)
  claim result.is_right(current.roster, made, behind, none)

  match take self {
    :copying(next, uncopied) =>
      after_copying(next, uncopied, edit left, current.roster, edit made, edit behind)
    :cataloging(next, compiled, :done(catalog)) => {
      left -= catalog.slot_count()
      (known, draft) = (current.samples_for(catalog, made), Draft.new(catalog))
      :compiling(next, compiled, catalog, known, draft)
    }
    :cataloging(next, compiled, outline) => {
      left -= compiled.size + next.conditions.graph.group_count()
      further = outline.after_pass(next.conditions.graph, compiled)
      :cataloging(next, compiled, further)
    }
    :compiling(next, compiled, catalog, known, draft) => {
      var further = draft
      further.advance(catalog, known.sampler.tallies, left)
      if not further.is_done() {
        left = 0
        return :compiling(next, compiled, catalog, known, further)
      }

      left -= catalog.slot_count()
      program = further.finish(catalog)
      running = Matcher.with_program(next.conditions.tests.keys(), catalog, program)
      :catching_up(Edition.renewed(next, compiled, running, known))
    }
    :catching_up(compiled) => {
      var next = compiled
      while left > 0 and not behind.is_empty() {
        invariant every each: Campaign {
          behind.has(each) or next.roster.agrees_on(each, current.roster)
        }

        campaign = behind.key_at(behind.size - 1)
        behind.swap_remove(campaign)
        next.catch_up(campaign, current, edit made)
        left -= if next.roster.state(campaign) == :active { patch_effort } else { 4 * copy_effort }
      }

      :catching_up(next)
    }
  }
}

fn after_copying<T: Test>(
  take next: Roster<T>,
  take uncopied: List<Campaign>,
  edit left: Int,
  current: Roster<T>,
  edit made: Copies,
  edit behind: Set<Campaign>,
) -> Stage<T> {
  proved require Stage.copying(next, uncopied).is_right(current, made, behind, none)
  claim result.is_right(current, made, behind, none)

  while left > 0 {
    invariant Stage.copying(next, uncopied).is_right(current, made, behind, none)

    campaign = uncopied.pop() else {
      compiled = next.entries.map((_, entry) => entry.condition)
      return :cataloging(next, compiled, :start)
    }

    entry = current.entries[campaign]
    nodes_before = made.nodes.size
    if entry.state == :active {
      own = next.adopt(entry.condition, current.conditions, edit made)
      next.set(campaign, Entry { condition: own })
    } else {
      behind.add(campaign)
    }

    left -= copy_effort * (1 + made.nodes.size - nodes_before)
  }

  :copying(next, uncopied)
}
