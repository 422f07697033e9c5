// Turns campaigns into paths, and counts the rows that those will take.
//
// All the paths are planned before any is written, since a leader's rows have to lie together.

import ./bytecode { Campaign }
import ./catalog { Catalog, max_path_size }
import ./compiled_order
import ./estimates { Estimates }
import ./forks { Allowance }
import ./lists { Lists }
import ./need { Need, Truths }
import ./path { Path, are_counts, leaders_of }

part proofs/plan

// The planner calls itself for each level of nesting, so it only looks this deep for leaders.
const max_levels = 64

// How many more needs a path may get, how far it may fork, and how much deeper its leader may be.
type Room { needs: Int, allowance: Allowance, levels: Int = max_levels }

// Each of these has an item for each need.
pub data RowCounts {
  led: List<u32> = [],  // How many rows it leads.

  // How many of the rows that an average request opens have it after their leaders. A costly need
  // only counts the rows that get as far as it.
  demand: List<F32> = [],
}

pub type Plan {
  pub readonly paths: List<Path> = [],
  pub readonly rests: Lists<Need> = Lists.new(),  // What each needs after its leader, as a stack.
  stack: List<Need> = [],                         // The same, for the path that's being planned.
  counts: RowCounts,
}

pub fn Plan.new(catalog: Catalog) -> Plan {
  claim result.is_counted(catalog) and result.count() == 0

  need_count = catalog.slot_count() * 2
  var made = Plan {
    counts: RowCounts {
      led: List.filled(need_count, u32(0)),
      demand: List.filled(need_count, F32(0)),
    },
  }

  // Otherwise these would move as they grew, and some request would wait while they were copied.
  room = catalog.campaign_count() + catalog.campaign_count() / 4
  made.paths.reserve_exact(room)
  made.rests.reserve(room, catalog.campaign_need_count())
  made
}

pub fn Plan.count(self) -> Size { @paths.size }

internal fn Plan.add_campaign(
  edit self,
  campaign: Campaign,
  catalog: Catalog,
  estimates: Estimates,
) {
  proved require @is_counted(catalog)
  claim @is_counted(catalog) and campaign < catalog.campaigns.all.size
  claim @has_added(old self, campaign, catalog.campaigns.all[campaign], catalog)

  @stack.clear()
  compiled_order.push_needs(edit @stack, campaign, catalog, estimates)
  room = Room { needs: max_path_size - @stack.size, allowance: Allowance.for_campaign() }
  start = @paths.size
  @plan_from(@pop(), campaign, room, catalog, estimates)
  forks.call_repeated_lists(edit @paths, start, catalog)
  @count_rows(start, catalog)
}

// No more campaigns can be added after this.
pub fn Plan.take_counts(edit self) -> RowCounts {
  claim result.led == old @counts.led

  replace(edit @counts, RowCounts {})
}

// Adds paths that between them need `first` and then what's on the stack. A group at the front is
// taken apart if there's room, since its parts are likelier to be shared than it is.
fn Plan.plan_from(
  edit self,
  first: Need,
  campaign: Campaign,
  room: Room,
  catalog: Catalog,
  estimates: Estimates,
) {
  proved require @is_valid(catalog)
  claim @is_valid(catalog) and (old @paths).is_prefix_of(@paths) and @stack == old @stack
  claim @has_added(old self, campaign, old @stack + [first], catalog)

  parts = catalog.parts_of(first.slot())
  if not first.is_negated() and 1 < parts.size <= room.needs {
    size_before = @stack.size
    compiled_order.push_parts(edit @stack, first.slot(), catalog, estimates)

    // allow(may-not-terminate): each level has less room than the one above.
    @plan_from(
      @pop(),
      campaign,
      Room { ..room, needs: room.needs - parts.size },
      catalog,
      estimates,
    )
    @stack.truncate(size_before)
  } else if room.levels > 0 and estimates.leading_part(first) is some(at) {
    // It's too long to copy, so it's called, but only once its first part is met.
    @stack.push(first)
    @plan_from(parts[at], campaign, Room { ..room, levels: room.levels - 1 }, catalog, estimates)
    _ = @pop()
  } else {
    choice = forks.choose(first, room.allowance, room.levels > 0, catalog, estimates)
    if choice is not :fork_into_paths {
      is_forked = choice is :fork_into_rows
      return @add_path(Path { campaign, leader: first, is_forked }, catalog, estimates)
    }

    allowance = room.allowance.divided_among(parts.size)
    share = Room { ..room, allowance, levels: room.levels - 1 }
    for at, part in parts {
      invariant every truths: Truths {
        every each: Campaign {
          if catalog.allows(truths) {
            @leads_to(each, @count(), truths)
              == ((old self).leads_to(each, (old self).count(), truths)
                or (each == campaign
                  and truths.meets_all(@stack)
                  and not truths.meets_all(parts[..at])))
          }
        }
      }

      @plan_from(part.negated(), campaign, share, catalog, estimates)
    }
  }
}

fn Plan.pop(edit self) -> Need { @stack.pop() else panic("a need was just pushed") }

fn Plan.add_path(edit self, path: Path, catalog: Catalog, estimates: Estimates) {
  proved require @is_valid(catalog), path.is_valid(catalog)
  claim @is_valid(catalog) and @paths == old @paths + [path]
  claim @has_added(old self, path.campaign, old @stack + [path.leader], catalog)

  @paths.push(path)
  @rests.push(@stack)
  chance = estimates.chance_of(path.leader)
  var reach = chance
  for _, need in reverse @stack {
    @counts.demand[need.number] += if estimates.is_costly(need.slot()) { reach } else { chance }
    reach *= estimates.chance_of(need)
  }
}

// Counts the rows of one campaign's paths, which are those from `start` on.
inline fn Plan.count_rows(edit self, start: Size, catalog: Catalog) {
  proved require @is_valid(catalog), start <= @paths.size
  proved require are_counts(@counts.led, leaders_of(@paths[..start], catalog))
  claim @is_counted(catalog)

  for at in start..@paths.size {
    invariant are_counts(@counts.led, leaders_of(@paths[..at], catalog))

    @paths[at].count_rows(edit @counts.led, catalog)
  }
}
