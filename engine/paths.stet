// Turns campaigns into paths, and the paths into code.
//
// All the paths are planned before any is written, since a leader's rows have to lie together.

import ./bytecode { Address, Campaign, Leader, Program }
import ./catalog { Catalog, max_path_size }
import ./estimates { Estimates, max_paths }
import ./lists { Lists }
import ./need { Need }
import ./order

// How many more needs a path may get, and how many paths it may become.
type Room { needs: Int, paths: Int }

// If it's forked, the leader is an "or" of tests. Then each of those has a row for the same code.
type Path { campaign: Campaign, leader: Need, is_forked: Bool }

pub type Paths {
  paths: List<Path> = [],
  rests: Lists<Need> = Lists.new(),  // What each path needs after its leader, as a stack.
  stack: List<Need> = [],            // The same, for the path that's being planned.

  // For each need, how many rows it leads. Once they're laid out, it's where the next one goes.
  rows: List<u32>,
  pub readonly is_called: List<Bool>,  // Whether some branch needs each slot.
}

pub fn Paths.new(catalog: Catalog) -> Paths {
  var paths = Paths {
    rows: List.filled(catalog.slot_count() * 2, u32(0)),
    is_called: List.filled(catalog.slot_count(), false),
  }

  // Otherwise these would move as they grew, and some request would wait while they were copied.
  room = catalog.campaign_count() + catalog.campaign_count() / 4
  paths.paths.reserve_exact(room)
  paths.rests.reserve(room, catalog.campaign_need_count())
  paths
}

pub fn Paths.count(self) -> Size { @paths.size }

pub fn Paths.plan(edit self, campaign: Campaign, catalog: Catalog, estimates: Estimates) {
  @stack.clear()
  order.push_needs(edit @stack, campaign, catalog, estimates)
  room = Room { needs: max_path_size - @stack.size, paths: max_paths }
  @plan_from(@pop(), campaign, room, catalog, estimates)
}

// Gives each leader its block of rows. All the campaigns have to be planned first.
pub fn Paths.lay_out(edit self, edit program: Program, catalog: Catalog) {
  var start: u32 = 0
  for number, edit rows in @rows {
    if rows == 0 { continue }
    need = Need { number: u32(number) }
    leader = Leader { need, start, end: start + rows }
    (rows, start) = (leader.start, leader.end)

    slot = need.slot()
    if need.is_negated() or catalog.is_group(slot) or not catalog.inputs_of(slot).is_empty() {
      program.other_leaders.push(leader)
      @is_called[slot] = true
    } else {
      program.scanned.push(leader)
    }
  }

  program.rows = List.filled(start, Address(0))
  program.routines = List.filled(catalog.slot_count() - catalog.test_count, Address(0))
  program.code.reserve_exact(@rests.items.size + @paths.size + @paths.size / 4)
}

pub fn Paths.write_path(edit self, index: Size, edit program: Program, catalog: Catalog) {
  path = @paths[index]
  rest = @rests.get(index)
  for need in rest { @is_called[need.slot()] = true }
  address = program.add_code(rest, path.campaign)
  path.for_each_leader(catalog, leader => {
    program.rows[@rows[leader.number]] = address
    @rows[leader.number] += 1
  })
}

// Routines have to be written after the paths, from the last group to the first.
pub fn Paths.write_routine(
  edit self,
  group: Size,
  edit program: Program,
  catalog: Catalog,
  estimates: Estimates,
) {
  @stack.clear()
  order.push_parts(edit @stack, group, catalog, estimates)
  for need in @stack { @is_called[need.slot()] = true }
  program.routines[group - catalog.test_count] = program.add_code(@stack)
}

// Adds paths that between them need `first` and then what's on the stack. A group at the front is
// taken apart if there's room, since its parts are likelier to be shared than it is.
fn Paths.plan_from(
  edit self,
  first: Need,
  campaign: Campaign,
  room: Room,
  catalog: Catalog,
  estimates: Estimates,
) {
  parts = catalog.parts_of(first.slot())
  if not first.is_negated() and 1 < parts.size <= room.needs {
    size_before = @stack.size
    order.push_parts(edit @stack, first.slot(), catalog, estimates)

    // allow(may-not-terminate): each level has less room than the one above.
    @plan_from(
      @pop(),
      campaign,
      Room { ..room, needs: room.needs - parts.size },
      catalog,
      estimates,
    )
    @stack.truncate(size_before)
  } else if parts.size > room.paths or not estimates.is_worth_forking(first, catalog) {
    @add(Path { campaign, leader: first, is_forked: false }, catalog)
  } else if catalog.has_only_tests(first.slot()) {
    @add(Path { campaign, leader: first, is_forked: true }, catalog)
  } else {
    share = Room { ..room, paths: room.paths / parts.size }
    for part in parts {
      @plan_from(part.negated(), campaign, share, catalog, estimates)
    }
  }
}

fn Paths.pop(edit self) -> Need { @stack.pop() else panic("a need was just pushed") }

fn Paths.add(edit self, path: Path, catalog: Catalog) {
  @paths.push(path)
  @rests.push(@stack)
  path.for_each_leader(catalog, leader => { @rows[leader.number] += 1 })
}

inline fn Path.for_each_leader(self, catalog: Catalog, visit: fn(Need)) {
  if not @is_forked { return visit(@leader) }
  for part in catalog.inputs_of(@leader.slot()) { visit(part.negated()) }
}
