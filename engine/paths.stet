// Turns campaigns into paths, and the paths into code.
//
// All the paths are planned before any is written, since a leader's rows have to lie together.

import ./bytecode { Address, Campaign, Instruction, Leader, Program, Row }
import ./catalog { Catalog, max_path_size }
import ./estimates { Estimates, max_paths }
import ./gates { Gate, RowGates, gates_per_row, no_gate }
import ./lists { Lists }
import ./need { Need, Truths }
import ./order

part proofs/planning

// Checking this many rows' gates takes no longer than calling a group that would lead them.
const max_unled_rows = 128

// How many more needs a path may get, and how many paths it may become.
type Room { needs: Int, paths: Int }

// If it's forked, the leader is an "or" of tests. Then each of those has a row for the same code.
type Path { campaign: Campaign, leader: Need, is_forked: Bool }

pub type Paths {
  paths: List<Path> = [],
  rests: Lists<Need> = Lists.new(),  // What each path needs after its leader, as a stack.
  stack: List<Need> = [],            // The same, for the path that's being planned.

  // For each need, how many rows it leads. Once they're laid out, it's where the next one goes.
  rows: List<u32>,

  // For each need, how many of the rows that an average request opens have it after their leaders.
  demand: List<F32>,
  gate_of: List<Gate> = [],
  pub readonly is_called: List<Bool>,  // Whether some branch needs each slot.
}

pub fn Paths.new(catalog: Catalog) -> Paths {
  claim result.are_counted(catalog) and result.size() == 0

  var paths = Paths {
    rows: List.filled(catalog.slot_count() * 2, u32(0)),
    demand: List.filled(catalog.slot_count() * 2, F32(0)),
    is_called: List.filled(catalog.slot_count(), false),
  }

  // Otherwise these would move as they grew, and some request would wait while they were copied.
  room = catalog.campaign_count() + catalog.campaign_count() / 4
  paths.paths.reserve_exact(room)
  paths.rests.reserve(room, catalog.campaign_need_count())
  paths
}

pub fn Paths.count(self) -> Size { @paths.size }

pub fn Paths.plan(edit self, campaign: Campaign, catalog: Catalog, estimates: Estimates) {
  proved require @are_counted(catalog)
  claim @are_counted(catalog) and campaign < catalog.campaigns.all.size
  claim @have_added(old self, campaign, catalog.campaigns.all[campaign], catalog)

  @stack.clear()
  order.push_needs(edit @stack, campaign, catalog, estimates)
  room = Room { needs: max_path_size - @stack.size, paths: max_paths }
  @plan_from(@pop(), campaign, room, catalog, estimates)
}

// Gives each leader its block of rows, and chooses the gates. All the campaigns have to be planned
// first.
pub fn Paths.lay_out(edit self, edit program: Program, catalog: Catalog, estimates: Estimates) {
  var leaders = List<Need>()
  for number, rows in @rows {
    if rows > 0 { leaders.push(Need { number: u32(number) }) }
  }

  for need in leaders {
    if @leads_few(need, catalog) { @demand[need.number] += F32(@rows[need.number]) }
  }

  @gate_of = program.gates.choose(@demand.take(), catalog, estimates)
  var row_count: u32 = 0
  leaders.retain(need => {
    if not @leads_few(need, catalog) or @gate_of[need.number] == no_gate { return true }
    row_count = @place_rows(need, row_count).end
    false
  })

  program.unled_rows = row_count
  for need in leaders {
    leader = @place_rows(need, row_count)
    row_count = leader.end
    slot = need.slot()
    if need.is_negated() or catalog.is_group(slot) or not catalog.inputs_of(slot).is_empty() {
      program.other_leaders.push(leader)
      @is_called[slot] = true
    } else {
      program.scanned.push(leader)
    }
  }

  program.make_rows(row_count)
  program.routines = List.filled(catalog.slot_count() - catalog.test_count, Address(0))
  program.code.reserve_exact(@rests.items.size + @paths.size + @paths.size / 4)
}

pub fn Paths.write_path(edit self, index: Size, edit program: Program, catalog: Catalog) {
  path = @paths[index]
  is_unled = (not path.is_forked) & (@rows[path.leader.number] < program.unled_rows)
  var gates: RowGates = if is_unled { @gate_of[path.leader.number] } else { no_gate }
  var gate_count = Int(is_unled)

  start = Address(program.code.size)
  var has_too_many = false
  for need in reverse @rests.get(index) {
    gate = @gate_of[need.number]
    if gate != no_gate and gate_count < gates_per_row {
      gates = (gates << 8) | gate
      gate_count += 1
    } else {
      program.code.push(Instruction.branch(need))
      @is_called[need.slot()] = true
      has_too_many = has_too_many | (gate != no_gate)
    }
  }

  if has_too_many { gates = @combine_gates(gates, start, edit program) }

  var target = Row.accept(path.campaign)
  if program.code.size > start {
    program.code.push(Instruction.accept(path.campaign))
    target = Row.jump(start)
  }

  path.for_each_leader(catalog, leader => {
    row = @rows[leader.number]
    program.rows[row] = target
    program.gates.set_row(row, gates)
    @rows[leader.number] = row + 1
  })
}

// Routines have to be written after the paths, from the last group to the first.
pub fn Paths.write_routine(
  edit self,
  group: Size,
  edit program: Program,
  catalog: Catalog,
  estimates: Estimates,
) {
  @stack.clear()
  order.push_parts(edit @stack, group, catalog, estimates)
  for need in @stack { @is_called[need.slot()] = true }
  program.routines[group - catalog.test_count] = program.add_code(@stack)
}

// Adds paths that between them need `first` and then what's on the stack. A group at the front is
// taken apart if there's room, since its parts are likelier to be shared than it is.
fn Paths.plan_from(
  edit self,
  first: Need,
  campaign: Campaign,
  room: Room,
  catalog: Catalog,
  estimates: Estimates,
) {
  proved require @are_counted(catalog)
  claim @are_counted(catalog) and @stack == old @stack
  claim @have_added(old self, campaign, old @stack + [first], catalog)

  parts = catalog.parts_of(first.slot())
  if not first.is_negated() and 1 < parts.size <= room.needs {
    size_before = @stack.size
    order.push_parts(edit @stack, first.slot(), catalog, estimates)

    // allow(may-not-terminate): each level has less room than the one above.
    @plan_from(
      @pop(),
      campaign,
      Room { ..room, needs: room.needs - parts.size },
      catalog,
      estimates,
    )
    @stack.truncate(size_before)
  } else if not 1 < parts.size <= room.paths or not estimates.is_worth_forking(first) {
    @add(Path { campaign, leader: first, is_forked: false }, catalog, estimates)
  } else if catalog.has_only_tests(first.slot()) {
    @add(Path { campaign, leader: first, is_forked: true }, catalog, estimates)
  } else {
    share = Room { ..room, paths: room.paths / parts.size }
    for at, part in parts {
      invariant @are_counted(catalog) and @stack == old @stack
      invariant every truths: Truths {
        every each: Campaign {
          if catalog.allows(truths) {
            @lead_to(each, @size(), truths)
              == ((old self).lead_to(each, (old self).size(), truths)
                or (each == campaign
                  and truths.meets_all(@stack)
                  and not truths.meets_all(parts[..at])))
          }
        }
      }

      @plan_from(part.negated(), campaign, share, catalog, estimates)
    }
  }
}

// Moves the gates that are still branches, in the code from `start` on, into a row that's full.
fn Paths.combine_gates(self, row: RowGates, start: Address, edit program: Program) -> RowGates {
  branches = program.code[start..].list()
  gates = row.le_bytes().list() + branches.map(branch => @gate_of[branch.need().number])
  combined = program.gates.combine(gates.filter(gate => gate != no_gate)) else return row
  program.code.truncate(start)
  program.code.extend(branches.filter(branch => @gate_of[branch.need().number] == no_gate))
  combined
}

fn Paths.leads_few(self, need: Need, catalog: Catalog) -> Bool {
  catalog.is_group(need.slot()) and @rows[need.number] <= max_unled_rows
}

fn Paths.place_rows(edit self, need: Need, start: u32) -> Leader {
  Leader { need, start, end: start + replace(edit @rows[need.number], start) }
}

fn Paths.pop(edit self) -> Need { @stack.pop() else panic("a need was just pushed") }

fn Paths.add(edit self, path: Path, catalog: Catalog, estimates: Estimates) {
  proved require @are_counted(catalog), path.is_valid(catalog)
  claim @are_counted(catalog)
  claim @have_added(old self, path.campaign, old @stack + [path.leader], catalog)

  @paths.push(path)
  @rests.push(@stack)
  chance = estimates.chance_of(path.leader)
  for need in @stack { @demand[need.number] += chance }
  path.count_rows(edit @rows, catalog)
  prove leaders_of(@paths, catalog) == leaders_of(old @paths, catalog) + path.leaders(catalog)
}

inline fn Path.count_rows(self, edit rows: [u32], catalog: Catalog) {
  claim every need: Need {
    rows_of(rows, need) == rows_of(old rows, need) + @leaders(catalog).count_of(need)
  }

  if not @is_forked {
    rows[@leader.number] += 1
    return
  }

  for at, part in catalog.inputs_of(@leader.slot()) {
    invariant every need: Need {
      rows_of(rows, need) == rows_of(old rows, need) + @leaders(catalog)[..at].count_of(need)
    }

    rows[part.negated().number] += 1
  }
}

inline fn Path.for_each_leader(self, catalog: Catalog, visit: fn(Need)) {
  if not @is_forked { return visit(@leader) }
  for part in catalog.inputs_of(@leader.slot()) { visit(part.negated()) }
}
