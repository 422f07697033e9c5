// Turns campaigns into paths, and the paths into code.
//
// All the paths are planned before any is written, since a leader's rows have to lie together.

import ./bytecode {
  Address, Campaign, Instruction, Leader, Program, Row, are_branches, are_taken, can_be_scanned,
  is_closed,
}
import ./catalog { Catalog, max_path_size }
import ./compiled_order
import ./estimates { Estimates }
import ./forks { Allowance }
import ./gates { Gate, Gates, RowGates, gates_in, gates_per_row, no_gate }
import ./lists { Lists }
import ./need { Need, Slot, Truths }
import ./path { Path, leaders_of, rows_of }
import ./sampler { Rota }

part proofs/planning, proofs/writing

// Checking this many rows' gates takes no longer than calling a group that would lead them.
const max_unled_rows = 128

// The planner calls itself for each level of nesting, so it only looks this deep for leaders.
const max_levels = 64

// How many more needs a path may get, how far it may fork, and how much deeper its leader may be.
type Room { needs: Int, allowance: Allowance, levels: Int = max_levels }

pub type Paths {
  paths: List<Path> = [],
  rests: Lists<Need> = Lists.new(),  // What each path needs after its leader, as a stack.
  stack: List<Need> = [],            // The same, for the path that's being planned.

  // For each need, how many rows it leads. Once they're laid out, it's where the next one goes.
  rows: List<u32>,

  // For each need, how many of the rows that an average request opens have it after their leaders.
  // A costly need only counts the rows that get as far as it.
  demand: List<F32>,
  gate_of: List<Gate> = [],
  pub readonly is_called: List<Bool>,  // Whether some branch or sample needs each slot.

  owners: ProofOnly<List<Need>> = proof_only([]),   // The leader of each row that's laid out.
  waiting: ProofOnly<List<Need>> = proof_only([]),  // The leader of each row that's still to fill.
}

pub fn Paths.new(catalog: Catalog) -> Paths {
  claim result.are_counted(catalog) and result.count() == 0
  claim result.is_called.size == catalog.inputs.all.size

  var paths = Paths {
    rows: List.filled(catalog.slot_count() * 2, u32(0)),
    demand: List.filled(catalog.slot_count() * 2, F32(0)),
    is_called: List.filled(catalog.slot_count(), false),
  }

  // Otherwise these would move as they grew, and some request would wait while they were copied.
  room = catalog.campaign_count() + catalog.campaign_count() / 4
  paths.paths.reserve_exact(room)
  paths.rests.reserve(room, catalog.campaign_need_count())
  paths
}

pub fn Paths.count(self) -> Size { @paths.size }

internal fn Paths.plan(edit self, campaign: Campaign, catalog: Catalog, estimates: Estimates) {
  proved require @are_counted(catalog)
  claim @are_counted(catalog) and campaign < catalog.campaigns.all.size
  claim @have_added(old self, campaign, catalog.campaigns.all[campaign], catalog)

  @stack.clear()
  compiled_order.push_needs(edit @stack, campaign, catalog, estimates)
  room = Room { needs: max_path_size - @stack.size, allowance: Allowance.for_campaign() }
  start = @paths.size
  @plan_from(@pop(), campaign, room, catalog, estimates)
  forks.call_repeated_lists(edit @paths, start, catalog)
  @count_rows(start, catalog)
}

// Gives each leader its block of rows, and chooses the gates. All the campaigns have to be planned
// first.
internal fn Paths.lay_out(
  edit self,
  edit program: Program,
  take rota: Rota,
  catalog: Catalog,
  estimates: Estimates,
) {
  proved require @are_counted(catalog), program.is_empty()
  claim @are_written(0, program, catalog)

  @owners = proof_only([])
  @waiting = proof_only(leaders_of(@paths, catalog))
  leaders = needs_with_rows(@rows)
  for need in leaders {
    if @leads_few(need, catalog) { @demand[need.number] += F32(@rows[need.number]) }
  }

  @gate_of = program.gates.choose(@demand.take(), catalog, estimates)
  (unled_rows, others) = @place_unled(leaders, catalog)
  program.unled_rows = unled_rows
  row_count = @place_led(others, edit program, catalog)
  program.rota = rota
  mark_all(edit @is_called, program.rota.groups)

  program.make_rows(row_count)
  program.routines = List.filled(catalog.slot_count() - catalog.test_count, Address(0))
  program.code.reserve_exact(@rests.items.size + @paths.size + @paths.size / 4)
}

internal fn Paths.write_path(edit self, index: Size, edit program: Program, catalog: Catalog) {
  proved require @are_written(index, program, catalog)
  claim @are_written(index + 1, program, catalog)

  path = @paths[index]
  spec later = leaders_of(@paths[index + 1..], catalog)
  prove @paths[index..] == [path] + @paths[index + 1..]
  prove @waiting == path.leaders(catalog) + later

  is_unled = (not path.is_forked) & (@rows[path.leader.number] < program.unled_rows)
  first_gate = if is_unled { @gate_of[path.leader.number] } else { no_gate }
  (target, gates) = @write_rest(index, first_gate, edit program)
  proof filled_rows_are_unchanged(self, program, old self, old program, catalog)
  if path.is_forked {
    @fill_forked_rows(catalog.inputs_of(path.leader.slot()), target, gates, edit program, catalog)
  } else {
    @fill_row(path.leader, target, gates, edit program, catalog)
  }
}

// Routines have to be written after the paths, from the last group to the first.
internal fn Paths.write_routine(
  edit self,
  group: Size,
  edit program: Program,
  catalog: Catalog,
  estimates: Estimates,
) {
  proved require @are_written(@count(), program, catalog),
    @have_routines(group + 1, program, catalog)
  claim @are_written(@count(), program, catalog) and @have_routines(group, program, catalog)

  @stack.clear()
  compiled_order.push_parts(edit @stack, group, catalog, estimates)
  for at, need in @stack {
    invariant every done in 0..at { is_marked(@is_called, @stack[done].slot()) }
    invariant every slot in group..@is_called.size { @is_called[slot] == (old @is_called)[slot] }

    @is_called[need.slot()] = true
  }

  program.routines[group - catalog.test_count] = program.add_code(@stack)
  proof filled_rows_are_unchanged(self, program, old self, old program, catalog)
  proof bytecode.later_code_changes_nothing(old program.code, program.code)
}

// Adds paths that between them need `first` and then what's on the stack. A group at the front is
// taken apart if there's room, since its parts are likelier to be shared than it is.
fn Paths.plan_from(
  edit self,
  first: Need,
  campaign: Campaign,
  room: Room,
  catalog: Catalog,
  estimates: Estimates,
) {
  proved require @are_valid(catalog)
  claim @are_valid(catalog) and (old @paths).is_prefix_of(@paths) and @stack == old @stack
  claim @have_added(old self, campaign, old @stack + [first], catalog)

  parts = catalog.parts_of(first.slot())
  if not first.is_negated() and 1 < parts.size <= room.needs {
    size_before = @stack.size
    compiled_order.push_parts(edit @stack, first.slot(), catalog, estimates)

    // allow(may-not-terminate): each level has less room than the one above.
    @plan_from(
      @pop(),
      campaign,
      Room { ..room, needs: room.needs - parts.size },
      catalog,
      estimates,
    )
    @stack.truncate(size_before)
  } else if room.levels > 0 and estimates.leading_part(first) is some(at) {
    // It's too long to copy, so it's called, but only once its first part is met.
    @stack.push(first)
    @plan_from(parts[at], campaign, Room { ..room, levels: room.levels - 1 }, catalog, estimates)
    _ = @pop()
  } else {
    choice = forks.choose(first, room.allowance, room.levels > 0, catalog, estimates)
    if choice is not :fork_into_paths {
      is_forked = choice is :fork_into_rows
      return @add(Path { campaign, leader: first, is_forked }, catalog, estimates)
    }

    allowance = room.allowance.divided_among(parts.size)
    share = Room { ..room, allowance, levels: room.levels - 1 }
    for at, part in parts {
      invariant every truths: Truths {
        every each: Campaign {
          if catalog.allows(truths) {
            @lead_to(each, @count(), truths)
              == ((old self).lead_to(each, (old self).count(), truths)
                or (each == campaign
                  and truths.meets_all(@stack)
                  and not truths.meets_all(parts[..at])))
          }
        }
      }

      @plan_from(part.negated(), campaign, share, catalog, estimates)
    }
  }
}

// Turns what a path needs after its leader into a row's gates, and code for it to jump to.
inline fn Paths.write_rest(
  edit self,
  index: Size,
  first_gate: Gate,
  edit program: Program,
) -> (Row, RowGates) {
  proved require index < @paths.size,
    index < @rests.all.size,
    first_gate <= program.gates.chosen.size
  proved require program.gates.is_numbered(), program.gates.are_gates_of_needs(@gate_of)
  proved require is_closed(program.code), marks_branches(@is_called, program.code)
  claim extends(program, old program) and is_complete(result.0, gates_in(result.1), program)
  claim keeps_marks(@is_called, old @is_called) and marks_branches(@is_called, program.code)
  claim every truths: Truths {
    is_met = (old program).gates.is_open(first_gate, truths) and truths.meets_all(@rests.all[index])
    accepted_with(result.0, result.1, program, truths)
      == if is_met { @paths[index].campaign } else { none }
  }

  start = Address(program.code.size)
  var (gates, has_too_many) = write_branches(
    @rests.get(index),
    first_gate,
    @gate_of,
    program.gates,
    edit program.code,
    edit @is_called,
  )
  if has_too_many {
    gates = @combine_gates(gates, start, edit program.gates, edit program.code)
  }

  campaign = @paths[index].campaign
  if program.code.size == start { return (Row.accept(campaign), gates) }

  program.code.push(Instruction.accept(campaign))
  proof bytecode.branches_need_all(program.code, start, program.code.size - 1)
  (Row.jump(start), gates)
}

// Adds a branch for each need that can't be one of the row's gates. Returns those gates, and
// whether any more were left as branches.
inline fn write_branches(
  stack: [Need],
  first_gate: Gate,
  gate_of: [Gate],
  gates: Gates,
  edit code: List<Instruction>,
  edit is_called: [Bool],
) -> (RowGates, Bool) {
  spec start = old code.size
  proved require gates.are_gates_of_needs(gate_of), first_gate <= gates.chosen.size
  proved require marks_branches(is_called, code)
  claim (old code).is_prefix_of(code) and are_branches(code[start..])
  claim keeps_marks(is_called, old is_called) and marks_branches(is_called, code)
  claim every gate in gates_in(result.0) { gate <= gates.chosen.size }
  claim every truths: Truths {
    gets_through(gates, result.0, code[start..], truths)
      == (gates.is_open(first_gate, truths) and truths.meets_all(stack))
  }

  var row: RowGates = first_gate, gate_count = Int(first_gate != no_gate), has_too_many = false
  for at, need in reverse stack {
    invariant keeps_marks(is_called, old is_called) and marks_branches(is_called, code)

    // The row's unused bytes are 0, so shifting in another gate never pushes one out.
    invariant every k in 0..gates_per_row {
      gates_in(row)[k] <= if k < gate_count { gates.chosen.size } else { 0 }
    }

    invariant every truths: Truths {
      gets_through(gates, row, code[start..], truths)
        == (gates.is_open(first_gate, truths) and truths.meets_all(stack[at..]))
    }

    gate = gate_of[need.number]
    if gate != no_gate and gate_count < gates_per_row {
      row = with_gate(row, gate)
      gate_count += 1
    } else {
      code.push(Instruction.branch(need))
      is_called[need.slot()] = true
      has_too_many = has_too_many | (gate != no_gate)
    }
  }

  (row, has_too_many)
}

inline fn with_gate(row: RowGates, gate: Gate) -> RowGates {
  claim gates_in(result) == [Int(gate)] + gates_in(row)[..gates_per_row - 1]

  (row << 8) | gate
}

// Fills the next of a leader's rows.
inline fn Paths.fill_row(
  edit self,
  leader: Need,
  target: Row,
  gates: RowGates,
  edit program: Program,
  catalog: Catalog,
) {
  spec is_unled = rows_of(old @rows, leader) < old program.unled_rows
  proved require @are_laid_out(program, catalog), is_complete(target, gates_in(gates), program)
  proved require @waiting.first() == leader
  claim @are_laid_out(program, catalog) and @waiting == (old @waiting)[1..]
  claim if is_unled { can_be_unled(leader, @gate_of, catalog) }
  claim every truths: Truths {
    every campaign: Campaign {
      @filled_rows_accept(campaign, program, truths)
        == ((old self).filled_rows_accept(campaign, old program, truths)
          or ((is_unled or truths.meets(leader))
            and accepted_with(target, gates, old program, truths) == campaign))
    }
  }

  row = @rows[leader.number]
  prove row < @owners.size and @owners[row] == leader
  program.rows[row] = target
  program.gates.set_row(row, gates)
  @rows[leader.number] = row + 1
  @waiting = proof_only(@waiting[1..])

  prove every truths: Truths {
    every other in 0..@owners.size {
      other == row or program.accepted_by(other, truths) == (old program).accepted_by(other, truths)
    }
  }

  prove every truths: Truths {
    program.accepted_by(row, truths)
      == if is_unled or truths.meets(leader) {
        accepted_with(target, gates, old program, truths)
      } else {
        none
      }
  }
}

// Fills a row for each alternative of an "or", given the opposites that its group has as parts.
inline fn Paths.fill_forked_rows(
  edit self,
  parts: [Need],
  target: Row,
  gates: RowGates,
  edit program: Program,
  catalog: Catalog,
) {
  proved require @are_laid_out(program, catalog), is_complete(target, gates_in(gates), program)
  proved require every at, part in parts {
    @waiting.get(at) == part.negated() and part.slot() < catalog.test_count
  }

  proved require parts.size <= @waiting.size
  claim @have_forked(old self, parts, target, gates, program, old program, catalog)

  for at, part in parts {
    invariant @have_forked(old self, parts[..at], target, gates, program, old program, catalog)

    @fill_row(part.negated(), target, gates, edit program, catalog)
  }
}

// Moves the gates that are still branches, in the code from `start` on, into a row that's full.
fn Paths.combine_gates(
  self,
  row: RowGates,
  start: Address,
  edit gates: Gates,
  edit code: List<Instruction>,
) -> RowGates {
  proved require start <= code.size, are_branches(code[start..])
  proved require gates.is_numbered(), gates.are_gates_of_needs(@gate_of)
  proved require every gate in gates_in(row) { gate <= gates.chosen.size }
  claim gates.extends(old gates) and (old code)[..start].is_prefix_of(code)
  claim every branch in code[start..] { (old code)[start..].has(branch) }
  claim every truths: Truths {
    gets_through(gates, result, code[start..], truths)
      == gets_through(old gates, row, (old code)[start..], truths)
  }

  var all = row.le_bytes().list(), kept = List<Instruction>()
  spec branches = code[start..]
  for at, branch in code[start..] {
    invariant every truths: Truths {
      (gates.are_open(all, truths) and are_taken(kept, truths))
        == gets_through(gates, row, branches[..at], truths)
    }

    gate = @gate_of[branch.need().number]
    if gate == no_gate { kept.push(branch) } else { all.push(gate) }
  }

  combined = gates.combine(all) else return row
  code.truncate(start)
  code.extend(kept)
  combined
}

fn mark_all(edit is_called: [Bool], slots: [Slot]) {
  claim keeps_marks(is_called, old is_called)
  claim every slot in slots { is_marked(is_called, slot) }

  for slot in slots { is_called[slot] = true }
}

// Returns the needs that lead some rows, in ascending order.
fn needs_with_rows(rows: [u32]) -> List<Need> {
  claim are_ascending(result) and every need: Need { result.has(need) == (rows_of(rows, need) > 0) }

  var leaders = List<Need>()
  for number, count in rows {
    if count > 0 { leaders.push(Need { number: u32(number) }) }
  }

  leaders
}

// Places the rows of the leaders that gates stand in for. Returns how many rows that is, and the
// other leaders.
fn Paths.place_unled(edit self, leaders: [Need], catalog: Catalog) -> (u32, List<Need>) {
  proved require @are_being_placed(), @owners.size == 0, are_ascending(leaders)
  proved require every need in leaders { @waiting.count_of(need) > 0 }
  claim @have_placed_unled(leaders, result.0, result.1, catalog)

  var row_count: u32 = 0, others = List<Need>()
  for at, need in leaders {
    invariant @have_placed_unled(leaders[..at], row_count, others, catalog)

    if @leads_few(need, catalog) and @gate_of[need.number] != no_gate {
      row_count = @place_rows(need, row_count).end
    } else {
      others.push(need)
    }
  }

  (row_count, others)
}

// Places the rows of these leaders after the unled ones, and returns how many there are in all.
fn Paths.place_led(edit self, leaders: [Need], edit program: Program, catalog: Catalog) -> u32 {
  proved require @are_being_placed(), @owners.size == program.unled_rows
  proved require are_ascending(leaders), every need in leaders { not @owners.has(need) }
  proved require every need in leaders { @waiting.count_of(need) > 0 }
  proved require program.scanned.size == 0, program.other_leaders.size == 0
  claim @have_placed_led(leaders, old @owners, program, catalog)

  var row_count = program.unled_rows
  for at, need in leaders {
    invariant @have_placed_led(leaders[..at], old @owners, program, catalog)
      and row_count == @owners.size
    invariant every later in at..leaders.size {
      not @owners.has(leaders[later])
        and every each in program.scanned { each.need.number < leaders[later].number }
    }

    leader = @place_rows(need, row_count)
    row_count = leader.end
    slot = need.slot()
    if need.is_negated() or catalog.is_group(slot) or not catalog.inputs_of(slot).is_empty() {
      program.other_leaders.push(leader)
      @is_called[slot] = true
    } else {
      program.scanned.push(leader)
    }
  }

  row_count
}

fn Paths.leads_few(self, need: Need, catalog: Catalog) -> Bool {
  catalog.is_group(need.slot()) and @rows[need.number] <= max_unled_rows
}

fn Paths.place_rows(edit self, need: Need, start: u32) -> Leader {
  proved require @are_being_placed(), start == @owners.size
  proved require @waiting.count_of(need) > 0, not @owners.has(need)
  claim @are_being_placed() and @is_placed(need) and (old @owners).is_prefix_of(@owners)
  claim result.need == need and result.start == start and result.end == @owners.size
  claim every row in start..@owners.size { @owners[row] == need }

  @owners = proof_only(@owners + range_list(0, rows_of(@rows, need)).map(_ => need))
  Leader { need, start, end: start + replace(edit @rows[need.number], start) }
}

fn Paths.pop(edit self) -> Need { @stack.pop() else panic("a need was just pushed") }

fn Paths.add(edit self, path: Path, catalog: Catalog, estimates: Estimates) {
  proved require @are_valid(catalog), path.is_valid(catalog)
  claim @are_valid(catalog) and @paths == old @paths + [path]
  claim @have_added(old self, path.campaign, old @stack + [path.leader], catalog)

  @paths.push(path)
  @rests.push(@stack)
  chance = estimates.chance_of(path.leader)
  var reach = chance
  for _, need in reverse @stack {
    @demand[need.number] += if estimates.is_costly(need.slot()) { reach } else { chance }
    reach *= estimates.chance_of(need)
  }
}

// Counts the rows of one campaign's paths, which are those from `start` on.
inline fn Paths.count_rows(edit self, start: Size, catalog: Catalog) {
  proved require @are_valid(catalog), start <= @paths.size
  proved require are_counts(@rows, leaders_of(@paths[..start], catalog))
  claim @are_counted(catalog)

  for at in start..@paths.size {
    invariant are_counts(@rows, leaders_of(@paths[..at], catalog))

    @paths[at].count_rows(edit @rows, catalog)
  }
}
