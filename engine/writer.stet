// Fills in the rows and the code for a plan's paths, and then writes the routines that they call.

import ./bytecode {
  Address, Campaign, Instruction, Program, Row, are_branches, are_taken, can_be_scanned, is_closed,
}
import ./catalog { Catalog }
import ./compiled_order
import ./estimates { Estimates }
import ./gates { Gate, Gates, RowGates, gates_in, gates_per_row, no_gate }
import ./layout {
  Layout, can_be_unled, has_no_gaps, has_room, is_marked, keeps_marks, marks_leaders,
  opens_by_owner,
}
import ./need { Need, Truths }
import ./path { leaders_of, rows_of }
import ./plan { Plan }

part proofs/writer

pub type Writer {
  next_rows: List<u32> = [],  // For each need that leads, where its next row goes.
  gate_of: List<Gate> = [],
  pub readonly is_called: List<Bool> = [],  // Whether some branch or sample needs each slot.
  stack: List<Need> = [],                   // The parts of the routine that's being written.

  owners: ProofOnly<List<Need>> = proof_only([]),   // The leader of each row.
  waiting: ProofOnly<List<Need>> = proof_only([]),  // The leader of each row that's still to fill.
}

// This has nothing to write. It holds a draft's place until there's a layout.
pub fn Writer.idle() -> Writer { Writer {} }

// Makes room in the program for all that's to be written.
internal fn Writer.new(
  take laid_out: Layout,
  planned: Plan,
  edit program: Program,
  catalog: Catalog,
) -> Writer {
  proved require laid_out.is_right(program, catalog), planned.is_valid(catalog)
  proved require laid_out.waiting == leaders_of(planned.paths, catalog)
  claim result.has_written(0, planned, program, catalog)

  program.make_rows(laid_out.row_count)
  program.routines = List.filled(catalog.slot_count() - catalog.test_count, Address(0))
  program.code.reserve_exact(planned.rests.items.size + planned.count() + planned.count() / 4)
  Writer {
    next_rows: laid_out.first_rows,
    gate_of: laid_out.gate_of,
    is_called: laid_out.is_called,
    owners: laid_out.owners,
    waiting: laid_out.waiting,
  }
}

internal fn Writer.write_path(
  edit self,
  index: Size,
  planned: Plan,
  edit program: Program,
  catalog: Catalog,
) {
  proved require @has_written(index, planned, program, catalog)
  claim @has_written(index + 1, planned, program, catalog)

  path = planned.paths[index]
  spec later = leaders_of(planned.paths[index + 1..], catalog)
  prove planned.paths[index..] == [path] + planned.paths[index + 1..]
  prove @waiting == path.leaders(catalog) + later

  is_unled = (not path.is_forked) & (@next_rows[path.leader.number] < program.unled_rows)
  first_gate = if is_unled { @gate_of[path.leader.number] } else { no_gate }
  (target, gates) = @write_rest(planned.rests.get(index), path.campaign, first_gate, edit program)
  proof filled_rows_are_unchanged(self, program, old self, old program, catalog)
  if path.is_forked {
    @fill_forked_rows(catalog.inputs_of(path.leader.slot()), target, gates, edit program, catalog)
  } else {
    @fill_row(path.leader, target, gates, edit program, catalog)
  }
}

// Routines have to be written after the paths, from the last group to the first.
internal fn Writer.write_routine(
  edit self,
  group: Size,
  planned: Plan,
  edit program: Program,
  catalog: Catalog,
  estimates: Estimates,
) {
  proved require @has_written(planned.count(), planned, program, catalog),
    @has_routines(group + 1, program, catalog)
  claim @has_written(planned.count(), planned, program, catalog)
    and @has_routines(group, program, catalog)

  @stack.clear()
  compiled_order.push_parts(edit @stack, group, catalog, estimates)
  for need in @stack {
    invariant every slot in group..@is_called.size { @is_called[slot] == (old @is_called)[slot] }

    @is_called[need.slot()] = true
  }

  program.routines[group - catalog.test_count] = program.add_code(@stack)
  proof filled_rows_are_unchanged(self, program, old self, old program, catalog)
  proof bytecode.later_code_changes_nothing(old program.code, program.code)
}

// Turns what a path needs after its leader into a row's gates, and code for it to jump to.
inline fn Writer.write_rest(
  edit self,
  rest: [Need],
  campaign: Campaign,
  first_gate: Gate,
  edit program: Program,
) -> (Row, RowGates) {
  proved require first_gate <= program.gates.chosen.size
  proved require program.gates.is_numbered(), program.gates.are_gates_of_needs(@gate_of)
  proved require is_closed(program.code), marks_branches(@is_called, program.code)
  claim extends(program, old program) and is_complete(result.0, gates_in(result.1), program)
  claim keeps_marks(@is_called, old @is_called) and marks_branches(@is_called, program.code)
  claim every truths: Truths {
    is_met = (old program).gates.is_open(first_gate, truths) and truths.meets_all(rest)
    accepted_with(result.0, result.1, program, truths) == if is_met { campaign } else { none }
  }

  start = Address(program.code.size)
  var (gates, has_too_many) =
    write_branches(rest, first_gate, @gate_of, program.gates, edit program.code, edit @is_called)
  if has_too_many {
    gates = @combine_gates(gates, start, edit program.gates, edit program.code)
  }

  if program.code.size == start { return (Row.accept(campaign), gates) }

  program.code.push(Instruction.accept(campaign))
  proof bytecode.branches_need_all(program.code, start, program.code.size - 1)
  (Row.jump(start), gates)
}

// Adds a branch for each need that can't be one of the row's gates. Returns those gates, and
// whether any more were left as branches.
inline fn write_branches(
  stack: [Need],
  first_gate: Gate,
  gate_of: [Gate],
  gates: Gates,
  edit code: List<Instruction>,
  edit is_called: [Bool],
) -> (RowGates, Bool) {
  spec start = old code.size
  proved require gates.are_gates_of_needs(gate_of), first_gate <= gates.chosen.size
  proved require marks_branches(is_called, code)
  claim (old code).is_prefix_of(code) and are_branches(code[start..])
  claim keeps_marks(is_called, old is_called) and marks_branches(is_called, code)
  claim every gate in gates_in(result.0) { gate <= gates.chosen.size }
  claim every truths: Truths {
    gets_through(gates, result.0, code[start..], truths)
      == (gates.is_open(first_gate, truths) and truths.meets_all(stack))
  }

  var row: RowGates = first_gate, gate_count = Int(first_gate != no_gate), has_too_many = false
  for at, need in reverse stack {
    invariant keeps_marks(is_called, old is_called) and marks_branches(is_called, code)

    // The row's unused bytes are 0, so shifting in another gate never pushes one out.
    invariant every k in 0..gates_per_row {
      gates_in(row)[k] <= if k < gate_count { gates.chosen.size } else { 0 }
    }

    invariant every truths: Truths {
      gets_through(gates, row, code[start..], truths)
        == (gates.is_open(first_gate, truths) and truths.meets_all(stack[at..]))
    }

    gate = gate_of[need.number]
    if gate != no_gate and gate_count < gates_per_row {
      row = with_gate(row, gate)
      gate_count += 1
    } else {
      code.push(Instruction.branch(need))
      is_called[need.slot()] = true
      has_too_many = has_too_many | (gate != no_gate)
    }
  }

  (row, has_too_many)
}

inline fn with_gate(row: RowGates, gate: Gate) -> RowGates {
  claim gates_in(result) == [Int(gate)] + gates_in(row)[..gates_per_row - 1]

  (row << 8) | gate
}

// Fills the next of a leader's rows.
inline fn Writer.fill_row(
  edit self,
  leader: Need,
  target: Row,
  gates: RowGates,
  edit program: Program,
  catalog: Catalog,
) {
  spec is_unled = rows_of(old @next_rows, leader) < old program.unled_rows
  proved require @is_laid_out(program, catalog), is_complete(target, gates_in(gates), program)
  proved require @waiting.first() == leader
  claim @is_laid_out(program, catalog) and @waiting == (old @waiting)[1..]
  claim if is_unled { can_be_unled(leader, @gate_of, catalog) }
  claim every truths: Truths {
    every campaign: Campaign {
      @filled_rows_accept(campaign, program, truths)
        == ((old self).filled_rows_accept(campaign, old program, truths)
          or ((is_unled or truths.meets(leader))
            and accepted_with(target, gates, old program, truths) == campaign))
    }
  }

  row = @next_rows[leader.number]
  prove row < @owners.size and @owners[row] == leader
  program.rows[row] = target
  program.gates.set_row(row, gates)
  @next_rows[leader.number] = row + 1
  @waiting = proof_only(@waiting[1..])

  prove every truths: Truths {
    every other in 0..@owners.size {
      other == row or program.accepted_by(other, truths) == (old program).accepted_by(other, truths)
    }
  }

  prove every truths: Truths {
    program.accepted_by(row, truths)
      == if is_unled or truths.meets(leader) {
        accepted_with(target, gates, old program, truths)
      } else {
        none
      }
  }
}

// Fills a row for each alternative of an "or", given the opposites that its group has as parts.
inline fn Writer.fill_forked_rows(
  edit self,
  parts: [Need],
  target: Row,
  gates: RowGates,
  edit program: Program,
  catalog: Catalog,
) {
  proved require @is_laid_out(program, catalog), is_complete(target, gates_in(gates), program)
  proved require every at, part in parts {
    @waiting.get(at) == part.negated() and part.slot() < catalog.test_count
  }

  proved require parts.size <= @waiting.size
  claim @has_forked(old self, parts, target, gates, program, old program, catalog)

  for at, part in parts {
    invariant @has_forked(old self, parts[..at], target, gates, program, old program, catalog)

    @fill_row(part.negated(), target, gates, edit program, catalog)
  }
}

// Moves the gates that are still branches, in the code from `start` on, into a row that's full.
fn Writer.combine_gates(
  self,
  row: RowGates,
  start: Address,
  edit gates: Gates,
  edit code: List<Instruction>,
) -> RowGates {
  proved require start <= code.size, are_branches(code[start..])
  proved require gates.is_numbered(), gates.are_gates_of_needs(@gate_of)
  proved require every gate in gates_in(row) { gate <= gates.chosen.size }
  claim gates.extends(old gates) and (old code)[..start].is_prefix_of(code)
  claim every branch in code[start..] { (old code)[start..].has(branch) }
  claim every truths: Truths {
    gets_through(gates, result, code[start..], truths)
      == gets_through(old gates, row, (old code)[start..], truths)
  }

  var all = row.le_bytes().list(), kept = List<Instruction>()
  spec branches = code[start..]
  for at, branch in code[start..] {
    invariant every truths: Truths {
      (gates.are_open(all, truths) and are_taken(kept, truths))
        == gets_through(gates, row, branches[..at], truths)
    }

    gate = @gate_of[branch.need().number]
    if gate == no_gate { kept.push(branch) } else { all.push(gate) }
  }

  combined = gates.combine(all) else return row
  code.truncate(start)
  code.extend(kept)
  combined
}
