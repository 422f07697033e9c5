// What stays true as planned paths are laid out and written.

part of paths

spec fn are_ascending(needs: [Need]) -> Bool {
  every later in 0..needs.size {
    every earlier in 0..later { needs[earlier].number < needs[later].number }
  }
}

// The rows that a leader still has to fill are its own.
spec fn has_room(rows: [u32], owners: [Need], waiting: [Need], leader: Need) -> Bool {
  every row in rows_of(rows, leader)..rows_of(rows, leader) + waiting.count_of(leader) {
    row < owners.size and owners[row] == leader
  }
}

// Every row has been filled, or will be.
spec fn has_no_gaps(rows: [u32], owners: [Need], waiting: [Need]) -> Bool {
  every row, owner in owners { row < rows_of(rows, owner) + waiting.count_of(owner) }
}

// Each leader either has its rows, which are all still empty, or has just been counted.
spec fn Paths.are_being_placed(self) -> Bool {
  has_no_gaps(@rows, @owners, @waiting)
    and (every row, owner in @owners { rows_of(@rows, owner) <= row })
    and every leader: Need {
      if @owners.has(leader) {
        has_room(@rows, @owners, @waiting, leader)
      } else {
        rows_of(@rows, leader) == @waiting.count_of(leader)
      }
    }
}

spec fn Paths.is_placed(self, leader: Need) -> Bool {
  @owners.has(leader) or @waiting.count_of(leader) == 0
}

// Each of these leaders has been placed as unled, or else is one of the others.
spec fn Paths.have_placed_unled(
  self,
  leaders: [Need],
  row_count: Int,
  others: [Need],
  catalog: Catalog,
) -> Bool {
  @are_being_placed()
    and row_count == @owners.size
    and are_ascending(others)
    and (every owner in @owners {
      leaders.has(owner) and can_be_unled(owner, @gate_of, catalog)
    })
    and (every other in others { leaders.has(other) and not @owners.has(other) })
    and every leader in leaders { @is_placed(leader) or others.has(leader) }
}

spec fn Paths.have_placed_led(
  self,
  leaders: [Need],
  unled: [Need],
  program: Program,
  catalog: Catalog,
) -> Bool {
  @are_being_placed()
    and unled.is_prefix_of(@owners)
    and (every leader in leaders { @is_placed(leader) })
    and opens_by_owner(program, @owners)
    and can_be_scanned(program.scanned, catalog)
    and marks_leaders(@is_called, program.other_leaders)
}

// A row is opened by its owner, unless a gate stands in for that.
spec fn opens_by_owner(program: Program, owners: [Need]) -> Bool {
  program.unled_rows <= owners.size and every truths: Truths {
    every row: Size {
      program.opens(row, truths)
        == (row < program.unled_rows or (row < owners.size and truths.meets(owners[row])))
    }
  }
}

spec fn can_be_unled(need: Need, gate_of: [Gate], catalog: Catalog) -> Bool {
  need.slot() >= catalog.test_count
    and need.number < gate_of.size
    and gate_of[need.number] != no_gate
}

spec fn is_marked(is_called: [Bool], slot: Int) -> Bool {
  0 <= slot < is_called.size and is_called[slot]
}

spec fn marks_leaders(is_called: [Bool], leaders: [Leader]) -> Bool {
  every leader in leaders { is_marked(is_called, leader.need.slot()) }
}

spec fn marks_branches(is_called: [Bool], code: [Instruction]) -> Bool {
  every each in code { each.is_accept() or is_marked(is_called, each.need().slot()) }
}

spec fn keeps_marks(is_called: [Bool], before: [Bool]) -> Bool {
  is_called.size == before.size and every slot in 0..before.size {
    if before[slot] { is_called[slot] }
  }
}

spec fn Paths.is_filled(self, row: Int) -> Bool {
  0 <= row < @owners.size and row < rows_of(@rows, @owners[row])
}

// A row only names code and gates that exist, so adding more can't change what it does.
spec fn is_complete(target: Row, gates: [Int], program: Program) -> Bool {
  (target.bits % 2 == 1 or target.bits / 2 < program.code.size)
    and every gate in gates { 0 <= gate < program.gates.count }
}

spec fn Paths.are_laid_out(self, program: Program, catalog: Catalog) -> Bool {
  can_be_scanned(program.scanned, catalog)
    and opens_by_owner(program, @owners)
    and (every row in 0..program.unled_rows { can_be_unled(@owners[row], @gate_of, catalog) })
    and program.gates.is_right(catalog)
    and program.gates.are_gates_of_needs(@gate_of)
    and (every leader: Need { has_room(@rows, @owners, @waiting, leader) })
    and has_no_gaps(@rows, @owners, @waiting)
    and is_closed(program.code)
    and marks_leaders(@is_called, program.other_leaders)
    and marks_branches(@is_called, program.code)
    and (every group in program.rota.groups { is_marked(@is_called, group) })
    and every row in 0..@owners.size {
      if @is_filled(row) {
        row < program.rows.size
          and is_complete(program.rows[row], program.gates.of_row(row), program)
      }
    }
}

spec fn Paths.filled_rows_accept(
  self,
  campaign: Campaign,
  program: Program,
  truths: Truths,
) -> Bool {
  any row in 0..@owners.size {
    @is_filled(row) and program.accepted_by(row, truths) == campaign
  }
}

// A row has been filled for the opposite of each of these parts.
spec fn Paths.have_forked(
  self,
  before: Paths,
  parts: [Need],
  target: Row,
  gates: RowGates,
  program: Program,
  program_before: Program,
  catalog: Catalog,
) -> Bool {
  @are_laid_out(program, catalog)
    and parts.size <= before.waiting.size
    and @waiting == before.waiting[parts.size..]
    and every truths: Truths {
      every campaign: Campaign {
        @filled_rows_accept(campaign, program, truths)
          == (before.filled_rows_accept(campaign, program_before, truths)
            or (not truths.meets_all(parts)
              and accepted_with(target, gates, program_before, truths) == campaign))
      }
    }
}

// The rows that have been filled do just what the first `count` paths say.
pub spec fn Paths.are_written(self, count: Int, program: Program, catalog: Catalog) -> Bool {
  0 <= count <= @paths.size
    and @are_valid(catalog)
    and @are_laid_out(program, catalog)
    and @waiting == leaders_of(@paths[count..], catalog)
    and every truths: Truths {
      every campaign: Campaign {
        if catalog.allows(truths) {
          @filled_rows_accept(campaign, program, truths) == @lead_to(campaign, count, truths)
        }
      }
    }
}

// Every group from this slot on has its routine, if some branch calls it.
pub spec fn Paths.have_routines(self, first: Int, program: Program, catalog: Catalog) -> Bool {
  every slot in 0..@is_called.size {
    if slot >= first and @is_called[slot] { program.can_answer(slot, catalog) }
  }
}

// All that has changed is that code and gates have been added, and routines set.
spec fn extends(program: Program, before: Program) -> Bool {
  program.scanned == before.scanned
    and program.other_leaders == before.other_leaders
    and program.unled_rows == before.unled_rows
    and program.rows == before.rows
    and program.rota.groups == before.rota.groups
    and program.gates.extends(before.gates)
    and before.code.is_prefix_of(program.code)
    and is_closed(program.code)
}

// What a row with this target and these gates accepts, once it's opened.
spec fn accepted_with(target: Row, gates: RowGates, program: Program, truths: Truths) -> Campaign? {
  if program.gates.are_open(gates_in(gates), truths) {
    bytecode.accepted_by_row(target.bits, program.code, truths)
  } else {
    none
  }
}

// A request gets through both a row's gates and these branches.
spec fn gets_through(gates: Gates, row: RowGates, branches: [Instruction], truths: Truths) -> Bool {
  gates.are_open(gates_in(row), truths) and are_taken(branches, truths)
}

proof fn filled_rows_are_unchanged(
  paths: Paths,
  program: Program,
  paths_before: Paths,
  before: Program,
  catalog: Catalog,
) {
  require paths_before.are_laid_out(before, catalog), extends(program, before)
  require paths.rows == paths_before.rows, paths.owners == paths_before.owners
  require paths.waiting == paths_before.waiting, paths.gate_of == paths_before.gate_of
  require keeps_marks(paths.is_called, paths_before.is_called),
    marks_branches(paths.is_called, program.code)
  claim paths.are_laid_out(program, catalog)
  claim every truths: Truths {
    every campaign: Campaign {
      paths.filled_rows_accept(campaign, program, truths)
        == paths_before.filled_rows_accept(campaign, before, truths)
    }
  }

  bytecode.later_code_changes_nothing(before.code, program.code)

  // Each filled row is complete, so it still does what it did.
  prove every truths: Truths {
    every row in 0..paths.owners.size {
      if paths.is_filled(row) {
        program.accepted_by(row, truths) == before.accepted_by(row, truths)
      }
    }
  }
}

// Once the paths and the routines are all written, the program accepts what the paths lead to.
pub proof fn written_program_is_right(
  paths: Paths,
  program: Program,
  before: Program,
  catalog: Catalog,
) {
  require paths.are_written(paths.count(), before, catalog), paths.have_routines(0, before, catalog)
  require paths.cover(catalog.campaigns.all.size, catalog)
  require identical(program, Program { ..before, code: program.code })
  require before.code.is_prefix_of(program.code)
  require every at in before.code.size..program.code.size { program.code[at].is_accept() }
  claim program.is_right(catalog)

  filled_rows_are_unchanged(paths, program, paths, before, catalog)
  bytecode.later_code_changes_nothing(before.code, program.code)
  prove every truths: Truths {
    every campaign: Campaign {
      program.accepts(campaign, truths) == paths.filled_rows_accept(campaign, program, truths)
    }
  }
}
