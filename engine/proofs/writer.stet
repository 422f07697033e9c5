// What stays true as planned paths are written.

part of writer

spec fn marks_branches(is_called: [Bool], code: [Instruction]) -> Bool {
  every each in code { each.is_accept() or is_marked(is_called, each.need().slot()) }
}

spec fn Writer.is_filled(self, row: Int) -> Bool {
  0 <= row < @owners.size and row < rows_of(@next_rows, @owners[row])
}

// A row only names code and gates that exist, so adding more can't change what it does.
spec fn is_complete(target: Row, gates: [Int], program: Program) -> Bool {
  (target.bits % 2 == 1 or target.bits / 2 < program.code.size)
    and every gate in gates { 0 <= gate < program.gates.count }
}

spec fn Writer.is_laid_out(self, program: Program, catalog: Catalog) -> Bool {
  can_be_scanned(program.scanned, catalog)
    and opens_by_owner(program, @owners)
    and (every row in 0..program.unled_rows { can_be_unled(@owners[row], @gate_of, catalog) })
    and program.gates.is_right(catalog)
    and program.gates.are_gates_of_needs(@gate_of)
    and (every leader: Need { has_room(@next_rows, @owners, @waiting, leader) })
    and has_no_gaps(@next_rows, @owners, @waiting)
    and is_closed(program.code)
    and marks_leaders(@is_called, program.other_leaders)
    and marks_branches(@is_called, program.code)
    and (every group in program.rota.groups { is_marked(@is_called, group) })
    and every row in 0..@owners.size {
      if @is_filled(row) {
        row < program.rows.size
          and is_complete(program.rows[row], program.gates.of_row(row), program)
      }
    }
}

spec fn Writer.filled_rows_accept(
  self,
  campaign: Campaign,
  program: Program,
  truths: Truths,
) -> Bool {
  any row in 0..@owners.size {
    @is_filled(row) and program.accepted_by(row, truths) == campaign
  }
}

// A row has been filled for the opposite of each of these parts.
spec fn Writer.has_forked(
  self,
  before: Writer,
  parts: [Need],
  target: Row,
  gates: RowGates,
  program: Program,
  program_before: Program,
  catalog: Catalog,
) -> Bool {
  @is_laid_out(program, catalog)
    and parts.size <= before.waiting.size
    and @waiting == before.waiting[parts.size..]
    and every truths: Truths {
      every campaign: Campaign {
        @filled_rows_accept(campaign, program, truths)
          == (before.filled_rows_accept(campaign, program_before, truths)
            or (not truths.meets_all(parts)
              and accepted_with(target, gates, program_before, truths) == campaign))
      }
    }
}

// The rows that have been filled do just what the first `count` paths say.
pub spec fn Writer.has_written(
  self,
  count: Int,
  planned: Plan,
  program: Program,
  catalog: Catalog,
) -> Bool {
  0 <= count <= planned.paths.size
    and planned.is_valid(catalog)
    and @is_called.size == catalog.inputs.all.size
    and @is_laid_out(program, catalog)
    and @waiting == leaders_of(planned.paths[count..], catalog)
    and every truths: Truths {
      every campaign: Campaign {
        if catalog.allows(truths) {
          @filled_rows_accept(campaign, program, truths)
            == planned.leads_to(campaign, count, truths)
        }
      }
    }
}

// Every group from this slot on has its routine, if some branch calls it.
pub spec fn Writer.has_routines(self, first: Int, program: Program, catalog: Catalog) -> Bool {
  every slot in 0..@is_called.size {
    if slot >= first and @is_called[slot] { program.can_answer(slot, catalog) }
  }
}

// All that has changed is that code and gates have been added, and routines set.
spec fn extends(program: Program, before: Program) -> Bool {
  program.scanned == before.scanned
    and program.other_leaders == before.other_leaders
    and program.unled_rows == before.unled_rows
    and program.rows == before.rows
    and program.rota.groups == before.rota.groups
    and program.gates.extends(before.gates)
    and before.code.is_prefix_of(program.code)
    and is_closed(program.code)
}

// What a row with this target and these gates accepts, once it's opened.
spec fn accepted_with(target: Row, gates: RowGates, program: Program, truths: Truths) -> Campaign? {
  if program.gates.are_open(gates_in(gates), truths) {
    bytecode.accepted_by_row(target.bits, program.code, truths)
  } else {
    none
  }
}

// A request gets through both a row's gates and these branches.
spec fn gets_through(gates: Gates, row: RowGates, branches: [Instruction], truths: Truths) -> Bool {
  gates.are_open(gates_in(row), truths) and are_taken(branches, truths)
}

proof fn filled_rows_are_unchanged(
  written: Writer,
  program: Program,
  earlier: Writer,
  before: Program,
  catalog: Catalog,
) {
  require earlier.is_laid_out(before, catalog), extends(program, before)
  require written.next_rows == earlier.next_rows, written.owners == earlier.owners
  require written.waiting == earlier.waiting, written.gate_of == earlier.gate_of
  require keeps_marks(written.is_called, earlier.is_called),
    marks_branches(written.is_called, program.code)
  claim written.is_laid_out(program, catalog)
  claim every truths: Truths {
    every campaign: Campaign {
      written.filled_rows_accept(campaign, program, truths)
        == earlier.filled_rows_accept(campaign, before, truths)
    }
  }

  bytecode.later_code_changes_nothing(before.code, program.code)

  // Each filled row is complete, so it still does what it did.
  prove every truths: Truths {
    every row in 0..written.owners.size {
      if written.is_filled(row) {
        program.accepted_by(row, truths) == before.accepted_by(row, truths)
      }
    }
  }
}

// Once the paths and the routines are all written, the program accepts what the paths lead to.
pub proof fn written_program_is_right(
  written: Writer,
  planned: Plan,
  program: Program,
  before: Program,
  catalog: Catalog,
) {
  require written.has_written(planned.count(), planned, before, catalog),
    written.has_routines(0, before, catalog)
  require planned.covers(catalog.campaigns.all.size, catalog)
  require identical(program, Program { ..before, code: program.code })
  require before.code.is_prefix_of(program.code)
  require every at in before.code.size..program.code.size { program.code[at].is_accept() }
  claim program.is_right(catalog)

  filled_rows_are_unchanged(written, program, written, before, catalog)
  bytecode.later_code_changes_nothing(before.code, program.code)
  prove every truths: Truths {
    every campaign: Campaign {
      program.accepts(campaign, truths) == written.filled_rows_accept(campaign, program, truths)
    }
  }
}
