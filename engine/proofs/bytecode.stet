// What a program means. The compiler and the interpreter are each proved against this.

part of bytecode

// The campaign that the code from an address on accepts, if no branch stops it.
pub spec fn accepted_from(code: [Instruction], address: Int, truths: Truths) -> Campaign? {
  decreases max(code.size - address, 0)

  if not 0 <= address < code.size { return none }
  if code[address].is_accept() { return code[address].campaign() }
  if truths.meets(code[address].need()) { accepted_from(code, address + 1, truths) } else { none }
}

pub spec fn accepted_by_row(bits: u32, code: [Instruction], truths: Truths) -> Campaign? {
  if bits % 2 == 1 { bits / 2 } else { accepted_from(code, bits / 2, truths) }
}

pub spec fn any_opens(leaders: [Leader], row: Int, truths: Truths) -> Bool {
  any leader in leaders {
    leader.start <= row < leader.end and truths.meets(leader.need)
  }
}

pub spec fn Program.opens(self, row: Int, truths: Truths) -> Bool {
  0 <= row < @unled_rows
    or any_opens(@scanned, row, truths)
    or any_opens(@other_leaders, row, truths)
}

pub spec fn Program.reaches(self, row: Int, truths: Truths) -> Bool {
  0 <= row < @rows.size and @opens(row, truths) and @gates.are_open(@gates.of_row(row), truths)
}

pub spec fn Program.accepted_by(self, row: Int, truths: Truths) -> Campaign? {
  if @reaches(row, truths) { accepted_by_row(@rows[row].bits, @code, truths) } else { none }
}

pub spec fn Program.accepts(self, campaign: Campaign, truths: Truths) -> Bool {
  any row in 0..@rows.size { @accepted_by(row, truths) == campaign }
}

// The scanned leaders are different tests, and have no protectors.
pub spec fn can_be_scanned(leaders: [Leader], catalog: Catalog) -> Bool {
  (every leader in leaders {
    not leader.need.is_negated()
      and leader.need.slot() < catalog.test_count
      and catalog.inputs.all[leader.need.slot()].size == 0
  })
    and every later in 0..leaders.size {
      every earlier in 0..later { leaders[earlier].need.slot() < leaders[later].need.slot() }
    }
}

// The slot is a test's, or else has a routine that succeeds just when its group is true.
pub spec fn Program.can_answer(self, slot: Int, catalog: Catalog) -> Bool {
  index = slot - catalog.test_count
  index < 0
    or (index < @routines.size
      and slot < catalog.inputs.all.size
      and @routines[index] < @code.size
      and every truths: Truths {
        if catalog.allows(truths) {
          truths.is_true(slot) == (accepted_from(@code, @routines[index], truths) is not none)
        }
      })
}

pub spec fn Program.can_run(self, catalog: Catalog) -> Bool {
  can_be_scanned(@scanned, catalog)
    and @gates.is_right(catalog)
    and (every leader in @other_leaders { @can_answer(leader.need.slot(), catalog) })
    and (every group in @rota.groups { @can_answer(group, catalog) })
    and every each in @code { each.is_accept() or @can_answer(each.need().slot(), catalog) }
}

pub spec fn Program.is_empty(self) -> Bool {
  @scanned.size == 0 and @other_leaders.size == 0 and @code.size == 0 and @gates.is_empty()
}

// No path runs off the end of the code.
pub spec fn is_closed(code: [Instruction]) -> Bool {
  code.size == 0 or code[code.size - 1].is_accept()
}

pub spec fn are_branches(code: [Instruction]) -> Bool {
  every each in code { not each.is_accept() }
}

pub spec fn are_taken(branches: [Instruction], truths: Truths) -> Bool {
  every each in branches { truths.meets(each.need()) }
}

pub proof fn branches_need_all(code: [Instruction], start: Int, end: Int) {
  require 0 <= start <= end <= code.size, are_branches(code[start..end])
  decreases end - start
  claim every truths: Truths {
    accepted_from(code, start, truths)
      == if are_taken(code[start..end], truths) { accepted_from(code, end, truths) } else { none }
  }

  if start < end { branches_need_all(code, start + 1, end) }
}

pub proof fn later_code_changes_nothing(before: [Instruction], after: [Instruction]) {
  require is_closed(before), before.is_prefix_of(after)
  claim every address in 0..before.size {
    every truths: Truths {
      accepted_from(after, address, truths) == accepted_from(before, address, truths)
    }
  } by {
    same_from(before, after, address, truths)
  }
}

proof fn same_from(before: [Instruction], after: [Instruction], address: Int, truths: Truths) {
  require is_closed(before), before.is_prefix_of(after), 0 <= address < before.size
  decreases before.size - address
  claim accepted_from(after, address, truths) == accepted_from(before, address, truths)

  if not before[address].is_accept() { same_from(before, after, address + 1, truths) }
}
