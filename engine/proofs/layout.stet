// What stays true as the leaders are given their rows.

part of layout

// Every leader has its rows, and the program opens them, but it has no code yet.
pub spec fn Layout.is_right(self, program: Program, catalog: Catalog) -> Bool {
  @are_being_placed()
    and (every leader: Need { @is_placed(leader) })
    and can_be_scanned(program.scanned, catalog)
    and opens_by_owner(program, @owners)
    and (every row in 0..program.unled_rows { can_be_unled(@owners[row], @gate_of, catalog) })
    and program.gates.is_right(catalog)
    and program.gates.are_gates_of_needs(@gate_of)
    and program.code.size == 0
    and @is_called.size == catalog.inputs.all.size
    and marks_leaders(@is_called, program.other_leaders)
    and every group in program.rota.groups { is_marked(@is_called, group) }
}

spec fn are_ascending(needs: [Need]) -> Bool {
  every later in 0..needs.size {
    every earlier in 0..later { needs[earlier].number < needs[later].number }
  }
}

// The rows that a leader still has to fill are its own.
pub spec fn has_room(rows: [u32], owners: [Need], waiting: [Need], leader: Need) -> Bool {
  every row in rows_of(rows, leader)..rows_of(rows, leader) + waiting.count_of(leader) {
    row < owners.size and owners[row] == leader
  }
}

// Every row has been filled, or will be.
pub spec fn has_no_gaps(rows: [u32], owners: [Need], waiting: [Need]) -> Bool {
  every row, owner in owners { row < rows_of(rows, owner) + waiting.count_of(owner) }
}

// Each leader that has been placed has its rows, which are all still empty.
spec fn Layout.are_being_placed(self) -> Bool {
  has_no_gaps(@first_rows, @owners, @waiting)
    and (every row, owner in @owners { rows_of(@first_rows, owner) <= row })
    and every leader: Need {
      if @owners.has(leader) { has_room(@first_rows, @owners, @waiting, leader) }
    }
}

spec fn Layout.is_placed(self, leader: Need) -> Bool {
  @owners.has(leader) or @waiting.count_of(leader) == 0
}

// Each of these leaders has been placed as unled, or else is one of the others.
spec fn Layout.have_placed_unled(
  self,
  leaders: [Need],
  row_count: Int,
  others: [Need],
  catalog: Catalog,
) -> Bool {
  @are_being_placed()
    and row_count == @owners.size
    and are_ascending(others)
    and (every owner in @owners {
      leaders.has(owner) and can_be_unled(owner, @gate_of, catalog)
    })
    and (every other in others { leaders.has(other) and not @owners.has(other) })
    and every leader in leaders { @is_placed(leader) or others.has(leader) }
}

spec fn Layout.have_placed_led(
  self,
  leaders: [Need],
  unled: [Need],
  program: Program,
  catalog: Catalog,
) -> Bool {
  @are_being_placed()
    and unled.is_prefix_of(@owners)
    and (every leader in leaders { @is_placed(leader) })
    and opens_by_owner(program, @owners)
    and can_be_scanned(program.scanned, catalog)
    and marks_leaders(@is_called, program.other_leaders)
}

// A row is opened by its owner, unless a gate stands in for that.
pub spec fn opens_by_owner(program: Program, owners: [Need]) -> Bool {
  program.unled_rows <= owners.size and every truths: Truths {
    every row: Size {
      program.opens(row, truths)
        == (row < program.unled_rows or (row < owners.size and truths.meets(owners[row])))
    }
  }
}

pub spec fn can_be_unled(need: Need, gate_of: [Gate], catalog: Catalog) -> Bool {
  need.slot() >= catalog.test_count
    and need.number < gate_of.size
    and gate_of[need.number] != no_gate
}

pub spec fn is_marked(is_called: [Bool], slot: Int) -> Bool {
  0 <= slot < is_called.size and is_called[slot]
}

pub spec fn marks_leaders(is_called: [Bool], leaders: [Leader]) -> Bool {
  every leader in leaders { is_marked(is_called, leader.need.slot()) }
}

pub spec fn keeps_marks(is_called: [Bool], before: [Bool]) -> Bool {
  is_called.size == before.size and every slot in 0..before.size {
    if before[slot] { is_called[slot] }
  }
}
