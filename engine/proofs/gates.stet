// What the proofs need to know about gates.

part of gates

pub spec fn has_gate(set: GateSet, gate: Int) -> Bool {
  0 <= gate < gate_count and has_bit(set[gate / 8], gate % 8)
}

spec fn shares_a_gate(a: GateSet, b: GateSet) -> Bool {
  any gate in 0..gate_count { has_gate(a, gate) and has_gate(b, gate) }
}

pub spec fn gates_in(packed: RowGates) -> [Int] {
  [packed % 256, packed / 0x100 % 256, packed / 0x1_0000 % 256, packed / 0x100_0000]
}

pub spec fn Gates.of_row(self, row: Int) -> [Int] {
  at = row * gates_per_row
  if not 0 <= at <= @rows.size - gates_per_row { return [] }
  [@rows[at], @rows[at + 1], @rows[at + 2], @rows[at + 3]]
}

pub spec fn Gates.are_open(self, gates: [Int], truths: Truths) -> Bool {
  every gate in gates { @is_open(gate, truths) }
}

// If the gate stands for a need, then that's met.
spec fn is_met(chosen: [Need], gate: Int, truths: Truths) -> Bool {
  if 1 <= gate <= chosen.size { truths.meets(chosen[gate - 1]) }
}

// The gate is a combined one, and one of the gates in its set is shut.
spec fn has_shut_part(
  chosen: [Need],
  combined: Map<GateSet, Gate>,
  gate: Int,
  truths: Truths,
) -> Bool {
  at = gate - chosen.size - 1
  0 <= at < combined.size and any part in 0..gate_count {
    has_gate(combined.entry_list()[at].key, part) and not is_met(chosen, part, truths)
  }
}

spec fn has_false_part(chosen: [Need], gate: Int, truths: Truths) -> Bool {
  1 <= gate <= chosen.size and not truths.is_true(chosen[gate - 1].slot())
}

pub spec fn is_spoiled(inputs: [Input], gate: Int, truths: Truths) -> Bool {
  any input in inputs {
    has_gate(input.spoils[Int(truths.is_true(input.test))], gate)
  }
}

pub spec fn Gates.are_spoiled(self, set: GateSet, truths: Truths) -> Bool {
  every gate in 0..gate_count { has_gate(set, gate) == has_false_part(@chosen, gate, truths) }
}

pub spec fn Gates.are_shut(self, set: GateSet, truths: Truths) -> Bool {
  every gate in 0..gate_count { has_gate(set, gate) != @is_open(gate, truths) }
}

pub spec fn Gates.is_empty(self) -> Bool {
  @inputs.size == 0 and @chosen.size == 0 and @combined.size == 0 and @is_numbered()
}

// The combined gates are numbered after the chosen ones, and are made only of those.
pub spec fn Gates.is_numbered(self) -> Bool {
  @count == 1 + @chosen.size + @combined.size
    and (every gate in 0..gate_count {
      has_gate(@opposites, gate) == (1 <= gate <= @chosen.size and @chosen[gate - 1].is_negated())
    })
    and every at, entry in @combined.entry_list() {
      entry.value == 1 + @chosen.size + at and every gate in 0..gate_count {
        if has_gate(entry.key, gate) { gate <= @chosen.size }
      }
    }
}

// The inputs are tests, and they spoil just the gates that have a false part.
pub spec fn Gates.is_right(self, catalog: Catalog) -> Bool {
  @is_numbered()
    and (every input in @inputs { input.test < catalog.test_count })
    and every truths: Truths {
      if catalog.allows(truths) {
        every gate in 0..gate_count {
          is_spoiled(@inputs, gate, truths) == has_false_part(@chosen, gate, truths)
        }
      }
    }
}

// All that has changed is that combined gates may have been added.
pub spec fn Gates.extends(self, before: Gates) -> Bool {
  @is_numbered()
    and @count >= before.count
    and @inputs == before.inputs
    and @chosen == before.chosen
    and @rows == before.rows
    and every truths: Truths {
      every gate in 0..before.count { @is_open(gate, truths) == before.is_open(gate, truths) }
    }
}

pub spec fn Gates.are_gates_of_needs(self, gate_of: [Gate]) -> Bool {
  every number, gate in gate_of {
    gate == no_gate or (gate <= @chosen.size and @chosen[gate - 1].number == number)
  }
}

spec fn can_be_gate(need: Need, catalog: Catalog) -> Bool {
  need.slot() < catalog.test_count
    or (need.slot() < catalog.inputs.all.size
      and every part in catalog.inputs.all[need.slot()] { part.slot() < catalog.test_count })
}

spec fn are_positions(positions: Map<Slot, Size>, inputs: [Input]) -> Bool {
  every test, position in positions { position < inputs.size and inputs[position].test == test }
}

// The inputs now also spoil this gate if one of these parts isn't met.
spec fn has_parts_added(inputs: [Input], before: [Input], parts: [Need], gate: Int) -> Bool {
  (every input in inputs {
    (any known in before { known.test == input.test })
      or any part in parts { part.slot() == input.test }
  })
    and every truths: Truths {
      every each in 0..gate_count {
        is_spoiled(inputs, each, truths)
          == (is_spoiled(before, each, truths) or (each == gate and not truths.meets_all(parts)))
      }
    }
}
