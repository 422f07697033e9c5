// Gates let a request skip most rows without following their paths.
//
// Some cheap tests, such as those of an ad's size, are needed by so many paths that it pays to run
// them once the leaders have been tried. Their answers settle all the groups that are made of
// nothing else. Such a test or group is a gate. A row names the gates that its path needs, in place
// of branches, and eight rows are checked against them at once.

import ./catalog { Catalog }
import ./estimates { Estimates }
import ./need { Need, Slot }
import ./pile { lane_count }

// If a path has more gates than this, one more gate is made to stand for them all. Once the numbers
// have run out, paths keep branches instead.
pub const gates_per_row = 4

pub type Gate = u8
pub const no_gate: Gate = 0  // This one is never shut.
const gate_count = 256

// A row's gates, with one in each byte.
pub type RowGates = u32

// There's a bit for each gate.
pub type GateSet = [u8; gate_count / 8]
const no_gates: GateSet = [0; gate_count / 8]

// A test, and the gates that have a false part if it fails, and if it passes.
type Input { test: Slot, spoils: [GateSet; 2] = [no_gates; 2] }

pub type Gates {
  inputs: List<Input> = [],
  opposites: GateSet = no_gates,  // The gates that need a false part, and are shut without one.
  count: Int = 1,
  combined: Map<GateSet, Gate> = Map(),  // Each of these is shut if any in its set is.
  rows: List<Gate> = [],                 // There are `gates_per_row` for each row.
}

pub fn Gates.new() -> Gates { Gates {} }

// Chooses the gates, given how many rows with each need an average request opens. Returns each
// need's gate.
pub fn Gates.choose(
  edit self,
  demand: [F32],
  catalog: Catalog,
  estimates: Estimates,
) -> List<Gate> {
  var gate_of = List.filled(demand.size, no_gate), positions = Map<Slot, Size>()
  for need in worthwhile_needs(demand, catalog, estimates).first_items(gate_count - 1) {
    gate = @new_gate()
    gate_of[need.number] = gate
    if need.is_negated() { add_gate(edit @opposites, gate) }
    for_each_part(need.slot(), catalog, part => {
      position = positions.get_or_insert(part.slot(), @inputs.size)
      if position == @inputs.size { @inputs.push(Input { test: part.slot() }) }
      add_gate(edit @inputs[position].spoils[Int(part.is_negated())], gate)
    })
  }

  gate_of
}

// Returns a gate that's open when all of these are, unless the numbers have run out.
pub fn Gates.combine(edit self, gates: [Gate]) -> Gate? {
  var set = no_gates
  for gate in gates { add_gate(edit set, gate) }
  if @combined.get(set) is some(known) { return known }
  if @count == gate_count { return none }

  gate = @new_gate()
  @combined[set] = gate
  gate
}

fn Gates.new_gate(edit self) -> Gate {
  @count += 1
  Gate(@count - 1)
}

pub fn Gates.make_rows(edit self, count: Size) {
  @rows = List.filled(count * gates_per_row, no_gate)
}

pub inline fn Gates.set_row(edit self, row: Size, gates: RowGates) {
  @rows.store_le32(row * gates_per_row, gates)
}

// Returns the gates that a request doesn't get through.
pub inline fn Gates.shut(self, passes: fn(Slot) -> Bool) -> GateSet {
  var shut = no_gates
  for input in @inputs {
    spoiled = input.spoils[Int(passes(input.test))]
    for at in 0..shut.size { shut[at] |= spoiled[at] }
  }

  for at in 0..shut.size { shut[at] ^= @opposites[at] }
  for set, gate in @combined {
    var shared: u8 = 0
    for at in 0..shut.size { shared |= shut[at] & set[at] }
    if shared != 0 { add_gate(edit shut, gate) }
  }

  shut
}

pub inline fn Gates.prefetch_row(self, row: Size) { @rows.prefetch(row * gates_per_row) }

pub inline fn Gates.of_rows(self, start: Size, end: Size) -> [Gate] {
  @rows[start * gates_per_row..end * gates_per_row]
}

// Returns a bit for each of eight rows, which is set if none of its gates is shut.
pub inline fn open_lanes(gates: [Gate], shut: GateSet) -> u8 {
  require gates.size == lane_count * gates_per_row

  var blocked = [u8(0); lane_count * gates_per_row]
  for k in 0..blocked.size { blocked[k] = shut[gates[k] >> 3] & bit_of(gates[k]) }

  var open: u32 = 0
  for k in 0..lane_count {
    open |= if blocked.load_le32(k * gates_per_row) == 0 { u32(1) << k } else { 0 }
  }

  u8.wrap(open)
}

inline fn bit_of(gate: Gate) -> u8 {
  bits: [u8; 8] = [1, 2, 4, 8, 16, 32, 64, 128]
  bits[gate & 7]
}

fn add_gate(edit set: GateSet, gate: Gate) { set[gate >> 3] |= bit_of(gate) }

// Returns the needs that could be gates, with the most wanted first. A test is worth running for
// every request if that takes no more steps than the branches on it would.
fn worthwhile_needs(demand: [F32], catalog: Catalog, estimates: Estimates) -> List<Need> {
  var needs = List<Need>(), test_demand = List.filled(catalog.test_count, F32(0))
  for number, wanted in demand {
    if wanted == 0.0 { continue }
    need = Need { number: u32(number) }
    if catalog.is_group(need.slot()) and not catalog.has_only_tests(need.slot()) { continue }
    needs.push(need)
    for_each_part(need.slot(), catalog, part => { test_demand[part.slot()] += wanted })
  }

  needs.retain(need => {
    var is_worthwhile = true
    for_each_part(need.slot(), catalog, part => {
      if test_demand[part.slot()] <= estimates.unshared_steps(part.slot(), catalog) {
        is_worthwhile = false
      }
    })

    is_worthwhile
  })

  needs.sort_by(need => -demand[need.number])
  needs
}

// A test counts as a group whose only part is itself.
inline fn for_each_part(slot: Slot, catalog: Catalog, visit: fn(Need)) {
  if not catalog.is_group(slot) { return visit(Need.of(slot)) }
  for part in catalog.inputs_of(slot) { visit(part) }
}
