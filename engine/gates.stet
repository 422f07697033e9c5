// Gates let a request skip most rows without following their paths.
//
// Some cheap tests, such as those of an ad's size, are needed by so many paths that it pays to run
// them once the leaders have been tried. Their answers settle all the groups that are made of
// nothing else. Such a test or group is a gate. A row names the gates that its path needs, in place
// of branches, and eight rows are checked against them at once.

import ./catalog { Catalog }
import ./estimates { Estimates }
import ./need { Need, Slot, Truths }
import ./pile { lane_count }

part proofs/gates

// If a path has more gates than this, one more gate is made to stand for them all. Once the numbers
// have run out, paths keep branches instead.
pub const gates_per_row = 4

pub type Gate = u8
pub const no_gate: Gate = 0  // This one is never shut.
const gate_count = 256

// A row's gates, with one in each byte.
pub type RowGates = u32

// There's a bit for each gate.
pub type GateSet = [u8; gate_count / 8]
pub const no_gates: GateSet = [0; gate_count / 8]

// A test, and the gates that have a false part if it fails, and if it passes.
pub data Input { test: Slot, spoils: [GateSet; 2] = [no_gates; 2] }

pub type Gates {
  pub readonly inputs: List<Input> = [],
  opposites: GateSet = no_gates,  // The gates that need a false part, and are shut without one.
  pub readonly count: Int = 1,
  combined: Map<GateSet, Gate> = Map(),  // Each of these is shut if any in its set is.
  pub readonly rows: List<Gate> = [],    // There are `gates_per_row` for each row.

  // The needs that the gates from 1 on stand for. The combined gates come after those.
  pub readonly chosen: ProofOnly<List<Need>> = proof_only([]),
}

// A gate is open if the needs that it stands for are met.
pub spec fn Gates.is_open(self, gate: Int, truths: Truths) -> Bool {
  is_met(@chosen, gate, truths) and not has_shut_part(@chosen, @combined, gate, truths)
}

pub fn Gates.new() -> Gates { Gates {} }

// Chooses the gates, given how many rows with each need an average request opens. Returns each
// need's gate.
internal fn Gates.choose(
  edit self,
  demand: [F32],
  catalog: Catalog,
  estimates: Estimates,
) -> List<Gate> {
  proved require @is_empty()
  claim @is_right(catalog) and @are_gates_of_needs(result)

  var gate_of = List.filled(demand.size, no_gate), positions = Map<Slot, Size>()
  for need in worthwhile_needs(demand, catalog, estimates).first_items(gate_count - 1) {
    gate_of[need.number] = @add_gate_for(need, catalog, edit positions)
  }

  gate_of
}

// `positions` says where each test is among the inputs.
fn Gates.add_gate_for(
  edit self,
  need: Need,
  catalog: Catalog,
  edit positions: Map<Slot, Size>,
) -> Gate {
  proved require @is_right(catalog), @combined.size == 0, are_positions(positions, @inputs)
  proved require can_be_gate(need, catalog)
  claim @is_right(catalog) and are_positions(positions, @inputs)
  claim @chosen == old @chosen + [need] and result == @chosen.size

  gate = @new_gate()
  @chosen = proof_only(@chosen + [need])
  if need.is_negated() { add_gate(edit @opposites, gate) }
  if catalog.is_group(need.slot()) {
    add_inputs(edit @inputs, edit positions, catalog.inputs_of(need.slot()), gate)
  } else {
    add_inputs(edit @inputs, edit positions, [Need.of(need.slot())], gate)
  }

  gate
}

fn add_inputs(
  edit inputs: List<Input>,
  edit positions: Map<Slot, Size>,
  parts: [Need],
  gate: Gate,
) {
  proved require are_positions(positions, inputs)
  claim are_positions(positions, inputs) and has_parts_added(inputs, old inputs, parts, gate)

  for at, part in parts {
    invariant are_positions(positions, inputs)
      and has_parts_added(inputs, old inputs, parts[..at], gate)

    spec before = inputs
    position = positions.get_or_insert(part.slot(), inputs.size)
    if position == inputs.size { inputs.push(Input { test: part.slot() }) }
    add_gate(edit inputs[position].spoils[Int(part.is_negated())], gate)
    prove has_parts_added(inputs, before, [part], gate)
  }
}

// Returns a gate that's open when all of these are, unless the numbers have run out.
internal fn Gates.combine(edit self, gates: [Gate]) -> Gate? {
  proved require @is_numbered(), every gate in gates { gate <= @chosen.size }
  claim @extends(old self)
  claim if result is some(gate) {
    gate < @count and every truths: Truths { @is_open(gate, truths) == @are_open(gates, truths) }
  }

  set = set_of(gates)
  if @combined.get(set) is some(known) { return known }
  if @count == gate_count { return none }

  gate = @new_gate()
  @combined[set] = gate
  gate
}

fn Gates.new_gate(edit self) -> Gate {
  @count += 1
  Gate(@count - 1)
}

pub fn Gates.make_rows(edit self, count: Size) {
  @rows = List.filled(count * gates_per_row, no_gate)
}

pub inline fn Gates.set_row(edit self, row: Size, gates: RowGates) {
  claim @of_row(row) == gates_in(gates)
  claim every other: Size { other == row or @of_row(other) == (old self).of_row(other) }

  @rows.store_le32(row * gates_per_row, gates)
}

// Returns the gates that a request doesn't get through, given those that its inputs spoil.
internal inline fn Gates.shut(self, spoiled: GateSet) -> GateSet {
  proved require @is_numbered()
  claim every truths: Truths {
    if @are_spoiled(spoiled, truths) { @are_shut(result, truths) }
  }

  var shut = differences(spoiled, @opposites)
  spec first = shut
  for set, gate in @combined {
    invariant every each in 0..gate_count {
      has_gate(shut, each)
        == (has_gate(first, each) or any entry in @combined.entry_list() {
          entry.value == each and not _rest.has(entry.key) and shares_a_gate(first, entry.key)
        })
    }

    prove shares_a_gate(shut, set) == shares_a_gate(first, set)
    if overlap(shut, set) { add_gate(edit shut, gate) }
  }

  shut
}

pub inline fn Gates.prefetch_row(self, row: Size) { @rows.prefetch(row * gates_per_row) }

pub inline fn Gates.of_rows(self, start: Size, end: Size) -> [Gate] {
  @rows[start * gates_per_row..end * gates_per_row]
}

// Returns a bit for each of eight rows, which is set if none of its gates is shut.
pub inline fn open_lanes(gates: [Gate], shut: GateSet) -> u8 {
  require gates.size == lane_count * gates_per_row
  claim every lane in 0..lane_count {
    has_bit(result, lane)
      == every k in 0..gates_per_row { not has_gate(shut, gates[lane * gates_per_row + k]) }
  }

  var blocked = [u8(0); lane_count * gates_per_row]
  for k in 0..blocked.size { blocked[k] = bit_in(shut, gates[k]) }

  clear_lanes(blocked)
}

inline fn clear_lanes(blocked: [u8; lane_count * gates_per_row]) -> u8 {
  claim every lane in 0..lane_count {
    has_bit(result, lane) == every k in 0..gates_per_row { blocked[lane * gates_per_row + k] == 0 }
  }

  var open: u32 = 0
  for k in 0..lane_count {
    open |= if blocked.load_le32(k * gates_per_row) == 0 { u32(1) << k } else { 0 }
  }

  u8.wrap(open)
}

inline fn bit_of(gate: Gate) -> u8 {
  bits: [u8; 8] = [1, 2, 4, 8, 16, 32, 64, 128]
  bits[gate & 7]
}

inline fn bit_in(set: GateSet, gate: Gate) -> u8 {
  claim (result != 0) == has_gate(set, gate)

  set[gate >> 3] & bit_of(gate)
}

fn add_gate(edit set: GateSet, gate: Gate) {
  claim every each in 0..gate_count {
    has_gate(set, each) == (each == gate or has_gate(old set, each))
  }

  set[gate >> 3] |= bit_of(gate)
}

fn set_of(gates: [Gate]) -> GateSet {
  claim every each in 0..gate_count {
    has_gate(result, each) == any gate in gates { gate == each }
  }

  var set = no_gates
  for gate in gates { add_gate(edit set, gate) }
  set
}

pub inline fn add_gates(edit set: GateSet, more: GateSet) {
  claim every gate in 0..gate_count {
    has_gate(set, gate) == (has_gate(old set, gate) or has_gate(more, gate))
  }

  for at in 0..set.size { set[at] |= more[at] }
}

// Returns the gates that are in just one of the sets.
inline fn differences(a: GateSet, b: GateSet) -> GateSet {
  claim every gate in 0..gate_count {
    has_gate(result, gate) == (has_gate(a, gate) != has_gate(b, gate))
  }

  var set = no_gates
  for at in 0..set.size { set[at] = a[at] ^ b[at] }
  set
}

inline fn overlap(a: GateSet, b: GateSet) -> Bool {
  claim result == shares_a_gate(a, b)

  var shared: u8 = 0
  for at in 0..a.size { shared |= a[at] & b[at] }

  shared != 0
}

// Returns the needs that could be gates, with the most wanted first.
//
// A gate saves the branches on its need, but all of its tests are then run, even those that a group
// would have skipped. So each need pays for the same share of each of its tests, as far as the
// steps that it saves will go, and can only be a gate if they're all paid for.
fn worthwhile_needs(demand: [F32], catalog: Catalog, estimates: Estimates) -> List<Need> {
  claim every need in result { can_be_gate(need, catalog) }

  var needs = List<Need>(), share_paid = List.filled(catalog.test_count, F32(0))
  for number, wanted in demand {
    if wanted == 0.0 { continue }
    need = Need { number: u32(number) }
    if catalog.is_group(need.slot()) and not catalog.has_only_tests(need.slot()) { continue }
    needs.push(need)

    var steps = F32(0)
    for_each_part(need.slot(), catalog, part => { steps += estimates.unshared_steps(part.slot()) })

    for_each_part(need.slot(), catalog, part => { share_paid[part.slot()] += wanted / steps })
  }

  needs.retain(need => {
    var is_paid_for = true
    for_each_part(need.slot(), catalog, part => {
      if share_paid[part.slot()] <= 1.0 { is_paid_for = false }
    })

    is_paid_for
  })

  needs.sort_by(need => -demand[need.number])
  needs
}

// A test counts as a group whose only part is itself.
inline fn for_each_part(slot: Slot, catalog: Catalog, visit: fn(Need)) {
  if not catalog.is_group(slot) { return visit(Need.of(slot)) }
  for part in catalog.inputs_of(slot) { visit(part) }
}
