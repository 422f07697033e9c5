// Gives each leader of a plan its block of rows, and chooses the gates.

import ./bytecode { Leader, Program, can_be_scanned }
import ./catalog { Catalog }
import ./estimates { Estimates }
import ./gates { Gate, no_gate }
import ./need { Need, Slot, Truths }
import ./path { are_counts, rows_of }
import ./plan { RowCounts }
import ./sampler { Rota }

part proofs/layout

// Checking this many rows' gates takes no longer than calling a group that would lead them.
const max_unled_rows = 128

pub data Layout {
  row_count: u32 = 0,
  first_rows: List<u32>,  // For each need that leads, where its block starts.
  gate_of: List<Gate>,
  is_called: List<Bool>,  // Whether some leader or sample needs each slot.

  owners: ProofOnly<List<Need>> = proof_only([]),  // The leader of each row that has its place.
  waiting: ProofOnly<List<Need>>,                  // The same, in the order of the plan's paths.
}

// Gives the program its leaders, its gates and its lists to sample.
internal fn Layout.new(
  take counts: RowCounts,
  waiting: ProofOnly<List<Need>>,
  take rota: Rota,
  edit program: Program,
  catalog: Catalog,
  estimates: Estimates,
) -> Layout {
  proved require are_counts(counts.led, waiting), program.is_empty()
  claim result.is_right(program, catalog) and result.waiting == waiting

  leaders = needs_with_rows(counts.led)
  for need in leaders {
    if leads_few(need, counts.led, catalog) {
      counts.demand[need.number] += F32(counts.led[need.number])
    }
  }

  gate_of = program.gates.choose(counts.demand.take(), catalog, estimates)
  var made = Layout {
    first_rows: List.filled(counts.led.size, u32(0)),
    gate_of,
    is_called: List.filled(catalog.slot_count(), false),
    waiting,
  }

  (unled_rows, others) = made.place_unled(leaders, counts.led, catalog)
  program.unled_rows = unled_rows
  made.row_count = made.place_led(others, counts.led, edit program, catalog)
  program.rota = rota
  mark_all(edit made.is_called, program.rota.groups)
  made
}

fn mark_all(edit is_called: [Bool], slots: [Slot]) {
  claim keeps_marks(is_called, old is_called)
  claim every slot in slots { is_marked(is_called, slot) }

  for slot in slots { is_called[slot] = true }
}

// Returns the needs that lead some rows, in ascending order.
fn needs_with_rows(counts: [u32]) -> List<Need> {
  claim are_ascending(result)
    and every need: Need { result.has(need) == (rows_of(counts, need) > 0) }

  var leaders = List<Need>()
  for number, count in counts {
    if count > 0 { leaders.push(Need { number: u32(number) }) }
  }

  leaders
}

// Places the rows of the leaders that gates stand in for. Returns how many rows that is, and the
// other leaders.
fn Layout.place_unled(
  edit self,
  leaders: [Need],
  counts: [u32],
  catalog: Catalog,
) -> (u32, List<Need>) {
  proved require @are_being_placed(), @owners.size == 0, are_ascending(leaders)
  proved require are_counts(counts, @waiting), every need in leaders { @waiting.count_of(need) > 0 }
  claim @have_placed_unled(leaders, result.0, result.1, catalog)

  var row_count: u32 = 0, others = List<Need>()
  for at, need in leaders {
    invariant @have_placed_unled(leaders[..at], row_count, others, catalog)

    if leads_few(need, counts, catalog) and @gate_of[need.number] != no_gate {
      row_count = @place_rows(need, row_count, counts[need.number]).end
    } else {
      others.push(need)
    }
  }

  (row_count, others)
}

// Places the rows of these leaders after the unled ones, and returns how many there are in all.
fn Layout.place_led(
  edit self,
  leaders: [Need],
  counts: [u32],
  edit program: Program,
  catalog: Catalog,
) -> u32 {
  proved require @are_being_placed(), @owners.size == program.unled_rows
  proved require are_ascending(leaders), every need in leaders { not @owners.has(need) }
  proved require are_counts(counts, @waiting), every need in leaders { @waiting.count_of(need) > 0 }
  proved require program.scanned.size == 0, program.other_leaders.size == 0
  claim @have_placed_led(leaders, old @owners, program, catalog)

  var row_count = program.unled_rows
  for at, need in leaders {
    invariant @have_placed_led(leaders[..at], old @owners, program, catalog)
      and row_count == @owners.size
    invariant every later in at..leaders.size {
      not @owners.has(leaders[later])
        and every each in program.scanned { each.need.number < leaders[later].number }
    }

    leader = @place_rows(need, row_count, counts[need.number])
    row_count = leader.end
    slot = need.slot()
    if need.is_negated() or catalog.is_group(slot) or not catalog.inputs_of(slot).is_empty() {
      program.other_leaders.push(leader)
      @is_called[slot] = true
    } else {
      program.scanned.push(leader)
    }
  }

  row_count
}

fn leads_few(need: Need, counts: [u32], catalog: Catalog) -> Bool {
  catalog.is_group(need.slot()) and counts[need.number] <= max_unled_rows
}

fn Layout.place_rows(edit self, need: Need, start: u32, count: u32) -> Leader {
  proved require @are_being_placed(), start == @owners.size
  proved require count == @waiting.count_of(need), count > 0, not @owners.has(need)
  claim @are_being_placed() and @is_placed(need) and (old @owners).is_prefix_of(@owners)
  claim result.need == need and result.start == start and result.end == @owners.size
  claim every row in start..@owners.size { @owners[row] == need }

  @owners = proof_only(@owners + range_list(0, count).map(_ => need))
  @first_rows[need.number] = start
  Leader { need, start, end: start + count }
}
