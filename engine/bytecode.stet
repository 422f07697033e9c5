// The branching code that conditions are compiled to.
//
// A path is a series of needs that leads to a campaign's being accepted. Its first need is its
// leader, and all the paths with the same leader share that branch. If it's met, it opens a block
// of rows, and each row whose gates are open jumps to the code for the rest of one path.
//
// Every test and group has a slot, which remembers its answer for the current request. The first
// branch to need an answer gets it by running the test or calling the group's routine, and later
// ones just read the slot.

import ./catalog { Catalog }
import ./gates { Gates }
import ./need { Need, Truths }
import ./pile { lane_count }
import ./sampler { Rota }

part proofs/bytecode

pub type Address = u32
pub type Campaign = u32

// Instructions and rows are odd numbers if they accept, and have their operands in the other bits.
//
// A branch goes on to the next instruction if its need is met, and otherwise ends its path or makes
// its routine fail. An accept ends a path with a match, or a routine with success.
pub type Instruction { pub readonly bits: u32 }

pub fn Instruction.branch(need: Need) -> Instruction {
  claim not result.is_accept() and result.need() == need

  Instruction { bits: need.number * 2 }
}

pub fn Instruction.accept(campaign: Campaign) -> Instruction {
  claim result.is_accept() and result.campaign() == campaign

  Instruction { bits: campaign * 2 + 1 }
}

pub fn Instruction.is_accept(self) -> Bool { (@bits & 1) != 0 }
pub fn Instruction.need(self) -> Need { Need { number: @bits >> 1 } }
pub fn Instruction.campaign(self) -> Campaign { @bits >> 1 }

// A row either jumps to the rest of its path, or accepts a campaign if there's nothing left to
// check.
pub type Row { pub readonly bits: u32 }

pub fn Row.jump(address: Address) -> Row { Row { bits: address * 2 } }
pub fn Row.accept(campaign: Campaign) -> Row { Row { bits: campaign * 2 + 1 } }

// A branch that paths start with, and the range of rows that it opens.
pub data Leader { need: Need, start: u32, end: u32 }

pub data Program {
  // The leaders that just need a test with no protectors to pass, in the order of their slots.
  // Nearly all leaders are like that, and the interpreter has a faster loop for them.
  scanned: List<Leader> = [],
  other_leaders: List<Leader> = [],

  // This many rows, from the first, have a gate in place of a leader. Every request opens them.
  unled_rows: u32 = 0,

  rows: List<Row> = [],
  gates: Gates = Gates.new(),
  code: List<Instruction> = [],
  routines: List<Address> = [],  // Where each group's routine starts, if it's ever called.
  rota: Rota = Rota {},
}

// The program accepts just the campaigns that suit a request, whichever tests pass on it.
pub spec fn Program.is_right(self, catalog: Catalog) -> Bool {
  @can_run(catalog) and every truths: Truths {
    every campaign: Campaign {
      if catalog.allows(truths) {
        @accepts(campaign, truths) == catalog.suits(campaign, truths)
      }
    }
  }
}

// The interpreter reads rows and code in blocks, so this and `end_code` leave some room past them.
pub fn Program.make_rows(edit self, count: Size) {
  @rows = List.filled(count + lane_count, Row.jump(0))
  @gates.make_rows(count + lane_count)
}

// Starts to fetch a range of rows, which are seldom in the cache. The processor sees for itself
// where a long one goes on.
pub inline fn Program.prefetch_rows(self, start: Size, end: Size) {
  for row in start..min(end, start + 256) by 16 {
    @rows.prefetch(row)
    @gates.prefetch_row(row)
  }
}

pub fn Program.end_code(edit self) { @code.grow_by(lane_count, Instruction.accept(0)) }

// Adds code that accepts a campaign if the needs on a stack are all met, from the top down.
pub fn Program.add_code(edit self, stack: [Need], campaign: Campaign = 0) -> Address {
  claim result < @code.size and (old @code).is_prefix_of(@code) and is_closed(@code)
  claim every at in old @code.size..@code.size {
    @code[at].is_accept() or stack.has(@code[at].need())
  }

  claim every truths: Truths {
    accepted_from(@code, result, truths) == if truths.meets_all(stack) { campaign } else { none }
  }

  start = Address(@code.size)
  for at, need in reverse stack {
    invariant every truths: Truths {
      are_taken(@code[start..], truths) == truths.meets_all(stack[at..])
    }

    @code.push(Instruction.branch(need))
  }

  @code.push(Instruction.accept(campaign))
  proof branches_need_all(@code, start, @code.size - 1)
  start
}
