// Runs bytecode for one request at a time, and reuses its memory for the next.
//
// A request follows a few short paths out of thousands. Their branches are first copied end to end,
// so that the processor has no path's length to guess, and can fetch many paths' memory at once.

import ./answers { Answers, Context }
import ./bytecode { Campaign, Leader, Program }
import ./catalog { Catalog }
import ./gates { GateSet, add_gates, gates_per_row, no_gates, open_lanes }
import ./history { Outcome }
import ./need { Need }
import ./pile { Pile, first_lanes, halved, lane_count, lanes_of, odd_lanes }
import ./ranking { Ranking }

pub type Interpreter<T: Owned + Copy> {
  answers: Answers<T>,
  scanned: List<T> = [],  // Copies of the tests that the program scans, so that they lie together.
  scanned_before: List<u32> = [],  // How many of those come before each test, and before the end.

  // Each of these is filled from the one before it, as a request goes on.
  opened: List<Block> = [],      // The rows of the leaders that it met.
  open_rows: Pile = Pile.new(),  // Those of them whose gates are open.
  jumps: Pile = Pile.new(),      // Where they jump to, unless they accept at once.
  needs: Pile = Pile.new(),      // What the branches of those paths need.
  endings: List<Ending> = [],    // There's one for each jump.
  accepted: Pile = Pile.new(),

  ranking: Ranking,
}

type Block { start: u32, end: u32 }

// Where a path ends among the needs, and the campaign that it then accepts.
type Ending { at: u32, campaign: Campaign }

// The range of tests whose outcomes will be asked for after a request.
pub data Batch { start: Size, end: Size }

pub fn Interpreter.new(take tests: List<T>, catalog: Catalog) -> Interpreter<T> {
  Interpreter {
    answers: Answers.new(tests, catalog),
    ranking: Ranking.new(catalog.campaign_count()),
  }
}

pub fn Interpreter.test(self, slot: Size) -> read T { @answers.test(slot) }

// This has to be called before a new program is run.
pub fn Interpreter.prepare_for(edit self, program: Program) {
  @scanned = program.scanned.map(leader => @answers.test(leader.need.slot()))
  @scanned_before.clear()
  for count, leader in program.scanned {
    @scanned_before.grow_to(leader.need.slot() + 1, u32(count))
  }

  @scanned_before.grow_to(@answers.test_count() + 1, u32(program.scanned.size))
  @answers.prepare_for(program)
}

// Starts a new request, and returns the campaigns that the program accepts, in ascending order.
pub fn Interpreter.run(
  edit self,
  context: Context,
  batch: Batch,
  run: fn(T) -> Outcome,
) -> List<Campaign> {
  @answers.start_request(context)
  @try_leaders(context, batch, run)
  if @opened.is_empty() { return [] }

  for block in @opened { context.program.prefetch_rows(block.start, block.end) }
  shut = @shut_gates(context, run)
  @open_paths(context.program, shut)
  @link_paths(context.program)
  @follow_paths(context, run)
  @ranking.sorted(@accepted.items())
}

// Reports how each test in the batch did on the current request, and tries those that no branch
// needed.
pub simd fn Interpreter.sample(
  edit self,
  batch: Batch,
  context: Context,
  run: fn(T) -> Outcome,
  report: fn(Size, Outcome),
) {
  for test in batch.start..batch.end { report(test, @answers.outcome(test, context, run)) }
}

simd fn Interpreter.try_leaders(edit self, context: Context, batch: Batch, run: fn(T) -> Outcome) {
  program = context.program
  @opened.clear()
  if program.unled_rows > 0 { @opened.push(Block { start: 0, end: program.unled_rows }) }

  leaders = program.scanned
  var at = Int(@scanned_before[batch.start])
  scan(leaders[..at], @scanned[..at], edit @answers, edit @opened, context.catalog, run)
  while at < leaders.size and leaders[at].need.slot() < batch.end {
    try_leader(leaders[at], @scanned[at], true, edit @answers, edit @opened, context.catalog, run)
    at += 1
  }

  scan(leaders[at..], @scanned[at..], edit @answers, edit @opened, context.catalog, run)
  for leader in program.other_leaders {
    if @answers.meets(leader.need, context, run) { open(leader, edit @opened) }
  }
}

simd fn scan<T: Owned + Copy>(
  leaders: [Leader],
  tests: [T],
  edit answers: Answers<T>,
  edit opened: List<Block>,
  catalog: Catalog,
  run: fn(T) -> Outcome,
) {
  require leaders.size == tests.size

  for at, test in tests {
    try_leader(leaders[at], test, false, edit answers, edit opened, catalog, run)
  }
}

inline fn try_leader<T: Owned + Copy>(
  leader: Leader,
  test: T,
  is_sampled: Bool,
  edit answers: Answers<T>,
  edit opened: List<Block>,
  catalog: Catalog,
  run: fn(T) -> Outcome,
) {
  if answers.scan(leader.need.slot(), test, is_sampled, catalog, run) { open(leader, edit opened) }
}

fn open(leader: Leader, edit opened: List<Block>) {
  opened.push(Block { start: leader.start, end: leader.end })
}

simd fn Interpreter.shut_gates(edit self, context: Context, run: fn(T) -> Outcome) -> GateSet {
  var spoiled = no_gates
  for input in context.program.gates.inputs {
    add_gates(edit spoiled, input.spoils[Int(@answers.meets(Need.of(input.test), context, run))])
  }

  context.program.gates.shut(spoiled)
}

// Fills `accepted` and `jumps` from the opened rows that get through their gates.
simd fn Interpreter.open_paths(edit self, program: Program, shut: GateSet) {
  @open_rows.reset(@opened.sum(block => Int(block.end) - block.start))
  for block in @opened {
    size = Int(block.end) - block.start
    end = block.start + size.round_up(lane_count)
    rows = program.rows[block.start..end]
    gates = program.gates.of_rows(block.start, end)
    var first = 0
    while first < size {
      open = open_lanes(gates[first * gates_per_row..][..lane_count * gates_per_row], shut)
      @open_rows.push_chosen(
        lanes_of(rows[first..], row => row.bits),
        open & first_lanes(size - first),
      )
      first += lane_count
    }
  }

  @accepted.reset(@open_rows.size)
  @jumps.reset(@open_rows.size)
  for first in 0..@open_rows.size by lane_count {
    rows = @open_rows.lanes_at(first)
    in_pile = first_lanes(@open_rows.size - first)
    @accepted.push_chosen(halved(rows), in_pile & odd_lanes(rows))
    @jumps.push_chosen(halved(rows), in_pile & ~odd_lanes(rows))
  }
}

// Fills `needs` and `endings` from the code that the jumps lead to.
simd fn Interpreter.link_paths(edit self, program: Program) {
  for address in @jumps.items() { program.code.prefetch(address) }

  @needs.reset(@jumps.size * lane_count)
  @endings.clear()
  for jump in @jumps.items() {
    var address = Int(jump)
    loop {
      instructions = lanes_of(program.code[address..], instruction => instruction.bits)
      branch_count = (u32(odd_lanes(instructions)) | (1 << lane_count)).trailing_zeros()
      @needs.push_first(halved(instructions), branch_count)
      address += branch_count
      if branch_count < lane_count { break }
      @needs.reserve(@jumps.size * lane_count)
    }

    @endings.push(Ending { at: u32(@needs.size), campaign: program.code[address].campaign() })
  }
}

// A need that isn't met skips the rest of its path. Every other path is accepted.
simd fn Interpreter.follow_paths(edit self, context: Context, run: fn(T) -> Outcome) {
  needs = @needs.items()
  var at = 0, path = 0
  while path < @endings.size {
    while at < needs.size and @answers.meets(Need { number: needs[at] }, context, run) { at += 1 }
    while path < @endings.size {
      ending = @endings[path]
      path += 1
      if ending.at > at {
        at = ending.at
        break
      }

      @accepted.push(ending.campaign)
    }
  }
}
