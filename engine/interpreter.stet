// Runs bytecode for one request at a time, and reuses its memory for the next.
//
// The paths that a request opens are followed side by side, one branch of each in a round. Then the
// processor has no path's length to guess, and can wait for many paths' memory at once.

import hint
import masks
import ./answers { Answers, Context, Outcome }
import ./bytecode { Address, Campaign, Leader, Program }
import ./catalog { Catalog }
import ./gates { rows_at_once }
import ./need { Need }
import ./ranking { Ranking }

pub type Interpreter {
  answers: Answers,
  opened: List<Block> = [],  // The rows of the leaders that the request has met.

  // These two have room for all the rows that the request has opened.
  waiting: List<Address> = [],  // The next branch of each path that's still being followed.
  accepted: List<Campaign> = [],

  ranking: Ranking,
}

type Block { start: u32, end: u32 }

// How much of `waiting` and `accepted` is in use.
type Counts { waiting: Size = 0, accepted: Size = 0 }

// The range of tests whose outcomes will be asked for after a request.
pub data Batch { start: Size, end: Size }

pub fn Interpreter.new(catalog: Catalog) -> Interpreter {
  Interpreter { answers: Answers.new(catalog), ranking: Ranking.new(catalog.campaign_count()) }
}

// This has to be called before a new program is run.
pub fn Interpreter.prepare_for(edit self, program: Program) { @answers.prepare_for(program) }

// Starts a new request, and returns the campaigns that the program accepts, in ascending order.
// `scanned` has the tests of the program's scanned leaders.
pub fn Interpreter.run<T>(
  edit self,
  context: Context<T>,
  scanned: [T],
  batch: Batch,
  run: fn(T) -> Outcome,
) -> List<Campaign> {
  @answers.start_request()
  @opened.clear()
  if context.program.unled_rows > 0 { @open(0, context.program.unled_rows) }
  @scan_leaders(context.program.scanned, scanned, batch, run)
  @try_other_leaders(context, run)

  var counts = @start_paths(context, run)
  counts = @follow_paths(counts, context, run)
  @ranking.sorted(@accepted[..counts.accepted])
}

// Reports how each test in the batch did on the current request, and tries those that no branch
// needed.
pub simd fn Interpreter.sample<T>(
  edit self,
  batch: Batch,
  context: Context<T>,
  run: fn(T) -> Outcome,
  report: fn(Size, Outcome),
) {
  for test in batch.start..batch.end { report(test, @answers.outcome(test, context, run)) }
}

// Only the batch's tests have their failures recorded, since only their steps will be wanted.
simd fn Interpreter.scan_leaders<T>(
  edit self,
  leaders: [Leader],
  tests: [T],
  batch: Batch,
  run: fn(T) -> Outcome,
) {
  require leaders.size == tests.size

  var at = leaders.partition_point(leader => leader.need.slot() < batch.start)
  @scan(leaders[..at], tests[..at], run)
  while at < leaders.size and leaders[at].need.slot() < batch.end {
    @record_leader(leaders[at], run(tests[at]))
    at += 1
  }

  @scan(leaders[at..], tests[at..], run)
}

simd fn Interpreter.scan<T>(edit self, leaders: [Leader], tests: [T], run: fn(T) -> Outcome) {
  hint.no_inline()  // This is the hottest loop, and needs the registers to itself.
  for at, test in tests {
    outcome = run(test)
    if outcome.passed {
      hint.cold_path()
      @record_leader(leaders[at], outcome)
    }
  }
}

fn Interpreter.open(edit self, start: u32, end: u32) { @opened.push(Block { start, end }) }

fn Interpreter.record_leader(edit self, leader: Leader, outcome: Outcome) {
  @answers.record(leader.need.slot(), outcome)
  if outcome.passed { @open(leader.start, leader.end) }
}

simd fn Interpreter.try_other_leaders<T>(edit self, context: Context<T>, run: fn(T) -> Outcome) {
  for leader in context.program.other_leaders {
    if @answers.meets(leader.need, context, run) { @open(leader.start, leader.end) }
  }
}

simd fn Interpreter.start_paths<T>(
  edit self,
  context: Context<T>,
  run: fn(T) -> Outcome,
) -> Counts {
  if @opened.is_empty() { return Counts {} }

  program = context.program
  shut = program.gates.shut(test => @answers.meets(Need.of(test), context, run))
  room = @opened.sum(block => Int(block.end) - block.start) + 1
  @waiting.grow_to(room, 0)
  @accepted.grow_to(room, 0)

  var counts = Counts {}
  for block in @opened {
    for first in Int(block.start)..Int(block.end) by rows_at_once {
      in_block = (u64(1) << min(block.end - first, rows_at_once)) - 1
      var open = in_block & program.gates.open_rows(first, shut)
      while open != 0 {
        address = program.rows[first + masks.first_set_bit(open)]
        counts = go_to(address, true, counts, program, edit @waiting, edit @accepted)
        open = masks.clear_first_set_bit(open)
      }
    }
  }

  counts
}

simd fn Interpreter.follow_paths<T>(
  edit self,
  started: Counts,
  context: Context<T>,
  run: fn(T) -> Outcome,
) -> Counts {
  var counts = started
  while counts.waiting > 0 {
    for at in 0..replace(edit counts.waiting, 0) {
      address = @waiting[at]
      is_met = @answers.meets(context.program.code[address].need(), context, run)
      counts = go_to(address + 1, is_met, counts, context.program, edit @waiting, edit @accepted)
    }
  }

  counts
}

// Moves a path on to an instruction, if it's alive. To avoid a guess, this writes to both lists and
// counts at most one of them.
inline fn go_to(
  address: Address,
  is_alive: Bool,
  counts: Counts,
  program: Program,
  edit waiting: [Address],
  edit accepted: [Campaign],
) -> Counts {
  instruction = program.code[address]
  waiting[counts.waiting] = address
  accepted[counts.accepted] = instruction.campaign()
  Counts {
    waiting: counts.waiting + Int(is_alive & (not instruction.is_accept())),
    accepted: counts.accepted + Int(is_alive & instruction.is_accept()),
  }
}
