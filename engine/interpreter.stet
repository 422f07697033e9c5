// Runs bytecode for one request at a time, and reuses its memory for the next.
//
// A request follows a few short paths out of thousands. Their branches are first copied end to end,
// so that the processor has no path's length to guess, and can fetch many paths' memory at once.

import ./answers { Answers, Context }
import ./bytecode {
  Campaign, Leader, Program, accepted_by_row, accepted_from, any_opens, can_be_scanned,
}
import ./catalog { Catalog }
import ./gates { GateSet, add_gates, gates_per_row, has_gate, is_spoiled, no_gates, open_lanes }
import ./history { Outcome }
import ./need { Need, Truths }
import ./pile {
  Pile, among_first, count_until_odd, even_lanes, halved, lane_count, lanes_of, odd_lanes,
}
import ./ranking { Ranking, is_ascending }

part proofs/interpreter

pub type Interpreter<T: Owned + Copy> {
  pub readonly answers: Answers<T>,
  scanned: List<T> = [],  // Copies of the tests that the program scans, so that they lie together.
  scanned_before: List<u32> = [],  // How many of those come before each test, and before the end.

  // Each of these is filled from the one before it, as a request goes on.
  opened: List<Block> = [],      // The rows of the leaders that it met.
  open_rows: Pile = Pile.new(),  // Those of them whose gates are open.
  jumps: Pile = Pile.new(),      // Where they jump to, unless they accept at once.
  needs: Pile = Pile.new(),      // What the branches of those paths need.
  endings: List<Ending> = [],    // There's one for each jump.
  accepted: Pile = Pile.new(),

  ranking: Ranking,
}

type Block { start: u32, end: u32 }

// Where a path ends among the needs, and the campaign that it then accepts.
type Ending { at: u32, campaign: Campaign }

// The range of tests whose outcomes will be asked for after a request.
pub data Batch { start: Size, end: Size }

pub fn Interpreter.new(take tests: List<T>, catalog: Catalog) -> Interpreter<T> {
  claim result.answers.fit(catalog) and identical(result.answers.history.tests, tests)

  Interpreter {
    answers: Answers.new(tests, catalog),
    ranking: Ranking.new(catalog.campaign_count()),
  }
}

// This has to be called before a new program is run.
pub fn Interpreter.prepare_for(edit self, program: Program) {
  claim every catalog: Catalog {
    if (old @answers).fit(catalog) { @is_prepared_for(program, catalog) }
  }

  @scanned = program.scanned.map(leader => @answers.test(leader.need.slot()))
  @scanned_before.clear()
  for count, leader in program.scanned {
    @scanned_before.grow_to(leader.need.slot() + 1, u32(count))
  }

  @scanned_before.grow_to(@answers.test_count() + 1, u32(program.scanned.size))
  @answers.prepare_for(program)
}

// Starts a new request, and returns the campaigns that the program accepts, in ascending order.
internal fn Interpreter.run(
  edit self,
  context: Context,
  batch: Batch,
  run: fn(T) -> Outcome,
) -> List<Campaign> {
  proved require @is_prepared_for(context.program, context.catalog),
    context.program.can_run(context.catalog)
  claim @is_prepared_for(context.program, context.catalog) and @answers.are_ready(context)
  claim is_ascending(result)
  claim every truths: Truths {
    every campaign: Campaign {
      if @answers.allow(truths, context.catalog) {
        result.has(campaign) == context.program.accepts(campaign, truths)
      }
    }
  }

  @answers.start_request(context)
  @try_leaders(context, batch, run)
  if @opened.is_empty() { return [] }

  for block in @opened { context.program.prefetch_rows(block.start, block.end) }
  shut = @shut_gates(context, run)
  @find_open_rows(context.program, shut)
  prove every truths: Truths {
    if @answers.allow(truths, context.catalog) {
      are_reached(@open_rows.numbers(), context.program, truths)
    }
  }

  @follow_open_rows(context, run)
  @ranking.sorted(@accepted.items())
}

// Reports how each test in the batch did on the current request, and tries those that no branch
// needed.
internal simd fn Interpreter.sample(
  edit self,
  batch: Batch,
  context: Context,
  run: fn(T) -> Outcome,
  report: fn(Size, Outcome),
) {
  require batch.end <= context.catalog.test_count
  proved require @is_prepared_for(context.program, context.catalog), @answers.are_ready(context)
  claim @is_prepared_for(context.program, context.catalog) and @answers.follow(old @answers)
  claim @answers.are_ready(context)

  for test in batch.start..batch.end { report(test, @answers.outcome(test, context, run)) }
}

// Reports whether each group in a range of the program's rota is true of the current request.
internal fn Interpreter.sample_groups(
  edit self,
  start: Size,
  end: Size,
  context: Context,
  run: fn(T) -> Outcome,
  report: fn(Size, Bool),
) {
  proved require @is_prepared_for(context.program, context.catalog), @answers.are_ready(context)
  claim @is_prepared_for(context.program, context.catalog) and @answers.follow(old @answers)
  claim @answers.are_ready(context)

  for at in start..end {
    group = context.program.rota.groups[at]
    report(group, @answers.meets(Need.of(group), context, run))
  }
}

simd fn Interpreter.try_leaders(edit self, context: Context, batch: Batch, run: fn(T) -> Outcome) {
  proved require @is_prepared_for(context.program, context.catalog),
    context.program.can_run(context.catalog)
  proved require @answers.are_sound(context.catalog),
    @answers.are_idle(),
    @answers.history.runs.size == 0
  claim @has_opened(context.program.other_leaders, context)

  program = context.program
  @opened.clear()
  if program.unled_rows > 0 { @opened.push(Block { start: 0, end: program.unled_rows }) }

  leaders = program.scanned
  var at = Int(@scanned_before[batch.start])
  scan(leaders[..at], @scanned[..at], proof_only(0), edit @answers, edit @opened, context, run)
  while at < leaders.size and leaders[at].need.slot() < batch.end {
    invariant has_scanned(@answers, @opened, at, context)

    try_scanned(
      leaders,
      at,
      @scanned[at],
      proof_only(at),
      true,
      edit @answers,
      edit @opened,
      context,
      run,
    )
    at += 1
  }

  scan(leaders[at..], @scanned[at..], proof_only(at), edit @answers, edit @opened, context, run)
  for done, leader in program.other_leaders {
    invariant @has_opened(program.other_leaders[..done], context)

    if @answers.meets(leader.need, context, run) { open(leader, edit @opened) }
  }
}

// Tries the program's scanned leaders from `start` on, given their tests.
simd fn scan<T: Owned + Copy>(
  leaders: [Leader],
  tests: [T],
  start: ProofOnly<Size>,
  edit answers: Answers<T>,
  edit opened: List<Block>,
  context: Context,
  run: fn(T) -> Outcome,
) {
  spec end = start + tests.size
  proved require end <= context.program.scanned.size, leaders == context.program.scanned[start..end]
  proved require are_tests_of(tests, leaders, answers.history.tests)
  proved require has_scanned(answers, opened, start, context)
  claim has_scanned(answers, opened, end, context)

  for at, test in tests {
    invariant has_scanned(answers, opened, start + at, context)

    try_scanned(
      leaders,
      at,
      test,
      proof_only(start + at),
      false,
      edit answers,
      edit opened,
      context,
      run,
    )
  }
}

inline fn try_scanned<T: Owned + Copy>(
  leaders: [Leader],
  at: Size,
  test: T,
  tried: ProofOnly<Size>,
  is_sampled: Bool,
  edit answers: Answers<T>,
  edit opened: List<Block>,
  context: Context,
  run: fn(T) -> Outcome,
) {
  proved require at < leaders.size, context.program.scanned.get(tried) == leaders[at]
  proved require are_tests_of([test], [leaders[at]], answers.history.tests)
  proved require has_scanned(answers, opened, tried, context)
  claim has_scanned(answers, opened, tried + 1, context)

  if answers.scan(leaders, at, test, is_sampled, context.catalog, run) {
    open(leaders[at], edit opened)
  }
}

fn open(leader: Leader, edit opened: List<Block>) {
  opened.push(Block { start: leader.start, end: leader.end })
}

simd fn Interpreter.shut_gates(edit self, context: Context, run: fn(T) -> Outcome) -> GateSet {
  proved require @answers.are_ready(context)
  claim @answers.are_ready(context) and @answers.follow(old @answers)
  claim every truths: Truths {
    if @answers.allow(truths, context.catalog) { context.program.gates.are_shut(result, truths) }
  }

  inputs = context.program.gates.inputs
  var spoiled = no_gates
  for at, input in inputs {
    invariant @answers.are_ready(context) and @answers.follow(old @answers)
    invariant every truths: Truths {
      every gate: gates.Gate {
        if @answers.allow(truths, context.catalog) {
          has_gate(spoiled, gate) == is_spoiled(inputs[..at], gate, truths)
        }
      }
    }

    add_gates(edit spoiled, input.spoils[Int(@answers.meets(Need.of(input.test), context, run))])
  }

  context.program.gates.shut(spoiled)
}

// Fills `open_rows` from the opened rows that get through their gates.
simd fn Interpreter.find_open_rows(edit self, program: Program, shut: GateSet) {
  claim are_open_rows(@open_rows.numbers(), @opened, program, shut)

  @open_rows.reset(@opened.sum(block => Int(block.end) - block.start))
  for block in @opened { push_open_rows(edit @open_rows, block, program, shut) }
}

inline fn push_open_rows(edit pile: Pile, block: Block, program: Program, shut: GateSet) {
  claim every bits: u32 {
    pile.numbers().has(bits)
      == ((old pile).numbers().has(bits)
        or has_open_row(program, block.start, block.end, bits, shut))
  }

  size = Int(block.end) - block.start
  end = block.start + size.round_up(lane_count)
  rows = program.rows[block.start..end]
  gates = program.gates.of_rows(block.start, end)
  var first = 0
  while first < size {
    invariant every bits: u32 {
      pile.numbers().has(bits)
        == ((old pile).numbers().has(bits)
          or has_open_row(program, block.start, block.start + min(first, size), bits, shut))
    }

    open = open_lanes(gates[first * gates_per_row..][..lane_count * gates_per_row], shut)
    lanes = lanes_of(rows[first..], row => row.bits)
    prove every row in block.start + first..block.start + first + lane_count {
      every bits: u32 {
        is_open_row(program, row, bits, shut)
          == (has_bit(open, row - block.start - first) and lanes[row - block.start - first] == bits)
      }
    }

    pile.push_chosen(lanes, among_first(open, size - first))
    first += lane_count
  }
}

// Fills `accepted` from the open rows.
inline fn Interpreter.follow_open_rows(edit self, context: Context, run: fn(T) -> Outcome) {
  proved require @answers.are_ready(context)
  claim @answers.are_ready(context) and @answers.follow(old @answers)
  claim every truths: Truths {
    every campaign: Campaign {
      if @answers.allow(truths, context.catalog) {
        @accepted.numbers().has(campaign) == any bits in @open_rows.numbers() {
          accepted_by_row(bits, context.program.code, truths) == campaign
        }
      }
    }
  }

  @split_open_rows()
  @link_paths(context)
  proof linked_paths_stand_for_rows(self, context)
  @follow_paths(context, run)
}

// Fills `accepted` and `jumps` from the open rows.
simd fn Interpreter.split_open_rows(edit self) {
  claim are_split(@open_rows.numbers(), @accepted.numbers(), @jumps.numbers())

  @accepted.reset(@open_rows.size)
  @jumps.reset(@open_rows.size)
  var first = 0
  while first < @open_rows.size {
    invariant are_split(
      @open_rows.numbers()[..min(first, @open_rows.size)],
      @accepted.numbers(),
      @jumps.numbers(),
    )

    rows = @open_rows.lanes_at(first)
    left = @open_rows.size - first
    @accepted.push_chosen(halved(rows), among_first(odd_lanes(rows), left))
    @jumps.push_chosen(halved(rows), among_first(even_lanes(rows), left))
    first += lane_count
  }
}

// Fills `needs` and `endings` from the code that the jumps lead to.
simd fn Interpreter.link_paths(edit self, context: Context) {
  proved require context.program.can_run(context.catalog)
  claim are_linked(@needs.numbers(), @endings, @jumps.numbers(), context)

  for address in @jumps.items() { context.program.code.prefetch(address) }

  room = @jumps.size * lane_count
  @needs.reset(room)
  @endings.clear()
  for at, jump in @jumps.items() {
    invariant are_linked(@needs.numbers(), @endings, @jumps.numbers()[..at], context)

    campaign = copy_path(edit @needs, jump, room, context)
    @endings.push(Ending { at: u32(@needs.size), campaign })
  }
}

// Copies what a path's branches need, and returns the campaign that it then accepts.
inline fn copy_path(edit needs: Pile, start: u32, room: Int, context: Context) -> Campaign {
  proved require context.program.can_run(context.catalog), can_answer_all(needs.numbers(), context)
  claim (old needs).numbers().is_prefix_of(needs.numbers())
    and can_answer_all(needs.numbers(), context)
  claim every truths: Truths {
    accepted_from(context.program.code, start, truths)
      == if are_met(needs.numbers(), old needs.size, needs.size, truths) { result } else { none }
  }

  code = context.program.code
  var address = Int(start)
  loop {
    invariant has_copied(needs.numbers(), (old needs).numbers(), code, start, address)

    instructions = lanes_of(code[address..], instruction => instruction.bits)
    branch_count = count_until_odd(instructions)
    needs.push_first(halved(instructions), branch_count)
    address += branch_count
    if branch_count < lane_count { break }
    needs.reserve(room)
  }

  proof copy_needs_the_same(needs.numbers(), (old needs).numbers(), code, start, address)
  code[address].campaign()
}

// A need that isn't met skips the rest of its path. Every other path is accepted.
simd fn Interpreter.follow_paths(edit self, context: Context, run: fn(T) -> Outcome) {
  proved require @answers.are_ready(context), can_be_followed(@needs.numbers(), @endings, context)
  claim @answers.are_ready(context) and @answers.follow(old @answers)
  claim @has_followed(@endings.size, (old @accepted).numbers(), context.catalog)

  needs = @needs.items()
  var at = 0, path = 0
  while path < @endings.size {
    invariant @answers.are_ready(context) and @answers.follow(old @answers)
    invariant @has_followed(path, (old @accepted).numbers(), context.catalog)
    invariant path == @endings.size or at == start_of(@endings, path)

    spec start = at
    at = first_unmet(edit @answers, needs, at, context, run)
    spec stop = at
    while path < @endings.size {
      invariant @has_followed(path, (old @accepted).numbers(), context.catalog)
      invariant at == stop and start <= start_of(@endings, path) <= at

      ending = @endings[path]
      prove every truths: Truths {
        if @answers.allow(truths, context.catalog) {
          accepted_at(needs, @endings, path, truths)
            == if ending.at > at { none } else { ending.campaign }
        }
      }

      path += 1
      if ending.at > at {
        at = ending.at
        break
      }

      @accepted.push(ending.campaign)
    }
  }
}

// Returns where the first need from `start` on is that isn't met, or else where they end.
inline fn first_unmet<T: Owned + Copy>(
  edit answers: Answers<T>,
  needs: [u32],
  start: Size,
  context: Context,
  run: fn(T) -> Outcome,
) -> Size {
  proved require answers.are_ready(context), can_answer_all(needs, context)
  claim answers.are_ready(context) and answers.follow(old answers) and result >= start
  claim every truths: Truths {
    if answers.allow(truths, context.catalog) {
      are_met(needs, start, result, truths)
        and (result >= needs.size or not truths.meets(Need { number: needs[result] }))
    }
  }

  var at = start
  while at < needs.size {
    invariant answers.are_ready(context) and answers.follow(old answers)
    invariant every truths: Truths {
      if answers.allow(truths, context.catalog) { are_met(needs, start, at, truths) }
    }

    if not answers.meets(Need { number: needs[at] }, context, run) { break }
    at += 1
  }

  at
}
