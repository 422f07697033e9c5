// Works out the answers of tests and groups, and remembers them until the next request.

import ./bytecode { Address, Leader, Program, accepted_from }
import ./catalog { Catalog }
import ./history { History, Outcome, has_passed, has_run, have_passed }
import ./need { Need, Slot, Truths }

part proofs/answers

// A need is met by the answer that differs from its lowest bit.
pub type Answer = u8
pub const failed: Answer = 0
pub const passed: Answer = 1
pub const unknown: Answer = 2

pub data Context { catalog: read Catalog, program: read Program }

type Entry<T: Owned + Copy> {
  test: T,

  // The slot that shows whether the test may run. That's its protector if it has one, the fixed
  // `passed` if it has none, and the fixed `unknown` if it has several.
  permit: Slot,

  steps: u32 = 0,  // What it cost, if it has been recorded for this request.
}

// A routine that has started, and the instruction that it has reached.
type Call { group: Slot, at: Address }

pub type Answers<T: Owned + Copy> {
  // There's one for each slot, and then two that never change: `passed` and `unknown`.
  slots: List<Answer>,

  entries: List<Entry<T>>,
  first_answers: List<Answer>,  // What each test's slot holds as a request starts.
  answered_groups: List<Slot> = [],
  calls: List<Call> = [],
  pub readonly history: History<T>,
}

pub fn Answers.new(take tests: List<T>, catalog: Catalog) -> Answers<T> {
  require tests.size == catalog.test_count
  claim result.fit(catalog) and identical(result.history.tests, tests)

  new_history = History<T>.new(proof_only(tests), proof_only(catalog.inputs.all[..tests.size]))
  var slots = List.filled(catalog.slot_count() + 2, unknown), entries = List<Entry<T>>()
  slots[catalog.slot_count()] = passed
  entries.reserve_exact(tests.size)
  for test in take tests {
    entries.push(Entry { test, permit: permit_of(entries.size, catalog) })
  }

  first_answers = List.filled(catalog.test_count, unknown)
  Answers { slots, entries, first_answers, history: new_history }
}

fn permit_of(test: Size, catalog: Catalog) -> Slot {
  claim test < catalog.inputs.all.size
    and is_permit(result, catalog.inputs.all[test], catalog.inputs.all.size)

  match catalog.inputs_of(test) {
    [] => Slot(catalog.slot_count())
    [only] => only.slot()
    else => Slot(catalog.slot_count() + 1)
  }
}

pub fn Answers.test_count(self) -> Size { @entries.size }
pub fn Answers.test(self, slot: Size) -> read T { @entries[slot].test }

// Returns what's known of each test on the current request.
pub fn Answers.of_tests(self) -> [Answer] { @slots[..@entries.size] }

// The tests that a program scans start each request as failed, since nearly all of them will. So
// the scan has to come before anything else reads their slots.
pub fn Answers.prepare_for(edit self, program: Program) {
  claim @are_prepared_for(program.scanned)

  @first_answers.fill(unknown)
  for leader in program.scanned { @first_answers[leader.need.slot()] = failed }
}

internal inline fn Answers.start_request(edit self, context: Context) {
  proved require @fit(context.catalog), @are_prepared_for(context.program.scanned)
  claim @are_sound(context.catalog) and @are_idle() and @history.runs.size == 0

  @history.start_request()
  @slots[..@first_answers.size].copy_from(@first_answers)
  spec before = @slots
  for at, group in @answered_groups {
    invariant every slot in 0..@slots.size {
      @slots[slot]
        == if any done in 0..at { @answered_groups[done] == slot } { unknown } else { before[slot] }
    }

    @slots[group] = unknown
  }

  @answered_groups.clear()
  @calls.clear()  // A test that panicked may have left some.
}

// Runs a leader's test, which has been presumed to fail, and returns whether it passed. A failure
// is only recorded if it's sampled, since no others' steps will be wanted.
internal inline fn Answers.scan(
  edit self,
  leaders: [Leader],
  at: Size,
  test: T,
  is_sampled: Bool,
  catalog: Catalog,
  run: fn(T) -> Outcome,
) -> Bool {
  spec slot = leaders[at].need.slot()
  proved require at < leaders.size
  proved require @are_sound(catalog), @is_presumed(slot), catalog.inputs.all[slot].size == 0
  proved require identical(test, @history.tests[slot])
  claim @are_sound(catalog) and @follow(old self)
  claim @history.runs == old @history.runs + [history.Run { slot, passed: result }]

  outcome = @history.run(proof_only(slot), test, run)

  // The leader is only fetched here, since nearly all of them are never needed.
  if outcome.passed or is_sampled { @record(leaders[at].need.slot(), outcome) }
  outcome.passed
}

inline fn Answers.record(edit self, test: Size, outcome: Outcome) -> ignorable Answer {
  answer = Answer(Int(outcome.passed))
  @slots[test] = answer
  @entries[test].steps = outcome.steps
  answer
}

// Returns how a test did on the current request, and tries it now if no branch needed it.
internal inline fn Answers.outcome(
  edit self,
  test: Size,
  context: Context,
  run: fn(T) -> Outcome,
) -> Outcome {
  proved require @are_ready(context), test < context.catalog.test_count
  claim @are_ready(context) and @follow(old self)

  Outcome { passed: @meets(Need.of(test), context, run), steps: @entries[test].steps }
}

// A test's protectors are looked at here, and not by branches of their own, so that no order of the
// branches can get a test ahead of them.
internal inline fn Answers.meets(
  edit self,
  need: Need,
  context: Context,
  run: fn(T) -> Outcome,
) -> Bool {
  proved require @are_ready(context), context.program.can_answer(need.slot(), context.catalog)
  claim @are_ready(context) and @follow(old self)
  claim every truths: Truths {
    if @allow(truths, context.catalog) { result == truths.meets(need) }
  }

  slot = need.slot()
  var answer = @slots[slot]
  if answer == unknown {
    permit = if slot < @entries.size { @slots[@entries[slot].permit] } else { unknown }
    answer = if permit == passed {
      @run_test(slot, context.catalog, run)
    } else if permit == failed {
      @refuse_test(slot, context.catalog)
    } else {
      @work_out(slot, context, run)
    }
  }

  is_met(need, answer)
}

inline fn Answers.run_test(
  edit self,
  test: Slot,
  catalog: Catalog,
  run: fn(T) -> Outcome,
) -> Answer {
  proved require @are_right(catalog), test < catalog.test_count, @slots[test] == unknown
  proved require have_passed(@history.runs, catalog.inputs.all[test])
  claim @have_answered(test, result, catalog) and @follow(old self)

  outcome = @history.run(proof_only(test), @entries[test].test, run)
  @record(test, outcome)
}

// A test fails without being run if one of its protectors has failed.
inline fn Answers.refuse_test(edit self, test: Slot, catalog: Catalog) -> Answer {
  proved require @are_right(catalog), test < catalog.test_count
  proved require any protector in catalog.inputs.all[test] { @slots[protector.slot()] == failed }
  claim @have_answered(test, result, catalog) and @follow(old self)

  @record(test, Outcome { passed: false, steps: 0 })
}

inline fn is_met(need: Need, answer: Answer) -> Bool { u32(answer) != (need.number & 1) }

// Calls a group's routine, and those that it needs, with a stack of our own since groups may nest
// deeply.
fn Answers.work_out(edit self, slot: Slot, context: Context, run: fn(T) -> Outcome) -> Answer {
  proved require @are_ready(context), context.program.can_answer(slot, context.catalog)
  claim @have_answered(slot, result, context.catalog) and @are_idle() and @follow(old self)

  if not context.catalog.is_group(slot) { return @answer_test(slot, context, run) }

  var call = start_of(slot, context)
  loop {
    invariant @are_right(context.catalog) and @follow(old self)
    invariant @is_under_way(call, context) and every each in @calls { @is_under_way(each, context) }
    invariant (@calls.first() else call).group == slot

    instruction = context.program.code[call.at]
    if not instruction.is_accept() {
      need = instruction.need()
      var answer = @slots[need.slot()]
      if answer == unknown {
        if context.catalog.is_group(need.slot()) {
          @calls.push(call)
          call = start_of(need.slot(), context)
          continue
        }

        answer = @answer_test(need.slot(), context, run)
      }

      if is_met(need, answer) {
        call.at += 1
        continue
      }
    }

    @answer_group(call.group, instruction.is_accept(), context.catalog)
    call = @calls.pop() else return @slots[slot]
  }
}

inline fn Answers.answer_group(edit self, group: Slot, is_true: Bool, catalog: Catalog) {
  proved require @are_right(catalog), catalog.test_count <= group < catalog.inputs.all.size
  proved require every truths: Truths {
    if @allow(truths, catalog) { truths.is_true(group) == is_true }
  }

  claim @are_right(catalog) and @slots[group] != unknown

  @slots[group] = if is_true { passed } else { failed }
  @answered_groups.push(group)
}

fn start_of(group: Slot, context: Context) -> Call {
  Call { group, at: context.program.routines[group - context.catalog.test_count] }
}

fn Answers.answer_test(edit self, test: Slot, context: Context, run: fn(T) -> Outcome) -> Answer {
  proved require @are_right(context.catalog), test < context.catalog.test_count
  claim @have_answered(test, result, context.catalog) and @follow(old self)
  claim every later in Int(test) + 1..@slots.size { @slots[later] == (old @slots)[later] }

  if @slots[test] != unknown { return @slots[test] }

  protectors = context.catalog.inputs_of(test)
  for at, protector in protectors {
    invariant @are_right(context.catalog) and @follow(old self)
    invariant have_passed(@history.runs, protectors[..at])
    invariant every later in test..@slots.size { @slots[later] == (old @slots)[later] }

    // allow(may-not-terminate): a protector has a smaller slot than the test that it protects.
    answer = @answer_test(protector.slot(), context, run)
    if answer != passed { return @refuse_test(test, context.catalog) }
  }

  @run_test(test, context.catalog, run)
}
