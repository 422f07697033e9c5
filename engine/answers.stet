// Works out the answers of tests and groups, and remembers them until the next request.

import ./bytecode { Address, Program }
import ./catalog { Catalog }
import ./need { Need, Slot }

pub data Outcome { passed: Bool, steps: u32 = 1 }

// A need is met by the answer that differs from its lowest bit.
pub type Answer = u8
const failed: Answer = 0
const passed: Answer = 1
const unknown: Answer = 2

pub data Context { catalog: read Catalog, program: read Program }

type Entry<T: Owned + Copy> {
  test: T,

  // The slot that shows whether the test may run. That's its protector if it has one, the fixed
  // `passed` if it has none, and the fixed `unknown` if it has several.
  permit: Slot,

  steps: u32 = 0,  // What it cost, if it has been recorded for this request.
}

// A routine that has started, and the instruction that it has reached.
type Call { group: Slot, at: Address }

pub type Answers<T: Owned + Copy> {
  // There's one for each slot, and then two that never change: `passed` and `unknown`.
  slots: List<Answer>,

  entries: List<Entry<T>>,
  first_answers: List<Answer>,  // What each test's slot holds as a request starts.
  answered_groups: List<Slot> = [],
  calls: List<Call> = [],
}

pub fn Answers.new(take tests: List<T>, catalog: Catalog) -> Answers<T> {
  var slots = List.filled(catalog.slot_count() + 2, unknown), entries = List<Entry<T>>()
  slots[catalog.slot_count()] = passed
  entries.reserve_exact(tests.size)
  for test in take tests {
    permit = match catalog.inputs_of(entries.size) {
      [] => Slot(catalog.slot_count())
      [only] => only.slot()
      else => Slot(catalog.slot_count() + 1)
    }

    entries.push(Entry { test, permit })
  }

  Answers { slots, entries, first_answers: List.filled(catalog.test_count, unknown) }
}

pub fn Answers.test_count(self) -> Size { @entries.size }
pub fn Answers.test(self, slot: Size) -> read T { @entries[slot].test }

// The tests that a program scans start each request as failed, since nearly all of them will. So
// the scan has to come before anything else reads their slots.
pub fn Answers.prepare_for(edit self, program: Program) {
  @first_answers.fill(unknown)
  for leader in program.scanned { @first_answers[leader.need.slot()] = failed }
}

pub inline fn Answers.start_request(edit self) {
  @slots[..@first_answers.size].copy_from(@first_answers)
  for group in @answered_groups { @slots[group] = unknown }
  @answered_groups.clear()
  @calls.clear()  // A test that panicked may have left some.
}

pub inline fn Answers.record(edit self, test: Size, outcome: Outcome) -> ignorable Answer {
  answer = Answer(Int(outcome.passed))
  @slots[test] = answer
  @entries[test].steps = outcome.steps
  answer
}

// Returns how a test did on the current request, and tries it now if no branch needed it.
pub inline fn Answers.outcome(
  edit self,
  test: Size,
  context: Context,
  run: fn(T) -> Outcome,
) -> Outcome {
  Outcome { passed: @meets(Need.of(test), context, run), steps: @entries[test].steps }
}

// A test's protectors are looked at here, and not by branches of their own, so that no order of the
// branches can get a test ahead of them.
pub inline fn Answers.meets(
  edit self,
  need: Need,
  context: Context,
  run: fn(T) -> Outcome,
) -> Bool {
  slot = need.slot()
  var answer = @slots[slot]
  if answer == unknown {
    permit = if slot < @entries.size { @slots[@entries[slot].permit] } else { unknown }
    answer = if permit == passed {
      @record(slot, run(@entries[slot].test))
    } else if permit == failed {
      @record(slot, not_run)
    } else {
      @work_out(slot, context, run)
    }
  }

  is_met(need, answer)
}

const not_run = Outcome { passed: false, steps: 0 }

inline fn is_met(need: Need, answer: Answer) -> Bool { u32(answer) != (need.number & 1) }

// Calls a group's routine, and those that it needs, with a stack of our own since groups may nest
// deeply.
fn Answers.work_out(edit self, slot: Slot, context: Context, run: fn(T) -> Outcome) -> Answer {
  if not context.catalog.is_group(slot) { return @answer_test(slot, context, run) }

  var call = start_of(slot, context)
  loop {
    instruction = context.program.code[call.at]
    if not instruction.is_accept() {
      need = instruction.need()
      var answer = @slots[need.slot()]
      if answer == unknown {
        if context.catalog.is_group(need.slot()) {
          @calls.push(call)
          call = start_of(need.slot(), context)
          continue
        }

        answer = @answer_test(need.slot(), context, run)
      }

      if is_met(need, answer) {
        call.at += 1
        continue
      }
    }

    @slots[call.group] = if instruction.is_accept() { passed } else { failed }
    @answered_groups.push(call.group)
    call = @calls.pop() else return @slots[slot]
  }
}

fn start_of(group: Slot, context: Context) -> Call {
  Call { group, at: context.program.routines[group - context.catalog.test_count] }
}

fn Answers.answer_test(edit self, test: Slot, context: Context, run: fn(T) -> Outcome) -> Answer {
  if @slots[test] != unknown { return @slots[test] }

  // allow(may-not-terminate): a protector has a smaller slot than the test that it protects.
  may_run = context.catalog.inputs_of(test)
    .all(protector => { @answer_test(protector.slot(), context, run) == passed })

  @record(test, if may_run { run(@entries[test].test) } else { not_run })
}
