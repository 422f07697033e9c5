// Runs bytecode for one request at a time, and reuses its memory for the next.

import bitset { BitSet }
import ./bytecode { Address, Answer, Campaign, Program }
import ./catalog { Catalog }

pub data Outcome { passed: Bool, steps: u32 = 1 }

pub type Interpreter {
  answers: List<Answer>,        // There's one for each slot.
  steps: List<u32>,             // What each test that has an answer cost.
  callers: List<Address> = [],  // The branches that are waiting for a routine to finish.
  accepted: BitSet = BitSet.new(),
}

pub fn Interpreter.new(catalog: Catalog) -> Interpreter {
  Interpreter {
    answers: List.filled(catalog.slot_count(), Answer.unknown),
    steps: List.filled(catalog.test_count, u32(0)),
  }
}

// Starts a new request, and returns the campaigns that the program accepts, in ascending order.
// `run_test` is given a test's index.
pub fn Interpreter.run(
  edit self,
  program: Program,
  catalog: Catalog,
  run_test: fn(Size) -> Outcome,
) -> List<Campaign> {
  @answers.fill(:unknown)
  @accepted.clear()

  var at = Int(program.start)
  loop {
    match program.code[at] {
      :branch(slot, wanted, otherwise) => {
        answer = @answers[slot]
        if answer == wanted {
          at += 1
        } else if answer != :unknown {
          at = otherwise
        } else if slot < program.test_count {
          at = if @answer_test(slot, catalog, run_test) == wanted { at + 1 } else { otherwise }
        } else {
          @callers.push(Address(at))
          at = program.routines[slot - program.test_count]
        }
      }
      :accept(campaign) => {
        @accepted.add(campaign)
        at += 1
      }
      :finish(slot, answer) => {
        @answers[slot] = answer
        at = @callers.pop() else panic("a routine is only reached from a branch")
      }
      :stop => return @accepted.iter().map(campaign => Campaign(campaign))
    }
  }
}

// Returns how a test did on the current request, and tries it now if no branch needed it.
pub fn Interpreter.outcome(
  edit self,
  test: Size,
  catalog: Catalog,
  run_test: fn(Size) -> Outcome,
) -> Outcome {
  passed = @answer_test(test, catalog, run_test) == :passed
  Outcome { passed, steps: @steps[test] }
}

// This is the only place where a test is run. Its protectors are looked at here, and not by
// branches of their own, so that no order of the branches can get a test ahead of them.
fn Interpreter.answer_test(
  edit self,
  test: Size,
  catalog: Catalog,
  run_test: fn(Size) -> Outcome,
) -> Answer {
  if @answers[test] == :unknown {
    // allow(may-not-terminate): a protector has a smaller index than the test that it protects.
    may_run = catalog.inputs_of(test)
      .all(protector => { @answer_test(protector.slot(), catalog, run_test) == :passed })

    outcome = if may_run { run_test(test) } else { Outcome { passed: false, steps: 0 } }
    @answers[test] = if outcome.passed { :passed } else { :failed }
    @steps[test] = outcome.steps
  }

  @answers[test]
}
