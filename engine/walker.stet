// Works out conditions that haven't been compiled, by walking their graph.
//
// It takes over a request once the program is done with it. It reads the answers that the program
// found and carries on its history, so a test that they share still only runs once.

import ../sieve { Test }
import ./answers { Answer, failed, passed, unknown }
import ./condition { Condition }
import ./conditions { Conditions }
import ./history { History, Outcome }
import ./orders { Orders }

pub data Scene<T: Test> {
  source: read Conditions<T>,
  orders: read Orders,
  earlier: [Answer],  // What the program found out about its tests, which are the graph's first.
}

// A group that's being worked out, and how many of its parts have been found true.
type Call { group: Condition, at: Size = 0 }

pub type Walker<T: Test> {
  answers: List<Answer> = [],  // There's one for each node, by its number.
  answered: List<Size> = [],
  steps: List<u32> = [],  // What each test cost, if it has been answered here.
  calls: List<Call> = [],
  pub readonly history: History<T>,
}

pub fn Walker.new() -> Walker<T> {
  Walker { history: History<T>.new(proof_only([]), proof_only([])) }
}

internal fn Walker.take_over(edit self, so_far: History<T>, scene: Scene<T>) {
  graph = scene.source.graph
  @history =
    so_far.with_more_tests(proof_only(scene.source.all_tests()), proof_only(graph.protectors.all))
  for number in @answered { @answers[number] = unknown }
  @answered.clear()
  @answers.grow_to(2 * max(graph.test_count(), graph.group_count()), unknown)
  @steps.grow_to(graph.test_count(), 0)
}

// Tries these in order, until one is false.
internal inline fn Walker.meets_all(
  edit self,
  needs: [Condition],
  scene: Scene<T>,
  run: fn(T) -> Outcome,
) -> Bool {
  for need in needs {
    if not @meets(need, scene, run) { return false }
  }

  true
}

internal inline fn Walker.meets(
  edit self,
  need: Condition,
  scene: Scene<T>,
  run: fn(T) -> Outcome,
) -> Bool {
  var answer = @answer_to(need, scene)
  if answer == unknown {
    answer = if need.is_group() {
      @work_out(need, scene, run)
    } else {
      @answer_test(need, scene, run)
    }
  }

  is_met(need, answer)
}

// Returns how a node that has no slot did on this request, and tries it now if nothing needed it. A
// group's steps aren't counted, since they depend on what other campaigns have already run.
internal fn Walker.outcome(
  edit self,
  node: Condition,
  scene: Scene<T>,
  run: fn(T) -> Outcome,
) -> Outcome {
  is_true = @meets(node, scene, run)
  Outcome { passed: is_true, steps: if node.is_group() { 0 } else { @steps[node.index()] } }
}

// This and the functions below answer for a condition's node, even if the condition is its
// opposite.
inline fn Walker.answer_to(self, node: Condition, scene: Scene<T>) -> Answer {
  if not node.is_group() and scene.earlier.get(node.index()) is some(answer) and answer != unknown {
    return answer
  }

  @answers[node.number()]
}

inline fn is_met(need: Condition, answer: Answer) -> Bool {
  (answer == passed) != need.is_negated()
}

inline fn Walker.record(edit self, node: Condition, is_true: Bool) -> ignorable Answer {
  answer = if is_true { passed } else { failed }
  @answers[node.number()] = answer
  @answered.push(node.number())
  answer
}

// This has a stack of its own, since groups may nest deeply.
fn Walker.work_out(edit self, group: Condition, scene: Scene<T>, run: fn(T) -> Outcome) -> Answer {
  @calls.clear()  // A test that panicked may have left some.
  var call = Call { group }
  loop {
    if @go_on(edit call, scene, run) is some(inner) {
      @calls.push(call)
      call = Call { group: inner }
    } else {
      call = @calls.pop() else return @answers[group.number()]
    }
  }
}

// Tries a group's parts until it has its answer, or else returns a group that's needed first.
inline fn Walker.go_on(
  edit self,
  edit call: Call,
  scene: Scene<T>,
  run: fn(T) -> Outcome,
) -> Condition? {
  parts = scene.orders.parts_of(call.group.index(), scene.source.graph)
  while call.at < parts.size {
    part = parts[call.at]
    var answer = @answer_to(part, scene)
    if answer == unknown {
      if part.is_group() { return part }
      answer = @answer_test(part, scene, run)
    }

    if not is_met(part, answer) { break }
    call.at += 1
  }

  @record(call.group, call.at == parts.size)
  none
}

fn Walker.answer_test(
  edit self,
  test: Condition,
  scene: Scene<T>,
  run: fn(T) -> Outcome,
) -> Answer {
  known = @answer_to(test, scene)
  if known != unknown { return known }

  @steps[test.index()] = 0
  for protector in scene.source.graph.protectors_of(test.index()) {
    // allow(may-not-terminate): a protector comes before the test that it protects.
    if @answer_test(protector, scene, run) != passed { return @record(test, false) }
  }

  outcome = @history.run(proof_only(test.index()), scene.source.test(test.index()), run)
  @steps[test.index()] = outcome.steps
  @record(test, outcome.passed)
}
