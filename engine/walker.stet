// Works out conditions that haven't been compiled, by walking their graph.
//
// It takes over a request once the program is done with it. It reads the answers that the program
// found and carries on its history, so a test that they share still only runs once.

import ../sieve { Test }
import ./answers { Answer, are_answers, are_right_so_far, failed, passed, unknown }
import ./condition { Condition }
import ./graph { Graph, all_hold, holds }
import ./history { History, Outcome, has_passed, has_run, have_passed }
import ./labeled_graph { LabeledGraph }
import ./need { Truths }
import ./patch_order { PatchOrder }

part proofs/walker

pub data Scene<T: Test> {
  source: read LabeledGraph<T>,
  orders: read PatchOrder,
  earlier: [Answer],  // What the program found out about its tests, which are the graph's first.
}

// A group that's being worked out, and how many of its parts have been found true.
type Call { group: Condition, at: Size = 0 }

pub type Walker<T: Test> {
  answers: List<Answer> = [],  // There's one for each node, by its number.
  answered: List<Size> = [],
  steps: List<u32> = [],  // What each test cost, if it has been answered here.
  calls: List<Call> = [],
  pub readonly history: History<T>,
}
  claim every number, answer in @answers {
    answer == unknown or any each in @answered { each == number }
  }

pub fn Walker.new() -> Walker<T> {
  Walker { history: History<T>.new(proof_only([]), proof_only([])) }
}

internal fn Walker.take_over(edit self, so_far: History<T>, scene: Scene<T>) {
  proved require scene.source.start_with(so_far), are_answers(scene.earlier, so_far)
  proved require scene.orders.are_right(scene.source.graph)
  claim @is_sound(scene) and @history.follows(so_far)

  source = scene.source.graph
  @history =
    so_far.with_more_tests(proof_only(scene.source.all_tests()), proof_only(source.protectors.all))

  for number in @answered { @answers[number] = unknown }

  @answered.clear()
  @answers.grow_to(2 * max(source.test_count(), source.group_count()), unknown)
  @steps.grow_to(source.test_count(), 0)
}

// Tries these in order, until one is false.
internal inline fn Walker.meets_all(
  edit self,
  needs: [Condition],
  scene: Scene<T>,
  run: fn(T) -> Outcome,
) -> Bool {
  proved require @is_sound(scene)
  claim @is_sound(scene) and @history.follows(old @history)
  claim every tests: Truths {
    if @history.allows(tests) {
      result == all_hold(scene.source.graph.groups.all, needs, tests)
    }
  }

  for need in needs {
    if not @meets(need, scene, run) { return false }
  }

  true
}

internal inline fn Walker.meets(
  edit self,
  need: Condition,
  scene: Scene<T>,
  run: fn(T) -> Outcome,
) -> Bool {
  proved require @is_sound(scene)
  claim @is_sound(scene) and @history.follows(old @history)
  claim every tests: Truths {
    if @history.allows(tests) { result == holds(scene.source.graph.groups.all, need, tests) }
  }

  var answer = @answer_to(need, scene)
  if answer == unknown {
    answer = if need.is_group() {
      @work_out(need, scene, run)
    } else {
      @answer_test(need, scene, run)
    }
  }

  is_met(need, answer)
}

// Returns how a node that has no slot did on this request, and tries it now if nothing needed it. A
// group's steps aren't counted, since they depend on what other campaigns have already run.
internal fn Walker.outcome(
  edit self,
  node: Condition,
  scene: Scene<T>,
  run: fn(T) -> Outcome,
) -> Outcome {
  proved require @is_sound(scene)
  claim @is_sound(scene) and @history.follows(old @history)

  is_true = @meets(node, scene, run)
  Outcome { passed: is_true, steps: if node.is_group() { 0 } else { @steps[node.index()] } }
}

// This and the functions below answer for a condition's node, even if the condition is its
// opposite.
inline fn Walker.answer_to(self, node: Condition, scene: Scene<T>) -> Answer {
  proved require @is_sound(scene)
  claim result == unknown or @has_answer(node, result, scene)
  claim if not node.is_group() and node.index() < scene.source.graph.protectors.all.size {
    (if result == passed { has_passed(@history.runs, node.index()) })
      and (if result == unknown { not has_run(@history.runs, node.index()) })
  }

  proof nodes_decide_conditions(scene.source.graph)
  if not node.is_group() and scene.earlier.get(node.index()) is some(answer) and answer != unknown {
    return answer
  }

  @answers[node.number()]
}

inline fn is_met(need: Condition, answer: Answer) -> Bool {
  (answer == passed) != need.is_negated()
}

inline fn Walker.record(edit self, node: Condition, is_true: Bool) -> ignorable Answer {
  answer = if is_true { passed } else { failed }
  @answers[node.number()] = answer
  @answered.push(node.number())
  answer
}

// This has a stack of its own, since groups may nest deeply.
fn Walker.work_out(edit self, group: Condition, scene: Scene<T>, run: fn(T) -> Outcome) -> Answer {
  proved require @is_sound(scene), group.is_group()
  claim @is_sound(scene) and @history.follows(old @history) and @has_answer(group, result, scene)

  @calls.clear()  // A test that panicked may have left some.
  var call = Call { group }
  loop {
    invariant @is_under_way(call, scene) and every each in @calls { @is_under_way(each, scene) }
    invariant (@calls.first() else call).group == group

    if @go_on(edit call, scene, run) is some(inner) {
      @calls.push(call)
      call = Call { group: inner }
    } else {
      call = @calls.pop() else return @answer_to(group, scene)
    }
  }
}

// Tries a group's parts until it has its answer, or else returns a group that's needed first.
inline fn Walker.go_on(
  edit self,
  edit call: Call,
  scene: Scene<T>,
  run: fn(T) -> Outcome,
) -> Condition? {
  proved require @is_sound(scene), @is_under_way(call, scene)
  claim @is_sound(scene) and @history.follows(old @history) and @calls == old @calls
  claim @is_under_way(call, scene) and call.group == old call.group
  claim if result is some(inner) {
    inner.is_group()
  } else {
    call.group.number() < @answers.size and @answers[call.group.number()] != unknown
  }

  parts = scene.orders.parts_of(call.group.index(), scene.source.graph)
  while call.at < parts.size {
    invariant @is_sound(scene) and @history.follows(old @history) and @calls == old @calls
    invariant @is_under_way(call, scene) and call.group == old call.group

    part = parts[call.at]
    var answer = @answer_to(part, scene)
    if answer == unknown {
      if part.is_group() { return part }
      answer = @answer_test(part, scene, run)
    }

    if not is_met(part, answer) { break }
    call.at += 1
  }

  prove every tests: Truths {
    if @history.allows(tests) {
      (call.at == parts.size) == is_true_node(call.group.number(), scene.source.graph, tests)
    }
  }

  @record(call.group, call.at == parts.size)
  none
}

fn Walker.answer_test(
  edit self,
  test: Condition,
  scene: Scene<T>,
  run: fn(T) -> Outcome,
) -> Answer {
  proved require @is_sound(scene), not test.is_group()
  claim @is_sound(scene) and @history.follows(old @history) and @calls == old @calls
  claim @has_answer(test, result, scene)
  claim if result == passed and test.index() < scene.source.graph.protectors.all.size {
    has_passed(@history.runs, test.index())
  }

  claim every later: Size {
    if later > test.index() and has_run(@history.runs, later) { has_run(old @history.runs, later) }
  }

  known = @answer_to(test, scene)
  if known != unknown { return known }

  @steps[test.index()] = 0
  for at, protector in scene.source.graph.protectors_of(test.index()) {
    invariant @is_sound(scene) and @history.follows(old @history) and @calls == old @calls
    invariant have_passed(@history.runs, @history.protectors[test.index()][..at])
    invariant every later: Size {
      if later >= test.index() and has_run(@history.runs, later) {
        has_run(old @history.runs, later)
      }
    }

    // allow(may-not-terminate): a protector comes before the test that it protects.
    if @answer_test(protector, scene, run) != passed { return @record(test, false) }
  }

  outcome = @history.run(proof_only(test.index()), scene.source.test(test.index()), run)
  @steps[test.index()] = outcome.steps
  @record(test, outcome.passed)
}
