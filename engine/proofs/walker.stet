// What stays true of a walker's answers as a request goes on.

part of walker

// Whether the node with this number is true.
spec fn is_true_node(number: Int, source: Graph, tests: Truths) -> Bool {
  if number % 2 == 0 { return tests.is_true(number / 2) }
  0 <= number / 2 < source.groups.all.size
    and all_hold(source.groups.all, source.groups.all[number / 2], tests)
}

proof fn nodes_decide_conditions(source: Graph) {
  claim every need: Condition {
    every tests: Truths {
      holds(source.groups.all, need, tests)
        == (is_true_node(need.number(), source, tests) != need.is_negated())
    }
  }
}

// Each answer is unknown or right, and one of the two lists has it if its test has run.
pub spec fn Walker.is_sound(self, scene: Scene<T>) -> Bool {
  source = scene.source.graph
  scene.source.are_tests_of(@history)
    and scene.orders.are_right(source)
    and are_right_so_far(scene.earlier, @history)
    and (every test in 0..source.protectors.all.size {
      test * 2 < @answers.size
        and (if @answers[test * 2] == passed { has_passed(@history.runs, test) })
        and (if has_run(@history.runs, test) {
          @answers[test * 2] != unknown
            or (test < scene.earlier.size and scene.earlier[test] != unknown)
        })
    })
    and every tests: Truths {
      every number, answer in @answers {
        if @history.allows(tests) and answer != unknown {
          (answer == passed) == is_true_node(number, source, tests)
        }
      }
    }
}

// The answer is right for the condition's node.
spec fn Walker.has_answer(self, node: Condition, answer: Answer, scene: Scene<T>) -> Bool {
  answer != unknown and every tests: Truths {
    if @history.allows(tests) {
      is_met(node, answer) == holds(scene.source.graph.groups.all, node, tests)
    }
  }
}

// The parts that the call has got past are true.
spec fn Walker.is_under_way(self, call: Call, scene: Scene<T>) -> Bool {
  source = scene.source.graph
  parts = scene.orders.parts(call.group.index(), source)
  call.group.is_group() and call.at <= parts.size and every tests: Truths {
    if @history.allows(tests) { all_hold(source.groups.all, parts[..call.at], tests) }
  }
}
