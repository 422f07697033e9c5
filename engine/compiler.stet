// Turns campaigns' conditions into bytecode, in the order that the samples favor.

import ./bytecode { Campaign, Program }
import ./condition { Condition }
import ./estimates { Estimates }
import ./graph { Graph }
import ./paths { Paths }
import ./sampler { Tally }
import ./sharing { Sharing }

pub fn compile(edit graph: Graph, campaigns: [Condition], tallies: [Tally]) -> Program {
  sharing = Sharing.new(graph, campaigns)
  var program = Program.new(graph.test_count()), estimates = Estimates.new()
  for test, tally in tallies {
    estimates.add_test(tally, graph.protectors[test], sharing.test_users[test])
  }

  for group in 0..graph.groups.size {
    graph.sort_group(group, part => estimates.steps_per_decision(part))
    if sharing.is_outermost[group] {
      graph.move_to_front(group, estimates.best_leader(graph.groups[group], graph))
    }

    estimates.add_group(graph.groups[group], sharing.group_users[group])
    program.add_routine(graph.groups[group])
  }

  var paths = Paths.new()
  for campaign, condition in campaigns {
    paths.add_campaign(Campaign(campaign), condition, graph, estimates)
  }

  paths.write(edit program)
  program.add_stop()
  program
}
