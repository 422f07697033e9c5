// Turns campaigns' conditions into bytecode.

import ./bytecode { Campaign, Program }
import ./condition { Condition }
import ./graph { Graph }

pub fn compile(graph: Graph, campaigns: [Condition]) -> Program {
  var program = Program.new(graph.test_count())
  for parts in graph.groups { program.add_routine(parts) }
  for campaign, condition in campaigns {
    branch = program.open_branch(condition)
    program.add_accept(Campaign(campaign))
    program.close_branch(branch)
  }

  program.add_stop()
  program
}
