// Turns campaigns' conditions into bytecode, in the order that the samples favor.
//
// Compiling thousands of campaigns takes as long as hundreds of requests, so the work is cut into
// small pieces that can be done between them.

import ./bytecode { Campaign, Program }
import ./condition { Condition }
import ./estimates { Estimates }
import ./graph { Graph }
import ./paths { Paths }
import ./sampler { Tally }
import ./sharing { Sharing }

pub type Compiler {
  pub readonly graph: Graph,
  pub readonly campaigns: List<Condition>,
  sharing: Sharing,
}

// A program that's partly written.
pub type Draft { next: Piece, program: Program, estimates: Estimates, paths: Paths }

// The pieces of the work, in the order that they're done.
type Piece = estimate_test(Size) | write_group(Size) | add_campaign(Size) | write_paths | done

pub fn Compiler.new(take graph: Graph, take campaigns: List<Condition>) -> Compiler {
  Compiler { sharing: Sharing.new(graph, campaigns), graph, campaigns }
}

// Writes a whole program at once.
pub fn Compiler.compile(edit self, tallies: [Tally]) -> Program {
  var draft = @new_draft()
  while not draft.is_done() { @advance(edit draft, tallies) }
  draft.into_program()
}

// Starts a draft with room for a little more than the current program. Otherwise its longest lists
// would move as they grew, and some request would wait while megabytes were copied.
pub fn Compiler.draft_to_replace(self, current: Program) -> Draft {
  room = current.code.size + current.code.size / 4
  var draft = @new_draft()
  draft.program.reserve(room)
  draft.paths.reserve(room)
  draft
}

fn Compiler.new_draft(self) -> Draft {
  Draft {
    next: :estimate_test(0),
    program: Program.new(@graph.test_count()),
    estimates: Estimates.new(),
    paths: Paths.new(),
  }
}

// Does one piece of the work. This reorders the graph, so don't go back to an older draft
// afterward.
pub fn Compiler.advance(edit self, edit draft: Draft, tallies: [Tally]) {
  draft.next = match draft.next {
    :estimate_test(test) if test == @graph.test_count() => :write_group(0)
    :estimate_test(test) => {
      draft.estimates.add_test(tallies[test], @graph.protectors[test], @sharing.test_users[test])
      :estimate_test(test + 1)
    }
    :write_group(group) if group == @graph.groups.size => :add_campaign(0)
    :write_group(group) => {
      @reorder_group(group, draft.estimates)
      draft.estimates.add_group(@graph.groups[group], @sharing.group_users[group])
      draft.program.add_routine(@graph.groups[group])
      :write_group(group + 1)
    }
    :add_campaign(campaign) if campaign == @campaigns.size => :write_paths
    :add_campaign(campaign) => {
      draft.paths.add_campaign(Campaign(campaign), @campaigns[campaign], @graph, draft.estimates)
      :add_campaign(campaign + 1)
    }
    :write_paths => if draft.paths.write_next(edit draft.program) { :write_paths } else { :done }
    :done => :done
  }
}

fn Compiler.reorder_group(edit self, group: Size, estimates: Estimates) {
  @graph.sort_group(group, part => estimates.steps_per_decision(part))
  if @sharing.is_outermost[group] {
    @graph.move_to_front(group, estimates.best_leader(@graph.groups[group], @graph))
  }
}

pub fn Draft.is_done(self) -> Bool { @next is :done }

pub fn Draft.into_program(take self) -> Program {
  proved require @is_done()

  @program.add_stop()
  @program
}
