// Turns campaigns' conditions into bytecode, in the order that the samples favor.
//
// Compiling thousands of campaigns takes as long as hundreds of requests, so the work is cut into
// small pieces that can be done between them.

import ./bytecode { Campaign, Program }
import ./catalog { Catalog }
import ./estimates { Estimates }
import ./need { Need }
import ./order
import ./paths { Paths }
import ./sampler { Tally }

// A program, and the estimates that decided its order.
pub data Compiled { program: Program, estimates: Estimates }

// A program that's partly written.
pub type Draft { next: Piece, program: Program, estimates: Estimates, paths: Paths }

// The pieces of the work, in the order that they're done.
type Piece = estimate_test(Size) | write_group(Size) | add_campaign(Size) | write_paths | done

// Writes a whole program at once.
pub fn compile(catalog: Catalog, tallies: [Tally]) -> Compiled {
  var draft = Draft.new(catalog)
  while not draft.is_done() { draft.advance(catalog, tallies) }
  draft.finish()
}

// Starts a draft with room for a little more than the current program. Otherwise its longest lists
// would move as they grew, and some request would wait while megabytes were copied.
pub fn Draft.to_replace(current: Program, catalog: Catalog) -> Draft {
  room = current.code.size + current.code.size / 4
  var draft = Draft.new(catalog)
  draft.program.reserve(room)
  draft.paths.reserve(room)
  draft
}

fn Draft.new(catalog: Catalog) -> Draft {
  Draft {
    next: :estimate_test(0),
    program: Program.new(catalog.test_count),
    estimates: Estimates.new(catalog),
    paths: Paths.new(),
  }
}

// Does one piece of the work.
pub fn Draft.advance(edit self, catalog: Catalog, tallies: [Tally]) {
  @next = match @next {
    :estimate_test(test) if test == catalog.test_count => :write_group(test)
    :estimate_test(test) => {
      @estimates.add_test(tallies[test], catalog)
      :estimate_test(test + 1)
    }
    :write_group(group) if group == catalog.slot_count() => :add_campaign(0)
    :write_group(group) => {
      @estimates.add_group(catalog)
      var parts = List<Need>()
      order.push_parts(edit parts, group, catalog, @estimates)
      @program.add_routine(parts.reversed())
      :write_group(group + 1)
    }
    :add_campaign(campaign) if campaign == catalog.campaign_count() => :write_paths
    :add_campaign(campaign) => {
      @paths.add_campaign(Campaign(campaign), catalog, @estimates)
      :add_campaign(campaign + 1)
    }
    :write_paths => if @paths.write_next(edit @program) { :write_paths } else { :done }
    :done => :done
  }
}

pub fn Draft.is_done(self) -> Bool { @next is :done }

pub fn Draft.finish(take self) -> Compiled {
  proved require @is_done()

  @program.add_stop()
  Compiled { program: @program, estimates: @estimates }
}
