// Turns campaigns' conditions into bytecode, in the order that the samples favor.
//
// Compiling thousands of campaigns takes as long as hundreds of requests, so the work is cut into
// small pieces that can be done between them.

import ./bytecode { Campaign, Program }
import ./catalog { Catalog }
import ./estimates { Estimates }
import ./group_estimator { GroupEstimator }
import ./layout { Layout }
import ./path { leaders_of }
import ./plan { Plan }
import ./sampler { Tally }
import ./survey { Survey }
import ./writer { Writer }

// A higher price can drive some users away, and so raise itself again. It seldom takes this long.
const max_surveys = 8

// A program, and the estimates that decided its order.
pub data Compiled { program: Program, estimates: Estimates }

// A program that's partly written.
pub type Draft {
  next: Piece,
  program: Program,
  estimates: Estimates,
  group_estimator: GroupEstimator = GroupEstimator.new(),
  survey: Survey,
  surveys_done: Int = 0,
  plan: Plan,
  writer: Writer = Writer.idle(),
}

// The pieces of the work, in the order that they're done.
type Piece =
  | estimate_test(Size)
  | estimate_group(Size)
  | survey_campaign(Size)
  | survey_slot(below: Size)
  | plan_campaign(Size)
  | write_path(Size)
  | write_routine(below: Size)
  | done

// Roughly how long each piece takes, in units of the quickest.
table effort_of(piece: Piece) -> Int {
  :estimate_test(_) or :write_routine(_) or :done => 1
  :estimate_group(_)                              => 3
  :survey_campaign(_)                             => 3
  :survey_slot(_)                                 => 5
  :plan_campaign(_)                               => 14
  :write_path(_)                                  => 7
}

// Writes a whole program at once.
pub fn compile(catalog: Catalog, tallies: [Tally]) -> Compiled {
  claim result.program.is_right(catalog)

  var draft = Draft.new(catalog)
  while not draft.is_done() { draft.advance(catalog, tallies, Int.max_value()) }

  draft.finish(catalog)
}

pub fn Draft.new(catalog: Catalog) -> Draft {
  claim result.is_right(catalog)

  Draft {
    next: :estimate_test(0),
    program: Program {},
    estimates: Estimates.new(catalog),
    survey: Survey.new(catalog),
    plan: Plan.new(catalog),
  }
}

// Does pieces of the work until it has spent this much effort.
internal simd fn Draft.advance(edit self, catalog: Catalog, tallies: [Tally], effort: Int) {
  proved require @is_right(catalog)
  claim @is_right(catalog)

  var left = effort
  while left > 0 and not @is_done() {
    left -= effort_of(@next)
    @next = @do_piece(catalog, tallies)
  }
}

// Returns the piece to do after it.
inline fn Draft.do_piece(edit self, catalog: Catalog, tallies: [Tally]) -> Piece {
  proved require @is_right(catalog)
  claim @is_ready_for(result, catalog)

  match @next {
    :estimate_test(test) if test == catalog.test_count => :estimate_group(test)
    :estimate_test(test) => {
      @estimates.add_test(tallies[test], catalog)
      :estimate_test(test + 1)
    }
    :estimate_group(group) if group == catalog.slot_count() => {
      if @surveys_done < max_surveys { :survey_campaign(0) } else { :plan_campaign(0) }
    }
    :estimate_group(group) => {
      @group_estimator.add_next(tallies, catalog, edit @estimates)
      :estimate_group(group + 1)
    }
    :survey_campaign(campaign) if campaign == catalog.campaign_count() => {
      :survey_slot(catalog.slot_count())
    }
    :survey_campaign(campaign) => {
      @survey.add_campaign(campaign, catalog, @estimates)
      :survey_campaign(campaign + 1)
    }
    :survey_slot(below) => {
      slot = @survey.last_visited(below) else return @end_survey(catalog)
      @survey.add_slot(slot, catalog, edit @estimates)
      :survey_slot(slot)
    }
    :plan_campaign(campaign) if campaign == catalog.campaign_count() => {
      @lay_out(catalog)
      :write_path(0)
    }
    :plan_campaign(campaign) => {
      @plan.add_campaign(Campaign(campaign), catalog, @estimates)
      :plan_campaign(campaign + 1)
    }
    :write_path(path) if path == @plan.count() => :write_routine(catalog.slot_count())
    :write_path(path) => {
      @writer.write_path(path, @plan, edit @program, catalog)
      :write_path(path + 1)
    }
    :write_routine(below) => {
      before = @writer.is_called[catalog.test_count..below].find_last(true) else return :done
      @writer.write_routine(catalog.test_count + before, @plan, edit @program, catalog, @estimates)
      :write_routine(catalog.test_count + before)
    }
    :done => :done
  }
}

// Returns the piece to do next.
fn Draft.end_survey(edit self, catalog: Catalog) -> Piece {
  @surveys_done += 1
  if not replace(edit @survey, Survey.new(catalog)).has_raised_prices { return :plan_campaign(0) }

  @estimates.start_again(catalog)
  @group_estimator = GroupEstimator.new()
  :estimate_test(0)
}

// All the campaigns have to be planned first.
fn Draft.lay_out(edit self, catalog: Catalog) {
  proved require @plan.is_counted(catalog), @program.is_empty()
  claim @writer.has_written(0, @plan, @program, catalog)
  claim @plan.paths == old @plan.paths and @plan.rests.all == old @plan.rests.all

  spec waiting = leaders_of(@plan.paths, catalog)
  (counts, rota) = (@plan.take_counts(), @group_estimator.rota(@estimates))
  laid_out = Layout.new(counts, proof_only(waiting), rota, edit @program, catalog, @estimates)
  @writer = Writer.new(laid_out, @plan, edit @program, catalog)
}

pub fn Draft.is_done(self) -> Bool { @next is :done }

internal fn Draft.finish(take self, catalog: Catalog) -> Compiled {
  proved require @is_done(), @is_right(catalog)
  claim result.program.is_right(catalog)

  spec before = @program
  @program.end_code()
  proof writer.written_program_is_right(@writer, @plan, @program, before, catalog)
  Compiled { program: @program, estimates: @estimates }
}

// The work so far is right. That says nothing of the estimates, so no samples can make it wrong.
pub spec fn Draft.is_right(self, catalog: Catalog) -> Bool { @is_ready_for(@next, catalog) }

spec fn Draft.is_ready_for(self, piece: Piece, catalog: Catalog) -> Bool {
  is_planning = @plan.is_counted(catalog) and @program.is_empty()
  is_planned = @plan.covers(catalog.campaigns.all.size, catalog)
  has_paths = is_planned and @writer.has_written(@plan.count(), @plan, @program, catalog)
  match piece {
    :estimate_test(_) | :estimate_group(_) | :survey_campaign(_) | :survey_slot(_) => {
      is_planning and @plan.covers(0, catalog)
    }
    :plan_campaign(campaign) => is_planning and @plan.covers(campaign, catalog)
    :write_path(path) => is_planned and @writer.has_written(path, @plan, @program, catalog)
    :write_routine(below) => has_paths and @writer.has_routines(below, @program, catalog)
    :done => has_paths and @writer.has_routines(0, @program, catalog)
  }
}
