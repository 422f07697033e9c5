// Keeps a catalog together with a program that's right for it, and an interpreter that's ready to
// run that.
//
// Its claims meet what the rest of the engine requires. That keeps each `proved require` off a
// `pub` function, where every program that imports the package would have to prove it again.

import ./answers { Context }
import ./bytecode { Campaign }
import ./catalog { Catalog }
import ./compiler { Compiled, Draft, compile }
import ./history { Outcome }
import ./interpreter { Batch, Interpreter }
import ./need { Truths }
import ./ranking { is_ascending }
import ./sampler { Sampler, Tally }

pub type Matcher<T: Owned + Copy> {
  pub readonly catalog: Catalog,
  pub readonly current: Compiled,
  pub readonly interpreter: Interpreter<T>,
  draft: Draft? = none,  // The next program, while it's being written.
}
  claim @current.program.is_right(@catalog)
  claim @interpreter.is_prepared_for(@current.program, @catalog)
  claim if @draft is some(draft) { draft.is_right(@catalog) }

pub fn Matcher.new(take tests: List<T>, take catalog: Catalog, tallies: [Tally]) -> Matcher<T> {
  claim identical(result.catalog, catalog) and identical(result.history().tests, tests)

  current = compile(catalog, tallies)
  Matcher.with_program(tests, catalog, current)
}

internal fn Matcher.with_program(
  take tests: List<T>,
  take catalog: Catalog,
  take current: Compiled,
) -> Matcher<T> {
  proved require current.program.is_right(catalog)
  claim identical(result.catalog, catalog) and identical(result.history().tests, tests)

  var runner = Interpreter.new(tests, catalog)
  runner.prepare_for(current.program)
  Matcher { current, interpreter: runner, catalog }
}

pub spec fn Matcher.history(self) -> history.History<T> { @interpreter.answers.history }

// Returns the campaigns that suit one request, and samples the next tests and groups on it.
pub fn Matcher.run(edit self, edit sampler: Sampler, run: fn(T) -> Outcome) -> List<Campaign> {
  claim is_ascending(result) and @interpreter.answers.are_right(@catalog)
  claim every truths: Truths {
    every campaign: Campaign {
      if @interpreter.answers.allow(truths, @catalog) {
        result.has(campaign) == @catalog.suits(campaign, truths)
      }
    }
  }

  (start, end) = sampler.next_batch()
  batch = Batch { start, end }
  context = Context { catalog: @catalog, program: @current.program }
  matches = @interpreter.run(context, batch, run)
  @interpreter.sample(batch, context, run, (test, outcome) => {
    sampler.record(test, outcome.passed, outcome.steps)
  })

  (first, after) = sampler.groups_in_batch(context.program.rota)
  @interpreter.sample_groups(first, after, context, run, (group, is_true) => {
    sampler.record_group(group, is_true, context.program.rota)
  })

  matches
}

pub fn Matcher.reorder(edit self, tallies: [Tally]) { @switch_to(compile(@catalog, tallies)) }

pub fn Matcher.is_reordering(self) -> Bool { @draft is not none }

// Does some of a reordering, and returns true if that finished it.
pub fn Matcher.continue_reordering(edit self, tallies: [Tally], effort: Int) -> Bool {
  var draft = @draft.take() else Draft.new(@catalog)
  draft.advance(@catalog, tallies, effort)
  is_done = draft.is_done()
  if is_done { @switch_to(draft.finish(@catalog)) } else { @draft = draft }
  is_done
}

fn Matcher.switch_to(edit self, take compiled: Compiled) {
  proved require compiled.program.is_right(@catalog)

  @current = compiled
  @draft = none
  @interpreter.prepare_for(@current.program)
}
