// Chooses which tests and long lists to sample on each request, and keeps what the samples show.
//
// A test is sampled whether or not the branches reach it. Otherwise one at the back would only be
// measured on the requests that got past the others, and might never get to show that it's better.

import random { Rng }
import ./need { Slot }

// A tally is halved when it has this many samples, so that old traffic fades away.
const max_samples = 256

// One that gets its samples seldom is halved sooner, but not before it has this many.
const min_samples = 16

// Passes are counted in fractions, so that halving a tally doesn't lose a rare test's only pass.
const one_pass = 0x1_0000

pub type Period = Int where it >= 1

pub type Tally { samples: Int = 0, passes: Int = 0, steps: Int = 0 }
  claim 0 <= @samples < max_samples and 0 <= @passes <= @samples * one_pass
  claim 0 <= @steps <= @samples * 0xffff_ffff

pub fn Tally.new() -> Tally { Tally {} }

pub fn Tally.record(edit self, passed: Bool, steps: u32, fade_at: Int = max_samples) {
  // The counts can't overflow, however long a server runs.
  claim never panics

  @samples += 1
  @passes += Int(passed) * one_pass
  @steps += steps
  if @samples >= min(fade_at, max_samples) and @samples % 2 == 0 {
    @samples /= 2
    @passes /= 2
    @steps /= 2
  }
}

pub fn Tally.is_empty(self) -> Bool { @samples == 0 }

// The share of the samples that passed. It allows nothing for passes that haven't been seen, since
// that would add up over a long list of tests, until one that's never true seemed sure to be.
pub fn Tally.chance(self) -> F64 {
  if @samples == 0 { 0.5 } else { F64(@passes) / F64(@samples * one_pass) }
}

// The same, with a guess counted as one more sample.
pub fn Tally.chance_with(self, guess: F64) -> F64 {
  (F64(@passes) / F64(one_pass) + guess) / F64(@samples + 1)
}

pub fn Tally.mean_steps(self) -> F64 {
  if @samples == 0 { 0.0 } else { F64(@steps) / F64(@samples) }
}

// The groups to sample, and how many rounds it takes to sample each of them once.
pub data Rota { groups: List<Slot> = [], rounds: Period = 1 }

// The tests are divided into `period` batches, and each request samples one, so that no request
// has to run them all. A round of `period` requests samples every batch once.
pub type Sampler {
  // There's one for each test, and then for each group up to the last that has been sampled.
  pub readonly tallies: List<Tally>,

  test_count: Size,
  period: Period,
  round: Int = 0,
  batch: Int = 0,
  left_in_round: Int = 0,
  rng: Rng = random.new(0),  // The seed is fixed, so the same requests give the same samples.
}

pub fn Sampler.new(test_count: Size, period: Period) -> Sampler {
  Sampler { tallies: List.filled(test_count, Tally.new()), test_count, period }
}

// Returns a sampler for other tests, which goes on with this one's round. If each began afresh, and
// they were replaced often, they might only ever reach the same few batches.
pub fn Sampler.successor(self, test_count: Size) -> Sampler {
  Sampler { ..self, tallies: List.filled(test_count, Tally.new()), test_count }
}

pub fn Sampler.set_tally(edit self, slot: Size, tally: Tally) {
  @tallies.grow_to(slot + 1, Tally.new())
  @tallies[slot] = tally
}

// Returns the start and end of the range of tests that the next request should sample.
pub fn Sampler.next_batch(edit self) -> (Size, Size) {
  if @left_in_round == 0 {
    // If every round started at the same batch, and the traffic had a rhythm, a test might only
    // ever see one kind of request.
    @batch = @rng.below(@period)
    @left_in_round = @period
    @round += 1
  }

  @left_in_round -= 1
  @batch = if @batch + 1 == @period { 0 } else { @batch + 1 }
  @batch_among(@test_count)
}

// Returns the same share of some other things to sample as the latest batch is of the tests.
pub inline fn Sampler.batch_among(self, count: Size) -> (Size, Size) {
  (@start_of(@batch, count), @start_of(@batch + 1, count))
}

// Returns the start and end of the range of a rota's groups that go with the latest batch.
pub fn Sampler.groups_in_batch(self, rota: Rota) -> (Size, Size) {
  if rota.groups.is_empty() { return (0, 0) }

  turn = @round % rota.rounds
  first = turn * rota.groups.size / rota.rounds
  count = (turn + 1) * rota.groups.size / rota.rounds - first
  (first + @start_of(@batch, count), first + @start_of(@batch + 1, count))
}

pub fn Sampler.record(edit self, test: Size, passed: Bool, steps: u32) {
  @tallies[test].record(passed, steps)
}

// A group's steps aren't recorded, since they depend on what other campaigns have already run.
pub fn Sampler.record_group(edit self, group: Size, is_true: Bool, rota: Rota) {
  @tallies.grow_to(group + 1, Tally.new())
  @tallies[group].record(is_true, 0, max(max_samples / rota.rounds, min_samples))
}

fn Sampler.start_of(self, batch: Int, count: Size) -> Size {
  // Only a huge period needs the slower division of an i128.
  product = batch.checked_mul(count) else return Size(i128(batch) * count / @period)
  product / @period
}
