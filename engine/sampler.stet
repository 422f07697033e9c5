// Chooses which tests to sample on each request, and keeps what the samples have shown.
//
// A test is sampled whether or not the branches reach it. Otherwise one at the back would only be
// measured on the requests that got past the others, and might never get to show that it's better.

import random { Rng }

// A tally is halved when it has this many samples, so that old traffic fades away.
const max_samples = 256

// Passes are counted in fractions, so that halving a tally doesn't lose a rare test's only pass.
const one_pass = 0x1_0000

pub type Period = Int where it >= 1

pub type Tally { samples: Int = 0, passes: Int = 0, steps: Int = 0 }
  claim 0 <= @samples < max_samples and 0 <= @passes <= @samples * one_pass
  claim 0 <= @steps <= @samples * 0xffff_ffff

pub fn Tally.new() -> Tally { Tally {} }

pub fn Tally.record(edit self, passed: Bool, steps: u32) {
  // The counts can't overflow, however long a server runs.
  claim never panics

  @samples += 1
  @passes += Int(passed) * one_pass
  @steps += steps
  if @samples == max_samples {
    @samples /= 2
    @passes /= 2
    @steps /= 2
  }
}

pub fn Tally.is_empty(self) -> Bool { @samples == 0 }

// The share of the samples that passed. It allows nothing for passes that haven't been seen, since
// that would add up over a long list of tests, until one that's never true seemed sure to be.
pub fn Tally.chance(self) -> F64 {
  if @samples == 0 { 0.5 } else { F64(@passes) / F64(@samples * one_pass) }
}

pub fn Tally.mean_steps(self) -> F64 {
  if @samples == 0 { 0.0 } else { F64(@steps) / F64(@samples) }
}

// The tests are divided into `period` batches, and each request samples one, so that no request
// has to run them all. A round of `period` requests samples every batch once.
pub type Sampler {
  pub readonly tallies: List<Tally>,  // There's one for each test.
  period: Period,
  batch: Int = 0,
  left_in_round: Int = 0,
  rng: Rng = random.new(0),  // The seed is fixed, so the same requests give the same samples.
}

pub fn Sampler.new(test_count: Size, period: Period) -> Sampler {
  Sampler { tallies: List.filled(test_count, Tally.new()), period }
}

// Returns the start and end of the range of tests that the next request should sample.
pub fn Sampler.next_batch(edit self) -> (Size, Size) {
  if @left_in_round == 0 {
    // If every round started at the same batch, and the traffic had a rhythm, a test might only
    // ever see one kind of request.
    @batch = @rng.below(@period)
    @left_in_round = @period
  }

  @left_in_round -= 1
  @batch = if @batch + 1 == @period { 0 } else { @batch + 1 }
  (@start_of(@batch), @start_of(@batch + 1))
}

pub fn Sampler.record(edit self, test: Size, passed: Bool, steps: u32) {
  @tallies[test].record(passed, steps)
}

fn Sampler.start_of(self, batch: Int) -> Size {
  // Only a huge period needs the slower division of an i128.
  product = batch.checked_mul(@tallies.size) else return Size(i128(batch) * @tallies.size / @period)
  product / @period
}
