// Sorts a request's matches and drops repeats, with no branch that depends on them.
//
// It sets a bit for each campaign. A campaign's place is then the number of bits before its own.

import ./bytecode { Campaign }

pub type Ranking {
  words: List<u64>,
  bits_before: List<u32>,  // How many bits are set in the words before each one.
}

pub fn Ranking.new(campaign_count: Size) -> Ranking {
  size = campaign_count.ceil_div(64)
  Ranking { words: List.filled(size, u64(0)), bits_before: List.filled(size, u32(0)) }
}

pub simd fn Ranking.sorted(edit self, campaigns: [Campaign]) -> List<Campaign> {
  @words.fill(0)
  for campaign in campaigns { @words[campaign / 64] |= u64(1) << (campaign % 64) }

  var count = 0
  for at, word in @words {
    @bits_before[at] = u32(count)
    count += word.count_ones()
  }

  var sorted = List.filled(count, Campaign(0))
  for campaign in campaigns {
    lower_bits = @words[campaign / 64] & ((u64(1) << (campaign % 64)) - 1)
    sorted[Int(@bits_before[campaign / 64]) + lower_bits.count_ones()] = campaign
  }

  sorted
}
