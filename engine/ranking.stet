// Sorts a request's matches and drops repeats, with no branch that depends on them.
//
// It sets a bit for each campaign. A campaign's place is then the number of bits before its own.

import ./bytecode { Campaign }

pub type Ranking {
  words: List<u64>,
  bits_before: List<Int>,  // How many bits are set in the words before each one.
}

pub fn Ranking.new(campaign_count: Size) -> Ranking {
  size = campaign_count.ceil_div(64)
  Ranking { words: List.filled(size, u64(0)), bits_before: List.filled(size, 0) }
}

pub simd fn Ranking.sorted(edit self, campaigns: [Campaign]) -> List<Campaign> {
  @words.fill(0)
  for campaign in campaigns { @words[campaign / 64] |= u64(1) << (campaign % 64) }

  count = count_bits(@words, edit @bits_before)

  var sorted = List.filled(count, Campaign(0))
  for campaign in campaigns {
    lower_bits = @words[campaign / 64] & ((u64(1) << (campaign % 64)) - 1)
    sorted[@bits_before[campaign / 64] + lower_bits.count_ones()] = campaign
  }

  sorted
}

inline fn count_bits(words: [u64], edit bits_before: [Int]) -> Int {
  require bits_before.size == words.size

  var count = 0
  for at, word in words {
    bits_before[at] = count
    count += word.count_ones()
  }

  count
}
