// Sorts a request's matches and drops repeats, with no branch that depends on them.
//
// It sets a bit for each campaign. A campaign's place is then the number of bits before its own.

import ./bytecode { Campaign }

part proofs/ranking

pub type Ranking {
  words: List<u64>,
  bits_before: List<Int>,  // How many bits are set in the words before each one.
}

pub fn Ranking.new(campaign_count: Size) -> Ranking {
  size = campaign_count.ceil_div(64)
  Ranking { words: List.filled(size, u64(0)), bits_before: List.filled(size, 0) }
}

pub simd fn Ranking.sorted(edit self, campaigns: [Campaign]) -> List<Campaign> {
  claim is_ascending(result)
  claim every campaign: Campaign { result.has(campaign) == campaigns.has(campaign) }

  set_bits(edit @words, campaigns)
  count = count_bits(@words, edit @bits_before)

  spec all = members(@words, @words.size * 64)
  var sorted = List.filled(count, Campaign(0))
  for at, campaign in campaigns {
    invariant every done in 0..at {
      sorted.get(members(@words, campaigns[done]).size) == campaigns[done]
    }

    lower_bits = @words[campaign / 64] & ((u64(1) << (campaign % 64)) - 1)
    proof counts_lower_bits(@words, campaign / 64, campaign % 64)
    proof members_are_ranked(@words, @words.size * 64)
    sorted[@bits_before[campaign / 64] + lower_bits.count_ones()] = campaign
  }

  proof members_are_ranked(@words, @words.size * 64)
  prove every place in 0..all.size { sorted[place] == all[place] }
  sorted
}

// There are no repeats, either.
pub spec fn is_ascending(campaigns: [Campaign]) -> Bool {
  every at in 1..campaigns.size { campaigns[at - 1] < campaigns[at] }
}

inline fn set_bits(edit words: [u64], campaigns: [Campaign]) {
  claim has_just(words, campaigns)

  words.fill(0)
  for campaign in campaigns { words[campaign / 64] |= u64(1) << (campaign % 64) }
}

inline fn count_bits(words: [u64], edit bits_before: [Int]) -> Int {
  require bits_before.size == words.size
  claim result == members(words, words.size * 64).size
  claim every at in 0..words.size { bits_before[at] == members(words, at * 64).size }

  var count = 0
  for at, word in words {
    // The count is of the campaigns that come before this word.
    invariant count == members(words, at * 64).size

    proof counts_word(words, at)
    bits_before[at] = count
    count += word.count_ones()
  }

  count
}
