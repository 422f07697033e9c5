part of ranking

spec fn is_member(words: [u64], number: Int) -> Bool {
  0 <= number < words.size * 64 and has_bit(words[number / 64], number % 64)
}

spec fn has_just(words: [u64], campaigns: [Campaign]) -> Bool {
  (every campaign in campaigns { is_member(words, campaign) })
    and every number in 0..words.size * 64 {
      if is_member(words, number) {
        any campaign in campaigns { campaign == number }
      }
    }
}

// The numbers below a limit whose bits are set, in ascending order.
spec fn members(words: [u64], limit: Int) -> [Int] {
  claim every number in result { number < limit and is_member(words, number) }
  claim every at in 1..result.size { result[at - 1] < result[at] }

  if limit <= 0 { return [] }
  lower = members(words, limit - 1)
  if is_member(words, limit - 1) { lower + [limit - 1] } else { lower }
}

// A member's place is the number of members below it.
proof fn members_are_ranked(words: [u64], limit: Int) {
  claim every place, number in members(words, limit) { members(words, number).size == place }
  claim every number in 0..limit {
    if is_member(words, number) {
      members(words, limit).get(members(words, number).size) == number
    }
  }

  if limit > 0 { members_are_ranked(words, limit - 1) }
}

spec fn bits_below(word: u64, bit: Int) -> Int {
  require 0 <= bit < 64

  (word & ((u64(1) <<% bit) -% 1)).count_ones()
}

proof fn one_more_bit(word: u64, bit: Int) {
  require 0 <= bit < 63
  claim bits_below(word, bit + 1) == bits_below(word, bit) + Int(has_bit(word, bit))
}

proof fn counts_lower_bits(words: [u64], at: Int, bit: Int) {
  require 0 <= at < words.size, 0 <= bit < 64
  claim members(words, at * 64 + bit).size
    == members(words, at * 64).size + bits_below(words[at], bit)

  if bit > 0 {
    counts_lower_bits(words, at, bit - 1)
    one_more_bit(words[at], bit - 1)
  }
}

proof fn top_bit(word: u64) {
  claim word.count_ones() == bits_below(word, 63) + Int(has_bit(word, 63))
}

proof fn counts_word(words: [u64], at: Int) {
  require 0 <= at < words.size
  claim members(words, (at + 1) * 64).size == members(words, at * 64).size + words[at].count_ones()

  counts_lower_bits(words, at, 63)
  top_bit(words[at])
}
