// Searches of short lists, where what's sought is seldom there.
//
// A request makes hundreds of these in the same list. So each starts with a quick check, whose
// branches depend only on that list's size, and the library only searches if that isn't enough.

import masks

// Returns true if a quick look shows that the number isn't in the list.
pub inline fn rules_out_number(numbers: [u32], number: u32) -> Bool {
  claim if result { numbers.size <= 4 }
  claim if result { not numbers.has(number) }

  last = numbers.size - 1
  if 1 <= last <= 3 {
    ends = [numbers[0], numbers[1], numbers[last - 1], numbers[last]]
    var found: u32 = 0
    for k in 0..4 {
      found |= if ends[k] == number { u32(1) << k } else { 0 }
    }

    found == 0
  } else {
    last == 0 and numbers[0] != number
  }
}

// Returns true if a quick look shows that the word isn't in the text.
pub inline fn rules_out_word(text: [u8], word: [u8]) -> Bool {
  claim if result { text.size <= 64 }
  claim if result { text.find_bytes(word) is none }

  if not (1 <= word.size <= 64) { return false }
  if 32 <= text.size <= 65 - word.size {
    return likely_starts(word, byte => places_in_ends(text, byte)) == 0
  }

  16 <= text.size < 32 and likely_starts(word, byte => places_in_32(text, byte)) == 0
}

// Returns a bit for each start at which the word's first, middle and last bytes are all in place.
inline fn likely_starts(word: [u8], places_of: fn(u8) -> u64) -> u64 {
  require 1 <= word.size <= 64

  last = word.size - 1
  middle = last / 2
  lined_up(places_of(word[0]), places_of(word[middle]), middle, places_of(word[last]), last)
}

inline fn lined_up(firsts: u64, middles: u64, middle: Int, lasts: u64, last: Int) -> u64 {
  require 0 <= middle <= last < 64
  claim every k in 0..64 {
    if has_bit(firsts, k) and has_bit(middles, k + middle) and has_bit(lasts, k + last) {
      result != 0
    }
  }

  firsts & (middles >> middle) & (lasts >> last)
}

// Returns a bit for each place that has the byte, in the text's first 32 bytes and then its
// last 32. If those overlap by a word's size less one, then one of them holds all of any such word.
inline fn places_in_ends(text: [u8], byte: u8) -> u64 {
  require text.size >= 32
  claim every at in 0..32 { has_bit(result, at) == (text[at] == byte) }
  claim every at in text.size - 32..text.size {
    has_bit(result, at + 64 - text.size) == (text[at] == byte)
  }

  back = text.size - 32
  var row = [u8(0); 64]
  for k in 0..32 { row[k] = text[k] }
  for k in 0..32 { row[32 + k] = text[back + k] }
  masks.bitmask_x64(k => row[k] == byte)
}

// Returns a bit for each place where the text has the byte.
inline fn places_in_32(text: [u8], byte: u8) -> u64 {
  require 16 <= text.size <= 32
  claim every at in 0..text.size {
    if text[at] == byte { has_bit(result, at) }
  }

  back = text.size - 16
  u64(masks.bitmask_x16(k => text[k] == byte))
    | (u64(masks.bitmask_x16(k => text[back + k] == byte)) << back)
}
