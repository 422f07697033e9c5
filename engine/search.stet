// Searches of short lists, where what's sought is seldom there.
//
// A request makes hundreds of these in the same list. So each starts with a quick check, whose
// branches depend only on that list's size, and the library only searches if that isn't enough.

import masks

// Returns true if a quick look shows that the number isn't in the list.
pub inline fn rules_out_number(numbers: [u32], number: u32) -> Bool {
  claim if result { numbers.size <= 4 }
  tested claim if result { not numbers.has(number) }

  last = numbers.size - 1
  if 1 <= last <= 3 {
    ends = [numbers[0], numbers[1], numbers[last - 1], numbers[last]]
    var found: u32 = 0
    for k in 0..4 {
      found |= if ends[k] == number { u32(1) << k } else { 0 }
    }

    found == 0
  } else {
    last == 0 and numbers[0] != number
  }
}

// Returns true if a quick look shows that the word isn't in the text.
pub inline fn rules_out_word(text: [u8], word: [u8]) -> Bool {
  claim if result { text.size <= 64 }
  tested claim if result { text.find_bytes(word) is none }

  if not (1 <= word.size <= 64) { return false }
  if 32 <= text.size <= 64 {
    return likely_starts(word, byte => places_in_64(text, byte)) == 0
  }

  16 <= text.size < 32 and likely_starts(word, byte => places_in_32(text, byte)) == 0
}

// Returns a bit for each start at which the word's first, middle and last bytes are all in place.
inline fn likely_starts(word: [u8], places_of: fn(u8) -> u64) -> u64 {
  require 1 <= word.size <= 64

  last = word.size - 1
  middle = last / 2
  places_of(word[0]) & (places_of(word[middle]) >> middle) & (places_of(word[last]) >> last)
}

// Returns a bit for each place where the text has the byte. It reads two blocks, which may overlap.
inline fn places_in_64(text: [u8], byte: u8) -> u64 {
  require 32 <= text.size <= 64

  back = text.size - 32
  u64(masks.bitmask_x32(k => text[k] == byte))
    | (u64(masks.bitmask_x32(k => text[back + k] == byte)) << back)
}

inline fn places_in_32(text: [u8], byte: u8) -> u64 {
  require 16 <= text.size <= 32

  back = text.size - 16
  u64(masks.bitmask_x16(k => text[k] == byte))
    | (u64(masks.bitmask_x16(k => text[back + k] == byte)) << back)
}
