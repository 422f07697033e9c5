// Searches of short lists, where what's sought is seldom there.
//
// A request makes hundreds of these in the same list. Each starts with a quick check whose branches
// depend only on that list's size, and leaves whatever it can't rule out to the library.

import hint
import masks

pub inline fn find_number(numbers: [u32], number: u32) -> Int? {
  tested claim result == numbers.find(number)

  last = numbers.size - 1
  if 0 <= last < 2 {
    if numbers[0] != number and numbers[last] != number { return none }
  } else if 2 <= last < 4 {
    if numbers[0] != number and numbers[1] != number {
      if numbers[2] != number and numbers[last] != number { return none }
    }
  }

  hint.cold_path()
  find_number_slowly(numbers, number)
}

// This is kept apart, since the library's vector loop would crowd the callers' own loops.
fn find_number_slowly(numbers: [u32], number: u32) -> Int? {
  tested claim result == numbers.find(number)

  hint.no_inline()
  numbers.find(number)
}

pub inline fn find_word(text: [u8], word: [u8]) -> Int? {
  tested claim result == text.find_bytes(word)

  if 1 <= word.size <= 64 {
    if 32 <= text.size <= 64 {
      if likely_starts(word, byte => places_in_64(text, byte)) == 0 { return none }
    } else if 16 <= text.size < 32 {
      if likely_starts(word, byte => places_in_32(text, byte)) == 0 { return none }
    }
  }

  hint.cold_path()
  text.find_bytes(word)
}

// Returns a bit for each start at which the word's first, middle and last bytes are all in place.
inline fn likely_starts(word: [u8], places_of: fn(u8) -> u64) -> u64 {
  require 1 <= word.size <= 64

  last = word.size - 1
  middle = last / 2
  places_of(word[0]) & (places_of(word[middle]) >> middle) & (places_of(word[last]) >> last)
}

// Returns a bit for each place where the text has the byte. It reads two blocks, which may overlap.
inline fn places_in_64(text: [u8], byte: u8) -> u64 {
  require 32 <= text.size <= 64

  back = text.size - 32
  u64(masks.bitmask_x32(k => text[k] == byte))
    | (u64(masks.bitmask_x32(k => text[back + k] == byte)) << back)
}

inline fn places_in_32(text: [u8], byte: u8) -> u64 {
  require 16 <= text.size <= 32

  back = text.size - 16
  u64(masks.bitmask_x16(k => text[k] == byte))
    | (u64(masks.bitmask_x16(k => text[back + k] == byte)) << back)
}
