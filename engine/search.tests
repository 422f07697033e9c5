import random

test "a number is never ruled out of a list that has it, and otherwise is if the list is short" {
  size = each(0..10)
  numbers = List.filled_by(size, at => u32(at))
  for number in numbers { expect not rules_out_number(numbers, number) }
  expect rules_out_number(numbers, u32(size)) == (1 <= size <= 4)
}

test "a word is never ruled out, at any place in a text of any size" {
  word = "abcdefghij".repeat(7)[..each(0, 1, 2, 5, 17, 33, 64, 65)]
  for size in 0..70 {
    is_quick = 1 <= word.size <= 64 and (16 <= size < 32 or 32 <= size <= 65 - word.size)
    expect rules_out_word("-".repeat(size), word) == is_quick
    for before in 0..=size - word.size {
      text = "-".repeat(before) + word + "-".repeat(size - word.size - before)
      expect not rules_out_word(text, word)
    }
  }
}

// With so few letters, many places have some of a word's bytes and not the rest.
test "a word that's ruled out isn't found by the library" (seed: u32) {
  var rng = random.new(seed)
  text = List.filled_by(rng.below(80), _ => u8(rng.below(3)))
  for size in 0..10 {
    word = List.filled_by(size, _ => u8(rng.below(3)))
    expect not rules_out_word(text, word) or text.find_bytes(word) is none
  }
}
