import random

test "a number is found where it first is, in a list of any size" {
  size = each(0..10)
  numbers = List.filled_by(size, at => u32(at))
  for number in 0..=size {
    expect find_number(numbers, u32(number)) == numbers.find(u32(number))
  }

  expect find_number(numbers + numbers, 0) == numbers.find(0)
}

test "a word is found at every place in a text of every size" {
  word = "abcdefghij".repeat(7)[..each(0, 1, 2, 5, 17, 33, 64, 65)]
  for size in 0..70 {
    expect find_word("-".repeat(size), word) == if word.is_empty() { some(0) } else { none }
    for before in 0..=size - word.size {
      text = "-".repeat(before) + word + "-".repeat(size - word.size - before)
      expect find_word(text, word) == text.find_bytes(word)
    }
  }
}

// With so few letters, many places have some of a word's bytes and not the rest.
test "a word is found where the library finds it" (seed: u32) {
  var rng = random.new(seed)
  text = List.filled_by(rng.below(80), _ => u8(rng.below(3)))
  for size in 0..10 {
    word = List.filled_by(size, _ => u8(rng.below(3)))
    expect find_word(text, word) == text.find_bytes(word)
  }
}
