expect count_words("  left   40, don't\tcut\n") == 4

test "a space that isn't ASCII still ends a word" {
  expect count_words("left\u{a0}40\u{3000}crest") == 3
  expect Words.of("\u{a0}") is none
}

test "a word can't be a sentence" {
  expect Words.of("left-40-then") is not none and Words.of("épingle-à-40") is not none
  expect Words.of("ok left-40-then!") is none
}
