import ./word_list { all_words }

test "the words that are found are allowed, fit in a lesson and teach the target" (
  picks: [u16; 3],
) {
  target = picks.map(pick => all_words[Int(pick) % all_words.size]).join(" ")
  words = enough_words(target) else return
  lesson = Lesson(target, words)
  expect lesson.words == words and lesson.odds() is :possible(_)
}

// Each of its many pairs is taught by many words, so it's among the slowest to rule out.
expect enough_words("IN OO OP D M COT H RE S") is none
