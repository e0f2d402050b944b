import ./lesson { words_of }

fn says(target: Str, words: Str) -> Text { monkey_says(Lesson(target, words_of(words))) }

test "the monkey names the first pair that it lacks" {
  expect says("CAT", "BAT") == "I've never seen a word start with C."
  expect says("CAT", "CAP") == "I've never seen T come after A."
  expect says("CAT", "CATCH") == "I've never seen a word end with T."
}

test "once the target is possible, the monkey owns up to its worst wrong turn" {
  expect says("CAT", "CAP BAT BAD BE").ends_with("I do like starting with B.")
  expect says("CAT", "CAP CAMEL CAME COAT").ends_with("after A, I do like M.")
  expect says("ATE", "AT ACE AGE TEN").ends_with("I do like stopping after T.")
}

test "a lesson that's better than the coach's is told so" {
  expect against_coach(Fraction(1, 9), Fraction(1, 10)) == "You've beaten the old coach!"
}
