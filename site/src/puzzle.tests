test "the coach's own lesson earns three bananas in every built-in puzzle" {
  for puzzle in built_in() { expect puzzle.bananas_for(puzzle.coach) == 3 }
}

test "there's no puzzle without eight allowed words that make it possible" {
  expect Puzzle.of("THE END", words_of("AND BAND BEND ENJOY EYE HE THEM THEN")) is not none
  expect Puzzle.of("THE END", words_of("AND BAND BEND ENJOY EYE HE THEM")) is none
  expect Puzzle.of("THE END", words_of("AND BAND BEND ENJOY EYE HE THEM THE")) is none
  expect Puzzle.of("THE END", words_of("AND BAND BEND ENJOY EYE HE HEN HER")) is none
}

fn bananas_at_par(one_in: Size, words: Str) -> Int {
  coach = Lesson("AT", words_of("AM MAT BE DO GO HE IF NO"))
  Puzzle { coach, par: Fraction(1, one_in) }.bananas_for(Lesson("AT", words_of(words)))
}

test "a tenth of the coach's odds earns two bananas, and half earns three" {
  // ␣A is 1/8, AT is 1/5 and T␣ is 1/1, so the odds are 1 in 40.
  words = "AM MAT BAD DAD HAD HE IF NO"
  expect bananas_at_par(3, words) == 1
  expect bananas_at_par(4, words) == 2
  expect bananas_at_par(19, words) == 2
  expect bananas_at_par(20, words) == 3
}

test "a short lesson earns nothing, and nor does an impossible one" {
  expect bananas_at_par(20, "AM MAT") == 0
  expect bananas_at_par(20, "AM MAD BAD DAD HAD HE IF NO") == 0
}
