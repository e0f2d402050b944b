test "the coach's own lesson earns three bananas in every built-in puzzle" {
  for puzzle in built_in() { expect puzzle.bananas_for(puzzle.coach) == 3 }
}

test "there's no puzzle without eight allowed words that make it possible" {
  expect Puzzle.of("THE END", words_of("AND BAND BEND ENJOY EYE HE THEM THEN")) is not none
  expect Puzzle.of("THE END", words_of("AND BAND BEND ENJOY EYE HE THEM")) is none
  expect Puzzle.of("THE END", words_of("AND BAND BEND ENJOY EYE HE THEM THE")) is none
  expect Puzzle.of("THE END", words_of("AND BAND BEND ENJOY EYE HE HEN HER")) is none
}

// The coaches of AT, each named for its odds.
const one_in_3_84 = "ANT APE ARC ATE CAT EAT SAT SEAT"
const one_in_4 = "AN ANY ART ATE AXE CAT GOAT NEAT"
const one_in_19_2 = "A AM ANY ARC AS DO NO THAT"
const one_in_20 = "ARE ATE BANK BE CAT IF JAR NO"

fn bananas_against(coach_words: Str, words: Str) -> Int {
  solved("AT", coach_words).bananas_for(Lesson("AT", words_of(words)))
}

test "par is the coach's odds" {
  // ␣A is 4/8, AT is 5/8 and T␣ is 5/6.
  expect solved("AT", one_in_3_84).par == Fraction(25, 96)
  expect solved("AT", one_in_4).par == Fraction(1, 4)
  expect solved("AT", one_in_19_2).par == Fraction(5, 96)
  expect solved("AT", one_in_20).par == Fraction(1, 20)
}

test "a tenth of the coach's odds earns two bananas, and half earns three" {
  // ␣A is 1/8, AT is 1/5 and T␣ is 1/1, so the odds are 1 in 40.
  words = "AM MAT BAD DAD HAD HE IF NO"
  expect bananas_against(one_in_3_84, words) == 1
  expect bananas_against(one_in_4, words) == 2
  expect bananas_against(one_in_19_2, words) == 2
  expect bananas_against(one_in_20, words) == 3
}

test "a short lesson earns nothing, and nor does an impossible one" {
  expect bananas_against(one_in_20, "AM MAT") == 0
  expect bananas_against(one_in_20, "AM MAD BAD DAD HAD HE IF NO") == 0
}
