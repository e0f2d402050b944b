fn chance_after(words: List<Text>, pair: Str) -> (Int, Int) {
  chance = Habits(words).chance(Pair { from: pair[0], to: pair[1] })
  (chance.times, chance.out_of)
}

test "a chance is a pair's count, out of all the pairs that begin with the same key" {
  expect chance_after(["THAT", "TOO"], "TH") == (1, 3)
  expect chance_after(["THAT", "TOO"], "HT") == (0, 1)
}

test "starts and ends are counted" {
  expect chance_after(["THAT", "TOO", "AT"], " T") == (2, 3)
  expect chance_after(["THAT", "TOO", "AT"], "T ") == (2, 4)
}

test "a pair that a word has twice is counted twice" {
  expect chance_after(["BANANA"], "AN") == (2, 3)
}

test "one word doesn't run on into the next" {
  expect chance_after(["AT", "HE"], "TH") == (0, 1)
  expect chance_after(["AT", "HE"], "  ") == (0, 2)
}

test "a key that was never practiced leads nowhere" {
  expect chance_after(["AT"], "QU") == (0, 0)
  expect chance_after([], " A") == (0, 0)
}
