import ./helpers { good_lesson }
import ./lesson { words_of }
import ./wording { odds_summary }

fn swaps_of(target: Str, words: Str, word: Str) -> List<Swap> {
  swaps_for(Lesson(target, words_of(words)), word)
}

test "of swaps that tie, the best drops the earliest word" {
  swaps = swaps_of("THE CAT SAT", "THAT CAKE SAFE HEAT CAME CARE THEM SAME", "BAT")
  expect swaps[1].odds == swaps[4].odds and swaps[1].odds == swaps[5].odds
  expect best_of(swaps)?.drop == "CAKE"
}

test "a best swap is named even if all are worse" {
  swaps = swaps_of("THE CAT SAT", good_lesson, "ZOO")
  expect swaps.all(swap => swap.verdict == :worse) and best_of(swaps)?.drop == "CAKE"
}

test "where every swap is impossible, the best has the fewest missing pairs" {
  swaps = swaps_of("THE END", "THEM AND BAT CAKE DO GO BOX QUIZ", "ZOO")
  expect swaps[..3].map(swap => odds_summary(swap.odds))
    == ["5 pairs missing", "4 pairs missing", "2 pairs missing"]
  expect swaps[..3].map(swap => swap.verdict) == [:worse, :worse, :same]
  expect best_of(swaps)?.drop == "BAT"
}

test "a word that the rules refuse has no swaps" {
  swaps = swaps_of("THE CAT SAT", good_lesson, each("CAT", "SAME", "XQ"))
  expect swaps.is_empty() and best_of(swaps) is none
}
