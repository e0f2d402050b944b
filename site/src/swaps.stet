// What a lesson would become if a new word took the place of each of its own.
import ./lesson { Lesson }
import ./odds { Odds }
import ./ranking { are_odds_of, is_best_at, is_better, odds_rank_lessons, outranks, place_of_best }

pub type Verdict = better | same | worse

// The verdict compares the outcome with the lesson as it stands.
pub type Swap {
  pub readonly key drop: Text,
  pub readonly outcome: Lesson,
  pub readonly odds: Odds,
  pub readonly verdict: Verdict,
}
  claim are_odds_of(@odds, @outcome)

// One swap for each of the lesson's words, in their order, or none if the rules refuse the new
// word.
pub fn swaps_for(lesson: Lesson, word: Str) -> List<Swap> {
  claim result.size == if lesson.could_take(word) { lesson.words.size } else { 0 }
  claim every at in 0..result.size { is_forecast(result[at], lesson, lesson.words[at], word) }

  present = lesson.odds()
  var swaps = List<Swap>()
  for drop in lesson.words {
    outcome = lesson.swapped(drop, word) else return []
    odds = outcome.odds()
    proof odds_rank_lessons(outcome, odds, lesson, present)
    swaps.push(Swap { drop, outcome, odds, verdict: judge(odds, present) })
  }

  swaps
}

// No swap is better, and of those that tie it's the earliest.
pub fn best_of(swaps: [Swap]) -> Swap? {
  claim (result is none) == swaps.is_empty()
  claim if result is some(found) {
    any at in 0..swaps.size {
      swaps[at] == found and is_best_at(swaps.map(swap => swap.odds), at)
    }
  }

  swaps[try place_of_best(swaps.map(swap => swap.odds))]
}

fn judge(odds: Odds, present: Odds) -> Verdict {
  if is_better(odds, present) { return :better }
  if is_better(present, odds) { :worse } else { :same }
}

spec fn is_forecast(swap: Swap, lesson: Lesson, drop: Str, add: Str) -> Bool {
  swap.drop == drop
    and swap.outcome.is_swap_of(lesson, drop, add)
    and (swap.verdict == :better) == outranks(swap.outcome, lesson)
    and (swap.verdict == :worse) == outranks(lesson, swap.outcome)
}
