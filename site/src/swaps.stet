// What a lesson would become if a new word took the place of each of its own.
import ./lesson { Lesson }
import ./odds { Odds }

pub type Verdict = better | same | worse

// The verdict compares the outcome with the lesson as it stands.
pub data Swap { key drop: Text, outcome: Lesson, odds: Odds, verdict: Verdict }

// One swap for each of the lesson's words, in their order, or none if the rules refuse the new
// word.
pub fn swaps_for(lesson: Lesson, word: Str) -> List<Swap> {
  present = lesson.odds()
  var swaps = List<Swap>()
  for drop in lesson.words {
    outcome = lesson.swapped(drop, word) else return []
    odds = outcome.odds()
    swaps.push(Swap { drop, outcome, odds, verdict: judge(odds, present) })
  }

  swaps
}

// Of swaps that tie, it's the earliest.
pub fn best_of(swaps: [Swap]) -> Swap? {
  if swaps.is_empty() { return none }
  var best = 0
  for at in 1..swaps.size {
    if is_better(swaps[at].odds, swaps[best].odds) { best = at }
  }

  swaps[best]
}

fn judge(odds: Odds, present: Odds) -> Verdict {
  if is_better(odds, present) { return :better }
  if is_better(present, odds) { :worse } else { :same }
}

fn is_better(odds: Odds, other: Odds) -> Bool {
  match (odds, other) {
    (:possible(chance), :possible(other_chance)) => other_chance.is_less_than(chance)
    (:possible(_), :impossible(_)) => true
    (:impossible(_), :possible(_)) => false
    (:impossible(missing), :impossible(other_missing)) => missing.size < other_missing.size
  }
}
