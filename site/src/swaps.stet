// What a lesson would become if a new word took the place of each of its own.
import ./lesson { Lesson, compare_by_odds }
import ./odds { Odds, missing_pairs }

pub type Verdict = better | same | worse

// The verdict compares the outcome with the lesson as it stands.
pub type Swap {
  pub readonly key drop: Text,
  pub readonly outcome: Lesson,
  pub readonly odds: Odds,
  pub readonly verdict: Verdict,
}
  claim are_odds_of(@odds, @outcome)

// One swap for each of the lesson's words, in their order, or none if the rules refuse the new
// word.
pub fn swaps_for(lesson: Lesson, word: Str) -> List<Swap> {
  claim result.size == if lesson.could_take(word) { lesson.words.size } else { 0 }
  claim every at in 0..result.size { is_forecast(result[at], lesson, lesson.words[at], word) }

  present = lesson.odds()
  var swaps = List<Swap>()
  for drop in lesson.words {
    outcome = lesson.swapped(drop, word) else return []
    odds = outcome.odds()
    proof odds_rank_lessons(outcome, odds, lesson, present)
    swaps.push(Swap { drop, outcome, odds, verdict: judge(odds, present) })
  }

  swaps
}

// No swap is better, and of those that tie it's the earliest.
pub fn best_of(swaps: [Swap]) -> Swap? {
  claim (result is none) == swaps.is_empty()
  claim if result is some(found) {
    any at in 0..swaps.size { swaps[at] == found and is_best_at(swaps, at) }
  }

  if swaps.is_empty() { return none }
  var best = 0
  for at in 1..swaps.size {
    invariant every other in 0..at { not tops(swaps[other].odds, swaps[best].odds) }
    invariant every earlier in 0..best { tops(swaps[best].odds, swaps[earlier].odds) }

    if is_better(swaps[at].odds, swaps[best].odds) { best = at }
  }

  swaps[best]
}

fn judge(odds: Odds, present: Odds) -> Verdict {
  if is_better(odds, present) { return :better }
  if is_better(present, odds) { :worse } else { :same }
}

fn is_better(odds: Odds, other: Odds) -> Bool {
  claim result == tops(odds, other)

  match (odds, other) {
    (:possible(chance), :possible(other_chance)) => other_chance.is_less_than(chance)
    (:possible(_), :impossible(_)) => true
    (:impossible(_), :possible(_)) => false
    (:impossible(missing), :impossible(other_missing)) => missing.size < other_missing.size
  }
}

// One lesson is better than another if its exact odds are higher or, where both are impossible, if
// it has fewer missing pairs.
pub spec fn outranks(lesson: Lesson, other: Lesson) -> Bool {
  if other.teaches_target() {
    lesson.teaches_target() and not other.reaches(lesson, 1)
  } else {
    lesson.teaches_target() or missing_count(lesson) < missing_count(other)
  }
}

// It's the same rule for two lessons' odds, as `odds_rank_lessons` shows.
spec fn tops(odds: Odds, other: Odds) -> Bool {
  match other {
    :possible(least) => odds is :possible(chance)
      and chance.top.value() * least.bottom.value() > least.top.value() * chance.bottom.value()
    :impossible(most) => if odds is :impossible(missing) { missing.size < most.size }
  }
}

spec fn missing_count(lesson: Lesson) -> Int { missing_pairs(lesson.target, lesson.habits()).size }

spec fn are_odds_of(odds: Odds, lesson: Lesson) -> Bool {
  match odds {
    :possible(chance) => lesson.teaches_target() and lesson.has_odds(chance)
    :impossible(missing) => not lesson.teaches_target() and missing.size == missing_count(lesson)
  }
}

spec fn is_forecast(swap: Swap, lesson: Lesson, drop: Str, add: Str) -> Bool {
  swap.drop == drop
    and swap.outcome.is_swap_of(lesson, drop, add)
    and (swap.verdict == :better) == outranks(swap.outcome, lesson)
    and (swap.verdict == :worse) == outranks(lesson, swap.outcome)
}

spec fn is_best_at(swaps: [Swap], best: Int) -> Bool {
  (every other in 0..swaps.size { not tops(swaps[other].odds, swaps[best].odds) })
    and every earlier in 0..best { tops(swaps[best].odds, swaps[earlier].odds) }
}

proof fn odds_rank_lessons(lesson: Lesson, odds: Odds, other: Lesson, other_odds: Odds) {
  require are_odds_of(odds, lesson), are_odds_of(other_odds, other)
  claim tops(odds, other_odds) == outranks(lesson, other)

  if odds is :possible(chance) and other_odds is :possible(other_chance) {
    compare_by_odds(other, other_chance, lesson, chance, 1)
  }
}
