// Which of two lessons is better. The swaps, the hints and the best lesson all go by this.
import ./lesson { Lesson, better_reaches_too, compare_by_odds, lesson_size }
import ./odds { Odds, missing_pairs }
import ./puzzle { Puzzle }

// Higher odds are better, any odds above zero are better than none, and then fewer missing pairs.
pub fn is_better(odds: Odds, other: Odds) -> Bool {
  claim result == tops(odds, other)

  match (odds, other) {
    (:possible(chance), :possible(other_chance)) => other_chance.is_less_than(chance)
    (:possible(_), :impossible(_)) => true
    (:impossible(_), :possible(_)) => false
    (:impossible(missing), :impossible(other_missing)) => missing.size < other_missing.size
  }
}

// No other odds are better, and of those that tie it's the earliest.
pub fn place_of_best(all_odds: [Odds]) -> Int? {
  claim (result is none) == all_odds.is_empty()
  claim if result is some(best) { is_best_at(all_odds, best) }

  if all_odds.is_empty() { return none }
  var best = 0
  for at in 1..all_odds.size {
    invariant every other in 0..at { not tops(all_odds[other], all_odds[best]) }
    invariant every earlier in 0..best { tops(all_odds[best], all_odds[earlier]) }

    if is_better(all_odds[at], all_odds[best]) { best = at }
  }

  best
}

// The rule for a target's best lesson. Only a full lesson that makes the target possible can beat
// another, and it beats any that isn't full.
pub fn beats(lesson: Lesson, other: Lesson) -> Bool {
  claim result == (is_solution(lesson) and not (is_solution(other) and other.reaches(lesson, 1)))

  if not lesson.is_full() { return false }
  odds = lesson.odds()
  if odds is :impossible(_) { return false }
  if not other.is_full() { return true }
  other_odds = other.odds()
  proof odds_rank_lessons(lesson, odds, other, other_odds)
  is_better(odds, other_odds)
}

// The rest is for the claims. It states the rules again on purpose, so that a slip in the code
// above doesn't change them too.

// One lesson is better than another if its exact odds are higher or, where both are impossible, if
// it has fewer missing pairs.
pub spec fn outranks(lesson: Lesson, other: Lesson) -> Bool {
  if other.teaches_target() {
    lesson.teaches_target() and not other.reaches(lesson, 1)
  } else {
    lesson.teaches_target() or missing_count(lesson) < missing_count(other)
  }
}

// It's the same rule for two lessons' odds, as `odds_rank_lessons` shows.
spec fn tops(odds: Odds, other: Odds) -> Bool {
  match other {
    :possible(least) => odds is :possible(chance)
      and chance.top.value() * least.bottom.value() > least.top.value() * chance.bottom.value()
    :impossible(most) => if odds is :impossible(missing) { missing.size < most.size }
  }
}

pub spec fn is_best_at(all_odds: [Odds], best: Int) -> Bool {
  0 <= best < all_odds.size
    and (every other in all_odds { not tops(other, all_odds[best]) })
    and every earlier in all_odds[..best] { tops(all_odds[best], earlier) }
}

spec fn missing_count(lesson: Lesson) -> Int { missing_pairs(lesson.target, lesson.habits()).size }

pub spec fn are_odds_of(odds: Odds, lesson: Lesson) -> Bool {
  match odds {
    :possible(chance) => lesson.teaches_target() and lesson.has_odds(chance)
    :impossible(missing) => not lesson.teaches_target() and missing.size == missing_count(lesson)
  }
}

spec fn is_solution(lesson: Lesson) -> Bool {
  lesson.words.size == lesson_size and lesson.teaches_target()
}

pub proof fn odds_rank_lessons(lesson: Lesson, odds: Odds, other: Lesson, other_odds: Odds) {
  require are_odds_of(odds, lesson), are_odds_of(other_odds, other)
  claim tops(odds, other_odds) == outranks(lesson, other)

  if odds is :possible(chance) and other_odds is :possible(other_chance) {
    compare_by_odds(other, other_chance, lesson, chance, 1)
  }
}

// A new best lesson never costs the player a banana.
pub proof fn bananas_are_never_lost(puzzle: Puzzle, best: Lesson, lesson: Lesson) {
  require beats(lesson, best)
  claim if puzzle.bananas_for(best) returns had and puzzle.bananas_for(lesson) returns has {
    has >= had
  }

  if is_solution(best) {
    better_reaches_too(lesson, best, puzzle.coach, 10)
    better_reaches_too(lesson, best, puzzle.coach, 2)
  }
}
