// What the page and the monkey have to say about a lesson.
import ./fraction { Fraction }
import ./lesson { Lesson, lesson_size }
import ./pairs { Pair, distinct, pairs_of, space }
import ./puzzle { Puzzle }
import ./route { role_of }
import ./wording { one_in }

pub type Mood = puzzled | hopeful | delighted

pub fn mood_of(lesson: Lesson, puzzle: Puzzle) -> Mood {
  if lesson.odds() is :impossible(_) { return :puzzled }
  if puzzle.bananas_for(lesson) == 3 { :delighted } else { :hopeful }
}

pub fn monkey_says(lesson: Lesson) -> Text {
  if lesson.words.is_empty() {
    return "I only remember which letter follows which. Teach me some words!"
  }

  if lesson.odds() is :impossible(missing) { return "I've never seen {sight(missing[0])}." }
  turn = worst_wrong_turn(lesson) else return "I can feel a sentence coming on."
  if turn.from == space {
    return "I might get it! But I do like starting with {Char(turn.to)}."
  }

  if turn.to == space {
    return "I might get it! But I do like stopping after {Char(turn.from)}."
  }

  "I might get it! But after {Char(turn.from)}, I do like {Char(turn.to)}."
}

fn sight(pair: Pair) -> Text {
  if pair.from == space { return "a word start with {Char(pair.to)}" }
  if pair.to == space { return "a word end with {Char(pair.from)}" }
  "{Char(pair.to)} come after {Char(pair.from)}"
}

// The wrong turn with the greatest chance, counting each time that the target passes it.
fn worst_wrong_turn(lesson: Lesson) -> Pair? {
  (habits, route) = (lesson.habits(), pairs_of(lesson.target))
  turns = distinct(habits.practiced).filter(pair => role_of(pair, route) == :wrong_turn)
  turns.max_by(turn => {
    chance = habits.chance(turn)
    F64(chance.times * route.count(step => step.from == turn.from)) / F64(chance.out_of)
  })
}

// What it takes to earn the next banana.
pub fn next_goal(lesson: Lesson, puzzle: Puzzle) -> Text {
  :possible(odds) = lesson.odds() else return "Make it possible with eight words to earn a banana."
  match puzzle.bananas_for(lesson) {
    0 => "Add {(lesson_size - lesson.words.size).with_noun("more word", "more words")} to earn bananas."
    1 => "A second banana takes {one_in(puzzle.odds_for_two())}."
    2 => "A third banana takes {one_in(puzzle.odds_for_three())}."
    else => against_coach(odds, puzzle.par)
  }
}

fn against_coach(odds: Fraction, par: Fraction) -> Text {
  if odds.is_less_than(par) { return "All three! The old coach's best is {one_in(par)}." }
  if par.is_less_than(odds) {
    "You've beaten the old coach!"
  } else {
    "You've matched the old coach!"
  }
}

// The odds for a monkey with no habits, which hits the 26 letters and the space bar evenly.
pub fn untrained_odds(target: Str) -> Fraction {
  var odds = Fraction(1, 1)
  for _ in pairs_of(target) { odds = odds.times(Fraction(1, 27)) }
  odds
}
