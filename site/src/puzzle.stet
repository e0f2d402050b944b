// A puzzle is a target sentence that's known to be possible, with the coach's lesson to show it.
import ./fraction { Fraction }
import ./lesson { Lesson, compare_by_odds, lesson_size, words_of }
import ./pairs { pairs_in, pairs_of }

pub type Puzzle { pub readonly coach: Lesson, pub readonly par: Fraction }
  // Every target can be made possible with eight words.
  claim @coach.words.size == lesson_size
  claim every pair in pairs_of(@coach.target) { pairs_in(@coach.words).has(pair) }
  claim @coach.has_odds(@par)

// This is the only way to make a puzzle. It's none unless the words make the target possible.
pub fn Puzzle.of(target: Str, coach_words: [Text]) -> Puzzle? {
  spec kept = Lesson(target, coach_words)
  claim if result is some(puzzle) { puzzle.coach.target == target and puzzle.coach == kept }
  claim (result is not none) == (kept.words.size == lesson_size and kept.teaches_target())

  coach = Lesson(target, coach_words)
  if not coach.is_full() { return none }
  :possible(par) = coach.odds() else return none
  Puzzle { coach, par }
}

pub fn Puzzle.target(self) -> Str { @coach.target }

// Each built-in target, with the best words that 1,500 rounds of `propose_words` found for it.
const solutions: List<(Text, Text)> = [
  ("THE CAT SAT", "BAT CAKE CAME HEAT SAFE SAME THAT THEM"),
  ("THE END", "AND BAND BEND ENGINE ENJOY EYE THEM THEN"),
  ("GO BANANAS", "AS BANANA DO ECHO GOLD GOLF GOT HERO"),
  ("MAKE IT SO", "ALSO BAKE ITCH MANGO MAT SHAKE SNAKE SOFT"),
  ("I LOVE YOU", "ICE IF LOUD MENU MOVE SKI TAXI YOUR"),
  ("THE RAIN IN SPAIN", "BRAIN INN RACE ROBE SPA THEM THEN TRAIN"),
  ("THE QUICK BROWN FOX", "AGE BOX BRICK BROW DOWN FOAM QUIZ THEM"),
  ("MONKEY SEE MONKEY DO", "BEE DONKEY KEY MONEY MONK MOUSE SEA SO"),
  ("TO BE OR NOT TO BE", "BEE BELT NO NOR OLIVE PHOTO TOE TOO"),
]

pub fn built_in() -> List<Puzzle> { List.filled_by(solutions.size, built_in_at) }

pub fn built_in_at(place: Int) -> Puzzle { solved(solutions[place].0, solutions[place].1) }

// It's played when the address names no other.
pub fn first_puzzle() -> Puzzle { built_in_at(0) }

// Where the target comes among the built-in ones, or none if it isn't one.
pub fn built_in_place(target: Str) -> Int? {
  solutions.find_where(((listed, _)) => listed == target)
}

pub fn is_built_in(target: Str) -> Bool { built_in_place(target) is not none }

fn solved(target: Str, coach_words: Str) -> Puzzle {
  Puzzle.of(target, words_of(coach_words)) else panic("the coach's words don't solve {target}")
}

pub type Bananas = Int where 0 <= it <= 3

// The odds that earn a second banana and a third. The first is for any odds above zero.
pub fn Puzzle.odds_for_two(self) -> Fraction {
  claim result.top.value() == @par.top.value() and result.bottom.value() == 10 * @par.bottom.value()

  @par.times(Fraction(1, 10))
}

pub fn Puzzle.odds_for_three(self) -> Fraction {
  claim result.top.value() == @par.top.value() and result.bottom.value() == 2 * @par.bottom.value()

  @par.times(Fraction(1, 2))
}

// Only a lesson of all eight words earns bananas, since a short one has fewer wrong turns to avoid.
pub fn Puzzle.bananas_for(self, lesson: Lesson) -> Bananas {
  claim (result > 0) == (lesson.words.size == lesson_size and lesson.teaches_target())
  claim (result >= 2) == (result > 0 and lesson.reaches(@coach, 10))
  claim (result == 3) == (result > 0 and lesson.reaches(@coach, 2))

  // No puzzle's third banana is out of reach.
  claim if lesson == @coach { result == 3 }

  :possible(odds) = lesson.odds() else return 0
  if not lesson.is_full() { return 0 }
  proof compare_by_odds(lesson, odds, @coach, @par, 10)
  proof compare_by_odds(lesson, odds, @coach, @par, 2)
  if odds.is_less_than(@odds_for_two()) { return 1 }
  if odds.is_less_than(@odds_for_three()) { 2 } else { 3 }
}
