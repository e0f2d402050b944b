// What's saved in the browser. It's only lists of words, and they go through the rules of a lesson
// again when they're read, so a save that's been edited can't break those.
import json { Json }
import ./lesson { Lesson }
import ./puzzle { Puzzle }

pub data Notes { words: List<Text> = [], best_words: List<Text> = [] }
pub Notes is Json

pub data Progress { by_target: Map<Text, Notes> = Map() }
pub Progress is Json

pub fn Progress.lesson(self, target: Str) -> Lesson {
  notes = @by_target.get(target) else return Lesson(target)
  Lesson(target, notes.words)
}

// The likeliest lesson of eight words so far. It's empty until one makes the target possible.
pub fn Progress.best_lesson(self, target: Str) -> Lesson {
  notes = @by_target.get(target) else return Lesson(target)
  Lesson(target, notes.best_words)
}

pub fn Progress.bananas(self, puzzle: Puzzle) -> Int {
  puzzle.bananas_for(@best_lesson(puzzle.target()))
}

pub fn Progress.record(edit self, lesson: Lesson) {
  is_best = beats(lesson, @best_lesson(lesson.target))
  edit notes = @by_target.get_or_insert(lesson.target, Notes {})
  notes.words = lesson.words
  if is_best { notes.best_words = lesson.words }
}

// Only a full lesson that makes the target possible can beat another.
pub fn beats(lesson: Lesson, other: Lesson) -> Bool {
  :possible(odds) = lesson.odds() else return false
  if not lesson.is_full() { return false }
  :possible(other_odds) = other.odds() else return true
  not other.is_full() or other_odds.is_less_than(odds)
}
