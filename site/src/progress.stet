// What's saved in the browser. It's only lists of words, and they go through the rules of a lesson
// again when they're read, so a save that's been edited can't break those.
import json { Json }
import ./lesson { Lesson, first_allowed, is_made_from_its_words }
import ./puzzle { Puzzle }
import ./ranking { bananas_are_never_lost, beats }

pub data Notes { words: List<Text> = [], best_words: List<Text> = [] }
pub Notes is Json

pub data Progress { by_target: Map<Text, Notes> = Map() }
pub Progress is Json

pub fn Progress.lesson(self, target: Str) -> Lesson {
  notes = @by_target.get(target) else return Lesson(target)
  Lesson(target, notes.words)
}

// The likeliest lesson of eight words so far. It's empty until one makes the target possible.
pub fn Progress.best_lesson(self, target: Str) -> Lesson {
  claim result.target == target
  claim match @by_target.get(target) {
    some(saved) => result.words == first_allowed(saved.best_words, target)
    none => result.words.is_empty()
  }

  notes = @by_target.get(target) else return Lesson(target)
  Lesson(target, notes.best_words)
}

pub fn Progress.bananas(self, puzzle: Puzzle) -> Int {
  // They're for the best lesson so far, whatever the player is trying now.
  claim if @best_lesson(puzzle.coach.target) returns best
      and puzzle.bananas_for(best) returns earned {
    result == earned
  }

  puzzle.bananas_for(@best_lesson(puzzle.target()))
}

pub fn Progress.record(edit self, lesson: Lesson) {
  claim @lesson(lesson.target) == lesson
  claim if (old self).best_lesson(lesson.target) returns was
      and @best_lesson(lesson.target) returns best {
    best == if beats(lesson, was) { lesson } else { was }
  }

  claim @by_target.has(lesson.target)
  claim @loses_nothing_of(old self, lesson.target)

  proof is_made_from_its_words(lesson)
  so_far = @best_lesson(lesson.target)
  is_best = beats(lesson, so_far)
  prove every puzzle: Puzzle {
    if is_best
        and puzzle.bananas_for(so_far) returns had
        and puzzle.bananas_for(lesson) returns has {
      has >= had
    }
  } by {
    if is_best { bananas_are_never_lost(puzzle, so_far, lesson) }
  }

  edit notes = @by_target.get_or_insert(lesson.target, Notes {})
  notes.words = lesson.words
  if is_best { notes.best_words = lesson.words }
}

// Records a change to the lesson that the player saw. It returns false if that's out of date.
pub fn Progress.revise(edit self, seen: Lesson, changed: Lesson) -> Bool {
  claim if (old self).lesson(changed.target) returns was { result == (was == seen) }
  claim if result and @lesson(changed.target) returns now { now == changed }
  claim result or identical(self, old self)

  if @lesson(changed.target) != seen { return false }
  @record(changed)
  true
}

pub fn Progress.keep_target(edit self, target: Str) {
  claim @by_target.has(target)
  claim every other, notes in old @by_target { @by_target.get(other) == notes }

  if not @by_target.has(target) { @by_target[target] = Notes {} }
}

pub fn Progress.forget(edit self, target: Str) {
  claim not @by_target.has(target)
  claim @lesson(target).words.is_empty() and @best_lesson(target).words.is_empty()

  // Every other target keeps both of its lessons, and its place in the list.
  claim @differs_only_in(target, old self)
  claim @by_target.keys() == (old @by_target).keys().filter(other => other != target)

  // No other puzzle loses a banana.
  claim every puzzle: Puzzle {
    if (old self).bananas(puzzle) returns had and @bananas(puzzle) returns has {
      has == had or puzzle.coach.target == target
    }
  }

  @by_target.retain((other, _) => other != target)
}

// Returns false, and forgets nothing, if either of the target's lessons has a word.
pub fn Progress.forget_if_untaught(edit self, target: Str) -> Bool {
  claim if (old self).lesson(target) returns lesson
      and (old self).best_lesson(target) returns best {
    result == (lesson.words.size + best.words.size == 0)
  }

  claim if result { not @by_target.has(target) } else { identical(self, old self) }
  claim @differs_only_in(target, old self)
  claim if result {
    @by_target.keys() == (old @by_target).keys().filter(other => other != target)
  }

  is_untaught = @lesson(target).words.is_empty() and @best_lesson(target).words.is_empty()
  if is_untaught { @forget(target) }
  is_untaught
}

// After a change to this target's lesson, no other target is touched, the best lesson has only
// improved, and no banana is lost.
pub spec fn Progress.loses_nothing_of(self, before: Progress, target: Str) -> Bool {
  @differs_only_in(target, before)
    and (if before.best_lesson(target) returns was and @best_lesson(target) returns best {
      best == was or beats(best, was)
    })
    and every puzzle: Puzzle {
      if before.bananas(puzzle) returns had and @bananas(puzzle) returns has { has >= had }
    }
}

spec fn Progress.differs_only_in(self, target: Str, before: Progress) -> Bool {
  every other: Text {
    other == target or @by_target.get(other) == before.by_target.get(other)
  }
}
