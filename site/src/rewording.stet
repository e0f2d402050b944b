// Gives a sentence of one's own a new wording, and brings its lessons along.
import ./lesson { Lesson, words_of }
import ./progress { Notes, Progress }
import ./puzzle { Puzzle, built_in }

pub type EditRefusal = gone | taken | not_saved

pub fn EditRefusal.message(self) -> Str {
  match self {
    :gone => "This sentence has been removed or edited in another tab."
    :taken => "That sentence is already on the list."
    :not_saved => "The browser wouldn't save the edit, so it hasn't been made."
  }
}

// The new wording comes as a puzzle, so it's known to be possible.
pub fn reword(edit progress: Progress, sentence: Str, puzzle: Puzzle) fails EditRefusal {
  wording = puzzle.target()
  if not progress.by_target.has(sentence) { fail EditRefusal.gone }
  if progress.by_target.has(wording) or is_built_in(wording) { fail EditRefusal.taken }

  lesson = Lesson(wording, progress.lesson(sentence).words)
  best = Lesson(wording, progress.best_lesson(sentence).words)

  // A Map can't change a key in its place, so it's made again.
  var renamed = Map<Text, Notes>()
  for target, notes in progress.by_target {
    if target == sentence {
      renamed[wording] = Notes { best_words: best.words }
    } else {
      renamed[target] = notes
    }
  }

  progress.by_target = renamed
  progress.record(lesson)
}

// Says which practice words an edit takes out of the lessons, if it takes any.
pub fn note_of_lost_words(before: Progress, sentence: Str, wording: Str) -> Text? {
  forbidden = words_of(wording)
  var losses = ""
  for (name, lesson) in [
    ("lesson", before.lesson(sentence)),
    ("best lesson", before.best_lesson(sentence)),
  ] {
    lost = lesson.words.filter(word => forbidden.has(word))
    if not lost.is_empty() { losses.add(" Your {name} has lost {lost.join(" and ")}.") }
  }

  if losses.is_empty() { none } else { "A target's own words are forbidden.{losses}" }
}

// A built-in target is on the list even before the save has anything for it.
fn is_built_in(target: Str) -> Bool { built_in().any(puzzle => puzzle.target() == target) }
