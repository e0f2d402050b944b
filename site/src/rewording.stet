// Gives a sentence of one's own a new wording, and brings its lessons along.
import ./lesson { Lesson, first_allowed, is_made_from_its_words, words_of }
import ./progress { Notes, Progress }
import ./puzzle { Puzzle, is_built_in }
import ./ranking { beats }

pub type EditRefusal = gone | taken | not_saved

pub fn EditRefusal.message(self) -> Str {
  match self {
    :gone => "This sentence has been removed or edited in another tab."
    :taken => "That sentence is already on the list."
    :not_saved => "The browser wouldn't save the edit, so it hasn't been made."
  }
}

// The new wording comes as a puzzle, so it's known to be possible.
pub fn reword(edit progress: Progress, sentence: Str, puzzle: Puzzle) fails EditRefusal {
  spec before = old progress
  spec after = puzzle.coach.target

  // It's made whole or not at all, and is refused only for the reason that's given.
  claim succeeds or identical(progress, before)
  claim (fails :gone) == not before.by_target.has(sentence)
  claim if is_built_in(after) returns is_reserved {
    (fails :taken)
      == (before.by_target.has(sentence) and (before.by_target.has(after) or is_reserved))
  }

  claim never (fails :not_saved)

  // The new wording is where the old one was, and no other target has moved.
  claim if succeeds {
    progress.by_target.keys() == with_wording(before.by_target.keys(), sentence, after)
  }

  // Each lesson keeps its words in order, but for the new wording's own, and the better is the
  // best.
  claim if succeeds and before.lesson(sentence) returns was and progress.lesson(after) returns now {
    now.words == words_kept(was.words, after)
  }

  claim if succeeds
      and before.best_lesson(sentence) returns was
      and Lesson(after, was.words) returns carried
      and progress.lesson(after) returns now
      and progress.best_lesson(after) returns best {
    carried.words == words_kept(was.words, after)
      and best == if beats(now, carried) { now } else { carried }
  }

  // No other target loses a word or a banana.
  claim every other, notes in before.by_target {
    other == sentence or progress.by_target.get(other) == notes
  }

  claim every other: Puzzle {
    if before.bananas(other) returns had and progress.bananas(other) returns has {
      has >= had or other.coach.target == sentence
    }
  }

  wording = puzzle.target()
  if not progress.by_target.has(sentence) { fail EditRefusal.gone }

  // A built-in target is on the list even before the save has anything for it.
  if progress.by_target.has(wording) or is_built_in(wording) { fail EditRefusal.taken }

  lesson = carried_to(wording, progress.lesson(sentence))
  best = carried_to(wording, progress.best_lesson(sentence))
  proof is_made_from_its_words(best)
  progress.by_target =
    with_replaced(progress.by_target, sentence, wording, Notes { best_words: best.words })
  progress.record(lesson)
}

fn carried_to(wording: Str, lesson: Lesson) -> Lesson {
  claim result.target == wording and result.words == words_kept(lesson.words, wording)

  prove every size in 0..=lesson.words.size {
    first_allowed(lesson.words[..size], wording) == words_kept(lesson.words[..size], wording)
  }

  Lesson(wording, lesson.words)
}

// A Map can't change a key in its place, so it's made again.
fn with_replaced(
  by_target: Map<Text, Notes>,
  sentence: Str,
  wording: Str,
  notes: Notes,
) -> Map<Text, Notes> {
  require by_target.has(sentence), not by_target.has(wording)
  claim result.keys() == with_wording(by_target.keys(), sentence, wording)
  claim result.get(wording) == notes and not result.has(sentence)
  claim every other: Text {
    other == sentence or other == wording or result.get(other) == by_target.get(other)
  }

  Map.of(by_target.keys(), target => {
    if target == sentence {
      (copy wording, copy notes)
    } else {
      (copy target, copy by_target[target])
    }
  })
}

pub spec fn with_wording(targets: [Text], sentence: Str, wording: Str) -> [Text] {
  targets.map(target => if target == sentence { wording } else { target })
}

pub spec fn words_kept(words: [Text], wording: Str) -> [Text] {
  words.filter(word => not words_of(wording).has(word))
}

// Says which practice words an edit takes out of the lessons, if it takes any.
pub fn note_of_lost_words(before: Progress, sentence: Str, wording: Str) -> Text? {
  forbidden = words_of(wording)
  var losses = ""
  for (name, lesson) in [
    ("lesson", before.lesson(sentence)),
    ("best lesson", before.best_lesson(sentence)),
  ] {
    lost = lesson.words.filter(word => forbidden.has(word))
    if not lost.is_empty() { losses.add(" Your {name} has lost {lost.join(" and ")}.") }
  }

  if losses.is_empty() { none } else { "A target's own words are forbidden.{losses}" }
}
