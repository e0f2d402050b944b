// The eight places for practice words.
import ./game
import ./lesson { Lesson, lesson_size }
import ./progress { beats }
import ./swaps { best_of, swaps_for }
import ./word_card { WordCard }
import ./wording { odds_summary }

pub view Tray() {
  <header>
    <h2>"Practice words " <small>"{game.lesson.words.size} of {lesson_size}"</small></h2>
    if beats(game.best_lesson, game.lesson) {
      <button class="ghost small" on.click={game.restore_best()}>"Restore my best"</button>
    }
    <button class="ghost small" disabled={game.lesson.words.is_empty()} on.click={game.clear()}>
      "Clear"
    </button>
  </header>
  <ol class="tray" tabindex="-1" aria-label="The lesson">
    for word in game.lesson.words {
      <li><WordCard word={word} label="Remove {word}"/></li>
    }
    for place in game.lesson.words.size..lesson_size {
      <li class="vacant" aria-hidden="true">"{place + 1}"</li>
    }
  </ol>
  <p class="forecast" aria-live={if game.lesson.is_full() { "polite" }}>
    {forecast(game.lesson, game.considered)}
  </p>
}

// What the odds would be if this word were added, taken out or swapped in.
fn forecast(lesson: Lesson, considered: Text?) -> Text {
  if considered is some(word) {
    if lesson.toggled(word) is some(changed) {
      preposition = if lesson.words.has(word) { "Without" } else { "With" }
      return "{preposition} {word}: {odds_summary(changed.odds())}"
    }

    if best_of(swaps_for(lesson, word)) is some(best) {
      return "{word} in place of {best.drop}: {odds_summary(best.odds)}"
    }
  }

  "Now: {odds_summary(lesson.odds())}"
}
