// The eight places for practice words.
import ./game
import ./lesson { Lesson, lesson_size }
import ./word_card { WordCard }
import ./wording { odds_summary }

pub view Tray() {
  <header>
    <h2>"Practice words " <small>"{game.lesson.words.size} of {lesson_size}"</small></h2>
    <button class="ghost small" disabled={game.lesson.words.is_empty()} on.click={game.clear()}>
      "Clear"
    </button>
  </header>
  <ol class="tray" tabindex="-1" aria-label="The lesson">
    for word in game.lesson.words {
      <li><WordCard word={word} label="Remove {word}"/></li>
    }
    for place in game.lesson.words.size..lesson_size {
      <li class="vacant" aria-hidden="true">"{place + 1}"</li>
    }
  </ol>
  <p class="forecast">{forecast(game.lesson, game.considered)}</p>
}

// What the odds would be if this word were added or taken out.
fn forecast(lesson: Lesson, considered: Text?) -> Text {
  word = considered else return "Now: {odds_summary(lesson.odds())}"
  var changed = copy lesson
  if lesson.words.has(word) {
    changed.remove(word)
    return "Without {word}: {odds_summary(changed.odds())}"
  }

  if not changed.add(word) { return "Take a word out to make room for {word}." }
  "With {word}: {odds_summary(changed.odds())}"
}
