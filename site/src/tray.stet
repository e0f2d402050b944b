// The eight places for practice words.
import ./browsing
import ./game
import ./hand
import ./lesson { Lesson, lesson_size }
import ./ranking { beats }
import ./swaps { best_of, swaps_for }
import ./word_card { SwapCard, WordCard }
import ./wording { odds_summary }

pub view Tray() {
  <div id="lesson" on.keydown.escape={cancel()}>
    <Heading/>
    <ol class="tray" tabindex="-1" aria-label="The lesson">
      if hand.word is some(word) { <Swaps word={word}/> } else { <Places/> }
    </ol>
  </div>
  <footer>
    <p class="forecast" aria-live={if game.lesson.is_full() { "polite" }}>
      {forecast(game.lesson, browsing.considered)}
    </p>
    <button class="small" disabled={not game.can_go(:undo)} on.click={game.go(:undo)}>
      "Undo"
    </button>
    <button class="small" disabled={not game.can_go(:redo)} on.click={game.go(:redo)}>
      "Redo"
    </button>
  </footer>
}

view Heading() {
  <header>
    if hand.word is some(word) {
      <h2 id="hand" tabindex="-1"><strong>{word}</strong> " " <small>"in hand"</small></h2>
      <button class="small cancel" on.click={cancel()}>"Cancel"</button>
    } else {
      <h2>"Practice words " <small>"{game.lesson.words.size} of {lesson_size}"</small></h2>
    }
    if beats(game.best_lesson, game.lesson) {
      <button class="ghost small" on.click={game.restore_best()}>"Restore my best"</button>
    }
    <button class="ghost small" disabled={game.lesson.words.is_empty()} on.click={game.clear()}>
      "Clear"
    </button>
  </header>
}

view Places() {
  for word in game.lesson.words {
    <li><WordCard word={word} label="Remove {word}"/></li>
  }
  for place in game.lesson.words.size..lesson_size {
    <li class="vacant" aria-hidden="true">"{place + 1}"</li>
  }
}

view Swaps(word: Str) {
  live swaps = swaps_for(game.lesson, word)
  live best = best_of(@swaps)?.drop

  for swap in @swaps {
    <li><SwapCard swap={swap} add={word} is_best={@best == swap.drop}/></li>
  }
}

// The keyboard goes back to where the word was picked up.
fn cancel() {
  word = hand.word else return
  Window.focus("offer-{word}")
  hand.put_down()
}

// What the odds would be if this word were added, taken out or swapped in.
fn forecast(lesson: Lesson, considered: Text?) -> Text {
  if considered is some(word) {
    if lesson.toggled(word) is some(changed) {
      preposition = if lesson.words.has(word) { "Without" } else { "With" }
      return "{preposition} {word}: {odds_summary(changed.odds())}"
    }

    if best_of(swaps_for(lesson, word)) is some(best) {
      return "{word} in place of {best.drop}: {odds_summary(best.odds)}"
    }
  }

  "Now: {odds_summary(lesson.odds())}"
}
