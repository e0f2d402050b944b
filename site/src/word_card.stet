// A word to add to the lesson, take out or swap. Under it is a mark for each of its pairs.
import ./browsing
import ./game
import ./hand
import ./pairs { pairs_of }
import ./route { role_of }
import ./swaps { Swap }
import ./wording { odds_summary }

// `new_pairs` is how many of the missing pairs the word would teach.
pub view WordCard(word: Str, label: Str, new_pairs: Int = 0, ...button) {
  <button
    class="plain word-card"
    class.chosen={game.lesson.words.has(word)}
    class.held={hand.word == word}
    aria-label={label}
    on.click={choose(word)}
    on.pointerenter={browsing.consider(word)}
    on.pointerleave={browsing.consider(none)}
    on.focus={browsing.consider(word)}
    on.blur={browsing.consider(none)}
    ...
  >
    <span class="letters">{word}</span>
    <span class="marks">
      for i, pair in pairs_of(word) key i { <i class={role_of(pair, game.route).name}></i> }
    </span>
    if new_pairs > 0 { <span class="new-pairs">"+{new_pairs}"</span> }
  </button>
}

// Adds the word to the lesson, or takes it out if it's there. If there's no room for it, it's
// picked up, or put down again.
fn choose(word: Str) {
  if game.lesson.toggled(word) is some(changed) {
    game.set_lesson(changed)
  } else if hand.word == word {
    hand.put_down()
  } else {
    hand.pick_up(word)

    // The keyboard and the window go to the cards that it could replace. Left to itself, the focus
    // would scroll further, and take the list out of the window.
    Window.scroll_into_view("lesson")
    Window.focus("hand")
  }
}

// One of the lesson's words, with what would come of putting `add` in its place.
pub view SwapCard(swap: Swap, add: Str, is_best: Bool) {
  live figure = odds_summary(swap.odds)
  live praise = if is_best { ", the best swap" } else { "" }

  <button
    class="plain word-card chosen swap"
    class.best={is_best}
    aria-label="Swap {swap.drop} for {add}: {@figure}, {swap.verdict.name}{@praise}"
    on.click={game.set_lesson(swap.outcome)}
  >
    <span class="letters">{swap.drop}</span>
    <span class="figure">{@figure}</span>
    <span class="judgment">
      <span class="verdict {swap.verdict.name}">{swap.verdict.name}</span>
      if is_best { <span class="rosette">"best"</span> }
    </span>
  </button>
}
