// A word to add to the lesson or take out. Under it is a mark for each of its pairs.
import ./game
import ./pairs { pairs_of }
import ./route { role_of }

// `new_pairs` is how many of the missing pairs the word would teach.
pub view WordCard(word: Str, label: Str, new_pairs: Int = 0) {
  <button
    class="plain word-card"
    class.chosen={game.lesson.words.has(word)}
    aria-label={label}
    on.click={game.toggle(word)}
    on.pointerenter={game.consider(word)}
    on.pointerleave={game.consider(none)}
    on.focus={game.consider(word)}
    on.blur={game.consider(none)}
  >
    <span class="letters">{word}</span>
    <span class="marks">
      for i, pair in pairs_of(word) key i { <i class={role_of(pair, game.route).name}></i> }
    </span>
    if new_pairs > 0 { <span class="new-pairs">"+{new_pairs}"</span> }
  </button>
}
