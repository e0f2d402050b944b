// The list that practice words are chosen from.
import icons { Icon }
import ./browsing
import ./game
import ./hand
import ./lesson { words_of }
import ./odds { missing_pairs }
import ./shelves { count_taught, ranked_words, shelve }
import ./word_card { WordCard }
import ./wording { pair_name }

// A short list is quicker to draw and to tab through, and the best words are at its top.
const short_list_size = 90

pub view WordBank() {
  var shows_all = false

  live search: Text = if browsing.filter is :containing(typed) { typed } else { "" }
  live letters = @search.trim().upper_ascii()
  live ranked = ranked_words(game.target)
  live matches = @ranked.filter(word => browsing.filter.allows(word))
  live shown_count = if @shows_all { @matches.size } else { min(@matches.size, short_list_size) }
  live missing = missing_pairs(game.target, game.habits)

  <div class="finder">
    <input
      type="search"
      aria-label="Search the word list"
      placeholder="Search {@ranked.size} words"
      autocomplete="off"
      value={@search}
      on.input={browsing.search(value)}
    />
    if browsing.filter is :teaching(pair) {
      <button class="sought" on.click={browsing.seek(pair)}>
        "Words with {pair_name(pair)}"
        <Icon name={icons.x}/>
      </button>
    }
  </div>

  // The key scrolls the list back to its top when the filter changes.
  <div class="bank" key={browsing.filter}>
    if words_of(game.target).has(@letters) {
      <p class="notice">"{@letters} is in the target, so it's forbidden."</p>
    } else if @matches.is_empty() {
      <p class="notice">"No word on the list has those letters."</p>
    }
    for shelf in shelve(@matches[..@shown_count], game.route) {
      <h3>{shelf_title(shelf.pair_count)}</h3>
      <div class="shelf">
        for word in shelf.words {
          <WordCard
            word={word}
            id="offer-{word}"
            label="{verb_for(word)} {word}"
            new_pairs={count_taught(word, @missing)}
          />
        }
      </div>
    }
    if @shown_count < @matches.size {
      <button class="small" on.click={@shows_all = true}>"Show all {@matches.size} words"</button>
    }
  </div>
}

fn verb_for(word: Str) -> Str {
  if game.lesson.words.has(word) { return "Put back" }
  if hand.word == word { return "Put down" }
  if game.lesson.is_full() { "Pick up" } else { "Add" }
}

fn shelf_title(pair_count: Int) -> Text {
  "With {if pair_count == 0 { "none" } else { "{pair_count}" }} of the target's pairs"
}
