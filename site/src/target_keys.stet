// The target as a row of typewriter keys, with the chance of each step between them.
import ./browsing
import ./game
import ./lesson { words_of }
import ./pairs { Pair, pairs_of }
import ./wording { pair_with_chance }

pub view TargetKeys() {
  live words = words_of(game.target)
  live longest = @words.map(word => word.size).max() else 0

  <div class="sentence" role="group" aria-label="The target, {game.target}">
    for i, word in @words key i {
      <div class="word" style.--steps="{game.target.size + 1}" style.--word-steps="{@longest + 1}">
        <div class="keys" aria-hidden="true">
          for at, letter in word.bytes key at { <span class="key">"{Char(letter)}"</span> }
        </div>
        <div class="steps">
          for at, pair in pairs_of(word) key at { <Step pair={pair}/> }
        </div>
      </div>
    }
  </div>
}

view Step(pair: Pair) {
  live chance = game.habits.chance(pair)
  live is_missing = @chance.times == 0
  live label = pair_with_chance(pair, @chance)

  <button
    class="plain step"
    class.missing={@is_missing}
    aria-label={@label}
    aria-pressed={browsing.filter == :teaching(pair)}
    data-tip={@label}
    on.click={browsing.seek(pair)}
  >
    <svg viewBox="0 0 40 12" aria-hidden="true">
      <path class="arc" d="M 4 1 Q 20 16 35 2"/>
      <path d="M 29 2.5 L 36 1 L 34.5 8"/>
    </svg>
    <span class="chance">
      if @is_missing { "0" } else { "{@chance.times}/{@chance.out_of}" }
    </span>
  </button>
}
