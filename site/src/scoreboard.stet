// The odds of the target, and what they've earned.
import ./browsing
import ./drawings { Banana, Head }
import ./fraction { Fraction }
import ./game
import ./help { Hint }
import ./meter { filled_length, mark_for, possible_mark }
import ./pairs { Pair }
import ./remarks { monkey_says, mood_of, next_goal, untrained_odds }
import ./typing
import ./waiting { is_long_shot }
import ./wording { one_in, pair_name, with_commas }

pub view Scoreboard() {
  <h2>"The odds " <small>"on any one try"</small></h2>
  <p class="headline" class.impossible={game.odds is :impossible(_)} role="status">
    if game.odds is :possible(odds) { {one_in(odds)} } else { "Impossible" }
  </p>
  <div class="reason">
    match game.odds {
      :possible(odds) => <ExactOdds odds={odds}/>
      :impossible(missing) => <MissingPairs missing={missing}/>
    }
  </div>
  <Meter/>
  <p class="goal">{next_goal(game.lesson, game.puzzle)}</p>
  <button class="primary" disabled={game.lesson.words.is_empty()} on.click={set_typing()}>
    "Set the monkey typing"
  </button>

  // A hint moves up as pairs stop being missing, so no button may come below it.
  <Hint/>
  <figure>
    <figcaption>{monkey_says(game.lesson)}</figcaption>
    <svg viewBox="-70 -60 140 108" role="img" aria-label="The monkey">
      <Head mood={mood_of(game.lesson, game.puzzle)}/>
    </svg>
  </figure>
}

fn set_typing() {
  typing.type_until(if game.odds is :possible(_) { :a_hit } else { :one_page })
  Window.scroll_to("typing-room")
}

view ExactOdds(odds: Fraction) {
  <p class="exact">
    "Exactly "
    <span class="fraction">
      <span>{with_commas(odds.top)}</span>
      <span class="sr-only">"/"</span>
      <span class="bottom">{with_commas(odds.bottom)}</span>
    </span>
  </p>
  <p class="untrained">"Hitting keys blindly, it's {one_in(untrained_odds(game.target))}."</p>
}

view MissingPairs(missing: [Pair]) {
  <p>"Exactly 0, for want of {missing.size.with_noun("pair", "pairs")}:"</p>
  <div class="missing-pairs">
    for pair in missing key pair {
      <button
        class="plain"
        aria-pressed={browsing.filter == :teaching(pair)}
        on.click={browsing.seek(pair)}
      >
        {pair_name(pair)}
      </button>
    }
  </div>
}

view Meter() {
  live bananas = game.puzzle.bananas_for(game.lesson)
  live marks = [
    possible_mark,
    mark_for(game.puzzle.odds_for_two(), game.puzzle),
    mark_for(game.puzzle.odds_for_three(), game.puzzle),
  ]

  <div class="meter" role="img" aria-label="{@bananas} of 3 bananas">
    <div class="track">
      <div class="fill" style.width="{filled_length(game.odds, game.puzzle).round_to(1)}%"></div>
    </div>
    for i, mark in @marks key i {
      <span class="mark" style.left="{mark.round_to(1)}%"><Banana is_earned={i < @bananas}/></span>
    }
    <div class="ends">
      <span>"impossible"</span>
      <span>
        if is_long_shot(game.puzzle) { "a long shot" } else { "plausible" }
      </span>
    </div>
  </div>
}
