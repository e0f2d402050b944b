// Where the monkey is set to work, and its pages are counted up.
import ./drawings { Typist }
import ./game
import ./manuscript { Manuscript }
import ./paper { Paper, Typed }
import ./proofreading { slips_allowed }
import ./remarks { Mood }
import ./typing
import ./waiting { tries_per_second }
import ./wording { rough_number, rough_wait }

pub view TypingRoom() {
  <section id="typing-room" class="room">
    <div class="side controls">
      <h2>"The typing room"</h2>
      <Typist mood={mood()} is_typing={typing.type_until.running}/>
      <Controls/>
    </div>
    <div class="sheet"><Paper manuscript={typing.manuscript}/></div>
    <div class="side tally"><Tally manuscript={typing.manuscript}/></div>
  </section>
}

fn mood() -> Mood {
  if game.odds is :impossible(_) { return :puzzled }
  if typing.manuscript.page_has_hit() { :delighted } else { :hopeful }
}

view Controls() {
  live is_possible = game.odds is :possible(_)

  <button
    class="go"
    disabled={not @is_possible and not typing.type_until.running}
    on.click={
      if typing.type_until.running { typing.type_until.stop() } else { typing.type_until(:a_hit) }
    }
  >
    if typing.type_until.running { "Stop" } else { "Type until it's right" }
  </button>
  <button
    disabled={game.lesson.words.is_empty() or typing.type_until.running}
    on.click={typing.type_until(:one_page)}
  >
    "Type one page"
  </button>
  <p class="outlook" role="status">{outlook()}</p>
}

fn outlook() -> Text {
  if game.lesson.words.is_empty() {
    return "The monkey needs a practice word before it can type."
  }

  :possible(odds) =
    game.odds else return "It can type, but it will never get there while a pair is missing."
  if typing.manuscript.page_has_hit() and typing.manuscript.latest_hit is some(number) {
    return "It typed {game.target} on try {number.with_commas()}, without ever having seen it!"
  }

  "On average, it takes {rough_number(1.0 / odds.to_float())} tries. "
    + "That's {rough_wait(odds)} at {tries_per_second.with_commas()} tries a second."
}

view Tally(manuscript: Manuscript) {
  live target = manuscript.lesson.target
  live chance = if game.odds is :possible(odds) { odds.to_float() } else { 0.0 }

  <dl>
    <div><dt>"Tries"</dt><dd>{manuscript.tries.with_commas()}</dd></div>
    <div><dt>"Near misses"</dt><dd>{manuscript.near_misses.with_commas()}</dd></div>
    <div><dt>"Hits"</dt><dd>{manuscript.hits.with_commas()}</dd></div>
    <div><dt>"Hits expected"</dt><dd>{(@chance * F64(manuscript.tries)).to_fixed(2)}</dd></div>
  </dl>
  <h3>"Closest calls"</h3>
  <ol class="closest">
    for attempt in manuscript.closest {
      <li>
        <Typed attempt={attempt} target={@target}/>
        <small>"try {attempt.number.with_commas()}"</small>
      </li>
    }
  </ol>
  <p class="note">
    "A near miss has at most {slips_allowed(@target).with_noun("key", "keys")} wrong, extra or left out."
  </p>
}
