import icons { Icon }
import widgets/dialog
import widgets/shortcuts
import widgets/tooltips
import ./address { address_of }
import ./drawings { Banana }
import ./game
import ./hand
import ./help { Help }
import ./picker { Picker }
import ./puzzle { built_in_place }
import ./saving { Notices }
import ./scoreboard { Scoreboard }
import ./sentences
import ./target_keys { TargetKeys }
import ./tray { Tray }
import ./typing_room { TypingRoom }
import ./web { Web }
import ./word_bank { WordBank }

// A sentence that has words is only forgotten once the player has agreed.
claim before sentences.forget(_) { dialog.confirm returned true }

type Shortcut = undo | redo | put_down

view Page() {
  var listener = shortcuts.Listener()

  fn press(key: KeyEvent) {
    shortcut = @listener.press(key, commands()) else return
    match shortcut {
      :undo => game.go(:undo)
      :redo => game.go(:redo)
      :put_down => hand.put_down()
    }
  }

  <div class="page" on.keydown={press(event)}>
    <Masthead/>
    <Game/>
    <dialog.ConfirmDialog/>
    <Notices/>
    <tooltips.Tooltips/>
  </div>
}

fn commands() -> List<shortcuts.Command<Shortcut>> {
  var all: List<shortcuts.Command<Shortcut>> = [
    shortcuts.Command { id: :undo, label: "Undo", keys: "mod+z" },
    shortcuts.Command { id: :redo, label: "Redo", keys: "mod+shift+z" },
  ]

  // With no word in hand, Escape is left to the browser, which clears the search box with it.
  if hand.word is not none {
    all.push(shortcuts.Command { id: :put_down, label: "Cancel", keys: "escape" })
  }

  all
}

view Game() {
  <main>
    if saving.is_unreadable {
      <p class="alert warning" role="alert">
        "Your saved lessons couldn't be read, so this is a fresh start."
      </p>
    }
    if address.refusal is some(refusal) {
      <p class="alert warning" role="alert">
        "This link's sentence can't be played. {refusal.message()}"
      </p>
    }
    <div class="desk">
      <section class="panel target-panel">
        <header>
          <h2>"The target " <small>"Click an arrow to find the words that teach it."</small></h2>
          <NextTarget/>
        </header>
        <TargetKeys/>
      </section>
      <section class="panel words-panel">
        <Tray/>
        <WordBank key={game.target}/>
      </section>
      <section class="panel web-panel"><Web key={game.target}/></section>
      <section class="panel odds-panel"><Scoreboard/></section>
    </div>
    <TypingRoom/>
  </main>
}

view Masthead() {
  var is_picking = false
  var is_helping = false

  live bananas = game.built_in_puzzles.sum(puzzle => saving.progress.bananas(puzzle))

  <header class="masthead">
    <hgroup>
      <h1>"Coaching the Typing Monkey"</h1>
      <p>"Choose eight practice words, so that it can type a sentence it has never seen."</p>
    </hgroup>
    <span class="harvest" tabindex="0" data-tip="Bananas earned on the built-in targets">
      <Banana is_earned={true}/>
      "{@bananas} of {game.built_in_puzzles.size * 3}"
    </span>
    <button on.click={@is_picking = true}>"Targets"</button>
    <button on.click={@is_helping = true}>"How it works"</button>
  </header>
  if @is_helping { <Help on.close={@is_helping = false}/> }
  if @is_picking { <Picker on.close={@is_picking = false}/> }
}

view NextTarget() {
  at = built_in_place(game.target) else return
  next = game.built_in_puzzles.get(at + 1) else return

  <a class="button ghost small" href={address_of(next.target())}>
    "Next target"
    <Icon name={icons.arrow_right}/>
  </a>
}
