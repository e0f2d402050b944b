// The rules of the game, and the old coach's hints.
import widgets/dialog
import ./advice { Advice, advise }
import ./game

pub view Help(on.close) {
  <dialog.Dialog class="help" aria-label="How it works" on.close={on.close()}>
    // With the focus on its button, the dialog would open at its end on a phone.
    <h2 tabindex="-1" autofocus>"How it works"</h2>
    <p>
      "The monkey remembers only " <strong>"which letter follows which"</strong>
      ". Teach it CAP and BAT, and it starts half of its words with C, always follows C with A, "
      "follows A with T half the time, and always stops after T. So it types CAT with odds of"
    </p>
    <p class="sum">"1/2 × 1/1 × 1/2 × 1/1 = 1/4"</p>
    <p>
      "Choose " <strong>"eight practice words"</strong>
      ", none of them from the target. Under each word is a mark for each of its pairs, from its "
      "start to its end. A thick green one is a pair that the target needs, and a thin orange one "
      "is a wrong turn. A badge such as +2 counts the missing pairs that the word would teach."
    </p>
    <p>
      "In " <strong>"one try"</strong>
      ", the monkey types as many words as the target has. If a single pair is missing, no try "
      "can ever be right."
    </p>
    <p>
      "Eight words that make the target possible earn " <strong>"a banana"</strong>
      ". The old coach has already searched the list for a good lesson. Reach a tenth of the "
      "coach's chance for a second banana, and half for a third."
    </p>
    <p>
      "To " <strong>"swap a word"</strong>
      " into a full lesson, click it on the list. Each of your eight cards then shows the odds if "
      "it made way, and whether they're better, the same or worse. Click a card to swap it, or "
      "press Cancel or Escape to put the word down."
    </p>
    <p>
      <strong>"Undo"</strong>
      " takes back any change to a lesson, and Redo makes it again. Ctrl+Z and Ctrl+Shift+Z do "
      "the same, or Cmd on a Mac. Each target remembers its own steps until you reload."
    </p>
    <button class="primary" on.click={on.close()}>"Got it"</button>
  </dialog.Dialog>
}

// A hint is for one lesson, and is put away when that changes.
pub view Hint() {
  var has_asked = false

  live hint = if @has_asked { advise(game.lesson, game.puzzle.coach) } else { none }

  task put_away {
    restart on game.lesson

    @has_asked = false
  }

  // One button both asks and takes the advice, so that it keeps the keyboard's focus.
  fn press() {
    if @hint is some(given) { game.set_lesson(given.outcome) } else { @has_asked = true }
  }

  if @has_asked and @hint is none {
    <p class="no-advice" role="status">"“I have nothing left to teach you.”"</p>
  } else {
    <button class="hint" class.advice={@hint is not none} aria-live="polite" on.click={press()}>
      if @hint is some(given) { {wording_of(given)} } else { "Ask the old coach" }
    </button>
  }
}

fn wording_of(hint: Advice) -> Text {
  if hint.drop is some(word) { "Swap {word} for {hint.add}" } else { "Try {hint.add}" }
}
