// The dialog for choosing a target, writing a new one, or editing or removing one's own.
import router
import widgets/dialog
import ./address { address_of }
import ./drawings { Banana }
import ./game
import ./puzzle { Puzzle, first_puzzle }
import ./saving
import ./sentences
import ./targets { puzzle_for }
import ./wording { one_in }

// A sentence of one's own, and its place among them.
data Row { place: Int, sentence: Text }

pub view Picker(on.close) {
  var editing: Row? = none

  fn stop_editing(sentence: Str) {
    Window.focus(edit_button_id(sentence))
    @editing = none
  }

  <dialog.Dialog class="picker" aria-label="Choose a target" on.close={on.close()}>
    <header>
      <h2>"Choose a target"</h2>
      <button class="ghost small" on.click={on.close()}>"Close"</button>
    </header>
    // The list takes the focus when a sentence's Remove button goes.
    <div class="targets" tabindex="-1" role="group" aria-label="The targets">
      for puzzle in game.built_in_puzzles key puzzle.target() {
        <TargetLink target={puzzle.target()} on.follow={on.close()}>
          <small>"Coach: {one_in(puzzle.par)}"</small>
          <Bunch earned={saving.progress.bananas(puzzle)}/>
        </TargetLink>
      }
      for place, target in listed(sentences.own, @editing) key target {
        if @editing?.sentence == target {
          <Editor sentence={target} on.save={on.close()} on.stop={stop_editing(target)}/>
        } else {
          <OwnCard
            sentence={target}
            on.follow={on.close()}
            on.reword={@editing = Row { place, sentence: target }}
          />
        }
      }
    </div>
    <OwnTarget on.accept={on.close()}/>
  </dialog.Dialog>
}

// The text box stays where it is, with what's been typed, even if another tab takes its sentence.
fn listed(own_targets: [Text], editing: Row?) -> List<Text> {
  var shown: List<Text> = own_targets
  if editing is some(row) and not shown.has(row.sentence) {
    shown.insert(min(row.place, shown.size), row.sentence)
  }

  shown
}

view OwnCard(sentence: Str, on.follow, on.reword) {
  <div class="own">
    <TargetLink target={sentence} on.follow={on.follow()}><small>"Your own"</small></TargetLink>
    <div class="actions">
      <button
        class="ghost small"
        id={edit_button_id(sentence)}
        aria-label="Edit {sentence}"
        on.click={on.reword()}
      >
        "Edit"
      </button>
      <button class="ghost small remove" aria-label="Remove {sentence}" on.click={remove(sentence)}>
        "Remove"
      </button>
    </div>
  </div>
}

fn edit_button_id(sentence: Str) -> HtmlName { "edit-{sentence.replace(" ", "-")}" }

// Checks the sentence in a text box, and keeps any problem with it for `Problem` to show.
helper sentence_check() {
  pub var problem: Text? = none

  pub fn set_problem(message: Text?) { @problem = message }

  // It's none if there's a problem.
  pub fn puzzle_of(written: Str) -> Puzzle? {
    puzzle_for(written) catch refusal {
      @problem = refusal.message()
      return none
    }
  }
}

view Problem(check: sentence_check) {
  if check.problem is some(problem) { <p class="problem" role="alert">{problem}</p> }
}

// It sends `on.stop` if the edit ends with the sentence as it was.
view Editor(sentence: Str, on.save, on.stop) {
  var written: Text = sentence

  live check = sentence_check()

  // The focus only brings the text box into view, and not the buttons or the problem below it.
  task stay_in_view {
    restart on @check.problem

    Window.scroll_into_view("editor")
  }

  fn submit() {
    puzzle = @check.puzzle_of(@written) else return
    if puzzle.target() == sentence {
      on.stop()
      return
    }

    sentences.reword(sentence, puzzle) catch refusal {
      @check.set_problem(refusal.message())
      return
    }

    // Back shouldn't lead to the wording that has gone.
    link = address_of(puzzle.target())
    if game.target == sentence { router.replace(link) } else { router.push(link) }
    on.save()
  }

  <form id="editor" class="editor" on.submit={submit()}>
    <label>
      "New wording for {sentence}"
      <input
        autofocus
        autocomplete="off"
        value={edit @written}
        on.input={@check.set_problem(none)}
      />
    </label>
    <button class="primary">"Save"</button>
    <button type="button" on.click={on.stop()}>"Cancel"</button>
    <Problem check={@check}/>
  </form>
}

action remove(sentence: Text) {
  skip if running

  if not sentences.forget_if_untaught(sentence) {
    is_agreed = await dialog.confirm(
      "Remove {sentence}?",
      detail: "Its lesson and its best lesson will be forgotten too.",
      accept: "Remove",
      is_destructive: true,
    )

    if not is_agreed { return }
    sentences.forget(sentence)
  }

  if game.target == sentence { router.replace(address_of(first_puzzle().target())) }
}

view TargetLink(target: Str, children: view(), on.follow) {
  <a
    href={address_of(target)}
    aria-current={if target == game.target { "page" }}
    on.click={on.follow()}
  >
    <strong>{target}</strong>
    children()
  </a>
}

view Bunch(earned: Int) {
  <span class="bunch" role="img" aria-label="{earned} of 3 bananas">
    for i in 0..3 { <Banana is_earned={i < earned}/> }
  </span>
}

view OwnTarget(on.accept) {
  var written = ""

  live check = sentence_check()

  fn submit() {
    puzzle = @check.puzzle_of(@written) else return
    sentences.keep(puzzle.target())
    router.push(address_of(puzzle.target()))
    on.accept()
  }

  <form on.submit={submit()}>
    <label>
      "Or write your own"
      <input
        placeholder="Hello world"
        autocomplete="off"
        value={edit @written}
        on.input={@check.set_problem(none)}
      />
    </label>
    <button class="primary">"Coach it"</button>
  </form>
  <Problem check={@check}/>
  if @check.problem is none {
    <p>"Every target has its own address, so you can send it to a friend."</p>
  }
}
