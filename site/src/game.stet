// The puzzle that's being played, and the lesson that the player has chosen for it.
import widgets/toasts
import ./address
import ./history { Direction, History }
import ./lesson { Lesson }
import ./pairs { pairs_of }
import ./puzzle { Puzzle, built_in }
import ./rewording { EditRefusal, note_of_lost_words }
import ./saving { saved_progress }

pub live built_in_puzzles = built_in()

pub live puzzle = address.puzzle
pub live target: Text = @puzzle.target()
pub live route = pairs_of(@target)

live saved = saved_progress(on.outside_change: drop_old_histories())
pub live progress = @saved.value
pub live is_save_unreadable = @saved.is_unreadable
pub live best_lesson = @progress.best_lesson(@target)

pub live lesson = @progress.lesson(@target)
pub live habits = @lesson.habits()
pub live odds = @lesson.odds()

pub fn clear() { set_lesson(Lesson(@target)) }

pub fn restore_best() { set_lesson(copy @best_lesson) }

// Each target's steps. They aren't saved, so they end with the page.
var histories = Map<Text, History>()

pub fn can_go(direction: Direction) -> Bool {
  @histories.get(@target)?.can_go(direction) else false
}

pub fn set_lesson(changed: Lesson) {
  (seen, history) = (copy @lesson, @histories.get(@target) else History(@target))
  keep_history(@saved.change(it => {
    var next = copy history
    if next.take_step(edit it, seen, changed) { some(next) } else { none }
  }))
}

// Undoes or redoes a step.
pub fn go(direction: Direction) {
  if not can_go(direction) { return }
  history = copy @histories[@target]
  keep_history(@saved.change(it => {
    var next = copy history
    if next.go(edit it, direction) { some(next) } else { none }
  }))
}

// There's no history to keep if the change was refused. A tab that has been frozen may be showing
// an old lesson, and trying to change it brings it up to date. If that has cost it unsaved changes,
// the player has been told already.
fn keep_history(after_change: History?) {
  if after_change is some(history) {
    @histories[history.target] = history
  } else if not @saved.overruled.has(@target) {
    toasts.show("The lesson had been changed in another tab. Here it is as it stands.")
  }
}

fn drop_old_histories() {
  newest = copy @progress
  @histories.retain((_, history) => history.is_current(newest))
}

pub fn keep_target(sentence: Str) { @saved.change(it => it.keep_target(sentence)) }

// Makes the edit to the newest save, or fails and changes nothing.
pub fn reword(sentence: Str, reworded: Puzzle) {
  before = @saved.change(it => {
    newest = copy it
    rewording.reword(edit it, sentence, reworded)
    newest
  })

  // A reload would undo it, and leave the page at the new address with no words.
  if @saved.has_failed {
    @saved.take_back(before)
    fail EditRefusal.not_saved
  }

  // A tab that has been frozen may have steps for an earlier sentence with the new wording.
  @histories.swap_remove(reworded.target())
  drop_old_histories()

  if note_of_lost_words(before, sentence, reworded.target()) is some(note) {
    toasts.show(note, duration: 15s)
  }
}

pub fn forget(sentence: Str) {
  @saved.change(it => it.forget(sentence))
  drop_old_histories()
}

// This goes by the newest save, which may have words that a frozen tab hasn't heard of.
pub fn forget_if_untaught(sentence: Str) -> Bool {
  is_forgotten = @saved.change(it => it.forget_if_untaught(sentence))
  drop_old_histories()
  is_forgotten
}
