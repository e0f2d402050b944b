// The puzzle that's being played, and the lesson that the player has chosen for it.
import router
import widgets/toasts
import ./history { Direction, History }
import ./lesson { Lesson }
import ./pairs { Pair, pairs_of }
import ./puzzle { Puzzle, built_in, first_puzzle }
import ./rewording { EditRefusal, note_of_lost_words }
import ./saving { saved_progress }
import ./shelves { Filter }
import ./targets { Refusal, puzzle_for }

pub live built_in_puzzles = built_in()

// The address names the target, so that a puzzle can be sent to a friend.
live asked_for = router.query("say")
live opened = open(@asked_for else first_puzzle().target())
pub live puzzle = @opened.0
pub live link_refusal = @opened.1

fn open(written: Str) -> (Puzzle, Refusal?) {
  puzzle_asked_for = puzzle_for(written) catch refusal { return (first_puzzle(), refusal) }
  (puzzle_asked_for, none)
}

pub live target: Text = @puzzle.target()
pub live route = pairs_of(@target)

live saved = saved_progress(on.outside_change: drop_old_histories())
pub live progress = @saved.value
pub live is_save_unreadable = @saved.is_unreadable
pub live best_lesson = @progress.best_lesson(@target)

pub live lesson = @progress.lesson(@target)
pub live habits = @lesson.habits()
pub live odds = @lesson.odds()

// The word under the pointer or the keyboard's focus. The page shows what it would do.
pub var considered: Text? = none

pub fn consider(word: Text?) { @considered = word }

// The word may have left the tray, and then it never hears the pointer leave.
task stop_considering {
  restart on @lesson

  @considered = none
}

pub var filter = Filter.containing("")

pub fn search(letters: Str) { set_filter(:containing(letters)) }

// Lists the words that teach a pair. Asking for the same pair again lists them all.
pub fn seek(pair: Pair) {
  set_filter(if @filter == :teaching(pair) { :containing("") } else { :teaching(pair) })
}

// The word that was being considered may go from the list, and then never hears the pointer leave.
fn set_filter(chosen: Filter) {
  @filter = chosen
  @considered = none
}

task start_afresh {
  restart on @target

  search("")
}

// The word that has been picked up, to be swapped into a full lesson.
pub var in_hand: Text? = none

pub fn put_down() { @in_hand = none }

task let_go {
  restart on @lesson

  put_down()
}

// Adds the word to the lesson, or takes it out if it's there. If there's no room for it, it's
// picked up, or put down again.
pub fn choose(word: Str) {
  if @lesson.toggled(word) is some(changed) {
    set_lesson(changed)
  } else if @in_hand == word {
    put_down()
  } else {
    @in_hand = word
  }
}

pub fn clear() { set_lesson(Lesson(@target)) }

pub fn restore_best() { set_lesson(copy @best_lesson) }

// Each target's steps. They aren't saved, so they end with the page.
var histories = Map<Text, History>()

pub fn can_go(direction: Direction) -> Bool {
  @histories.get(@target)?.can_go(direction) else false
}

pub fn set_lesson(changed: Lesson) {
  (seen, history) = (copy @lesson, @histories.get(@target) else History(@target))
  keep_history(@saved.change(it => {
    var next = copy history
    if next.take_step(edit it, seen, changed) { some(next) } else { none }
  }))
}

// Undoes or redoes a step.
pub fn go(direction: Direction) {
  if not can_go(direction) { return }
  history = copy @histories[@target]
  keep_history(@saved.change(it => {
    var next = copy history
    if next.go(edit it, direction) { some(next) } else { none }
  }))
}

// There's no history to keep if the change was refused. A tab that has been frozen may be showing
// an old lesson, and trying to change it brings it up to date. If that has cost it unsaved changes,
// the player has been told already.
fn keep_history(after_change: History?) {
  if after_change is some(history) {
    @histories[history.target] = history
  } else if not @saved.overruled.has(@target) {
    toasts.show("The lesson had been changed in another tab. Here it is as it stands.")
  }
}

fn drop_old_histories() {
  newest = copy @progress
  @histories.retain((_, history) => history.is_current(newest))
}

pub fn keep_target(sentence: Str) { @saved.change(it => it.keep_target(sentence)) }

// Makes the edit to the newest save, or fails and changes nothing.
pub fn reword(sentence: Str, reworded: Puzzle) {
  before = @saved.change(it => {
    newest = copy it
    rewording.reword(edit it, sentence, reworded)
    newest
  })

  // A reload would undo it, and leave the page at the new address with no words.
  if @saved.has_failed {
    @saved.take_back(before)
    fail EditRefusal.not_saved
  }

  // A tab that has been frozen may have steps for an earlier sentence with the new wording.
  @histories.swap_remove(reworded.target())
  drop_old_histories()

  if note_of_lost_words(before, sentence, reworded.target()) is some(note) {
    toasts.show(note, duration: 15s)
  }
}

pub fn forget(sentence: Str) {
  @saved.change(it => it.forget(sentence))
  drop_old_histories()
}

// This goes by the newest save, which may have words that a frozen tab hasn't heard of.
pub fn forget_if_untaught(sentence: Str) -> Bool {
  is_forgotten = @saved.change(it => it.forget_if_untaught(sentence))
  drop_old_histories()
  is_forgotten
}
