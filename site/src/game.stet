// The puzzle that's being played, and the lesson that the player has chosen for it.
import ./address
import ./history { Direction, History }
import ./lesson { Lesson }
import ./pairs { pairs_of }
import ./progress { Progress }
import ./puzzle { built_in }
import ./saving
import ./undoing

pub live built_in_puzzles = built_in()

pub live puzzle = address.puzzle
pub live target: Text = @puzzle.target()
pub live route = pairs_of(@target)

pub live best_lesson = saving.progress.best_lesson(@target)
pub live lesson = saving.progress.lesson(@target)
pub live habits = @lesson.habits()
pub live odds = @lesson.odds()

pub fn set_lesson(changed: Lesson) {
  seen = copy @lesson
  make_move((history, progress) => history.take_step(edit progress, seen, changed))
}

pub fn clear() { set_lesson(Lesson(@target)) }

pub fn restore_best() { set_lesson(copy @best_lesson) }

pub fn can_go(direction: Direction) -> Bool { undoing.can_go(@target, direction) }

// Undoes or redoes a step.
pub fn go(direction: Direction) {
  if can_go(direction) {
    make_move((history, progress) => history.go(edit progress, direction))
  }
}

// Changes the lesson and its history together, or neither if `move` returns false.
fn make_move(move: pure fn(edit History, edit Progress) -> Bool) {
  history = undoing.history_of(@target)
  after_move = saving.change_lesson(history.target, it => {
    var next = copy history
    if move(edit next, edit it) { some(next) } else { none }
  })

  if after_move is some(next) { undoing.keep(next) }
}
