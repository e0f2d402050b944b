import ./lesson { words_of }
import ./puzzle { built_in }
import ./ranking { beats }

const target = "THE CAT SAT"

// Most lessons of these words make the target possible.
const pool: List<Text> = words_of("THAT THEM CAKE SAME BAT HEAT SAFE CAME CASE CATCH")

type Pick = Int where 0 <= it < 10
type Move = toggle(Pick) | fill(Pick) | swap(Pick, Pick) | clear | undo | redo

fn outcome_of(move: Move, lesson: Lesson) -> Lesson? {
  match move {
    :toggle(pick) => lesson.toggled(pool[pick])
    :fill(pick) => Lesson(target, pool[pick..] + pool)
    :swap(drop, add) => lesson.swapped(pool[drop], pool[add])
    :clear => Lesson(target)
    else => none
  }
}

// The model is every lesson so far in a row, and a finger on the present one.
test "any run of steps, undos and redos agrees with a plain model" (moves: List<Move>) {
  var history = History(target), progress = Progress {}
  var row: List<Lesson> = [Lesson(target)], finger = 0
  puzzle = built_in()[0]
  for move in moves {
    before = copy progress
    if outcome_of(move, row[finger]) is some(changed) {
      expect history.take_step(edit progress, row[finger], changed)
      row.truncate(finger + 1)
      row.push(changed)
      finger += 1
    } else if move == :undo {
      expect history.go(edit progress, :undo) == (finger > 0)
      finger = max(finger - 1, 0)
    } else if move == :redo {
      expect history.go(edit progress, :redo) == (finger < row.size - 1)
      finger = min(finger + 1, row.size - 1)
    }

    expect progress.lesson(target) == row[finger]
    expect history.can_go(:undo) == (finger > 0)
    expect history.can_go(:redo) == (finger < row.size - 1)
    expect not beats(before.best_lesson(target), progress.best_lesson(target))
    expect progress.bananas(puzzle) >= before.bananas(puzzle)
  }
}

fn toggle(edit history: History, edit progress: Progress, word: Str) {
  seen = progress.lesson(target)
  expect history.take_step(edit progress, seen, seen.toggled(word) else panic("there's room"))
}

test "the last thousand steps can be undone, and then redone" {
  var history = History(target), progress = Progress {}, lessons = List<Lesson>()
  for step in 0..1003 {
    toggle(edit history, edit progress, pool[step % 7])
    lessons.push(progress.lesson(target))
  }

  for step in reverse 2..1002 {
    expect history.go(edit progress, :undo) and progress.lesson(target) == lessons[step]
  }

  expect not history.can_go(:undo)
  for step in 3..1003 {
    expect history.go(edit progress, :redo) and progress.lesson(target) == lessons[step]
  }
}

test "a history goes nowhere once the lesson has been changed or forgotten behind its back" {
  var history = History(target), progress = Progress {}
  for word in ["BAT", "BAT", "CAKE"] { toggle(edit history, edit progress, word) }
  expect history.go(edit progress, :undo)

  // The lesson is empty now, just as a forgotten one is.
  if each(false, true) { progress.forget(target) } else { progress.record(built_in()[0].coach) }
  newer = copy progress
  for direction in Direction.all {
    expect history.can_go(direction) and not history.go(edit progress, direction)
  }

  expect progress == newer

  // A step from the newer lesson doesn't lead back to the old ones.
  toggle(edit history, edit progress, "THEM")
  expect history.go(edit progress, :undo) and progress.lesson(target) == newer.lesson(target)
  expect not history.can_go(:undo)
}
