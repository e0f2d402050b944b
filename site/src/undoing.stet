// Each target's steps, for Undo and Redo. They aren't saved, so they end with the page.
import ./history { Direction, History }
import ./progress { Progress }

var histories = Map<Text, History>()

pub fn can_go(target: Str, direction: Direction) -> Bool {
  @histories.get(target)?.can_go(direction) else false
}

pub fn history_of(target: Str) -> History { @histories.get(target) else History(target) }

pub fn keep(history: History) { @histories[history.target] = history }

pub fn forget(target: Str) { @histories.swap_remove(target) }

// saving.stet calls this whenever the progress changes, so no other file has to.
pub fn drop_old_histories(progress: Progress) {
  @histories.retain((_, history) => history.is_current(progress))
}
