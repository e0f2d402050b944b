// The steps that this tab has made to one target's lesson, for Undo and Redo.
import extra/undo
import ./lesson { Lesson }
import ./progress { Notes, Progress }

pub type Direction = undo | redo

// `left` is what this tab last saved for the target. The steps only lead on from that.
pub type History { pub readonly target: Text, left: Notes, steps: undo.History<List<Text>> }

pub fn History.new(target: Str) -> History {
  History { target, left: Notes {}, steps: undo.History<List<Text>>.new(max_steps: 1000) }
}

pub fn History.can_go(self, direction: Direction) -> Bool {
  match direction {
    :undo => @steps.can_undo()
    :redo => @steps.can_redo()
  }
}

// It's false once another tab has changed the lesson, or the sentence has been removed.
pub fn History.is_current(self, progress: Progress) -> Bool {
  progress.by_target.get(@target) == @left
}

// Makes a change to the lesson that the player saw, as one step. It returns false if that's out of
// date.
pub fn History.take_step(
  edit self,
  edit progress: Progress,
  seen: Lesson,
  changed: Lesson,
) -> Bool {
  require changed.target == @target

  was_current = @is_current(progress)
  if not progress.revise(seen, changed) { return false }
  if not was_current { @steps.clear() }
  @steps.record(seen.words)
  @left = progress.by_target[@target]
  true
}

// Undoes or redoes a step. It returns false if there's none, or if the history is out of date.
pub fn History.go(edit self, edit progress: Progress, direction: Direction) -> Bool {
  if not @is_current(progress) or not @can_go(direction) { return false }
  var words = progress.lesson(@target).words
  match direction {
    :undo => @steps.undo(edit words)
    :redo => @steps.redo(edit words)
  }

  progress.record(Lesson(@target, words))
  @left = progress.by_target[@target]
  true
}
