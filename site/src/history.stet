// The steps that this tab has made to one target's lesson, for Undo and Redo.
import extra/undo
import ./lesson { Lesson, is_made_from_its_words }
import ./progress { Notes, Progress }

pub type Direction = undo | redo

// `left` is what this tab last saved for the target. The steps only lead on from that.
pub type History { pub readonly target: Text, left: Notes, steps: undo.History<List<Text>> }
  claim @steps.max_steps == 1000

pub fn History.new(target: Str) -> History {
  History { target, left: Notes {}, steps: undo.History<List<Text>>.new(max_steps: 1000) }
}

pub fn History.can_go(self, direction: Direction) -> Bool {
  match direction {
    :undo => @steps.can_undo()
    :redo => @steps.can_redo()
  }
}

// It's false once another tab has changed the lesson, or the sentence has been removed.
pub fn History.is_current(self, progress: Progress) -> Bool {
  progress.by_target.get(@target) == @left
}

// Makes a change to the lesson that the player saw, as one step. It returns false if that's out of
// date.
pub fn History.take_step(
  edit self,
  edit progress: Progress,
  seen: Lesson,
  changed: Lesson,
) -> Bool {
  require changed.target == @target
  claim if (old progress).lesson(changed.target) returns was { result == (was == seen) }
  claim if result and progress.lesson(changed.target) returns now { now == changed }
  claim if result {
    @is_current(progress) and @can_go(:undo) and not @can_go(:redo)
  }

  claim result or (identical(self, old self) and identical(progress, old progress))
  claim @target == old @target
  claim progress.loses_nothing_of(old progress, @target)

  was_current = @is_current(progress)
  if not progress.revise(seen, changed) { return false }
  if not was_current { @steps.clear() }
  @steps.record(seen.words)
  @left = progress.by_target[@target]
  true
}

// Undoes or redoes a step. It returns false if there's none, or if the history is out of date.
pub fn History.go(edit self, edit progress: Progress, direction: Direction) -> Bool {
  claim result == ((old self).is_current(old progress) and (old self).can_go(direction))
  claim if result { @is_current(progress) }
  claim result or (identical(self, old self) and identical(progress, old progress))
  claim @target == old @target
  claim progress.loses_nothing_of(old progress, @target)

  // It never overwrites a lesson that this tab didn't save, or brings back a sentence.
  claim if result { (old progress).by_target.get(@target) == old @left }
  claim every target: Text {
    progress.by_target.has(target) == (old progress).by_target.has(target)
  }

  if not @is_current(progress) or not @can_go(direction) { return false }
  var words = progress.lesson(@target).words
  match direction {
    :undo => @steps.undo(edit words)
    :redo => @steps.redo(edit words)
  }

  progress.record(Lesson(@target, words))
  @left = progress.by_target[@target]
  true
}

// Undo gives back exactly the lesson before a step, and Redo exactly the one after.
pub proof fn steps_are_retraced(
  history: History,
  progress: Progress,
  seen: Lesson,
  changed: Lesson,
) {
  require changed.target == history.target
  claim if step_and_undo(history, progress, seen, changed) returns back {
    back is none or back == seen
  }

  is_made_from_its_words(seen)
}

// However far back the history has gone, going one way and then the other ends where it began.
pub proof fn undo_and_redo_cancel(history: History, progress: Progress, direction: Direction) {
  claim if progress.lesson(history.target) returns began
      and there_and_back(history, progress, direction) returns ended {
    ended is none or ended == began
  }

  if progress.lesson(history.target) returns began { is_made_from_its_words(began) }
}

// These two are only for the claims above, since a spec function has to be sure to return.

// The lesson after a step and an undo, or none if the step is refused.
fn step_and_undo(before: History, saved: Progress, seen: Lesson, changed: Lesson) -> Lesson? {
  var history = before, progress = saved
  if not history.take_step(edit progress, seen, changed) { return none }
  _ = history.go(edit progress, :undo)
  progress.lesson(before.target)
}

// The lesson after going one way and then the other, or none if the first is refused.
fn there_and_back(before: History, saved: Progress, direction: Direction) -> Lesson? {
  var history = before, progress = saved
  if not history.go(edit progress, direction) { return none }
  _ = history.go(edit progress, if direction == :undo { :redo } else { :undo })
  progress.lesson(before.target)
}
