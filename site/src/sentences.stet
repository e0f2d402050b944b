// Writes, edits and removes the player's own sentences.
import widgets/toasts
import ./puzzle { Puzzle, is_built_in }
import ./rewording { EditRefusal, note_of_lost_words }
import ./saving
import ./undoing

pub live own = saving.progress.by_target.keys().filter(target => not is_built_in(target))

pub fn keep(sentence: Str) { saving.change(it => it.keep_target(sentence)) }

// Makes the edit to the newest save, or fails and changes nothing. It has to be saved, since a
// reload would otherwise undo it, and leave the page at the new address with no words.
pub fn reword(sentence: Str, reworded: Puzzle) {
  before = saving.change_if_saved(it => rewording.reword(edit it, sentence, reworded))
    else fail EditRefusal.not_saved

  // A tab that has been frozen may have steps for an earlier sentence with the new wording.
  undoing.forget(reworded.target())

  if note_of_lost_words(before, sentence, reworded.target()) is some(note) {
    toasts.show(note, duration: 15s)
  }
}

pub fn forget(sentence: Str) { saving.change(it => it.forget(sentence)) }

// This goes by the newest save, which may have words that a frozen tab hasn't heard of.
pub fn forget_if_untaught(sentence: Str) -> Bool {
  saving.change(it => it.forget_if_untaught(sentence))
}
