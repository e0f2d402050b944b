// The puzzle that's being played, and the lesson that the player has chosen for it.
import widgets/toasts
import ./lesson { Lesson }
import ./pairs { Pair, pairs_of }
import ./puzzle { built_in }
import ./shelves { Filter }

pub live puzzle = built_in()[0]
pub live target: Text = @puzzle.target()
pub live route = pairs_of(@target)

pub var lesson = Lesson(@target)
pub live habits = @lesson.habits()
pub live odds = @lesson.odds()

// The word under the pointer or the keyboard's focus. The page shows what it would do.
pub var considered: Text? = none

pub fn consider(word: Text?) { @considered = word }

pub var filter = Filter.containing("")

pub fn search(letters: Str) { @filter = :containing(letters) }

// Lists the words that teach a pair. Asking for the same pair again lists them all.
pub fn seek(pair: Pair) {
  @filter = if @filter == :teaching(pair) { :containing("") } else { :teaching(pair) }
}

// Adds the word to the lesson, or takes it out if it's there.
pub fn toggle(word: Str) {
  @considered = none
  if @lesson.words.has(word) {
    @lesson.remove(word)
  } else if not @lesson.add(word) {
    toasts.show("The lesson is full. Take a word out to make room for {word}.")
  }
}

pub fn clear() { @lesson = Lesson(@target) }
