// What the player is looking at: the word under the pointer, and the filter on the word list.
import ./game
import ./pairs { Pair }
import ./shelves { Filter }

// The word under the pointer or the keyboard's focus. The page shows what it would do.
pub var considered: Text? = none

pub fn consider(word: Text?) { @considered = word }

// The word may have left the tray, and then it never hears the pointer leave.
task stop_considering {
  restart on game.lesson

  @considered = none
}

pub var filter = Filter.containing("")

pub fn search(letters: Str) { set_filter(:containing(letters)) }

// Lists the words that teach a pair. Asking for the same pair again lists them all.
pub fn seek(pair: Pair) {
  set_filter(if @filter == :teaching(pair) { :containing("") } else { :teaching(pair) })
}

// The word that was being considered may go from the list, and then never hears the pointer leave.
fn set_filter(chosen: Filter) {
  @filter = chosen
  @considered = none
}

task start_afresh {
  restart on game.target

  search("")
}
