// Turns a sentence that someone wrote into a puzzle, or says why it can't be one.
import unicode
import ./cover { enough_words }
import ./lesson { Lesson, allowed_words }
import ./pairs { Pair, pairs_in, pairs_of }
import ./puzzle { Puzzle, built_in_at, built_in_place }
import ./search { propose_words }
import ./wording { pair_name }

// Eight short words can seldom teach more than this, and it fits the page.
pub const longest_target = 24

pub type Refusal = empty | not_letters | too_long | unteachable(Pair) | no_lesson_found

pub fn Refusal.message(self) -> Text {
  match self {
    :empty => "Write a few words first."
    :not_letters => "The typewriter has only the letters A to Z and a space bar."
    :too_long => "That's too long. A target can have {longest_target} letters and spaces."
    :unteachable(pair) => "No practice word that's allowed can teach {pair_name(pair)}."
    :no_lesson_found => "No eight words on the list can teach it. Try a shorter one."
  }
}

pub fn puzzle_for(written: Str) -> Puzzle fails Refusal {
  claim if succeeds { result.coach.target == tidy(written) }

  // A pair is only called unteachable if the target needs it, and no allowed word has it.
  claim if fails :unteachable(pair) {
    pairs_of(tidy(written)).has(pair) and not pairs_in(allowed_words(tidy(written))).has(pair)
  }

  // No sentence is refused for want of a lesson while there's one that teaches it.
  claim if fails :no_lesson_found {
    every lesson: Lesson {
      lesson.target != tidy(written) or not lesson.teaches_target()
    }
  }

  target = tidy(written)
  if built_in_place(target) is some(place) { return built_in_at(place) }

  teachable = pairs_in(allowed_words(target))
  if pairs_of(target).first_where(pair => not teachable.has(pair)) is some(pair) {
    fail Refusal.unteachable(pair)
  }

  // A quick search does for most sentences. One that barely fits gets a second or so.
  for rounds in [100, 800] {
    if Puzzle.of(target, propose_words(target, rounds)) is some(puzzle) { return puzzle }
  }

  // The search can overlook the few lessons that there are, so now it's given one to start from.
  enough = enough_words(target) else fail Refusal.no_lesson_found
  start = Lesson(target, enough + allowed_words(target)).words
  Puzzle.of(target, propose_words(target, 100, start: start))
    else Puzzle.of(target, start)
    else panic("these words teach every pair")
}

// The sentence in capitals, with no punctuation and one space between its words.
fn tidy(written: Str) -> Text fails Refusal {
  claim if succeeds { 0 < result.size <= longest_target }

  var letters = ""
  for char in written.upper_ascii().chars {
    match char {
      'A'..='Z' => letters.push_char(char)
      '\'' | '‘' | '’' => continue
      _ if separates_words(char) => letters.push(' ')
      else => fail Refusal.not_letters
    }
  }

  target = letters.words().list().join(" ")
  if target.is_empty() { fail Refusal.empty }
  if target.size > longest_target { fail Refusal.too_long }
  target
}

// Unicode calls these punctuation, but each stands for a word, which would be lost. The first four
// also come in full-width and small forms.
const word_signs = "&@#%＆＠＃％﹠﹫﹟﹪§¶‰"

fn separates_words(char: Char) -> Bool {
  if word_signs.contains("{char}") { return false }
  unicode.category(char).label.starts_with("P") or unicode.trim("{char}").is_empty()
}
