// A lesson is the practice words that have been chosen for one target sentence.
import ./habits { Habits }
import ./odds { Odds, odds_of }
import ./word_list { all_words }

pub const lesson_size = 8

pub type Lesson { pub readonly target: Text, pub readonly words: List<Text> }
  claim @words.size <= lesson_size
  // Every word is from the list, and the monkey never sees a word of the target.
  claim every word in @words { all_words.has(word) and not words_of(@target).has(word) }
  claim every later in 0..@words.size {
    every earlier in 0..later { @words[earlier] != @words[later] }
  }

pub fn words_of(sentence: Str) -> List<Text> { sentence.split(' ').list().map(word => copy word) }

// The words that may be practiced for this target.
pub fn allowed_words(target: Str) -> List<Text> {
  forbidden = words_of(target)
  all_words.filter(word => not forbidden.has(word))
}

// Makes a lesson of these words, leaving out any that the rules refuse.
pub fn Lesson.new(target: Str, words: [Text] = []) -> Lesson {
  claim result.target == target
  claim every word in result.words { words.has(word) }

  var lesson = Lesson { target, words: [] }
  for word in words { _ = lesson.add(word) }
  lesson
}

pub fn Lesson.is_full(self) -> Bool { @words.size == lesson_size }

// Returns false if the word is refused.
pub fn Lesson.add(edit self, word: Str) -> Bool {
  claim result
    == (old @words.size < lesson_size
      and all_words.has(word)
      and not words_of(@target).has(word)
      and not old @words.has(word))
  claim @target == old @target
  claim @words == if result { old @words + [word] } else { old @words }

  if @is_full() or @words.has(word) { return false }
  if words_of(@target).has(word) or not all_words.has(word) { return false }
  @words.push(word)
  true
}

pub fn Lesson.remove(edit self, word: Str) {
  claim @target == old @target
  claim not @words.has(word)
  claim every other in old @words { other == word or @words.has(other) }

  if @words.find(word) is some(at) { _ = @words.remove(at) }
}

// The lesson with this word taken out if it's there, and otherwise added. It's none if that's
// refused.
pub fn Lesson.toggled(self, word: Str) -> Lesson? {
  var changed = copy self
  if @words.has(word) { changed.remove(word) } else if not changed.add(word) { return none }
  changed
}

pub fn Lesson.habits(self) -> Habits { Habits(@words) }

pub fn Lesson.odds(self) -> Odds { odds_of(@target, @habits()) }
