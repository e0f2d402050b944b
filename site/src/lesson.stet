// A lesson is the practice words that have been chosen for one target sentence.
import ./fraction { Fraction, equal_fractions_compare_alike }
import ./habits { Habits }
import ./odds { Odds, all_ways, odds_of, right_ways }
import ./pairs { Pair, pairs_in, pairs_of }
import ./word_list { all_words, words_are_capitals }

pub const lesson_size = 8

pub type Lesson { pub readonly target: Text, pub readonly words: List<Text> }
  claim @words.size <= lesson_size
  // Every word is from the list, and the monkey never sees a word of the target.
  claim every word in @words { all_words.has(word) and not words_of(@target).has(word) }
  claim every later in 0..@words.size {
    every earlier in 0..later { @words[earlier] != @words[later] }
  }

// The words have no spaces in them, and with a space between each two they spell the sentence. Only
// one list does that.
pub fn words_of(sentence: Str) -> List<Text> {
  claim result.size > 0 and every word in result { not word.has(' ') }
  claim result.join(" ") == sentence
  claim result.size == sentence.bytes.count(key => key == ' ') + 1

  words = sentence.split(' ').list().map(word => copy word)
  proof parts_rejoin(sentence, words.map(word => word.bytes), " ")
  words
}

// The rule for any one practice word.
pub spec fn is_allowed(word: Str, target: Str) -> Bool {
  all_words.has(word) and not words_of(target).has(word)
}

// The words that may be practiced for this target.
pub fn allowed_words(target: Str) -> List<Text> {
  claim every word: Text { result.has(word) == is_allowed(word, target) }

  forbidden = words_of(target)
  all_words.filter(word => not forbidden.has(word))
}

// Makes a lesson of these words, leaving out any that the rules refuse.
pub fn Lesson.new(target: Str, words: [Text] = []) -> Lesson {
  claim result.target == target
  claim result.words == first_allowed(words, target)

  var lesson = Lesson { target, words: [] }
  for word in words { _ = lesson.add(word) }
  lesson
}

// The first eight different words that are allowed, in order.
pub spec fn first_allowed(words: [Text], target: Str) -> [Text] {
  last = words.last() else return []
  kept = first_allowed(words[..words.size - 1], target)
  if kept.size < 8 and is_allowed(last, target) and not kept.has(last) {
    kept + [last]
  } else {
    kept
  }
}

// A lesson that's made again from its own words, as a saved one is, is just as it was.
pub proof fn is_made_from_its_words(lesson: Lesson) {
  claim first_allowed(lesson.words, lesson.target) == lesson.words

  prove every size in 0..=lesson.words.size {
    first_allowed(lesson.words[..size], lesson.target) == lesson.words[..size]
  }
}

pub fn Lesson.is_full(self) -> Bool { @words.size == lesson_size }

// Returns false if the word is refused.
pub fn Lesson.add(edit self, word: Str) -> Bool {
  claim result
    == (old @words.size < lesson_size
      and all_words.has(word)
      and not words_of(@target).has(word)
      and not old @words.has(word))
  claim @target == old @target
  claim @words == if result { old @words + [word] } else { old @words }

  if @is_full() or @words.has(word) { return false }
  if words_of(@target).has(word) or not all_words.has(word) { return false }
  @words.push(word)
  true
}

pub fn Lesson.remove(edit self, word: Str) {
  claim @target == old @target
  claim @words == (old @words).filter(other => other != word)

  if @words.find(word) is some(at) { _ = @words.remove(at) }
}

// The lesson with this word taken out if it's there, and otherwise added. It's none if that's
// refused.
pub fn Lesson.toggled(self, word: Str) -> Lesson? {
  claim (result is not none)
    == (@words.has(word) or (@words.size < lesson_size and is_allowed(word, @target)))
  claim if result is some(changed) {
    changed.target == @target
      and changed.words
        == if @words.has(word) { @words.filter(other => other != word) } else { @words + [word] }
  }

  var changed = copy self
  if @words.has(word) { changed.remove(word) } else if not changed.add(word) { return none }
  changed
}

// The lesson with `add` in the place of `drop`. It's none if that's refused.
pub fn Lesson.swapped(self, drop: Str, add: Str) -> Lesson? {
  claim (result is not none) == (@words.has(drop) and @could_take(add))
  claim if result is some(changed) { changed.is_swap_of(self, drop, add) }

  place = try @words.find(drop)
  if @words.has(add) or words_of(@target).has(add) or not all_words.has(add) { return none }
  var words = copy @words
  words[place] = add
  Lesson { target: @target, words }
}

// Whether the word could join the lesson, if there were room.
pub spec fn Lesson.could_take(self, word: Str) -> Bool {
  is_allowed(word, @target) and not @words.has(word)
}

// The new word is just where the old one was, and no other word has moved.
pub spec fn Lesson.is_swap_of(self, before: Lesson, drop: Str, add: Str) -> Bool {
  @target == before.target and @words.size == before.words.size and every at in 0..@words.size {
    @words[at] == if before.words[at] == drop { add } else { before.words[at] }
  }
}

pub fn Lesson.habits(self) -> Habits {
  claim result.practiced == pairs_in(@words)
  claim every seen in result.practiced { seen.to is ' ' | 'A'..='Z' }

  proof words_are_capitals()
  Habits(@words)
}

pub fn Lesson.odds(self) -> Odds {
  claim (result is :possible(_)) == @teaches_target()
  claim if result is :possible(odds) { @has_odds(odds) }
  claim if result is :impossible(missing) {
    every pair: Pair {
      missing.has(pair) == (pairs_of(@target).has(pair) and not pairs_in(@words).has(pair))
    }
  }

  odds_of(@target, @habits())
}

pub spec fn Lesson.teaches_target(self) -> Bool {
  every pair in pairs_of(@target) { pairs_in(@words).has(pair) }
}

// The lesson's odds are `right_ways` in `all_ways`, straight from the counts of its pairs.
pub spec fn Lesson.right_ways(self) -> Int { right_ways(pairs_of(@target), pairs_in(@words)) }
pub spec fn Lesson.all_ways(self) -> Int { all_ways(pairs_of(@target), pairs_in(@words)) }

pub spec fn Lesson.has_odds(self, odds: Fraction) -> Bool {
  @all_ways() > 0 and odds.top.value() * @all_ways() == @right_ways() * odds.bottom.value()
}

// Whether this lesson's odds are at least one part in `parts` of the other's.
pub spec fn Lesson.reaches(self, other: Lesson, parts: Int) -> Bool {
  opaque

  claim if self == other and parts >= 1 { result }

  parts * @right_ways() * other.all_ways() >= other.right_ways() * @all_ways()
}

// Two lessons can be compared by any fractions that equal their odds.
pub proof fn compare_by_odds(
  lesson: Lesson,
  odds: Fraction,
  other: Lesson,
  other_odds: Fraction,
  parts: Int,
) {
  require lesson.has_odds(odds), other.has_odds(other_odds)
  claim lesson.reaches(other, parts)
    == (parts * odds.top.value() * other_odds.bottom.value()
      >= other_odds.top.value() * odds.bottom.value())

  equal_fractions_compare_alike(
    parts * odds.top.value(),
    odds.bottom.value(),
    parts * lesson.right_ways(),
    lesson.all_ways(),
    other_odds.top.value(),
    other_odds.bottom.value(),
    other.right_ways(),
    other.all_ways(),
  )
}

// A lesson reaches whatever a worse one does.
pub proof fn better_reaches_too(better: Lesson, worse: Lesson, goal: Lesson, parts: Int) {
  require parts > 0, not worse.reaches(better, 1), worse.all_ways() > 0
  claim if worse.reaches(goal, parts) { better.reaches(goal, parts) }
}
