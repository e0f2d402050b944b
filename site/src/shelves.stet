// Arranges the words on offer, by how much of the target each one teaches.
import ./lesson { allowed_words, is_allowed }
import ./pairs { Pair, distinct, pairs_of }

pub data Shelf { key pair_count: Int, words: List<Text> }

// The list is narrowed to the words that contain some letters, or to those that teach a pair.
pub type Filter = containing(Text) | teaching(Pair)

pub fn Filter.allows(self, word: Str) -> Bool {
  match self {
    :containing(letters) => word.contains(letters.trim().upper_ascii())
    :teaching(pair) => pairs_of(word).has(pair)
  }
}

// How many of these pairs the word has. A pair that's listed twice counts once.
pub fn count_taught(word: Str, pairs: [Pair]) -> Int {
  distinct(pairs_of(word)).count(pair => pairs.has(pair))
}

// The most useful words come first. The order doesn't depend on the lesson, so nothing moves under
// the pointer when a word is chosen.
pub fn ranked_words(target: Str) -> List<Text> {
  // Every allowed word is on offer, and no other.
  claim every word: Text { result.has(word) == is_allowed(word, target) }

  route = pairs_of(target)
  scored = allowed_words(target).map(word => (-count_taught(word, route), word))
  scored.sorted().map(((_, word)) => word)
}

// Groups words that are already ranked.
pub fn shelve(words: [Text], route: [Pair]) -> List<Shelf> {
  claim result.flat_map(shelf => shelf.words) == words

  var shelves = List<Shelf>()
  for at, word in words {
    invariant shelves.flat_map(shelf => shelf.words) == words[..at]

    pair_count = count_taught(word, route)
    if shelves.last()?.pair_count != pair_count { shelves.push(Shelf { pair_count, words: [] }) }
    shelves[shelves.size - 1].words.push(word)
  }

  shelves
}
