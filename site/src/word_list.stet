// The built-in list that practice words are chosen from, in alphabetical order.

const source: Str = embed "words.txt"

pub const all_words: List<Text> = source.words().list().map(word => copy word)

const are_all_capitals: Bool = all_words.all(word => word.bytes.all(letter => letter is 'A'..='Z'))

// The build works this out, so the proof fails if a word is added that the monkey has no keys for.
pub proof fn words_are_capitals() {
  claim every word in all_words {
    every letter in word.bytes { letter is 'A'..='Z' }
  }

  prove are_all_capitals
}
