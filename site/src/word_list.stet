// The built-in list that practice words are chosen from, in alphabetical order.

const source: Str = embed "words.txt"

pub const all_words: List<Text> = source.words().list().map(word => copy word)
