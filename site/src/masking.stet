// Hides the slurs and obscenities that the monkey may type. Only what's shown is masked.

const source: Str = embed "masked_words.txt"

pub const masked_words: List<Text> = source.words().list().map(word => copy word)
