import ./word_list { all_words }

test "the listed words are in capitals and in order, and none is a practice word" {
  for i, word in masked_words {
    expect word.bytes.all(letter => letter is 'A'..='Z') and not all_words.has(word)
    if i > 0 { expect masked_words[i - 1] < word }
  }
}
