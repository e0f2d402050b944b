test "the words are short, in capitals, in order and all different" {
  for i, word in all_words {
    expect 1 <= word.size <= 6 and word.bytes.all(letter => letter is 'A'..='Z')
    if i > 0 { expect all_words[i - 1] < word }
  }
}
