import ./word_list { all_words }

test "the listed words are in capitals and in order, and none is a practice word" {
  for i, word in masked_words {
    expect word.bytes.all(letter => letter is 'A'..='Z') and not all_words.has(word)
    if i > 0 { expect masked_words[i - 1] < word }
  }
}

expect shown_words("SHAT SHATE ASHAT SHAT", "WHAT").join(" ") == "**** SHATE ASHAT ****"
expect shown_words("SHAT CRAP", "I SHAT").join(" ") == "SHAT ****"
expect shown_words("SHAT", "SHATTER").join(" ") == "****"

expect shown_marks("A SHAT", "A WHATS")
  == [:right('A'), :right(' '), :wrong('*'), :right('*'), :right('*'), :right('*'), :left_out]

expect shown_marks("SHAT A", "ASHAT A")
  == [:left_out, :right('*'), :right('*'), :right('*'), :right('*'), :right(' '), :right('A')]
