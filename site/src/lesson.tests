test "the target's own words are refused, but a word that only contains one isn't" {
  var lesson = Lesson("THE CAT SAT")
  expect not lesson.add("THE") and not lesson.add("CAT") and not lesson.add("SAT")
  expect lesson.add("THEM") and lesson.add("AT")
  expect lesson.words == ["THEM", "AT"]
}

test "a lesson keeps the first eight different words that are on the list" {
  words: List<Text> = words_of("AN XYZZY AN CAT an BE DO GO HE IF ME NO ON")
  expect Lesson("THE CAT SAT", words).words == words_of("AN BE DO GO HE IF ME NO")
}

test "removing a word keeps the others in order" {
  var lesson = Lesson("HI", words_of("BE DO GO"))
  lesson.remove("BE")
  lesson.remove("ZOO")
  expect lesson.words == ["DO", "GO"]
}

test "the words on offer are just those that a lesson takes" {
  allowed = allowed_words("THE CAT SAT")
  for word in all_words {
    var lesson = Lesson("THE CAT SAT")
    expect lesson.add(word) == allowed.has(word)
  }
}

test "a click adds a word or takes it out, and a full lesson only lets words out" {
  seven = Lesson("HI", words_of("AN BE DO GO HE IF ME"))
  full = seven.toggled("NO") else panic("there's room for an eighth")
  expect full.words == words_of("AN BE DO GO HE IF ME NO")
  expect full.toggled("ON") is none and full.toggled("NO") == seven
  expect full.toggled("DO")?.words == words_of("AN BE GO HE IF ME NO")
  expect Lesson("GO ON").toggled("ON") is none
}

test "a swap puts the new word in the old one's place, unless the rules refuse it" {
  lesson = Lesson("GO ON", words_of("AN BE DO"))
  expect lesson.swapped("BE", "ZOO")?.words == words_of("AN ZOO DO")
  expect lesson.swapped("IF", "ZOO") is none
  for refused in ["BE", "DO", "ON", "XYZZY"] { expect lesson.swapped("BE", refused) is none }
}

test "every word of a long target is forbidden, down to the last" {
  words = words_of("A AM AN AS AT BE BY DO")
  expect words == ["A", "AM", "AN", "AS", "AT", "BE", "BY", "DO"]
  expect Lesson("A AM AN AS AT BE BY DO", words).words.is_empty()
}
