test "the shelves run from the most useful words to the least, each in alphabetical order" {
  target = each("THE CAT SAT", "GO BANANAS", "THE QUICK BROWN FOX")
  shelves = shelve(ranked_words(target), pairs_of(target))
  expect shelves.flat_map(shelf => shelf.words).sorted() == allowed_words(target)
  for at, shelf in shelves {
    expect at == 0 or shelves[at - 1].pair_count > shelf.pair_count
    expect shelf.words.is_sorted()
    expect shelf.words.all(word => count_taught(word, pairs_of(target)) == shelf.pair_count)
  }
}

// BANANA has AN and NA twice each, and both it and the target have ␣B, BA, AN and NA.
expect count_taught("BANANA", pairs_of("GO BANANAS")) == 4
