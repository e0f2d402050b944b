import ./helpers { float_odds }
import ./lesson { Lesson }

test "no single swap improves on what the search finds, by the exact odds" {
  found = Lesson("HI MOM", propose_words("HI MOM", 2))
  best = float_odds(found)
  expect found.is_full() and best > 0.0
  for old_word in found.words {
    var others = copy found
    others.remove(old_word)
    for new_word in allowed_words("HI MOM") {
      var swapped = copy others
      if swapped.add(new_word) { expect float_odds(swapped) <= best }
    }
  }
}
