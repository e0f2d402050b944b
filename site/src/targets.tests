import ./lesson { words_of }

expect tidy("  Hello,   world! ") == "HELLO WORLD"
expect tidy("don’t co-op") == "DONT CO OP"
expect tidy("‘Wait…’ (no—go)") == "WAIT NO GO"
expect tidy("yes{each("/", "–", "[", "»", "¿", "\t", "\n", "\u{a0}")}no") == "YES NO"
expect tidy("a".repeat(24)) == "A".repeat(24)
expect tidy("a".repeat(25)) fails :too_long
expect tidy(" ?! ") fails :empty
expect tidy("café") fails :not_letters
expect tidy("this {each("&", "@", "#", "%", "+", "$", "♥")} that") fails :not_letters
expect tidy("route 66") fails :not_letters

test "a new sentence gets a coach whose words are allowed" {
  puzzle = puzzle_for("Hello, world!")
  expect puzzle.target() == "HELLO WORLD" and puzzle.bananas_for(puzzle.coach) == 3
}

test "a sentence that the quick search can't solve gets the longer one" {
  expect Puzzle.of("MERRY CHRISTMAS", propose_words("MERRY CHRISTMAS", 100)) is none
  expect puzzle_for("Merry Christmas").target() == "MERRY CHRISTMAS"
}

test "a sentence that only just fits in eight words is accepted" {
  target = "SEE YOU LATER ALLIGATOR"
  expect Puzzle.of(target, words_of("ALL DEER HOUSE LATE LIGHT MENU STORY YOGA")) is not none
  expect puzzle_for("See you later, alligator!").target() == target
}

test "a pair that only the target's own word has can't be taught" {
  expect puzzle_for("Iraq") fails :unteachable(Pair { from: 'A', to: 'Q' })
  expect puzzle_for("ohm") fails :unteachable(Pair { from: 'O', to: 'H' })
}

test "a sentence is refused if no eight words are found for it" {
  expect puzzle_for("jump quickly over foxes") fails :no_lesson_found
}

test "whatever is written is tidied into words of capitals, or refused" (written: Text) {
  target = tidy(written) catch _ { return }
  for word in words_of(target) {
    expect word.size > 0 and word.bytes.all(letter => letter is 'A'..='Z')
  }
}

test "of all punctuation, just the signs that stand for a word are refused, in whatever form" {
  set_time_limit(120s)
  ranges = unicode.category_ranges("P") else panic("punctuation is a category")
  var refused = 0
  for range in ranges.chunks(2) {
    for code in range[0]..=range[1] {
      sign = Char.of(u32(code)) else panic("punctuation is made of characters")
      plain = unicode.nfkc("{sign}")
      if ["&", "@", "#", "%", "§", "¶", "‰"].has(plain) {
        expect tidy("a{sign}b") fails :not_letters
        refused += 1
      } else {
        expect tidy("a{sign}b") == if sign is '\'' | '‘' | '’' { "AB" } else { "A B" }
      }
    }
  }

  expect refused == 15
}
