import random
import ./lesson { words_of }
import ./odds { odds_of }
import ./pairs { pairs_of }
import ./word_list { all_words }

test "the monkey types the words asked for, from practiced pairs alone" (
  picks: [u16; 8],
  seed: u8,
) {
  habits = Habits(picks.map(pick => all_words[Int(pick) % all_words.size]))
  var rng = random.new(seed)
  typed = Monkey(habits).type_words(3, edit rng)
  expect words_of(typed).size == 3
  expect pairs_of(typed).all(pair => habits.practiced.has(pair))
}

test "each sentence turns up as often as its odds say" {
  habits = Habits(words_of("THAT TOO AT"))
  monkey = Monkey(habits)
  var rng = random.new(7), seen = Map<Text, Int>()
  for _ in 0..40_000 { seen.get_or_insert(monkey.type_words(2, edit rng), 0) += 1 }

  for sentence in ["T T", "AT T", "TO AT", "THAT TOO", "ATO T"] {
    :possible(odds) = odds_of(sentence, habits) else panic("{sentence} is possible")
    expected = 40_000.0 * odds.to_float()

    // This allows four standard deviations.
    expect (F64(seen.get(sentence) else 0) - expected).abs() < 4.0 * expected.sqrt()
  }
}

test "every choice gets its turn, even where a key was practiced more than eight times" {
  // A is followed by N five times, by an end five times, by L twice, and by Y, K and M once.
  monkey = Monkey(Habits(words_of("BANANA PANDA KAYAK KOALA LLAMA ALPHA CAN MANY")))
  var rng = random.new(7), drawn = ""
  for _ in 0..15_000 { drawn.push_char(Char(monkey.key_after('A', edit rng))) }

  for (key, times) in [('N', 5), (' ', 5), ('L', 2), ('Y', 1), ('K', 1), ('M', 1)] {
    expected = F64(times) * 1000.0
    expect (F64(drawn.bytes.count(next => Char(next) == key)) - expected).abs()
      < 4.0 * expected.sqrt()
  }
}

expect not Monkey(Habits([])).can_start()
