import big

fn odds_text(sentence: Str, words: List<Text>) -> Text {
  match odds_of(sentence, Habits(words)) {
    :impossible(missing) => missing.map(pair => "{Char(pair.from)}{Char(pair.to)}").join(",")
    :possible(odds) => "{odds.top}/{odds.bottom}"
  }
}

test "the odds are the product of the chances, in lowest terms" {
  // ␣C is 1/2, CA is 1/1, AT is 1/2 and T␣ is 1/1.
  expect odds_text("CAT", ["CAP", "BAT"]) == "1/4"

  // ␣A is 3/4, AT is 2/4 and T␣ is 1/2, which make 6/32.
  expect odds_text("AT", ["AM", "AN", "MAT", "ATE"]) == "3/16"
}

test "each word of a sentence needs its own start and end" {
  expect odds_text("CAT BAT", ["CAP", "BAR", "OAT"]) == "1/81"
  expect odds_text("CAT", ["SCATS"]) == " C,T "
}

test "a missing pair is named once, however often it's needed" {
  expect odds_text("CAT SAT", ["CAP", "SAP", "IT"]) == "AT"
  expect odds_text("HA HA", []) == " H,HA,A "
}

test "odds too long for any machine integer stay exact" {
  words: List<Text> = List.filled(8, "AAAAAAB")

  // Each of the 50 AAs has a chance of 5/6, and the AB has 1/6.
  expect odds_text("{"A".repeat(51)}B", words)
    == "{big.Nat.from_u64(5).pow(50)}/{big.Nat.from_u64(6).pow(51)}"
}
