expect pair_name(Pair { from: space, to: 'T' }) == "start→T"
expect pair_name(Pair { from: 'E', to: space }) == "E→end"

expect with_commas(Nat.from_u64(999)) == "999"
expect with_commas(Nat.from_u64(1_234_567)) == "1,234,567"

test "commas go where they do in a machine integer" (number: Size) {
  expect with_commas(Nat.from_u64(u64(number))) == number.with_commas()
}

test "odds say “about” whenever they're rounded" {
  expect one_in(Fraction(2, 128)) == "1 in 64"
  expect one_in(Fraction(1, 999_999)) == "1 in 999,999"
  expect one_in(Fraction(3, 16)) == "about 1 in 5.3"
  expect one_in(Fraction(3, 2000)) == "about 1 in 667"
  expect one_in(Fraction(1, 73_644_844)) == "about 1 in 73.6 million"
}

test "a number that rounds up takes the next name" {
  expect rough_number(99.96) == "100"
  expect rough_number(999_999.7) == "1 million"
  expect rough_number(999_700_000.0) == "1 billion"
  expect rough_number(2.5e37) == "25,000 decillion"
}

test "each thousandfold has its own name" {
  names = [6, 9, 12, 15, 18, 21, 24, 27, 30, 33].map(
    zeros => rough_number(("2e{zeros}".to_float() else 0.0))
  )
  expect names.join(", ")
    == "2 million, 2 billion, 2 trillion, 2 quadrillion, 2 quintillion, "
      + "2 sextillion, 2 septillion, 2 octillion, 2 nonillion, 2 decillion"
}

test "a wait takes the next unit just when there's one of it" {
  for (tries, just_short, exactly) in [
    (6_000_000, "under a minute", "1 minute"),
    (360_000_000, "60 minutes", "1 hour"),
    (8_640_000_000, "24 hours", "1 day"),
    (3_153_600_000_000, "365 days", "1 year"),
  ] {
    expect rough_wait(Fraction(1, tries)) == exactly

    // These odds are better by too little for a float to tell.
    expect rough_wait(Fraction(1, tries).times(Fraction(1 << 56, (1 << 56) - 1))) == just_short
  }
}

test "a wait's unit is singular only after a plain 1" {
  expect rough_wait(Fraction(1, 6_200_000)) == "1 minute"
  expect rough_wait(Fraction(1, 6_600_000)) == "1.1 minutes"
  expect rough_wait(Fraction(1, 126_000_000)) == "21 minutes"
  expect rough_wait(Fraction(1, 3_153_600_000_000).times(Fraction(1, 1_000_000)))
    == "1 million years"
}
