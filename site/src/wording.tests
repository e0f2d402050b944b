expect pair_name(Pair { from: space, to: 'T' }) == "start→T"
expect pair_name(Pair { from: 'E', to: space }) == "E→end"

expect with_commas(Nat.from_u64(999)) == "999"
expect with_commas(Nat.from_u64(1_234_567)) == "1,234,567"

test "commas go where they do in a machine integer" (number: Size) {
  expect with_commas(Nat.from_u64(u64(number))) == number.with_commas()
}

test "odds say “about” whenever they're rounded" {
  expect one_in(Fraction(2, 128)) == "1 in 64"
  expect one_in(Fraction(1, 999_999)) == "1 in 999,999"
  expect one_in(Fraction(3, 16)) == "about 1 in 5.3"
  expect one_in(Fraction(3, 2000)) == "about 1 in 667"
  expect one_in(Fraction(1, 73_644_844)) == "about 1 in 73.6 million"
}

test "a number that rounds up takes the next name" {
  expect rough_number(99.96) == "100"
  expect rough_number(999_999.7) == "1 million"
  expect rough_number(999_700_000.0) == "1 billion"
  expect rough_number(2.5e37) == "25,000 decillion"
}

test "each thousandfold has its own name" {
  names = [6, 9, 12, 15, 18, 21, 24, 27, 30, 33].map(
    zeros => rough_number(("2e{zeros}".to_float() else 0.0))
  )
  expect names.join(", ")
    == "2 million, 2 billion, 2 trillion, 2 quadrillion, 2 quintillion, "
      + "2 sextillion, 2 septillion, 2 octillion, 2 nonillion, 2 decillion"
}
