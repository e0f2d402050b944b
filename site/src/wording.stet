// Puts keys, pairs, odds and waits into words.
import big { Nat }
import ./fraction { Fraction }
import ./habits { Chance }
import ./odds { Odds }
import ./pairs { Key, Pair, space }
import ./waiting { average_wait }

pub fn from_name(key: Key) -> Text {
  if key == space { "start" } else { "{Char(key)}" }
}

pub fn to_name(key: Key) -> Text {
  if key == space { "end" } else { "{Char(key)}" }
}

pub fn pair_name(pair: Pair) -> Text { "{from_name(pair.from)}→{to_name(pair.to)}" }

pub fn pair_with_chance(pair: Pair, chance: Chance) -> Text {
  if chance.times == 0 { return "{pair_name(pair)}: never practiced" }
  "{pair_name(pair)}: {chance.times} in {chance.out_of}"
}

pub fn with_commas(number: Nat) -> Text {
  // However long the number is, no digit is lost or changed.
  claim result.bytes.filter(key => key != ',') == decimal(number.value())

  digits = number.decimal()
  var text = ""
  for i, digit in digits.bytes {
    invariant text.bytes.filter(key => key != ',') == digits.bytes[..i]

    if i > 0 and (digits.size - i) % 3 == 0 { text.push(',') }
    text.push_char(Char(digit))
  }

  text
}

const large_numbers: List<Text> = [
  "million", "billion", "trillion", "quadrillion", "quintillion", "sextillion", "septillion",
  "octillion", "nonillion", "decillion",
]

// A number as someone would say it, such as "5.3", "5,444" or "73.6 million".
pub fn rough_number(number: F64) -> Text {
  if number < 999_999.5 { return few_digits(number) }
  var scaled = number / 1_000_000.0
  for i, name in large_numbers {
    if scaled < 999.5 or i == large_numbers.size - 1 { return "{few_digits(scaled)} {name}" }
    scaled /= 1000.0
  }

  panic("the last name takes whatever is left")
}

fn few_digits(number: F64) -> Text {
  if number >= 99.95 {
    return number.round().to_int_clamped(0, Int.max_value()).with_commas()
  }

  text = number.to_fixed(1)
  text.strip_suffix(".0") else text
}

// Odds above zero as "1 in 64". It says "about" unless that's exactly right.
pub fn one_in(odds: Fraction) -> Text {
  tries = 1.0 / odds.to_float()
  is_exact = odds.in_lowest_terms().top.to_u64() == 1 and tries < 999_999.5
  "{if is_exact { "" } else { "about " }}1 in {rough_number(tries)}"
}

pub fn odds_summary(odds: Odds) -> Text {
  match odds {
    :impossible(missing) => "{missing.size.with_noun("pair", "pairs")} missing"
    :possible(fraction) => one_in(fraction)
  }
}

// The average wait for a hit, such as "12.3 minutes".
pub fn rough_wait(odds: Fraction) -> Text {
  :lasting(count, unit) = average_wait(odds) else return "under a minute"
  number = rough_number(count.to_float())
  "{number} {unit.name}{if number == "1" { "" } else { "s" }}"
}
