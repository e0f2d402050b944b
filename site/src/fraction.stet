// Exact fractions. A sentence's odds can have a denominator of some forty digits.
import big { Nat }

pub type Fraction { pub readonly top: Nat, pub readonly bottom: Nat }
  claim @bottom.value() > 0

pub fn Fraction.new(top: Size, bottom: Size) -> Fraction {
  require bottom > 0
  claim result.top.value() == top and result.bottom.value() == bottom

  Fraction { top: Nat.from_u64(u64(top)), bottom: Nat.from_u64(u64(bottom)) }
}

pub fn Fraction.times(self, other: Fraction) -> Fraction {
  claim result.top.value() == @top.value() * other.top.value()
  claim result.bottom.value() == @bottom.value() * other.bottom.value()

  Fraction { top: @top.mul(other.top), bottom: @bottom.mul(other.bottom) }
}

pub fn Fraction.inverse(self) -> Fraction {
  require not @is_zero()
  claim result.top.value() == @bottom.value() and result.bottom.value() == @top.value()

  Fraction { top: @bottom, bottom: @top }
}

pub fn Fraction.is_zero(self) -> Bool { @top.is_zero() }

pub fn Fraction.is_less_than(self, other: Fraction) -> Bool {
  claim result == (@top.value() * other.bottom.value() < other.top.value() * @bottom.value())

  @top.mul(other.bottom).compare(other.top.mul(@bottom)) < 0
}

pub fn Fraction.in_lowest_terms(self) -> Fraction {
  claim result.top.value() * @bottom.value() == @top.value() * result.bottom.value()

  divisor = @top.gcd(@bottom)
  Fraction { top: divide_exactly(@top, divisor), bottom: divide_exactly(@bottom, divisor) }
}

// The library doesn't prove its gcd, so this makes sure that nothing is left over.
fn divide_exactly(number: Nat, divisor: Nat) -> Nat {
  claim divisor.value() > 0 and result.value() * divisor.value() == number.value()

  division = number.div_rem(divisor) else panic("a common divisor isn't zero")
  if not division.remainder.is_zero() { panic("a common divisor leaves no remainder") }
  division.quotient
}

// The nearest float, for drawing and for rough figures.
pub fn Fraction.to_float(self) -> F64 {
  @top.to_integer().divide_to_float(@bottom.to_integer()) else panic("odds and waits fit a float")
}

// If a/b is p/q and c/d is r/s, then a/b is at least c/d just when p/q is at least r/s.
pub proof fn equal_fractions_compare_alike(
  a: Int,
  b: Int,
  p: Int,
  q: Int,
  c: Int,
  d: Int,
  r: Int,
  s: Int,
) {
  require b > 0, q > 0, d > 0, s > 0, a * q == p * b, c * s == r * d
  claim (a * d >= c * b) == (p * s >= r * q)

  // The two differences are the same but for positive factors, so they have the same sign.
  prove (a * d - c * b) * (q * s) == (p * s - r * q) * (b * d)
}
